// Separates a face's windows from the rest of it.
import ./geometry { Axis, Rect, Spot }
import ./plan { Room }
import ./surface { Face }
import ./tiling

// The plan's windows, by room, axis and plane.
pub type Windows { panes: Map<(Size, Axis, Int), List<Rect>> }

pub fn Windows.of(rooms: [Room]) -> Windows {
  var panes = Map<(Size, Axis, Int), List<Rect>>()
  for number, room in rooms {
    for window in room.windows {
      panel = window.panel
      panes.get_or_insert((number, panel.axis, panel.plane), []).push(panel.rect)
    }
  }

  Windows { panes }
}

// The windows that a room lists in the plane that's `gap` out from a face.
pub fn Windows.listed(self, room: Size, face: Face, gap: Int) -> List<Rect> {
  plane = if face.side.is_high { face.plane + gap } else { face.plane - gap }
  @panes.get((room, face.side.axis, plane)) else []
}

pub data Part { rect: Rect, is_window: Bool }

// Cuts a wall into the parts that are window and the parts that aren't.
pub fn cut_out(wall: Rect, panes: [Rect]) -> List<Part> {
  claim result.sum(part => part.rect.exact_area()) == wall.exact_area()

  // Each spot of the wall is counted once, however many panes lie over it.
  claim every spot: Spot {
    result.count(part => part.rect.has(spot)) == if wall.has(spot) { 1 } else { 0 }
  }

  // It's counted as window exactly when some pane does.
  claim every part in result {
    every spot: Spot {
      if part.rect.has(spot) { part.is_window == panes.any(pane => pane.has(spot)) }
    }
  }

  tiling.split(wall, panes).map(tile => Part { rect: tile.rect, is_window: tile.cover is not none })
}
