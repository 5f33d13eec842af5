// Separates a face's windows from the rest of it.
import ./geometry { Axis, Rect, Spot }
import ./plan { Room, Window }
import ./surface { Face, Patch }
import ./tiling

// A room, an axis and a plane.
type Place = (Size, Axis, Int)

// The windows of these rooms, by their place.
pub type Windows { pub readonly rooms: ProofOnly<List<Room>>, panes: Map<Place, List<Rect>> }
  claim every place: Place {
    every rect: Rect {
      has_pane(@panes, place, rect) == is_listed(@rooms, place, rect)
    }
  }

spec fn has_pane(panes: Map<Place, List<Rect>>, place: Place, rect: Rect) -> Bool {
  panes.get(place) is some(rects) and rects.has(rect)
}

spec fn is_listed(rooms: [Room], place: Place, rect: Rect) -> Bool {
  place.0 < rooms.size and is_among(rooms[place.0].windows, place, rect)
}

spec fn is_among(windows: [Window], place: Place, rect: Rect) -> Bool {
  any window in windows {
    window.panel.axis == place.1 and window.panel.plane == place.2 and window.panel.rect == rect
  }
}

// The room at this position lists a window over the patch.
pub spec fn is_glazed(rooms: [Room], room: Int, patch: Patch) -> Bool {
  0 <= room < rooms.size and any window in rooms[room].windows {
    window.panel.axis == patch.side.axis
      and window.panel.plane == patch.plane
      and window.panel.rect.has(patch.spot)
  }
}

pub fn Windows.of(rooms: [Room]) -> Windows {
  claim result.rooms == rooms

  var panes = Map<Place, List<Rect>>()
  for number, room in rooms {
    for at, window in room.windows {
      invariant every place: Place {
        every rect: Rect {
          has_pane(panes, place, rect)
            == (is_listed(rooms[..number], place, rect)
              or place.0 == number and is_among(room.windows[..at], place, rect))
        }
      }

      panel = window.panel
      panes.get_or_insert((number, panel.axis, panel.plane), []).push(panel.rect)
    }
  }

  Windows { rooms: proof_only(rooms), panes }
}

// The windows that a room lists in the plane that's `gap` out from a face.
pub fn Windows.listed(self, room: Size, face: Face, gap: Int) -> List<Rect> {
  claim every patch: Patch {
    if face.has(patch) {
      result.any(pane => pane.has(patch.spot)) == is_glazed(@rooms, room, patch.across(gap))
    }
  }

  @panes.get((room, face.side.axis, face.plane_beyond(gap))) else []
}

// Where a wall is either all window, or has none.
pub data WallRect { rect: Rect, is_window: Bool }

// Cuts a wall into the parts that are window and the parts that aren't.
pub fn cut_out(wall: Rect, panes: [Rect]) -> List<WallRect> {
  claim result.sum(part => part.rect.exact_area()) == wall.exact_area()

  // Each spot of the wall is counted once, however many panes lie over it.
  claim every spot: Spot {
    result.count(part => part.rect.has(spot)) == if wall.has(spot) { 1 } else { 0 }
  }

  // It's counted as window exactly when some pane does.
  claim every part in result {
    every spot: Spot {
      if part.rect.has(spot) { part.is_window == panes.any(pane => pane.has(spot)) }
    }
  }

  tiling.split(wall, panes)
    .map(tile => WallRect { rect: tile.rect, is_window: tile.overlay is not none })
}
