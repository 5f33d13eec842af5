// The faces of a room that's made of several boxes.
import ./geometry { Axis, Cuboid, Rect, Span }
import ./index { Index }
import ./tiling

pub table Side | axis: Axis | is_high: Bool {
  west         | :x         | false
  east         | :x         | true
  south        | :y         | false
  north        | :y         | true
  floor        | :z         | false
  ceiling      | :z         | true
}

// A flat part of a room's surface, at `plane` on its side's axis.
pub data Face { side: Side, plane: Int, rect: Rect }

pub fn Face.of(cuboid: Cuboid, side: Side) -> Face {
  span = cuboid.along(side.axis)
  Face {
    side,
    plane: if side.is_high { span.high } else { span.low },
    rect: cuboid.across(side.axis),
  }
}

// The cells straight out from the face, up to this depth.
pub fn Face.beyond(self, depth: Int) -> Cuboid {
  require depth > 0

  low = if @side.is_high { @plane } else { @plane - depth }
  @rect.extruded(@side.axis, Span { low, high: low + depth })
}

// How far out from the face a cuboid begins, given that it reaches beyond the face.
pub fn Face.gap_to(self, cuboid: Cuboid) -> Int {
  span = cuboid.along(@side.axis)
  max(if @side.is_high { span.low - @plane } else { @plane - span.high }, 0)
}

// The surface of the boxes' union, as faces that don't overlap.
pub fn faces(boxes: Index) -> List<Face> {
  var surface = List<Face>()
  for position, cuboid in boxes.cuboids {
    earlier = boxes.meeting(cuboid).filter(other => other < position)
    for side in Side.all {
      face = Face.of(cuboid, side)

      // There's no surface where the room carries on, and a face that two boxes have in common
      // belongs to the first.
      openings = boxes.meeting(face.beyond(1))
      flush = earlier.filter(other => Face.of(boxes.cuboids[other], side).plane == face.plane)
      covers = (openings + flush).map(other => boxes.cuboids[other].across(side.axis))
      for tile in tiling.split(face.rect, covers) {
        if tile.cover is none { surface.push(Face { ..face, rect: tile.rect }) }
      }
    }
  }

  surface
}
