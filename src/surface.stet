// The faces of a room that's made of several parts.
import ./geometry { Axis, Cell, Cuboid, Rect, Span, Spot, are_separate, is_in }
import ./index { Index }
import ./tiling

pub table Side | axis: Axis | is_high: Bool | opposite: Side {
  west         | :x         | false         | :east
  east         | :x         | true          | :west
  south        | :y         | false         | :north
  north        | :y         | true          | :south
  floor        | :z         | false         | :ceiling
  ceiling      | :z         | true          | :floor
}

// A flat part of a room's surface, at `plane` on its side's axis.
pub data Face { side: Side, plane: Int, rect: Rect }

// One square centimeter of a face.
pub spec data Patch { side: Side, plane: Int, spot: Spot }

pub spec fn Face.has(self, patch: Patch) -> Bool {
  @side == patch.side and @plane == patch.plane and @rect.has(patch.spot)
}

// The cell straight out from the patch, with `gap` cells in between. At -1, it's the one behind it.
pub spec fn Patch.cell(self, gap: Int) -> Cell {
  (u, v) = (@spot.u, @spot.v)
  match @side {
    :west => Cell { x: @plane - 1 - gap, y: u, z: v }
    :east => Cell { x: @plane + gap, y: u, z: v }
    :south => Cell { x: u, y: @plane - 1 - gap, z: v }
    :north => Cell { x: u, y: @plane + gap, z: v }
    :floor => Cell { x: u, y: v, z: @plane - 1 - gap }
    :ceiling => Cell { x: u, y: v, z: @plane + gap }
  }
}

// The cell is straight out from the face, with `gap` cells in between.
pub spec fn Face.looks_at(self, cell: Cell, gap: Int) -> Bool {
  (depth, u, v) = cell.seen_along(@side.axis)
  depth == (if @side.is_high { @plane + gap } else { @plane - 1 - gap })
    and @rect.u.low <= u < @rect.u.high
    and @rect.v.low <= v < @rect.v.high
}

// The patch that looks back at this one, from the other side of a gap.
pub spec fn Patch.across(self, gap: Int) -> Patch {
  match @side {
    :west => Patch { ..self, side: :east, plane: @plane - gap }
    :east => Patch { ..self, side: :west, plane: @plane + gap }
    :south => Patch { ..self, side: :north, plane: @plane - gap }
    :north => Patch { ..self, side: :south, plane: @plane + gap }
    :floor => Patch { ..self, side: :ceiling, plane: @plane - gap }
    :ceiling => Patch { ..self, side: :floor, plane: @plane + gap }
  }
}

// A room's surface is wherever one of its cells is next to one that isn't. Its shape can be
// its boxes or its parts, which have the same cells.
pub spec fn Patch.bounds(self, shape: [Cuboid]) -> Bool {
  is_in(@cell(-1), shape) and not is_in(@cell(0), shape)
}

// The faces have each patch of the shape's surface once, and nothing else.
pub spec fn is_surface_of(faces: [Face], shape: [Cuboid]) -> Bool {
  every patch: Patch {
    faces.count(face => face.has(patch)) == if patch.bounds(shape) { 1 } else { 0 }
  }
}

pub fn Face.of(cuboid: Cuboid, side: Side) -> Face {
  span = cuboid.along(side.axis)
  Face {
    side,
    plane: if side.is_high { span.high } else { span.low },
    rect: cuboid.outline(side.axis),
  }
}

// The cells straight out from the face, up to this depth.
pub fn Face.beyond(self, depth: Int) -> Cuboid {
  require depth > 0

  low = if @side.is_high { @plane } else { @plane - depth }
  @rect.extruded(@side.axis, Span { low, high: low + depth })
}

// The plane that's straight out from the face, on the other side of a gap.
pub fn Face.plane_beyond(self, gap: Int) -> Int {
  if @side.is_high { @plane + gap } else { @plane - gap }
}

// One layer of cells straight out from the face, with `gap` cells in between.
pub fn Face.layer(self, gap: Int) -> Cuboid {
  claim every cell: Cell { result.has(cell) == @looks_at(cell, gap) }

  Face { ..self, plane: @plane_beyond(gap) }.beyond(1)
}

// The face that looks back at this one, from the other side of a gap.
pub fn Face.across(self, gap: Int) -> Face {
  Face { ..self, side: @side.opposite, plane: @plane_beyond(gap) }
}

// How far out from the face a cuboid begins, given that it reaches beyond the face.
pub fn Face.gap_to(self, cuboid: Cuboid) -> Int {
  span = cuboid.along(@side.axis)
  max(if @side.is_high { span.low - @plane } else { @plane - span.high }, 0)
}

// The surface of a room. Neither its parts nor the faces overlap.
pub fn faces(parts: Index) -> List<Face> {
  proved require are_separate(parts.cuboids)
  claim is_surface_of(result, parts.cuboids)

  var surface = List<Face>()
  for position in 0..parts.cuboids.size {
    invariant every patch: Patch {
      surface.count(face => face.has(patch))
        == Int(is_in(patch.cell(-1), parts.cuboids[..position]) and patch.bounds(parts.cuboids))
    }

    surface += own_faces(parts, position)
  }

  surface
}

// A patch of the surface belongs to the part that's behind it.
spec fn belongs_to(patch: Patch, parts: [Cuboid], position: Size) -> Bool {
  position < parts.size and parts[position].has(patch.cell(-1)) and not is_in(patch.cell(0), parts)
}

fn own_faces(parts: Index, position: Size) -> List<Face> {
  claim every patch: Patch {
    result.count(face => face.has(patch)) == Int(belongs_to(patch, parts.cuboids, position))
  }

  part = parts.cuboids[position]
  var surface = List<Face>()
  for at, side in Side.all {
    invariant every patch: Patch {
      surface.count(face => face.has(patch))
        == Int(Int(patch.side) < at and belongs_to(patch, parts.cuboids, position))
    }

    face = Face.of(part, side)

    // There's no surface where the room carries on.
    adjoining = parts.meeting(face.beyond(1))
    prove every patch: Patch {
      if face.has(patch) {
        is_in(patch.cell(0), parts.cuboids)
          == adjoining.any(other => parts.cuboids[other].outline(side.axis).has(patch.spot))
      }
    }

    openings = adjoining.map(other => parts.cuboids[other].outline(side.axis))

    surface += without_openings(face, openings)
  }

  surface
}

// What's left of a face without the openings.
fn without_openings(face: Face, openings: [Rect]) -> List<Face> {
  claim every patch: Patch {
    result.count(left => left.has(patch))
      == Int(face.has(patch) and not openings.any(opening => opening.has(patch.spot)))
  }

  tiles = tiling.split(face.rect, openings)
  prove every tile in tiles {
    every spot: Spot {
      if tile.rect.has(spot) {
        (tile.overlay is none) == not openings.any(opening => opening.has(spot))
      }
    }
  }

  bare = tiles.filter(tile => tile.overlay is none)
  prove every spot: Spot {
    bare.count(tile => tile.rect.has(spot))
      == Int(face.rect.has(spot) and not openings.any(opening => opening.has(spot)))
  }

  bare.map(tile => Face { ..face, rect: tile.rect })
}
