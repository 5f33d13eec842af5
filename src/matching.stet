// Finds the part of a piece that a `u` line or an upgrade is about.
import ./columns { column_of }
import ./geometry { Cuboid, Rect, Span }
import ./plan { Facing, Target }
import ./surface { Face, Patch }
import ./surroundings { Exposure }
import ./survey { Piece }

// One square centimeter of a piece.
pub spec data Square { patch: Patch, exposure: Exposure, gap: Int?, is_window: Bool }

pub spec fn square_of(piece: Piece, patch: Patch) -> Square {
  Square { patch, exposure: piece.exposure, gap: piece.gap, is_window: piece.is_window }
}

// Between two rooms, whatever matches one side matches the other, straight opposite.
pub spec fn matches(target: Target, square: Square) -> Bool {
  is_faced = match target.facing {
    :outdoors => square.exposure is :outdoors
    :soil => square.exposure is :soil
    :voids => square.exposure is :void(_)
    :rooms => square.exposure is :room(_)
  }

  is_faced
    and (matches_side(target, square.patch, square.is_window)
      or square.exposure is :room(_)
        and square.gap is some(gap)
        and matches_side(target, square.patch.across(gap), square.is_window))
}

// A patch is inside a box or on its boundary if the box has the cell on either side of it.
pub spec fn matches_side(target: Target, patch: Patch, is_window: Bool) -> Bool {
  is_in_column = match target.column {
    :walls => not is_window and patch.side.axis != :z
    :floor => not is_window and patch.side == :floor
    :ceiling => not is_window and patch.side == :ceiling
    :windows => is_window
  }

  box = target.box else return is_in_column
  is_in_column and (box.has(patch.cell(-1)) or box.has(patch.cell(0)))
}

pub fn facing_of(exposure: Exposure) -> Facing? {
  match exposure {
    :outdoors => :outdoors
    :soil => :soil
    :void(_) => :voids
    :room(_) => :rooms
    :junction => none
  }
}

// The part of the piece that the target matches, if any. Between two rooms, either side will do.
pub fn matched_part(target: Target, piece: Piece) -> Rect? {
  claim if result is some(part) { piece.face.rect.contains(part) }
  claim every patch: Patch {
    if piece.face.has(patch) {
      (result is some(part) and part.has(patch.spot)) == matches(target, square_of(piece, patch))
    }
  }

  if facing_of(piece.exposure) != target.facing { return none }
  if not is_on(target, piece.face, piece.is_window)
      and not is_on(target, far_side(piece), piece.is_window) {
    return none
  }

  box = target.box else return piece.face.rect
  piece.face.rect.overlap(box.outline(piece.face.side.axis))
}

// The target names the column that the piece itself is in, and not just that of the side opposite.
pub fn is_own_column(target: Target, piece: Piece) -> Bool {
  target.column == column_of(piece.face.side, piece.is_window)
}

// The face is in the target's column, and its plane is inside any box or on its boundary.
fn is_on(target: Target, face: Face, is_window: Bool) -> Bool {
  if column_of(face.side, is_window) != target.column { return false }
  depth = target.box?.along(face.side.axis) else return true
  depth.low <= face.plane <= depth.high
}

// The other room's side of the piece, or its own if it doesn't face a room.
fn far_side(piece: Piece) -> Face {
  if piece.exposure is :room(_) and piece.gap is some(gap) {
    piece.face.across(gap)
  } else {
    piece.face
  }
}

// A box has to overlap this to match any of the piece.
pub fn vicinity(piece: Piece) -> Cuboid {
  claim every target: Target {
    every patch: Patch {
      if piece.face.has(patch)
          and matches(target, square_of(piece, patch))
          and target.box is some(box) {
        box.meets(result)
      }
    }
  }

  (near, far) = (piece.face.plane, far_side(piece).plane)
  depth = Span { low: min(near, far) - 1, high: max(near, far) + 1 }
  piece.face.rect.extruded(piece.face.side.axis, depth)
}
