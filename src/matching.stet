// Finds the part of a piece that a `u` line or an upgrade is about.
import ./geometry { Cuboid, Rect, Span }
import ./plan { Column, Facing, Target }
import ./surface { Face, Side }
import ./surroundings { Exposure }
import ./survey { Piece }

pub table column_of(side: Side, is_window: Bool) -> Column {
  _                                  | true  => :windows
  :floor                             | false => :floor
  :ceiling                           | false => :ceiling
  :west or :east or :south or :north | false => :walls
}

pub fn facing_of(exposure: Exposure) -> Facing? {
  match exposure {
    :outdoors => :outdoors
    :soil => :soil
    :void(_) => :voids
    :room(_) => :rooms
    :junction => none
  }
}

// The part of the piece that the target matches, if any. Between two rooms, either side will do.
pub fn matched_part(target: Target, piece: Piece) -> Rect? {
  if facing_of(piece.exposure) != target.facing { return none }
  if not is_on(target, piece.face, piece.is_window)
      and not is_on(target, far_side(piece), piece.is_window) {
    return none
  }

  box = target.box else return piece.face.rect
  piece.face.rect.overlap(box.across(piece.face.side.axis))
}

// The face is in the target's column, and its plane is inside any box or on its boundary.
fn is_on(target: Target, face: Face, is_window: Bool) -> Bool {
  if column_of(face.side, is_window) != target.column { return false }
  depth = target.box?.along(face.side.axis) else return true
  depth.low <= face.plane <= depth.high
}

// The other room's side of the piece, or its own if it doesn't face a room.
fn far_side(piece: Piece) -> Face {
  if piece.exposure is :room(_) and piece.gap is some(gap) {
    piece.face.across(gap)
  } else {
    piece.face
  }
}

// A box has to overlap this to match any of the piece.
pub fn vicinity(piece: Piece) -> Cuboid {
  (near, far) = (piece.face.plane, far_side(piece).plane)
  depth = Span { low: min(near, far) - 1, high: max(near, far) + 1 }
  piece.face.rect.extruded(piece.face.side.axis, depth)
}
