// Cuts a piece into the parts that have one U-value each.
import ./geometry { Rect, Spot }
import ./index { Index }
import ./matching {
  Square, is_own_column, matched_part, matches, matches_side, square_of, vicinity,
}
import ./plan { Room, Target, ULine, UValue }
import ./surface { Patch }
import ./survey { Piece }
import ./tiling

// The U-value of a heated room's square. A line with a box beats one without, and then one that's
// preferred beats one that isn't. Otherwise the last wins.
pub spec fn u_at(lines: [ULine], square: Square, rooms: [Room]) -> UValue? {
  best_value(lines.filter(line => line.target.box is not none), square, rooms)
    else best_value(lines.filter(line => line.target.box is none), square, rooms)
}

spec fn best_value(lines: [ULine], square: Square, rooms: [Room]) -> UValue? {
  lines[try best_match(lines, square, rooms)].u
}

spec fn best_match(lines: [ULine], square: Square, rooms: [Room]) -> Int? {
  lines.find_last_where(
    line => matches(line.target, square) and prefers(square, line.target, rooms)
  ) else lines.find_last_where(line => matches(line.target, square))
}

// The square faces an unheated room, and the target matches the heated room's own floor or ceiling.
spec fn prefers(square: Square, target: Target, rooms: [Room]) -> Bool {
  square.exposure is :room(other)
    and rooms.get(other) is some(room)
    and not room.is_heated
    and target.column is :floor | :ceiling
    and matches_side(target, square.patch, square.is_window)
}

// A plan's `u` lines, in their order.
pub type UValues {
  pub readonly lines: ProofOnly<List<ULine>>,
  boxed: List<ULine>,
  boxes: Index,  // for each of those
  unboxed: List<ULine>,
}
  claim @boxed == @lines.filter(line => line.target.box is not none)
  claim @unboxed == @lines.filter(line => line.target.box is none)
  claim @boxes.cuboids.size == @boxed.size
  claim every at, line in @boxed { line.target.box == @boxes.cuboids[at] }

pub fn UValues.of(lines: [ULine]) -> UValues {
  claim result.lines == lines

  boxed = lines.filter(line => line.target.box is not none)
  UValues {
    lines: proof_only(lines),
    boxes: Index(boxed.map(line => line.target.box else panic("these have boxes"))),
    boxed,
    unboxed: lines.filter(line => line.target.box is none),
  }
}

// Where a piece has one U-value. `u` is none where no line matches.
pub data RatedRect { rect: Rect, u: UValue? }

pub fn UValues.split(self, piece: Piece, rooms: [Room]) -> List<RatedRect> {
  claim every part in result { piece.face.rect.contains(part.rect) }
  claim every spot: Spot {
    result.count(part => part.rect.has(spot)) == Int(piece.face.rect.has(spot))
  }

  claim every part in result {
    every patch: Patch {
      if piece.face.has(patch) and part.rect.has(patch.spot) {
        part.u == u_at(@lines, square_of(piece, patch), rooms)
      }
    }
  }

  hits = @boxed_hits(piece, rooms)
  overlays = hits.map(hit => hit.rect)
  elsewhere = @unboxed_value(piece, rooms)
  tiles = tiling.split(piece.face.rect, overlays)
  prove every tile in tiles {
    every patch: Patch {
      if piece.face.has(patch) and tile.rect.has(patch.spot) {
        best_match(@boxed, square_of(piece, patch), rooms)
          == tile.overlay.map(at => hits[at].position)
      }
    }
  }

  tiles.map(tile => {
    u = if tile.overlay is some(at) { @boxed[hits[at].position].u } else { elsewhere }
    RatedRect { rect: tile.rect, u }
  })
}

// The part of a piece that the boxed line at this position matches.
data Hit { position: Size, rect: Rect, is_preferred: Bool }

// The best line comes first.
fn UValues.boxed_hits(self, piece: Piece, rooms: [Room]) -> List<Hit> {
  claim every hit in result {
    hit.position < @boxed.size and every patch: Patch {
      if piece.face.has(patch) {
        (target, square) = (@boxed[hit.position].target, square_of(piece, patch))
        hit.rect.has(patch.spot) == matches(target, square)
          and if hit.rect.has(patch.spot) { hit.is_preferred == prefers(square, target, rooms) }
      }
    }
  }

  claim every position, line in @boxed {
    every patch: Patch {
      if piece.face.has(patch) and matches(line.target, square_of(piece, patch)) {
        result.any(hit => hit.position == position)
      }
    }
  }

  claim every i, hit in result {
    every j in 0..i {
      if result[j].is_preferred == hit.is_preferred {
        result[j].position >= hit.position
      } else {
        result[j].is_preferred
      }
    }
  }

  var hits = @boxes.meeting(vicinity(piece)).filter_map(position => {
    target = @boxed[position].target
    rect = try matched_part(target, piece)
    Hit { position, rect, is_preferred: is_preferred(target, piece, rooms) }
  })

  hits.sort_by(hit => (not hit.is_preferred, -hit.position))
  hits
}

fn UValues.unboxed_value(self, piece: Piece, rooms: [Room]) -> UValue? {
  claim every patch: Patch {
    if piece.face.has(patch) {
      result == best_value(@unboxed, square_of(piece, patch), rooms)
    }
  }

  preferred = @unboxed.last_where(line => {
    is_preferred(line.target, piece, rooms) and matched_part(line.target, piece) is not none
  })

  preferred?.u else @unboxed.last_where(line => matched_part(line.target, piece) is not none)?.u
}

// Two heated rooms have to agree on a U-value, so neither prefers its own side.
fn is_preferred(target: Target, piece: Piece, rooms: [Room]) -> Bool {
  target.column is :floor | :ceiling
    and is_own_column(target, piece)
    and piece.exposure is :room(other)
    and not rooms[other].is_heated
}
