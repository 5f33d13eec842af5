// Cuts a piece into the parts that have one U-value each.
import ./geometry { Rect, Spot }
import ./index { Index }
import ./matching { Square, matched_part, matches, square_of, vicinity }
import ./plan { ULine, UValue }
import ./surface { Patch }
import ./survey { Piece }
import ./tiling

// A line with a box beats one without. Otherwise the last wins.
pub spec fn u_at(lines: [ULine], square: Square) -> UValue? {
  last_match(lines.filter(line => line.target.box is not none), square)
    else last_match(lines.filter(line => line.target.box is none), square)
}

spec fn last_match(lines: [ULine], square: Square) -> UValue? {
  lines[try lines.find_last_where(line => matches(line.target, square))].u
}

// A plan's `u` lines, in their order.
pub type UValues {
  pub readonly lines: ProofOnly<List<ULine>>,
  boxed: List<ULine>,
  boxes: Index,  // for each of those
  unboxed: List<ULine>,
}
  claim @boxed == @lines.filter(line => line.target.box is not none)
  claim @unboxed == @lines.filter(line => line.target.box is none)
  claim @boxes.cuboids.size == @boxed.size
  claim every at, line in @boxed { line.target.box == @boxes.cuboids[at] }

pub fn UValues.of(lines: [ULine]) -> UValues {
  claim result.lines == lines

  boxed = lines.filter(line => line.target.box is not none)
  UValues {
    lines: proof_only(lines),
    boxes: Index(boxed.map(line => line.target.box else panic("these have boxes"))),
    boxed,
    unboxed: lines.filter(line => line.target.box is none),
  }
}

// `u` is none where no line matches.
pub data Part { rect: Rect, u: UValue? }

pub fn UValues.split(self, piece: Piece) -> List<Part> {
  claim every part in result { piece.face.rect.contains(part.rect) }
  claim every spot: Spot {
    result.count(part => part.rect.has(spot)) == Int(piece.face.rect.has(spot))
  }

  claim every part in result {
    every patch: Patch {
      if piece.face.has(patch) and part.rect.has(patch.spot) {
        part.u == u_at(@lines, square_of(piece, patch))
      }
    }
  }

  hits = @boxed_hits(piece)
  covers = hits.map(hit => hit.rect)
  elsewhere = @unboxed_value(piece)
  tiles = tiling.split(piece.face.rect, covers)
  prove every tile in tiles {
    every patch: Patch {
      if piece.face.has(patch) and tile.rect.has(patch.spot) {
        @boxed.find_last_where(line => matches(line.target, square_of(piece, patch)))
          == tile.cover.map(at => hits[at].position)
      }
    }
  }

  tiles.map(tile => {
    u = if tile.cover is some(at) { @boxed[hits[at].position].u } else { elsewhere }
    Part { rect: tile.rect, u }
  })
}

// The part of a piece that the boxed line at this position matches.
data Hit { position: Size, rect: Rect }

// The last line comes first.
fn UValues.boxed_hits(self, piece: Piece) -> List<Hit> {
  claim every hit in result {
    hit.position < @boxed.size and every patch: Patch {
      if piece.face.has(patch) {
        hit.rect.has(patch.spot) == matches(@boxed[hit.position].target, square_of(piece, patch))
      }
    }
  }

  claim every position, line in @boxed {
    every patch: Patch {
      if piece.face.has(patch) and matches(line.target, square_of(piece, patch)) {
        result.any(hit => hit.position == position)
      }
    }
  }

  claim every i, hit in result {
    every j in 0..i { result[j].position >= hit.position }
  }

  var hits = @boxes.meeting(vicinity(piece)).filter_map(position => {
    Hit { position, rect: try matched_part(@boxed[position].target, piece) }
  })

  hits.sort_by_int(hit => -hit.position)
  hits
}

fn UValues.unboxed_value(self, piece: Piece) -> UValue? {
  claim every patch: Patch {
    if piece.face.has(patch) { result == last_match(@unboxed, square_of(piece, patch)) }
  }

  @unboxed.last_where(line => matched_part(line.target, piece) is not none)?.u
}
