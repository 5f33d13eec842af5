// Cuts a piece into the parts that have one U-value each.
import ./geometry { Rect }
import ./index { Index }
import ./matching { matched_part, vicinity }
import ./plan { ULine, UValue }
import ./survey { Piece }
import ./tiling

// A plan's `u` lines, in their order.
pub type UValues {
  boxed: List<ULine>,
  boxes: Index,  // for each of those
  unboxed: List<ULine>,
}

pub fn UValues.of(lines: [ULine]) -> UValues {
  boxed = lines.filter(line => line.target.box is not none)
  UValues {
    boxes: Index(boxed.map(line => line.target.box else panic("these have boxes"))),
    boxed,
    unboxed: lines.filter(line => line.target.box is none),
  }
}

// `u` is none where no line matches.
pub data Part { rect: Rect, u: UValue? }

// A line with a box beats one without. Otherwise the last wins.
pub fn UValues.split(self, piece: Piece) -> List<Part> {
  var covers = List<Rect>(), values = List<UValue>()
  for position in reverse @boxes.meeting(vicinity(piece)) {
    line = @boxed[position]
    covers.push(matched_part(line.target, piece) else continue)
    values.push(line.u)
  }

  elsewhere = @unboxed.last_where(line => matched_part(line.target, piece) is not none)?.u
  tiling.split(piece.face.rect, covers).map(tile => {
    Part { rect: tile.rect, u: if tile.cover is some(at) { values[at] } else { elsewhere } }
  })
}
