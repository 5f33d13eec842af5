// The U-values of a flow that loses heat, as upgrades lower them in parts of it.
import ./geometry { Rect, shared_area }
import ./heat { Flow, Power }
import ./plan { UValue }
import ./tiling

// Where the flow has one U-value, after the upgrades so far.
data InsulatedRect { rect: Rect, u: UValue }

pub type Insulation { parts: List<InsulatedRect>, drop: Int } where drop > 0

// What's still lost.
pub spec fn Insulation.loss(self) -> Int {
  claim result >= 0

  load(@parts) * @drop
}

// What it would save to lower the U-value to `u` within `treated`.
pub spec fn Insulation.saving(self, treated: Rect, u: Int) -> Int {
  claim result >= 0

  excess(@parts, treated, u) * @drop
}

// The same, before any upgrade.
pub spec fn saving(flow: Flow, treated: Rect, u: Int) -> Int {
  shared_area(flow.piece.face.rect, treated) * max(flow.u - u, 0) * flow.drop
}

spec fn load(parts: [InsulatedRect]) -> Int { parts.sum(part => part.rect.exact_area() * part.u) }

spec fn excess(parts: [InsulatedRect], treated: Rect, u: Int) -> Int {
  parts.sum(part => shared_area(part.rect, treated) * max(part.u - u, 0))
}

pub fn Insulation.new(flow: Flow) -> Insulation {
  require flow.drop > 0
  claim result.loss() == flow.exact_loss()
  claim every treated: Rect {
    every u: UValue { result.saving(treated, u) == saving(flow, treated, u) }
  }

  Insulation { parts: [InsulatedRect { rect: flow.piece.face.rect, u: flow.u }], drop: flow.drop }
}

// Lowers the U-value to `u` within `treated`, wherever it's higher, and returns what that saves.
pub fn Insulation.improve(edit self, treated: Rect, u: UValue) -> Power {
  claim result == (old self).saving(treated, u) and result == (old self).loss() - @loss()

  // It never leaves more for another upgrade to save.
  claim every other: Rect {
    every other_u: UValue { @saving(other, other_u) <= (old self).saving(other, other_u) }
  }

  var parts = List<InsulatedRect>(), saved: i128 = 0
  for done, part in @parts {
    invariant saved == excess(@parts[..done], treated, u)
    invariant saved == load(@parts[..done]) - load(parts)
    invariant every other: Rect {
      every other_u: UValue {
        excess(parts, other, other_u) <= excess(@parts[..done], other, other_u)
      }
    }

    proof geometry.overlap_is_shared(part.rect, treated)
    if part.u > u and part.rect.overlap(treated) is some(hole) {
      saved += hole.area() * (part.u - u)
      parts += lowered(part, hole, u)
    } else {
      parts.push(part)
    }
  }

  @parts = parts
  saved * @drop
}

// The part, cut up so that the hole in it has a lower U-value.
fn lowered(part: InsulatedRect, hole: Rect, u: UValue) -> List<InsulatedRect> {
  require part.rect.contains(hole), u < part.u
  claim load(result) == load([part]) - hole.exact_area() * (part.u - u)
  claim every other: Rect {
    every other_u: UValue {
      excess(result, other, other_u) <= excess([part], other, other_u)
    }
  }

  around = tiling.frame(part.rect, hole).map(rect => InsulatedRect { rect, u: part.u })
  [InsulatedRect { rect: hole, u }] + around
}
