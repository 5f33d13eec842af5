// The U-values of a rectangle, as upgrades lower them in parts of it.
import ./geometry { Rect }
import ./plan { UValue }
import ./tiling

data Part { rect: Rect, u: UValue }

pub type Insulation { parts: List<Part> }

pub fn Insulation.new(whole: Rect, u: UValue) -> Insulation {
  Insulation { parts: [Part { rect: whole, u }] }
}

// Lowers the U-value to `u` under `cover`, wherever it's higher. Returns how much that takes off
// the sum of area times U-value.
pub fn Insulation.improve(edit self, cover: Rect, u: UValue) -> i128 {
  var parts = List<Part>(), saved: i128 = 0
  for part in @parts {
    if part.u > u and part.rect.overlap(cover) is some(hole) {
      saved += hole.area() * (part.u - u)
      parts.push(Part { rect: hole, u })
      parts += tiling.frame(part.rect, hole).map(rect => Part { rect, u: part.u })
    } else {
      parts.push(part)
    }
  }

  @parts = parts
  saved
}
