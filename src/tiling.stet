// Splits a rectangle by the others that lie over it, which are its overlays. Every split of a face
// goes through here: by the room's other parts, by its neighbors, by its windows and by the boxes
// of `u` lines. Upgrades cut theirs with `frame`.
import ./geometry { Rect, Span, Spot, shared_area, shared_length }

// `overlay` is the position of the first overlay that lies over the tile, or none if the tile is
// bare.
pub data Tile { rect: Rect, overlay: Size? }

// Cuts `whole` into tiles. Where overlays overlap, the earliest one wins.
pub fn split(whole: Rect, overlays: [Rect]) -> List<Tile> {
  // The tiles' areas add up to the whole.
  claim result.sum(tile => tile.rect.exact_area()) == whole.exact_area()

  // Each spot of the whole is in exactly one tile, and no other spot is in any.
  claim every spot: Spot {
    result.count(tile => tile.rect.has(spot)) == if whole.has(spot) { 1 } else { 0 }
  }

  claim every tile in result { has_first_overlay(tile, overlays) }
  claim every tile in result { whole.contains(tile.rect) }

  var tiles = List<Tile>(), bare: List<Rect> = [whole]
  for at, overlay in overlays {
    invariant tiles.sum(tile => tile.rect.exact_area()) + bare.sum(rect => rect.exact_area())
      == whole.exact_area()
    invariant every spot: Spot {
      tiles.count(tile => tile.rect.has(spot)) + bare.count(rect => rect.has(spot))
        == if whole.has(spot) { 1 } else { 0 }
    }

    invariant every tile in tiles {
      has_first_overlay(tile, overlays) and whole.contains(tile.rect)
    }

    invariant every rect in bare { is_clear_of(rect, overlays[..at]) and whole.contains(rect) }

    if bare.is_empty() { break }
    (under, beside) = divide(bare, overlay)
    tiles.append(under.map(rect => Tile { rect, overlay: at }))
    bare = beside
  }

  tiles + bare.map(rect => Tile { rect, overlay: none })
}

// The tile lies wholly under the overlay that it names, and under no earlier one.
pub spec fn has_first_overlay(tile: Tile, overlays: [Rect]) -> Bool {
  if tile.overlay is some(at) {
    at < overlays.size
      and overlays[at].contains(tile.rect)
      and is_clear_of(tile.rect, overlays[..at])
  } else {
    is_clear_of(tile.rect, overlays)
  }
}

pub spec fn is_clear_of(rect: Rect, overlays: [Rect]) -> Bool {
  every overlay in overlays { not rect.meets(overlay) }
}

// Returns the parts of `rects` that are under `overlay`, and the parts that aren't.
fn divide(rects: [Rect], overlay: Rect) -> (List<Rect>, List<Rect>) {
  claim area_of(result.0) + area_of(result.1) == area_of(rects)
  claim every spot: Spot {
    depth(result.0, spot) + depth(result.1, spot) == depth(rects, spot)
  }

  claim every part in result.0 {
    overlay.contains(part) and any rect in rects { rect.contains(part) }
  }

  claim every part in result.1 {
    not part.meets(overlay) and any rect in rects { rect.contains(part) }
  }

  var under = List<Rect>(), beside = List<Rect>()
  for at, rect in rects {
    invariant area_of(under) + area_of(beside) == area_of(rects[..at])
    invariant every spot: Spot {
      depth(under, spot) + depth(beside, spot) == depth(rects[..at], spot)
    }

    if rect.overlap(overlay) is some(hole) {
      under.push(hole)
      beside.append(frame(rect, hole))
    } else {
      beside.push(rect)
    }
  }

  (under, beside)
}

spec fn area_of(rects: [Rect]) -> Int { rects.sum(rect => rect.exact_area()) }

spec fn depth(rects: [Rect], spot: Spot) -> Int { rects.count(rect => rect.has(spot)) }

// What's left of `rect` around a hole in it, as up to four rectangles.
pub fn frame(rect: Rect, hole: Rect) -> List<Rect> {
  require rect.contains(hole)
  claim area_of(result) == rect.exact_area() - hole.exact_area()
  claim every spot: Spot {
    depth(result, spot) == if rect.has(spot) and not hole.has(spot) { 1 } else { 0 }
  }

  claim every part in result { rect.contains(part) and not part.meets(hole) }
  claim every other: Rect {
    result.sum(part => shared_area(part, other))
      == shared_area(rect, other) - shared_area(hole, other)
  } by {
    frame_adds_up(rect, hole, other)
  }

  var parts = List<Rect>()
  if Span.between(rect.v.low, hole.v.low) is some(v) { parts.push(Rect { u: rect.u, v }) }
  if Span.between(hole.v.high, rect.v.high) is some(v) { parts.push(Rect { u: rect.u, v }) }
  if Span.between(rect.u.low, hole.u.low) is some(u) { parts.push(Rect { u, v: hole.v }) }
  if Span.between(hole.u.high, rect.u.high) is some(u) { parts.push(Rect { u, v: hole.v }) }
  parts
}

// The hole and the four strips around it share as much with `other` as the whole rectangle does.
proof fn frame_adds_up(rect: Rect, hole: Rect, other: Rect) {
  spec width = shared_length(rect.u.low, rect.u.high, other.u)
  spec height = shared_length(hole.v.low, hole.v.high, other.v)
  spec below = shared_length(rect.v.low, hole.v.low, other.v)
  spec above = shared_length(hole.v.high, rect.v.high, other.v)
  spec left = shared_length(rect.u.low, hole.u.low, other.u)
  spec right = shared_length(hole.u.high, rect.u.high, other.u)

  require rect.contains(hole)

  claim width * below + width * above + left * height + right * height
    == shared_area(rect, other) - shared_area(hole, other)

  prove shared_length(rect.v.low, rect.v.high, other.v) == below + height + above
  prove width == left + shared_length(hole.u.low, hole.u.high, other.u) + right
}
