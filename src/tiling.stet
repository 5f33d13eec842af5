// Splits a rectangle by what covers it. Every split of a face goes through here: by the room's
// other boxes, by its neighbors and by its windows.
import ./geometry { Rect, Span, Spot, shared_area, shared_length }

// `cover` is the position of the first cover that lies over the tile, or none if the tile is bare.
pub data Tile { rect: Rect, cover: Size? }

// Cuts `whole` into tiles. Where covers overlap, the earliest one wins.
pub fn split(whole: Rect, covers: [Rect]) -> List<Tile> {
  // The tiles' areas add up to the whole.
  claim result.sum(tile => tile.rect.exact_area()) == whole.exact_area()

  // Each spot of the whole is in exactly one tile, and no other spot is in any.
  claim every spot: Spot {
    result.count(tile => tile.rect.has(spot)) == if whole.has(spot) { 1 } else { 0 }
  }

  claim every tile in result { has_first_cover(tile, covers) }
  claim every tile in result { whole.contains(tile.rect) }

  var tiles = List<Tile>(), bare: List<Rect> = [whole]
  for at, cover in covers {
    invariant tiles.sum(tile => tile.rect.exact_area()) + bare.sum(rect => rect.exact_area())
      == whole.exact_area()
    invariant every spot: Spot {
      tiles.count(tile => tile.rect.has(spot)) + bare.count(rect => rect.has(spot))
        == if whole.has(spot) { 1 } else { 0 }
    }

    invariant every tile in tiles { has_first_cover(tile, covers) and whole.contains(tile.rect) }
    invariant every rect in bare { is_clear_of(rect, covers[..at]) and whole.contains(rect) }

    if bare.is_empty() { break }
    (under, beside) = divide(bare, cover)
    tiles.append(under.map(rect => Tile { rect, cover: at }))
    bare = beside
  }

  tiles + bare.map(rect => Tile { rect, cover: none })
}

// The tile lies wholly under the cover that it names, and under no earlier one.
pub spec fn has_first_cover(tile: Tile, covers: [Rect]) -> Bool {
  if tile.cover is some(at) {
    at < covers.size and covers[at].contains(tile.rect) and is_clear_of(tile.rect, covers[..at])
  } else {
    is_clear_of(tile.rect, covers)
  }
}

pub spec fn is_clear_of(rect: Rect, covers: [Rect]) -> Bool {
  every cover in covers { not rect.meets(cover) }
}

// Returns the parts of `rects` that are under `cover`, and the parts that aren't.
fn divide(rects: [Rect], cover: Rect) -> (List<Rect>, List<Rect>) {
  claim area_of(result.0) + area_of(result.1) == area_of(rects)
  claim every spot: Spot {
    depth(result.0, spot) + depth(result.1, spot) == depth(rects, spot)
  }

  claim every part in result.0 {
    cover.contains(part) and any rect in rects { rect.contains(part) }
  }

  claim every part in result.1 {
    not part.meets(cover) and any rect in rects { rect.contains(part) }
  }

  var under = List<Rect>(), beside = List<Rect>()
  for at, rect in rects {
    invariant area_of(under) + area_of(beside) == area_of(rects[..at])
    invariant every spot: Spot {
      depth(under, spot) + depth(beside, spot) == depth(rects[..at], spot)
    }

    if rect.overlap(cover) is some(hole) {
      under.push(hole)
      beside.append(frame(rect, hole))
    } else {
      beside.push(rect)
    }
  }

  (under, beside)
}

spec fn area_of(rects: [Rect]) -> Int { rects.sum(rect => rect.exact_area()) }

spec fn depth(rects: [Rect], spot: Spot) -> Int { rects.count(rect => rect.has(spot)) }

// What's left of `rect` around a hole in it, as up to four rectangles.
pub fn frame(rect: Rect, hole: Rect) -> List<Rect> {
  require rect.contains(hole)
  claim area_of(result) == rect.exact_area() - hole.exact_area()
  claim every spot: Spot {
    depth(result, spot) == if rect.has(spot) and not hole.has(spot) { 1 } else { 0 }
  }

  claim every part in result { rect.contains(part) and not part.meets(hole) }
  claim every other: Rect {
    result.sum(part => shared_area(part, other))
      == shared_area(rect, other) - shared_area(hole, other)
  } by {
    frame_adds_up(rect, hole, other)
  }

  var parts = List<Rect>()
  if Span.between(rect.v.low, hole.v.low) is some(v) { parts.push(Rect { u: rect.u, v }) }
  if Span.between(hole.v.high, rect.v.high) is some(v) { parts.push(Rect { u: rect.u, v }) }
  if Span.between(rect.u.low, hole.u.low) is some(u) { parts.push(Rect { u, v: hole.v }) }
  if Span.between(hole.u.high, rect.u.high) is some(u) { parts.push(Rect { u, v: hole.v }) }
  parts
}

// The hole and the four strips around it share as much with `other` as the whole rectangle does.
proof fn frame_adds_up(rect: Rect, hole: Rect, other: Rect) {
  spec width = shared_length(rect.u.low, rect.u.high, other.u)
  spec height = shared_length(hole.v.low, hole.v.high, other.v)
  spec below = shared_length(rect.v.low, hole.v.low, other.v)
  spec above = shared_length(hole.v.high, rect.v.high, other.v)
  spec left = shared_length(rect.u.low, hole.u.low, other.u)
  spec right = shared_length(hole.u.high, rect.u.high, other.u)

  require rect.contains(hole)

  claim width * below + width * above + left * height + right * height
    == shared_area(rect, other) - shared_area(hole, other)

  prove shared_length(rect.v.low, rect.v.high, other.v) == below + height + above
  prove width == left + shared_length(hole.u.low, hole.u.high, other.u) + right
}
