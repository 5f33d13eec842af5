import ./geometry { Spot }
import ./helpers { SmallCuboid }
import ./tiling

const sheet = Rect { u: Span { low: 0, high: 9 }, v: Span { low: 0, high: 9 } }

fn tiles_of(covers: [Rect]) -> List<Rect> {
  tiling.split(sheet, covers).filter(tile => tile.cover is not none).map(tile => tile.rect)
}

test "merging keeps each spot, and forgets how the shape was cut" (shapes: List<SmallCuboid>) {
  covers = shapes.map(shape => shape.cuboid().outline(:z))
  strips = merged(tiles_of(covers))
  for u in -1..10 {
    for v in -1..10 {
      spot = Spot { u, v }
      expected = if covers.any(cover => cover.has(spot)) { 1 } else { 0 }
      expect strips.count(strip => strip.has(spot)) == expected
    }
  }

  expect merged(tiles_of(covers.reversed())) == strips
  expect merged(tiling.split(sheet, covers).map(tile => tile.rect)) == [sheet]
}
