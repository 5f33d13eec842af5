import ./geometry { Spot }
import ./helpers { SmallCuboid }
import ./tiling

const whole = Rect { u: Span { low: 0, high: 9 }, v: Span { low: 0, high: 9 } }

fn tiles_of(overlays: [Rect]) -> List<Rect> {
  tiling.split(whole, overlays).filter(tile => tile.overlay is not none).map(tile => tile.rect)
}

test "merging keeps each spot, and forgets how the shape was cut" (shapes: List<SmallCuboid>) {
  overlays = shapes.map(shape => shape.cuboid().outline(:z))
  strips = merged(tiles_of(overlays))
  for u in -1..10 {
    for v in -1..10 {
      spot = Spot { u, v }
      expected = if overlays.any(overlay => overlay.has(spot)) { 1 } else { 0 }
      expect strips.count(strip => strip.has(spot)) == expected
    }
  }

  expect merged(tiles_of(overlays.reversed())) == strips
  expect merged(tiling.split(whole, overlays).map(tile => tile.rect)) == [whole]
}
