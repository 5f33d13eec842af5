type Small = Int where 0 <= it <= 5

data Sketch { u: Small, v: Small, width: Small, height: Small }

fn Sketch.rect(self) -> Rect {
  Rect { u: Span { low: @u, high: @u + @width + 1 }, v: Span { low: @v, high: @v + @height + 1 } }
}

test "each spot is in one tile, which names the first overlay over it" (
  sketch: Sketch,
  sketches: List<Sketch>,
) {
  whole = sketch.rect()
  overlays = sketches.map(overlay => overlay.rect())
  tiles = split(whole, overlays)
  for u in -1..12 {
    for v in -1..12 {
      spot = Spot { u, v }
      found = tiles.filter(tile => tile.rect.has(spot)).map(tile => tile.overlay)
      if whole.has(spot) {
        expect found == [overlays.find_where(overlay => overlay.has(spot))]
      } else {
        expect found.is_empty()
      }
    }
  }
}
