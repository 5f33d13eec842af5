// Cuts a region in two, for the searches that go on halving it until each half is simple.
import sorted
import ./geometry { Axis, Cell, Cuboid, Span }

// Cuts the region in two where one of the blocks ends. Each has to meet it without containing it.
pub fn halve(region: Cuboid, blocks: [Cuboid]) -> (Cuboid, Cuboid) {
  claim every cell: Cell {
    region.has(cell) == (result.0.has(cell) or result.1.has(cell))
  }

  claim region.contains(result.0) and region.contains(result.1) and not result.0.meets(result.1)

  (axis, at) = choose_cut(region, blocks)
  span = region.along(axis)
  outline = region.outline(axis)
  (
    outline.extruded(axis, Span { ..span, high: at }),
    outline.extruded(axis, Span { ..span, low: at }),
  )
}

// The median of the blocks' ends inside the region, on the axis where that severs the fewest. A cut
// by height through buildings at many levels would leave most of them in both halves. There is an
// end, since a block that meets the region without containing it has to end inside it.
fn choose_cut(region: Cuboid, blocks: [Cuboid]) -> (Axis, Int) {
  cuts = Axis.all.filter_map(axis => median_end(region, blocks, axis).map(at => (axis, at)))
  cuts.min_by(((axis, at)) => count_severed(blocks, axis, at)) else panic("no block ends inside")
}

fn median_end(region: Cuboid, blocks: [Cuboid], axis: Axis) -> Int? {
  span = region.along(axis)
  var ends = List<Int>()
  ends.reserve(2 * blocks.size)
  for block in blocks {
    for end in [block.along(axis).low, block.along(axis).high] {
      if span.low < end < span.high { ends.push(end) }
    }
  }

  if ends.is_empty() { return none }
  sorted.select_nth(edit ends, ends.size / 2, (a, b) => a < b)
  ends[ends.size / 2]
}

fn count_severed(blocks: [Cuboid], axis: Axis, at: Int) -> Int {
  blocks.count(block => block.along(axis).low < at < block.along(axis).high)
}
