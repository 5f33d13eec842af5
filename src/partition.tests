import ./geometry { Span }
import ./helpers { SmallCuboid }
import ./model { cells_of }

test "each cell of the boxes is in one part, and no other cell is in any" (
  boxes: List<SmallCuboid>,
  has_far_box: Bool,
) {
  var cuboids = boxes.map(small => small.cuboid())

  // With this one, no box is large.
  far = Span { low: 90, high: 91 }
  if has_far_box { cuboids.push(Cuboid { x: far, y: far, z: far }) }

  parts = parts_of(cuboids).cuboids
  expect parts.flat_map(part => cells_of(part)).sorted()
    == Set.of(cuboids.flat_map(cuboid => cells_of(cuboid))).keys().sorted()
}
