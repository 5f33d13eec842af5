import ./helpers { SmallCuboid }
import ./model { cells_of, moved, steps }
import ./partition

test "a room has a face wherever one of its cells is next to one that isn't" (
  boxes: List<SmallCuboid>,
) {
  cuboids = boxes.map(small => small.cuboid())
  cells = Set.of(cuboids.flat_map(cuboid => cells_of(cuboid)))
  surface = faces(partition.parts_of(cuboids))
  for side in Side.all {
    exposed = cells.count(cell => not cells.has(moved(cell, steps[Int(side)], 1)))
    expect surface.filter(face => face.side == side).sum(face => face.rect.area()) == exposed
  }
}
