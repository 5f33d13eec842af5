import ./helpers { SmallCuboid }
import ./partition

const steps = [(-1, 0, 0), (1, 0, 0), (0, -1, 0), (0, 1, 0), (0, 0, -1), (0, 0, 1)]

test "a room has a face wherever one of its cells is next to one that isn't" (
  boxes: List<SmallCuboid>,
) {
  cuboids = boxes.map(small => small.cuboid())
  var cells = Set<(Int, Int, Int)>()
  for cuboid in cuboids {
    for x in cuboid.x.low..cuboid.x.high {
      for y in cuboid.y.low..cuboid.y.high {
        for z in cuboid.z.low..cuboid.z.high { cells.add((x, y, z)) }
      }
    }
  }

  surface = faces(partition.parts_of(cuboids))
  for side in Side.all {
    (dx, dy, dz) = steps[Int(side)]
    exposed = cells.count(((x, y, z)) => not cells.has((x + dx, y + dy, z + dz)))
    expect surface.filter(face => face.side == side).sum(face => face.rect.area()) == exposed
  }
}
