import ./helpers { SmallCuboid }

test "finds what a search of every cuboid finds" (stored: List<SmallCuboid>, sought: SmallCuboid) {
  cuboids = stored.map(small => small.cuboid())
  var expected = List<Size>()
  for position, cuboid in cuboids {
    if cuboid.meets(sought.cuboid()) { expected.push(position) }
  }

  expect Index(cuboids).meeting(sought.cuboid()) == expected
}
