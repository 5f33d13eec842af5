import ./parser
import ./surface { Side }

// What's nearest to one side of a hut, on a site with these lines.
fn nearest(side: Side, lines: Str) -> (Exposure, Int) {
  hut = "thickness 30\nroom heated Hut\nbox x 0..300 y 0..300 z 0..250\n"
  layout = Layout.of(parser.parse(hut + lines))
  neighbor = Surroundings.of(layout).neighbors(Face.of(layout.parts.cuboids[0], side))[0]
  (neighbor.exposure, neighbor.gap)
}

test "a floor is on the soil until it's more than the thickness above it" {
  expect nearest(:floor, "ground 0") == (:soil, 0)
  expect nearest(:floor, "ground -30") == (:soil, 30)
  expect nearest(:floor, "ground -31") == (:outdoors, 0)
}

test "the last terrace sets the ground's level" {
  hill = "ground 0\nground 900 x -500..800 y -500..800\n"
  expect nearest(:ceiling, hill) == (:soil, 0)
  expect nearest(:ceiling, hill + "ground 0 x 0..300 y 0..300") == (:outdoors, 0)
}

test "a pit under a room is a void" {
  expect nearest(:floor, "ground 0\nground -100 x 0..300 y 0..300") == (:void(0), 0)
}
