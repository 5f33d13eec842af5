import ./parser

// These lines follow a hall, so the first of them is line 5.
fn verdict(lines: [Str]) -> Text {
  hall = "thickness 30\nground 0\nroom heated Hall\nbox x 0..500 y 0..400 z 0..300\n"
  _ = Layout.of(parser.parse(hall + lines.join("\n"))) catch e {
    return "{e.line else 0}: {e.message}"
  }

  "accepted"
}

test "rooms may touch, but not overlap" {
  expect verdict(["room heated Lab", "box x 500..900 y 0..400 z 0..300"]) == "accepted"
  expect verdict(["room heated Lab", "box x 499..900 y 0..400 z 0..300"])
    == "6: Lab overlaps Hall, whose box is on line 4"
}

test "a room's boxes have to be joined, in any order" {
  refused = "5: this box isn't joined to the first box of Hall"
  expect verdict(["box x 0..500 y 0..400 z 0..300"]) == "accepted"
  expect verdict(["box x 600..700 y 0..9 z 0..9", "box x 500..600 y 0..9 z 0..9"]) == "accepted"
  expect verdict(["box x 501..700 y 0..400 z 0..300"]) == refused
  expect verdict(["box x 500..700 y 400..600 z 0..300"]) == refused
}

test "a window has to be on its room's surface, and may span its boxes" {
  refused = "5: this window isn't wholly on a wall, floor or ceiling of Hall"
  wing = "box x 500..900 y 0..400 z 0..300"
  expect verdict(["window x 400..600 y 0 z 90..210", wing]) == "accepted"
  expect verdict(["window x 400..600 y 0 z 90..210"]) == refused
  expect verdict(["window x 100..200 y -1 z 90..210"]) == refused
  expect verdict(["window x 500 y 100..200 z 90..210", wing]) == refused
}
