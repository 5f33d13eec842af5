const heading = "thickness 30\nground 0\nroom heated Hall\n"

fn refusal(source: [u8]) -> Text {
  _ = parse(source) catch e { return "{e.line else 0}: {e.message}" }
  "accepted"
}

fn span(low: Int, high: Int) -> Span { Span { low, high } }

test "reads each kind of line" {
  source = """
    # The annex
    thickness 30
    ground -15
    ground 100 x -5..5 y 0..9

    room unheated Store  #2
      box x 0..500 y 0..400 z 0..280
    cover x 0..500 y 0..400 z 310
      window x 100..220 y 0 z 90..210
    """
  cuboid = Cuboid { x: span(0, 500), y: span(0, 400), z: span(0, 280) }
  panel = Panel { axis: :y, plane: 0, rect: Rect { u: span(100, 220), v: span(90, 210) } }
  expected = Plan {
    thickness: 30,
    ground: -15,
    terraces: [Terrace { rect: Rect { u: span(-5, 5), v: span(0, 9) }, level: 100 }],
    covers: [Panel { axis: :z, plane: 310, rect: cuboid.across(:z) }],
    rooms: [
      Room {
        name: "Store #2",
        is_heated: false,
        line: 6,
        boxes: [RoomBox { cuboid, line: 7 }],
        windows: [Window { panel, line: 9 }],
      },
    ],
  }

  expect parse(source) == expected
  expect parse("\u{feff}" + source.replace("\n", "\r\n")) == expected
}

test "a bad line is refused with its number" {
  limits = "isn't a whole number of centimeters from -1,000,000,000 to 1,000,000,000"
  for (line, message) in [
    ("door", "expected thickness, ground, cover, room, box or window"),
    ("room Office", "expected a line such as 'room heated Office' or 'room unheated Store'"),
    ("box x 0..1 z 0..1 y 0..1", "expected a line such as 'box x 0..500 y 0..400 z 0..280'"),
    ("box x 0..1 y 0..1 z 5", "'5' isn't a range such as 0..500"),
    ("box x 0..1 y 0..1 z 5..5", "the range 5..5 has to go from a lower number to a higher one"),
    ("window x 0..1 y 0 z 5", "a window is flat, so it has two ranges and one single number"),
    ("cover x 0..1 y 0..1", "expected a line such as 'cover x 0..800 y 0..600 z 310'"),
    ("cover x 0..1 y 0..1 z 0..1", "a cover is flat, so it has two ranges and one single number"),
    ("cover x 0 y 0 z 0..1", "a cover is flat, so it has two ranges and one single number"),
    ("cover x 0 y 1..0 z 0..1", "the range 1..0 has to go from a lower number to a higher one"),
    ("thickness -1", "the thickness can't be negative"),
    ("thickness 20", "the thickness is already given"),
    ("ground 5", "the whole site's ground level is already given"),
    ("room unheated HALL", "the room on line 3 has the same name"),
    ("room heated A\u{1b}", "the name has a control character"),
  ] {
    expect refusal("{heading}{line}") == "4: {message}"
  }

  for number in ["2.5", "1000000001", "-1000000001", "99999999999999999999"] {
    expect refusal("ground {number}") == "1: '{number}' {limits}"
  }

  expect refusal([255]) == "1: the line isn't UTF-8"
  expect refusal("box x 0..1 y 0..1 z 0..1") == "1: a box has to come after its room"
  expect refusal("window x 0 y 0..1 z 0..1") == "1: a window has to come after its room"
}

test "a cover may stand anywhere, but not in a plan whose thickness is 0" {
  at = each(0..=4)
  var lines: List<Text> = [
    "ground 0",
    "room heated Hall",
    "thickness 0",
    "box x 0..1 y 0..1 z 0..1",
  ]
  lines.insert(at, "cover x 0 y 0..9 z 0..9")
  source = lines.join("\n")
  expect refusal(source) == "{at + 1}: a cover needs a thickness of more than 0"
  expect parse(source.replace("thickness 0", "thickness 1")).covers.size == 1
}

test "nothing is assumed for a missing line" {
  expect refusal("") == "0: the plan needs a line such as 'thickness 40'"
  expect refusal("thickness 0") == "0: the plan needs a line such as 'ground 0'"
  expect refusal("thickness 0\nground 0") == "0: the plan needs a line such as 'room heated Office'"
  expect refusal(heading) == "3: Hall has no box"
}
