import ./helpers { SmallCuboid, refusal }
import ./labels
import ./output { output_for }

const heading = "thickness 30\nground 0\nroom heated Hall\n"

fn span(low: Int, high: Int) -> Span { Span { low, high } }

test "reads each kind of line" {
  source = """
    # The annex
    thickness 30
    ground -15
    ground 100 x -5..5 y 0..9

    room unheated Store  #2
      box x 0..500 y 0..400 z 0..280
    cover x 0..500 y 0..400 z 310
      window x 100..220 y 0 z 90..210
    """
  cuboid = Cuboid { x: span(0, 500), y: span(0, 400), z: span(0, 280) }
  panel = Panel { axis: :y, plane: 0, rect: Rect { u: span(100, 220), v: span(90, 210) } }
  expected = Plan {
    thickness: 30,
    ground: -15,
    terraces: [Terrace { rect: Rect { u: span(-5, 5), v: span(0, 9) }, level: 100 }],
    covers: [Panel { axis: :z, plane: 310, rect: cuboid.outline(:z) }],
    rooms: [
      Room {
        name: "Store #2",
        is_heated: false,
        line: 6,
        boxes: [RoomBox { cuboid, line: 7 }],
        windows: [Window { panel, line: 9 }],
      },
    ],
  }

  expect parse(source) == expected
  expect parse("\u{feff}" + source.replace("\n", "\r\n")) == expected
}

test "a bad line is refused with its number" {
  limits = "isn't a whole number of centimeters from -1,000,000,000 to 1,000,000,000"
  for (line, message) in [
    ("door", "expected thickness, ground, cover, room, box, window, temperature, u or upgrade"),
    ("room Office", "expected a line such as 'room heated Office' or 'room unheated Store'"),
    ("box x 0..1 z 0..1 y 0..1", "expected a line such as 'box x 0..500 y 0..400 z 0..280'"),
    ("box x 0..1 y 0..1 z 5", "'5' isn't a range such as 0..500"),
    ("box x 0..1 y 0..1 z 5..5", "the range 5..5 has to go from a lower number to a higher one"),
    ("window x 0..1 y 0 z 5", "a window is flat, so it has two ranges and one single number"),
    ("cover x 0..1 y 0..1", "expected a line such as 'cover x 0..800 y 0..600 z 310'"),
    ("cover x 0..1 y 0..1 z 0..1", "a cover is flat, so it has two ranges and one single number"),
    ("cover x 0 y 0 z 0..1", "a cover is flat, so it has two ranges and one single number"),
    ("cover x 0 y 1..0 z 0..1", "the range 1..0 has to go from a lower number to a higher one"),
    ("thickness -1", "the thickness can't be negative"),
    ("thickness 20", "the thickness is already given"),
    ("ground 5", "the whole site's ground level is already given"),
    ("room unheated HALL", "the room on line 3 has the same name"),
    ("room heated A\u{1b}", "the name has a control character"),
  ] {
    expect refusal("{heading}{line}") == "4: {message}"
  }

  for number in ["2.5", "1000000001", "-1000000001", "99999999999999999999"] {
    expect refusal("ground {number}") == "1: '{number}' {limits}"
  }

  expect refusal([255]) == "1: the line isn't UTF-8"
  expect refusal("box x 0..1 y 0..1 z 0..1") == "1: a box has to come after its room"
  expect refusal("window x 0 y 0..1 z 0..1") == "1: a window has to come after its room"
}

test "a cover may stand anywhere, but not in a plan whose thickness is 0" {
  at = each(0..=4)
  var lines: List<Text> = [
    "ground 0",
    "room heated Hall",
    "thickness 0",
    "box x 0..1 y 0..1 z 0..1",
  ]
  lines.insert(at, "cover x 0 y 0..9 z 0..9")
  source = lines.join("\n")
  expect refusal(source) == "{at + 1}: a cover needs a thickness of more than 0"
  expect parse(source.replace("thickness 0", "thickness 1")).covers.size == 1
}

test "nothing is assumed for a missing line" {
  expect refusal("") == "0: the plan needs a line such as 'thickness 40'"
  expect refusal("thickness 0") == "0: the plan needs a line such as 'ground 0'"
  expect refusal("thickness 0\nground 0") == "0: the plan needs a line such as 'room heated Office'"
  expect refusal(heading) == "3: Hall has no box"
}

const hall = "{heading}box x 0..1 y 0..1 z 0..1\n"

test "reads temperatures, U-values and upgrades, wherever they stand" {
  plan = parse("""
    temperature outdoors -0.5
    u floor rooms 20
    upgrade ceiling voids 0.18 price 1000000 Hall
    {heading}temperature soil 99
    temperature -99.0
    u walls soil 0.001 x 0..4 y 0..6 z 0..2
    box x 0..1 y 0..1 z 0..1
    upgrade windows outdoors 1.4 x 0..4 y 0..6 z 0..2 price 1 Half  price x
    """)
  box = Cuboid { x: span(0, 4), y: span(0, 6), z: span(0, 2) }
  expect plan.temperatures
    == Map<Environment, Temperature>.of_pairs([(:outdoors, -5), (:soil, 990)])
  expect plan.rooms[0].temperature == -990
  expect plan.u_lines == [
    ULine { target: Target { column: :floor, facing: :rooms }, u: 20_000 },
    ULine { target: Target { column: :walls, facing: :soil, box }, u: 1 },
  ]

  expect plan.upgrades == [
    Upgrade {
      name: "Hall",
      target: Target { column: :ceiling, facing: :voids },
      u: 180,
      price: 1_000_000,
    },
    Upgrade {
      name: "Half price x",
      target: Target { column: :windows, facing: :outdoors, box },
      u: 1400,
      price: 1,
    },
  ]
}

test "a number that's out of range, too fine or oddly written is refused" {
  odd = "1. .5 -.5 1.-5 1.+5 1.2.3 1,5 1e1 1_0 - 99999999999999999999"
  for number in "99.1 -99.1 100 20.05 20.50 {odd}".words() {
    expect refusal("temperature soil {number}")
      == "1: '{number}' isn't a temperature from -99 to 99, with one decimal at most"
  }

  for number in "0 0.000 -1 20.001 0.7005 0.7000 {odd}".words() {
    expect refusal("u floor soil {number}")
      == "1: '{number}' isn't a U-value from 0.001 to 20, with three decimals at most"
  }

  for number in "0 -1 1000001 60.0 {odd}".words() {
    expect refusal("upgrade floor soil 1 price {number} Rug")
      == "1: '{number}' isn't a whole price from 1 to 1,000,000"
  }
}

test "a bad temperature, U-value or upgrade is refused with its line" {
  for (line, message) in [
    ("temperature", "expected {usage("temperature")}"),
    ("temperature rooms 5", "'rooms' isn't heated, unheated, outdoors, soil or voids"),
    ("u walls soil", "expected {usage("u")}"),
    ("u walls soil 1 x 0..1 y 0..1", "expected {usage("u")}"),
    ("u walls soil 1 x 0..1 y 0..1 z 0..1 Brick", "expected {usage("u")}"),
    ("u walls soil 1 x 0..1 y 0 z 0..1", "'0' isn't a range such as 0..500"),
    ("u roof soil 1", "'roof' isn't walls, floor, ceiling or windows"),
    ("u walls heated 1", "'heated' isn't outdoors, soil, voids or rooms"),
    ("upgrade walls soil 1 price 5", "expected {usage("upgrade")}"),
    ("upgrade walls soil 1 Lining", "expected {usage("upgrade")}"),
    ("upgrade walls soil 1 price 5 A\u{1b}", "the name has a control character"),
  ] {
    expect refusal("{hall}{line}") == "5: {message}"
  }

  expect refusal("temperature 16") == "1: a room's temperature has to come after its room"
}

test "a temperature or an upgrade's name can't be given twice" {
  name = each(Environment.all).name
  expect refusal("temperature {name} 5\n{hall}temperature {name} 5")
    == "6: the temperature for '{name}' is already given"
  expect refusal("{hall}temperature 5\ntemperature 5")
    == "6: the temperature of Hall is already given"
  expect refusal("upgrade walls soil 1 price 5 New  roof\nupgrade floor soil 2 price 6 NEW ROOF")
    == "2: the upgrade on line 1 has the same name"
}

// This knows nothing of which names are refused.
test "an upgrade with a grouped price or a misplaced box is read as it was meant, or refused" (
  price: Price,
  is_grouped: Bool,
  small: SmallCuboid?,
  place: u8,
) {
  box = small.map(drawn => drawn.cuboid().grown(3, 0))
  written = if is_grouped { price.with_commas().replace(",", " ") } else { "{price}" }
  var words: List<Text> = ["price {written}", "North", "cladding"]
  if box is some(cuboid) { words.insert(Int(place % 4), labels.cuboid(cuboid)) }

  plan = parse("{hall}upgrade walls soil 1 {words.join(" ")}") catch e {
    expect e.line == 5
    expect written.contains(" ") or box is not none and place % 4 > 0
    return
  }

  target = Target { column: :walls, facing: :soil, box }
  expect plan.upgrades == [Upgrade { name: "North cladding", target, u: 1000, price }]
}

test "an upgrade's name is refused just for three digits at its start, or an axis and a range" {
  digits: List<Text> = ["000", "200", "999"]
  axes: List<Text> = ["x", "y", "z"]
  ranges: List<Text> = ["0..5", "-30..500", "-9..-3", "+1..+2", "5..0", "0..99999999999999999999"]
  others =
    "50 2000 -20 +20 1.5 200mm ２００ X xy rooms price 1.. ..2 -..- 1...2 1..2..3 1.5..2 1..2m"
  words = digits + axes + ranges + others.words().map(word => Text(word))
  for first in words {
    for second in words {
      is_box = axes.has(first) and ranges.has(second)
      expect is_refused("{first} {second}") == (is_box or digits.has(first))
      expect is_refused("Wool {first} {second}") == is_box
      expect not is_refused("Wool {first} by {second}")
    }

    expect is_refused(first) == digits.has(first)
  }
}

fn is_refused(name: Str) -> Bool {
  refusal("{hall}upgrade walls soil 1 price 5 {name}") != "accepted"
}

test "a room's name may have what an upgrade's can't" {
  expect parse(hall.replace("Hall", "200 x 1..2")).rooms[0].name == "200 x 1..2"
}

table Ending | text: Str {
  lf         | "\n"
  cr         | "\r"
  cr_lf      | "\r\n"
}

table Filler | text: Str {
  nothing    | ""
  spaces     | "  "
  comment    | "# next door"
}

// A plan holds its rooms' and boxes' line numbers, so this compares those too.
test "a plan reads the same however each of its lines ends" (
  endings: [Ending; 8],
  fillers: [List<(Filler, Ending)>; 8],
) {
  statements = "{hall}window x 0 y 0..1 z 0..1\nupgrade walls soil 1 price 5 Lining\n"
    + "room heated Lab\nbox x 1..2 y 0..1 z 0..1"
  var plain = "", mixed = ""
  for at, statement in statements.lines() {
    plain += "{statement}\n"
    mixed += statement + endings[at].text
    for (filler, ending) in fillers[at] {
      // An LF straight after a CR makes one ending with it, and no line of its own.
      line = filler.text + ending.text
      if not (mixed.ends_with("\r") and line == "\n") { plain += "{filler.text}\n" }
      mixed += line
    }
  }

  expect parse(mixed) == parse(plain)
  expect refusal(mixed + "door") == refusal(plain + "door")
}

test "a room after a comment that ends in a lone CR isn't lost" {
  plan = "thickness 30\r\nground -15\rroom heated A\nbox x 0..500 y 0..400 z 0..250\n"
    + "# next door\rroom heated B\nbox x 500..800 y 0..400 z 0..250\n"
  expect output_for(plan) == """
    Areas in square meters. Walls, floor and ceiling are net of windows.

    A (heated)          walls    floor  ceiling  windows    total
      outdoors        35.0000        -  20.0000        -  55.0000
      soil                  -  20.0000        -        -  20.0000
      heated room B   10.0000        -        -        -  10.0000
      whole surface   45.0000  20.0000  20.0000        -  85.0000

    B (heated)          walls    floor  ceiling  windows    total
      outdoors        25.0000        -  12.0000        -  37.0000
      soil                  -  12.0000        -        -  12.0000
      heated room A   10.0000        -        -        -  10.0000
      whole surface   35.0000  12.0000  12.0000        -  59.0000

    All heated rooms    walls    floor  ceiling  windows    total
      outdoors        60.0000        -  32.0000        -  92.0000
      soil                  -  32.0000        -        -  32.0000
      voids                 -        -        -        -        -
      unheated rooms        -        -        -        -        -

    No enclosed voids.

    """
}

test "a lone CR counts in line numbers, and CR LF counts once" {
  expect output_for("# a\r# b\r\n\r\r\n\n\rdoor") fails Mistake { line: some(7), .. }
}
