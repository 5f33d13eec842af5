import ./layout { Layout }
import ./parser

fn report_for(source: Str) -> Text {
  layout = Layout.of(parser.parse(source))
  render(layout.plan, Survey.of(layout))
}

// With one space between words.
fn lines_for(source: Str) -> List<Text> {
  report_for(source).lines().map(line => line.words().list().join(" "))
}

test "boxes give parts of a wall and a floor their own U-values" {
  plan = """
    thickness 30
    ground -15
    temperature heated 20
    temperature outdoors 0
    temperature soil 20
    u walls outdoors 0.5 x 0..400 y -10..0 z 0..530
    u walls outdoors 3 x 100..200 y -10..0 z 0..200
    u walls outdoors 9
    u walls outdoors 1
    u ceiling outdoors 0.25
    u floor rooms 1.5
    u floor rooms 0.5 x 0..100 y 0..400 z 280..300
    room heated Hall
    box x 0..400 y 0..400 z 0..250
    room heated Studio
    temperature 16
    box x 0..400 y 0..400 z 280..530
    """
  expect report_for(plan) == """
    Heat loss in watts.

    Heated rooms      walls  floor  ceiling  windows  total
      Hall              800      -       80        -    880
      Studio            560    -80       64        -    544

    All heated rooms  walls  floor  ceiling  windows  total
      outdoors         1360      -       64        -   1424
      soil                -      -        -        -      -
      voids               -      -        -        -      -
      unheated rooms      -      -        -        -      -
      whole loss       1360      -       64        -   1424

    No enclosed voids.

    """
}

test "a void has a row of its own, and is pointed out after the tables" {
  plan = """
    thickness 30
    ground -15
    room heated Office
    box x 0..300 y 0..600 z 0..280
    box x 300..420 y 0..230 z 0..280
    box x 300..420 y 370..600 z 0..280
    room heated Lab
    box x 440..800 y 0..600 z 0..280
    cover x 0..800 y 0..600 z 310
    temperature heated 21
    temperature outdoors -4
    temperature soil 9
    temperature voids 12.5
    u walls outdoors 0.35
    u ceiling outdoors 0.18
    u floor soil 0.25
    u walls voids 2.125
    """
  expect report_for(plan) == """
    Heat loss in watts.

    Heated rooms      walls  floor  ceiling  windows  total
      Office            545     71      106        -    721
      Lab               394     65       97        -    556

    All heated rooms  walls  floor  ceiling  windows  total
      outdoors          676      -      203        -    879
      soil                -    135        -        -    135
      voids             263      -        -        -    263
      unheated rooms      -      -        -        -      -
      whole loss        939    135      203        -   1278

    Enclosed voids, which may be forgotten shafts:
      void 1 lies within x 300..440 y 230..370 z -15..310, next to Office, Lab

    """
}

// Each hut loses heat only through its floor of one square meter, and they're a kilometer apart.
fn huts(temperatures: [Str], u: Str) -> Text {
  var plan =
    "thickness 30\nground 0\ntemperature outdoors 0\ntemperature soil 0\nu floor soil {u}\n"
  plan += "u walls outdoors 0.001\nu ceiling outdoors 0.001\n"
  for at, temperature in temperatures {
    plan += "room heated H{at}\ntemperature {temperature}\n"
    plan += "box x {at * 100_000}..{at * 100_000 + 100} y 0..100 z 0..1\n"
  }

  plan
}

test "rooms are sorted by their exact totals, and ties keep the plan's order" {
  expect lines_for(huts(["-3", "5", "5.1", "0", "5"], u: "1"))[3..8]
    == ["H2 - 5 - - 5", "H1 - 5 - - 5", "H4 - 5 - - 5", "H3 - - - - -", "H0 - -3 - - -3"]
}

test "halves round away from zero, and what rounds to zero is a dash" {
  expect lines_for(huts(["2.5", "0.5", "0.4", "-0.4", "-0.5", "-2.5"], u: "1"))[3..9] == [
    "H0 - 3 - - 3", "H1 - 1 - - 1", "H2 - - - - -", "H3 - - - - -", "H4 - -1 - - -1",
    "H5 - -3 - - -3",
  ]
}

test "totals are added up before they're rounded" {
  expect lines_for(huts(["0.4", "0.4", "0.4", "0.4"], u: "1")).has("whole loss - 2 - - 2")
}

test "a plan with no heated room loses nothing" {
  lines = lines_for("thickness 30\nground 0\nroom unheated Shed\nbox x 0..99 y 0..99 z 0..99")
  expect lines[2..4] == ["Heated rooms walls floor ceiling windows total", ""]
  expect lines.has("whole loss - - - - -")
}
