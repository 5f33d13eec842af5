import ./geometry { Area }
import ./parser
import ./surface { Side }

fn survey_of(lines: [Str]) -> Survey { Survey.of(Layout.of(parser.parse(lines.join("\n")))) }

fn Survey.area(self, room: Size, side: Side, exposure: Exposure) -> Area {
  @pieces[room]
    .filter(piece => piece.face.side == side and piece.exposure == exposure)
    .sum(piece => piece.face.rect.area())
}

const site = "thickness 30\nground 0"
const hall = "room heated Hall\nbox x 0..500 y 0..400 z 0..300"

test "faces are paired up to the thickness, and no farther" {
  for gap in [0, 1, 30] {
    survey = survey_of([site, hall, "room heated Lab", "box x {500 + gap}..900 y 0..100 z 0..300"])
    expect survey.area(0, :east, :room(1)) == 100 * 300
    expect survey.area(1, :west, :room(0)) == 100 * 300
    expect survey.area(0, :east, :outdoors) == 300 * 300
  }

  apart = survey_of([site, hall, "room heated Lab", "box x 531..900 y 0..100 z 0..300"])
  expect apart.area(0, :east, :outdoors) == 400 * 300
}

test "a thin room hides the room behind it" {
  duct = "room unheated Duct\nbox x 505..515 y 0..100 z 0..300"
  survey = survey_of([site, hall, "room heated Lab", "box x 520..900 y 0..400 z 0..300", duct])
  expect survey.area(0, :east, :room(2)) == 100 * 300
  expect survey.area(0, :east, :room(1)) == 300 * 300
}

test "the end of a partition is a junction, above the ground or below it" {
  survey = survey_of([
    "thickness 30\nground {each(0, 1000)}",
    hall,
    "room heated A\nbox x 520..900 y 0..190 z 0..300",
    "room heated B\nbox x 520..900 y 200..400 z 0..300",
  ])
  expect survey.area(0, :east, :junction) == 10 * 300
}

test "a wall is split at the ground's level" {
  survey = survey_of(["thickness 30\nground 120", hall])
  expect survey.area(0, :south, :soil) == 500 * 120
  expect survey.area(0, :south, :outdoors) == 500 * 180
}

test "a gap between four rooms is a void under a roof, and a light well without one" {
  around = """
    room heated S
    box x 0..900 y 0..380 z 0..300
    room heated N
    box x 0..900 y 520..900 z 0..300
    room heated W
    box x 0..380 y 400..500 z 0..300
    room heated E
    box x 520..900 y 400..500 z 0..300
    """
  roofed = survey_of([site, around, "room unheated Attic\nbox x 0..900 y 0..900 z 325..500"])
  expect roofed.voids.size == 1
  expect roofed.area(2, :east, :void(0)) == 100 * 300
  expect roofed.area(4, :floor, :void(0)) == 140 * 140

  open = survey_of([site, around])
  expect open.voids.is_empty()
  expect open.area(2, :east, :outdoors) == 100 * 300
}
