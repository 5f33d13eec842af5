import ./geometry { Area, Panel }
import ./labels
import ./model
import ./parser
import ./plan { Plan }
import ./random_plans { random_covered_plan, random_plan }
import ./surface { Side }

fn survey_of(lines: [Str]) -> Survey { Survey.of(Layout.of(parser.parse(lines.join("\n")))) }

fn Survey.area(self, room: Size, side: Side, exposure: Exposure) -> Area {
  @pieces[room]
    .filter(piece => piece.face.side == side and piece.exposure == exposure)
    .sum(piece => piece.face.rect.area())
}

const site = "thickness 30\nground 0"
const hall = "room heated Hall\nbox x 0..500 y 0..400 z 0..300"

test "faces are paired up to the thickness, and no farther" {
  for gap in [0, 1, 30] {
    survey = survey_of([site, hall, "room heated Lab", "box x {500 + gap}..900 y 0..100 z 0..300"])
    expect survey.area(0, :east, :room(1)) == 100 * 300
    expect survey.area(1, :west, :room(0)) == 100 * 300
    expect survey.area(0, :east, :outdoors) == 300 * 300
  }

  apart = survey_of([site, hall, "room heated Lab", "box x 531..900 y 0..100 z 0..300"])
  expect apart.area(0, :east, :outdoors) == 400 * 300
}

test "a thin room hides the room behind it" {
  duct = "room unheated Duct\nbox x 505..515 y 0..100 z 0..300"
  survey = survey_of([site, hall, "room heated Lab", "box x 520..900 y 0..400 z 0..300", duct])
  expect survey.area(0, :east, :room(2)) == 100 * 300
  expect survey.area(0, :east, :room(1)) == 300 * 300
}

test "the end of a partition is a junction, above the ground or below it" {
  survey = survey_of([
    "thickness 30\nground {each(0, 1000)}",
    hall,
    "room heated A\nbox x 520..900 y 0..190 z 0..300",
    "room heated B\nbox x 520..900 y 200..400 z 0..300",
  ])
  expect survey.area(0, :east, :junction) == 10 * 300
}

test "a wall is split at the ground's level" {
  survey = survey_of(["thickness 30\nground 120", hall])
  expect survey.area(0, :south, :soil) == 500 * 120
  expect survey.area(0, :south, :outdoors) == 500 * 180
}

test "a gap between four rooms is a void under a roof, and a light well without one" {
  around = """
    room heated S
    box x 0..900 y 0..380 z 0..300
    room heated N
    box x 0..900 y 520..900 z 0..300
    room heated W
    box x 0..380 y 400..500 z 0..300
    room heated E
    box x 520..900 y 400..500 z 0..300
    """
  roofed = survey_of([site, around, "room unheated Attic\nbox x 0..900 y 0..900 z 325..500"])
  expect roofed.voids.size == 1
  expect roofed.area(2, :east, :void(0)) == 100 * 300
  expect roofed.area(4, :floor, :void(0)) == 140 * 140

  open = survey_of([site, around])
  expect open.voids.is_empty()
  expect open.area(2, :east, :outdoors) == 100 * 300
}

// The four rooms are no wider than the shaft, so the soil outside comes right up to its corners.
test "a shaft that rooms close on all six sides is one void, above the ground or below it" {
  survey = survey_of([
    "thickness 60\nground {each(-2000, 0)}",
    "room heated W\nbox x -400..-15 y 0..50 z -300..-30",
    "room heated E\nbox x 65..400 y {each(0, -400)}..50 z -300..-30",
    "room heated S\nbox x 0..50 y -400..-15 z -300..-30",
    "room heated N\nbox x {each(0, -400)}..50 y 65..400 z -300..-30",
    "room heated Hall\nbox x -400..400 y -400..400 z 0..300",
    "room unheated Cellar\nbox x -400..400 y -400..400 z -600..-330",
  ])
  expect survey.voids.map(void => labels.cuboid(void.bounds)) == ["x -15..65 y -15..65 z -330..0"]
  expect survey.area(0, :east, :void(0)) == 50 * 270
  expect survey.area(4, :floor, :void(0)) == 80 * 80
}

test "a pit's bounds reach its bottom, whatever else is on the site" {
  depth = each(-51, -62, -63, -200, -1_000_000_000)
  survey = survey_of([
    "thickness 30\nground -20\nground {depth} x 100..300 y 100..300",
    "room heated Hut\nbox x 0..400 y 0..400 z 0..280",
    each("", "room unheated Mine\nbox x 9000..9400 y 0..400 z -900..-600"),
  ])
  expect survey.voids.map(void => labels.cuboid(void.bounds))
    == ["x 100..300 y 100..300 z {depth}..0"]
}

fn Survey.window_area(self, room: Size, exposure: Exposure) -> Area {
  @pieces[room]
    .filter(piece => piece.is_window and piece.exposure == exposure)
    .sum(piece => piece.face.rect.area())
}

test "windows that repeat or overlap are subtracted once" {
  window = "window x 100..200 y 0 z 100..200"
  survey = survey_of([site, hall, window, window, "window x 150..250 y 0 z 100..200"])
  expect survey.window_area(0, :outdoors) == 150 * 100
  expect survey.area(0, :south, :outdoors) == 500 * 300
}

test "a window between rooms is the same for both, whichever of them lists it" {
  (in_hall, in_lab) = each((true, false), (false, true), (true, true))
  survey = survey_of([
    site,
    hall,
    if in_hall { "window x 500 y 100..200 z 100..150" } else { "" },
    "room heated Lab\nbox x 520..900 y 0..400 z 0..300",
    if in_lab { "window x 520 y 100..200 z 100..150" } else { "" },
  ])
  expect survey.window_area(0, :room(1)) == 100 * 50
  expect survey.window_area(1, :room(0)) == 100 * 50
}

test "a window is split where its neighbor changes" {
  survey = survey_of(["thickness 30\nground 120", hall, "window x 0..100 y 0 z 100..200"])
  expect survey.window_area(0, :soil) == 100 * 20
  expect survey.window_area(0, :outdoors) == 100 * 80
}

test "a disagreement between two rooms is noticed" {
  pieces = survey_of([site, hall, "room heated Lab\nbox x 520..900 y 0..400 z 0..300"]).pieces
  expect rooms_agree(pieces)
  expect not rooms_agree([pieces[0], []])
  expect not rooms_agree([pieces[0], pieces[1] + pieces[1]])
  expect not rooms_agree([pieces[0], pieces[1].map(piece => Piece { ..piece, is_window: true })])
}

// Compares every square centimeter of every room with the model.
fn checked_survey(plan: Plan) -> Survey {
  survey = Survey.of(Layout.of(plan))
  outcome = model.survey(plan)
  expected = outcome.findings
  var found = model.Findings()
  for room, pieces in survey.pieces {
    for piece in pieces {
      face = piece.face
      step = model.steps[Int(face.side)]
      for cell in model.cells_behind(
        Panel { axis: face.side.axis, plane: face.plane, rect: face.rect },
        step,
      ) {
        expect found.put((cell, step), (room, piece.exposure, piece.is_window)) is none
        expect found.get((cell, step)) == expected.get((cell, step))
      }
    }
  }

  expect found.size == expected.size
  expect survey.voids.map(void => void.bounds) == outcome.voids
  expect survey.wells.map(well => (well.bounds, well.rooms)) == outcome.wells
  survey
}

test "matches the model on random plans" (seed: u64) {
  set_time_limit(120s)
  _ = checked_survey(random_plan(seed))
}

test "matches the model on random plans with covers" (seed: u64) {
  set_time_limit(120s)
  _ = checked_survey(random_covered_plan(seed))
}

test "the random covers make voids, make wells and turn wells into voids" {
  var changes = Set<(Int, Int)>()
  for seed in 0..40 {
    plan = random_covered_plan(u64(seed))
    covered = Survey.of(Layout.of(plan))
    bare = Survey.of(Layout.of(Plan { ..plan, covers: [] }))
    changes.add(
      ((covered.voids.size - bare.voids.size).sign(), (covered.wells.size - bare.wells.size).sign())
    )
  }

  expect changes.has((1, 0)) and changes.has((0, 1)) and changes.has((1, -1))
}

// Random covers hardly ever do this.
test "a cover divides a void, and a part that's no wider than the thickness is wall" {
  (place, voids) = each((131, ["x 100..131", "x 131..162"]), (130, ["x 130..162"]))
  pit = "ground -100 x 100..162 y 100..300"
  survey = survey_of([site, hall, pit, "cover x {place} y 0..400 z -200..0"])
  expect survey.voids.map(void => labels.cuboid(void.bounds))
    == voids.map(x => "{x} y 100..300 z -100..0")
}

// For each room: its whole surface, its windows, and what it shares with each room.
fn fixed_areas(plan: Plan) -> List<(Area, Area, List<Area>)> {
  Survey.of(Layout.of(plan)).pieces.map(own => {
    shared = List.filled_by(
      plan.rooms.size,
      other => total(own.filter(piece => piece.exposure == :room(other))),
    )
    (total(own), total(own.filter(piece => piece.is_window)), shared)
  })
}

fn total(pieces: [Piece]) -> Area { pieces.sum(piece => piece.face.rect.area()) }

test "covers change no room's surface or windows, nor the area between two rooms" (seed: u64) {
  plan = random_covered_plan(seed)
  expect fixed_areas(plan) == fixed_areas(Plan { ..plan, covers: [] })
}

test "the random plans have each exposure, with and without windows, and several voids and wells" {
  set_time_limit(120s)
  var kinds = Set<(Text, Bool)>(), well_counts = Set<Int>()
  for seed in 0..40 {
    survey = checked_survey(random_plan(u64(seed)))
    well_counts.add(survey.wells.size)
    for room, pieces in survey.pieces {
      for piece in pieces {
        kind = match piece.exposure {
          :room(other) => if other == room { "itself" } else { "room" }
          :void(number) => if number == 0 { "first void" } else { "later void" }
          :outdoors => "outdoors"
          :soil => "soil"
          :junction => "junction"
        }

        kinds.add((kind, piece.is_window))
      }
    }
  }

  expect kinds.size == 7 * 2
  expect well_counts.has_all(Set.of([0, 1, 2]))
}
