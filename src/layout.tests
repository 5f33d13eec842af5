import random { Rng }
import ./helpers { refusal }
import ./model
import ./parser

// The line after these is line 5.
const hall = "thickness 30\nground 0\nroom heated Hall\nbox x 0..500 y 0..400 z 0..300\n"

test "rooms may touch, but not overlap" {
  expect refusal(hall + "room heated Lab\nbox x 500..900 y 0..400 z 0..300") == "accepted"
  expect refusal(hall + "room heated Lab\nbox x 499..900 y 0..400 z 0..300")
    == "6: Lab overlaps Hall, whose box is on line 4"
}

test "an overlap names the plan's own boxes, even where a room's boxes overlap each other" {
  lines = """
    box x 400..600 y 0..400 z 0..300
    box x 0..700 y 0..400 z 0..300
    room heated Lab
    box x 700..900 y 0..400 z 0..300
    box x 599..800 y 0..9 z 0..9
    box x 499..900 y 0..400 z 0..300
    """
  expect refusal(hall + lines) == "9: Lab overlaps Hall, whose box is on line 5"
}

test "a room's boxes have to be joined, in any order" {
  refused = "5: this box isn't joined to the first box of Hall"
  expect refusal(hall + "box x 0..500 y 0..400 z 0..300") == "accepted"
  expect refusal(hall + "box x 600..700 y 0..9 z 0..9\nbox x 500..600 y 0..9 z 0..9") == "accepted"
  expect refusal(hall + "box x 501..700 y 0..400 z 0..300") == refused
  expect refusal(hall + "box x 500..700 y 400..600 z 0..300") == refused
}

test "a window has to be on its room's surface, and may span its boxes" {
  refused = "5: this window isn't wholly on a wall, floor or ceiling of Hall"
  wing = "box x 500..900 y 0..400 z 0..300"
  expect refusal(hall + "window x 400..600 y 0 z 90..210\n" + wing) == "accepted"
  expect refusal(hall + "window x 400..600 y 0 z 90..210") == refused
  expect refusal(hall + "window x 100..200 y -1 z 90..210") == refused
  expect refusal(hall + "window x 500 y 100..200 z 90..210\n" + wing) == refused
}

// A few rooms in a space so tight that any kind of fault is likely.
fn careless_plan(edit rng: Rng) -> Plan {
  var text = "thickness 1\nground 0\n"
  for room in 0..1 + rng.below(3) {
    text += "room heated R{room}\n"
    for _ in 0..[1, 1, 2, 3][rng.below(4)] {
      text += "box x {any_range(edit rng)} y {any_range(edit rng)} z {any_range(edit rng)}\n"
    }

    if rng.below(3) > 0 { continue }
    var places = List.filled_by(3, _ => any_range(edit rng))
    places[rng.below(3)] = "{rng.below(5)}"
    text += "window x {places[0]} y {places[1]} z {places[2]}\n"
  }

  parser.parse(text)
}

fn any_range(edit rng: Rng) -> Text {
  low = rng.below(3)
  "{low}..{low + 1 + rng.below(2)}"
}

test "a plan is refused just when the model finds a fault, and at the same line" (seed: u64) {
  var rng = random.new(seed)
  for _ in 0..20 {
    plan = careless_plan(edit rng)
    expect mistake_in(plan)?.line == model.faulty_line(plan)
  }
}

test "the careless plans have each kind of fault, and some have none" {
  var rng = random.new(1)
  messages = List.filled_by(200, _ => mistake_in(careless_plan(edit rng))?.message else "accepted")
  for word in ["accepted", "overlaps", "joined", "window"] {
    expect messages.count(message => message.contains(word)) >= 10
  }
}

fn mistake_in(plan: Plan) -> Mistake? {
  _ = Layout.of(plan) catch e { return e }
  none
}
