// What the command should print for a plan, worked out from the model's findings alone.
import ./geometry { Cuboid, Panel, Span }
import ./model { Outcome, Point }
import ./plan { Plan, Target }
import ./surroundings { Exposure }

// Enlarges and moves a small plan, so that the model also covers real sizes and map coordinates.
pub data Placing { scale: Int, origin: Point }

pub const placings = [
  Placing { scale: 1, origin: [0, 0, 0] },
  Placing { scale: 37, origin: [-200, 600_000_001, -111] },
  Placing { scale: 49_999_999, origin: [-700_000_000, 3, -500_000_000] },
]

fn Placing.at(self, axis: Int, place: Int) -> Int { @origin[axis] + @scale * place }

fn Placing.range(self, axis: Int, span: Span) -> Text {
  "{@at(axis, span.low)}..{@at(axis, span.high)}"
}

fn Placing.cuboid(self, box: Cuboid) -> Text {
  "x {@range(0, box.x)} y {@range(1, box.y)} z {@range(2, box.z)}"
}

fn Placing.panel(self, panel: Panel) -> Text {
  (u, v) = (panel.rect.u, panel.rect.v)
  match panel.axis {
    :x => "x {@at(0, panel.plane)} y {@range(1, u)} z {@range(2, v)}"
    :y => "x {@range(0, u)} y {@at(1, panel.plane)} z {@range(2, v)}"
    :z => "x {@range(0, u)} y {@range(1, v)} z {@at(2, panel.plane)}"
  }
}

// In square meters.
pub fn Placing.area(self, count: Int) -> Text {
  digits = (count * @scale * @scale).zero_pad(5)
  "{digits[..digits.size - 4]}.{digits[digits.size - 4..]}"
}

// The plan as a user would write it.
pub fn source(plan: Plan, placing: Placing) -> Text {
  var text = "thickness {plan.thickness * placing.scale}\nground {placing.at(2, plan.ground)}\n"
  for terrace in plan.terraces {
    text += "ground {placing.at(2, terrace.level)} "
    text += "x {placing.range(0, terrace.rect.u)} y {placing.range(1, terrace.rect.v)}\n"
  }

  for cover in plan.covers { text += "cover {placing.panel(cover)}\n" }
  for number, room in plan.rooms {
    text += "room {heating(plan, number)} {room.name}\n"
    for box in room.boxes { text += "box {placing.cuboid(box.cuboid)}\n" }
    for window in room.windows { text += "window {placing.panel(window.panel)}\n" }
    if room.temperature is some(own) { text += "temperature {decimal(own, 1)}\n" }
  }

  for environment, degrees in plan.temperatures {
    text += "temperature {environment.name} {decimal(degrees, 1)}\n"
  }

  for line in plan.u_lines { text += "u {placing.target(line.target, line.u)}\n" }
  for upgrade in plan.upgrades {
    text += "upgrade {placing.target(upgrade.target, upgrade.u)} "
    text += "price {upgrade.price} {upgrade.name}\n"
  }

  text
}

fn Placing.target(self, target: Target, u: Int) -> Text {
  box = target.box.map(box => @cuboid(box)) else ""
  "{target.column.name} {target.facing.name} {decimal(u, 3)} {box}"
}

fn decimal(units: Int, places: Size) -> Text {
  one = 10.pow(places)
  "{if units < 0 { "-" } else { "" }}{units.abs() / one}.{(units.abs() % one).zero_pad(places)}"
}

pub fn heating(plan: Plan, room: Int) -> Text {
  if plan.rooms[room].is_heated { "heated" } else { "unheated" }
}

pub fn label(plan: Plan, room: Int, exposure: Exposure) -> Text {
  match exposure {
    :outdoors => "outdoors"
    :soil => "soil"
    :void(number) => "void {number + 1}"
    :room(other) if other == room => "itself"
    :room(other) => "{heating(plan, other)} room {plan.rooms[other].name}"
    :junction => "junction"
  }
}

// One square centimeter. The columns are walls, floor, ceiling and windows.
data Square { room: Size, exposure: Exposure, column: Int }

// `only` is the text after --only, if any.
pub fn is_chosen(plan: Plan, room: Int, only: Str?) -> Bool {
  prefix = only else return true
  plan.rooms[room].name.first_bytes(prefix.size) == prefix
}

// The line that --only adds below the title.
pub fn subtitle(plan: Plan, only: Str?) -> List<Text> {
  prefix = only else return []
  chosen = List.filled_by(plan.rooms.size, room => is_chosen(plan, room, only)).count(yes => yes)
  ["Only rooms that begin with '{prefix}': {chosen} of {plan.rooms.size}."]
}

// The report's lines, with one space between words.
pub fn report(plan: Plan, outcome: Outcome, placing: Placing, only: Str?) -> List<Text> {
  voids = outcome.voids
  squares = outcome.findings.map(((_, step), (room, exposure, is_window)) => {
    column = if is_window { 3 } else { [1, 0, 2][step[2] + 1] }
    Square { room, exposure, column }
  })

  var exposures: List<Exposure> = [:outdoors, :soil]
  for number in 0..voids.size { exposures.push(:void(number)) }
  for number in 0..plan.rooms.size { exposures.push(:room(number)) }
  exposures.push(:junction)

  columns = "walls floor ceiling windows total"
  var lines: List<Text> = ["Areas in square meters. Walls, floor and ceiling are net of windows."]
  lines += subtitle(plan, only)
  for number, room in plan.rooms {
    if not is_chosen(plan, number, only) { continue }
    own = squares.filter(square => square.room == number)
    lines += ["", "{room.name} ({heating(plan, number)}) {columns}"]
    for exposure in exposures {
      facing = own.filter(square => square.exposure == exposure)
      if not facing.is_empty() {
        lines.push(row(label(plan, number, exposure), facing, placing))
      }
    }

    lines.push(row("whole surface", own, placing))
  }

  heated = squares.filter(
    square => plan.rooms[square.room].is_heated and is_chosen(plan, square.room, only)
  )
  lines += ["", "All heated rooms {columns}"]
  for (title, start) in [
    ("outdoors", "outdoors"),
    ("soil", "soil"),
    ("voids", "void"),
    ("unheated rooms", "unheated"),
  ] {
    facing = heated.filter(square => label(plan, square.room, square.exposure).starts_with(start))
    lines.push(row(title, facing, placing))
  }

  lines.push("")
  if voids.is_empty() { lines.push("No enclosed voids.") }
  var other_voids = 0, other_wells = 0
  for number, bounds in voids {
    rooms =
      Set.of(squares.filter(square => square.exposure == :void(number)).map(square => square.room))
    if only is not none and not rooms.any(room => is_chosen(plan, room, only)) {
      other_voids += 1
      continue
    }

    if number == other_voids { lines.push("Enclosed voids, which may be forgotten shafts:") }
    names = rooms.keys().sorted().map(room => plan.rooms[room].name)
    next_to = if names.is_empty() { "" } else { ", next to {names.join(", ")}" }
    lines.push("void {number + 1} lies within {placing.cuboid(bounds)}{next_to}")
  }

  for number, (bounds, rooms) in outcome.wells {
    if not rooms.any(room => is_chosen(plan, room, only)) {
      other_wells += 1
      continue
    }

    if number == other_wells {
      lines.push("Wells, open above or below, which may be forgotten shafts:")
    }

    names = rooms.map(room => plan.rooms[room].name).join(", ")
    lines.push("well {number + 1} lies within {placing.cuboid(bounds)}, next to {names}")
  }

  if other_voids + other_wells > 0 {
    lines.push("Elsewhere on the site: voids {other_voids}, wells {other_wells}.")
  }

  lines
}

fn row(title: Str, squares: [Square], placing: Placing) -> Text {
  counts = [0, 1, 2, 3].map(column => squares.count(square => square.column == column))
  cells = (counts + [squares.size]).map(count => if count == 0 { "-" } else { placing.area(count) })
  "{title} {cells.join(" ")}"
}
