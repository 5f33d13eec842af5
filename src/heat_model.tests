// What --heat should print, worked out from the slow model's findings, one square centimeter at a
// time. It shares only types with the real code.
import ./geometry { Cuboid }
import ./model { Findings, Outcome, Point }
import ./model_output { Placing, is_chosen }
import ./plan { Plan, Target, Upgrade }
import ./surroundings { Exposure }

// One side of a square centimeter: a room's cell, the step that leaves it, and its column's name.
data Side { cell: Point, step: Point, column: Text }

// A square centimeter of a heated room. Between two rooms, it has two sides, its own first.
data Square {
  room: Size,
  exposure: Exposure,
  label: Text,
  facing: Text,
  sides: List<Side>,
  drop: Int = 0,
  u: Int = 0,
}

// The report's lines with one space between words, or the first room that's missing something.
pub type Verdict = report(List<Text>) | refused(room: Size)

pub fn verdict(plan: Plan, outcome: Outcome, placing: Placing, only: Str?) -> Verdict {
  var squares = List<Square>()
  for number, room in plan.rooms {
    if room.is_heated {
      squares += squares_of(number, plan, outcome.findings) else return :refused(number)
    }
  }

  squares.retain(square => is_chosen(plan, square.room, only))
  var lines: List<Text> = ["Heat loss in watts."]
  lines += model_output.subtitle(plan, only) + ["", "Heated rooms {columns.join(" ")} total"]
  heated = List
    .filled_by(plan.rooms.size, room => room)
    .filter(room => plan.rooms[room].is_heated and is_chosen(plan, room, only))
  for room in heated.sorted_by(room => -loss(squares.filter(square => square.room == room))) {
    lines.push(row(plan.rooms[room].name, squares.filter(square => square.room == room), placing))
  }

  outward = squares.filter(square => not square.label.starts_with("heated"))
  lines += ["", "All heated rooms {columns.join(" ")} total"]
  for facing in ["outdoors", "soil", "voids", "rooms"] {
    title = if facing == "rooms" { "unheated rooms" } else { facing }
    lines.push(row(title, outward.filter(square => square.facing == facing), placing))
  }

  // The rooms have to add up to the whole loss, and this row is there only if they wouldn't.
  var whole = copy outward
  if loss(squares) != loss(outward) {
    passed_on = squares.filter(square => {
      square.exposure is :room(other)
        and plan.rooms[other].is_heated
        and not is_chosen(plan, other, only)
    })

    lines.push(row("other heated rooms", passed_on, placing))
    whole += passed_on
  }

  expect loss(whole) == loss(squares)
  lines.push(row("whole loss", whole, placing))
  losing = outward.filter(square => square.drop > 0)
  upgrades =
    plan.upgrades.filter(upgrade => only is none or losing.any(square => treats(upgrade, square)))
  lines += upgrade_lines(upgrades, losing, placing)

  areas = model_output.report(plan, outcome, placing, only)
  blank = areas.find_last_where(line => line.is_empty()) else panic("no notes")
  :report(
    lines + [""] + junction_lines(heated, plan, outcome.findings, placing) + areas[blank + 1..]
  )
}

// The line on what these rooms' watts leave out, if there's anything.
fn junction_lines(rooms: [Int], plan: Plan, findings: Findings, placing: Placing) -> List<Text> {
  var total = 0, most = 0, name = ""
  for room in rooms {
    count = findings.count((_, (owner, exposure, _)) => owner == room and exposure == :junction)
    total += count
    if count > most {
      most = count
      name = plan.rooms[room].name
    }
  }

  if total == 0 { return [] }
  [
    "Not counted: {placing.area(total)} square meters of junction. "
      + "{name} has the most, {placing.area(most)}.",
  ]
}

const columns: List<Text> = ["walls", "floor", "ceiling", "windows"]

// None if a temperature or a U-value is missing.
fn squares_of(room: Size, plan: Plan, findings: Findings) -> List<Square>? {
  inside = try temperature(:room(room), plan)
  var squares = List<Square>()
  for (cell, step), (owner, exposure, is_window) in findings {
    if owner != room or exposure == :junction or exposure == :room(room) { continue }
    var square = Square {
      room,
      exposure,
      label: model_output.label(plan, room, exposure),
      facing: facing_name(exposure),
      sides: [side(cell, step, is_window)],
      drop: inside - (try temperature(exposure, plan)),
    }

    if square.drop == 0 { continue }
    if exposure is :room(_) {
      back = model.moved([0, 0, 0], step, -1)
      var far = model.moved(cell, step, 1)
      while not findings.has((far, back)) { far = model.moved(far, step, 1) }
      square.sides.push(side(far, back, is_window))
    }

    // The best line is sorted last, and a tie keeps the plan's order.
    lines = plan.u_lines
      .filter(line => matches(line.target, square))
      .sorted_by(line => (line.target.box is not none, is_preferred(line.target, square)))
    square.u = (try lines.last()).u
    squares.push(square)
  }

  squares
}

fn side(cell: Point, step: Point, is_window: Bool) -> Side {
  Side { cell, step, column: columns[if is_window { 3 } else { [1, 0, 2][step[2] + 1] }] }
}

fn facing_name(exposure: Exposure) -> Text {
  match exposure {
    :outdoors => "outdoors"
    :soil => "soil"
    :void(_) => "voids"
    :room(_) => "rooms"
    :junction => panic("a junction faces nothing")
  }
}

fn temperature(exposure: Exposure, plan: Plan) -> Int? {
  var name = facing_name(exposure)
  if exposure is :room(room) {
    if plan.rooms[room].temperature is some(own) { return own }
    name = model_output.heating(plan, room)
  }

  for environment, degrees in plan.temperatures {
    if environment.name == name { return degrees }
  }

  none
}

fn matches(target: Target, square: Square) -> Bool {
  target.facing.name == square.facing and square.sides.any(side => {
    target.column.name == side.column and (target.box.map(box => holds(box, side)) else true)
  })
}

// The square faces an unheated room, and the target matches the heated room's floor or ceiling.
fn is_preferred(target: Target, square: Square) -> Bool {
  square.label.starts_with("unheated")
    and target.column is :floor | :ceiling
    and matches_own_side(target, square)
}

fn matches_own_side(target: Target, square: Square) -> Bool {
  matches(target, Square { ..square, sides: [square.sides[0]] })
}

// Both of the square's far corners are in the box, or on its boundary.
fn holds(box: Cuboid, side: Side) -> Bool {
  spans = [box.x, box.y, box.z]
  [0, 1, 2].all(axis => {
    low = side.cell[axis] + max(side.step[axis], 0)
    high = side.cell[axis] + 1 + min(side.step[axis], 0)
    spans[axis].low <= low and high <= spans[axis].high
  })
}

fn loss(squares: [Square]) -> Int { squares.sum(square => square.u * square.drop) }

fn row(title: Str, squares: [Square], placing: Placing) -> Text {
  parts = columns.map(column => loss(squares.filter(square => square.sides[0].column == column)))
  "{title} {(parts + [loss(squares)]).map(part => rounded(part, 100_000_000, placing)).join(" ")}"
}

fn upgrade_lines(upgrades: [Upgrade], losing: [Square], placing: Placing) -> List<Text> {
  if upgrades.is_empty() { return [] }
  var waiting = upgrades.map(upgrade => {
    (upgrade, losing.count(square => treats(upgrade, square)), saving([upgrade], losing))
  })

  var lines: List<Text> = ["", "Upgrades area cost saves per watt so far"], done = List<Upgrade>()
  while not waiting.is_empty() {
    var best = 0
    for at, (other, count, saves) in waiting {
      (leader, best_count, best_saves) = waiting[best]
      is_cheaper = i128(count * other.price) * best_saves < i128(best_count * leader.price) * saves
      if count > 0 and (best_count == 0 or is_cheaper) { best = at }
    }

    (upgrade, count, saves) = waiting.remove(best)
    done.push(upgrade)
    cost = count * upgrade.price
    cents = if count == 0 { 0 } else { (2_000_000 * cost + saves) / (2 * saves) }
    lines.push(
      [
        upgrade.name,
        if count == 0 { "-" } else { placing.area(count) },
        rounded(cost, 10_000, placing),
        rounded(saves, 100_000_000, placing),
        if cents == 0 { "-" } else { "{cents / 100}.{(cents % 100).zero_pad(2)}" },
        rounded(saving(done, losing), 100_000_000, placing),
      ].join(" ")
    )
  }

  lines
}

fn treats(upgrade: Upgrade, square: Square) -> Bool {
  square.u > upgrade.u
    and if upgrade.target.column is :floor | :ceiling {
      matches_own_side(upgrade.target, square)
    } else {
      matches(upgrade.target, square)
    }
}

// Each square takes the lowest U-value that treats it.
fn saving(upgrades: [Upgrade], losing: [Square]) -> Int {
  losing.sum(square => {
    lowest = upgrades.filter(upgrade => treats(upgrade, square)).map(upgrade => upgrade.u).min()
    (square.u - (lowest else square.u)) * square.drop
  })
}

fn rounded(amount: Int, unit: Int, placing: Placing) -> Text {
  scaled = i128(amount) * placing.scale * placing.scale
  count = scaled / unit + 2 * (scaled % unit) / unit
  if count == 0 { "-" } else { "{count}" }
}
