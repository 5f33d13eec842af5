// The report for --heat: each heated room's loss, what they all lose to, and the upgrades.
import big { Integer }
import ./choice { Choice }
import ./columns { Columns }
import ./geometry { Area }
import ./heat { Flow, Power, one_watt }
import ./labels
import ./page
import ./plan { Facing, Plan, Room }
import ./survey { Piece, Survey, area_of_pieces }
import ./totals
import ./upgrades { Job, Step, one_coin }

pub fn render(plan: Plan, survey: Survey, choice: Choice) -> Text {
  flows = chosen_flows(heat.flows_of(plan, survey), plan.rooms, choice)
  var rows = room_rows(plan.rooms, flows, choice) + total_rows(plan.rooms, flows, choice)
  if not plan.upgrades.is_empty() {
    var steps = upgrades.rank(plan.upgrades, flows, plan.rooms)
    if choice is :only(_) { steps.retain(step => step.job.area > 0) }
    if not steps.is_empty() { rows += upgrade_rows(steps) }
  }

  body = page.tables(rows) + junction_note(plan.rooms, survey, choice)
  page.render("Heat loss in watts.", body, plan.rooms, survey, choice)
}

// A junction loses nothing, and a cover can turn a whole floor into one.
fn junction_note(rooms: [Room], survey: Survey, choice: Choice) -> Text {
  found = junctions(rooms, survey.pieces, choice) else return ""
  "Not counted: {labels.square_meters(found.total)} square meters of junction. "
    + "{rooms[found.room].name} has the most, {labels.square_meters(found.most)}.\n"
}

// `room` is the position of the first room that has the most.
data Junctions { total: Area, room: Size, most: Area }

// The area of each room's junctions, with their windows, if it's heated and chosen.
spec fn junction_areas(rooms: [Room], pieces: [List<Piece>], choice: Choice) -> [Int] {
  range_list(0, rooms.size).map(number => {
    if rooms.get(number) is some(room)
        and room.is_heated
        and choice.has(room)
        and pieces.get(number) is some(own) {
      area_of_pieces(own.filter(piece => piece.exposure is :junction))
    } else {
      0
    }
  })
}

spec fn is_first_largest(found: Junctions, areas: [Int]) -> Bool {
  found.most > 0 and areas.get(found.room) == found.most and every number, area in areas {
    if number < found.room { area < found.most } else { area <= found.most }
  }
}

// None if the chosen heated rooms have no junction.
fn junctions(rooms: [Room], pieces: [List<Piece>], choice: Choice) -> Junctions? {
  spec areas = junction_areas(rooms, pieces, choice)

  require pieces.size == rooms.size
  claim (result?.total else 0) == areas.sum()
  claim if result is some(found) { is_first_largest(found, areas) }

  var found = Junctions { total: 0, room: 0, most: 0 }
  for number, room in rooms {
    invariant found.total == areas[..number].sum() and found.total >= found.most
    invariant if found.total == 0 {
      found.most == 0
    } else {
      is_first_largest(found, areas[..number])
    }

    invariant every area in areas[..number] { area <= found.most }

    if not choice.has_heated(room) { continue }
    area = totals.areas_of(pieces[number].filter(piece => piece.exposure is :junction)).total()
    found.total += area
    if area > found.most { found = Junctions { ..found, room: number, most: area } }
  }

  if found.total == 0 { none } else { found }
}

// A chosen room keeps its flows, and any other has none.
fn chosen_flows(take flows: List<List<Flow>>, rooms: [Room], choice: Choice) -> List<List<Flow>> {
  require flows.size == rooms.size
  claim result.size == rooms.size and every number, room in rooms {
    if choice.has(room) { result[number] == (old flows)[number] } else { result[number].is_empty() }
  }

  for number, room in rooms {
    if not choice.has(room) { flows[number].clear() }
  }

  flows
}

// The largest total comes first.
fn room_rows(rooms: [Room], flows: [List<Flow>], choice: Choice) -> List<List<Text>> {
  var losses = List<(Text, Columns)>()
  for number, room in rooms {
    if choice.has_heated(room) { losses.push((room.name, watts_of(flows[number]))) }
  }

  losses.sort_by(((_, watts)) => -watts.total())
  watts_table("Heated rooms", losses)
}

// What chosen heated rooms pass to each other cancels. What they pass to other heated rooms
// needn't, and then they only add up to the whole loss if it has that too.
fn total_rows(rooms: [Room], flows: [List<Flow>], choice: Choice) -> List<List<Text>> {
  var by_facing = [Columns {}; 4], passed_on = Columns {}
  for own in flows {
    for flow in own {
      if totals.heated_row_of(flow.piece.exposure, rooms) is some(facing) {
        by_facing[Int(facing)].add(flow.piece, flow.loss())
      } else if flow.piece.exposure is :room(other) and not choice.has(rooms[other]) {
        passed_on.add(flow.piece, flow.loss())
      }
    }
  }

  var losses = Facing.all.map(facing => (labels.heated_row(facing), by_facing[Int(facing)]))
  if passed_on.total() != 0 { losses.push(("other heated rooms", passed_on)) }
  whole_loss = Columns.sum_of(losses.map(((_, watts)) => watts))
  watts_table("All heated rooms", losses + [("whole loss", whole_loss)])
}

fn watts_table(title: Str, losses: [(Text, Columns)]) -> List<List<Text>> {
  page.heading(title) + losses.map(((label, watts)) => page.row(label, watts, watts_cell))
}

fn upgrade_rows(steps: [Step]) -> List<List<Text>> {
  var rows: List<List<Text>> = [[], ["Upgrades", "area", "cost", "saves", "per watt", "so far"]]
  for step in steps {
    job = step.job
    rows.push([
      "  {job.upgrade.name}",
      page.area_cell(job.area),
      rounded(job.cost(), one_coin),
      watts_cell(job.saves),
      cost_per_watt(job),
      watts_cell(step.so_far),
    ])
  }

  rows
}

// To two decimals, with halves away from zero.
fn cost_per_watt(job: Job) -> Text {
  scaled = Integer.from_i128(job.cost()).mul_int(100 * one_watt / one_coin)
  hundredths = scaled.div_rounded(Integer.from_i128(job.saves), :half_up) else return "-"
  if hundredths.is_zero() { return "-" }
  digits = "{hundredths}".pad_start(3, '0')
  "{digits[..digits.size - 2]}.{digits[digits.size - 2..]}"
}

fn watts_of(flows: [Flow]) -> Columns {
  var watts = Columns {}
  for flow in flows { watts.add(flow.piece, flow.loss()) }
  watts
}

fn watts_cell(power: Power) -> Text { rounded(power, one_watt) }

// To a whole number of units, with halves away from zero.
fn rounded(amount: i128, unit: Int) -> Text {
  count = (amount.abs() + unit / 2) / unit
  if count == 0 { "-" } else if amount < 0 { "-{count}" } else { "{count}" }
}
