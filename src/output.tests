// What has to hold for any plan. These compare the command with itself, and use no slow model.
import random
import tasks
import ./helpers { squeezed }
import ./model_output { Placing, placings }
import ./plan { Column, Environment, Facing, Mistake }
import ./random_plans { any_prefix, random_covered_plan, random_plan, recut, with_heat }
import ./sample_plans { annex, office }

// Changes one byte of a valid plan, or cuts the plan off there.
test "a damaged plan is surveyed or refused, with no panic or hang" (position: u16, new_byte: u8?) {
  var input = copy annex.bytes
  index = Int(position) % input.size
  if new_byte is some(byte) { input[index] = byte } else { input.truncate(index) }
  output = tasks.isolated(limits: tasks.Limits { cpu: :total(1s), memory: 1 << 28 }, () => {
    output_for(input) catch Mistake(e) { e.message }
  })

  expect not output.is_empty()
}

test "a damaged plan gets its heat loss or is refused, with no panic or hang" (
  position: u16,
  new_byte: u8?,
) {
  var input = copy office.bytes
  index = Int(position) % input.size
  if new_byte is some(byte) { input[index] = byte } else { input.truncate(index) }
  output = tasks.isolated(limits: tasks.Limits { cpu: :total(1s), memory: 1 << 28 }, () => {
    output_for(input, :heat) catch Mistake(e) { e.message }
  })

  expect not output.is_empty()
}

test "a chosen room has the same watts as without --only, and they add up to the whole loss" (
  seed: u64,
) {
  set_time_limit(120s)
  var rng = random.new(seed)
  plan = with_heat(random_plan(seed), edit rng)
  prefix = any_prefix(plan, edit rng)

  // A square centimeter becomes 10,000 square meters, so no watt is rounded.
  source = model_output.source(plan, Placing { scale: 10_000, origin: [0, 0, 0] })
  full = squeezed(output_for(source, :heat) catch Mistake(_) { return })
  chosen = squeezed(output_for(source, :heat, :only(prefix)))
  rooms = chosen.filter(line => line.starts_with("R"))
  expect rooms == full.filter(line => line.starts_with(prefix))
  expect [rooms.sum(line => last_figure(line))]
    == chosen.filter(line => line.starts_with("whole loss")).map(line => last_figure(line))
}

test "each void and well of the full report is either listed or counted" (seed: u64) {
  set_time_limit(120s)
  var rng = random.new(seed)
  plan = random_covered_plan(seed)
  source = model_output.source(plan, placings[0])
  full = squeezed(output_for(source)).filter(line => line.contains(" lies within "))
  chosen = squeezed(output_for(source, choice: :only(any_prefix(plan, edit rng))))
  expect chosen.all(line => full.has(line) or not line.contains(" lies within "))

  unlisted = full.filter(line => not chosen.has(line))
  voids = unlisted.count(line => line.starts_with("void"))
  if unlisted.is_empty() {
    expect not chosen.any(line => line.starts_with("Elsewhere"))
  } else {
    expect chosen.last() == "Elsewhere on the site: voids {voids}, wells {unlisted.size - voids}."
  }
}

// With one U-value and one difference in temperature, the watts show how much area was counted.
test "all of a heated room's surface either loses heat, or is said not to be counted" (seed: u64) {
  set_time_limit(120s)
  plan = random_covered_plan(seed)
  var rng = random.new(seed)
  room = plan.rooms[rng.below(plan.rooms.size)].name

  // A square centimeter becomes a square meter, which loses one watt.
  var source = model_output.source(plan, Placing { scale: 100, origin: [0, 0, 0] })
    .replace("room heated", "room unheated")
    .replace("room unheated {room}\n", "room heated Hall\n")
  for environment in Environment.all {
    source += "temperature {environment.name} {Int(environment == :heated)}\n"
  }

  for column in Column.all {
    for facing in Facing.all { source += "u {column.name} {facing.name} 1\n" }
  }

  areas = squeezed(output_for(source, choice: :only("Hall")).replace(".0000", ""))
  heat = squeezed(output_for(source, :heat).replace(".0000", ""))
  left_out = heat.filter_map(line => line.strip_prefix("Not counted: ")?.cut(' ').0.to_int())
  expect row_total(heat, "whole loss") + left_out.sum()
    == row_total(areas, "whole surface") - row_total(areas, "itself")
}

// What the rows with this label come to, or 0 if there's none.
fn row_total(lines: [Text], label: Str) -> Int {
  lines.filter(line => line.starts_with(label)).sum(line => last_figure(line))
}

// A row's total, whether of watts or of whole square meters.
fn last_figure(row: Str) -> Int {
  total = row.words().last() else panic("an empty row")
  if total == "-" { 0 } else { total.to_int() else panic("not a number") }
}

test "how a room is cut into boxes changes none of its figures" (seed: u64) {
  set_time_limit(120s)
  var rng = random.new(seed)
  plan =
    with_heat(if seed % 2 == 0 { random_plan(seed) } else { random_covered_plan(seed) }, edit rng)
  placing = placings[rng.below(3)]
  expect all_outputs(model_output.source(recut(plan, edit rng), placing))
    == all_outputs(model_output.source(plan, placing))
}

// If --heat refuses the plan, it gives the name of the room that's at fault.
fn all_outputs(source: Str) -> List<Text> {
  heat = output_for(source, :heat) catch Mistake(e) { Text(e.message.cut(' ').0) }
  [output_for(source), output_for(source, :pieces), heat]
}
