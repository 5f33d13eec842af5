// Compares all that the command prints with the slow models, on random plans.
import csv
import random
import ./choice { Choice }
import ./heat_model { Verdict }
import ./helpers { squeezed }
import ./model { Findings, Point }
import ./model_output { Placing, placings }
import ./output { output_for }
import ./plan { Mistake, Plan }
import ./random_plans { any_prefix, random_covered_plan, random_plan, with_heat }

test "the report and the CSV match the model on random plans, at any size and place" (seed: u64) {
  set_time_limit(120s)
  check_output(random_plan(seed), seed)
}

test "the report and the CSV match the model on random plans with covers" (seed: u64) {
  set_time_limit(120s)
  check_output(random_covered_plan(seed), seed)
}

// Few plans have several voids, but survey.tests shows that these have every exposure.
test "the report and the CSV match the model on plans that have each exposure" {
  set_time_limit(120s)
  for seed in 0..40 { check_output(random_plan(u64(seed)), u64(seed)) }
}

fn check_output(plan: Plan, seed: u64) {
  outcome = model.survey(plan)
  placing = placings[Int(seed % 3)]
  source = model_output.source(plan, placing)
  expect squeezed(output_for(source)) == model_output.report(plan, outcome, placing, only: none)
  listing = output_for(source, :pieces)
  check_listing(listing, plan, outcome.findings, placing)

  var rng = random.new(seed)
  prefix = any_prefix(plan, edit rng)
  expect squeezed(output_for(source, choice: :only(prefix)))
    == model_output.report(plan, outcome, placing, prefix)
  expect output_for(source, :pieces, :only(prefix)).lines()[1..]
    == listing.lines()[1..].filter(line => line.trim_prefix("\"").starts_with(prefix))
}

// The rows have each square that the model found, once, and describe it as the model does.
fn check_listing(listing: Str, plan: Plan, findings: Findings, placing: Placing) {
  var listed = Set<(Point, Point)>()
  for row in csv.rows(listing, ',')[1..] {
    side = ["west", "east", "south", "north", "floor", "ceiling"].find(row[2]) else panic("no side")
    step = model.steps[side]
    var low: Point = [0; 3], high: Point = [0; 3]
    for axis in 0..3 {
      // The cells behind a face are on the room's side of its plane.
      low[axis] = unplaced(row[5 + 2 * axis], axis, placing) - max(step[axis], 0)
      high[axis] = unplaced(row[6 + 2 * axis], axis, placing) - min(step[axis], 0)
    }

    cells = model.points(low, high)
    expect not cells.is_empty() and row[11] == placing.area(cells.size)
    for cell in cells {
      (room, exposure, is_window) = findings.get((cell, step)) else panic("not on a surface")
      expect listed.add((cell, step))
      expect row[0] == plan.rooms[room].name and row[1] == model_output.heating(plan, room)
      expect row[3] == model_output.label(plan, room, exposure)
      expect row[4] == if is_window { "window" } else { "opaque" }
    }
  }

  expect listed.size == findings.size
}

fn unplaced(number: Str, axis: Int, placing: Placing) -> Int {
  offset = (number.to_int() else panic("not a number")) - placing.origin[axis]
  expect offset % placing.scale == 0
  offset / placing.scale
}

test "--heat matches the model on random plans, at any size and place" (seed: u64) {
  set_time_limit(120s)
  _ = checked_heat(seed)
}

test "--heat matches the model on plans that are refused, gain heat and have upgrades that overlap" {
  set_time_limit(120s)
  var refused = Set<Size>(), rows = List<List<Text>>()
  for seed in 0..20 {
    for verdict in checked_heat(u64(seed)) {
      match verdict {
        :refused(room) => _ = refused.add(room)
        :report(lines) => rows += lines.map(line => line.words().map(word => Text(word)))
      }
    }
  }

  expect refused.size > 2
  expect rows.any(row => row is ["voids", .., total] and total != "-")
  expect rows.any(row => row is ["whole", .., total] and total.starts_with("-") and total != "-")

  // An upgrade that saves something alone, but adds nothing to the one above it.
  expect any at in 1..rows.size {
    rows[at] is [name, _, _, saves, _, so_far]
      and name.starts_with("U")
      and saves.size > 3
      and rows[at - 1].last() == so_far
  }
}

test "--heat --only matches the model on random plans" (seed: u64) {
  set_time_limit(120s)
  _ = checked_heat(seed, has_choice: true)
}

test "--heat --only matches the model on plans with other heated rooms, and shafts elsewhere" {
  set_time_limit(120s)
  var reports = List<List<Text>>()
  for seed in 0..20 {
    for verdict in checked_heat(u64(seed), has_choice: true) {
      if verdict is :report(lines) { reports.push(lines) }
    }
  }

  for start in ["other heated rooms", "Upgrades", "Not counted", "void ", "well ", "Elsewhere"] {
    expect 0 < reports.count(lines => lines.any(line => line.starts_with(start))) < reports.size
  }
}

// The model's survey is slow, so each is used with several sets of lines about heat.
fn checked_heat(seed: u64, has_choice: Bool = false) -> List<Verdict> {
  bare = if seed % 2 == 0 { random_plan(seed) } else { random_covered_plan(seed) }
  outcome = model.survey(bare)
  var rng = random.new(seed), verdicts = List<Verdict>()
  for placing in placings {
    plan = with_heat(bare, edit rng)
    source = model_output.source(plan, placing)
    only: Text? = if has_choice { any_prefix(plan, edit rng) } else { none }
    choice: Choice = if only is some(prefix) { :only(prefix) } else { :whole_site }
    output = output_for(source, :heat, choice) catch Mistake(e) { "line {e.line else 0}" }

    verdict = heat_model.verdict(plan, outcome, placing, only)
    match verdict {
      :report(lines) => expect squeezed(output) == lines
      :refused(room) => {
        index = source.lines().find("room heated {plan.rooms[room].name}") else panic("no room")
        expect output == "line {index + 1}"
      }
    }

    verdicts.push(verdict)
  }

  verdicts
}
