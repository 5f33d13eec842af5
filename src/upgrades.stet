// Ranks the upgrades by cost per watt, and works out what they save together.
import big { Integer }
import parallel
import ./geometry { Area, Rect }
import ./heat { Flow, Power }
import ./index { Index }
import ./insulation { Insulation, saving }
import ./matching { is_own_column, matched_part, matches, matches_side, square_of, vicinity }
import ./plan { Room, UValue, Upgrade }
import ./surface { Patch }

// Square centimeters, times the price of a square meter.
pub type Cost = i128

pub const one_coin = 10_000

// An upgrade, with the area that it treats and what it saves alone.
pub data Job { upgrade: Upgrade, area: Area, saves: Power }

pub fn Job.cost(self) -> Cost { @area * @upgrade.price }

// `so_far` is what this job and all before it save together.
pub data Step { job: Job, so_far: Power }

// `so_far` never falls, and never exceeds the sum of the jobs' own savings.
spec fn saves_no_watt_twice(steps: [Step]) -> Bool {
  every at, step in steps {
    (if at == 0 { 0 } else { steps[at - 1].so_far }) <= step.so_far
      and step.so_far <= steps[..at + 1].sum(earlier => earlier.job.saves)
  }
}

// The cheapest per watt comes first, and those that treat nothing last.
pub fn rank(upgrades: [Upgrade], flows: [List<Flow>], rooms: [Room]) -> List<Step> {
  claim result.size == upgrades.size
  claim saves_no_watt_twice(result)

  // Together, they never save more than is lost where they could help.
  claim every step in result {
    step.so_far <= leaks_among(flows, rooms).sum(flow => flow.exact_loss())
  }

  leaks = Leaks.of(leaks_among(flows, rooms))
  var jobs = parallel.map(upgrades, upgrade => leaks.appraise(upgrade))
  jobs.sort_with((a, b) => is_better_buy(a, b))
  leaks.carry_out(jobs)
}

// The flows that lose heat, and not to a heated room.
fn leaks_among(flows: [List<Flow>], rooms: [Room]) -> List<Flow> {
  claim every flow in result { flow.drop > 0 }

  flows.flat_map(own => own.filter(flow => {
    flow.drop > 0 and not (flow.piece.exposure is :room(other) and rooms[other].is_heated)
  }))
}

// Compares the costs per watt without dividing. The products can outgrow an i128.
fn is_better_buy(a: Job, b: Job) -> Bool {
  if a.area == 0 or b.area == 0 { return a.area > 0 }
  product(a.cost(), b.saves).compare(product(b.cost(), a.saves)) < 0
}

fn product(a: i128, b: i128) -> Integer { Integer.from_i128(a).mul(Integer.from_i128(b)) }

// The flows that an upgrade could treat.
type Leaks {
  flows: List<Flow>,
  vicinities: Index,  // for each flow
}
  claim every flow in @flows { flow.drop > 0 }

fn Leaks.of(take flows: List<Flow>) -> Leaks {
  proved require every flow in flows { flow.drop > 0 }

  Leaks { vicinities: Index(flows.map(flow => vicinity(flow.piece))), flows }
}

// A part of the flow at this position that an upgrade treats, and what that saves alone.
data Treatment { position: Size, rect: Rect, saves: Power }

fn Leaks.treatments(self, upgrade: Upgrade) -> List<Treatment> {
  claim every treatment in result {
    @flows.get(treatment.position) is some(flow)
      and treatment.saves == saving(flow, treatment.rect, upgrade.u)
  }

  near = if upgrade.target.box is some(box) {
    @vicinities.meeting(box)
  } else {
    List.filled_by(@flows.size, position => Size(position))
  }

  near.filter_map(position => treatment_of(@flows[position], position, upgrade))
}

// An upgrade for a floor or a ceiling has to match the heated room's own surface. For a wall or a
// window, either side will do.
spec fn treats(upgrade: Upgrade, flow: Flow, patch: Patch) -> Bool {
  upgrade.u < flow.u
    and matches(upgrade.target, square_of(flow.piece, patch))
    and (upgrade.target.column is :walls | :windows
      or matches_side(upgrade.target, patch, flow.piece.is_window))
}

fn treatment_of(flow: Flow, position: Size, upgrade: Upgrade) -> Treatment? {
  claim every patch: Patch {
    if flow.piece.face.has(patch) {
      (result is some(treatment) and treatment.rect.has(patch.spot)) == treats(upgrade, flow, patch)
    }
  }

  claim if result is some(treatment) {
    treatment.position == position and treatment.saves == saving(flow, treatment.rect, upgrade.u)
  }

  if flow.u <= upgrade.u or not is_own_column(upgrade.target, flow.piece) { return none }
  rect = try matched_part(upgrade.target, flow.piece)
  proof geometry.overlap_is_shared(flow.piece.face.rect, rect)
  Treatment { position, rect, saves: rect.area() * (flow.u - upgrade.u) * flow.drop }
}

fn Leaks.appraise(self, upgrade: Upgrade) -> Job {
  claim result.upgrade == upgrade
  claim result.saves == @treatments(upgrade).sum(treatment => treatment.saves)

  treatments = @treatments(upgrade)
  Job {
    upgrade,
    area: treatments.sum(treatment => treatment.rect.area()),
    saves: treatments.sum(treatment => treatment.saves),
  }
}

// Each job saves only what those before it have left.
fn Leaks.carry_out(self, jobs: [Job]) -> List<Step> {
  proved require every job in jobs {
    job.saves == @treatments(job.upgrade).sum(treatment => treatment.saves)
  }

  claim result.size == jobs.size and saves_no_watt_twice(result)
  claim every step in result { step.so_far <= @flows.sum(flow => flow.exact_loss()) }

  var insulation = @flows.map(flow => Insulation(flow))
  var steps = List<Step>(), so_far: Power = 0
  for job in jobs {
    invariant so_far == (steps.last()?.so_far else 0)
    invariant so_far + insulation.sum(each => each.loss()) == @flows.sum(flow => flow.exact_loss())

    so_far += @treat(job.upgrade, edit insulation)
    steps.push(Step { job, so_far })
  }

  steps
}

// No upgrade could save more than it would have at first.
spec fn is_no_worse(insulation: [Insulation], flows: [Flow]) -> Bool {
  insulation.size == flows.size and every at, flow in flows {
    every treated: Rect {
      every u: UValue {
        insulation[at].saving(treated, u) <= saving(flow, treated, u)
      }
    }
  }
}

// Returns how much less is lost afterward.
fn Leaks.treat(self, upgrade: Upgrade, edit insulation: List<Insulation>) -> Power {
  proved require is_no_worse(insulation, @flows)
  claim is_no_worse(insulation, @flows)
  claim 0 <= result <= @treatments(upgrade).sum(treatment => treatment.saves)
  claim result == (old insulation).sum(each => each.loss()) - insulation.sum(each => each.loss())

  var saved: Power = 0
  for treatment in @treatments(upgrade) {
    saved += insulation[treatment.position].improve(treatment.rect, upgrade.u)
  }

  saved
}
