// Ranks the upgrades by cost per watt, and works out what they save together.
import big { Integer }
import parallel
import ./geometry { Area, Rect }
import ./heat { Flow, Power }
import ./index { Index }
import ./insulation { Insulation }
import ./matching { matched_part, vicinity }
import ./plan { Room, Upgrade }

// Square centimeters, times the price of a square meter.
pub type Cost = i128

pub const one_coin = 10_000

// An upgrade, with the area that it treats and what it saves alone.
pub data Job { upgrade: Upgrade, area: Area, saves: Power }

pub fn Job.cost(self) -> Cost { @area * @upgrade.price }

// `so_far` is what this job and all before it save together.
pub data Step { job: Job, so_far: Power }

// The cheapest per watt comes first, and those that treat nothing last.
pub fn rank(upgrades: [Upgrade], flows: [List<Flow>], rooms: [Room]) -> List<Step> {
  leaks = Leaks.of(flows.flat_map(own => own.filter(flow => is_leak(flow, rooms))))
  var jobs = parallel.map(upgrades, upgrade => leaks.appraise(upgrade))
  jobs.sort_with((a, b) => is_better_buy(a, b))
  leaks.carry_out(jobs)
}

// Heat is lost here, and not to a heated room.
fn is_leak(flow: Flow, rooms: [Room]) -> Bool {
  flow.drop > 0 and not (flow.piece.exposure is :room(other) and rooms[other].is_heated)
}

// Compares the costs per watt without dividing. The products can outgrow an i128.
fn is_better_buy(a: Job, b: Job) -> Bool {
  if a.area == 0 or b.area == 0 { return a.area > 0 }
  product(a.cost(), b.saves).compare(product(b.cost(), a.saves)) < 0
}

fn product(a: i128, b: i128) -> Integer { Integer.from_i128(a).mul(Integer.from_i128(b)) }

// The flows that an upgrade could treat.
type Leaks {
  flows: List<Flow>,
  vicinities: Index,  // for each flow
}

fn Leaks.of(take flows: List<Flow>) -> Leaks {
  Leaks { vicinities: Index(flows.map(flow => vicinity(flow.piece))), flows }
}

// The positions of the flows that the upgrade might match.
fn Leaks.near(self, upgrade: Upgrade) -> List<Size> {
  box = upgrade.target.box else return List.filled_by(@flows.size, position => Size(position))
  @vicinities.meeting(box)
}

fn treated_part(upgrade: Upgrade, flow: Flow) -> Rect? {
  if flow.u > upgrade.u { matched_part(upgrade.target, flow.piece) } else { none }
}

fn Leaks.appraise(self, upgrade: Upgrade) -> Job {
  var area: Area = 0, saves: Power = 0
  for position in @near(upgrade) {
    flow = @flows[position]
    rect = treated_part(upgrade, flow) else continue
    area += rect.area()
    saves += rect.area() * (flow.u - upgrade.u) * flow.drop
  }

  Job { upgrade, area, saves }
}

// Each job saves only what those before it have left.
fn Leaks.carry_out(self, jobs: [Job]) -> List<Step> {
  var insulation = @flows.map(flow => Insulation(flow.piece.face.rect, flow.u))
  var steps = List<Step>(), so_far: Power = 0
  for job in jobs {
    for position in @near(job.upgrade) {
      flow = @flows[position]
      rect = treated_part(job.upgrade, flow) else continue
      so_far += insulation[position].improve(rect, job.upgrade.u) * flow.drop
    }

    steps.push(Step { job, so_far })
  }

  steps
}
