// The report for --heat: each heated room's loss, and what they all lose to.
import ./heat { Flow, Power, one_watt }
import ./matching { column_of }
import ./plan { Plan, Room }
import ./report { Loss, heading, loss_to }
import ./survey { Survey }

pub fn render(plan: Plan, survey: Survey) -> Text {
  flows = heat.flows_of(plan, survey)
  rows = room_rows(plan.rooms, flows) + total_rows(plan.rooms, flows)
  report.page("Heat loss in watts.", rows, plan.rooms, survey)
}

// The largest total comes first.
fn room_rows(rooms: [Room], flows: [List<Flow>]) -> List<List<Text>> {
  var losses = List<(Text, Watts)>()
  for number, room in rooms {
    if room.is_heated { losses.push((room.name, Watts.of(flows[number]))) }
  }

  losses.sort_by(((_, watts)) => -watts.total())
  heading("Heated rooms") + losses.map(((name, watts)) => cells(name, watts))
}

fn total_rows(rooms: [Room], flows: [List<Flow>]) -> List<List<Text>> {
  var parts = [Watts {}; 4], whole = Watts {}
  for own in flows {
    for flow in own {
      loss = loss_to(flow.piece.exposure, rooms) else continue
      parts[Int(loss)].add(flow)
      whole.add(flow)
    }
  }

  heading("All heated rooms")
    + Loss.all.map(loss => cells(loss.label, parts[Int(loss)]))
    + [cells("whole loss", whole)]
}

// One row's loss in each `Column`.
data Watts { columns: [Power; 4] = [0; 4] }

fn Watts.of(flows: [Flow]) -> Watts {
  var watts = Watts {}
  for flow in flows { watts.add(flow) }
  watts
}

fn Watts.add(edit self, flow: Flow) {
  @columns[Int(column_of(flow.piece.face.side, flow.piece.is_window))] += flow.loss()
}

fn Watts.total(self) -> Power { @columns.sum() }

fn cells(label: Str, watts: Watts) -> List<Text> {
  ["  {label}"]
    + watts.columns.map(power => whole(power, one_watt))
    + [whole(watts.total(), one_watt)]
}

// Rounds halves away from zero.
fn whole(amount: i128, unit: Int) -> Text {
  count = (amount.abs() + unit / 2) / unit
  if count == 0 { "-" } else if amount < 0 { "-{count}" } else { "{count}" }
}
