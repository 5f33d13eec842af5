// Small, crowded plans for the model. Purely random boxes hardly ever enclose anything, so these
// start from a block of 27 rooms, with some left out and the others' sides moved in a little.
import random { Rng }
import ./geometry { Axis, Cuboid, Panel, Rect, Span }
import ./plan {
  Column, Environment, Facing, Plan, Room, RoomBox, Target, Temperature, Terrace, ULine, UValue,
  Upgrade, Window,
}
import ./surface { Face, Side }

pub fn random_plan(seed: u64) -> Plan {
  var rng = random.new(seed), rooms = List<Room>()
  thickness = rng.below(3)
  missing_percent = [0, 10, 50][rng.below(3)]
  for slot in 0..27 {
    if slot == 13 or rng.below(100) < missing_percent { continue }
    x = slot_span(edit rng, slot % 3, thickness)
    y = slot_span(edit rng, slot / 3 % 3, thickness)
    z = slot_span(edit rng, slot / 9, thickness)
    add_box(edit rooms, Cuboid { x, y, z })
  }

  for _ in 0..1 + rng.below(30) {
    add_box(edit rooms, Cuboid {
      x: any_span(edit rng, 4),
      y: any_span(edit rng, 4),
      z: any_span(edit rng, 4),
    })
  }

  for edit room in rooms {
    for _ in 0..rng.below(5) { add_window(edit rng, edit room) }
  }

  var terraces = List<Terrace>()
  for _ in 0..rng.below(4) {
    rect = Rect { u: widened(any_span(edit rng, 12)), v: widened(any_span(edit rng, 12)) }
    terraces.push(Terrace { rect, level: rng.below(19) - 4 })
  }

  ground = rng.below(19) - 4
  if rng.below(3) == 0 {
    pit = Rect { u: any_span(edit rng, 6), v: any_span(edit rng, 6) }
    terraces.push(Terrace { rect: pit, level: -5 })
  }

  Plan { thickness, ground, terraces, covers: [], rooms }
}

// The same, with covers near the block's sides and others anywhere. They need a thickness.
pub fn random_covered_plan(seed: u64) -> Plan {
  var rng = random.new(~seed), covers = List<Panel>()
  missing_percent = [10, 50, 100][rng.below(3)]
  for side in Side.all {
    if rng.below(100) < missing_percent { continue }
    rect = Rect { u: widened(most_of_block(edit rng)), v: widened(most_of_block(edit rng)) }
    distance = rng.below(5) - 1
    plane = if side.is_high { 12 + distance } else { -distance }
    covers.push(Panel { axis: side.axis, plane, rect })
  }

  for _ in 0..rng.below(8) {
    rect = Rect { u: widened(any_span(edit rng, 12)), v: widened(any_span(edit rng, 12)) }
    covers.push(Panel { axis: Axis.all[rng.below(3)], plane: rng.below(19) - 3, rect })
  }

  plan = random_plan(seed)
  Plan { ..plan, thickness: max(plan.thickness, 1), covers }
}

// Adds temperatures, U-values and upgrades. They often tie, and now and then one is missing.
pub fn with_heat(take plan: Plan, edit rng: Rng) -> Plan {
  missing_percent = [0, 0, 15][rng.below(3)]
  for environment in Environment.all {
    if rng.below(100) >= missing_percent {
      plan.temperatures[environment] = any_temperature(edit rng)
    }
  }

  for edit room in plan.rooms {
    if rng.below(3) == 0 { room.temperature = any_temperature(edit rng) }
  }

  for column in Column.all {
    for facing in Facing.all {
      if rng.below(100) < missing_percent { continue }
      plan.u_lines.push(ULine { target: Target { column, facing }, u: any_u_value(edit rng) })
    }
  }

  for _ in 0..rng.below(30) {
    line = ULine { target: any_target(edit rng), u: any_u_value(edit rng) }
    plan.u_lines.insert(rng.below(plan.u_lines.size + 1), line)
  }

  // Many are of one kind, so that they overlap.
  favorite = any_target(edit rng)
  for number in 0..rng.below(20) {
    other = any_target(edit rng)
    plan.upgrades.push(Upgrade {
      name: "U{number}",
      target: if rng.below(2) == 0 { other } else { Target { ..favorite, box: other.box } },
      u: any_u_value(edit rng),
      price: [1, 20, 20, 1 + rng.below(1_000_000)][rng.below(4)],
    })
  }

  plan
}

// The same rooms from other boxes, which may overlap, repeat or lie inside each other.
pub fn recut(take plan: Plan, edit rng: Rng) -> Plan {
  for edit room in plan.rooms {
    for _ in 0..rng.below(8) {
      whole = room.boxes.remove(rng.below(room.boxes.size)).cuboid
      axis = Axis.all[rng.below(3)]
      span = whole.along(axis)
      shared = span_in(edit rng, span)
      early_end = [shared.low, shared.high][rng.below(2)]
      for part in [Span.between(span.low, early_end), Span.between(shared.low, span.high)] {
        cuboid = whole.outline(axis).extruded(axis, part else continue)
        room.boxes.push(RoomBox { cuboid, line: 0 })
      }
    }

    rng.shuffle(edit room.boxes)
  }

  plan
}

// A text for --only. Rooms are named R0, R1 and so on, so it chooses one, about ten, or all of
// them.
pub fn any_prefix(plan: Plan, edit rng: Rng) -> Text {
  name = plan.rooms[rng.below(plan.rooms.size)].name
  name.first_bytes([1, 2, 2, 2, 3][rng.below(5)])
}

fn any_temperature(edit rng: Rng) -> Temperature { [0, 200, rng.below(1981) - 990][rng.below(3)] }

fn any_u_value(edit rng: Rng) -> UValue { [200, 1500, 1 + rng.below(20_000)][rng.below(3)] }

fn any_target(edit rng: Rng) -> Target {
  target = Target { column: Column.all[rng.below(4)], facing: Facing.all[rng.below(4)] }
  if rng.below(4) == 0 { return target }
  spans = [0, 1, 2].map(_ => if rng.below(2) == 0 {
    any_span(edit rng, 12)
  } else {
    most_of_block(edit rng)
  })

  Target { ..target, box: Cuboid { x: spans[0], y: spans[1], z: spans[2] } }
}

fn most_of_block(edit rng: Rng) -> Span { Span { low: rng.below(3), high: 12 - rng.below(3) } }

// A box joins the room that it overlaps, and is dropped if there are two.
fn add_box(edit rooms: List<Room>, cuboid: Cuboid) {
  box = RoomBox { cuboid, line: 0 }
  if rooms.count(room => overlaps(room, cuboid)) > 1 { return }
  if rooms.find_where(room => overlaps(room, cuboid)) is some(at) {
    rooms[at].boxes.push(box)
  } else {
    rooms.push(Room { name: "R{rooms.size}", is_heated: rooms.size % 3 > 0, line: 0, boxes: [box] })
  }
}

fn add_window(edit rng: Rng, edit room: Room) {
  whole = Face.of(room.boxes[rng.below(room.boxes.size)].cuboid, Side.all[rng.below(6)])
  rect = Rect { u: span_in(edit rng, whole.rect.u), v: span_in(edit rng, whole.rect.v) }
  if overlaps(room, Face { ..whole, rect }.beyond(1)) { return }
  room.windows.push(Window {
    panel: Panel { axis: whole.side.axis, plane: whole.plane, rect },
    line: 0,
  })
}

fn overlaps(room: Room, cuboid: Cuboid) -> Bool { room.boxes.any(box => box.cuboid.meets(cuboid)) }

// The gap to the next slot is now and then too wide for a wall.
fn slot_span(edit rng: Rng, slot: Int, thickness: Int) -> Span {
  gap = if rng.below(20) == 0 { thickness + 1 } else { rng.below(thickness + 1) }
  Span { low: 4 * slot, high: 4 * slot + 4 - gap }
}

fn any_span(edit rng: Rng, max_length: Int) -> Span {
  low = rng.below(12)
  Span { low, high: min(low + 1 + rng.below(max_length), 12) }
}

fn span_in(edit rng: Rng, whole: Span) -> Span {
  low = whole.low + rng.below(whole.high - whole.low)
  Span { low, high: low + 1 + rng.below(whole.high - low) }
}

// Lets a terrace or a cover stick out past the rooms.
fn widened(span: Span) -> Span {
  Span { low: span.low * 3 / 2 - 3, high: span.high * 3 / 2 - 3 }
}
