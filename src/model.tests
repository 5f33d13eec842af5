// A slow model of the survey, which looks at one cubic centimeter at a time. It shares only types
// with the real code, and is for rooms within 0..12, covers within -3..15, ground levels from -5 to
// 15 and a thickness of at most 2.
import ./geometry { Cuboid, Panel, Span }
import ./plan { Plan }
import ./surroundings { Exposure }

pub type Point = [Int; 3]

// For each cell of a room and each step that leaves the room: the room, what it faces there, and
// whether that's a window.
pub type Findings = Map<(Point, Point), (Size, Exposure, Bool)>

// In the order of the sides: west, east, south, north, floor and ceiling.
pub const steps: [Point; 6] = [[-1, 0, 0], [1, 0, 0], [0, -1, 0], [0, 1, 0], [0, 0, -1], [0, 0, 1]]

const first = -6
const last = 16

pub data Outcome {
  findings: Findings,
  voids: List<Cuboid>,                // the bounds of each
  wells: List<(Cuboid, List<Size>)>,  // the bounds of each, and the rooms next to it
}

pub fn survey(plan: Plan) -> Outcome {
  var contents = Map<Point, Exposure>()
  for number, room in plan.rooms {
    for box in room.boxes {
      for cell in cells_of(box.cuboid) { contents[cell] = :room(number) }
    }
  }

  free = free_positions(contents, plan)
  wells = flood(trapped(free), plan.thickness)
  unbuilt = flood(free, plan.thickness)
  for cell in unbuilt[0] {
    is_sealed = unbuilt[1..].any(void => void.has(cell))
    if cell[2] < ground_at(plan, cell) and not is_sealed { contents[cell] = :soil }
  }

  spaces = flood(free_positions(contents, plan), plan.thickness)
  for cell in spaces[0] { contents[cell] = :outdoors }
  for number, void in reverse spaces[1..] {
    for cell in void { contents[cell] = :void(number) }
  }

  var findings = Findings(), next_to = List.filled(wells.size, Set<Size>())
  for cell, content in contents {
    :room(room) = content else continue
    for step in steps {
      if contents.get(moved(cell, step, 1)) == content { continue }
      var exposure = Exposure.junction, is_window = has_window(plan, room, cell, step)
      for distance in 1..=plan.thickness + 1 {
        far = moved(cell, step, distance)
        exposure = contents.get(far) else continue
        if exposure is :room(other) and has_window(plan, other, far, moved([0, 0, 0], step, -1)) {
          is_window = true
        }

        for number, well in wells {
          if exposure is :outdoors | :soil and well.has(far) { next_to[number].add(room) }
        }

        break
      }

      findings[(cell, step)] = (room, exposure, is_window)
    }
  }

  Outcome {
    findings,
    voids: spaces[1..].map(void => bounds_of(void)),
    wells: List
      .filled_by(wells.size, at => (bounds_of(wells[at]), next_to[at].keys().sorted()))
      .filter(((_, rooms)) => not rooms.is_empty())
      .sorted_by(((box, _)) => (box.x.low, box.y.low, box.z.low)),
  }
}

fn bounds_of(cells: Set<Point>) -> Cuboid {
  spans = [0, 1, 2].map(axis => {
    places = cells.map(cell => cell[axis]).sorted()
    Span { low: places[0], high: places[places.size - 1] + 1 }
  })

  Cuboid { x: spans[0], y: spans[1], z: spans[2] }
}

// Where a cube that's wider than a wall fits, with no cover between two of its cells.
fn free_positions(contents: Map<Point, Exposure>, plan: Plan) -> List<Point> {
  cube = points([0, 0, 0], [plan.thickness + 1; 3])
  var across = Set<Point>()
  for cover in plan.covers {
    step = steps[2 * Int(cover.axis)]
    for part in cube.filter(part => cube.has(moved(part, step, 1))) {
      for cell in cells_behind(cover, step) { across.add(moved(cell, part, -1)) }
    }
  }

  points([first; 3], [last + 1; 3])
    .filter(at => not across.has(at) and cube.all(part => not contents.has(moved(at, part, 1))))
}

// The positions that the cube can't slide to from the far corner of their own level.
fn trapped(positions: [Point]) -> List<Point> {
  var unvisited = Set.of(positions), waiting = points([last, last, first], [last + 1; 3])
  while waiting.pop() is some(at) {
    if not unvisited.swap_remove(at) { continue }
    for step in steps[..4] { waiting.push(moved(at, step, 1)) }
  }

  positions.filter(at => unvisited.has(at))
}

// The cells of each space that the cube can slide around in, with the sky's first if it's there.
fn flood(positions: [Point], thickness: Int) -> List<Set<Point>> {
  cube = points([0, 0, 0], [thickness + 1; 3])
  var unvisited = Set.of(positions)
  var spaces = List<Set<Point>>()
  for start in [[last; 3]] + positions {
    if not unvisited.swap_remove(start) { continue }
    var waiting: List<Point> = [start], covered = Set<Point>()
    while waiting.pop() is some(at) {
      for part in cube { covered.add(moved(at, part, 1)) }
      for step in steps {
        if unvisited.swap_remove(moved(at, step, 1)) { waiting.push(moved(at, step, 1)) }
      }
    }

    spaces.push(covered)
  }

  spaces
}

// The line of the first fault that keeps the plan from being built.
pub fn faulty_line(plan: Plan) -> Int? {
  shapes = plan.rooms.map(room => Set.of(room.boxes.flat_map(box => cells_of(box.cuboid))))
  for number, room in plan.rooms {
    shape = shapes[number]
    joined = reachable(shape, cells_of(room.boxes[0].cuboid)[0])
    for box in room.boxes {
      if not cells_of(box.cuboid).all(cell => joined.has(cell)) { return box.line }
    }

    for window in room.windows {
      step = steps[2 * Int(window.panel.axis)]
      for cell in cells_behind(window.panel, step) {
        if shape.has(cell) == shape.has(moved(cell, step, 1)) { return window.line }
      }
    }
  }

  for number, room in plan.rooms {
    for box in room.boxes {
      if shapes[..number].any(shape => shape.has_any(Set.of(cells_of(box.cuboid)))) {
        return box.line
      }
    }
  }

  none
}

fn reachable(shape: Set<Point>, start: Point) -> Set<Point> {
  var reached = Set<Point>(), waiting: List<Point> = [start]
  while waiting.pop() is some(at) {
    if shape.has(at) and reached.add(at) { waiting += steps.map(step => moved(at, step, 1)) }
  }

  reached
}

fn ground_at(plan: Plan, cell: Point) -> Int {
  var level = plan.ground
  for terrace in plan.terraces {
    (u, v) = (terrace.rect.u, terrace.rect.v)
    if u.low <= cell[0] < u.high and v.low <= cell[1] < v.high { level = terrace.level }
  }

  level
}

fn has_window(plan: Plan, room: Size, cell: Point, step: Point) -> Bool {
  plan.rooms[room].windows.any(window => cells_behind(window.panel, step).has(cell))
}

// The cells from which this step crosses the panel.
pub fn cells_behind(panel: Panel, step: Point) -> List<Point> {
  axis = Int(panel.axis)
  if step[axis] == 0 { return [] }
  depth = if step[axis] > 0 { panel.plane - 1 } else { panel.plane }
  (u, v) = (panel.rect.u, panel.rect.v)
  match panel.axis {
    :x => points([depth, u.low, v.low], [depth + 1, u.high, v.high])
    :y => points([u.low, depth, v.low], [u.high, depth + 1, v.high])
    :z => points([u.low, v.low, depth], [u.high, v.high, depth + 1])
  }
}

pub fn cells_of(box: Cuboid) -> List<Point> {
  points([box.x.low, box.y.low, box.z.low], [box.x.high, box.y.high, box.z.high])
}

pub fn points(low: Point, high: Point) -> List<Point> {
  var all = List<Point>()
  for x in low[0]..high[0] {
    for y in low[1]..high[1] {
      for z in low[2]..high[2] { all.push([x, y, z]) }
    }
  }

  all
}

pub fn moved(from: Point, step: Point, times: Int) -> Point {
  [from[0] + step[0] * times, from[1] + step[1] * times, from[2] + step[2] * times]
}
