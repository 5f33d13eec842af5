// Works out how much heat goes through each part of the heated rooms' surfaces.
part proofs/heat

import parallel
import ./columns { column_of }
import ./geometry { Spot }
import ./labels
import ./layout { Layout }
import ./matching { Square, facing_of, matches, square_of }
import ./plan { Environment, Mistake, Plan, Room, Target, Temperature, UValue }
import ./surface { Face, Patch }
import ./surroundings { Exposure, Surroundings }
import ./survey { Piece, Survey, depth, is_mutual, is_survey_of }
import ./u_values { UValues, u_at }

// Square centimeters, times a `UValue`, times tenths of a degree. The largest face has less than a
// trillionth of what this can hold.
pub type Power = i128

pub const one_watt = 100_000_000

// A part of a heated room's surface that has one U-value. `drop` is how much colder it is on the
// other side, in tenths of a degree.
pub data Flow { piece: Piece, u: UValue, drop: Int }

pub spec fn Flow.exact_loss(self) -> Int { @piece.face.rect.exact_area() * @u * @drop }

// It's negative for a gain.
pub fn Flow.loss(self) -> Power {
  claim result == @exact_loss()

  @piece.face.rect.area() * @u * @drop
}

// The temperature that the plan gives a room, if any.
spec fn temperature_in(room: Int, plan: Plan) -> Temperature? {
  own = try plan.rooms.get(room)
  own.temperature else plan.temperatures.get(if own.is_heated { :heated } else { :unheated })
}

// None if either temperature is missing.
spec fn drop_at(exposure: Exposure, room: Int, plan: Plan) -> Int? {
  inside = try temperature_in(room, plan)
  match exposure {
    :outdoors => inside - (try plan.temperatures.get(:outdoors))
    :soil => inside - (try plan.temperatures.get(:soil))
    :void(_) => inside - (try plan.temperatures.get(:voids))
    :room(other) => inside - (try temperature_in(other, plan))
    :junction => 0
  }
}

spec fn has_u_values(piece: Piece, plan: Plan) -> Bool {
  every patch: Patch {
    if piece.face.has(patch) {
      u_at(plan.u_lines, square_of(piece, patch), plan.rooms) is not none
    }
  }
}

// The plan gives the room's temperature, each that it faces, and a U-value wherever they differ.
spec fn has_all_it_needs(room: Int, pieces: [Piece], plan: Plan) -> Bool {
  temperature_in(room, plan) is not none and every piece in pieces {
    drop_at(piece.exposure, room, plan) is some(drop) and (drop == 0 or has_u_values(piece, plan))
  }
}

// The flow lies in the piece, and has the U-value that the lines give all of it.
spec fn Flow.is_part_of(self, whole: Piece, plan: Plan) -> Bool {
  every patch: Patch {
    if @piece.face.has(patch) {
      whole.face.has(patch)
        and square_of(@piece, patch) == square_of(whole, patch)
        and u_at(plan.u_lines, square_of(whole, patch), plan.rooms) == @u
    }
  }
}

// The flows have each patch where the temperatures differ once, with the plan's figures for it.
spec fn are_flows_of(flows: [Flow], room: Int, pieces: [Piece], plan: Plan) -> Bool {
  (every patch: Patch {
    flows.count(flow => flow.piece.face.has(patch))
      == pieces.count(piece => piece.face.has(patch) and drop_at(piece.exposure, room, plan) != 0)
  })
    and every flow in flows {
      flow.drop != 0 and any piece in pieces {
        flow.is_part_of(piece, plan) and drop_at(piece.exposure, room, plan) == flow.drop
      }
    }
}

// The flows of each room, of which an unheated one has none. Fails for the first room that's
// missing a temperature or a U-value.
pub fn flows_of(plan: Plan, survey: Survey) -> List<List<Flow>> {
  require survey.pieces.size == plan.rooms.size

  // Nothing that's missing is taken as zero, and nothing else is refused.
  claim succeeds == every number, room in plan.rooms {
    if room.is_heated { has_all_it_needs(number, survey.pieces[number], plan) }
  }

  claim if succeeds {
    result.size == plan.rooms.size and every number, room in plan.rooms {
      if room.is_heated {
        are_flows_of(result[number], number, survey.pieces[number], plan)
      } else {
        result[number].is_empty()
      }
    }
  }

  values = UValues.of(plan.u_lines)
  outcomes = parallel.filled_by(plan.rooms.size, room => {
    outcome_for(room, survey.pieces[room], plan, values)
  })

  var flows = List<List<Flow>>()
  for outcome in take outcomes {
    match take outcome {
      :flows(own) => flows.push(own)
      :refused(mistake) => fail mistake
    }
  }

  if not is_balanced(flows, plan.rooms) { panic("two rooms disagree on the heat between them") }
  flows
}

// The prover can't follow a parallel loop that fails, so each room's failure is kept as a value.
type Outcome = flows(List<Flow>) | refused(Mistake)

fn outcome_for(room: Size, pieces: [Piece], plan: Plan, values: UValues) -> Outcome {
  proved require values.lines == plan.u_lines
  claim match result {
    :flows(flows) => if plan.rooms[room].is_heated {
      has_all_it_needs(room, pieces, plan) and are_flows_of(flows, room, pieces, plan)
    } else {
      flows.is_empty()
    }
    :refused(_) => plan.rooms[room].is_heated and not has_all_it_needs(room, pieces, plan)
  }

  if not plan.rooms[room].is_heated { return :flows([]) }
  :flows(room_flows(room, pieces, plan, values) catch e { return :refused(e) })
}

// Each room is worked out by itself, so what one loses to another has to match what that one gains.
fn is_balanced(flows: [List<Flow>], rooms: [Room]) -> Bool {
  var surplus = Map<(Int, Int), Power>()
  for room, own in flows {
    for flow in own {
      :room(other) = flow.piece.exposure else continue
      if not rooms[other].is_heated { continue }
      surplus.get_or_insert((min(room, other), max(room, other)), 0) += flow.loss()
    }
  }

  surplus.all((_, power) => power == 0)
}

fn room_flows(room: Size, pieces: [Piece], plan: Plan, values: UValues) -> List<Flow> {
  proved require values.lines == plan.u_lines
  claim succeeds == has_all_it_needs(room, pieces, plan)
  claim if succeeds { are_flows_of(result, room, pieces, plan) }

  inside = temperature_of(plan.rooms[room], plan)
    else refuse(plan.rooms[room], "has no temperature. {temperature_hint(:heated)}")
  drops = pieces.map(piece => drop_to(piece.exposure, room, inside, plan))
  var flows = List<Flow>()
  for at, piece in pieces {
    if drops[at] != 0 {
      flows += piece_flows(plan.rooms[room], piece, drops[at], plan, values)
    }
  }

  flows
}

fn piece_flows(room: Room, whole: Piece, drop: Int, plan: Plan, values: UValues) -> List<Flow> {
  proved require values.lines == plan.u_lines
  claim succeeds == has_u_values(whole, plan)
  claim if succeeds {
    every patch: Patch {
      result.count(flow => flow.piece.face.has(patch)) == Int(whole.face.has(patch))
    }
  }

  claim if succeeds {
    every flow in result { flow.drop == drop and flow.is_part_of(whole, plan) }
  }

  parts = values.split(whole, plan.rooms)
  prove every part in parts {
    corner = Patch {
      side: whole.face.side,
      plane: whole.face.plane,
      spot: Spot { u: part.rect.u.low, v: part.rect.v.low },
    }

    whole.face.has(corner) and part.u == u_at(plan.u_lines, square_of(whole, corner), plan.rooms)
  }

  prove every patch: Patch {
    if whole.face.has(patch) {
      any part in parts {
        part.u == u_at(plan.u_lines, square_of(whole, patch), plan.rooms)
      }
    }
  }

  var flows = List<Flow>()
  for done, part in parts {
    invariant every patch: Patch {
      flows.count(flow => flow.piece.face.has(patch))
        == if patch.side == whole.face.side and patch.plane == whole.face.plane {
          parts[..done].count(other => other.rect.has(patch.spot))
        } else {
          0
        }
    }

    piece = Piece { ..whole, face: Face { ..whole.face, rect: part.rect } }
    flows.push(Flow { piece, u: part.u else refuse(room, missing_u_value(piece)), drop })
  }

  flows
}

// How much colder than `inside` it is in what the room faces. A junction loses nothing.
fn drop_to(exposure: Exposure, room: Size, inside: Temperature, plan: Plan) -> Int {
  proved require temperature_in(room, plan) == inside
  claim if succeeds {
    drop_at(exposure, room, plan) == result
  } else {
    drop_at(exposure, room, plan) is none
  }

  environment: Environment = match exposure {
    :outdoors => :outdoors
    :soil => :soil
    :void(_) => :voids
    :room(other) => environment_of(plan.rooms[other])
    :junction => return 0
  }

  outside = if exposure is :room(other) {
    temperature_of(plan.rooms[other], plan)
  } else {
    plan.temperatures.get(environment)
  }

  if outside is some(temperature) { return inside - temperature }
  faced = labels.exposure(exposure, room, plan.rooms)
  refuse(
    plan.rooms[room],
    "faces {faced}, which has no temperature. {temperature_hint(environment)}",
  )
}

fn temperature_of(room: Room, plan: Plan) -> Temperature? {
  room.temperature else plan.temperatures.get(environment_of(room))
}

fn environment_of(room: Room) -> Environment {
  if room.is_heated { :heated } else { :unheated }
}

fn temperature_hint(environment: Environment) -> Text {
  "Add a line that begins 'temperature {environment.name}'"
}

fn missing_u_value(piece: Piece) -> Text {
  column = column_of(piece.face.side, piece.is_window)
  facing = facing_of(piece.exposure) else panic("a junction needs no U-value")
  "has no U-value at {labels.face(piece.face)}. Add a line that begins 'u {column.name} {facing.name}'"
}

fn refuse(room: Room, complaint: Str) -> never {
  fail Mistake { line: room.line, message: "{room.name} {complaint}" }
}
