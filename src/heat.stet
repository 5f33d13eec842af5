// Works out how much heat goes through each part of the heated rooms' surfaces.
import parallel
import ./labels
import ./matching { column_of, facing_of }
import ./plan { Environment, Mistake, Plan, Room, Temperature, UValue }
import ./surface { Face }
import ./surroundings { Exposure }
import ./survey { Piece, Survey }
import ./u_values { UValues }

// Square centimeters, times a `UValue`, times tenths of a degree. The largest face has less than a
// trillionth of what this can hold.
pub type Power = i128

pub const one_watt = 100_000_000

// A part of a heated room's surface that has one U-value. `drop` is how much colder it is on the
// other side, in tenths of a degree.
pub data Flow { piece: Piece, u: UValue, drop: Int }

// It's negative for a gain.
pub fn Flow.loss(self) -> Power { @piece.face.rect.area() * @u * @drop }

// The flows of each room, of which an unheated one has none. Fails for the first room that's
// missing a temperature or a U-value.
pub fn flows_of(plan: Plan, survey: Survey) -> List<List<Flow>> {
  values = UValues.of(plan.u_lines)
  flows = parallel.filled_by(plan.rooms.size, room => {
    if plan.rooms[room].is_heated {
      room_flows(room, survey.pieces[room], plan, values)
    } else {
      []
    }
  })

  if not is_balanced(flows, plan.rooms) { panic("two rooms disagree on the heat between them") }
  flows
}

// Each room is worked out by itself, so what one loses to another has to match what that one gains.
fn is_balanced(flows: [List<Flow>], rooms: [Room]) -> Bool {
  var surplus = Map<(Int, Int), Power>()
  for room, own in flows {
    for flow in own {
      :room(other) = flow.piece.exposure else continue
      if not rooms[other].is_heated { continue }
      surplus.get_or_insert((min(room, other), max(room, other)), 0) += flow.loss()
    }
  }

  surplus.all((_, power) => power == 0)
}

fn room_flows(room: Size, pieces: [Piece], plan: Plan, values: UValues) -> List<Flow> {
  inside = temperature_of(plan.rooms[room], plan)
    else refuse(plan.rooms[room], "has no temperature. {temperature_hint(:heated)}")
  drops = pieces.map(piece => drop_to(piece.exposure, room, inside, plan))
  var flows = List<Flow>()
  for at, piece in pieces {
    if drops[at] != 0 {
      flows += piece_flows(plan.rooms[room], piece, drops[at], values)
    }
  }

  flows
}

fn piece_flows(room: Room, whole: Piece, drop: Int, values: UValues) -> List<Flow> {
  values.split(whole).map(part => {
    piece = Piece { ..whole, face: Face { ..whole.face, rect: part.rect } }
    Flow { piece, u: part.u else refuse(room, missing_u_value(piece)), drop }
  })
}

// How much colder than `inside` it is in what the room faces. A junction loses nothing.
fn drop_to(exposure: Exposure, room: Size, inside: Temperature, plan: Plan) -> Int {
  (environment, own): (Environment, Temperature?) = match exposure {
    :outdoors => (:outdoors, none)
    :soil => (:soil, none)
    :void(_) => (:voids, none)
    :room(other) => (environment_of(plan.rooms[other]), plan.rooms[other].temperature)
    :junction => return 0
  }

  if (own else plan.temperatures.get(environment)) is some(outside) { return inside - outside }
  faced = labels.exposure(exposure, room, plan.rooms)
  refuse(
    plan.rooms[room],
    "faces {faced}, which has no temperature. {temperature_hint(environment)}",
  )
}

fn temperature_of(room: Room, plan: Plan) -> Temperature? {
  room.temperature else plan.temperatures.get(environment_of(room))
}

fn environment_of(room: Room) -> Environment {
  if room.is_heated { :heated } else { :unheated }
}

fn temperature_hint(environment: Environment) -> Text {
  "Add a line that begins 'temperature {environment.name}'"
}

fn missing_u_value(piece: Piece) -> Text {
  column = column_of(piece.face.side, piece.is_window)
  facing = facing_of(piece.exposure) else panic("a junction needs no U-value")
  "has no U-value at {labels.face(piece.face)}. Add a line that begins 'u {column.name} {facing.name}'"
}

fn refuse(room: Room, complaint: Str) -> never {
  fail Mistake { line: room.line, message: "{room.name} {complaint}" }
}
