// Why what one heated room loses to another, that one gains: both sides of a wall get one U-value.
part of heat

pub proof fn one_gains_what_the_other_loses(layout: Layout) {
  // Each square centimeter is in one flow at most. If it faces a heated room, the one straight
  // opposite has the same U-value and the opposite drop, and has this one opposite it in turn.
  claim if Survey.of(layout) returns survey and flows_of(layout.plan, survey) returns flows {
    every room, own in flows {
      every patch: Patch {
        own.count(flow => flow.piece.face.has(patch)) <= 1 and every flow in own {
          if flow.piece.face.has(patch) { is_returned(flow, patch, room, flows, layout.plan.rooms) }
        }
      }
    }
  }

  if Survey.of(layout) returns survey
      and flows_of(layout.plan, survey) returns flows
      and Surroundings.of(layout) returns map {
    prove every room, own in flows {
      every patch: Patch { own.count(flow => flow.piece.face.has(patch)) <= 1 }
    } by {
      prove depth(survey.pieces[room], patch) <= 1
    }

    prove every room, own in flows {
      every patch: Patch {
        every flow in own {
          if flow.piece.face.has(patch) { is_returned(flow, patch, room, flows, layout.plan.rooms) }
        }
      }
    } by {
      flow_is_returned(flow, patch, room, flows, survey.pieces, layout.plan, map)
    }
  }
}

spec fn is_returned(
  flow: Flow,
  patch: Patch,
  room: Int,
  flows: [List<Flow>],
  rooms: [Room],
) -> Bool {
  :room(other) = flow.piece.exposure else return true
  if rooms.get(other) is some(neighbor) and not neighbor.is_heated { return true }
  gap = flow.piece.gap else return false
  other < flows.size and any partner in flows[other] {
    partner.piece.face.has(patch.across(gap))
      and partner.piece.exposure is :room(back)
      and back == room
      and partner.piece.gap == gap
      and partner.u == flow.u
      and partner.drop == -flow.drop
  }
}

proof fn flow_is_returned(
  flow: Flow,
  patch: Patch,
  room: Int,
  flows: [List<Flow>],
  pieces: [List<Piece>],
  plan: Plan,
  map: Surroundings,
) {
  require flows.size == plan.rooms.size, pieces.size == plan.rooms.size, is_mutual(pieces, map)
  require every number, own in pieces { is_survey_of(own, number, plan.rooms, map) }
  require every number, own in flows {
    if plan.rooms[number].is_heated { are_flows_of(own, number, pieces[number], plan) }
  }

  require 0 <= room < flows.size, plan.rooms[room].is_heated
  require flows[room].has(flow), flow.piece.face.has(patch)
  claim is_returned(flow, patch, room, flows, plan.rooms)

  :room(other) = flow.piece.exposure else return
  own = pieces[room].first_where(
    piece => flow.is_part_of(piece, plan) and drop_at(piece.exposure, room, plan) == flow.drop
  ) else return
  prove own.face.has(patch) and own.exposure == :room(other) and own.gap == map.gap(patch)
  gap = own.gap else return
  if not plan.rooms[other].is_heated { return }
  far = patch.across(gap)
  facing = pieces[other].first_where(
    piece => piece.face.has(far)
      and piece.exposure is :room(back)
      and back == room
      and piece.is_window == own.is_window
  ) else return
  prove facing.gap == gap
  prove drop_at(facing.exposure, other, plan) == -flow.drop
  prove flows[other].count(each => each.piece.face.has(far)) > 0
  partner = flows[other].first_where(each => each.piece.face.has(far)) else return
  whole = pieces[other].first_where(
    piece => partner.is_part_of(piece, plan)
      and drop_at(piece.exposure, other, plan) == partner.drop
  ) else return
  prove square_of(whole, far) == square_of(facing, far)
  sides_have_one_u_value(square_of(own, patch), square_of(facing, far), gap, plan)
  prove partner.u == flow.u and partner.drop == -flow.drop
}

spec fn faces_heated_room(square: Square, rooms: [Room]) -> Bool {
  square.exposure is :room(other) and rooms.get(other) is some(room) and room.is_heated
}

proof fn sides_have_one_u_value(near: Square, far: Square, gap: Int, plan: Plan) {
  require faces_heated_room(near, plan.rooms), faces_heated_room(far, plan.rooms)
  require near.is_window == far.is_window
  require near.gap == gap, far.gap == gap, far.patch == near.patch.across(gap)
  claim u_at(plan.u_lines, near, plan.rooms) == u_at(plan.u_lines, far, plan.rooms)

  // The same lines match both sides, and neither side prefers any, so the same one wins.
  prove every target: Target { matches(target, near) == matches(target, far) }
}
