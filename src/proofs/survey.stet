// Why two rooms agree: the nearest room opposite a patch has that patch's room nearest in turn.
part of survey

proof fn surveys_are_mutual(pieces: [List<Piece>], rooms: [Room], map: Surroundings) {
  require pieces.size == rooms.size, map.has_rooms(rooms)
  require every room, own in pieces { is_survey_of(own, room, rooms, map) }
  claim is_mutual(pieces, map)

  prove every room, own in pieces {
    every piece in own {
      every patch: Patch {
        if piece.face.has(patch) { is_faced_back(piece, patch, room, pieces, map) }
      }
    }
  } by {
    if piece.exposure is :room(other) and map.gap(patch) is some(gap) {
      sight_is_mutual(patch, gap, room, other, rooms, map)
      prove depth(pieces[other], patch.across(gap)) == 1
    }
  }
}

// The same solid cells lie between the two, whichever end they're counted from.
proof fn sight_is_mutual(
  patch: Patch,
  gap: Int,
  room: Int,
  other: Size,
  rooms: [Room],
  map: Surroundings,
) {
  require map.has_rooms(rooms), 0 <= room < rooms.size, patch.bounds(rooms[room].shape())
  require map.gap(patch) == gap, map.faced_by(patch) == :room(other)
  claim other < rooms.size and patch.across(gap).bounds(rooms[other].shape())
  claim map.gap(patch.across(gap)) == gap
  claim map.faced_by(patch.across(gap)) is :room(back) and back == room
  claim patch.across(gap).across(gap) == patch

  facing = patch.across(gap)
  prove every step in -1..gap + 1 { facing.cell(step) == patch.cell(gap - 1 - step) }
}

// A cell that's in both, if they meet.
spec fn shared_cell(a: Cuboid, b: Cuboid) -> Cell {
  Cell { x: max(a.x.low, b.x.low), y: max(a.y.low, b.y.low), z: max(a.z.low, b.z.low) }
}

// The probe takes up no cell of a room, so what's faced in a shaft is a void, outdoors or soil.
proof fn shafts_are_pointed_out(survey: Survey, layout: Layout, map: Surroundings) {
  require map.has_rooms(layout.plan.rooms), map.has_air(), map.has_wells(layout)
  require every room, own in survey.pieces { is_survey_of(own, room, layout.plan.rooms, map) }
  require are_voids_of(survey.voids, map.voids, survey.pieces)
  require every room in 0..survey.pieces.size {
    every cell: Cell {
      if sees(survey.pieces, room, cell) and map.wells.any(well => is_in(cell, well)) {
        is_listed(survey.wells, room, cell)
      }
    }
  }

  claim survey.points_out_shafts(map, map.unbuilt(layout))

  prove every cell: Cell {
    if map.unbuilt(layout).is_in_well(cell) { not is_in(cell, layout.parts.cuboids) }
  }

  prove every cell: Cell {
    if map.at(cell) is some(:room(_)) { is_in(cell, layout.parts.cuboids) }
  }

  prove every room, own in survey.pieces {
    every piece in own {
      every patch: Patch {
        if piece.face.has(patch)
            and map.gap(patch) is some(gap)
            and piece.exposure is :outdoors | :soil {
          sees(survey.pieces, room, patch.cell(gap))
        }
      }
    }
  }
}

// The probe can't get between two rooms that are within the thickness, so no soil or air does.
proof fn faces_same_room(
  patch: Patch,
  room: Size,
  first: Surroundings,
  second: Surroundings,
  layout: Layout,
) {
  spec rooms = layout.plan.rooms

  require room < rooms.size, patch.bounds(rooms[room].shape())
  require first.has_rooms(rooms), second.has_rooms(rooms), second.has_soil(layout), second.has_air()
  require first.thickness == second.thickness, second.course.thickness == second.thickness

  claim if first.faced_by(patch) is :room(_) {
    second.faced_by(patch) == first.faced_by(patch) and second.gap(patch) == first.gap(patch)
  }

  :room(other) = first.faced_by(patch) else return
  gap = first.gap(patch) else return
  prove is_in(patch.cell(-1), layout.parts.cuboids) and is_in(patch.cell(gap), layout.parts.cuboids)
  prove is_in(patch.cell(-1), second.course.obstacles)
    and is_in(patch.cell(gap), second.course.obstacles)
  prove second.at(patch.cell(gap)) == :room(other)
  prove every step in 0..gap { second.at(patch.cell(step)) is none } by {
    wall_is_out_of_reach(patch, gap, step, second.course)
    wall_is_out_of_reach(patch, gap, step, second.unbuilt(layout))
    prove first.at(patch.cell(step)) is none
    prove second.at(patch.cell(step)) is not some(:room(_))
  }
}

proof fn wall_is_out_of_reach(patch: Patch, gap: Int, step: Int, course: Course) {
  require 0 <= step < gap <= course.thickness
  require is_in(patch.cell(-1), course.obstacles), is_in(patch.cell(gap), course.obstacles)
  claim not course.is_in_open(patch.cell(step)) and not course.is_in_void(patch.cell(step))

  // The probe is wider than the wall, so it would reach into one of the rooms.
  prove every position: Cell {
    if course.takes_up(position, patch.cell(step)) {
      course.takes_up(position, patch.cell(-1)) or course.takes_up(position, patch.cell(gap))
    }
  }
}
