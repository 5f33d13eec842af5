// Why two rooms agree: the nearest room opposite a patch has that patch's room nearest in turn.
part of survey

proof fn surveys_are_mutual(pieces: [List<Piece>], rooms: [Room], map: Surroundings) {
  require pieces.size == rooms.size, map.has_rooms(rooms)
  require every room, own in pieces { is_survey_of(own, room, rooms, map) }
  claim is_mutual(pieces, map)

  prove every room, own in pieces {
    every piece in own {
      every patch: Patch {
        if piece.face.has(patch) { is_faced_back(piece, patch, room, pieces, map) }
      }
    }
  } by {
    if piece.exposure is :room(other) and map.gap(patch) is some(gap) {
      sight_is_mutual(patch, gap, room, other, rooms, map)
      prove depth(pieces[other], patch.across(gap)) == 1
    }
  }
}

// The same solid cells lie between the two, whichever end they're counted from.
proof fn sight_is_mutual(
  patch: Patch,
  gap: Int,
  room: Int,
  other: Size,
  rooms: [Room],
  map: Surroundings,
) {
  require map.has_rooms(rooms), 0 <= room < rooms.size, patch.bounds(rooms[room].shape())
  require map.gap(patch) == gap, map.faced_by(patch) == :room(other)
  claim other < rooms.size and patch.across(gap).bounds(rooms[other].shape())
  claim map.gap(patch.across(gap)) == gap
  claim map.faced_by(patch.across(gap)) is :room(back) and back == room
  claim patch.across(gap).across(gap) == patch

  facing = patch.across(gap)
  prove every step in -1..gap + 1 { facing.cell(step) == patch.cell(gap - 1 - step) }
}
