// The notes that point out voids and wells, at the foot of a page.
import ./choice { Choice }
import ./labels
import ./plan { Room }
import ./survey { Survey, Well }

// Each void and well is either listed or counted.
pub fn render(rooms: [Room], survey: Survey, choice: Choice) -> Text {
  voids = listed_voids(rooms, survey, choice)
  wells = listed_wells(rooms, survey.wells, choice)
  notes = void_notes(rooms, survey, voids) + well_notes(rooms, survey.wells, wells)
  (other_voids, other_wells) = (survey.voids.size - voids.size, survey.wells.size - wells.size)
  if other_voids == 0 and other_wells == 0 { return notes }
  notes + "Elsewhere on the site: voids {other_voids}, wells {other_wells}.\n"
}

// The positions of the voids that a chosen room faces. The whole site also has those that none
// does.
fn listed_voids(rooms: [Room], survey: Survey, choice: Choice) -> List<Size> {
  claim is_selection(result, survey.voids.size)
  claim every void in 0..survey.voids.size {
    result.has(void) == (choice is :whole_site or is_faced(void, rooms, survey, choice))
  }

  var is_listed = List.filled(survey.voids.size, choice is :whole_site)
  for number, room in rooms {
    invariant every void in 0..survey.voids.size {
      is_listed[void] == (choice is :whole_site or is_faced(void, rooms[..number], survey, choice))
    }

    if not choice.has(room) { continue }
    for piece in survey.pieces[number] {
      if piece.exposure is :void(void) { is_listed[void] = true }
    }
  }

  positions(survey.voids.size).filter(void => is_listed[void])
}

// One of these rooms is chosen, and has a piece that faces the void.
spec fn is_faced(void: Int, rooms: [Room], survey: Survey, choice: Choice) -> Bool {
  any number, room in rooms {
    choice.has(room)
      and survey.pieces.get(number) is some(own)
      and any piece in own { piece.exposure is :void(faced) and faced == void }
  }
}

// The positions of the wells that are next to a chosen room.
fn listed_wells(rooms: [Room], wells: [Well], choice: Choice) -> List<Size> {
  require wells.all(well => well.rooms.all(room => room < rooms.size))
  claim is_selection(result, wells.size)
  claim every at, well in wells {
    result.has(at) == any room in well.rooms { choice.has(rooms[room]) }
  }

  positions(wells.size).filter(at => wells[at].rooms.any(room => choice.has(rooms[room])))
}

// No position is out of range or repeated, so those that are left out number `count - listed.size`.
spec fn is_selection(listed: [Size], count: Int) -> Bool {
  every i, at in listed {
    at < count and every j in 0..i { listed[j] < at }
  }
}

fn positions(count: Size) -> List<Size> { List.filled_by(count, at => Size(at)) }

// Says where each listed void is, and which rooms face it.
fn void_notes(rooms: [Room], survey: Survey, listed: [Size]) -> Text {
  if survey.voids.is_empty() { return "No enclosed voids.\n" }
  if listed.is_empty() { return "" }

  var names = List.filled(survey.voids.size, Set<Text>())
  for number, room in rooms {
    for piece in survey.pieces[number] {
      if piece.exposure is :void(void) { names[void].add(room.name) }
    }
  }

  var notes = "Enclosed voids, which may be forgotten shafts:\n"
  for void in listed {
    notes += "  {labels.void(void)} lies within {labels.cuboid(survey.voids[void])}"
    if not names[void].is_empty() { notes += ", next to {names[void].keys().join(", ")}" }
    notes += "\n"
  }

  notes
}

// Says where each listed well is, and which rooms are next to it.
fn well_notes(rooms: [Room], wells: [Well], listed: [Size]) -> Text {
  if listed.is_empty() { return "" }

  var notes = "Wells, open above or below, which may be forgotten shafts:\n"
  for at in listed {
    well = wells[at]
    names = well.rooms.map(room => rooms[room].name).join(", ")
    notes += "  well {at + 1} lies within {labels.cuboid(well.bounds)}, next to {names}\n"
  }

  notes
}
