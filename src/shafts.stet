// The notes that point out voids and wells, at the foot of a page.
import ./choice { Choice }
import ./labels
import ./plan { Room }
import ./survey { Shaft, Survey }

// Each void and well is either listed or counted.
pub fn render(rooms: [Room], survey: Survey, choice: Choice) -> Text {
  (voids, wells) = (listed(survey.voids, rooms, choice), listed(survey.wells, rooms, choice))
  var notes = ""
  if survey.voids.is_empty() { notes += "No enclosed voids.\n" }
  if not voids.is_empty() { notes += "Enclosed voids, which may be forgotten shafts:\n" }
  for at in voids { notes += line_for(labels.void(at), survey.voids[at], rooms) }
  if not wells.is_empty() {
    notes += "Wells, open above or below, which may be forgotten shafts:\n"
  }

  for at in wells { notes += line_for(labels.well(at), survey.wells[at], rooms) }

  (other_voids, other_wells) = (survey.voids.size - voids.size, survey.wells.size - wells.size)
  if other_voids == 0 and other_wells == 0 { return notes }
  notes + "Elsewhere on the site: voids {other_voids}, wells {other_wells}.\n"
}

// The positions of the shafts that are next to a chosen room. The whole site has them all, even a
// void that's next to none.
fn listed(shafts: [Shaft], rooms: [Room], choice: Choice) -> List<Size> {
  require shafts.all(shaft => shaft.rooms.all(room => room < rooms.size))
  claim is_selection(result, shafts.size)
  claim every at, shaft in shafts {
    result.has(at) == (choice is :whole_site or any room in shaft.rooms { choice.has(rooms[room]) })
  }

  List
    .filled_by(shafts.size, at => Size(at))
    .filter(at => choice is :whole_site or shafts[at].rooms.any(room => choice.has(rooms[room])))
}

// No position is out of range or repeated, so those that are left out number
// `count - positions.size`.
spec fn is_selection(positions: [Size], count: Int) -> Bool {
  every i, at in positions {
    at < count and every j in 0..i { positions[j] < at }
  }
}

// Says where the shaft is, and which rooms are next to it.
fn line_for(label: Str, shaft: Shaft, rooms: [Room]) -> Text {
  names = shaft.rooms.map(room => rooms[room].name)
  next_to = if names.is_empty() { "" } else { ", next to {names.join(", ")}" }
  "  {label} lies within {labels.cuboid(shaft.bounds)}{next_to}\n"
}
