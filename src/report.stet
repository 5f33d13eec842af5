// The report for people: areas by room and exposure, the heated rooms' totals, voids and wells.
import unicode
import ./choice { Choice }
import ./labels
import ./plan { Room }
import ./surroundings { Exposure }
import ./survey { Piece, Survey, Well }
import ./totals { Areas }

pub fn render(rooms: [Room], survey: Survey, choice: Choice) -> Text {
  var rows = List<List<Text>>()
  for number, room in rooms {
    if not choice.has(room) { continue }
    pieces = survey.pieces[number]
    rows += heading("{room.name} ({labels.heating(room)})")
    for row in totals.by_exposure(pieces) {
      rows.push(cells(labels.exposure(row.exposure, number, rooms), row.areas))
    }

    rows.push(cells("whole surface", Areas.of(pieces)))
  }

  rows += heading("All heated rooms")
  for loss in Loss.all {
    rows.push(cells(loss.label, heat_loss(loss, rooms, survey, choice)))
  }

  title = "Areas in square meters. Walls, floor and ceiling are net of windows."
  page(title, rows, rooms, survey, choice)
}

// The title, the rows in columns, any note on them, and then the voids and wells.
pub fn page(
  title: Str,
  rows: [List<Text>],
  rooms: [Room],
  survey: Survey,
  choice: Choice,
  note: Str = "",
) -> Text {
  "{title}\n"
    + choice_note(rooms, choice)
    + unicode.format_table(rows, [:left, :right, :right, :right, :right, :right])
    + "\n"
    + note
    + shaft_notes(rooms, survey, choice)
}

fn choice_note(rooms: [Room], choice: Choice) -> Text {
  :only(prefix) = choice else return ""
  "Only rooms that begin with '{prefix}': {rooms.count(room => choice.has(room))} of {rooms.size}.\n"
}

// What a heated room can lose heat to.
pub table Loss   | label: Str {
  outdoors       | "outdoors"
  soil           | "soil"
  voids          | "voids"
  unheated_rooms | "unheated rooms"
}

pub fn loss_to(exposure: Exposure, rooms: [Room]) -> Loss? {
  match exposure {
    :outdoors => :outdoors
    :soil => :soil
    :void(_) => :voids
    :room(other) => if rooms[other].is_heated { none } else { :unheated_rooms }
    :junction => none
  }
}

// The pieces of the first `count` rooms that belong in this row of the heated rooms' totals.
spec fn losing(loss: Loss, rooms: [Room], survey: Survey, choice: Choice, count: Int) -> [Piece] {
  range_list(0, count).flat_map(number => {
    if rooms.get(number) is some(room)
        and room.is_heated
        and choice.has(room)
        and survey.pieces.get(number) is some(own) {
      own.filter(piece => is_loss(loss, piece.exposure, rooms))
    } else {
      []
    }
  })
}

spec fn is_loss(loss: Loss, exposure: Exposure, rooms: [Room]) -> Bool {
  match loss {
    :outdoors => exposure is :outdoors
    :soil => exposure is :soil
    :voids => exposure is :void(_)
    :unheated_rooms =>
      exposure is :room(other) and rooms.get(other) is some(room) and not room.is_heated
  }
}

fn heat_loss(loss: Loss, rooms: [Room], survey: Survey, choice: Choice) -> Areas {
  claim result.tallies(losing(loss, rooms, survey, choice, rooms.size))

  var pieces = List<Piece>()
  for number, room in rooms {
    invariant pieces == losing(loss, rooms, survey, choice, number)

    if not room.is_heated or not choice.has(room) { continue }
    pieces += survey.pieces[number].filter(piece => loss_to(piece.exposure, rooms) == loss)
  }

  Areas.of(pieces)
}

// Each void and well is either listed or counted.
fn shaft_notes(rooms: [Room], survey: Survey, choice: Choice) -> Text {
  voids = listed_voids(rooms, survey, choice)
  wells = listed_wells(rooms, survey.wells, choice)
  notes = void_notes(rooms, survey, voids) + well_notes(rooms, survey.wells, wells)
  (other_voids, other_wells) = (survey.voids.size - voids.size, survey.wells.size - wells.size)
  if other_voids == 0 and other_wells == 0 { return notes }
  notes + "Elsewhere on the site: voids {other_voids}, wells {other_wells}.\n"
}

// The positions of the voids that a chosen room faces. The whole site also has those that none
// does.
fn listed_voids(rooms: [Room], survey: Survey, choice: Choice) -> List<Size> {
  claim is_selection(result, survey.voids.size)
  claim every void in 0..survey.voids.size {
    result.has(void) == (choice is :whole_site or is_faced(void, rooms, survey, choice))
  }

  var is_listed = List.filled(survey.voids.size, choice is :whole_site)
  for number, room in rooms {
    invariant every void in 0..survey.voids.size {
      is_listed[void] == (choice is :whole_site or is_faced(void, rooms[..number], survey, choice))
    }

    if not choice.has(room) { continue }
    for piece in survey.pieces[number] {
      if piece.exposure is :void(void) { is_listed[void] = true }
    }
  }

  positions(survey.voids.size).filter(void => is_listed[void])
}

// One of these rooms is chosen, and has a piece that faces the void.
spec fn is_faced(void: Int, rooms: [Room], survey: Survey, choice: Choice) -> Bool {
  any number, room in rooms {
    choice.has(room)
      and survey.pieces.get(number) is some(own)
      and any piece in own { piece.exposure is :void(faced) and faced == void }
  }
}

// The positions of the wells that are next to a chosen room.
fn listed_wells(rooms: [Room], wells: [Well], choice: Choice) -> List<Size> {
  require wells.all(well => well.rooms.all(room => room < rooms.size))
  claim is_selection(result, wells.size)
  claim every at, well in wells {
    result.has(at) == any room in well.rooms { choice.has(rooms[room]) }
  }

  positions(wells.size).filter(at => wells[at].rooms.any(room => choice.has(rooms[room])))
}

// No position is out of range or repeated, so those that are left out number `count - listed.size`.
spec fn is_selection(listed: [Size], count: Int) -> Bool {
  every i, at in listed {
    at < count and every j in 0..i { listed[j] < at }
  }
}

fn positions(count: Size) -> List<Size> { List.filled_by(count, at => Size(at)) }

// Says where each listed void is, and which rooms face it.
fn void_notes(rooms: [Room], survey: Survey, listed: [Size]) -> Text {
  if survey.voids.is_empty() { return "No enclosed voids.\n" }
  if listed.is_empty() { return "" }

  var names = List.filled(survey.voids.size, Set<Text>())
  for number, room in rooms {
    for piece in survey.pieces[number] {
      if piece.exposure is :void(void) { names[void].add(room.name) }
    }
  }

  var notes = "Enclosed voids, which may be forgotten shafts:\n"
  for void in listed {
    notes += "  {labels.void(void)} lies within {labels.cuboid(survey.voids[void])}"
    if not names[void].is_empty() { notes += ", next to {names[void].keys().join(", ")}" }
    notes += "\n"
  }

  notes
}

// Says where each listed well is, and which rooms are next to it.
fn well_notes(rooms: [Room], wells: [Well], listed: [Size]) -> Text {
  if listed.is_empty() { return "" }

  var notes = "Wells, open above or below, which may be forgotten shafts:\n"
  for at in listed {
    well = wells[at]
    names = well.rooms.map(room => rooms[room].name).join(", ")
    notes += "  well {at + 1} lies within {labels.cuboid(well.bounds)}, next to {names}\n"
  }

  notes
}

// A blank row, and then the names of the columns.
pub fn heading(title: Text) -> List<List<Text>> {
  [[], [title, "walls", "floor", "ceiling", "windows", "total"]]
}

fn cells(label: Str, areas: Areas) -> List<Text> {
  columns = [areas.walls, areas.floor, areas.ceiling, areas.windows, areas.total()]
  ["  {label}"] + columns.map(area => if area == 0 { "-" } else { labels.square_meters(area) })
}
