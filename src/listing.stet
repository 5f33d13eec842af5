// Lists every piece, with its place, as CSV for a spreadsheet.
import csv
import ./choice { Choice }
import ./geometry { Axis }
import ./labels
import ./merging
import ./plan { Room }
import ./surface { Face }
import ./surroundings { Exposure }
import ./survey { Piece, Survey }

const columns: List<Text> = [
  "room", "heating", "side", "faces", "kind",
  "x_from", "x_to", "y_from", "y_to", "z_from", "z_to", "square_meters",
]

pub fn render(rooms: [Room], survey: Survey, choice: Choice) -> Text {
  var writer = csv.Writer.for_people(',', [:words], line_ending: :lf)
  writer.write_row(columns)
  for number, room in rooms {
    if not choice.has(room) { continue }
    for piece in tidied(survey.pieces[number]) {
      description: List<Text> = [
        room.name,
        labels.heating(room),
        piece.face.side.name,
        labels.exposure(piece.exposure, number, rooms),
        if piece.is_window { "window" } else { "opaque" },
      ]
      writer.write_row(
        description + place(piece.face) + [labels.square_meters(piece.face.rect.area())]
      )
    }
  }

  // Excel needs a byte-order mark to read anything but ASCII.
  text = writer.take_text()
  if text.is_ascii() { text } else { "\u{feff}" + text }
}

// What the CSV says of a piece. It leaves out the gap, so pieces that differ only in that can join.
data ListedPiece { face: Face, exposure: Exposure, is_window: Bool }

// Joins pieces that are alike, and sorts them by side and place.
fn tidied(pieces: [Piece]) -> List<ListedPiece> {
  groups =
    pieces.group_by(piece => (piece.face.side, piece.face.plane, piece.exposure, piece.is_window))
  var joined = List<ListedPiece>()
  for (side, plane, exposure, is_window), alike in groups {
    for rect in merging.merged(alike.map(piece => piece.face.rect)) {
      joined.push(ListedPiece { face: Face { side, plane, rect }, exposure, is_window })
    }
  }

  joined.sorted_by(piece => {
    face = piece.face
    (Int(face.side), face.plane, face.rect.v.low, face.rect.u.low)
  })
}

// Where the face begins and ends on each axis.
fn place(face: Face) -> List<Text> {
  slab = face.beyond(1)
  Axis.all.flat_map(axis => {
    span = slab.along(axis)
    ends = if axis == face.side.axis { [face.plane, face.plane] } else { [span.low, span.high] }
    ends.map(end => "{end}")
  })
}
