// Cuts each room's surface into pieces, by what they face and whether they are windows.
import ./geometry { Area, Cuboid }
import ./layout { Layout }
import ./surface { Face }
import ./surroundings { Exposure, Neighbor, Surroundings }
import ./tiling
import ./windows { Windows }

pub data Piece { face: Face, exposure: Exposure, is_window: Bool }

pub data Survey {
  pieces: List<List<Piece>>,  // for each room
  voids: List<Cuboid>,        // the bounds of each
}

pub spec fn area_of_pieces(pieces: [Piece]) -> Int {
  pieces.sum(piece => piece.face.rect.exact_area())
}

pub spec fn area_of_faces(faces: [Face]) -> Int { faces.sum(face => face.rect.exact_area()) }

pub fn Survey.of(layout: Layout) -> Survey {
  // Each room's pieces add up to its whole surface.
  claim result.pieces.size == layout.surfaces.size
  claim every room, faces in layout.surfaces {
    area_of_pieces(result.pieces[room]) == area_of_faces(faces)
  }

  surroundings = Surroundings.of(layout)
  glazing = Windows.of(layout.plan.rooms)
  var pieces = List<List<Piece>>()
  for room, faces in layout.surfaces {
    pieces.push(survey_room(room, faces, surroundings, glazing))
  }

  if not rooms_agree(pieces) { panic("two rooms disagree on the area between them") }
  Survey { pieces, voids: surroundings.voids }
}

// Each room is surveyed by itself, so a wall between two is measured twice, and the answers have to
// match. They do because the nearest room opposite a spot has that spot's room nearest in turn.
fn rooms_agree(pieces: [List<Piece>]) -> Bool {
  var shared = Map<(Int, Int, Bool), Area>()
  for room, own_pieces in pieces {
    for piece in own_pieces {
      :room(other) = piece.exposure else continue
      shared.get_or_insert((room, other, piece.is_window), 0) += piece.face.rect.area()
    }
  }

  shared.all(((room, other, is_window), area) => shared.get((other, room, is_window)) == area)
}

fn survey_room(
  room: Size,
  faces: [Face],
  surroundings: Surroundings,
  glazing: Windows,
) -> List<Piece> {
  claim area_of_pieces(result) == area_of_faces(faces)

  var pieces = List<Piece>()
  for face in faces {
    pieces.append(classify(room, face, surroundings.neighbors(face), glazing))
  }

  pieces
}

// Gives each part of a face to the first neighbor that's opposite it, and cuts out its windows.
fn classify(room: Size, face: Face, neighbors: [Neighbor], glazing: Windows) -> List<Piece> {
  claim area_of_pieces(result) == face.rect.exact_area()

  outlines = neighbors.map(neighbor => neighbor.cuboid.across(face.side.axis))
  var pieces = List<Piece>()
  for tile in tiling.split(face.rect, outlines) {
    var exposure = Exposure.junction, panes = glazing.listed(room, face, 0)
    if tile.cover is some(at) {
      exposure = neighbors[at].exposure

      // A window goes through its wall, so it counts whichever room lists it.
      if exposure is :room(other) { panes += glazing.listed(other, face, neighbors[at].gap) }
    }

    pieces += windows.cut_out(tile.rect, panes).map(part => {
      Piece { face: Face { ..face, rect: part.rect }, exposure, is_window: part.is_window }
    })
  }

  pieces
}
