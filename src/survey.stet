// Cuts each room's surface into pieces, by what they face.
import ./geometry { Cuboid }
import ./layout { Layout }
import ./surface { Face }
import ./surroundings { Exposure, Neighbor, Surroundings }
import ./tiling

pub data Piece { face: Face, exposure: Exposure }

pub data Survey {
  pieces: List<List<Piece>>,  // for each room
  voids: List<Cuboid>,        // the bounds of each
}

pub spec fn area_of_pieces(pieces: [Piece]) -> Int {
  pieces.sum(piece => piece.face.rect.exact_area())
}

pub spec fn area_of_faces(faces: [Face]) -> Int { faces.sum(face => face.rect.exact_area()) }

pub fn Survey.of(layout: Layout) -> Survey {
  // Each room's pieces add up to its whole surface.
  claim result.pieces.size == layout.surfaces.size
  claim every room, faces in layout.surfaces {
    area_of_pieces(result.pieces[room]) == area_of_faces(faces)
  }

  surroundings = Surroundings.of(layout)
  var pieces = List<List<Piece>>()
  for faces in layout.surfaces { pieces.push(survey_room(faces, surroundings)) }
  Survey { pieces, voids: surroundings.voids }
}

fn survey_room(faces: [Face], surroundings: Surroundings) -> List<Piece> {
  claim area_of_pieces(result) == area_of_faces(faces)

  var pieces = List<Piece>()
  for face in faces { pieces.append(classify(face, surroundings.neighbors(face))) }
  pieces
}

// Gives each part of a face to the first neighbor that's opposite it.
fn classify(face: Face, neighbors: [Neighbor]) -> List<Piece> {
  claim area_of_pieces(result) == face.rect.exact_area()

  outlines = neighbors.map(neighbor => neighbor.cuboid.across(face.side.axis))
  tiling.split(face.rect, outlines).map(tile => Piece {
    face: Face { ..face, rect: tile.rect },
    exposure: if tile.cover is some(at) { neighbors[at].exposure } else { :junction },
  })
}
