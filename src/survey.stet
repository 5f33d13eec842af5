// Cuts each room's surface into pieces, by what they face and whether they are windows.
part proofs/survey

import parallel
import ./geometry { Area, Cell, Cuboid, Rect, hull, is_in }
import ./index { Index }
import ./layout { Layout }
import ./plan { Room }
import ./space { Course }
import ./surface { Face, Patch }
import ./surroundings { Exposure, Surroundings }
import ./tiling
import ./windows { Windows, is_glazed }

// `gap` is how far it is to what the piece faces, or none at a junction.
pub data Piece { face: Face, exposure: Exposure, gap: Int?, is_window: Bool }

// A void or a well. `rooms` are the positions of those next to it, in rising order.
pub data Shaft { bounds: Cuboid, rooms: List<Size> }

pub data Survey {
  pieces: List<List<Piece>>,  // for each room
  voids: List<Shaft>,         // even those that no room faces
  wells: List<Shaft>,         // those that are next to a room
}

pub spec fn area_of_pieces(pieces: [Piece]) -> Int {
  pieces.sum(piece => piece.face.rect.exact_area())
}

pub spec fn area_of_faces(faces: [Face]) -> Int { faces.sum(face => face.rect.exact_area()) }

// How many of the pieces have this patch.
pub spec fn depth(pieces: [Piece], patch: Patch) -> Int {
  pieces.count(piece => piece.face.has(patch))
}

// A patch is window if its room lists one there, or if the room opposite lists one on its own side.
pub spec fn is_window_at(patch: Patch, room: Int, rooms: [Room], map: Surroundings) -> Bool {
  is_glazed(rooms, room, patch)
    or map.faced_by(patch) is :room(other)
      and map.gap(patch) is some(gap)
      and is_glazed(rooms, other, patch.across(gap))
}

// What the piece says is true of every square centimeter of it.
pub spec fn Piece.is_right(self, room: Int, rooms: [Room], map: Surroundings) -> Bool {
  every patch: Patch {
    if @face.has(patch) {
      @exposure == map.faced_by(patch)
        and @gap == map.gap(patch)
        and @is_window == is_window_at(patch, room, rooms, map)
    }
  }
}

// The pieces have each patch of the room's surface once, and nothing else, and describe it rightly.
pub spec fn is_survey_of(pieces: [Piece], room: Int, rooms: [Room], map: Surroundings) -> Bool {
  0 <= room < rooms.size
    and (every patch: Patch {
      depth(pieces, patch) == Int(patch.bounds(rooms[room].shape()))
    })
    and every piece in pieces { piece.is_right(room, rooms, map) }
}

// Wherever a room faces another, that one faces it back from straight opposite, and both or neither
// call it a window. The two patches are each other's partners, so the areas are equal.
pub spec fn is_mutual(pieces: [List<Piece>], map: Surroundings) -> Bool {
  every room, own in pieces {
    every piece in own {
      every patch: Patch {
        if piece.face.has(patch) { is_faced_back(piece, patch, room, pieces, map) }
      }
    }
  }
}

spec fn is_faced_back(
  piece: Piece,
  patch: Patch,
  room: Int,
  pieces: [List<Piece>],
  map: Surroundings,
) -> Bool {
  :room(other) = piece.exposure else return true
  gap = map.gap(patch) else return false
  other < pieces.size and map.gap(patch.across(gap)) == gap and any partner in pieces[other] {
    partner.face.has(patch.across(gap))
      and partner.exposure is :room(back)
      and back == room
      and partner.is_window == piece.is_window
  }
}

// There's a void for each of the bounds, and it names just the rooms that have a piece facing it.
pub spec fn are_voids_of(voids: [Shaft], bounds: [Cuboid], pieces: [List<Piece>]) -> Bool {
  voids.size == bounds.size and every number, void in voids {
    void.bounds == bounds[number] and every room: Size {
      void.rooms.has(room) == (room < pieces.size and faces_void(pieces[room], number))
    }
  }
}

spec fn faces_void(pieces: [Piece], number: Int) -> Bool {
  any piece in pieces { piece.exposure is :void(faced) and faced == number }
}

// A patch that looks into a sealed void says so, and that void is listed.
pub spec fn Piece.shows_voids(self, voids: [Shaft], map: Surroundings) -> Bool {
  every patch: Patch {
    if @face.has(patch) and map.gap(patch) is some(gap) and map.course.is_in_void(patch.cell(gap)) {
      @exposure is :void(number)
        and number < voids.size
        and voids[number].bounds.has(patch.cell(gap))
    }
  }
}

// A patch is only outdoors if it looks at air that can be reached from the sky, and not from a
// void.
pub spec fn Piece.is_open_to_sky(self, map: Surroundings) -> Bool {
  every patch: Patch {
    if @face.has(patch) {
      map.gap(patch) is some(gap)
        and map.course.is_in_open(patch.cell(gap))
        and not map.course.is_in_void(patch.cell(gap))
    }
  }
}

// The piece faces outdoors or soil, and this is a cell that it looks at.
pub spec fn Piece.sees(self, cell: Cell) -> Bool {
  @exposure is :outdoors | :soil and @gap is some(gap) and @face.looks_at(cell, gap)
}

pub spec fn sees(pieces: [List<Piece>], room: Int, cell: Cell) -> Bool {
  0 <= room < pieces.size and pieces[room].any(piece => piece.sees(cell))
}

// One of the wells has the cell within its bounds, and names the room.
pub spec fn is_listed(wells: [Shaft], room: Int, cell: Cell) -> Bool {
  any well in wells {
    well.bounds.has(cell) and well.rooms.any(named => named == room)
  }
}

// A patch that looks into a shaft which is walled in all around has it pointed out.
pub spec fn Survey.points_out_shafts(self, map: Surroundings, unbuilt: Course) -> Bool {
  every room, own in @pieces {
    every piece in own {
      every patch: Patch {
        if piece.face.has(patch)
            and map.gap(patch) is some(gap)
            and unbuilt.is_in_well(patch.cell(gap)) {
          piece.exposure is :void(number)
              and number < @voids.size
              and @voids[number].bounds.has(patch.cell(gap))
            or is_listed(@wells, room, patch.cell(gap))
        }
      }
    }
  }
}

// Each well names a room, and only rooms that face outdoors or soil in a shaft within its bounds.
pub spec fn Survey.invents_no_well(self, unbuilt: Course) -> Bool {
  every well in @wells {
    not well.rooms.is_empty() and every room in well.rooms {
      any cell: Cell {
        sees(@pieces, room, cell) and well.bounds.has(cell) and unbuilt.is_in_well(cell)
      }
    }
  }
}

pub fn Survey.of(layout: Layout) -> Survey {
  // Each room's pieces add up to its whole surface.
  claim result.pieces.size == layout.surfaces.size
  claim every room, faces in layout.surfaces {
    area_of_pieces(result.pieces[room]) == area_of_faces(faces)
  }

  // They have just that surface, and each is right about what it faces and about being a window.
  claim every room, pieces in result.pieces {
    is_survey_of(pieces, room, layout.plan.rooms, Surroundings.of(layout))
  }

  // Two rooms agree on what lies between them.
  claim is_mutual(result.pieces, Surroundings.of(layout))

  // A sealed void is never counted as outdoors, and is always pointed out.
  claim are_voids_of(result.voids, Surroundings.of(layout).voids, result.pieces)
  claim every pieces in result.pieces {
    every piece in pieces {
      piece.shows_voids(result.voids, Surroundings.of(layout))
        and if piece.exposure is :outdoors { piece.is_open_to_sky(Surroundings.of(layout)) }
    }
  }

  // So is a shaft that's open above or below, if a room faces it.
  claim result.points_out_shafts(Surroundings.of(layout), Surroundings.of(layout).unbuilt(layout))
  claim result.invents_no_well(Surroundings.of(layout).unbuilt(layout))

  surroundings = Surroundings.of(layout)
  glazing = Windows.of(layout.plan.rooms)
  pieces = parallel.filled_by(layout.surfaces.size, room => {
    survey_room(room, layout.surfaces[room], surroundings, glazing)
  })

  proof surveys_are_mutual(pieces, layout.plan.rooms, surroundings)
  if not rooms_agree(pieces) { panic("two rooms disagree on the area between them") }
  voids = voids_with_rooms(surroundings.voids, pieces)
  wells = faced_wells(surroundings.wells, pieces)
  proof shafts_are_pointed_out(Survey { pieces, voids, wells }, layout, surroundings)
  Survey { pieces, voids, wells }
}

// Covers never change which room a patch faces, or whether it's a window. Nor does the ground. The
// surface itself comes from the room's boxes alone, as `is_survey_of` says.
pub proof fn covers_change_no_shared_area(bare: Layout, covered: Layout, room: Size, patch: Patch) {
  spec rooms = bare.plan.rooms

  require covered.plan.rooms == rooms, covered.plan.thickness == bare.plan.thickness
  require room < rooms.size, patch.bounds(rooms[room].shape())

  claim if Surroundings.of(bare) returns before and Surroundings.of(covered) returns after {
    before.room_faced_by(patch) == after.room_faced_by(patch)
      and is_window_at(patch, room, rooms, before) == is_window_at(patch, room, rooms, after)
  }

  if Surroundings.of(bare) returns before and Surroundings.of(covered) returns after {
    faces_same_room(patch, room, before, after, covered)
    faces_same_room(patch, room, after, before, bare)
  }
}

fn voids_with_rooms(bounds: [Cuboid], pieces: [List<Piece>]) -> List<Shaft> {
  claim are_voids_of(result, bounds, pieces)

  var voids = bounds.map(cuboid => Shaft { bounds: cuboid, rooms: [] })
  for room, own in pieces {
    for done, piece in own {
      invariant are_voids_of(voids, bounds, pieces[..room] + [own[..done]])

      :void(number) = piece.exposure else continue
      if voids[number].rooms.last() != room { voids[number].rooms.push(room) }
    }
  }

  voids
}

// The wells inside which some room faces outdoors or soil.
fn faced_wells(wells: [List<Cuboid>], pieces: [List<Piece>]) -> List<Shaft> {
  claim every room in 0..pieces.size {
    every cell: Cell {
      if sees(pieces, room, cell) and wells.any(well => is_in(cell, well)) {
        is_listed(result, room, cell)
      }
    }
  }

  claim every listed in result {
    not listed.rooms.is_empty() and every room in listed.rooms {
      any cell: Cell {
        sees(pieces, room, cell)
          and listed.bounds.has(cell)
          and wells.any(well => is_in(cell, well))
      }
    }
  }

  seen = sights(pieces)
  layers = Index(seen.map(sight => sight.layer))
  var faced = List<Shaft>()
  for done, well in wells {
    invariant every room in 0..pieces.size {
      every cell: Cell {
        if sees(pieces, room, cell) and wells[..done].any(other => is_in(cell, other)) {
          is_listed(faced, room, cell)
        }
      }
    }

    rooms = rooms_facing(well, seen, layers)
    if not rooms.is_empty() { faced.push(Shaft { bounds: hull(well), rooms }) }
  }

  faced
}

// The layer of outdoor air or soil that a piece of this room looks at.
data Sight { room: Size, layer: Cuboid }

spec fn is_sighted(seen: [Sight], room: Int, cell: Cell) -> Bool {
  any sight in seen { sight.room == room and sight.layer.has(cell) }
}

fn sights(pieces: [List<Piece>]) -> List<Sight> {
  claim every room: Int {
    every cell: Cell { is_sighted(result, room, cell) == sees(pieces, room, cell) }
  }

  var seen = List<Sight>()
  for room, own in pieces { seen += open_layers(own).map(layer => Sight { room, layer }) }

  seen
}

fn open_layers(pieces: [Piece]) -> List<Cuboid> {
  claim every cell: Cell { is_in(cell, result) == pieces.any(piece => piece.sees(cell)) }

  pieces.filter_map(piece => {
    if piece.exposure is :outdoors | :soil { piece.face.layer(try piece.gap) } else { none }
  })
}

// `layers` has the layer of each sight.
fn rooms_facing(well: [Cuboid], seen: [Sight], layers: Index) -> List<Size> {
  proved require layers.cuboids == seen.map(sight => sight.layer)
  claim every room: Size {
    every cell: Cell {
      if is_sighted(seen, room, cell) and is_in(cell, well) { result.has(room) }
    }
  }

  claim every room in result {
    any cell: Cell { is_sighted(seen, room, cell) and is_in(cell, well) }
  }

  found = well.flat_map(part => layers.meeting(part))
  prove every part in well {
    every sight in seen {
      if sight.layer.meets(part) {
        part.has(shared_cell(part, sight.layer)) and sight.layer.has(shared_cell(part, sight.layer))
      }
    }
  }

  Set.of(found.map(at => seen[at].room)).keys().sorted()
}

// Each room is surveyed by itself, so a wall between two is measured twice, and the answers have to
// match. `is_mutual` is proved patch by patch, and this checks the totals that follow from it.
fn rooms_agree(pieces: [List<Piece>]) -> Bool {
  var shared = Map<(Int, Int, Bool), Area>()
  for room, own_pieces in pieces {
    for piece in own_pieces {
      :room(other) = piece.exposure else continue
      shared.get_or_insert((room, other, piece.is_window), 0) += piece.face.rect.area()
    }
  }

  shared.all(((room, other, is_window), area) => shared.get((other, room, is_window)) == area)
}

fn survey_room(
  room: Size,
  faces: [Face],
  surroundings: Surroundings,
  glazing: Windows,
) -> List<Piece> {
  claim area_of_pieces(result) == area_of_faces(faces)
  claim every patch: Patch { depth(result, patch) == faces.count(face => face.has(patch)) }
  claim every piece in result { piece.is_right(room, glazing.rooms, surroundings) }

  var pieces = List<Piece>()
  for face in faces { pieces.append(classify(room, face, surroundings, glazing)) }

  pieces
}

// Gives each part of a face to the first neighbor that's opposite it, and cuts out its windows.
fn classify(room: Size, face: Face, surroundings: Surroundings, glazing: Windows) -> List<Piece> {
  claim area_of_pieces(result) == face.rect.exact_area()
  claim every patch: Patch { depth(result, patch) == Int(face.has(patch)) }
  claim every piece in result { piece.is_right(room, glazing.rooms, surroundings) }

  neighbors = surroundings.neighbors(face)
  outlines = neighbors.map(neighbor => neighbor.cuboid.outline(face.side.axis))
  var pieces = List<Piece>()
  tiles = tiling.split(face.rect, outlines)
  for done, tile in tiles {
    invariant every patch: Patch {
      depth(pieces, patch)
        == if patch.side == face.side and patch.plane == face.plane {
          tiles[..done].count(other => other.rect.has(patch.spot))
        } else {
          0
        }
    }

    var exposure = Exposure.junction, panes = glazing.listed(room, face, 0)
    if tile.overlay is some(at) {
      exposure = neighbors[at].exposure

      // A window goes through its wall, so it counts whichever room lists it.
      if exposure is :room(other) { panes += glazing.listed(other, face, neighbors[at].gap) }
    }

    gap = tile.overlay.map(at => neighbors[at].gap)
    spec part = Face { ..face, rect: tile.rect }

    prove every patch: Patch {
      if part.has(patch) {
        neighbors.find_where(neighbor => neighbor.is_opposite(patch)) == tile.overlay
      }
    }

    prove every patch: Patch {
      if part.has(patch) {
        surroundings.faced_by(patch) == exposure and surroundings.gap(patch) == gap
      }
    }

    prove every patch: Patch {
      if part.has(patch) {
        panes.any(pane => pane.has(patch.spot))
          == is_window_at(patch, room, glazing.rooms, surroundings)
      }
    }

    pieces += glazed(Face { ..face, rect: tile.rect }, exposure, gap, panes)
  }

  pieces
}

// Cuts a face that has one exposure into its windows and the rest.
fn glazed(face: Face, exposure: Exposure, gap: Int?, panes: [Rect]) -> List<Piece> {
  claim area_of_pieces(result) == face.rect.exact_area()
  claim every patch: Patch { depth(result, patch) == Int(face.has(patch)) }
  claim every piece in result {
    piece.exposure == exposure and piece.gap == gap and every patch: Patch {
      if piece.face.has(patch) {
        face.has(patch) and piece.is_window == panes.any(pane => pane.has(patch.spot))
      }
    }
  }

  windows.cut_out(face.rect, panes).map(part => {
    Piece { face: Face { ..face, rect: part.rect }, exposure, gap, is_window: part.is_window }
  })
}
