// Checks that a plan could be built, and works out its rooms' shapes.
import graph
import ./geometry { Cell, Cuboid, Panel, are_separate, is_in }
import ./index { Index }
import ./partition
import ./plan { Mistake, Plan, Room }
import ./surface { Face, Side, is_surface_of }
import ./tiling

// A plan in which no two rooms overlap, each room is in one piece, and each window is on its
// room's surface.
pub type Layout {
  pub readonly plan: Plan,
  pub readonly surfaces: List<List<Face>>,  // for each room
  pub readonly parts: Index,                // of all the rooms, as partition.stet cuts them
  pub readonly owners: List<Size>,          // for each of those parts, its room
}
  claim @surfaces.size == @plan.rooms.size
  claim every number, room in @plan.rooms { is_surface_of(@surfaces[number], room.shape()) }
  claim are_parts_of(@plan.rooms, @parts.cuboids, @owners)
  claim are_apart(@plan.rooms)

  // So a search for what's in one place finds one part, however many boxes the plan has there.
  claim are_separate(@parts.cuboids)

// The parts, each with its owner, have just the cells of these rooms.
pub spec fn are_parts_of(rooms: [Room], parts: [Cuboid], owners: [Size]) -> Bool {
  owners.size == parts.size
    and (every at, owner in owners {
      owner < rooms.size and every cell: Cell {
        if parts[at].has(cell) { is_in(cell, rooms[owner].shape()) }
      }
    })
    and every number, room in rooms {
      every cell: Cell {
        if is_in(cell, room.shape()) {
          any at, owner in owners { owner == number and parts[at].has(cell) }
        }
      }
    }
}

// No cell is in two rooms.
pub spec fn are_apart(rooms: [Room]) -> Bool {
  every a, first in rooms {
    every b, second in rooms {
      every cell: Cell {
        if is_in(cell, first.shape()) and is_in(cell, second.shape()) { a == b }
      }
    }
  }
}

pub fn Layout.of(take plan: Plan) -> Layout {
  claim if succeeds { result.plan == plan }

  var surfaces = List<List<Face>>(), all_parts = List<Cuboid>(), owners = List<Size>()
  for number, room in plan.rooms {
    invariant surfaces.size == number
    invariant are_parts_of(plan.rooms[..number], all_parts, owners)

    own_parts = partition.parts_of(room.boxes.map(box => box.cuboid))
    check_joined(room, own_parts)
    faces = surface.faces(own_parts)
    check_windows(room, faces)
    surfaces.push(faces)
    all_parts.extend(own_parts.cuboids)
    owners.grow_by(own_parts.cuboids.size, number)
  }

  parts = Index(all_parts)
  if parts.first_overlap() is some(position) {
    owner = owners[position]
    fail overlap(plan.rooms[owner], plan.rooms[..owner])
  }

  Layout { plan, surfaces, parts, owners }
}

// Blames the room's first box that overlaps a box of an earlier room, and names the first of those.
fn overlap(room: Room, earlier: [Room]) -> Mistake {
  others = earlier.flat_map(other => other.boxes.map(box => (other.name, box)))
  places = Index(others.map(((_, box)) => box.cuboid))
  for box in room.boxes {
    (name, other) = others[places.meeting(box.cuboid).first() else continue]
    return Mistake {
      line: box.line,
      message: "{room.name} overlaps {name}, whose box is on line {other.line}",
    }
  }

  panic("a room's part can only overlap another room's")
}

// A gap between a room's boxes is most likely a typing slip, which would add two false walls.
fn check_joined(room: Room, parts: Index) {
  var groups = graph.UnionFind.new()
  for position, part in parts.cuboids {
    for other in joined_to(part, parts) { _ = groups.union(position, other) }
  }

  // All of a box is in one group, so any of its cells can say which.
  labels = room.boxes.map(box => groups.find(parts.meeting(box.cuboid.lowest_cell())[0]))
  for position, box in room.boxes {
    if labels[position] != labels[0] {
      fail Mistake {
        line: box.line,
        message: "this box isn't joined to the first box of {room.name}",
      }
    }
  }
}

// Parts are joined if they share some of a face. An edge isn't enough.
fn joined_to(part: Cuboid, parts: Index) -> List<Size> {
  Side.all.flat_map(side => parts.meeting(Face.of(part, side).beyond(1)))
}

fn check_windows(room: Room, faces: [Face]) {
  for window in room.windows {
    if not is_on_surface(window.panel, faces) {
      fail Mistake {
        line: window.line,
        message: "this window isn't wholly on a wall, floor or ceiling of {room.name}",
      }
    }
  }
}

fn is_on_surface(panel: Panel, faces: [Face]) -> Bool {
  in_plane = faces.filter(face => face.side.axis == panel.axis and face.plane == panel.plane)
  tiling.split(panel.rect, in_plane.map(face => face.rect)).all(tile => tile.overlay is not none)
}
