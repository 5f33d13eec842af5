// Checks that a plan could be built, and works out its rooms' shapes.
import graph
import ./geometry { Cell, Cuboid, Panel, are_separate, is_in }
import ./index { Index }
import ./plan { Mistake, Plan, Room, RoomBox }
import ./surface { Face, Side, is_surface_of }
import ./tiling

// A plan in which no two rooms overlap, each room is in one piece, and each window is on its
// room's surface.
pub type Layout {
  pub readonly plan: Plan,
  pub readonly surfaces: List<List<Face>>,  // for each room
  pub readonly boxes: Index,                // of all the rooms
  pub readonly owners: List<Size>,          // for each of those boxes, its room
}
  claim @surfaces.size == @plan.rooms.size
  claim every number, room in @plan.rooms { is_surface_of(@surfaces[number], room.shape()) }
  claim are_boxes_of(@plan.rooms, @boxes.cuboids, @owners)
  claim are_apart(@plan.rooms)

  // So a search for what's in one place finds one box, however many the plan has there.
  claim are_separate(@boxes.cuboids)

// The boxes, each with its owner, make up just these rooms.
pub spec fn are_boxes_of(rooms: [Room], boxes: [Cuboid], owners: [Size]) -> Bool {
  owners.size == boxes.size
    and (every at, owner in owners { owner < rooms.size and rooms[owner].shape().has(boxes[at]) })
    and every number, room in rooms {
      every cuboid in room.shape() {
        any at, owner in owners { owner == number and boxes[at] == cuboid }
      }
    }
}

// No cell is in two rooms.
pub spec fn are_apart(rooms: [Room]) -> Bool {
  every a, first in rooms {
    every b, second in rooms {
      every cell: Cell {
        if is_in(cell, first.shape()) and is_in(cell, second.shape()) { a == b }
      }
    }
  }
}

pub fn Layout.of(take plan: Plan) -> Layout {
  claim if succeeds { result.plan == plan }

  var surfaces = List<List<Face>>(), all_boxes = List<RoomBox>(), owners = List<Size>()
  for number, room in plan.rooms {
    invariant surfaces.size == number
    invariant are_boxes_of(plan.rooms[..number], all_boxes.map(box => box.cuboid), owners)

    own_boxes = Index(room.boxes.map(box => box.cuboid))
    check_joined(room, own_boxes)
    faces = surface.faces(own_boxes)
    check_windows(room, faces)
    surfaces.push(faces)
    all_boxes.extend(room.boxes)
    owners.grow_by(room.boxes.size, number)
  }

  boxes = Index(all_boxes.map(box => box.cuboid))
  for position, box in all_boxes {
    owner = owners[position]
    other = boxes.meeting(box.cuboid).first_where(found => owners[found] < owner) else continue
    fail Mistake {
      line: box.line,
      message: "{plan.rooms[owner].name} overlaps {plan.rooms[owners[other]].name}, "
        + "whose box is on line {all_boxes[other].line}",
    }
  }

  Layout { plan, surfaces, boxes, owners }
}

// A gap between a room's boxes is most likely a typing slip, which would add two false walls.
fn check_joined(room: Room, boxes: Index) {
  var groups = graph.UnionFind.new()
  for position, cuboid in boxes.cuboids {
    for other in joined_to(cuboid, boxes) { _ = groups.union(position, other) }
  }

  for position, box in room.boxes {
    if groups.find(position) != groups.find(0) {
      fail Mistake {
        line: box.line,
        message: "this box isn't joined to the first box of {room.name}",
      }
    }
  }
}

// Boxes are joined if they overlap or share part of a face. An edge isn't enough.
fn joined_to(cuboid: Cuboid, boxes: Index) -> List<Size> {
  boxes.meeting(cuboid) + Side.all.flat_map(side => boxes.meeting(Face.of(cuboid, side).beyond(1)))
}

fn check_windows(room: Room, faces: [Face]) {
  for window in room.windows {
    if not is_on_surface(window.panel, faces) {
      fail Mistake {
        line: window.line,
        message: "this window isn't wholly on a wall, floor or ceiling of {room.name}",
      }
    }
  }
}

fn is_on_surface(panel: Panel, faces: [Face]) -> Bool {
  in_plane = faces.filter(face => face.side.axis == panel.axis and face.plane == panel.plane)
  tiling.split(panel.rect, in_plane.map(face => face.rect)).all(tile => tile.cover is not none)
}
