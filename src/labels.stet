// How areas, places and exposures are written.
import ./geometry { Area, Cuboid, Span }
import ./plan { Facing, Room }
import ./surface { Face }
import ./surroundings { Exposure }

// Four places show every square centimeter, so nothing is rounded.
pub fn square_meters(area: Area) -> Text {
  require area >= 0

  "{area / 10_000}.{Int(area % 10_000).zero_pad(4)}"
}

expect square_meters(1) == "0.0001"
expect square_meters(1_234_500) == "123.4500"
expect square_meters(24_000_000_000_000_000_000) == "2400000000000000.0000"

pub fn heating(room: Room) -> Str {
  if room.is_heated { "heated" } else { "unheated" }
}

// What the room at position `from` faces.
pub fn exposure(faced: Exposure, from: Size, rooms: [Room]) -> Text {
  match faced {
    :outdoors => "outdoors"
    :soil => "soil"
    :void(number) => void(number)
    :room(other) if other == from => "itself"
    :room(other) => "{heating(rooms[other])} room {rooms[other].name}"
    :junction => "junction"
  }
}

// A row of the table of all heated rooms.
pub fn heated_row(facing: Facing) -> Text {
  if facing == :rooms { "unheated rooms" } else { facing.name }
}

pub fn void(position: Size) -> Text { "void {position + 1}" }

pub fn well(position: Size) -> Text { "well {position + 1}" }

// As a plan would give it.
pub fn cuboid(box: Cuboid) -> Text { "x {range(box.x)} y {range(box.y)} z {range(box.z)}" }

// As a plan would give a window there.
pub fn face(flat: Face) -> Text {
  (u, v) = (range(flat.rect.u), range(flat.rect.v))
  match flat.side.axis {
    :x => "x {flat.plane} y {u} z {v}"
    :y => "x {u} y {flat.plane} z {v}"
    :z => "x {u} y {v} z {flat.plane}"
  }
}

fn range(span: Span) -> Text { "{span.low}..{span.high}" }
