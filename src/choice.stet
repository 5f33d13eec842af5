// Which rooms the output is about. The whole plan is checked and surveyed, whatever is chosen.
import ./plan { Room }

pub type Choice = whole_site | only(prefix: Text)

// Why a choice is refused.
pub data BadChoice { message: Text }

pub fn Choice.has(self, room: Room) -> Bool {
  // Every other claim about a choice rests on this one.
  claim result == match self {
    :whole_site => true
    :only(prefix) =>
      prefix.size <= room.name.size and room.name.bytes[..prefix.size] == prefix.bytes
  }

  match self {
    :whole_site => true
    :only(prefix) => room.name.starts_with(prefix)
  }
}

// These are the rooms that count in the totals, and that --heat reports on.
pub fn Choice.has_heated(self, room: Room) -> Bool { room.is_heated and @has(room) }

pub fn Choice.check(self, rooms: [Room]) {
  claim fails
    == (self is :only(prefix) and (prefix.is_empty() or every room in rooms { not @has(room) }))

  :only(prefix) = self else return
  if prefix.is_empty() {
    fail BadChoice { message: "--only needs the beginning of a room's name, and '' is empty" }
  }

  if not rooms.any(room => @has(room)) {
    fail BadChoice { message: "no room's name begins with '{prefix}'" }
  }
}
