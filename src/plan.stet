// A site as its plan describes it. All lengths are in centimeters.
import ./geometry { Cuboid, Panel, Rect }

// 10,000 km, which leaves room for map coordinates and keeps all arithmetic far from overflow.
pub const max_length = 1_000_000_000

pub type Thickness = Int where 0 <= it <= max_length

// In tenths of a degree Celsius.
pub type Temperature = Int where -990 <= it <= 990

// In thousandths of a watt, for each square meter and degree.
pub type UValue = Int where 1 <= it <= 20_000

// For a square meter.
pub type Price = Int where 1 <= it <= 1_000_000

pub data Plan {
  thickness: Thickness,     // of the thickest wall, floor or ceiling
  ground: Int,              // the ground's level wherever there's no terrace
  terraces: List<Terrace>,  // where they overlap, the last one wins
  covers: List<Panel>,      // roofs, base slabs, plinths and outer walls
  rooms: List<Room>,
  temperatures: Map<Environment, Temperature> = Map(),
  u_lines: List<ULine> = [],
  upgrades: List<Upgrade> = [],
} where thickness > 0 or covers.is_empty()

// A part of the site, seen from above, with a ground level of its own.
pub data Terrace { rect: Rect, level: Int }

// A room is the union of its boxes, which may overlap each other.
pub data Room {
  name: Text,
  is_heated: Bool,
  line: Int,
  boxes: List<RoomBox> = [],
  windows: List<Window> = [],
  temperature: Temperature? = none,  // in place of the one for all heated or unheated rooms
}

pub spec fn Room.shape(self) -> [Cuboid] { @boxes.map(box => box.cuboid) }

pub data RoomBox { cuboid: Cuboid, line: Int }
pub data Window { panel: Panel, line: Int }

// What the whole site can have a temperature for.
pub type Environment = heated | unheated | outdoors | soil | voids

pub type Column = walls | floor | ceiling | windows
pub type Facing = outdoors | soil | voids | rooms

// The surface that a `u` line or an upgrade is about.
pub data Target { column: Column, facing: Facing, box: Cuboid? = none }

pub data ULine { target: Target, u: UValue }
pub data Upgrade { name: Text, target: Target, u: UValue, price: Price }

// Why a plan is refused. There's no line if the fault is that one is missing.
pub data Mistake { line: Int?, message: Text }
