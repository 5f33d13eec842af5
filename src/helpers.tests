import ./geometry { Cuboid, Span }

type Start = Int where 0 <= it <= 5
type Length = Int where 1 <= it <= 4

// A generated cuboid, which is small enough that two of them often touch or overlap.
pub data SmallCuboid { x: (Start, Length), y: (Start, Length), z: (Start, Length) }

pub fn SmallCuboid.cuboid(self) -> Cuboid {
  Cuboid { x: span_of(@x), y: span_of(@y), z: span_of(@z) }
}

fn span_of(extent: (Start, Length)) -> Span { Span { low: extent.0, high: extent.0 + extent.1 } }
