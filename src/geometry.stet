// Shapes with whole-centimeter corners and edges along the axes.
//
// A shape is a set of 1 cm cells, each named by its lowest corner. So the span 0..3 has the cells
// 0, 1 and 2, and shapes that only touch don't overlap.

// In square centimeters. A single rectangle fits in an Int, but a total might not.
pub type Area = i128

pub data Span { low: Int, high: Int } where low < high

// None if there are no cells from `low` up to `high`.
pub fn Span.between(low: Int, high: Int) -> Span? {
  if low < high { Span { low, high } } else { none }
}

pub fn Span.has(self, cell: Int) -> Bool { @low <= cell < @high }

pub fn Span.contains(self, other: Span) -> Bool { @low <= other.low and other.high <= @high }

pub fn Span.meets(self, other: Span) -> Bool { @low < other.high and other.low < @high }

pub fn Span.overlap(self, other: Span) -> Span? {
  Span.between(max(@low, other.low), min(@high, other.high))
}

pub fn Span.grown(self, down: Size, up: Size) -> Span {
  Span { low: @low - down, high: @high + up }
}

fn Span.lowest_cell(self) -> Span { Span { low: @low, high: @low + 1 } }

pub fn Span.hull(self, other: Span) -> Span {
  Span { low: min(@low, other.low), high: max(@high, other.high) }
}

// One square centimeter of a plane.
pub data Spot { u: Int, v: Int }

pub data Rect { u: Span, v: Span }

pub spec fn Rect.exact_area(self) -> Int { (@u.high - @u.low) * (@v.high - @v.low) }

pub fn Rect.area(self) -> Area {
  claim result == @exact_area()

  i128(@u.high - @u.low) * i128(@v.high - @v.low)
}

pub fn Rect.has(self, spot: Spot) -> Bool { @u.has(spot.u) and @v.has(spot.v) }

pub fn Rect.contains(self, other: Rect) -> Bool { @u.contains(other.u) and @v.contains(other.v) }

pub fn Rect.meets(self, other: Rect) -> Bool { @u.meets(other.u) and @v.meets(other.v) }

pub fn Rect.overlap(self, other: Rect) -> Rect? {
  Rect { u: try @u.overlap(other.u), v: try @v.overlap(other.v) }
}

// How many of the cells from `low` up to `high` the span has.
pub spec fn shared_length(low: Int, high: Int, span: Span) -> Int {
  max(min(high, span.high) - max(low, span.low), 0)
}

pub spec fn shared_area(a: Rect, b: Rect) -> Int {
  claim result >= 0

  shared_length(a.u.low, a.u.high, b.u) * shared_length(a.v.low, a.v.high, b.v)
}

pub proof fn overlap_is_shared(a: Rect, b: Rect) {
  claim shared_area(a, b) == if a.overlap(b) is some(both) { both.exact_area() } else { 0 }
}

// x runs east, y north and z up.
pub type Axis = x | y | z

// One cubic centimeter.
pub spec data Cell { x: Int, y: Int, z: Int }

// The cell's place on the axis, and then on the other two.
pub spec fn Cell.seen_along(self, axis: Axis) -> (Int, Int, Int) {
  match axis {
    :x => (@x, @y, @z)
    :y => (@y, @x, @z)
    :z => (@z, @x, @y)
  }
}

pub data Cuboid { x: Span, y: Span, z: Span }

pub fn Cuboid.along(self, axis: Axis) -> Span {
  match axis {
    :x => @x
    :y => @y
    :z => @z
  }
}

// The cuboid's outline, as seen along the axis.
pub fn Cuboid.outline(self, axis: Axis) -> Rect {
  match axis {
    :x => Rect { u: @y, v: @z }
    :y => Rect { u: @x, v: @z }
    :z => Rect { u: @x, v: @y }
  }
}

// The cuboid that has this outline, and this span along the axis.
pub fn Rect.extruded(self, axis: Axis, span: Span) -> Cuboid {
  claim result.outline(axis) == self and result.along(axis) == span

  match axis {
    :x => Cuboid { x: span, y: @u, z: @v }
    :y => Cuboid { x: @u, y: span, z: @v }
    :z => Cuboid { x: @u, y: @v, z: span }
  }
}

pub spec fn Cuboid.has(self, cell: Cell) -> Bool {
  @x.low <= cell.x < @x.high and @y.low <= cell.y < @y.high and @z.low <= cell.z < @z.high
}

pub spec fn is_in(cell: Cell, cuboids: [Cuboid]) -> Bool {
  any cuboid in cuboids { cuboid.has(cell) }
}

// No two of the cuboids overlap, or are the same.
pub spec fn are_separate(cuboids: [Cuboid]) -> Bool {
  every at, cuboid in cuboids {
    every earlier in 0..at { not cuboids[earlier].meets(cuboid) }
  }
}

pub fn Cuboid.contains(self, other: Cuboid) -> Bool {
  @x.contains(other.x) and @y.contains(other.y) and @z.contains(other.z)
}

pub fn Cuboid.meets(self, other: Cuboid) -> Bool {
  @x.meets(other.x) and @y.meets(other.y) and @z.meets(other.z)
}

pub fn Cuboid.overlap(self, other: Cuboid) -> Cuboid? {
  Cuboid { x: try @x.overlap(other.x), y: try @y.overlap(other.y), z: try @z.overlap(other.z) }
}

// As a key, it sorts from west to east, then south to north, then upward.
pub fn Cuboid.lowest_corner(self) -> (Int, Int, Int) { (@x.low, @y.low, @z.low) }

// The cubic centimeter at that corner.
pub fn Cuboid.lowest_cell(self) -> Cuboid {
  Cuboid { x: @x.lowest_cell(), y: @y.lowest_cell(), z: @z.lowest_cell() }
}

pub fn Cuboid.volume(self) -> i128 { @outline(:z).area() * (@z.high - @z.low) }

// Moves the low end of each span down, and the high end up.
pub fn Cuboid.grown(self, down: Size, up: Size) -> Cuboid {
  Cuboid { x: @x.grown(down, up), y: @y.grown(down, up), z: @z.grown(down, up) }
}

// The smallest cuboid that contains them all.
pub fn hull(cuboids: [Cuboid]) -> Cuboid {
  require not cuboids.is_empty()
  claim every cuboid in cuboids { result.contains(cuboid) }
  claim every other: Cuboid {
    if cuboids.all(cuboid => other.contains(cuboid)) { other.contains(result) }
  }

  var all = cuboids[0]
  for next in cuboids {
    all = Cuboid { x: all.x.hull(next.x), y: all.y.hull(next.y), z: all.z.hull(next.z) }
  }

  all
}

// A rectangle in space, at `plane` on its axis. The rectangle's u and v are the other two axes, in
// alphabetical order.
pub data Panel { axis: Axis, plane: Int, rect: Rect }

test "rectangles that only touch don't overlap" {
  square = Rect { u: Span { low: 0, high: 3 }, v: Span { low: 0, high: 3 } }
  expect square.overlap(Rect { ..square, u: Span { low: 3, high: 5 } }) is none
  expect square.overlap(Rect { ..square, u: Span { low: 2, high: 5 } })?.area() == 3
}
