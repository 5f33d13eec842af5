// Finds the cuboids in a part of the site without looking at all of them.
import ./geometry { Axis, Cuboid, hull }

// A bounding volume hierarchy.
pub type Index { pub readonly cuboids: List<Cuboid>, root: Node? }

type Node = leaf(position: Size) | fork(bounds: Cuboid, Node, Node)

pub fn Index.new(take cuboids: List<Cuboid>) -> Index {
  if cuboids.is_empty() { return Index { cuboids, root: none } }
  var positions = List.filled_by(cuboids.size, position => Size(position))
  root = build(cuboids, edit positions)
  Index { cuboids, root }
}

fn build(cuboids: [Cuboid], edit positions: [Size]) -> Node {
  if positions is [only] { return :leaf(only) }
  members = positions.map(position => cuboids[position])
  axis = Axis.all.max_by(axis => spread(members, axis)) else panic("there are three axes")
  positions.sort_by_int(position => cuboids[position].along(axis).low)
  half = positions.size / 2
  :fork(
    hull(members),
    build(cuboids, edit positions[..half]),
    build(cuboids, edit positions[half..]),
  )
}

// How far apart the cuboids begin.
fn spread(cuboids: [Cuboid], axis: Axis) -> Int {
  var least = cuboids[0].along(axis).low, greatest = least
  for cuboid in cuboids {
    least = min(least, cuboid.along(axis).low)
    greatest = max(greatest, cuboid.along(axis).low)
  }

  greatest - least
}

// The positions of the cuboids that overlap `region`, in rising order.
pub fn Index.meeting(self, region: Cuboid) -> List<Size> {
  var found = List<Size>()
  if @root is some(root) { @collect(root, region, edit found) }
  found.sort()
  found
}

fn Index.collect(self, node: Node, region: Cuboid, edit found: List<Size>) {
  match node {
    :leaf(position) => if @cuboids[position].meets(region) { found.push(position) }
    :fork(bounds, first, second) => if bounds.meets(region) {
      @collect(first, region, edit found)
      @collect(second, region, edit found)
    }
  }
}
