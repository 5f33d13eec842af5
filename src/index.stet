// Finds the cuboids in a part of the site without looking at all of them.
import parallel
import ./geometry { Axis, Cuboid, are_separate, hull }

// A bounding volume hierarchy.
pub type Index { pub readonly cuboids: List<Cuboid>, root: Node? }
  claim every position in 0..@cuboids.size {
    @root is some(root) and leads_to(root, position, @cuboids[position])
  }

type Node = leaf(position: Size) | fork(bounds: Cuboid, Node, Node)

// The cuboid has a leaf under this node, and is inside all the bounds on the way there.
spec fn leads_to(node: Node, position: Int, cuboid: Cuboid) -> Bool {
  match node {
    :leaf(own) => own == position
    :fork(bounds, first, second) => bounds.contains(cuboid)
      and (leads_to(first, position, cuboid) or leads_to(second, position, cuboid))
  }
}

pub fn Index.new(take cuboids: List<Cuboid>) -> Index {
  claim result.cuboids == cuboids

  if cuboids.is_empty() { return Index { cuboids, root: none } }
  var positions = List.filled_by(cuboids.size, position => Size(position))
  root = build(cuboids, edit positions)
  Index { cuboids, root }
}

const min_for_two_cores = 10_000

fn build(cuboids: [Cuboid], edit positions: [Size]) -> Node {
  claim every position in old positions {
    if position < cuboids.size { leads_to(result, position, cuboids[position]) }
  }

  if positions is [only] { return :leaf(only) }
  members = positions.map(position => cuboids[position])
  axis = Axis.all.max_by(axis => spread(members, axis)) else panic("there are three axes")
  positions.sort_by_int(position => cuboids[position].along(axis).low)
  half = positions.size / 2
  (first, second) = if positions.size < min_for_two_cores {
    (build(cuboids, edit positions[..half]), build(cuboids, edit positions[half..]))
  } else {
    var early = copy positions[..half], late = copy positions[half..]
    parallel.both_complete(() => build(cuboids, edit early), () => build(cuboids, edit late))
  }

  :fork(hull(members), first, second)
}

// How far apart the cuboids begin.
fn spread(cuboids: [Cuboid], axis: Axis) -> Int {
  var least = cuboids[0].along(axis).low, greatest = least
  for cuboid in cuboids {
    least = min(least, cuboid.along(axis).low)
    greatest = max(greatest, cuboid.along(axis).low)
  }

  greatest - least
}

// The positions of the cuboids that overlap `region`, in rising order.
pub fn Index.meeting(self, region: Cuboid) -> List<Size> {
  claim every position in result {
    position < @cuboids.size and @cuboids[position].meets(region)
  }

  claim every position, cuboid in @cuboids {
    if cuboid.meets(region) { result.has(position) }
  }

  claim result.is_sorted()

  var found = List<Size>()
  if @root is some(root) { @collect(root, region, edit found) }
  found.sort()
  found
}

// The same for several regions that are close together, with a single search.
pub fn Index.meeting_any(self, regions: [Cuboid]) -> List<Size> {
  require not regions.is_empty()
  claim every position in result {
    position < @cuboids.size and any region in regions { @cuboids[position].meets(region) }
  }

  claim every position, cuboid in @cuboids {
    every region in regions {
      if cuboid.meets(region) { result.has(position) }
    }
  }

  @meeting(hull(regions))
    .filter(position => regions.any(region => @cuboids[position].meets(region)))
}

// The position of the first cuboid that overlaps an earlier one.
pub fn Index.first_overlap(self) -> Size? {
  claim if result is none { are_separate(@cuboids) }

  for position, cuboid in @cuboids {
    if @meeting(cuboid).any(other => other < position) { return position }
  }

  none
}

fn Index.collect(self, node: Node, region: Cuboid, edit found: List<Size>) {
  claim every position in old found { found.has(position) }
  claim every position in found {
    (old found).has(position) or position < @cuboids.size and @cuboids[position].meets(region)
  }

  claim every position, cuboid in @cuboids {
    if leads_to(node, position, cuboid) and cuboid.meets(region) { found.has(position) }
  }

  match node {
    :leaf(position) => if @cuboids[position].meets(region) { found.push(position) }
    :fork(bounds, first, second) => if bounds.meets(region) {
      @collect(first, region, edit found)
      @collect(second, region, edit found)
    }
  }
}
