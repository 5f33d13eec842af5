// Finds the spaces that are walled in all around, whatever is above or below them.
//
// The probe is trapped where it can't get off the site by sliding level. A level at a time would be
// slow when each building has levels of its own, so we follow whole spans of levels at once.
import parallel
import ./geometry { Cuboid, Span, hull }
import ./index { Index }
import ./space { Clearance }
import ./surface { Face }

// The cells of each well, as cuboids that may overlap. The wells are in the order of their bounds'
// lowest x, then y, then z.
pub fn find(clearance: Clearance) -> List<List<Cuboid>> {
  trapped = trapped_positions(clearance).sorted_by(part => part.lowest_corner())
  space.connected_groups(Index(trapped))
    .map(group => group.map(part => part.grown(0, clearance.thickness)))
    .sorted_by(well => hull(well).lowest_corner())
}

fn trapped_positions(clearance: Clearance) -> List<Cuboid> {
  parts = clearance.parts.cuboids
  levels = trapped_levels(clearance)
  var trapped = List<Cuboid>()
  for at, part in parts { trapped += levels[at].map(z => Cuboid { ..part, z }) }

  trapped
}

// For each free part, the levels at which the probe is trapped there. Ways out spread inward from
// the site's edge, until no part has any to pass on.
fn trapped_levels(clearance: Clearance) -> List<List<Span>> {
  parts = clearance.parts.cuboids
  beside = parallel.map(parts, part => parts_beside(part, clearance.parts))
  var levels = List<List<Span>>(), changed = Set<Size>()
  for at, part in parts {
    if reaches_edge(part, clearance.site) {
      levels.push([])
      changed.add(at)
    } else {
      levels.push([part.z])
    }
  }

  while not changed.is_empty() {
    for at in replace(edit changed, Set()) {
      ways_out = without([parts[at].z], levels[at])
      for next in beside[at] {
        left = without(levels[next], ways_out)
        if left != levels[next] {
          levels[next] = left
          changed.add(next)
        }
      }
    }
  }

  levels
}

fn reaches_edge(part: Cuboid, site: Cuboid) -> Bool {
  part.x.low == site.x.low
    or part.x.high == site.x.high
    or part.y.low == site.y.low
    or part.y.high == site.y.high
}

// The parts that lie against this one's west, east, south or north face.
fn parts_beside(part: Cuboid, parts: Index) -> List<Size> {
  parts.meeting_any([
    Face.of(part, :west).beyond(1),
    Face.of(part, :east).beyond(1),
    Face.of(part, :south).beyond(1),
    Face.of(part, :north).beyond(1),
  ])
}

// The parts of `spans` that are in none of the holes.
fn without(spans: [Span], holes: [Span]) -> List<Span> {
  var left = copy spans
  for hole in holes { left = left.flat_map(span => around(span, hole)) }

  left
}

// What's left of a span below the hole, and above it.
fn around(span: Span, hole: Span) -> List<Span> {
  var parts = List<Span>()
  if Span.between(span.low, min(span.high, hole.low)) is some(below) { parts.push(below) }
  if Span.between(max(span.low, hole.high), span.high) is some(above) { parts.push(above) }
  parts
}
