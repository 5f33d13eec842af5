// Finds the spaces that are walled in all around, whatever is above or below them.
//
// The probe is trapped where it can't get off the site by sliding level. A level at a time would be
// slow when each building has levels of its own, so we follow whole spans of levels at once.
part proofs/wells

import parallel
import ./geometry { Cell, Cuboid, Span, are_separate, hull, is_in }
import ./index { Index }
import ./space { Clearance, Course }
import ./surface { Face }

// The cells of each well, as cuboids that may overlap. The wells are in the order of their bounds'
// lowest x, then y, then z.
pub fn find(clearance: Clearance) -> List<List<Cuboid>> {
  claim every cell: Cell {
    result.any(well => is_in(cell, well)) == clearance.course.is_in_well(cell)
  }

  trapped = Index(trapped_positions(clearance).sorted_by(part => part.lowest_corner()))
  prove every position: Cell {
    is_in(position, trapped.cuboids) == clearance.course.is_trapped(position)
  }

  wells = swept(space.connected_groups(trapped), clearance.thickness)
  prove every cell: Cell {
    wells.any(well => is_in(cell, well)) == clearance.course.is_in_well(cell)
  } by {
    space.sweep_is_what_is_taken_up(cell, trapped.cuboids, clearance.course)
  }

  wells.sorted_by(well => hull(well).lowest_corner())
}

// The cells that the probe takes up from each group of positions.
fn swept(groups: [List<Cuboid>], thickness: Size) -> List<List<Cuboid>> {
  claim every cell: Cell {
    result.any(well => is_in(cell, well))
      == groups.any(group => space.is_swept(cell, group, thickness))
  }

  groups.map(group => group.map(part => part.grown(0, thickness)))
}

fn trapped_positions(clearance: Clearance) -> List<Cuboid> {
  claim every position: Cell {
    is_in(position, result) == clearance.course.is_trapped(position)
  }

  parts = clearance.parts.cuboids
  beside = parallel.map(parts, part => parts_beside(part, clearance.parts))
  levels = trapped_levels(parts, beside, clearance.site)
  var trapped = List<Cuboid>()
  for at, part in parts {
    invariant every position: Cell {
      is_in(position, trapped) == is_marked(position, parts, levels, at)
    }

    marked = levels[at].map(z => Cuboid { ..part, z })
    prove every position: Cell {
      is_in(position, marked) == (part.has(position) and has_level(levels[at], position.z))
    }

    trapped += marked
  }

  proof marks_make_a_pen(trapped, parts, levels, clearance.course)
  proof pens_are_marked(parts, levels, clearance.course)
  trapped
}

// For each free part, the levels at which the probe is trapped there. Ways out spread inward from
// the site's edge, until no part has any to pass on.
fn trapped_levels(parts: [Cuboid], beside: [List<Size>], site: Cuboid) -> List<List<Span>> {
  proved require are_neighbors(beside, parts)
  claim marks_only_inner_parts(result, parts, site)
  claim keeps_pens(result, parts, site)
  claim every at in 0..parts.size { is_settled(at, result, parts) }

  var levels = parts.map(part => if reaches_edge(part, site) { List<Span>() } else { [part.z] })
  var changed = Set<Size>()
  for at, part in parts {
    invariant every other in 0..at { changed.has(other) or not reaches_edge(parts[other], site) }

    if reaches_edge(part, site) { changed.add(at) }
  }

  while not changed.is_empty() {
    invariant keeps_pens(levels, parts, site)  // No place where the probe is trapped is given up.
    invariant every at in 0..parts.size { changed.has(at) or is_settled(at, levels, parts) }

    round = changed.keys()
    changed = Set()
    for done, from in round {
      invariant every at in 0..parts.size {
        changed.has(at) or round[done..].has(at) or is_settled(at, levels, parts)
      }

      spec before = levels
      ways_out = without([parts[from].z], levels[from])
      opened = open_up(edit levels, beside[from], ways_out)
      proof passing_on_is_sound(from, before, levels, parts, site)
      changed.extend(opened)
    }
  }

  levels
}

// Takes the ways out from these parts' levels, and returns the parts that changed.
fn open_up(edit levels: [List<Span>], parts: [Size], ways_out: [Span]) -> List<Size> {
  claim every at in result { at < levels.size }
  claim every at in 0..levels.size { result.has(at) or levels[at] == (old levels)[at] }
  claim every at in 0..levels.size {
    every z: Int {
      has_level(levels[at], z)
        == (has_level((old levels)[at], z) and not (parts.has(at) and has_level(ways_out, z)))
    }
  }

  var changed = List<Size>()
  for next in parts {
    left = without(levels[next], ways_out)
    if left != levels[next] {
      levels[next] = left
      changed.push(next)
    }
  }

  changed
}

fn reaches_edge(part: Cuboid, site: Cuboid) -> Bool {
  part.x.low == site.x.low
    or part.x.high == site.x.high
    or part.y.low == site.y.low
    or part.y.high == site.y.high
}

// The parts that lie against this one's west, east, south or north face.
fn parts_beside(part: Cuboid, parts: Index) -> List<Size> {
  claim lists_neighbors(result, part, parts.cuboids)

  parts.meeting_any([
    Face.of(part, :west).beyond(1),
    Face.of(part, :east).beyond(1),
    Face.of(part, :south).beyond(1),
    Face.of(part, :north).beyond(1),
  ])
}

// The parts of `spans` that are in none of the holes.
fn without(spans: [Span], holes: [Span]) -> List<Span> {
  claim every z: Int {
    has_level(result, z) == (has_level(spans, z) and not has_level(holes, z))
  }

  var left = copy spans
  for hole in holes { left = left.flat_map(span => around(span, hole)) }

  left
}

// What's left of a span below the hole, and above it.
fn around(span: Span, hole: Span) -> List<Span> {
  claim every z: Int {
    has_level(result, z) == (is_within(z, span) and not is_within(z, hole))
  }

  var parts = List<Span>()
  if Span.between(span.low, min(span.high, hole.low)) is some(below) { parts.push(below) }
  if Span.between(max(span.low, hole.high), span.high) is some(above) { parts.push(above) }
  parts
}
