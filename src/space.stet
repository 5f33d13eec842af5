// Finds the open spaces between obstacles.
//
// Rooms are measured inside, so a flood of single cells would leak through every wall. Instead we
// slide a probe around: a cube that's 1 cm too wide for the thickest wall. What it can't take up is
// solid, and two spaces are separate if it can't slide from one to the other. A probe's position
// is its lowest cell. Besides obstacles there are covers, which have no thickness. The probe can
// touch one, but can't lie across it, and so can't slide through it either.
part proofs/space

import graph
import parallel
import ./geometry { Axis, Cell, Cuboid, Panel, Rect, Span, are_separate, is_in }
import ./halving { halve }
import ./index { Index }
import ./plan { Thickness }
import ./surface { Face }

// Each space is the cells that the probe can take up there, as cuboids that may overlap. Two spaces
// may overlap too, at a corner that the probe can reach from both sides but can't pass.
pub data Spaces {
  outside: List<Cuboid>,
  enclosed: List<List<Cuboid>>,  // from west to east, then south to north, then upward
}

// The outside, without the corners that it shares with an enclosed space.
pub fn Spaces.only_outside(self) -> List<Cuboid> {
  claim every cell: Cell {
    is_in(cell, result) == (is_in(cell, @outside) and not @enclosed.any(void => is_in(cell, void)))
  }

  voids = Index(@enclosed.flat_map(void => void))
  @outside.flat_map(part => without(part, voids))
}

// The parts of `cuboid` that are in none of the others.
fn without(cuboid: Cuboid, others: Index) -> List<Cuboid> {
  claim every cell: Cell {
    is_in(cell, result) == (cuboid.has(cell) and not is_in(cell, others.cuboids))
  }

  unblocked(cuboid, others.meeting(cuboid).map(position => others.cuboids[position]))
}

// Where the probe may be. The sky is the site's highest corner.
pub spec data Course { site: Cuboid, obstacles: List<Cuboid>, covers: List<Panel>, thickness: Int }

pub spec fn Course.sky(self) -> Cell {
  Cell { x: @site.x.high - 1, y: @site.y.high - 1, z: @site.z.high - 1 }
}

// The probe at this position takes up the cell.
pub spec fn Course.takes_up(self, position: Cell, cell: Cell) -> Bool {
  0 <= cell.x - position.x <= @thickness
    and 0 <= cell.y - position.y <= @thickness
    and 0 <= cell.z - position.z <= @thickness
}

pub spec fn Course.fits(self, position: Cell) -> Bool {
  @site.has(position)
    and (every obstacle in @obstacles { not is_hit(obstacle, position, @thickness) })
    and every cover in @covers { not is_crossed(cover, position, @thickness) }
}

pub spec fn is_hit(obstacle: Cuboid, position: Cell, thickness: Int) -> Bool {
  obstacle.x.low - thickness <= position.x < obstacle.x.high
    and obstacle.y.low - thickness <= position.y < obstacle.y.high
    and obstacle.z.low - thickness <= position.z < obstacle.z.high
}

// The probe has cells on both sides of some square centimeter of the cover.
pub spec fn is_crossed(cover: Panel, position: Cell, thickness: Int) -> Bool {
  (depth, u, v) = position.seen_along(cover.axis)
  depth < cover.plane <= depth + thickness
    and cover.rect.u.low - thickness <= u < cover.rect.u.high
    and cover.rect.v.low - thickness <= v < cover.rect.v.high
}

// `to` is 1 cm east of, north of or above `from`.
pub spec fn is_step(from: Cell, to: Cell) -> Bool {
  to == Cell { ..from, x: from.x + 1 }
    or to == Cell { ..from, y: from.y + 1 }
    or to == Cell { ..from, z: from.z + 1 }
}

// The probe can't slide into or out of these positions.
pub spec fn Course.is_closed(self, region: [Cuboid]) -> Bool {
  every from: Cell {
    every to: Cell {
      if is_step(from, to) and @fits(from) and @fits(to) {
        is_in(from, region) == is_in(to, region)
      }
    }
  }
}

// The probe can't slide here from the sky: some closed region has just one of the two.
pub spec fn Course.is_sealed_off(self, position: Cell) -> Bool {
  any region: List<Cuboid> {
    @is_closed(region) and is_in(position, region) != is_in(@sky(), region)
  }
}

pub spec fn Course.is_in_void(self, cell: Cell) -> Bool {
  any position: Cell {
    @fits(position) and @takes_up(position, cell) and @is_sealed_off(position)
  }
}

pub spec fn Course.is_in_open(self, cell: Cell) -> Bool {
  any position: Cell {
    @fits(position) and @takes_up(position, cell) and not @is_sealed_off(position)
  }
}

// `to` is 1 cm east or north of `from`.
pub spec fn is_level_step(from: Cell, to: Cell) -> Bool {
  to == Cell { ..from, x: from.x + 1 } or to == Cell { ..from, y: from.y + 1 }
}

pub spec fn Course.is_at_edge(self, position: Cell) -> Bool {
  position.x == @site.x.low
    or position.x == @site.x.high - 1
    or position.y == @site.y.low
    or position.y == @site.y.high - 1
}

// None of these positions is at the site's edge, and the probe can't slide level out of them.
pub spec fn Course.is_pen(self, region: [Cuboid]) -> Bool {
  (every position: Cell {
    if is_in(position, region) { not @is_at_edge(position) }
  })
    and every from: Cell {
      every to: Cell {
        if is_level_step(from, to) and @fits(from) and @fits(to) {
          is_in(from, region) == is_in(to, region)
        }
      }
    }
}

// The probe fits here, but can't get off the site without going up or down.
pub spec fn Course.is_trapped(self, position: Cell) -> Bool {
  @fits(position) and any region: List<Cuboid> { @is_pen(region) and is_in(position, region) }
}

pub spec fn Course.is_in_well(self, cell: Cell) -> Bool {
  any position: Cell { @is_trapped(position) and @takes_up(position, cell) }
}

// The positions in the site at which the probe fits.
pub type Clearance {
  pub readonly course: ProofOnly<Course>,
  pub readonly site: Cuboid,
  pub readonly thickness: Thickness,
  pub readonly parts: Index,  // from west to east, then south to north, then upward
}
  claim @course.site == @site and @course.thickness == @thickness
  claim every position: Cell { is_in(position, @parts.cuboids) == @course.fits(position) }
  claim are_separate(@parts.cuboids)

pub fn Clearance.of(
  site: Cuboid,
  obstacles: [Cuboid],
  covers: [Panel],
  thickness: Thickness,
) -> Clearance {
  require thickness > 0 or covers.is_empty()  // A probe of one cell would slip through them.
  claim result.course == Course { site, obstacles, covers, thickness }

  blocked = obstacles.map(obstacle => obstacle.grown(thickness, 0))
    + covers.map(cover => positions_across(cover, thickness))
  Clearance {
    course: proof_only(Course { site, obstacles, covers, thickness }),
    site,
    thickness,
    parts: Index(unblocked(site, blocked).sorted_by(part => part.lowest_corner())),
  }
}

// Where the probe would lie across the cover.
fn positions_across(cover: Panel, thickness: Thickness) -> Cuboid {
  require thickness > 0

  Rect { u: cover.rect.u.grown(thickness, 0), v: cover.rect.v.grown(thickness, 0) }.extruded(
    cover.axis,
    Span { low: cover.plane - thickness, high: cover.plane },
  )
}

// The site's highest corner has to be in the open.
pub fn explore(clearance: Clearance) -> Spaces {
  spec course = clearance.course
  claim every cell: Cell { is_in(cell, result.outside) == course.is_in_open(cell) }
  claim every cell: Cell {
    result.enclosed.any(void => is_in(cell, void)) == course.is_in_void(cell)
  }

  (site, thickness, free) = (clearance.site, clearance.thickness, clearance.parts)
  groups = connected_groups(free)
  prove every group in groups { is_space(group, course) } by {
    group_is_space(group, free.cuboids, course)
  }

  var outside = List<Cuboid>(), enclosed = List<List<Cuboid>>()
  for at, group in groups {
    invariant every cell: Cell {
      if is_in(cell, outside) { course.is_in_open(cell) }
    }

    invariant outside.is_empty() or every cell: Cell {
      if course.is_in_open(cell) { is_in(cell, outside) }
    }

    invariant every cell: Cell {
      enclosed.any(void => is_in(cell, void)) == groups[..at].any(
        done => not is_in(course.sky(), done) and is_swept(cell, done, thickness)
      )
    }

    taken_up = group.map(part => part.grown(0, thickness))
    prove every cell: Cell { is_in(cell, taken_up) == is_swept(cell, group, thickness) }
    prove group.any(part => reaches_sky(part, site)) == is_in(course.sky(), group)
    proof space_is_open_or_void(group, course)
    if group.any(part => reaches_sky(part, site)) {
      outside = taken_up
    } else {
      enclosed.push(taken_up)
    }
  }

  if outside.is_empty() { panic("the site's highest corner is blocked") }
  proof spaces_have_every_void(groups, course)
  Spaces { outside, enclosed }
}

fn reaches_sky(part: Cuboid, site: Cuboid) -> Bool {
  part.x.high == site.x.high and part.y.high == site.y.high and part.z.high == site.z.high
}

// Groups cuboids that share part of a face. The groups are in the order of their first members.
pub fn connected_groups(parts: Index) -> List<List<Cuboid>> {
  claim every part in parts.cuboids {
    any group in result { group.has(part) }
  }

  claim every group in result { is_group_of(group, parts.cuboids) }

  labels = group_labels(parts)
  var groups = Map<Size, List<Cuboid>>()
  for position, part in parts.cuboids {
    invariant every at in 0..position {
      groups.get(labels[at]) is some(group) and group.has(parts.cuboids[at])
    }

    invariant every label, group in groups {
      group.size > 0 and every member in group {
        any at in 0..position { labels[at] == label and parts.cuboids[at] == member }
      }
    }

    groups.get_or_insert(labels[position], []).push(part)
  }

  groups.values()
}

// For each part, a number that it shares with the rest of its group.
fn group_labels(parts: Index) -> List<Size> {
  claim result.size == parts.cuboids.size
  claim every i, part in parts.cuboids {
    every j, next in parts.cuboids {
      if leads_into(part, next) { result[i] == result[j] }
    }
  }

  claim every region: List<Cuboid> {
    if cuts_no_link(region, parts.cuboids) {
      every i, part in parts.cuboids {
        result[i] < parts.cuboids.size
          and starts_in(part, region) == starts_in(parts.cuboids[result[i]], region)
      }
    }
  }

  links = parallel.map(parts.cuboids, part => parts_ahead(part, parts))
  var sets = graph.UnionFind.new()
  for position, ahead in links {
    for done, next in ahead {
      invariant has_only_links(sets, parts.cuboids)
      invariant has_links_before(sets, parts.cuboids, position)
      invariant every other in ahead[..done] {
        sets.smallest_in_set(position) == sets.smallest_in_set(other)
      }

      _ = sets.union(position, next)
    }
  }

  sets.labels(parts.cuboids.size)
}

// The parts that lie against this one's east, north or top face.
fn parts_ahead(part: Cuboid, parts: Index) -> List<Size> {
  claim every at in result {
    at < parts.cuboids.size and leads_into(part, parts.cuboids[at])
  }

  claim every at, next in parts.cuboids {
    if leads_into(part, next) { result.has(at) }
  }

  parts.meeting_any([
    Face.of(part, :east).beyond(1),
    Face.of(part, :north).beyond(1),
    Face.of(part, :ceiling).beyond(1),
  ])
}

const min_blocks_for_two_cores = 1000

// The cells of `region` that are in none of `blocks`. It halves the region until each part is all
// clear or all blocked, so its work depends on the number of blocks and not on their sizes.
fn unblocked(region: Cuboid, blocks: [Cuboid]) -> List<Cuboid> {
  claim every cell: Cell {
    result.any(part => part.has(cell))
      == (region.has(cell) and not blocks.any(block => block.has(cell)))
  }

  claim are_separate(result) and every part in result { region.contains(part) }

  near = blocks.filter(block => block.meets(region))
  if near.is_empty() { return [region] }
  if near.any(block => block.contains(region)) { return [] }
  (first, second) = halve(region, near)
  if near.size < min_blocks_for_two_cores {
    return unblocked(first, near) + unblocked(second, near)
  }

  (low, high) = parallel.both_complete(() => unblocked(first, near), () => unblocked(second, near))
  low + high
}
