// Why groups of free cuboids are just the spaces that the probe can slide around in. It can slide
// anywhere within one cuboid, and from one to another exactly where they lie against each other.
part of space

// `next` has some of the cells just east of, north of or above `part`.
spec fn leads_into(part: Cuboid, next: Cuboid) -> Bool {
  (next.x.has(part.x.high) and part.y.meets(next.y) and part.z.meets(next.z))
    or (part.x.meets(next.x) and next.y.has(part.y.high) and part.z.meets(next.z))
    or (part.x.meets(next.x) and part.y.meets(next.y) and next.z.has(part.z.high))
}

spec fn lowest_cell(part: Cuboid) -> Cell { Cell { x: part.x.low, y: part.y.low, z: part.z.low } }

spec fn starts_in(part: Cuboid, region: [Cuboid]) -> Bool { is_in(lowest_cell(part), region) }

// Of two parts that lie against each other, the region has both or neither.
spec fn cuts_no_link(region: [Cuboid], parts: [Cuboid]) -> Bool {
  every part in parts {
    every next in parts {
      if leads_into(part, next) { starts_in(part, region) == starts_in(next, region) }
    }
  }
}

// No other part lies against the group, and it can't be divided without cutting a link.
spec fn is_group_of(group: [Cuboid], parts: [Cuboid]) -> Bool {
  group.size > 0
    and (every member in group { parts.has(member) })
    and (every member in group {
      every other in parts {
        if leads_into(member, other) or leads_into(other, member) { group.has(other) }
      }
    })
    and every region: List<Cuboid> {
      if cuts_no_link(region, parts) {
        every member in group { starts_in(member, region) == starts_in(group[0], region) }
      }
    }
}

// Parts are only in one set if a chain of links joins them.
spec fn has_only_links(sets: graph.UnionFind, parts: [Cuboid]) -> Bool {
  (every at in 0..parts.size { 0 <= sets.smallest_in_set(at) < parts.size })
    and every region: List<Cuboid> {
      if cuts_no_link(region, parts) {
        every at, part in parts {
          starts_in(part, region) == starts_in(parts[sets.smallest_in_set(at)], region)
        }
      }
    }
}

// The first `count` parts are in the same set as each part that they lead into.
spec fn has_links_before(sets: graph.UnionFind, parts: [Cuboid], count: Int) -> Bool {
  every i, part in parts {
    every j, next in parts {
      if i < count and leads_into(part, next) { sets.smallest_in_set(i) == sets.smallest_in_set(j) }
    }
  }
}

// The probe fits at each of these positions, and can slide to all the others and nowhere else.
spec fn is_space(group: [Cuboid], course: Course) -> Bool {
  group.size <= Size.max_items()
    and (every part in group { course.site.contains(part) })
    and (every position: Cell {
      if is_in(position, group) { course.fits(position) }
    })
    and course.is_closed(group)
    and every region: List<Cuboid> {
      every a: Cell {
        every b: Cell {
          if course.is_closed(region) and is_in(a, group) and is_in(b, group) {
            is_in(a, region) == is_in(b, region)
          }
        }
      }
    }
}

// The probe takes up the cell from one of these positions.
pub spec fn is_swept(cell: Cell, group: [Cuboid], thickness: Int) -> Bool {
  any part in group {
    part.x.low <= cell.x < part.x.high + thickness
      and part.y.low <= cell.y < part.y.high + thickness
      and part.z.low <= cell.z < part.z.high + thickness
  }
}

// The probe can slide from anywhere in a free part to its lowest corner.
proof fn slides_to_corner(part: Cuboid, position: Cell, region: [Cuboid], course: Course) {
  require part.has(position), course.is_closed(region)
  require every cell: Cell {
    if part.has(cell) { course.fits(cell) }
  }

  claim is_in(position, region) == starts_in(part, region)
  decreases position.x - part.x.low + position.y - part.y.low + position.z - part.z.low

  if position == lowest_cell(part) { return }
  back = if position.x > part.x.low {
    Cell { ..position, x: position.x - 1 }
  } else if position.y > part.y.low {
    Cell { ..position, y: position.y - 1 }
  } else {
    Cell { ..position, z: position.z - 1 }
  }

  slides_to_corner(part, back, region, course)
}

// The cell of `part` that's nearest to this one.
pub spec fn nearest_in(part: Cuboid, cell: Cell) -> Cell {
  Cell {
    x: max(part.x.low, min(cell.x, part.x.high - 1)),
    y: max(part.y.low, min(cell.y, part.y.high - 1)),
    z: max(part.z.low, min(cell.z, part.z.high - 1)),
  }
}

proof fn closed_region_cuts_no_link(region: [Cuboid], free: [Cuboid], course: Course) {
  require course.is_closed(region), are_separate(free)
  require every position: Cell { is_in(position, free) == course.fits(position) }
  claim cuts_no_link(region, free)

  prove every part in free {
    every next in free {
      if leads_into(part, next) { starts_in(part, region) == starts_in(next, region) }
    }
  } by {
    from = nearest_in(part, lowest_cell(next))
    to = nearest_in(next, from)

    // The probe slides from one corner to `from`, steps across, and slides on to the other corner.
    slides_to_corner(part, from, region, course)
    slides_to_corner(next, to, region, course)  // The prover finds this half by itself.
  }
}

proof fn group_is_space(group: [Cuboid], free: [Cuboid], course: Course) {
  require group.size <= Size.max_items(), is_group_of(group, free), are_separate(free)
  require every position: Cell { is_in(position, free) == course.fits(position) }
  claim is_space(group, course)

  prove every part in group { course.site.contains(part) } by {
    prove course.fits(lowest_cell(part))
    prove course.fits(nearest_in(part, Cell { x: part.x.high, y: part.y.high, z: part.z.high }))
  }

  prove every from: Cell {
    every to: Cell {
      if is_step(from, to) and course.fits(from) and course.fits(to) {
        is_in(from, group) == is_in(to, group)
      }
    }
  }

  prove every region: List<Cuboid> {
    every position: Cell {
      if course.is_closed(region) and is_in(position, group) {
        is_in(position, region) == starts_in(group[0], region)
      }
    }
  } by {
    closed_region_cuts_no_link(region, free, course)
    if group.first_where(part => part.has(position)) is some(part) {
      slides_to_corner(part, position, region, course)
    }
  }
}

pub proof fn sweep_is_what_is_taken_up(cell: Cell, group: [Cuboid], course: Course) {
  require course.thickness >= 0
  claim is_swept(cell, group, course.thickness)
    == any position: Cell { is_in(position, group) and course.takes_up(position, cell) }

  prove every part in group {
    part.has(nearest_in(part, cell)) and is_in(nearest_in(part, cell), group)
  }
}

proof fn space_is_open_or_void(group: List<Cuboid>, course: Course) {
  require is_space(group, course), course.thickness >= 0
  claim if is_in(course.sky(), group) {
    every cell: Cell {
      is_swept(cell, group, course.thickness) == course.is_in_open(cell)
    }
  } else {
    every cell: Cell {
      if is_swept(cell, group, course.thickness) { course.is_in_void(cell) }
    }
  }

  prove every cell: Cell {
    is_swept(cell, group, course.thickness)
      == any position: Cell { is_in(position, group) and course.takes_up(position, cell) }
  } by {
    sweep_is_what_is_taken_up(cell, group, course)
  }
}

proof fn spaces_have_every_void(groups: [List<Cuboid>], course: Course) {
  require course.thickness >= 0, every group in groups { is_space(group, course) }
  require every position: Cell {
    if course.fits(position) {
      any group in groups { is_in(position, group) }
    }
  }

  claim every cell: Cell {
    course.is_in_void(cell) == groups.any(
      group => not is_in(course.sky(), group) and is_swept(cell, group, course.thickness)
    )
  }

  prove every group in groups {
    every cell: Cell {
      if not is_in(course.sky(), group) and is_swept(cell, group, course.thickness) {
        course.is_in_void(cell)
      }
    }
  } by {
    space_is_open_or_void(group, course)
  }
}

// More obstacles open no way out, so a void stays one as long as they keep out of it.
pub proof fn voids_stay_sealed(before: Course, after: Course) {
  require after.site == before.site, after.thickness == before.thickness, before.thickness >= 0
  require after.covers == before.covers
  require every obstacle in before.obstacles { after.obstacles.has(obstacle) }
  require every cell: Cell {
    if before.is_in_void(cell) { not is_in(cell, after.obstacles) }
  }

  claim every cell: Cell {
    if before.is_in_void(cell) { after.is_in_void(cell) }
  }

  prove every position: Cell {
    if after.fits(position) { before.fits(position) }
  }

  prove every position: Cell {
    if before.fits(position) and before.is_sealed_off(position) { after.fits(position) }
  } by {
    prove every obstacle in after.obstacles { not is_hit(obstacle, position, after.thickness) } by {
      cell = nearest_in(obstacle, position)
      prove not before.takes_up(position, cell)  // Or the obstacle would reach into the void.
    }
  }
}
