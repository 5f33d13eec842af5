// Why the levels that stay marked are just where the probe is trapped. At one level it can slide
// anywhere within a free part, and on to the parts beside it. A mark is only removed next to a way
// out, so no trapped position loses its own, and the marks that are left make a pen.
part of wells

spec fn is_within(z: Int, span: Span) -> Bool { span.low <= z < span.high }

spec fn has_level(spans: [Span], z: Int) -> Bool {
  any span in spans { is_within(z, span) }
}

// `next` has some of the cells just west, east, south or north of `part`.
spec fn is_beside(part: Cuboid, next: Cuboid) -> Bool {
  part.z.meets(next.z)
    and (part.y.meets(next.y)
        and (is_within(part.x.low - 1, next.x) or is_within(part.x.high, next.x))
      or part.x.meets(next.x)
        and (is_within(part.y.low - 1, next.y) or is_within(part.y.high, next.y)))
}

spec fn lists_neighbors(found: [Size], part: Cuboid, parts: [Cuboid]) -> Bool {
  (every at in found { at < parts.size and is_beside(part, parts[at]) })
    and every at, next in parts {
      if is_beside(part, next) { found.has(at) }
    }
}

spec fn are_neighbors(beside: [List<Size>], parts: [Cuboid]) -> Bool {
  beside.size == parts.size and every at, part in parts { lists_neighbors(beside[at], part, parts) }
}

spec fn corner_at(part: Cuboid, z: Int) -> Cell { Cell { x: part.x.low, y: part.y.low, z } }

// The position is in one of the first `count` parts, at a level that's marked there.
spec fn is_marked(position: Cell, parts: [Cuboid], levels: [List<Span>], count: Int) -> Bool {
  any at, part in parts {
    at < count and at < levels.size and part.has(position) and has_level(levels[at], position.z)
  }
}

spec fn marks_only_inner_parts(levels: [List<Span>], parts: [Cuboid], site: Cuboid) -> Bool {
  levels.size == parts.size and every at, part in parts {
    every z: Int {
      if has_level(levels[at], z) { is_within(z, part.z) and not reaches_edge(part, site) }
    }
  }
}

// The region has no part at the site's edge, and at each level it has both or neither of two parts
// that are beside each other.
spec fn pens_parts(region: [Cuboid], parts: [Cuboid], site: Cuboid) -> Bool {
  (every part in parts {
    every z: Int {
      if is_within(z, part.z) and reaches_edge(part, site) { not is_in(corner_at(part, z), region) }
    }
  })
    and every part in parts {
      every next in parts {
        every z: Int {
          if is_beside(part, next) and is_within(z, part.z) and is_within(z, next.z) {
            is_in(corner_at(part, z), region) == is_in(corner_at(next, z), region)
          }
        }
      }
    }
}

spec fn marks_all_of(region: [Cuboid], levels: [List<Span>], parts: [Cuboid]) -> Bool {
  levels.size == parts.size and every at, part in parts {
    every z: Int {
      if is_within(z, part.z) and is_in(corner_at(part, z), region) { has_level(levels[at], z) }
    }
  }
}

spec fn keeps_pens(levels: [List<Span>], parts: [Cuboid], site: Cuboid) -> Bool {
  every region: List<Cuboid> {
    if pens_parts(region, parts, site) { marks_all_of(region, levels, parts) }
  }
}

// The part has no way out left to pass on.
spec fn is_settled(from: Int, levels: [List<Span>], parts: [Cuboid]) -> Bool {
  0 <= from < parts.size and levels.size == parts.size and every at, next in parts {
    every z: Int {
      if is_beside(parts[from], next) and is_within(z, parts[from].z) and has_level(levels[at], z) {
        has_level(levels[from], z)
      }
    }
  }
}

proof fn passing_on_is_sound(
  from: Int,
  before: [List<Span>],
  after: [List<Span>],
  parts: [Cuboid],
  site: Cuboid,
) {
  require 0 <= from < parts.size, after.size == parts.size
  require marks_only_inner_parts(before, parts, site), keeps_pens(before, parts, site)
  require every at, next in parts {
    every z: Int {
      has_level(after[at], z)
        == (has_level(before[at], z)
          and not (is_beside(parts[from], next)
            and is_within(z, parts[from].z)
            and not has_level(before[from], z)))
    }
  }

  claim marks_only_inner_parts(after, parts, site) and keeps_pens(after, parts, site)
  claim is_settled(from, after, parts)
  claim every at in 0..parts.size {
    if after[at] == before[at] and is_settled(at, before, parts) { is_settled(at, after, parts) }
  }
}

// The probe can slide level from anywhere in a free part to its corner.
proof fn slides_level_to_corner(part: Cuboid, position: Cell, region: [Cuboid], course: Course) {
  require part.has(position), course.is_pen(region)
  require every cell: Cell {
    if part.has(cell) { course.fits(cell) }
  }

  claim is_in(position, region) == is_in(corner_at(part, position.z), region)
  decreases position.x - part.x.low + position.y - part.y.low

  if position == corner_at(part, position.z) { return }
  back = if position.x > part.x.low {
    Cell { ..position, x: position.x - 1 }
  } else {
    Cell { ..position, y: position.y - 1 }
  }

  slides_level_to_corner(part, back, region, course)
}

proof fn pen_holds_parts(region: [Cuboid], parts: [Cuboid], course: Course) {
  require course.is_pen(region), are_separate(parts)
  require every position: Cell { is_in(position, parts) == course.fits(position) }
  claim pens_parts(region, parts, course.site)

  prove every part in parts {
    every z: Int {
      if is_within(z, part.z) and reaches_edge(part, course.site) {
        not is_in(corner_at(part, z), region)
      }
    }
  } by {
    slides_level_to_corner(part, Cell { x: part.x.high - 1, y: part.y.high - 1, z }, region, course)
  }

  prove every part in parts {
    every next in parts {
      every z: Int {
        if is_beside(part, next) and is_within(z, part.z) and is_within(z, next.z) {
          is_in(corner_at(part, z), region) == is_in(corner_at(next, z), region)
        }
      }
    }
  } by {
    from = space.nearest_in(part, corner_at(next, z))
    to = space.nearest_in(next, from)
    prove space.is_level_step(from, to) or space.is_level_step(to, from)
    slides_level_to_corner(part, from, region, course)
    slides_level_to_corner(next, to, region, course)
  }
}

proof fn pens_are_marked(parts: [Cuboid], levels: [List<Span>], course: Course) {
  require are_separate(parts), keeps_pens(levels, parts, course.site)
  require every position: Cell { is_in(position, parts) == course.fits(position) }
  claim every position: Cell {
    if course.is_trapped(position) { is_marked(position, parts, levels, parts.size) }
  }

  prove every region: List<Cuboid> {
    every position: Cell {
      if course.is_pen(region) and course.fits(position) and is_in(position, region) {
        is_marked(position, parts, levels, parts.size)
      }
    }
  } by {
    pen_holds_parts(region, parts, course)
    if parts.find_where(part => part.has(position)) is some(at) {
      slides_level_to_corner(parts[at], position, region, course)
    }
  }
}

proof fn marks_make_a_pen(
  marked: List<Cuboid>,
  parts: [Cuboid],
  levels: [List<Span>],
  course: Course,
) {
  require are_separate(parts), marks_only_inner_parts(levels, parts, course.site)
  require every at in 0..parts.size { is_settled(at, levels, parts) }
  require every position: Cell { is_in(position, parts) == course.fits(position) }
  require every position: Cell {
    is_in(position, marked) == is_marked(position, parts, levels, parts.size)
  }

  claim every position: Cell {
    if is_in(position, marked) { course.is_trapped(position) }
  }

  prove every part in parts { course.site.contains(part) } by {
    prove course.fits(corner_at(part, part.z.low))
    prove course.fits(Cell { x: part.x.high - 1, y: part.y.high - 1, z: part.z.high - 1 })
  }

  prove course.is_pen(marked)
}
