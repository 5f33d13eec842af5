part of space

// `next` has some of the cells just east of, north of or above `part`.
spec fn leads_into(part: Cuboid, next: Cuboid) -> Bool {
  (next.x.has(part.x.high) and part.y.meets(next.y) and part.z.meets(next.z))
    or (part.x.meets(next.x) and next.y.has(part.y.high) and part.z.meets(next.z))
    or (part.x.meets(next.x) and part.y.meets(next.y) and next.z.has(part.z.high))
}

spec fn lowest_cell(part: Cuboid) -> Cell { Cell { x: part.x.low, y: part.y.low, z: part.z.low } }

spec fn starts_in(part: Cuboid, region: [Cuboid]) -> Bool { is_in(lowest_cell(part), region) }

// Of two parts that lie against each other, the region has both or neither.
spec fn cuts_no_link(region: [Cuboid], parts: [Cuboid]) -> Bool {
  every part in parts {
    every next in parts {
      if leads_into(part, next) { starts_in(part, region) == starts_in(next, region) }
    }
  }
}

// No other part lies against the group, and it can't be divided without cutting a link.
spec fn is_group_of(group: [Cuboid], parts: [Cuboid]) -> Bool {
  group.size > 0
    and (every member in group { parts.has(member) })
    and (every member in group {
      every other in parts {
        if leads_into(member, other) or leads_into(other, member) { group.has(other) }
      }
    })
    and every region: List<Cuboid> {
      if cuts_no_link(region, parts) {
        every member in group { starts_in(member, region) == starts_in(group[0], region) }
      }
    }
}

spec fn has_only_links(sets: graph.UnionFind, parts: [Cuboid]) -> Bool {
  (every at in 0..parts.size { 0 <= sets.smallest_in_set(at) < parts.size })
    and every region: List<Cuboid> {
      if cuts_no_link(region, parts) {
        every at, part in parts {
          starts_in(part, region) == starts_in(parts[sets.smallest_in_set(at)], region)
        }
      }
    }
}

spec fn has_links_before(sets: graph.UnionFind, parts: [Cuboid], count: Int) -> Bool {
  every i, part in parts {
    every j, next in parts {
      if i < count and leads_into(part, next) { sets.smallest_in_set(i) == sets.smallest_in_set(j) }
    }
  }
}
