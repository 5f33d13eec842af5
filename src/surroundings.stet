// Maps the site: where its rooms, soil, voids and outdoor air are. All the rest is solid.
// Covers only stop the probe. They fill no cell, so nothing faces one.
part proofs/surroundings

import parallel
import ./geometry { Axis, Cell, Cuboid, Panel, Rect, Span, hull, is_in }
import ./halving { halve }
import ./index { Index }
import ./layout { Layout }
import ./plan { Plan, Room, Terrace }
import ./space { Clearance, Course, Spaces }
import ./surface { Face, Patch }
import ./wells

// What a part of a room's surface faces. Rooms and voids are given by position. A junction is solid
// for more than a wall's thickness, as where a partition meets a wall end on.
pub type Exposure = outdoors | soil | void(Size) | room(Size) | junction

pub type Surroundings {
  pub readonly voids: List<Cuboid>,        // the bounds of each
  pub readonly wells: List<List<Cuboid>>,  // the cells of each, whatever fills them
  pub readonly course: ProofOnly<Course>,  // where the probe looked for air
  zones: Index,
  exposures: List<Exposure>,  // for each zone
  pub readonly thickness: Size,
}
  claim @exposures.size == @zones.cuboids.size

// What fills a cell, or none if it's solid. Where zones overlap, the first one wins.
pub spec fn Surroundings.at(self, cell: Cell) -> Exposure? {
  @exposures.get(try @zones.cuboids.find_where(zone => zone.has(cell)))
}

// How much solid lies straight out from a patch, or none if it's more than the thickness.
pub spec fn Surroundings.gap(self, patch: Patch) -> Int? {
  claim if result is some(gap) { 0 <= gap <= @thickness and @at(patch.cell(gap)) is not none }

  claim every step in 0..(result else @thickness + 1) { @at(patch.cell(step)) is none }

  range_list(0, @thickness + 1).find_where(step => @at(patch.cell(step)) is not none)
}

// The nearest thing that's straight out from a patch, within the thickness.
pub spec fn Surroundings.faced_by(self, patch: Patch) -> Exposure {
  gap = @gap(patch) else return :junction
  @at(patch.cell(gap)) else :junction
}

pub spec fn Surroundings.room_faced_by(self, patch: Patch) -> Size? {
  if @faced_by(patch) is :room(number) { number } else { none }
}

// `zone` is its position among the zones, which settles a tie.
pub data Neighbor { zone: Size, cuboid: Cuboid, exposure: Exposure, gap: Int }

pub spec fn Neighbor.is_opposite(self, patch: Patch) -> Bool {
  @cuboid.outline(patch.side.axis).has(patch.spot)
}

// The first of the neighbors that's opposite the patch is the nearest thing to it.
pub spec fn Surroundings.is_first_of(self, neighbors: [Neighbor], patch: Patch) -> Bool {
  if neighbors.find_where(neighbor => neighbor.is_opposite(patch)) is some(first) {
    @gap(patch) == neighbors[first].gap and @faced_by(patch) == neighbors[first].exposure
  } else {
    @gap(patch) is none
  }
}

// A cell is mapped as a room exactly when it's in that room.
pub spec fn Surroundings.has_rooms(self, rooms: [Room]) -> Bool {
  (every cell: Cell {
    if @at(cell) is some(:room(number)) {
      number < rooms.size and is_in(cell, rooms[number].shape())
    }
  })
    and every number, room in rooms {
      every cell: Cell {
        if is_in(cell, room.shape()) { @at(cell) is some(:room(found)) and found == number }
      }
    }
}

// Where the probe could go if only rooms and covers were in its way.
pub spec fn Surroundings.unbuilt(self, layout: Layout) -> Course {
  Course { ..@course, obstacles: layout.parts.cuboids }
}

// All of a space that rooms and covers alone close off is a void, wherever the ground is.
pub spec fn Surroundings.keeps_voids(self, layout: Layout) -> Bool {
  every cell: Cell {
    if @unbuilt(layout).is_in_void(cell) { @at(cell) is some(:void(_)) }
  }
}

// Soil fills what's under the ground and open to the outside, when only rooms and covers are in the
// way. It leaves a void the corners that the two share.
pub spec fn Surroundings.has_soil(self, layout: Layout) -> Bool {
  unbuilt = @unbuilt(layout)
  every cell: Cell {
    (@at(cell) is some(:soil))
      == (unbuilt.is_in_open(cell)
        and not unbuilt.is_in_void(cell)
        and is_underground(cell, layout.plan))
  }
}

pub spec fn is_underground(cell: Cell, plan: Plan) -> Bool {
  cell.z < level_at(cell, plan.ground, plan.terraces)
}

spec fn level_at(cell: Cell, ground: Int, terraces: [Terrace]) -> Int {
  last = terraces.find_last_where(terrace => is_over(terrace.rect, cell)) else return ground
  terraces[last].level
}

spec fn is_over(rect: Rect, cell: Cell) -> Bool {
  rect.u.low <= cell.x < rect.u.high and rect.v.low <= cell.y < rect.v.high
}

// Rooms, soil and covers stop the probe. What it reaches is a void if it's sealed off from the sky,
// and is then inside that void's bounds. Only the rest is outdoors.
pub spec fn Surroundings.has_air(self) -> Bool {
  every cell: Cell {
    content = @at(cell)
    (content is some(:room(_) | :soil)) == is_in(cell, @course.obstacles)
      and (content is some(:void(_))) == @course.is_in_void(cell)
      and (content is some(:outdoors))
        == (@course.is_in_open(cell) and not @course.is_in_void(cell))
      and content is not some(:junction)
      and if content is some(:void(number)) { number < @voids.size and @voids[number].has(cell) }
  }
}

// The wells are all that the probe takes up where rooms and covers trap it, and nothing else.
pub spec fn Surroundings.has_wells(self, layout: Layout) -> Bool {
  every cell: Cell {
    @wells.any(well => is_in(cell, well)) == @unbuilt(layout).is_in_well(cell)
  }
}

// The site has room for two probes all around each cover and each part of a room, and reaches above
// and below the ground.
pub spec fn takes_in(site: Cuboid, parts: [Cuboid], plan: Plan) -> Bool {
  margin = 2 * (plan.thickness + 1)
  site.z.low < plan.ground < site.z.high
    and (every terrace in plan.terraces { site.z.low < terrace.level < site.z.high })
    and (every part in parts {
      every axis: Axis {
        site.along(axis).low + margin <= part.along(axis).low
          and part.along(axis).high + margin <= site.along(axis).high
      }
    })
    and every cover in plan.covers {
      (depth, outline) = (site.along(cover.axis), site.outline(cover.axis))
      depth.low + margin <= cover.plane <= depth.high - margin
        and outline.u.low + margin <= cover.rect.u.low
        and cover.rect.u.high + margin <= outline.u.high
        and outline.v.low + margin <= cover.rect.v.low
        and cover.rect.v.high + margin <= outline.v.high
    }
}

pub fn Surroundings.of(layout: Layout) -> Surroundings {
  claim result.thickness == layout.plan.thickness and result.course.thickness == result.thickness
  claim result.course.covers == layout.plan.covers
  claim takes_in(result.course.site, layout.parts.cuboids, layout.plan)
  claim result.has_rooms(layout.plan.rooms)
  claim result.has_soil(layout)
  claim result.has_air()
  claim result.keeps_voids(layout)
  claim result.has_wells(layout)

  plan = layout.plan
  parts = layout.parts.cuboids
  site = site_around(parts, plan)

  // Soil only fills what's open to the outside, so a basement's walls and voids stay what they are.
  unbuilt = Clearance.of(site, parts, plan.covers, plan.thickness)
  soil = below_ground(space.explore(unbuilt).only_outside(), plan)
  (air, found_wells) = parallel.both_complete(
    () => space.explore(Clearance.of(site, parts + soil, plan.covers, plan.thickness)),
    () => wells.find(unbuilt),
  )

  zones = zones_of(layout, soil, air)
  map = Surroundings {
    voids: air.enclosed.map(void => hull(void)),
    wells: found_wells,
    course: proof_only(
      Course { site, obstacles: parts + soil, covers: plan.covers, thickness: plan.thickness }
    ),
    zones: Index(zones.map(zone => zone.cuboid)),
    exposures: zones.map(zone => zone.exposure),
    thickness: plan.thickness,
  }

  prove every cell: Cell { map.at(cell) == first_at(zones, cell) }
  proof space.voids_stay_sealed(map.unbuilt(layout), map.course)

  map
}

data Zone { cuboid: Cuboid, exposure: Exposure }

spec fn first_at(zones: [Zone], cell: Cell) -> Exposure? {
  zones[try zones.find_where(zone => zone.cuboid.has(cell))].exposure
}

// Voids come before the outdoors, so that they win the corners where the two overlap.
fn zones_of(layout: Layout, soil: [Cuboid], air: Spaces) -> List<Zone> {
  claim every cell: Cell {
    if layout.parts.cuboids.find_where(part => part.has(cell)) is some(at) {
      first_at(result, cell) == :room(layout.owners[at])
    } else if is_in(cell, soil) {
      first_at(result, cell) == :soil
    } else if any void in air.enclosed { is_in(cell, void) } {
      first_at(result, cell) is some(:void(number))
        and number < air.enclosed.size
        and is_in(cell, air.enclosed[number])
    } else if is_in(cell, air.outside) {
      first_at(result, cell) == :outdoors
    } else {
      first_at(result, cell) is none
    }
  }

  parts = layout.parts.cuboids
  indoors =
    List.filled_by(parts.size, at => Zone { cuboid: parts[at], exposure: :room(layout.owners[at]) })
  var voids = List<Zone>()
  for number, void in air.enclosed {
    invariant every zone in voids {
      zone.exposure is :void(done) and done < number and air.enclosed[done].has(zone.cuboid)
    }

    invariant every cell: Cell {
      voids.any(zone => zone.cuboid.has(cell))
        == air.enclosed[..number].any(done => is_in(cell, done))
    }

    voids += filled(void, :void(number))
  }

  indoors + filled(soil, :soil) + voids + filled(air.outside, :outdoors)
}

fn filled(cuboids: [Cuboid], exposure: Exposure) -> List<Zone> {
  cuboids.map(cuboid => Zone { cuboid, exposure })
}

// All that lies straight out from a face, across no more than the thickness, nearest first.
pub fn Surroundings.neighbors(self, face: Face) -> List<Neighbor> {
  claim every patch: Patch {
    if face.has(patch) { @is_first_of(result, patch) }
  }

  var found = @zones.meeting(face.beyond(@thickness + 1)).map(position => {
    cuboid = @zones.cuboids[position]
    Neighbor { zone: position, cuboid, exposure: @exposures[position], gap: face.gap_to(cuboid) }
  })

  found.sort_by_int(neighbor => neighbor.gap)  // Ties keep the zones' order.
  prove @has_only_neighbors(face, found)
  prove is_nearest_first(found)
  prove every patch: Patch {
    if face.has(patch) { @is_first_of(found, patch) }
  } by {
    first_is_nearest(self, face, found, patch)
  }

  found
}

// Reaches from under the deepest pit up to the sky, and leaves room for a whole probe past the
// farthest cell that a face can see.
fn site_around(parts: [Cuboid], plan: Plan) -> Cuboid {
  claim takes_in(result, parts, plan)

  margin = 2 * (plan.thickness + 1)
  site = hull(parts + plan.covers.map(cover => around_cover(cover))).grown(margin, margin)
  var z = site.z.hull(around_level(plan.ground))
  for terrace in plan.terraces { z = z.hull(around_level(terrace.level)) }
  Cuboid { ..site, z }
}

// The layers of cells just under and just over a level.
fn around_level(level: Int) -> Span { Span { low: level - 1, high: level + 1 } }

fn around_cover(cover: Panel) -> Cuboid {
  cover.rect.extruded(cover.axis, around_level(cover.plane))
}

// The parts of `cuboids` that are under the ground.
fn below_ground(cuboids: [Cuboid], plan: Plan) -> List<Cuboid> {
  claim every cell: Cell {
    is_in(cell, result) == (is_in(cell, cuboids) and is_underground(cell, plan))
  }

  columns = Index(ground_columns(hull(cuboids), plan.ground, plan.terraces))
  cuboids.flat_map(cuboid => overlaps(cuboid, columns))
}

// The parts of `cuboid` that are in any of the others.
fn overlaps(cuboid: Cuboid, others: Index) -> List<Cuboid> {
  claim every cell: Cell {
    is_in(cell, result) == (cuboid.has(cell) and is_in(cell, others.cuboids))
  }

  others.meeting(cuboid).filter_map(position => cuboid.overlap(others.cuboids[position]))
}

// A column for each part of the region that has one ground level. It halves the region until each
// part has, so that a terrace is only compared with those near it.
fn ground_columns(region: Cuboid, ground: Int, terraces: [Terrace]) -> List<Cuboid> {
  claim every cell: Cell {
    is_in(cell, result) == (region.has(cell) and cell.z < level_at(cell, ground, terraces))
  }

  outline = region.outline(:z)
  if terraces.find_last_where(terrace => terrace.rect.contains(outline)) is some(at) {
    return ground_columns(region, terraces[at].level, terraces[at + 1..])
  }

  near = terraces.filter(terrace => terrace.rect.meets(outline))
  if near.is_empty() {
    z = Span.between(region.z.low, min(region.z.high, ground)) else return []
    return [Cuboid { ..region, z }]
  }

  (first, second) = halve(region, near.map(terrace => terrace.rect.extruded(:z, region.z)))
  ground_columns(first, ground, near) + ground_columns(second, ground, near)
}
