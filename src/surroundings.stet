// Maps the site: where its rooms, soil, voids and outdoor air are. All the rest is solid.
part proofs/surroundings

import ./geometry { Cell, Cuboid, Span, hull, is_in }
import ./index { Index }
import ./layout { Layout }
import ./plan { Plan, Room }
import ./space { Spaces }
import ./surface { Face, Patch }
import ./tiling

// What a part of a room's surface faces. Rooms and voids are given by position. A junction is solid
// for more than a wall's thickness, as where a partition meets a wall end on.
pub type Exposure = outdoors | soil | void(Size) | room(Size) | junction

pub type Surroundings {
  pub readonly voids: List<Cuboid>,  // the bounds of each
  zones: Index,
  exposures: List<Exposure>,  // for each zone
  pub readonly thickness: Size,
}
  claim @exposures.size == @zones.cuboids.size

// What fills a cell, or none if it's solid. Where zones overlap, the first one wins.
pub spec fn Surroundings.at(self, cell: Cell) -> Exposure? {
  @exposures.get(try @zones.cuboids.find_where(zone => zone.has(cell)))
}

// How much solid lies straight out from a patch, or none if it's more than the thickness.
pub spec fn Surroundings.gap(self, patch: Patch) -> Int? {
  claim if result is some(gap) { 0 <= gap <= @thickness and @at(patch.cell(gap)) is not none }

  claim every step in 0..(result else @thickness + 1) { @at(patch.cell(step)) is none }

  range_list(0, @thickness + 1).find_where(step => @at(patch.cell(step)) is not none)
}

// The nearest thing that's straight out from a patch, within the thickness.
pub spec fn Surroundings.faced_by(self, patch: Patch) -> Exposure {
  gap = @gap(patch) else return :junction
  @at(patch.cell(gap)) else :junction
}

pub data Neighbor { zone: Size, cuboid: Cuboid, exposure: Exposure, gap: Int }

pub spec fn Neighbor.is_opposite(self, patch: Patch) -> Bool {
  @cuboid.across(patch.side.axis).has(patch.spot)
}

// The first of the neighbors that's opposite the patch is the nearest thing to it.
pub spec fn Surroundings.is_first_of(self, neighbors: [Neighbor], patch: Patch) -> Bool {
  if neighbors.find_where(neighbor => neighbor.is_opposite(patch)) is some(first) {
    @gap(patch) == neighbors[first].gap and @faced_by(patch) == neighbors[first].exposure
  } else {
    @gap(patch) is none
  }
}

// A cell is mapped as a room exactly when it's in that room.
pub spec fn Surroundings.has_rooms(self, rooms: [Room]) -> Bool {
  (every cell: Cell {
    if @at(cell) is some(:room(number)) {
      number < rooms.size and is_in(cell, rooms[number].shape())
    }
  })
    and every number, room in rooms {
      every cell: Cell {
        if is_in(cell, room.shape()) { @at(cell) is some(:room(found)) and found == number }
      }
    }
}

pub fn Surroundings.of(layout: Layout) -> Surroundings {
  claim result.thickness == layout.plan.thickness
  claim result.has_rooms(layout.plan.rooms)

  plan = layout.plan
  rooms = layout.boxes.cuboids
  site = site_around(rooms, plan)

  // Soil only fills what's open to the outside, so a basement's walls and voids stay what they are.
  unbuilt = space.explore(site, rooms, plan.thickness).outside
  soil = below_ground(unbuilt, plan)
  air = space.explore(site, rooms + soil, plan.thickness)

  zones = zones_of(layout, soil, air)
  map = Surroundings {
    voids: air.enclosed.map(void => hull(void)),
    zones: Index(zones.map(zone => zone.cuboid)),
    exposures: zones.map(zone => zone.exposure),
    thickness: plan.thickness,
  }

  prove every cell: Cell { map.at(cell) == first_at(zones, cell) }
  map
}

data Zone { cuboid: Cuboid, exposure: Exposure }

spec fn first_at(zones: [Zone], cell: Cell) -> Exposure? {
  zones[try zones.find_where(zone => zone.cuboid.has(cell))].exposure
}

// Voids come before the outdoors, so that they win the corners where the two overlap.
fn zones_of(layout: Layout, soil: [Cuboid], air: Spaces) -> List<Zone> {
  claim every cell: Cell {
    if layout.boxes.cuboids.find_where(box => box.has(cell)) is some(box) {
      first_at(result, cell) == :room(layout.owners[box])
    } else if is_in(cell, soil) {
      first_at(result, cell) == :soil
    } else if any void in air.enclosed { is_in(cell, void) } {
      first_at(result, cell) is some(:void(number))
        and number < air.enclosed.size
        and is_in(cell, air.enclosed[number])
    } else if is_in(cell, air.outside) {
      first_at(result, cell) == :outdoors
    } else {
      first_at(result, cell) is none
    }
  }

  boxes = layout.boxes.cuboids
  rooms =
    List.filled_by(boxes.size, at => Zone { cuboid: boxes[at], exposure: :room(layout.owners[at]) })
  var voids = List<Zone>()
  for number, void in air.enclosed {
    invariant every zone in voids {
      zone.exposure is :void(done) and done < number and air.enclosed[done].has(zone.cuboid)
    }

    invariant every cell: Cell {
      voids.any(zone => zone.cuboid.has(cell))
        == air.enclosed[..number].any(done => is_in(cell, done))
    }

    voids += filled(void, :void(number))
  }

  rooms + filled(soil, :soil) + voids + filled(air.outside, :outdoors)
}

fn filled(cuboids: [Cuboid], exposure: Exposure) -> List<Zone> {
  cuboids.map(cuboid => Zone { cuboid, exposure })
}

// All that lies straight out from a face, across no more than the thickness, nearest first.
pub fn Surroundings.neighbors(self, face: Face) -> List<Neighbor> {
  claim every patch: Patch {
    if face.has(patch) { @is_first_of(result, patch) }
  }

  var found = @zones.meeting(face.beyond(@thickness + 1)).map(position => {
    cuboid = @zones.cuboids[position]
    Neighbor { zone: position, cuboid, exposure: @exposures[position], gap: face.gap_to(cuboid) }
  })

  found.sort_by_int(neighbor => neighbor.gap)  // Ties keep the zones' order.
  prove @has_only_neighbors(face, found)
  prove is_nearest_first(found)
  prove every patch: Patch {
    if face.has(patch) { @is_first_of(found, patch) }
  } by {
    first_is_nearest(self, face, found, patch)
  }

  found
}

// Reaches from under the deepest pit up to the sky, and leaves room for a whole probe past the
// farthest cell that a face can see.
fn site_around(rooms: [Cuboid], plan: Plan) -> Cuboid {
  margin = 2 * (plan.thickness + 1)
  site = hull(rooms).grown(margin, margin)
  var z = site.z.hull(around_level(plan.ground))
  for terrace in plan.terraces { z = z.hull(around_level(terrace.level)) }
  Cuboid { ..site, z }
}

// The soil's top layer of cells, and the air's lowest.
fn around_level(level: Int) -> Span { Span { low: level - 1, high: level + 1 } }

// The parts of `cuboids` that are under the ground.
fn below_ground(cuboids: [Cuboid], plan: Plan) -> List<Cuboid> {
  bounds = hull(cuboids)
  terraces = plan.terraces.reversed()
  tiles = tiling.split(bounds.across(:z), terraces.map(terrace => terrace.rect))
  columns = Index(tiles.filter_map(tile => {
    level = if tile.cover is some(at) { terraces[at].level } else { plan.ground }
    Span.between(bounds.z.low, level).map(depth => tile.rect.extruded(:z, depth))
  }))

  cuboids.flat_map(cuboid => {
    columns.meeting(cuboid).filter_map(position => cuboid.overlap(columns.cuboids[position]))
  })
}
