// Maps the site: where its rooms, soil, voids and outdoor air are. All the rest is solid.
import ./geometry { Cuboid, Span, hull }
import ./index { Index }
import ./layout { Layout }
import ./plan { Plan }
import ./space
import ./surface { Face }
import ./tiling

// What a part of a room's surface faces. Rooms and voids are given by position. A junction is solid
// for more than a wall's thickness, as where a partition meets a wall end on.
pub type Exposure = outdoors | soil | void(Size) | room(Size) | junction

pub type Surroundings {
  pub readonly voids: List<Cuboid>,  // the bounds of each
  zones: Index,
  exposures: List<Exposure>,  // for each zone
  thickness: Size,
}

pub data Neighbor { cuboid: Cuboid, exposure: Exposure, gap: Int }

pub fn Surroundings.of(layout: Layout) -> Surroundings {
  plan = layout.plan
  rooms = layout.boxes.cuboids
  site = site_around(rooms, plan)

  // Soil only fills what's open to the outside, so a basement's walls and voids stay what they are.
  unbuilt = space.explore(site, rooms, plan.thickness).outside
  soil = below_ground(unbuilt, plan)
  air = space.explore(site, rooms + soil, plan.thickness)

  // Voids come before the outdoors, so that they win the corners where the two overlap.
  var zones = List<(Cuboid, Exposure)>()
  for position, cuboid in rooms { zones.push((cuboid, :room(layout.owners[position]))) }
  for cuboid in soil { zones.push((cuboid, :soil)) }
  for number, void in air.enclosed {
    for cuboid in void { zones.push((cuboid, :void(number))) }
  }

  for cuboid in air.outside { zones.push((cuboid, :outdoors)) }

  Surroundings {
    voids: air.enclosed.map(void => hull(void)),
    zones: Index(zones.map(zone => zone.0)),
    exposures: zones.map(zone => zone.1),
    thickness: plan.thickness,
  }
}

// All that lies straight out from a face, across no more than the thickness, nearest first.
pub fn Surroundings.neighbors(self, face: Face) -> List<Neighbor> {
  var found = @zones.meeting(face.beyond(@thickness + 1)).map(position => {
    cuboid = @zones.cuboids[position]
    Neighbor { cuboid, exposure: @exposures[position], gap: face.gap_to(cuboid) }
  })

  found.sort_by_int(neighbor => neighbor.gap)  // Ties keep the zones' order.
  found
}

// Reaches from under the deepest pit up to the sky, and leaves room for a whole probe past the
// farthest cell that a face can see.
fn site_around(rooms: [Cuboid], plan: Plan) -> Cuboid {
  margin = 2 * (plan.thickness + 1)
  site = hull(rooms).grown(margin, margin)
  var z = site.z.hull(around_level(plan.ground))
  for terrace in plan.terraces { z = z.hull(around_level(terrace.level)) }
  Cuboid { ..site, z }
}

// The soil's top layer of cells, and the air's lowest.
fn around_level(level: Int) -> Span { Span { low: level - 1, high: level + 1 } }

// The parts of `cuboids` that are under the ground.
fn below_ground(cuboids: [Cuboid], plan: Plan) -> List<Cuboid> {
  bounds = hull(cuboids)
  terraces = plan.terraces.reversed()
  tiles = tiling.split(bounds.across(:z), terraces.map(terrace => terrace.rect))
  columns = Index(tiles.filter_map(tile => {
    level = if tile.cover is some(at) { terraces[at].level } else { plan.ground }
    Span.between(bounds.z.low, level).map(depth => tile.rect.extruded(:z, depth))
  }))

  cuboids.flat_map(cuboid => {
    columns.meeting(cuboid).filter_map(position => cuboid.overlap(columns.cuboids[position]))
  })
}
