// Why sorting a face's neighbors by their gaps finds the nearest one for each of its patches.
part of surroundings

// The cuboid has some of the cells that lie out from the face, up to this depth.
spec fn is_within_reach(cuboid: Cuboid, face: Face, depth: Int) -> Bool {
  span = cuboid.along(face.side.axis)
  cuboid.outline(face.side.axis).meets(face.rect)
    and if face.side.is_high {
      face.plane < span.high and span.low < face.plane + depth
    } else {
      face.plane - depth < span.high and span.low < face.plane
    }
}

spec fn gap_between(face: Face, cuboid: Cuboid) -> Int {
  span = cuboid.along(face.side.axis)
  max(if face.side.is_high { span.low - face.plane } else { face.plane - span.high }, 0)
}

spec fn Surroundings.has_only_neighbors(self, face: Face, found: [Neighbor]) -> Bool {
  every neighbor in found {
    neighbor.zone < @exposures.size
      and neighbor.cuboid == @zones.cuboids[neighbor.zone]
      and neighbor.exposure == @exposures[neighbor.zone]
      and neighbor.gap == gap_between(face, neighbor.cuboid)
      and is_within_reach(neighbor.cuboid, face, @thickness + 1)
  }
}

spec fn Surroundings.has_all_neighbors(self, face: Face, found: [Neighbor]) -> Bool {
  every zone, cuboid in @zones.cuboids {
    if is_within_reach(cuboid, face, @thickness + 1) {
      any neighbor in found { neighbor.zone == zone }
    }
  }
}

spec fn is_nearest_first(found: [Neighbor]) -> Bool {
  every j, later in found {
    every i in 0..j {
      found[i].gap < later.gap or found[i].gap == later.gap and found[i].zone <= later.zone
    }
  }
}

proof fn first_is_nearest(map: Surroundings, face: Face, found: [Neighbor], patch: Patch) {
  require face.has(patch), map.has_only_neighbors(face, found), map.has_all_neighbors(face, found)
  require is_nearest_first(found)
  claim map.is_first_of(found, patch)

  // Whatever is in the way is among the neighbors.
  prove every step in 0..map.thickness + 1 {
    every cuboid in map.zones.cuboids {
      if cuboid.has(patch.cell(step)) {
        is_within_reach(cuboid, face, map.thickness + 1)
          and gap_between(face, cuboid) <= step
          and cuboid.outline(patch.side.axis).has(patch.spot)
      }
    }
  }

  if found.find_where(neighbor => neighbor.is_opposite(patch)) is some(at) {
    first = found[at]
    prove every step in 0..first.gap { map.at(patch.cell(step)) is none }
    prove every zone in 0..first.zone { not map.zones.cuboids[zone].has(patch.cell(first.gap)) }
  }
}
