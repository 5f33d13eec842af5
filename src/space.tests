import ./geometry { hull }
import ./surface { Side }

fn cube(low: Int, high: Int) -> Cuboid {
  span = Span { low, high }
  Cuboid { x: span, y: span, z: span }
}

// Six slabs around the cube 0..100, each of which stands 20 cm back from it, so that no two touch.
fn slabs() -> List<Cuboid> {
  Side.all.map(side => {
    face = Face.of(cube(0, 100), side)
    Face { ..face, plane: if side.is_high { 120 } else { -20 } }.beyond(50)
  })
}

test "gaps up to the thickness seal a space, and wider ones don't" {
  sealed = explore(Clearance.of(cube(-200, 200), slabs(), [], 20))
  expect sealed.enclosed.map(parts => hull(parts)) == [cube(-20, 120)]
  expect not sealed.outside.any(part => part.meets(cube(0, 100)))

  leaky = explore(Clearance.of(cube(-200, 200), slabs(), [], 19))
  expect leaky.enclosed.is_empty()
  expect leaky.outside.any(part => part.meets(cube(0, 100)))
}

test "a space that's no wider than the thickness is solid" {
  expect explore(Clearance.of(cube(-400, 400), slabs(), [], 139)).enclosed.size == 1
  expect explore(Clearance.of(cube(-400, 400), slabs(), [], 140)).enclosed.is_empty()
}

// The bounds of the spaces that a cover closes off, in place of the slab on that side.
fn sealed_by_cover(side: Side, distance: Int, thickness: Thickness) -> List<Cuboid> {
  others = slabs().filter(slab => slab != slabs()[Int(side)])
  plane = if side.is_high { 100 + distance } else { -distance }
  cover = Panel { axis: side.axis, plane, rect: cube(-20, 120).outline(side.axis) }
  explore(Clearance.of(cube(-200, 200), others, [cover], thickness)).enclosed
    .map(void => hull(void))
}

test "a cover on any side seals a space, across a gap up to the thickness" {
  side = each(Side.all)
  expect sealed_by_cover(side, 20, thickness: 30) == [cube(-20, 120)]
  expect sealed_by_cover(side, 30, thickness: 30).size == 1
  expect sealed_by_cover(side, 31, thickness: 30).is_empty()
}

test "a cover has no thickness, so the probe touches it from both sides" {
  cover = Panel { axis: each(Axis.all), plane: 50, rect: cube(0, 100).outline(:z) }
  outside = explore(Clearance.of(cube(-200, 200), [], [cover], each(1, 30))).outside
  expect unblocked(cube(-200, 200), outside).is_empty()
}
