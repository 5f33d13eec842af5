import ./labels

fn box(x: (Int, Int), y: (Int, Int), z: (Int, Int)) -> Cuboid {
  Cuboid {
    x: Span { low: x.0, high: x.1 },
    y: Span { low: y.0, high: y.1 },
    z: Span { low: z.0, high: z.1 },
  }
}

// Walls around the square low..high, with an opening of this width in the north one.
fn yard(low: Int, high: Int, z: (Int, Int), opening: Int = 0) -> List<Cuboid> {
  [
    box((low - 50, low), (low, high), z),
    box((high, high + 50), (low, high), z),
    box((low, high), (low - 50, low), z),
    box((low + opening, high), (high, high + 50), z),
  ]
}

fn bounds_of_wells(obstacles: [Cuboid]) -> List<Text> {
  clearance = Clearance.of(hull(obstacles).grown(62, 62), obstacles, [], 30)
  find(clearance).map(well => labels.cuboid(hull(well)))
}

test "a well reaches as far past its walls as the probe can while they hold it" {
  expect bounds_of_wells(yard(0, 100, (0, 300))) == ["x 0..100 y 0..100 z -30..330"]
}

test "a shaft is a well unless the probe can slide out of its side" {
  expect bounds_of_wells(yard(0, 100, (0, 300), opening: 30)).size == 1
  expect bounds_of_wells(yard(0, 100, (0, 300), opening: 31)).is_empty()
}

test "a floor that's open to the side divides a well" {
  walls = yard(0, 100, (0, 300)) + yard(0, 100, (300, 600), opening: 50) + yard(0, 100, (600, 900))
  expect bounds_of_wells(walls) == ["x 0..100 y 0..100 z -30..330", "x 0..100 y 0..100 z 570..930"]
}

test "a shaft that opens into a courtyard is trapped at the levels where the courtyard is" {
  shaft = yard(0, 100, (0, 900), opening: 50)
  expect bounds_of_wells(shaft + yard(-400, 500, (200, 300)))
    == ["x -400..500 y -400..500 z 170..330"]
}

test "wells are ordered by their bounds, and not by where the probe first fits" {
  west_wall = box((0, 50), (0, 600), (0, 100))
  east_wall = box((900, 950), (0, 600), (0, 100))
  north_wall = box((0, 950), (600, 650), (0, 100))
  ell: List<Cuboid> = [
    west_wall,
    east_wall,
    north_wall,
    box((0, 500), (0, 400), (0, 100)),
    box((500, 900), (-50, 0), (0, 100)),
  ]
  expect bounds_of_wells(ell + yard(50, 150, (500, 600)))
    == ["x 50..900 y 0..600 z -30..130", "x 50..150 y 50..150 z 470..630"]
}
