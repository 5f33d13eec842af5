import ./geometry { Area }
import ./layout { Layout }
import ./parser
import ./surface { Side }
import ./survey { Survey }

const two_floors = """
  thickness 30
  ground -15
  room heated Hall
  box x 0..400 y 0..400 z 0..250
  room heated Studio
  box x 0..400 y 0..400 z 280..530

  """

// The area that has each U-value on one side of a room, with 0 for none.
fn areas(lines: [Str], room: Size, side: Side) -> List<(Int, Area)> {
  layout = Layout.of(parser.parse(two_floors + lines.join("\n")))
  values = UValues.of(layout.plan.u_lines)
  var totals = Map<Int, Area>()
  for piece in Survey.of(layout).pieces[room].filter(piece => piece.face.side == side) {
    for part in values.split(piece, layout.plan.rooms) {
      totals.get_or_insert(part.u else 0, 0) += part.rect.area()
    }
  }

  totals.map((u, area) => (u, area)).sorted()
}

test "a line matches just its own column, where it faces what the line names" {
  lines = ["u walls outdoors 1", "u walls soil 2", "u floor outdoors 3", "u ceiling soil 4"]
  expect areas(lines, 0, :south) == [(1000, 400 * 250)]
  expect areas(lines, 0, :floor) == [(0, 400 * 400)]
}

test "a window takes only a line for windows, even in a ceiling" {
  lines = ["window x 0..100 y 0..100 z 530", "u windows outdoors 5", "u ceiling outdoors 1"]
  expect areas(lines, 1, :ceiling) == [(1000, 400 * 400 - 100 * 100), (5000, 100 * 100)]
}

test "a box matches what's inside it or on its boundary, and nothing farther off" {
  for y in ["-10..0", "0..10", "-5..5"] {
    expect areas(["u walls outdoors 1 x -9..100 y {y} z 0..50"], 0, :south)
      == [(0, 400 * 250 - 100 * 50), (1000, 100 * 50)]
  }

  for y in ["-10..-1", "1..10"] {
    expect areas(["u walls outdoors 1 x -9..100 y {y} z 0..50"], 0, :south) == [(0, 400 * 250)]
  }
}

test "a line with a box beats one without, and otherwise the last wins" {
  lines = [
    "u walls outdoors 1 x 0..200 y -10..0 z 0..250",
    "u walls outdoors 2 x 150..300 y -10..0 z 0..250",
    "u walls outdoors 3",
    "u walls outdoors 4",
  ]
  expect areas(lines, 0, :south) == [(1000, 150 * 250), (2000, 150 * 250), (4000, 100 * 250)]
}

test "between two heated rooms, what matches one side matches the other" {
  (room, side) = each((Size(0), Side.ceiling), (Size(1), Side.floor))
  expect areas(["u floor rooms 1", "u ceiling rooms 2"], room, side) == [(2000, 400 * 400)]
  for (column, z) in [("floor", "280..300"), ("ceiling", "200..250")] {
    expect areas(["u {column} rooms 1 x 0..100 y 0..400 z {z}"], room, side)
      == [(0, 300 * 400), (1000, 100 * 400)]
  }

  // These boxes hold neither side, or only the side that's in the other column.
  for (column, z) in [("floor", "251..279"), ("floor", "200..250"), ("ceiling", "280..300")] {
    expect areas(["u {column} rooms 1 x 0..100 y 0..400 z {z}"], room, side) == [(0, 400 * 400)]
  }
}
