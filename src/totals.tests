import ./layout { Layout }
import ./parser
import ./survey { Survey }

test "a half-buried room with a window and a skylight" {
  plan = parser.parse("""
    thickness 30
    ground 100
    room heated Hall
    box x 0..500 y 0..400 z 0..300
    window x 0 y 0..100 z 150..250
    window x 0..50 y 0..50 z 300
    """)
  expect by_exposure(Survey.of(Layout.of(plan)).pieces[0]) == [
    Row {
      exposure: :outdoors,
      areas: Columns { walls: 350_000, ceiling: 197_500, windows: 12_500 },
    },
    Row { exposure: :soil, areas: Columns { walls: 180_000, floor: 200_000 } },
  ]
}
