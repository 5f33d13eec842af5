import ./helpers { squeezed }
import ./output { output_for }
import ./sample_plans { office, office_report }

fn report_for(source: Str, choice: Choice = :whole_site) -> Text {
  output_for(source, :heat, choice)
}

test "boxes give parts of a wall and a floor their own U-values" {
  plan = """
    thickness 30
    ground -15
    temperature heated 20
    temperature outdoors 0
    temperature soil 20
    u walls outdoors 0.5 x 0..400 y -10..0 z 0..530
    u walls outdoors 3 x 100..200 y -10..0 z 0..200
    u walls outdoors 9
    u walls outdoors 1
    u ceiling outdoors 0.25
    u floor rooms 1.5
    u floor rooms 0.5 x 0..100 y 0..400 z 280..300
    room heated Hall
    box x 0..400 y 0..400 z 0..250
    room heated Studio
    temperature 16
    box x 0..400 y 0..400 z 280..530
    """
  expect report_for(plan) == """
    Heat loss in watts.

    Heated rooms      walls  floor  ceiling  windows  total
      Hall              800      -       80        -    880
      Studio            560    -80       64        -    544

    All heated rooms  walls  floor  ceiling  windows  total
      outdoors         1360      -       64        -   1424
      soil                -      -        -        -      -
      voids               -      -        -        -      -
      unheated rooms      -      -        -        -      -
      whole loss       1360      -       64        -   1424

    No enclosed voids.

    """
}

test "a void has a row of its own, and is pointed out after the tables" {
  plan = """
    thickness 30
    ground -15
    room heated Office
    box x 0..300 y 0..600 z 0..280
    box x 300..420 y 0..230 z 0..280
    box x 300..420 y 370..600 z 0..280
    room heated Lab
    box x 440..800 y 0..600 z 0..280
    cover x 0..800 y 0..600 z 310
    temperature heated 21
    temperature outdoors -4
    temperature soil 9
    temperature voids 12.5
    u walls outdoors 0.35
    u ceiling outdoors 0.18
    u floor soil 0.25
    u walls voids 2.125
    """
  expect report_for(plan) == """
    Heat loss in watts.

    Heated rooms      walls  floor  ceiling  windows  total
      Office            545     71      106        -    721
      Lab               394     65       97        -    556

    All heated rooms  walls  floor  ceiling  windows  total
      outdoors          676      -      203        -    879
      soil                -    135        -        -    135
      voids             263      -        -        -    263
      unheated rooms      -      -        -        -      -
      whole loss        939    135      203        -   1278

    Enclosed voids, which may be forgotten shafts:
      void 1 lies within x 300..440 y 230..370 z -15..310, next to Office, Lab

    """
}

// Each hut loses heat only through its floor of one square meter, and they're a kilometer apart.
fn huts(temperatures: [Str], u: Str) -> Text {
  var plan =
    "thickness 30\nground 0\ntemperature outdoors 0\ntemperature soil 0\nu floor soil {u}\n"
  plan += "u walls outdoors 0.001\nu ceiling outdoors 0.001\n"
  for at, temperature in temperatures {
    plan += "room heated H{at}\ntemperature {temperature}\n"
    plan += "box x {at * 100_000}..{at * 100_000 + 100} y 0..100 z 0..1\n"
  }

  plan
}

test "rooms are sorted by their exact totals, and ties keep the plan's order" {
  expect squeezed(report_for(huts(["-3", "5", "5.1", "0", "5"], u: "1")))[3..8]
    == ["H2 - 5 - - 5", "H1 - 5 - - 5", "H4 - 5 - - 5", "H3 - - - - -", "H0 - -3 - - -3"]
}

test "halves round away from zero, and what rounds to zero is a dash" {
  expect squeezed(report_for(huts(["2.5", "0.5", "0.4", "-0.4", "-0.5", "-2.5"], u: "1")))[3..9]
    == [
      "H0 - 3 - - 3", "H1 - 1 - - 1", "H2 - - - - -", "H3 - - - - -", "H4 - -1 - - -1",
      "H5 - -3 - - -3",
    ]
}

test "totals are added up before they're rounded" {
  expect squeezed(report_for(huts(["0.4", "0.4", "0.4", "0.4"], u: "1")))
    .has("whole loss - 2 - - 2")
}

test "a plan with no heated room loses nothing" {
  lines =
    squeezed(report_for("thickness 30\nground 0\nroom unheated Shed\nbox x 0..99 y 0..99 z 0..99"))
  expect lines[2..4] == ["Heated rooms walls floor ceiling windows total", ""]
  expect lines.has("whole loss - - - - -")
}

test "upgrades are ranked by cost per watt, and overlapping ones save no watt twice" {
  expect report_for(office) == office_report
}

test "an upgrade treats no wall that gains heat, or that loses it to a heated room" {
  plan = """
    thickness 30
    ground -15
    temperature heated 20
    temperature unheated 5
    temperature outdoors -3.5
    temperature soil 10
    u walls outdoors 0.3
    u ceiling outdoors 0.2
    u floor soil 0.25
    u walls rooms 2
    u windows rooms 5.7
    room heated Archive
    temperature 14
    box x 0..300 y 0..400 z 0..250
    room heated Lab
    box x 320..820 y 0..400 z 0..250
    window x 320 y 100..200 z 100..200
    room unheated Store
    box x 840..1040 y 0..190 z 0..250
    room unheated Boiler
    box x 840..1040 y 210..400 z 0..250
    temperature 28
    upgrade walls rooms 0.4 price 30 Line the partitions
    """
  expect report_for(plan) == """
    Heat loss in watts.

    Heated rooms            walls  floor  ceiling   windows   total
      Lab                     351     50       94        34     529
      Archive                  23     12       42       -34      43

    All heated rooms        walls  floor  ceiling   windows   total
      outdoors                308      -      136         -     444
      soil                      -     62        -         -      62
      voids                     -      -        -         -       -
      unheated rooms           67      -        -         -      67
      whole loss              374     62      136         -     572

    Upgrades                 area   cost    saves  per watt  so far
      Line the partitions  4.7500    143      114      1.25     114

    Not counted: 0.5000 square meters of junction. Lab has the most, 0.5000.
    No enclosed voids.

    """
}

test "upgrades are compared before rounding, and those that treat nothing come last" {
  plan = """
    thickness 30
    ground -15
    temperature heated 20
    temperature unheated 0
    temperature outdoors 0
    temperature soil 10
    u walls outdoors 1
    u floor soil 0.5
    u ceiling rooms 2
    u ceiling rooms 0.2 x 0..100 y 0..400 z 250..260
    room heated Office
    box x 0..500 y 0..400 z 0..250
    room unheated Attic
    box x 0..500 y 0..400 z 280..400
    upgrade floor soil 0.5 price 80 Same floor
    upgrade floor rooms 0.4 price 16 Thin quilt
    upgrade ceiling outdoors 0.1 price 90 Attic roof
    upgrade ceiling rooms 0.2 x 0..300 y 0..400 z 0..250 price 18 Attic
    upgrade walls outdoors 0.201 price 60 Cladding A
    upgrade walls outdoors 0.2 price 60 Cladding B
    """
  expect report_for(plan) == """
    Heat loss in watts.

    Heated rooms        walls  floor  ceiling   windows   total
      Office              900    100      656         -    1656

    All heated rooms    walls  floor  ceiling   windows   total
      outdoors            900      -        -         -     900
      soil                  -    100        -         -     100
      voids                 -      -        -         -       -
      unheated rooms        -      -      656         -     656
      whole loss          900    100      656         -    1656

    Upgrades             area   cost    saves  per watt  so far
      Attic            8.0000    144      288      0.50     288
      Cladding B      45.0000   2700      720      3.75    1008
      Cladding A      45.0000   2700      719      3.75    1008
      Same floor            -      -        -         -    1008
      Thin quilt            -      -        -         -    1008
      Attic roof            -      -        -         -    1008

    No enclosed voids.

    """
}

// The rows of the upgrades' table.
fn upgrades_for(source: Str) -> List<Text> {
  lines = squeezed(report_for(source))
  heading = lines.find("Upgrades area cost saves per watt so far") else panic("there's no table")
  copy lines[heading + 1..lines.size - 2]
}

test "upgrades that cost the same per watt keep the plan's order, whatever their size" {
  lines = """
    upgrade floor soil 2 price 9 Nothing
    upgrade floor soil 1.5 x 0..50 y 0..100 z 0..1 price 10 Small
    upgrade floor soil 1 price 20 Large
    upgrade floor soil 1 x 0..1 y 0..1 z 0..1 price 20 Speck
    """
  expect upgrades_for(huts(["10"], u: "2") + lines) == [
    "Small 0.5000 5 3 2.00 3",
    "Large 1.0000 20 10 2.00 10",
    "Speck 0.0001 - - 2.00 10",
    "Nothing - - - - 10",
  ]
}

test "a cost per watt rounds half away from zero, and to a dash" {
  lines = "upgrade floor soil 10 price 1 Half\nupgrade floor soil 9.999 price 1 Less"
  expect upgrades_for(huts(["20"], u: "20") + lines)
    == ["Less 1.0000 1 200 - 200", "Half 1.0000 1 200 0.01 200"]
}

test "the largest room's figures are exact, down to one square centimeter" {
  all = "-1000000000..1000000000"
  plan = """
    thickness 0
    ground -1000000000
    temperature heated 99
    temperature outdoors -99
    temperature soil 99
    u walls outdoors 20
    u ceiling outdoors 20
    u ceiling outdoors 19.999 x 0..1 y 0..1 z {all}
    room heated All
    box x {all} y {all} z {all}
    upgrade ceiling outdoors 0.001 price 1000000 Roof
    upgrade walls outdoors 0.001 price 1000000 Walls
    """
  expect squeezed(report_for(plan))[3]
    == "All 6336000000000000000 - 1584000000000000000 - 7920000000000000000"
  expect upgrades_for(plan) == [
    "Walls 1600000000000000.0000 1600000000000000000000 6335683200000000000 252.54 6335683200000000000",
    "Roof 400000000000000.0000 400000000000000000000 1583920800000000000 252.54 7919604000000000000",
  ]
}

// Three floors of 16 square meters, each with 40 of outer wall. The wing has the upper two.
fn floors(hall: Int, wing_1: Int, wing_2: Int) -> Text {
  """
    thickness 30
    ground -15
    temperature outdoors 0
    temperature soil 10
    u walls outdoors 1
    u ceiling outdoors 0.5
    u floor soil 0.5
    u floor rooms 2
    room heated Hall
    temperature {hall}
    box x 0..400 y 0..400 z 0..250
    room heated Wing 1
    temperature {wing_1}
    box x 0..400 y 0..400 z 280..530
    room heated Wing 2
    temperature {wing_2}
    box x 0..400 y 0..400 z 560..810
    upgrade ceiling rooms 0.5 price 10 Quilt
    """
}

test "chosen rooms add up to the whole loss, even if they warm a heated room that isn't chosen" {
  expect report_for(floors(hall: 15, wing_1: 20, wing_2: 18), :only("Wing")) == """
    Heat loss in watts.
    Only rooms that begin with 'Wing': 2 of 3.

    Heated rooms          walls  floor  ceiling  windows  total
      Wing 1                800    160       64        -   1024
      Wing 2                720    -64      144        -    800

    All heated rooms      walls  floor  ceiling  windows  total
      outdoors             1520      -      144        -   1664
      soil                    -      -        -        -      -
      voids                   -      -        -        -      -
      unheated rooms          -      -        -        -      -
      other heated rooms      -    160        -        -    160
      whole loss           1520    160      144        -   1824

    No enclosed voids.

    """
}

test "heat that's gained from a heated room that isn't chosen lowers the whole loss" {
  lines = squeezed(report_for(floors(hall: 15, wing_1: 20, wing_2: 18), :only("Hall")))
  expect lines.has("Hall 600 40 -160 - 480")
  expect lines.has("other heated rooms - - -160 - -160")
  expect lines.has("whole loss 600 40 -160 - 480")
}

test "other heated rooms get no row if what's passed to them comes to nothing" {
  (below, above) = each((20, 20), (15, 25))
  lines = squeezed(report_for(floors(hall: below, wing_1: 20, wing_2: above), :only("Wing 1")))
  expect lines[10..12] == ["unheated rooms - - - - -", "whole loss 800 - - - 800"]
}

test "lining a loft belongs to the heated room beneath, and not to the attic" {
  plan = floors(hall: 20, wing_1: 20, wing_2: 10).replace("heated Wing 2", "unheated Attic")
  expect squeezed(report_for(plan, :only("Wing"))).has("Quilt 16.0000 160 240 0.67 240")
  expect not report_for(plan, :only("Attic")).contains("Upgrades")
}

// README.md's worked example, without the upgrades at its end.
const bare_office: Text = Text(office.cut_text("upgrade ").0)

const cellar = """
  temperature unheated 5
  room unheated Cellar
  box x 0..500 y 0..400 z -250..-20

  """

test "a floor over a cellar and a ceiling under a loft each keep their own U-value and upgrade" {
  attic = "room unheated Attic\nbox x 0..500 y 0..400 z 270..450\n"
  values = each("u floor rooms 2\nu ceiling rooms 0.2\n", "u ceiling rooms 0.2\nu floor rooms 2\n")
  loft = "upgrade ceiling rooms 0.1 price 30 Loft"
  expect report_for(bare_office + cellar + attic + values + loft) == """
    Heat loss in watts.

    Heated rooms        walls  floor  ceiling   windows   total
      Office             1613    600       60       240    2513

    All heated rooms    walls  floor  ceiling   windows   total
      outdoors           1613      -        -       240    1853
      soil                  -      -        -         -       -
      voids                 -      -        -         -       -
      unheated rooms        -    600       60         -     660
      whole loss         1613    600       60       240    2513

    Upgrades             area   cost    saves  per watt  so far
      Loft            20.0000    600       30     20.00      30

    No enclosed voids.

    """
}

test "a box counts before the heated room's own side, and between heated rooms the last line wins" {
  lines = """
    room heated Studio
    temperature 15
    box x 0..500 y 0..400 z 270..520
    room unheated Attic
    box x 0..500 y 0..400 z 540..700
    u ceiling rooms 0.2
    u floor rooms 2
    u floor rooms 1 x 0..100 y 0..400 z 530..550
    u ceiling rooms 0.5 x 0..50 y 0..400 z 500..530
    u floor rooms 3 x 0..50 y 0..400 z 530..550
    upgrade floor rooms 0.4 x 0..250 y 0..400 z -30..10 price 24 200mm wool for rooms 1..2
    upgrade floor rooms 0.1 x 0..500 y 0..400 z 530..550 price 30 50 mm attic boards
    """
  expect report_for(bare_office + cellar + lines) == """
    Heat loss in watts.

    Heated rooms                   walls  floor  ceiling   windows   total
      Office                        1613    600      200       240    2653
      Studio                        1350   -200       62         -    1212

    All heated rooms               walls  floor  ceiling   windows   total
      outdoors                      2963      -        -       240    3203
      soil                             -      -        -         -       -
      voids                            -      -        -         -       -
      unheated rooms                   -    600       62         -     662
      whole loss                    2963    600       62       240    3865

    Upgrades                        area   cost    saves  per watt  so far
      200mm wool for rooms 1..2  10.0000    240      240      1.00     240
      50 mm attic boards               -      -        -         -     240

    No enclosed voids.

    """
}

// The cube doesn't fit under the slab, so the floor above it is a junction.
fn office_over_slab(east: Int) -> Text {
  bare_office.replace("ground -15", "ground -45")
    + "u floor outdoors 0.7\ncover x 0..{east} y 0..400 z -20\n"
}

test "a floor that a cover turns into a junction loses nothing, and is pointed out" {
  expect report_for(office_over_slab(east: 500)) == """
    Heat loss in watts.

    Heated rooms      walls  floor  ceiling  windows  total
      Office           1613      -      600      240   2453

    All heated rooms  walls  floor  ceiling  windows  total
      outdoors         1613      -      600      240   2453
      soil                -      -        -        -      -
      voids               -      -        -        -      -
      unheated rooms      -      -        -        -      -
      whole loss       1613      -      600      240   2453

    Not counted: 20.0000 square meters of junction. Office has the most, 20.0000.
    No enclosed voids.

    """
}

test "only the chosen heated rooms' junctions are added up, and a tie goes to the earlier room" {
  labs = """
    room heated Lab 2
    box x 1000..1300 y 0..400 z 0..250
    room heated Lab 1
    box x 2000..2300 y 0..400 z 0..250
    room unheated Lab store
    box x 3000..3600 y 0..400 z 0..250
    """
  expect report_for(office_over_slab(east: 4000) + labs, :only("Lab")) == """
    Heat loss in watts.
    Only rooms that begin with 'Lab': 3 of 4.

    Heated rooms      walls  floor  ceiling  windows  total
      Lab 2            1313      -      360        -   1673
      Lab 1            1313      -      360        -   1673

    All heated rooms  walls  floor  ceiling  windows  total
      outdoors         2625      -      720        -   3345
      soil                -      -        -        -      -
      voids               -      -        -        -      -
      unheated rooms      -      -        -        -      -
      whole loss       2625      -      720        -   3345

    Not counted: 24.0000 square meters of junction. Lab 2 has the most, 12.0000.
    No enclosed voids.

    """
}

test "rooms 1 cm too far apart both face outdoors, and a box that matches nothing is ignored" {
  plan = """
    thickness 30
    ground -15
    temperature heated 20
    temperature outdoors -5
    temperature soil 10
    u walls outdoors 1.5
    u ceiling outdoors 1.2
    u floor soil 0.7
    u floor outdoors 1
    u walls outdoors 0.2 x 0..500 y 401..430 z 0..250
    room heated Office
    box x 0..500 y 0..400 z 0..250
    room heated Upstairs
    box x 0..500 y 0..400 z 281..531
    """
  expect report_for(plan) == """
    Heat loss in watts.

    Heated rooms      walls  floor  ceiling  windows  total
      Upstairs         1688    500      600        -   2788
      Office           1688    140      600        -   2428

    All heated rooms  walls  floor  ceiling  windows  total
      outdoors         3375    500     1200        -   5075
      soil                -    140        -        -    140
      voids               -      -        -        -      -
      unheated rooms      -      -        -        -      -
      whole loss       3375    640     1200        -   5215

    No enclosed voids.

    """
}
