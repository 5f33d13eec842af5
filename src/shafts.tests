// How voids and wells are pointed out, and what covers do to them.
import ./output { output_for }
import ./sample_plans { around_shaft, hut, roof }

test "each void is listed from west to east, with the rooms that face it" {
  lines = """
    ground -400 x 100..200 y 50..150
    room unheated Shed
    box x -900..-600 y 0..200 z 0..250
    ground -90 x -800..-700 y 50..150
    """
  expect output_for(hut + lines).lines().last_items(3) == [
    "Enclosed voids, which may be forgotten shafts:",
    "  void 1 lies within x -800..-700 y 50..150 z -90..0, next to Shed",
    "  void 2 lies within x 100..200 y 50..150 z -400..0, next to Hut",
  ]
}

const hall = "room heated Hall\nbox x 0..800 y 0..600 z 0..280\n"
const wells_heading = "Wells, open above or below, which may be forgotten shafts:"

test "a shaft under a flat roof is pointed out as a well, and still counts as outdoors" {
  expect output_for(around_shaft(ground: -15)) == """
    Areas in square meters. Walls, floor and ceiling are net of windows.

    Office (heated)         walls    floor  ceiling  windows     total
      outdoors            50.9600        -  23.5200        -   74.4800
      soil                      -  23.5200        -        -   23.5200
      heated room Lab     12.8800        -        -        -   12.8800
      whole surface       63.8400  23.5200  23.5200        -  110.8800

    Lab (heated)            walls    floor  ceiling  windows     total
      outdoors            40.8800        -  21.6000        -   62.4800
      soil                      -  21.6000        -        -   21.6000
      heated room Office  12.8800        -        -        -   12.8800
      whole surface       53.7600  21.6000  21.6000        -   96.9600

    All heated rooms        walls    floor  ceiling  windows     total
      outdoors            91.8400        -  45.1200        -  136.9600
      soil                      -  45.1200        -        -   45.1200
      voids                     -        -        -        -         -
      unheated rooms            -        -        -        -         -

    No enclosed voids.
    Wells, open above or below, which may be forgotten shafts:
      well 1 lies within x 300..440 y 230..370 z -30..310, next to Office, Lab

    """
}

test "a shaft above a raised floor is pointed out as a well" {
  attic = "room unheated Attic\nbox x 0..800 y 0..600 z 300..500"
  expect output_for(around_shaft(ground: -80) + attic).lines().last_items(3) == [
    "No enclosed voids.",
    wells_heading,
    "  well 1 lies within x 300..440 y 230..370 z -30..300, next to Office, Lab, Attic",
  ]
}

test "a shaft in the lowest basement is pointed out as a well, and still counts as soil" {
  expect output_for(around_shaft(ground: 0, z: "-310..-30") + hall).lines().last_items(9) == [
    "All heated rooms        walls    floor  ceiling  windows     total",
    "  outdoors            78.4000        -  48.0000        -  126.4000",
    "  soil                91.8400  47.0800        -        -  138.9200",
    "  voids                     -        -        -        -         -",
    "  unheated rooms            -        -        -        -         -",
    "",
    "No enclosed voids.",
    wells_heading,
    "  well 1 lies within x 300..440 y 230..370 z -340..0, next to Office, Lab, Hall",
  ]
}

// The heated rooms' totals, and all that follows them.
fn summary_for(plan: Str) -> Text {
  "All heated" + (output_for(plan).cut_text("All heated").1 else panic("there are no totals"))
}

test "a roof makes the shaft a void, and the ceilings under it still face outdoors" {
  expect output_for(around_shaft(ground: -15) + roof) == """
    Areas in square meters. Walls, floor and ceiling are net of windows.

    Office (heated)         walls    floor  ceiling  windows     total
      outdoors            40.3200        -  23.5200        -   63.8400
      soil                      -  23.5200        -        -   23.5200
      void 1              10.6400        -        -        -   10.6400
      heated room Lab     12.8800        -        -        -   12.8800
      whole surface       63.8400  23.5200  23.5200        -  110.8800

    Lab (heated)            walls    floor  ceiling  windows     total
      outdoors            36.9600        -  21.6000        -   58.5600
      soil                      -  21.6000        -        -   21.6000
      void 1               3.9200        -        -        -    3.9200
      heated room Office  12.8800        -        -        -   12.8800
      whole surface       53.7600  21.6000  21.6000        -   96.9600

    All heated rooms        walls    floor  ceiling  windows     total
      outdoors            77.2800        -  45.1200        -  122.4000
      soil                      -  45.1200        -        -   45.1200
      voids               14.5600        -        -        -   14.5600
      unheated rooms            -        -        -        -         -

    Enclosed voids, which may be forgotten shafts:
      void 1 lies within x 300..440 y 230..370 z -15..310, next to Office, Lab

    """
}

test "a roof that's more than the thickness too high closes nothing, nor does a cover in a room" {
  covers = "cover x 0..800 y 0..600 z 311\ncover x 100 y 0..600 z 0..280"
  expect output_for(around_shaft(ground: -15) + covers) == output_for(around_shaft(ground: -15))
}

test "a roofed shaft above a raised floor is a well until a plinth closes it" {
  raised = around_shaft(ground: -80) + roof
  expect summary_for(raised) == """
    All heated rooms        walls    floor  ceiling  windows     total
      outdoors            91.8400  45.1200  45.1200        -  182.0800
      soil                      -        -        -        -         -
      voids                     -        -        -        -         -
      unheated rooms            -        -        -        -         -

    No enclosed voids.
    Wells, open above or below, which may be forgotten shafts:
      well 1 lies within x 300..440 y 230..370 z -30..310, next to Office, Lab

    """

  plinth = """
    cover x 0 y 0..600 z -80..0
    cover x 800 y 0..600 z -80..0
    cover x 0..800 y 0 z -80..0
    cover x 0..800 y 600 z -80..0
    """
  expect summary_for(raised + plinth) == """
    All heated rooms        walls    floor  ceiling  windows     total
      outdoors            77.2800        -  45.1200        -  122.4000
      soil                      -        -        -        -         -
      voids               14.5600  45.1200        -        -   59.6800
      unheated rooms            -        -        -        -         -

    Enclosed voids, which may be forgotten shafts:
      void 1 lies within x 0..800 y 0..600 z -80..310, next to Office, Lab

    """
}

test "a base slab makes a basement's shaft a void" {
  slab = "cover x 0..800 y 0..600 z -330"
  expect summary_for(around_shaft(ground: 0, z: "-310..-30") + hall + slab) == """
    All heated rooms        walls    floor  ceiling  windows     total
      outdoors            78.4000        -  48.0000        -  126.4000
      soil                77.2800  45.1200        -        -  122.4000
      voids               14.5600   1.9600        -        -   16.5200
      unheated rooms            -        -        -        -         -

    Enclosed voids, which may be forgotten shafts:
      void 1 lies within x 300..440 y 230..370 z -330..0, next to Office, Lab, Hall

    """
}

test "a shaft that's open to the side isn't listed until an outer wall closes it" {
  open = around_shaft(ground: -15).replace("x 440..800", "x 451..800")
  expect output_for(open).ends_with("No enclosed voids.\n")
  expect output_for(open + "cover x 0..800 y 0 z 0..280\ncover x 0..800 y 600 z 0..280")
    .ends_with("  well 1 lies within x 300..451 y 0..600 z -30..310, next to Office, Lab\n")
}

test "covers far from any room can seal a void, but a well there isn't listed" {
  walls = """
    cover x 9000 y 0..100 z 0..5000
    cover x 9100 y 0..100 z 0..5000
    cover x 9000..9100 y 0 z 0..5000
    cover x 9000..9100 y 100 z 0..5000

    """
  expect output_for(hut + walls) == output_for(hut)
  expect output_for(hut + walls + "cover x 9000..9100 y 0..100 z 5000")
    .ends_with("  void 1 lies within x 9000..9100 y 0..100 z 0..5000\n")
}

test "a cover that's as wide as a plan allows doesn't shut out the sky" {
  all = "-1000000000..1000000000"
  expect output_for(hut + "cover x {all} y {all} z {each(-100, 0, 250, 1_000_000_000)}")
    == output_for(hut)
}

type Wall = Int where 0 <= it <= 30
type Width = Int where 31 <= it <= 500
type Level = Int where -100 <= it <= 400

// This knows nothing of how voids and wells are found.
test "a shaft that's walled in is pointed out, whatever is above or below it" (
  width: Width,
  wall: Wall,
  ground: Level,
  attic: Level?,
  cellar: Level?,
  sheets: [Level?; 2],
) {
  var plan = """
    thickness 30
    ground {ground}
    room heated West
    box x -400..0 y -400..900 z 0..280
    room heated East
    box x {width}..900 y -400..900 z 0..280
    room heated South
    box x {wall}..{width} y -400..0 z 0..280
    room heated North
    box x 0..{width - wall} y {width}..900 z 0..280

    """
  all = "x -400..900 y -400..900"
  if attic is some(gap) {
    plan += "room unheated Attic\nbox {all} z {280 + gap.abs()}..900\n"
  }

  if cellar is some(gap) {
    plan += "room unheated Cellar\nbox {all} z -900..{-gap.abs()}\n"
  }

  if sheets[0] is some(gap) { plan += "cover {all} z {280 + gap.abs()}\n" }
  if sheets[1] is some(gap) { plan += "cover {all} z {-gap.abs()}\n" }
  expect output_for(plan).contains(", next to West, East, South, North")
}

// Arts and Music each stand around a void, and the gym around a well.
const courts = """
  thickness 30
  ground -15
  room heated Arts
  box x 0..500 y 0..200 z 0..250
  box x 0..500 y 300..500 z 0..250
  box x 0..200 y 0..500 z 0..250
  box x 300..500 y 0..500 z 0..250
  cover x 0..500 y 0..500 z 280
  room heated Music
  box x 1000..1500 y 0..200 z 0..250
  box x 1000..1500 y 300..500 z 0..250
  box x 1000..1200 y 0..500 z 0..250
  box x 1300..1500 y 0..500 z 0..250
  cover x 1000..1500 y 0..500 z 280
  room heated Gym
  box x 2000..2500 y 0..200 z 0..250
  box x 2000..2500 y 300..500 z 0..250
  box x 2000..2200 y 0..500 z 0..250
  box x 2300..2500 y 0..500 z 0..250
  room heated Lodge
  box x 3000..3300 y 0..300 z 0..250

  """

test "--only lists a chosen room's void by its own number, and counts the other shafts" {
  expect output_for(courts, choice: :only("Music")) == """
    Areas in square meters. Walls, floor and ceiling are net of windows.
    Only rooms that begin with 'Music': 1 of 4.

    Music (heated)      walls    floor  ceiling  windows     total
      outdoors        50.0000        -  24.0000        -   74.0000
      soil                  -  24.0000        -        -   24.0000
      void 2          10.0000        -        -        -   10.0000
      whole surface   60.0000  24.0000  24.0000        -  108.0000

    All heated rooms    walls    floor  ceiling  windows     total
      outdoors        50.0000        -  24.0000        -   74.0000
      soil                  -  24.0000        -        -   24.0000
      voids           10.0000        -        -        -   10.0000
      unheated rooms        -        -        -        -         -

    Enclosed voids, which may be forgotten shafts:
      void 2 lies within x 1200..1300 y 200..300 z -15..280, next to Music
    Elsewhere on the site: voids 1, wells 1.

    """
}

test "--only doesn't say that there are no voids if they're all elsewhere" {
  expect output_for(courts, choice: :only("Gym")) == """
    Areas in square meters. Walls, floor and ceiling are net of windows.
    Only rooms that begin with 'Gym': 1 of 4.

    Gym (heated)        walls    floor  ceiling  windows     total
      outdoors        60.0000        -  24.0000        -   84.0000
      soil                  -  24.0000        -        -   24.0000
      whole surface   60.0000  24.0000  24.0000        -  108.0000

    All heated rooms    walls    floor  ceiling  windows     total
      outdoors        60.0000        -  24.0000        -   84.0000
      soil                  -  24.0000        -        -   24.0000
      voids                 -        -        -        -         -
      unheated rooms        -        -        -        -         -

    Wells, open above or below, which may be forgotten shafts:
      well 1 lies within x 2200..2300 y 200..300 z -30..280, next to Gym
    Elsewhere on the site: voids 2, wells 0.

    """
}

// The lines that follow the report's tables.
fn notes_for(plan: Str, prefix: Str) -> List<Text> {
  lines = output_for(plan, choice: :only(prefix)).lines().map(line => Text(line))
  copy lines[1 + (lines.find_last_where(line => line.is_empty()) else panic("no tables"))..]
}

test "--only leaves out both headings if no shaft is next to a chosen room" {
  expect notes_for(courts, "Lodge") == ["Elsewhere on the site: voids 2, wells 1."]
  expect notes_for(
    around_shaft(ground: -15) + "room heated Far\nbox x 2000..2100 y 0..99 z 0..99",
    "Far",
  ) == ["No enclosed voids.", "Elsewhere on the site: voids 0, wells 1."]
}

test "a listed void or well still names the rooms that aren't chosen" {
  expect notes_for(around_shaft(ground: -15), "Lab") == [
    "No enclosed voids.",
    wells_heading,
    "  well 1 lies within x 300..440 y 230..370 z -30..310, next to Office, Lab",
  ]

  expect notes_for(around_shaft(ground: -15) + roof, "Lab") == [
    "Enclosed voids, which may be forgotten shafts:",
    "  void 1 lies within x 300..440 y 230..370 z -15..310, next to Office, Lab",
  ]
}

test "a void that no room faces is counted, even if every room is chosen" {
  tank = """
    cover x 9000 y 0..100 z 0..500
    cover x 9100 y 0..100 z 0..500
    cover x 9000..9100 y 0 z 0..500
    cover x 9000..9100 y 100 z 0..500
    cover x 9000..9100 y 0..100 z 500
    """
  expect notes_for(hut + tank, "Hut") == ["Elsewhere on the site: voids 1, wells 0."]
}

test "a roofed shaft that soil fills in part is both a void and a well" {
  expect output_for(around_shaft(ground: 100) + roof) == """
    Areas in square meters. Walls, floor and ceiling are net of windows.

    Office (heated)         walls    floor  ceiling  windows     total
      outdoors            25.9200        -  23.5200        -   49.4400
      soil                18.2000  23.5200        -        -   41.7200
      void 1               6.8400        -        -        -    6.8400
      heated room Lab     12.8800        -        -        -   12.8800
      whole surface       63.8400  23.5200  23.5200        -  110.8800

    Lab (heated)            walls    floor  ceiling  windows     total
      outdoors            23.7600        -  21.6000        -   45.3600
      soil                14.6000  21.6000        -        -   36.2000
      void 1               2.5200        -        -        -    2.5200
      heated room Office  12.8800        -        -        -   12.8800
      whole surface       53.7600  21.6000  21.6000        -   96.9600

    All heated rooms        walls    floor  ceiling  windows     total
      outdoors            49.6800        -  45.1200        -   94.8000
      soil                32.8000  45.1200        -        -   77.9200
      voids                9.3600        -        -        -    9.3600
      unheated rooms            -        -        -        -         -

    Enclosed voids, which may be forgotten shafts:
      void 1 lies within x 300..440 y 230..370 z 100..310, next to Office, Lab
    Wells, open above or below, which may be forgotten shafts:
      well 1 lies within x 300..440 y 230..370 z -30..310, next to Office, Lab

    """
}
