import ./helpers { squeezed }
import ./output { output_for }
import ./sample_plans { hut }

test "a U-shaped room faces itself, and loses no heat there" {
  output = output_for(hut + "box x 0..140 y 200..500 z 0..250\nbox x 160..300 y 200..500 z 0..250")
  expect squeezed(output).last_items(14) == [
    "Hut (heated) walls floor ceiling windows total",
    "outdoors 39.5000 - 14.4000 - 53.9000",
    "soil - 14.4000 - - 14.4000",
    "itself 15.0000 - - - 15.0000",
    "junction 0.5000 - - - 0.5000",
    "whole surface 55.0000 14.4000 14.4000 - 83.8000",
    "",
    "All heated rooms walls floor ceiling windows total",
    "outdoors 39.5000 - 14.4000 - 53.9000",
    "soil - 14.4000 - - 14.4000",
    "voids - - - - -",
    "unheated rooms - - - - -",
    "",
    "No enclosed voids.",
  ]
}

test "the largest room has an exact area" {
  all = "-1000000000..1000000000"
  output =
    output_for("thickness 1000000000\nground 0\nroom heated All\nbox x {all} y {all} z {all}")
  expect output.lines()
    .any(line => line.starts_with("  whole surface") and line.ends_with(" 2400000000000000.0000"))
}

test "a window that's listed twice, and overlaps another, is in its column once" {
  plan = """
    thickness 30
    ground -15
    room heated Studio
    box x 0..400 y 0..200 z 0..250
    box x 0..190 y 100..500 z 0..250
    box x 210..400 y 100..500 z 0..250
    window x 50..200 y 0 z 100..200
    window x 50..200 y 0 z 100..200
    window x 150..250 y 0 z 100..200
    """
  expect output_for(plan) == """
    Areas in square meters. Walls, floor and ceiling are net of windows.

    Studio (heated)     walls    floor  ceiling  windows    total
      outdoors        42.5000        -  19.4000   2.0000  63.9000
      soil                  -  19.4000        -        -  19.4000
      itself          15.0000        -        -        -  15.0000
      junction         0.5000        -        -        -   0.5000
      whole surface   58.0000  19.4000  19.4000   2.0000  98.8000

    All heated rooms    walls    floor  ceiling  windows    total
      outdoors        42.5000        -  19.4000   2.0000  63.9000
      soil                  -  19.4000        -        -  19.4000
      voids                 -        -        -        -        -
      unheated rooms        -        -        -        -        -

    No enclosed voids.

    """
}

test "a sunken yard that stops short of a wall's inside face leaves the wall buried" {
  plan = """
    thickness 30
    ground 250
    ground -15 x -500..1000 y -900..-30
    ground -15 x 1500..3000 y -900..0
    ground -100 x 2100..2200 y 100..300
    room heated Buried
    box x 0..500 y 0..400 z 0..250
    window x 100..300 y 0 z 100..200
    room heated Open
    box x 2000..2500 y 0..400 z 0..250
    window x 2100..2300 y 0 z 100..200
    """
  expect output_for(plan) == """
    Areas in square meters. Walls, floor and ceiling are net of windows.

    Buried (heated)     walls    floor  ceiling  windows     total
      outdoors              -        -  20.0000        -   20.0000
      soil            43.0000  20.0000        -   2.0000   65.0000
      whole surface   43.0000  20.0000  20.0000   2.0000   85.0000

    Open (heated)       walls    floor  ceiling  windows     total
      outdoors        10.5000        -  20.0000   2.0000   32.5000
      soil            32.5000  18.0000        -        -   50.5000
      void 1                -   2.0000        -        -    2.0000
      whole surface   43.0000  20.0000  20.0000   2.0000   85.0000

    All heated rooms    walls    floor  ceiling  windows     total
      outdoors        10.5000        -  40.0000   2.0000   52.5000
      soil            75.5000  38.0000        -   2.0000  115.5000
      voids                 -   2.0000        -        -    2.0000
      unheated rooms        -        -        -        -         -

    Enclosed voids, which may be forgotten shafts:
      void 1 lies within x 2100..2200 y 100..300 z -100..0, next to Open

    """
}
