import ./helpers { squeezed }
import ./output { output_for }
import ./sample_plans { hut }

test "a U-shaped room faces itself, and loses no heat there" {
  output = output_for(hut + "box x 0..140 y 200..500 z 0..250\nbox x 160..300 y 200..500 z 0..250")
  expect squeezed(output).last_items(14) == [
    "Hut (heated) walls floor ceiling windows total",
    "outdoors 39.5000 - 14.4000 - 53.9000",
    "soil - 14.4000 - - 14.4000",
    "itself 15.0000 - - - 15.0000",
    "junction 0.5000 - - - 0.5000",
    "whole surface 55.0000 14.4000 14.4000 - 83.8000",
    "",
    "All heated rooms walls floor ceiling windows total",
    "outdoors 39.5000 - 14.4000 - 53.9000",
    "soil - 14.4000 - - 14.4000",
    "voids - - - - -",
    "unheated rooms - - - - -",
    "",
    "No enclosed voids.",
  ]
}

test "the largest room has an exact area" {
  all = "-1000000000..1000000000"
  output =
    output_for("thickness 1000000000\nground 0\nroom heated All\nbox x {all} y {all} z {all}")
  expect output.lines()
    .any(line => line.starts_with("  whole surface") and line.ends_with(" 2400000000000000.0000"))
}
