import ./helpers { refusal }
import ./layout { Layout }
import ./parser

fn flows_for(lines: [Str]) -> List<List<Flow>> {
  layout = Layout.of(parser.parse(lines.join("\n")))
  flows_of(layout.plan, Survey.of(layout))
}

fn watts(lines: [Str]) -> List<Power> {
  flows_for(lines).map(own => own.sum(flow => flow.loss()) / one_watt)
}

// The hall has 30 square meters of outer wall, and 10 next to the lab. Its floor has 16.
const site = "thickness 30\nground 0"
const hall = "room heated Hall\nbox x 0..400 y 0..400 z 0..250"
const lab = "room heated Lab\nbox x 420..820 y 0..400 z 0..250"
const store = "room unheated Store\nbox x 420..820 y 0..400 z 0..250"
const mild = "temperature heated 20\ntemperature outdoors 20\ntemperature soil 20"

test "a surface loses its area, times its U-value, times the difference in temperature" {
  temperatures = "temperature heated 20\ntemperature outdoors -5\ntemperature soil 22.5"
  values = "u walls outdoors 1.5\nu ceiling outdoors 0.25\nu floor soil 0.1"
  expect watts([site, hall, temperatures, values]) == [1500 + 100 - 4]
}

test "what one heated room loses to another, that one gains" {
  values = "u walls rooms 2\nu walls outdoors 1\nu ceiling outdoors 1\nu floor soil 1"
  expect watts([site, hall, lab, "temperature 21", mild, values]) == [-20, 20 + 30 + 16 + 16]
}

test "a disagreement between two rooms is noticed" {
  lines = [site, hall, lab, "temperature 21", mild, "u walls rooms 2"].join("\n")
    + "\nu walls outdoors 1\nu ceiling outdoors 1\nu floor soil 1"
  rooms = parser.parse(lines).rooms
  flows = flows_for([lines])
  expect is_balanced(flows, rooms)
  expect not is_balanced([flows[0], []], rooms)
  expect not is_balanced([flows[0].map(flow => Flow { ..flow, u: 2001 }), flows[1]], rooms)
}

test "no U-value is needed between equal temperatures, and an unheated room needs nothing" {
  expect watts([site, hall, lab, mild]) == [0, 0]
  expect watts([site, hall, store, "temperature 0", mild, "u walls rooms 1"]) == [200, 0]
  expect watts([site, store]) == [0]
}

test "junctions and a room's own partitions lose nothing" {
  wings = "box x 0..190 y 400..600 z 0..250\nbox x 210..400 y 400..600 z 0..250"
  temperatures = "temperature heated 20\ntemperature outdoors 10\ntemperature soil 20"
  values = "u walls outdoors 1\nu ceiling outdoors 5\nu walls rooms 9"
  expect watts([site, hall, wings, temperatures, values]) == [495 + 1180]
}

test "a missing temperature is refused at the first heated room that needs it" {
  hint = "has no temperature. Add a line that begins 'temperature"
  for (lines, message) in [
    ("{store}\n{hall}", "5: Hall {hint} heated'"),
    ("{hall}\n{mild_without(:outdoors)}", "3: Hall faces outdoors, which {hint} outdoors'"),
    ("{hall}\n{mild_without(:soil)}", "3: Hall faces soil, which {hint} soil'"),
    (
      "{hall}\n{mild}\nground -99 x 100..200 y 100..200",
      "3: Hall faces void 1, which {hint} voids'",
    ),
    ("{hall}\n{store}\n{mild}", "3: Hall faces unheated room Store, which {hint} unheated'"),
    (
      "{hall}\ntemperature 20\n{lab}\n{mild_without(:heated)}",
      "3: Hall faces heated room Lab, which {hint} heated'",
    ),
  ] {
    expect refusal("{site}\n{lines}", :heat) == message
  }
}

fn mild_without(environment: Environment) -> Text {
  mild.replace("temperature {environment.name}", "#")
}

test "a U-value that's missing for one square centimeter is refused, with its place" {
  lines = [
    site,
    hall,
    mild.replace("soil 20", "soil 19.9"),
    "u floor soil 1 x 1..400 y 0..400 z 0..1",
    "u floor soil 1 x 0..400 y 1..400 z 0..1",
  ]
  expect refusal(lines.join("\n"), :heat)
    == "3: Hall has no U-value at x 0..1 y 0..1 z 0. Add a line that begins 'u floor soil'"
}
