import csv
import server/scenarios { CommandResult, run_command }
import ./main { with_tool }
import ./output { output_for }
import ./plan { Mistake }
import ./sample_plans { office, unfinished }

const names: List<Text> = ["Lab 1", "Old Lab store", "Lab", "lab annex", "Labor ward", "Büro"]

fn chosen_by(prefix: Str) -> List<Text> {
  names.filter(name => Choice.only(prefix).has(Room { name, is_heated: true, line: 1 }))
}

test "a name has to begin with the text, exactly as it's written" {
  expect chosen_by("Lab") == ["Lab 1", "Lab", "Labor ward"]
  expect chosen_by("Lab ") == ["Lab 1"]
  expect chosen_by("lab") == ["lab annex"]
  expect chosen_by("Bü") == ["Büro"]
  expect chosen_by("Bu\u{308}").is_empty()  // The same letter, typed as a u and an accent.
  expect chosen_by(each("LAB", " Lab", "Lab 12", "store", "Bu", "L*")).is_empty()
}

const labs = """
  thickness 30
  ground -15
  room heated Lab 1
  box x 0..400 y 0..500 z 0..250
  window x 100..300 y 0 z 100..200
  room unheated Old Lab store
  box x 420..620 y 0..500 z 0..250
  room heated Lab 2
  box x 0..400 y 0..500 z 280..530
  room heated lab annex
  box x 2000..2300 y 0..300 z 0..250

  """

test "--only lists just the chosen rooms' pieces, which still name their neighbors" with scenarios {
  with_tool(() => {
    expect run_command("--pieces --only 'Old Lab' -", input: labs) == CommandResult {
      stdout: """
        room,heating,side,faces,kind,x_from,x_to,y_from,y_to,z_from,z_to,square_meters
        Old Lab store,unheated,west,heated room Lab 1,opaque,420,420,0,500,0,250,12.5000
        Old Lab store,unheated,east,outdoors,opaque,620,620,0,500,0,250,12.5000
        Old Lab store,unheated,south,outdoors,opaque,420,620,0,0,0,250,5.0000
        Old Lab store,unheated,north,outdoors,opaque,420,620,500,500,0,250,5.0000
        Old Lab store,unheated,floor,soil,opaque,420,620,0,500,0,0,10.0000
        Old Lab store,unheated,ceiling,outdoors,opaque,420,620,0,500,250,250,10.0000

        """,
    }
  })
}

test "a text that's empty or chooses no room is refused, and quoted" with scenarios {
  mode = each("", "--pieces", "--heat")
  with_tool(() => {
    expect run_command("{mode} --only ffice -", input: office)
      == CommandResult { exit_code: 2, stderr: "walls: no room's name begins with 'ffice'\n" }
    expect run_command("{mode} --only '' -", input: office) == CommandResult {
      exit_code: 2,
      stderr: "walls: --only needs the beginning of a room's name, and '' is empty\n",
    }
  })
}

test "a word in the middle of a name chooses no room" with scenarios {
  with_tool(() => {
    expect run_command("--only store -", input: labs)
      == CommandResult { exit_code: 2, stderr: "walls: no room's name begins with 'store'\n" }
  })
}

test "a mistake anywhere in the plan is refused first, whatever is chosen" with scenarios {
  prefix = each("Lab", "Office", "Nothing", "''")
  shed = "room heated Shed\nbox x 2200..2500 y 0..300 z 0..250\n"
  with_tool(() => {
    expect run_command("--only {prefix} -", input: labs + shed) == CommandResult {
      exit_code: 1,
      stderr: "walls: line 13: Shed overlaps lab annex, whose box is on line 11\n",
    }

    expect run_command("--heat --only {prefix} -", input: unfinished)
      == run_command("--heat -", input: unfinished)
  })
}

test "the text may begin with a dash, as a name may" with scenarios {
  with_tool(() => {
    listing = run_command("--pieces --only -B -", input: labs.replace("lab annex", "-B1")).stdout
    expect csv.rows(listing, ',')[1..].map(row => row[0]) == List.filled(6, "'-B1")
  })
}

test "--only reports on the chosen rooms, and totals just those" with scenarios {
  with_tool(() => {
    expect run_command("--only Lab -", input: labs) == CommandResult {
      stdout: """
        Areas in square meters. Walls, floor and ceiling are net of windows.
        Only rooms that begin with 'Lab': 2 of 4.

        Lab 1 (heated)                   walls    floor  ceiling  windows    total
          outdoors                     30.5000        -        -   2.0000  32.5000
          soil                               -  20.0000        -        -  20.0000
          unheated room Old Lab store  12.5000        -        -        -  12.5000
          heated room Lab 2                  -        -  20.0000        -  20.0000
          whole surface                43.0000  20.0000  20.0000   2.0000  85.0000

        Lab 2 (heated)                   walls    floor  ceiling  windows    total
          outdoors                     45.0000        -  20.0000        -  65.0000
          heated room Lab 1                  -  20.0000        -        -  20.0000
          whole surface                45.0000  20.0000  20.0000        -  85.0000

        All heated rooms                 walls    floor  ceiling  windows    total
          outdoors                     75.5000        -  20.0000   2.0000  97.5000
          soil                               -  20.0000        -        -  20.0000
          voids                              -        -        -        -        -
          unheated rooms               12.5000        -        -        -  12.5000

        No enclosed voids.

        """,
    }
  })
}

const labs_heat = """
  temperature heated 20
  temperature unheated 8
  temperature outdoors -5
  temperature soil 10
  u walls outdoors 1.5
  u ceiling outdoors 1.2
  u floor soil 0.7
  u windows outdoors 4.8
  u walls rooms 2
  upgrade ceiling outdoors 0.2 price 60 New roof
  upgrade walls outdoors 0.25 x 1990..2310 y -10..310 z 0..250 price 120 Annex cladding
  upgrade walls outdoors 0.5 price 20 Cavity fill

  """

test "--heat --only ranks the upgrades on the chosen rooms, without those that treat none"
    with scenarios {
  with_tool(() => {
    expect run_command("--heat --only Lab -", input: labs + labs_heat) == CommandResult {
      stdout: """
        Heat loss in watts.
        Only rooms that begin with 'Lab': 2 of 4.

        Heated rooms        walls  floor  ceiling   windows   total
          Lab 2              1688      -      600         -    2288
          Lab 1              1444    140        -       240    1824

        All heated rooms    walls  floor  ceiling   windows   total
          outdoors           2831      -      600       240    3671
          soil                  -    140        -         -     140
          voids                 -      -        -         -       -
          unheated rooms      300      -        -         -     300
          whole loss         3131    140      600       240    4111

        Upgrades             area   cost    saves  per watt  so far
          Cavity fill     75.5000   1510     1888      0.80    1888
          New roof        20.0000   1200      500      2.40    2388

        No enclosed voids.

        """,
    }
  })
}

test "--heat --only has no heated rooms and no upgrades if just an unheated room is chosen" {
  expect output_for(labs + labs_heat, :heat, :only("Old")) == """
    Heat loss in watts.
    Only rooms that begin with 'Old': 1 of 4.

    Heated rooms      walls  floor  ceiling  windows  total

    All heated rooms  walls  floor  ceiling  windows  total
      outdoors            -      -        -        -      -
      soil                -      -        -        -      -
      voids               -      -        -        -      -
      unheated rooms      -      -        -        -      -
      whole loss          -      -        -        -      -

    No enclosed voids.

    """
}

test "--heat --only counts a partition to a heated room that isn't chosen, but won't line it" {
  plan = """
    thickness 30
    ground -15
    temperature heated 20
    temperature outdoors -5
    temperature soil 10
    u walls outdoors 1.5
    u ceiling outdoors 1.2
    u floor soil 0.7
    u walls rooms 2
    u floor rooms 1
    room heated Lab 1
    box x 0..500 y 0..400 z 0..250
    room heated Lab 2
    temperature 22
    box x 0..500 y 0..400 z 280..530
    room heated Archive
    temperature 14
    box x 520..820 y 0..400 z 0..250
    upgrade walls rooms 0.4 price 30 Line the partition
    upgrade ceiling outdoors 0.2 price 60 New roof
    """
  expect output_for(plan, :heat, :only("Lab")) == """
    Heat loss in watts.
    Only rooms that begin with 'Lab': 2 of 3.

    Heated rooms            walls  floor  ceiling   windows   total
      Lab 2                  1823     40      648         -    2511
      Lab 1                  1433    140      -40         -    1533

    All heated rooms        walls  floor  ceiling   windows   total
      outdoors               3135      -      648         -    3783
      soil                      -    140        -         -     140
      voids                     -      -        -         -       -
      unheated rooms            -      -        -         -       -
      other heated rooms      120      -        -         -     120
      whole loss             3255    140      648         -    4043

    Upgrades                 area   cost    saves  per watt  so far
      New roof            20.0000   1200      540      2.22     540

    No enclosed voids.

    """
}

test "--heat --only refuses a plan for what a room that isn't chosen is missing" {
  plan = """
    thickness 30
    ground -15
    temperature heated 20
    temperature outdoors -5
    temperature soil 10
    u walls outdoors 1.5
    u ceiling outdoors 1.2
    u floor soil 0.7
    u walls rooms 2
    room heated Lab
    box x 2000..2300 y 0..400 z 0..250
    room heated Office
    box x 0..500 y 0..400 z 0..250
    room unheated Store
    box x 520..820 y 0..400 z 0..250
    """
  expect output_for(plan, :heat, :only("Lab")) fails Mistake { line: some(12), .. }
}
