// These tests run the real main on a simulated machine.
import csv
import server/scenarios { CommandResult, run_command, start_command }
import ./sample_plans { annex, annex_report, around_shaft, hut, office, office_report, unfinished }

pub fn with_tool(scene: fn()) {
  scenarios.run(main, autostart: false, files: [("annex", annex)], scene)
}

test "the example's report" with scenarios {
  with_tool(() => {
    expect run_command("annex") == CommandResult { stdout: annex_report }
  })
}

test "the worked example's heat loss" with scenarios {
  with_tool(() => {
    expect run_command("--heat -", input: office) == CommandResult { stdout: office_report }
  })
}

test "a cover that isn't flat is refused with its line" with scenarios {
  with_tool(() => {
    expect run_command("-", input: around_shaft(ground: -15) + "cover x 0..800 y 0..600 z 280..310")
      == CommandResult {
        exit_code: 1,
        stderr: "walls: line 9: a cover is flat, so it has two ranges and one single number\n",
      }
  })
}

test "a refused plan gives no areas" with scenarios {
  with_tool(() => {
    expect run_command("-", input: hut + "room heated Den\nbox x 0..1 y 0..1 z 0..1")
      == CommandResult {
        exit_code: 1,
        stderr: "walls: line 6: Den overlaps Hut, whose box is on line 4\n",
      }

    expect run_command("-", input: "") == CommandResult {
      exit_code: 1,
      stderr: "walls: the plan needs a line such as 'thickness 40'\n",
    }
  })
}

test "the command line" with scenarios {
  with_tool(() => {
    expect run_command("x")
      == CommandResult { exit_code: 2, stderr: "walls: \"x\": no such file or folder\n" }
    expect run_command("").exit_code == 2
    expect run_command("--help").stdout.contains("usage")
  })
}

test "only --heat refuses a plan that's missing a U-value" with scenarios {
  with_tool(() => {
    expect run_command("--heat -", input: unfinished) == CommandResult {
      exit_code: 1,
      stderr: "walls: line 13: Lab has no U-value at x 719..720 y 0 z 100..200. "
        + "Add a line that begins 'u windows outdoors'\n",
    }

    expect run_command("-", input: unfinished) == CommandResult {
      stdout: """
        Areas in square meters. Walls, floor and ceiling are net of windows.

        Office (heated)         walls    floor  ceiling  windows    total
          outdoors            33.0000        -  20.0000   2.0000  55.0000
          soil                      -  20.0000        -        -  20.0000
          heated room Lab     10.0000        -        -        -  10.0000
          whole surface       43.0000  20.0000  20.0000   2.0000  85.0000

        Lab (heated)            walls    floor  ceiling  windows    total
          outdoors            28.0000        -  15.2000   1.0000  44.2000
          soil                      -  15.2000        -        -  15.2000
          heated room Office  10.0000        -        -        -  10.0000
          whole surface       38.0000  15.2000  15.2000   1.0000  69.4000

        All heated rooms        walls    floor  ceiling  windows    total
          outdoors            61.0000        -  35.2000   3.0000  99.2000
          soil                      -  35.2000        -        -  35.2000
          voids                     -        -        -        -        -
          unheated rooms            -        -        -        -        -

        No enclosed voids.

        """,
    }
  })
}

test "a bad U-value is refused with or without --heat" with scenarios {
  command = each("-", "--heat -", "--pieces -")
  with_tool(() => {
    expect run_command(command, input: unfinished.replace("0.7", "0.7005")) == CommandResult {
      exit_code: 1,
      stderr: "walls: line 8: '0.7005' isn't a U-value from 0.001 to 20, with three decimals at most\n",
    }
  })
}

test "--heat can't be used with --pieces" with scenarios {
  with_tool(() => {
    result = run_command("--heat --pieces annex")
    expect result.exit_code == 2 and result.stdout == ""
    expect result.stderr.contains("--heat can't be used with --pieces")
  })
}

test "a reader that goes away ends the tool with 141" with scenarios {
  with_tool(() => {
    process = start_command("annex")
    process.close_output()
    expect process.wait_for_exit(1m) == 141
  })
}

const labs = """
  thickness 30
  ground -15
  room heated Lab 1
  box x 0..400 y 0..500 z 0..250
  window x 100..300 y 0 z 100..200
  room unheated Old Lab store
  box x 420..620 y 0..500 z 0..250
  room heated Lab 2
  box x 0..400 y 0..500 z 280..530
  room heated lab annex
  box x 2000..2300 y 0..300 z 0..250

  """

test "--only lists just the chosen rooms' pieces, which still name their neighbors" with scenarios {
  with_tool(() => {
    expect run_command("--pieces --only 'Old Lab' -", input: labs) == CommandResult {
      stdout: """
        room,heating,side,faces,kind,x_from,x_to,y_from,y_to,z_from,z_to,square_meters
        Old Lab store,unheated,west,heated room Lab 1,opaque,420,420,0,500,0,250,12.5000
        Old Lab store,unheated,east,outdoors,opaque,620,620,0,500,0,250,12.5000
        Old Lab store,unheated,south,outdoors,opaque,420,620,0,0,0,250,5.0000
        Old Lab store,unheated,north,outdoors,opaque,420,620,500,500,0,250,5.0000
        Old Lab store,unheated,floor,soil,opaque,420,620,0,500,0,0,10.0000
        Old Lab store,unheated,ceiling,outdoors,opaque,420,620,0,500,250,250,10.0000

        """,
    }
  })
}

test "a text that's empty or chooses no room is refused, and quoted" with scenarios {
  mode = each("", "--pieces", "--heat")
  with_tool(() => {
    expect run_command("{mode} --only ffice -", input: office)
      == CommandResult { exit_code: 2, stderr: "walls: no room's name begins with 'ffice'\n" }
    expect run_command("{mode} --only '' -", input: office) == CommandResult {
      exit_code: 2,
      stderr: "walls: --only needs the beginning of a room's name, and '' is empty\n",
    }
  })
}

test "a word in the middle of a name chooses no room" with scenarios {
  with_tool(() => {
    expect run_command("--only store -", input: labs)
      == CommandResult { exit_code: 2, stderr: "walls: no room's name begins with 'store'\n" }
  })
}

test "a mistake anywhere in the plan is refused first, whatever is chosen" with scenarios {
  prefix = each("Lab", "Office", "Nothing", "''")
  shed = "room heated Shed\nbox x 2200..2500 y 0..300 z 0..250\n"
  with_tool(() => {
    expect run_command("--only {prefix} -", input: labs + shed) == CommandResult {
      exit_code: 1,
      stderr: "walls: line 13: Shed overlaps lab annex, whose box is on line 11\n",
    }

    expect run_command("--heat --only {prefix} -", input: unfinished)
      == run_command("--heat -", input: unfinished)
  })
}

test "the text may begin with a dash, as a name may" with scenarios {
  with_tool(() => {
    listing = run_command("--pieces --only -B -", input: labs.replace("lab annex", "-B1")).stdout
    expect csv.rows(listing, ',')[1..].map(row => row[0]) == List.filled(6, "'-B1")
  })
}

test "--only reports on the chosen rooms, and totals just those" with scenarios {
  with_tool(() => {
    expect run_command("--only Lab -", input: labs) == CommandResult {
      stdout: """
        Areas in square meters. Walls, floor and ceiling are net of windows.
        Only rooms that begin with 'Lab': 2 of 4.

        Lab 1 (heated)                   walls    floor  ceiling  windows    total
          outdoors                     30.5000        -        -   2.0000  32.5000
          soil                               -  20.0000        -        -  20.0000
          unheated room Old Lab store  12.5000        -        -        -  12.5000
          heated room Lab 2                  -        -  20.0000        -  20.0000
          whole surface                43.0000  20.0000  20.0000   2.0000  85.0000

        Lab 2 (heated)                   walls    floor  ceiling  windows    total
          outdoors                     45.0000        -  20.0000        -  65.0000
          heated room Lab 1                  -  20.0000        -        -  20.0000
          whole surface                45.0000  20.0000  20.0000        -  85.0000

        All heated rooms                 walls    floor  ceiling  windows    total
          outdoors                     75.5000        -  20.0000   2.0000  97.5000
          soil                               -  20.0000        -        -  20.0000
          voids                              -        -        -        -        -
          unheated rooms               12.5000        -        -        -  12.5000

        No enclosed voids.

        """,
    }
  })
}

const labs_heat = """
  temperature heated 20
  temperature unheated 8
  temperature outdoors -5
  temperature soil 10
  u walls outdoors 1.5
  u ceiling outdoors 1.2
  u floor soil 0.7
  u windows outdoors 4.8
  u walls rooms 2
  upgrade ceiling outdoors 0.2 price 60 New roof
  upgrade walls outdoors 0.25 x 1990..2310 y -10..310 z 0..250 price 120 Annex cladding
  upgrade walls outdoors 0.5 price 20 Cavity fill

  """

test "--heat --only ranks the upgrades on the chosen rooms, without those that treat none"
    with scenarios {
  with_tool(() => {
    expect run_command("--heat --only Lab -", input: labs + labs_heat) == CommandResult {
      stdout: """
        Heat loss in watts.
        Only rooms that begin with 'Lab': 2 of 4.

        Heated rooms        walls  floor  ceiling   windows   total
          Lab 2              1688      -      600         -    2288
          Lab 1              1444    140        -       240    1824

        All heated rooms    walls  floor  ceiling   windows   total
          outdoors           2831      -      600       240    3671
          soil                  -    140        -         -     140
          voids                 -      -        -         -       -
          unheated rooms      300      -        -         -     300
          whole loss         3131    140      600       240    4111

        Upgrades             area   cost    saves  per watt  so far
          Cavity fill     75.5000   1510     1888      0.80    1888
          New roof        20.0000   1200      500      2.40    2388

        No enclosed voids.

        """,
    }
  })
}

test "--heat --only has no heated rooms and no upgrades if just an unheated room is chosen" {
  expect output_for(labs + labs_heat, :heat, :only("Old")) == """
    Heat loss in watts.
    Only rooms that begin with 'Old': 1 of 4.

    Heated rooms      walls  floor  ceiling  windows  total

    All heated rooms  walls  floor  ceiling  windows  total
      outdoors            -      -        -        -      -
      soil                -      -        -        -      -
      voids               -      -        -        -      -
      unheated rooms      -      -        -        -      -
      whole loss          -      -        -        -      -

    No enclosed voids.

    """
}

test "a slip after an upgrade's price is refused, with how to write it" with scenarios {
  command = each("-", "--heat -", "--pieces -")
  with_tool(() => {
    expect run_command(command, input: office.replace("price 500", "price 1 200"))
      == CommandResult {
        exit_code: 1,
        stderr: "walls: line 18: '200' looks like part of the price, so it can't begin the name. "
          + "Write a price with no spaces, as in 'price 1200', and a size with its unit, as in '200mm'\n",
      }

    box = "x 0..500 y 400..430 z 0..250"
    late = office.replace("{box} price 120 North cladding", "price 120 North cladding {box}")
    expect run_command(command, input: late) == CommandResult {
      exit_code: 1,
      stderr: "walls: line 19: 'x 0..500' looks like part of a box, so it can't be in the name. "
        + "Write the box before 'price'\n",
    }
  })
}
