// The command line, its exit codes and its messages, with the real main on a simulated machine.
import server/scenarios { CommandResult, run_command, start_command }
import ./sample_plans { annex, annex_report, around_shaft, hut, office, office_report, unfinished }

pub fn with_tool(scene: fn()) {
  scenarios.run(main, autostart: false, files: [("annex", annex)], scene)
}

test "the example's report" with scenarios {
  with_tool(() => {
    expect run_command("annex") == CommandResult { stdout: annex_report }
  })
}

test "the worked example's heat loss" with scenarios {
  with_tool(() => {
    expect run_command("--heat -", input: office) == CommandResult { stdout: office_report }
  })
}

const readme: Str = embed "../README.md"
const cabin: Str = embed "../examples/cabin.plan"

fn indented(text: Str) -> Text {
  text.lines().map(line => if line.is_empty() { "\n" } else { "    {line}\n" }).join("")
}

test "README.md shows its plans, and what they print, as they are" with scenarios {
  (plan, command) = each((cabin, "-"), (office, "--heat -"))
  with_tool(() => {
    result = run_command(command, input: plan)
    expect result.exit_code == 0
    expect readme.contains(indented(plan)) and readme.contains(indented(result.stdout))
  })
}

test "a cover that isn't flat is refused with its line" with scenarios {
  with_tool(() => {
    expect run_command("-", input: around_shaft(ground: -15) + "cover x 0..800 y 0..600 z 280..310")
      == CommandResult {
        exit_code: 1,
        stderr: "walls: line 9: a cover is flat, so it has two ranges and one single number\n",
      }
  })
}

test "a refused plan gives no areas" with scenarios {
  with_tool(() => {
    expect run_command("-", input: hut + "room heated Den\nbox x 0..1 y 0..1 z 0..1")
      == CommandResult {
        exit_code: 1,
        stderr: "walls: line 6: Den overlaps Hut, whose box is on line 4\n",
      }

    expect run_command("-", input: "") == CommandResult {
      exit_code: 1,
      stderr: "walls: the plan needs a line such as 'thickness 40'\n",
    }
  })
}

test "the command line" with scenarios {
  with_tool(() => {
    expect run_command("x")
      == CommandResult { exit_code: 2, stderr: "walls: \"x\": no such file or folder\n" }
    expect run_command("").exit_code == 2
    expect run_command("--help").stdout.contains("usage")
  })
}

test "only --heat refuses a plan that's missing a U-value" with scenarios {
  with_tool(() => {
    expect run_command("--heat -", input: unfinished) == CommandResult {
      exit_code: 1,
      stderr: "walls: line 13: Lab has no U-value at x 719..720 y 0 z 100..200. "
        + "Add a line that begins 'u windows outdoors'\n",
    }

    expect run_command("-", input: unfinished) == CommandResult {
      stdout: """
        Areas in square meters. Walls, floor and ceiling are net of windows.

        Office (heated)         walls    floor  ceiling  windows    total
          outdoors            33.0000        -  20.0000   2.0000  55.0000
          soil                      -  20.0000        -        -  20.0000
          heated room Lab     10.0000        -        -        -  10.0000
          whole surface       43.0000  20.0000  20.0000   2.0000  85.0000

        Lab (heated)            walls    floor  ceiling  windows    total
          outdoors            28.0000        -  15.2000   1.0000  44.2000
          soil                      -  15.2000        -        -  15.2000
          heated room Office  10.0000        -        -        -  10.0000
          whole surface       38.0000  15.2000  15.2000   1.0000  69.4000

        All heated rooms        walls    floor  ceiling  windows    total
          outdoors            61.0000        -  35.2000   3.0000  99.2000
          soil                      -  35.2000        -        -  35.2000
          voids                     -        -        -        -        -
          unheated rooms            -        -        -        -        -

        No enclosed voids.

        """,
    }
  })
}

test "a bad U-value is refused with or without --heat" with scenarios {
  command = each("-", "--heat -", "--pieces -")
  with_tool(() => {
    expect run_command(command, input: unfinished.replace("0.7", "0.7005")) == CommandResult {
      exit_code: 1,
      stderr: "walls: line 8: '0.7005' isn't a U-value from 0.001 to 20, with three decimals at most\n",
    }
  })
}

test "--heat can't be used with --pieces" with scenarios {
  with_tool(() => {
    result = run_command("--heat --pieces annex")
    expect result.exit_code == 2 and result.stdout == ""
    expect result.stderr.contains("--heat can't be used with --pieces")
  })
}

test "a reader that goes away ends the tool with 141" with scenarios {
  with_tool(() => {
    process = start_command("annex")
    process.close_output()
    expect process.wait_for_exit(1m) == 141
  })
}

test "a slip after an upgrade's price is refused, with how to write it" with scenarios {
  command = each("-", "--heat -", "--pieces -")
  with_tool(() => {
    expect run_command(command, input: office.replace("price 500", "price 1 200"))
      == CommandResult {
        exit_code: 1,
        stderr: "walls: line 18: '200' looks like part of the price, so it can't begin the name. "
          + "Write a price with no spaces, as in 'price 1200', and a size with its unit, as in '200mm'\n",
      }

    box = "x 0..500 y 400..430 z 0..250"
    late = office.replace("{box} price 120 North cladding", "price 120 North cladding {box}")
    expect run_command(command, input: late) == CommandResult {
      exit_code: 1,
      stderr: "walls: line 19: 'x 0..500' looks like part of a box, so it can't be in the name. "
        + "Write the box before 'price'\n",
    }
  })
}
