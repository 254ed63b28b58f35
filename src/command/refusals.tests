// What the command refuses, with its message and exit code.
import json
import server/scenarios { CommandResult, run_command }
import ../grid { Reservoir }
import ../main { with_tool }
import ../samples { winter }

test "each kind of mistake has its exit code, and prints no plan" with scenarios {
  with_tool(() => {
    expect run_command("", input: `{}`)
      == CommandResult { exit_code: 1, stderr: "shortfall: \"generators\": is needed\n" }
    expect run_command("x")
      == CommandResult { exit_code: 2, stderr: "shortfall: \"x\": no such file or folder\n" }
    refused = run_command(each("winter --weeks 0", "winter --weeks 1000000001", "winter --seed -1"))
    expect refused.exit_code == 2 and refused.stdout == ""
  })
}

test "only a week that was simulated can be listed" with scenarios {
  with_tool(() => {
    refused = run_command("winter --weeks 3 --show-week 4")
    expect refused.exit_code == 2 and refused.stderr.contains("--show-week is above --weeks")
  })
}

test "a misspelled field is refused, and so are levels that don't rise" with scenarios {
  with_tool(() => {
    expect run_command("", input: winter.replace("exempt", "exmept")) == CommandResult {
      exit_code: 1,
      stderr: "shortfall: \"areas[0]\": line 42: exmept isn't allowed here. Did you mean exempt?\n",
    }

    expect run_command("", input: winter.replace("250, 500, 750, 1000", "10, 30, 30"))
      == CommandResult {
        exit_code: 1,
        stderr: "shortfall: \"levels_mw\": must be above 0, and each above the last\n",
      }
  })
}

test "a repeated name is refused with the places of both entries" with scenarios {
  pasted = winter.replace("Old Town", "Hospital\u{a0}Hill").replace("Millbrook", "docks")
  with_tool(() => {
    expect run_command("", input: pasted) == CommandResult {
      exit_code: 1,
      stderr: "shortfall: \"areas\": two have the same name, areas[0] and areas[3]\n",
    }
  })
}

test "of two repeated reservoirs, the refusal has the one that's repeated first" with scenarios {
  var power_grid = samples.steady_grid()
  power_grid.reservoirs = ["Gorge", "High Tarn", "Long Water", "Fourth", "Fifth"].map(
    name => Reservoir { ..power_grid.reservoirs[0], name }
  )
  input =
    json.encode(power_grid).replace("Fourth", " HIGH\u{a0}tarn\u{200b}").replace("Fifth", "gorge")
  with_tool(() => {
    expect run_command("", input: input) == CommandResult {
      exit_code: 1,
      stderr: "shortfall: \"reservoirs\": two have the same name, reservoirs[1] and reservoirs[3]\n",
    }
  })
}

test "a repeated name is refused alike if its list's key has an escape" with scenarios {
  escaped = winter.replace(`"areas"`, `"\u0061reas"`).replace("Docks", "Lakeside")
  with_tool(() => {
    expect run_command("", input: escaped) == CommandResult {
      exit_code: 1,
      stderr: "shortfall: \"areas\": two have the same name, areas[4] and areas[7]\n",
    }
  })
}

test "a Turkish name in capitals is refused as a repeat" with scenarios {
  input = winter.replace("Hospital Hill", "Kadıköy").replace("Northgate", "KADIKÖY")
  with_tool(() => {
    expect run_command("--weeks 1", input: input) == CommandResult {
      exit_code: 1,
      stderr: "shortfall: \"areas\": two have the same name, areas[0] and areas[2]\n",
    }
  })
}

test "a blank feeder is refused with its place" with scenarios {
  input = winter.replace(`"Waterworks"`, `"Waterworks", "feeder": " "`)
  with_tool(() => {
    expect run_command("", input: input) == CommandResult {
      exit_code: 1,
      stderr: "shortfall: \"areas[1].feeder\": must not be blank or have control characters\n",
    }
  })
}
