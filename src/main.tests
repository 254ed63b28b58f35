// These tests run the real main on a simulated machine.
import server/scenarios { CommandResult, run_command }

const winter: [u8] = embed "../examples/winter.json"

fn with_tool(scene: fn()) {
  scenarios.run(main, autostart: false, files: [("winter", winter)], scene)
}

test "the grid comes from a file or from standard input" with scenarios {
  with_tool(() => {
    from_file = run_command("winter")
    expect from_file.stdout.starts_with(
      "6,090 MW of generators and 3,200 MWh of water, for demand of up to 5,200 MW.\n"
    )
    expect run_command("", input: winter) == from_file
  })
}

test "each kind of mistake has its exit code, and prints no plan" with scenarios {
  with_tool(() => {
    expect run_command("", input: `{}`)
      == CommandResult { exit_code: 1, stderr: "shortfall: \"generators\": is needed\n" }
    expect run_command("x")
      == CommandResult { exit_code: 2, stderr: "shortfall: \"x\": no such file or folder\n" }
  })
}
