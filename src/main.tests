// Runs the real main on a simulated machine. The tests here are of what stops a command, and
// end_to_end/ has the rest, by subject.
import server/scenarios { CommandResult, run_command, start_command }
import ./end_to_end/helpers {
  assign_rooms, bad_night, calm_night, judged_at, night_at_the_limits, refused, succeed,
}

// The machine begins with one file, `night`, which holds the bad night.
pub fn with_tool(scene: fn()) {
  night = bad_night()
  scenarios.run(main, autostart: false, files: [("night", night.bytes)], scene)
}

test "a missing file or start is refused" with scenarios {
  with_tool(() => {
    expect run_command("log x {judged_at("00:20")}")
      == CommandResult { exit_code: 2, stderr: "pulses: \"x\": no such file or folder\n" }
    expect run_command("log night").exit_code == 2
  })
}

test "a reader that goes away ends the tool with 141" with scenarios {
  with_tool(() => {
    process = start_command("log night {judged_at("00:20")}")
    process.close_output()
    expect process.wait_for_exit(1m) == 141
  })
}

test "a recording that runs into the future can't make old readings look new" with scenarios {
  with_tool(() => {
    assign_rooms()
    command = "status - {judged_at("00:03")}"
    a_little = run_command(command, input: calm_night() + "0 {30m.micros()}\n")
    expect a_little.stdout.count("SILENT") == 2

    expect run_command(command, input: calm_night() + "0 {2h.micros()}\n")
      == refused("the recording ends 2h 0m in the future; check --start and its lengths")
  })
}

test "a recording that's a minute further ahead than --silent-after is refused" with scenarios {
  with_tool(() => {
    succeed("assign T-0001 Loft")
    expect run_command("status - {judged_at("00:14")}", input: night_at_the_limits())
      == refused("the recording ends 31m 0s in the future; check --start and its lengths")
  })
}
