// These tests run the real main on a simulated machine.
import server/scenarios { CommandResult, run_command, start_command }
import ./transmitter { Message, Sent, leak_sensor, recording_text, thermometer }

const loft = thermometer(0x3A7F)
const cellar = leak_sensor(0x0C21)

// Twenty minutes in which the loft freezes and the cellar floods.
fn bad_night() -> Text {
  sent = [
    Sent { after: 1m, message: Message { id: loft, value: 61 } },
    Sent { after: 2m, message: Message { id: cellar, value: 0 }, unit: 320 },
    Sent { after: 11m, message: Message { id: loft, value: -4, has_low_battery: true } },
    Sent { after: 12m, message: Message { id: cellar, value: 1 }, unit: 320 },
  ]
  recording_text(sent, 20m)
}

const start = "--start 2027-01-05T00:00:00Z"

fn with_tool(scene: fn()) {
  night = bad_night()
  scenarios.run(main, autostart: false, files: [("night", night.bytes)], scene)
}

const night_log = """
  2027-01-05T00:01:00Z  T-3A7F  6.1 °C
  2027-01-05T00:02:00Z  L-0C21  dry
  2027-01-05T00:11:00Z  T-3A7F  -0.4 °C, battery low
  2027-01-05T00:12:00Z  L-0C21  WET

  """

test "log prints each reading, from a file or from standard input" with scenarios {
  with_tool(() => {
    expect run_command("log night {start}") == CommandResult { stdout: night_log }
    expect run_command("log - {start}", input: bad_night()) == CommandResult { stdout: night_log }
  })
}

test "log reports what it couldn't decode, and carries on" with scenarios {
  with_tool(() => {
    var garbled = ""
    for pulse in transmitter.burst_of([1, 1]) { garbled += "{pulse.on} {pulse.off}\n" }
    expect run_command("log - {start}", input: "oops\n{bad_night()}{garbled}") == CommandResult {
      exit_code: 1,
      stdout: night_log,
      stderr: "pulses: 1 burst gave no valid reading\n"
        + "pulses: skipped 1 damaged line, starting at line 1, so later times may be too early\n",
    }
  })
}

test "a missing file or start is refused" with scenarios {
  with_tool(() => {
    expect run_command("log x {start}")
      == CommandResult { exit_code: 2, stderr: "pulses: \"x\": no such file or folder\n" }
    expect run_command("log night").exit_code == 2
  })
}

test "a reader that goes away ends the tool with 141" with scenarios {
  with_tool(() => {
    process = start_command("log night {start}")
    process.close_output()
    expect process.wait_for_exit(1m) == 141
  })
}
