// The page that status prints.
import tasks
import server/scenarios { CommandResult, run_command }
import ../main { with_tool }
import ../transmitter { leak_sensor, recording_text, said, thermometer }
import ./helpers {
  assign_rooms, bad_night, calm_night, cellar, judged_at, loft, status_after_an_hour, succeed,
  troubled_night_at_06_00, write_troubled_night,
}

test "status shows each room's last reading, and who needs attention" with scenarios {
  with_tool(() => {
    assign_rooms()
    succeed("assign L-FFFF Küche")
    stdout = """
      Status at 2027-01-05T00:20:00Z

      ROOM    SENSOR  STATE                           LAST HEARD            NOTE
      Loft    T-3A7F  FREEZING, -0.4 °C, battery low  2027-01-05T00:11:00Z
      Cellar  L-0C21  WET                             2027-01-05T00:12:00Z
      Küche   L-FFFF  SILENT                          never

      NEEDS ATTENTION: Loft (T-3A7F), Cellar (L-0C21), Küche (L-FFFF)

      """
    expect run_command("status night {judged_at("00:20")}")
      == CommandResult { exit_code: 1, stdout }
  })
}

test "water needs attention even where there's no room" with scenarios {
  with_tool(() => {
    outcome = run_command("status night {judged_at("00:20")}")
    expect outcome.exit_code == 1 and outcome.stdout.ends_with("\nNEEDS ATTENTION: L-0C21\n")
  })
}

test "a sensor that goes silent keeps its last alarm" with scenarios {
  with_tool(() => {
    assign_rooms()
    stdout = run_command("status night {judged_at("00:20")} --silent-after 5m").stdout
    expect stdout.contains(
      "SILENT for 7m 59s  2027-01-05T00:12:00Z  at 2027-01-05T00:12:00Z it was WET"
    )
  })
}

test "a room that froze and thawed is noted as having frozen" with scenarios {
  with_tool(() => {
    succeed("assign T-3A7F Loft")
    sent = [said(1m, loft, -30), said(6m, loft, 20), said(11m, loft, each(70, 40))]
    stdout = run_command("status - {judged_at("00:20")}", input: recording_text(sent, 20m)).stdout
    expect stdout.contains("  at 2027-01-05T00:01:00Z it was FREEZING, -3.0 °C\n")
  })
}

test "a sensor with no room that drowns keeps needing attention" with scenarios {
  with_tool(() => {
    succeed("assign T-0001 Loft")
    sent = [
      said(0m, leak_sensor(5), 1),
      said(5m, leak_sensor(6), 1),
      said(10m, leak_sensor(6), 0),
      said(15m, thermometer(7), -30),
      said(55m, thermometer(1), 90),
    ]
    stdout = """
      Status at 2027-01-05T01:00:00Z

      ROOM       SENSOR  STATE               LAST HEARD            NOTE
      Loft       T-0001  warm, 9.0 °C        2027-01-05T00:55:00Z
      (no room)  L-0005  SILENT for 59m 59s  2027-01-05T00:00:00Z  at 2027-01-05T00:00:00Z it was WET
      (no room)  L-0006  SILENT for 49m 59s  2027-01-05T00:10:00Z  at 2027-01-05T00:05:00Z it was WET
      (no room)  T-0007  SILENT for 44m 59s  2027-01-05T00:15:00Z  at 2027-01-05T00:15:00Z it was FREEZING, -3.0 °C

      Over, but not acknowledged:
      ROOM       SENSOR  WORST   FROM                  UNTIL                 LASTED  NOTE
      Loft       T-0001  SILENT  2027-01-05T00:00:00Z  2027-01-05T00:55:00Z  55m 0s
      (no room)  L-0005  WET     2027-01-05T00:00:00Z  2027-01-05T00:30:00Z  30m 0s
      (no room)  L-0006  WET     2027-01-05T00:05:00Z  2027-01-05T00:10:00Z  5m 0s

      Once you've looked into these, run:
        pulses acknowledge T-0001 --until 2027-01-05T00:55:00Z
        pulses acknowledge L-0005 --until 2027-01-05T00:30:00Z
        pulses acknowledge L-0006 --until 2027-01-05T00:10:00Z

      NEEDS ATTENTION: Loft (T-0001), L-0005, L-0006

      """
    expect status_after_an_hour(sent) == CommandResult { exit_code: 1, stdout }
  })
}

test "when the receiver dies, good news turns to silence by the clock" with scenarios {
  with_tool(() => {
    assign_rooms()
    command = "status - --start {Clock.now() - 3m}"
    fresh = run_command(command, input: calm_night())
    expect fresh.exit_code == 0 and fresh.stdout.ends_with("All is well now.\n")
    expect fresh.stdout.contains("warm") and fresh.stdout.contains("dry")

    expect tasks.sleep(31m) == :woke
    stale = run_command(command, input: calm_night())
    expect stale.exit_code == 1 and stale.stdout.count("SILENT") == 2
    expect not stale.stdout.contains(each("warm", "dry", "12.0"))
    expect stale.stdout.contains("Check the receiver")
  })
}

test "status says when the recording stopped, if that was long ago" with scenarios {
  with_tool(() => {
    succeed("assign T-0001 Loft")
    succeed("assign L-0002 Cellar")
    heard = recording_text([said(1m, thermometer(1), 90), said(2m, leak_sensor(2), 0)], 5m)
    stdout = """
      Status at 2027-01-05T03:00:00Z

      ROOM    SENSOR  STATE              LAST HEARD            NOTE
      Loft    T-0001  SILENT for 2h 58m  2027-01-05T00:01:00Z
      Cellar  L-0002  SILENT for 2h 57m  2027-01-05T00:02:00Z

      The recording stops at 2027-01-05T00:05:00Z. Check the receiver, and --start.
      NEEDS ATTENTION: Loft (T-0001), Cellar (L-0002)

      """
    expect run_command("status - {judged_at("03:00")}", input: heard)
      == CommandResult { exit_code: 1, stdout }
  })
}

test "all isn't well with no rooms, or with a damaged recording" with scenarios {
  with_tool(() => {
    outcome = run_command("status - {judged_at("00:20")}", input: each("", calm_night()))
    expect outcome.exit_code == 1 and outcome.stdout.contains("No sensor has a room yet")
    assign_rooms()
    stdout = """
      Status at 2027-01-05T00:20:00Z

      ROOM    SENSOR  STATE          LAST HEARD            NOTE
      Loft    T-3A7F  warm, 12.0 °C  2027-01-05T00:01:00Z
      Cellar  L-0C21  dry            2027-01-05T00:02:00Z

      Over, but not acknowledged:
      ROOM         SENSOR  WORST           FROM                  UNTIL                 LASTED  NOTE
      (recording)  damage  1 damaged line  2027-01-05T00:00:00Z  2027-01-05T00:00:00Z  0m 0s

      Once you've looked into these, run:
        pulses acknowledge damage --until 2027-01-05T00:00:00Z

      NEEDS ATTENTION: the recording has damaged lines, so an alarm may be missing.

      """
    expect run_command("status - {judged_at("00:20")}", input: "oops\n" + calm_night())
      == CommandResult {
        exit_code: 1,
        stdout,
        stderr: "pulses: skipped 1 damaged line, starting at line 1, so later times may be too early\n",
      }
  })
}

test "a damaged recording doesn't hide which rooms need attention" with scenarios {
  with_tool(() => {
    assign_rooms()
    outcome = run_command("status - {judged_at("00:20")}", input: "oops\n" + bad_night())
    expect outcome.exit_code == 1
    expect outcome.stdout.ends_with("\nNEEDS ATTENTION: Loft (T-3A7F), Cellar (L-0C21)\n")
  })
}

test "status lists the incidents that are over, with a command for each name" with scenarios {
  with_tool(() => {
    write_troubled_night()
    stdout = """
      Status at 2027-01-05T06:00:00Z

      ROOM    SENSOR  STATE         LAST HEARD            NOTE
      Loft    T-0001  warm, 8.0 °C  2027-01-05T05:00:00Z  at 2027-01-05T01:30:00Z it was FREEZING, -6.0 °C, battery low
      Cellar  L-0002  dry           2027-01-05T05:31:00Z  at 2027-01-05T02:31:00Z it was WET
      Porch   T-0003  COLD, 3.0 °C  2027-01-05T05:10:00Z  at 2027-01-05T03:20:00Z it was FREEZING, -1.0 °C

      Over, but not acknowledged:
      ROOM    SENSOR  WORST              FROM                  UNTIL                 LASTED  NOTE
      Cellar  L-0002  WET                2027-01-05T00:31:00Z  2027-01-05T01:01:00Z  30m 0s
      Loft    T-0001  FREEZING, -6.0 °C  2027-01-05T01:00:00Z  2027-01-05T03:30:00Z  2h 30m
      Cellar  L-0002  WET                2027-01-05T02:01:01Z  2027-01-05T05:31:00Z  3h 29m
      Cellar  L-0002  SILENT             2027-01-05T02:31:00Z  2027-01-05T05:31:00Z  3h 0m

      Once you've looked into these, run:
        pulses acknowledge L-0002 --until 2027-01-05T05:31:00Z
        pulses acknowledge T-0001 --until 2027-01-05T03:30:00Z

      NEEDS ATTENTION: Loft (T-0001), Cellar (L-0002), Porch (T-0003)

      """
    expect run_command("status {troubled_night_at_06_00}") == CommandResult { exit_code: 1, stdout }
  })
}

test "the acknowledge that status suggests has a name's latest end, and not its last row's"
    with scenarios {
  with_tool(() => {
    succeed("assign L-0C21 Cellar")
    page = status_after_an_hour([said(1m, cellar, 1), said(40m, cellar, 1), said(50m, cellar, 0)])
    expect page.stdout.contains(
      "run:\n  pulses acknowledge L-0C21 --until 2027-01-05T00:50:00Z\n\n"
    )
  })
}
