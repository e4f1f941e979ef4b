// Listing incidents, and acknowledging them.
import tasks
import server/scenarios { CommandResult, read_file, run_command, write_file }
import ../main { with_tool }
import ../transmitter { leak_sensor, recording_text, said, thermometer }
import ./helpers {
  acknowledge_all, acknowledge_command, assign_rooms, calm_night, cellar, judged_at,
  night_at_the_limits, refused, status_after_an_hour, succeed, troubled_night_at_06_00, well_after,
  write_troubled_night,
}

const troubled_incidents = """
  ROOM    SENSOR  WORST              FROM                  UNTIL                 LASTED  NOTE
  Cellar  L-0002  WET                2027-01-05T00:31:00Z  2027-01-05T01:01:00Z  30m 0s
  Loft    T-0001  FREEZING, -6.0 °C  2027-01-05T01:00:00Z  2027-01-05T03:30:00Z  2h 30m
  Cellar  L-0002  WET                2027-01-05T02:01:01Z  2027-01-05T05:31:00Z  3h 29m
  Cellar  L-0002  SILENT             2027-01-05T02:31:00Z  2027-01-05T05:31:00Z  3h 0m
  Porch   T-0003  FREEZING, -1.0 °C  2027-01-05T03:20:00Z  ongoing               2h 39m

  """

// Whether each of the troubled night's incidents is marked as acknowledged.
fn marks() -> List<Bool> {
  page = run_command("incidents {troubled_night_at_06_00}").stdout
  page.lines()[1..].map(line => line.ends_with("  acknowledged"))
}

test "incidents lists the trouble in a recording, and saves nothing" with scenarios {
  with_tool(() => {
    write_troubled_night()
    saved = read_file("rooms.json")
    expect run_command("incidents {troubled_night_at_06_00}")
      == CommandResult { exit_code: 1, stdout: troubled_incidents }
    expect read_file("rooms.json") == saved
  })
}

test "a calm night has no incidents, unless the owner counts it as cold" with scenarios {
  with_tool(() => {
    assign_rooms()
    expect run_command("incidents - {judged_at("00:20")}", input: calm_night())
      == CommandResult { stdout: "No incidents.\n" }
    chilly = run_command("incidents - {judged_at("00:20")} --cold-below 13", input: calm_night())
    expect chilly.stdout.ends_with("COLD, 12.0 °C  2027-01-05T00:01:00Z  ongoing  18m 59s\n")
  })
}

test "a room that's just at the limits, and a stranger's frost, are no incidents" with scenarios {
  with_tool(() => {
    succeed("assign T-0001 Loft")
    command = "incidents - {judged_at("00:45")}"
    expect run_command(command, input: night_at_the_limits())
      == CommandResult { stdout: "No incidents.\n" }
  })
}

test "incidents warns and refuses as status does" with scenarios {
  with_tool(() => {
    stdout = """
      ROOM         SENSOR  WORST           FROM                  UNTIL                 LASTED  NOTE
      (recording)  damage  1 damaged line  2027-01-05T00:03:00Z  2027-01-05T00:03:00Z  0m 0s

      """
    expect run_command("incidents - {judged_at("00:20")}", input: "0 180000000\noops\n")
      == CommandResult {
        exit_code: 1,
        stdout,
        stderr: "pulses: skipped 1 damaged line, starting at line 2, so later times may be too early\n",
      }

    expect run_command("incidents - {judged_at("00:20")}", input: "0 {2h.micros()}\n")
      == refused("the recording ends 1h 40m in the future; check --start and its lengths")
  })
}

test "an acknowledged incident is marked, and a time to come is refused" with scenarios {
  with_tool(() => {
    write_troubled_night()
    expect run_command(acknowledge_command("L-0002", "01:01:00"))
      == CommandResult { stdout: "Acknowledged L-0002 until 2027-01-05T01:01:00Z.\n" }

    saved = read_file("rooms.json")
    expect run_command(acknowledge_command("T-0001", each("06:00:01", "06:00:00.001")))
      == refused("--until is in the future; it's only 2027-01-05T06:00:00Z")
    expect read_file("rooms.json") == saved

    stdout = troubled_incidents.replace("30m 0s", "30m 0s  acknowledged")
    expect run_command("incidents {troubled_night_at_06_00}")
      == CommandResult { exit_code: 1, stdout }
  })
}

test "without --now, a time can be acknowledged once the clock reaches it" with scenarios {
  with_tool(() => {
    command = "acknowledge damage --until {Clock.now() + 1m}"
    expect run_command(command).exit_code == 2 and read_file("rooms.json") is none
    expect tasks.sleep(1m) == :woke
    succeed(command)
  })
}

test "a bad name or time isn't acknowledged" with scenarios {
  with_tool(() => {
    command = each(
      acknowledge_command("Loft", "01:00:00"),
      acknowledge_command("damage", "1"),
      "acknowledge damage",
    )
    expect run_command(command).exit_code == 2 and read_file("rooms.json") is none
  })
}

test "an acknowledgment is worded in UTC, and can be read back whatever its year" with scenarios {
  (typed, printed) = each(
    ("2027-01-05T03:01:00.5+02:00", "2027-01-05T01:01:00Z"),
    ("0000-01-01T00:00:00+01:00", "0000-01-01T00:00:00Z"),
    ("9999-12-31T23:59:59-01:00", "9999-12-31T23:59:59Z"),
  )
  with_tool(() => {
    expect run_command("acknowledge l-0c21 --until {typed} --now {typed}")
      == CommandResult { stdout: "Acknowledged L-0C21 until {printed}.\n" }
    assign_rooms()
  })
}

test "an acknowledgment covers what its name had over by then, until it's replaced" with scenarios {
  with_tool(() => {
    write_troubled_night()
    for name in ["T-0003", "T-0002", "L-0001", "damage"] {
      succeed(acknowledge_command(name, "06:00:00"))
    }

    expect marks() == [false, false, false, false, false]
    succeed(acknowledge_command("L-0002", "05:31:00"))
    expect marks() == [true, false, true, true, false]
    succeed(acknowledge_command("L-0002", "05:30:59.999"))
    expect marks() == [true, false, false, false, false]
  })
}

test "an alarm that reopens needs acknowledging again" with scenarios {
  with_tool(() => {
    succeed("assign L-0C21 Cellar")
    succeed(acknowledge_command("L-0C21", "00:40:00"))
    sent = [said(5m, cellar, 1), said(10m, cellar, 0), said(35m, cellar, 0)]
    expect status_after_an_hour(sent).exit_code == 0
    again = status_after_an_hour(sent + [said(45m, cellar, 1), said(50m, cellar, 0)])
    expect again.exit_code == 1
    expect again.stdout.contains("  2027-01-05T00:05:00Z  2027-01-05T00:50:00Z  45m 0s\n")
  })
}

test "acknowledging damage and a drowned stranger makes all well, but the warning stays"
    with scenarios {
  heard = recording_text([said(0m, thermometer(1), 90), said(5m, leak_sensor(5), 1)], 10m)
    + "5x0 1440\n"
    + recording_text([said(15m, thermometer(1), 90), said(30m, thermometer(7), -30)], 35m)
    + "560 14 40\n"
    + recording_text([said(5m, thermometer(1), 85), said(10m, thermometer(7), 60)], 15m)
  with_tool(() => {
    write_file("cabin.json", `{"rooms": {"T-0001": "Loft"}, "replaced_by": {}}`)
    arguments = "- {judged_at("01:00")} --rooms cabin.json"
    stdout = """
      Status at 2027-01-05T01:00:00Z

      ROOM       SENSOR  STATE               LAST HEARD            NOTE
      Loft       T-0001  warm, 8.5 °C        2027-01-05T00:50:00Z
      (no room)  L-0005  SILENT for 54m 59s  2027-01-05T00:05:00Z  at 2027-01-05T00:05:00Z it was WET
      (no room)  T-0007  warm, 6.0 °C        2027-01-05T00:55:00Z  at 2027-01-05T00:40:00Z it was FREEZING, -3.0 °C

      Over, but not acknowledged:
      ROOM         SENSOR  WORST            FROM                  UNTIL                 LASTED  NOTE
      (no room)    L-0005  WET              2027-01-05T00:05:00Z  2027-01-05T00:35:00Z  30m 0s
      (recording)  damage  2 damaged lines  2027-01-05T00:10:00Z  2027-01-05T00:45:00Z  35m 0s

      Once you've looked into these, run:
        pulses --rooms cabin.json acknowledge L-0005 --until 2027-01-05T00:35:00Z
        pulses --rooms cabin.json acknowledge damage --until 2027-01-05T00:45:00Z

      NEEDS ATTENTION: L-0005

      """
    stderr =
      "pulses: skipped 2 damaged lines, starting at line 216, so later times may be too early\n"
    expect run_command("status {arguments}", input: heard)
      == CommandResult { exit_code: 1, stdout, stderr }

    acknowledge_all(stdout)
    expect run_command("status {arguments}", input: heard)
      == CommandResult { ..well_after(stdout), stderr }
    expect run_command("incidents {arguments}", input: heard).exit_code == 0

    // More damage reopens that incident.
    again = run_command("status {arguments}", input: heard + "oops\n")
    expect again.exit_code == 1 and again.stdout.contains("damage --until 2027-01-05T01:00:00Z\n")
  })
}
