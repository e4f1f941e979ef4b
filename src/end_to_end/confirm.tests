// What becomes of a replaced identifier, and how a confirm is undone.
import server/scenarios { CommandResult, run_command, write_file }
import ../main { with_tool }
import ../transmitter { Sent, leak_sensor, recording_text, said, thermometer }
import ./helpers {
  acknowledge_all, assign_rooms, battery_change, calm_night, judged_at, refused, replace_loft,
  saved_in, status_after_an_hour, succeed, well_after,
}

// The loft's thermometer drops out, a neighbor's is heard, and then the loft's comes back.
const loft_comes_back: List<Sent> = [
  said(0m, thermometer(1), 90),
  said(50m, thermometer(9), 110),
  said(55m, thermometer(1), -60),
]

// The loft goes unheard for eighteen hours, and then gets a new battery.
fn write_long_silence() {
  sent = [
    said(1m, thermometer(1), 90),
    said(18h + 1m, thermometer(1), 88),
    said(18h + 10m, thermometer(9), 89),
  ]
  write_file("r.txt", recording_text(sent, 18h + 20m))
}

test "a room follows its sensor's new identifier once the owner confirms it" with scenarios {
  with_tool(() => {
    succeed("assign T-3A7F Loft")
    expect run_command("confirm L-91C2 --replaces T-3A7F")
      == refused("L-91C2 is a leak sensor, but T-3A7F is a thermometer")
    expect run_command("confirm T-91C2 --replaces T-3A7F")
      == CommandResult { stdout: "T-91C2 has taken the place of T-3A7F.\n" }

    stdout = """
      Status at 2027-01-05T01:20:00Z

      ROOM  SENSOR  STATE          LAST HEARD            NOTE
      Loft  T-91C2  warm, 12.5 °C  2027-01-05T01:15:00Z

      Over, but not acknowledged:
      ROOM  SENSOR  WORST   FROM                  UNTIL                 LASTED  NOTE
      Loft  T-91C2  SILENT  2027-01-05T00:06:00Z  2027-01-05T01:10:00Z  1h 4m

      Once you've looked into these, run:
        pulses acknowledge T-91C2 --until 2027-01-05T01:10:00Z

      NEEDS ATTENTION: Loft (T-91C2)

      """
    expect run_command("status - {judged_at("01:20")}", input: battery_change())
      == CommandResult { exit_code: 1, stdout }
    acknowledge_all(stdout)
    expect run_command("status - {judged_at("01:20")}", input: battery_change())
      == well_after(stdout)
  })
}

test "a replaced identifier no longer speaks for its room" with scenarios {
  with_tool(() => {
    assign_rooms()
    succeed("confirm L-0001 --replaces L-0C21")
    outcome = run_command("status - {judged_at("00:20")}", input: calm_night())
    expect outcome.exit_code == 1
    expect outcome.stdout.contains("Cellar        L-0001  SILENT")
    expect outcome.stdout.contains("(was Cellar)  L-0C21  dry")
  })
}

test "a sensor that was replaced by mistake needs attention when it freezes" with scenarios {
  with_tool(() => {
    replace_loft()
    stdout = """
      Status at 2027-01-05T01:00:00Z

      ROOM        SENSOR  STATE              LAST HEARD            NOTE
      Loft        T-0009  warm, 11.0 °C      2027-01-05T00:50:00Z
      (was Loft)  T-0001  FREEZING, -6.0 °C  2027-01-05T00:55:00Z

      Over, but not acknowledged:
      ROOM        SENSOR  WORST   FROM                  UNTIL                 LASTED  NOTE
      (was Loft)  T-0001  SILENT  2027-01-05T00:00:00Z  2027-01-05T00:55:00Z  55m 0s
      Loft        T-0009  SILENT  2027-01-05T00:00:00Z  2027-01-05T00:50:00Z  50m 0s

      Once you've looked into these, run:
        pulses acknowledge T-0001 --until 2027-01-05T00:55:00Z
        pulses acknowledge T-0009 --until 2027-01-05T00:50:00Z

      NEEDS ATTENTION: Loft (T-0009), T-0001

      """
    expect status_after_an_hour(loft_comes_back) == CommandResult { exit_code: 1, stdout }
  })
}

test "a replaced identifier that's cold is named after the rooms" with scenarios {
  with_tool(() => {
    replace_loft()
    succeed("assign L-0002 Cellar")
    stdout = """
      Status at 2027-01-05T01:00:00Z

      ROOM        SENSOR  STATE          LAST HEARD            NOTE
      Loft        T-0009  warm, 11.0 °C  2027-01-05T00:50:00Z
      Cellar      L-0002  SILENT         never
      (was Loft)  T-0001  COLD, 4.9 °C   2027-01-05T00:55:00Z

      Over, but not acknowledged:
      ROOM  SENSOR  WORST   FROM                  UNTIL                 LASTED  NOTE
      Loft  T-0009  SILENT  2027-01-05T00:00:00Z  2027-01-05T00:50:00Z  50m 0s

      Once you've looked into these, run:
        pulses acknowledge T-0009 --until 2027-01-05T00:50:00Z

      NEEDS ATTENTION: Loft (T-0009), Cellar (L-0002), T-0001

      """
    expect status_after_an_hour([said(50m, thermometer(9), 110), said(55m, thermometer(1), 49)])
      == CommandResult { exit_code: 1, stdout }
  })
}

test "a replaced identifier that's warm or silent needs attention only for an incident"
    with scenarios {
  with_tool(() => {
    replace_loft()
    succeed("assign L-0002 Cellar")
    succeed("confirm L-0003 --replaces L-0002")
    sent = [
      said(0m, leak_sensor(2), 1),
      said(45m, thermometer(1), 50, has_low_battery: true),
      said(50m, thermometer(9), 60),
      said(55m, leak_sensor(3), 0),
    ]
    stdout = """
      Status at 2027-01-05T01:00:00Z

      ROOM          SENSOR  STATE                      LAST HEARD            NOTE
      Loft          T-0009  warm, 6.0 °C               2027-01-05T00:50:00Z
      Cellar        L-0003  dry                        2027-01-05T00:55:00Z
      (was Cellar)  L-0002  SILENT for 59m 59s         2027-01-05T00:00:00Z  at 2027-01-05T00:00:00Z it was WET
      (was Loft)    T-0001  warm, 5.0 °C, battery low  2027-01-05T00:45:00Z

      Over, but not acknowledged:
      ROOM          SENSOR  WORST   FROM                  UNTIL                 LASTED  NOTE
      (was Loft)    T-0001  SILENT  2027-01-05T00:00:00Z  2027-01-05T00:45:00Z  45m 0s
      (was Cellar)  L-0002  WET     2027-01-05T00:00:00Z  2027-01-05T00:30:00Z  30m 0s
      Cellar        L-0003  SILENT  2027-01-05T00:00:00Z  2027-01-05T00:55:00Z  55m 0s

      Once you've looked into these, run:
        pulses acknowledge T-0001 --until 2027-01-05T00:45:00Z
        pulses acknowledge L-0002 --until 2027-01-05T00:30:00Z
        pulses acknowledge L-0003 --until 2027-01-05T00:55:00Z

      NEEDS ATTENTION: Cellar (L-0003), L-0002, T-0001

      """
    expect status_after_an_hour(sent) == CommandResult { exit_code: 1, stdout }
    acknowledge_all(stdout)
    expect status_after_an_hour(sent) == well_after(stdout)
  })
}

test "a silence that log lists for a replaced identifier is an incident" with scenarios {
  with_tool(() => {
    replace_loft()
    heard = recording_text([said(41m, thermometer(1), 90), said(42m, thermometer(9), 90)], 1h)
    expect run_command("log - {judged_at("01:00")}", input: heard).stdout
      .contains("(was Loft)  was SILENT")
    stdout = """
      ROOM        SENSOR  WORST   FROM                  UNTIL                 LASTED  NOTE
      (was Loft)  T-0001  SILENT  2027-01-05T00:00:00Z  2027-01-05T00:41:00Z  41m 0s

      """
    expect run_command("incidents - {judged_at("01:00")}", input: heard)
      == CommandResult { exit_code: 1, stdout }
  })
}

test "a confirm keeps the old identifier's silence until it's acknowledged" with scenarios {
  with_tool(() => {
    write_long_silence()
    replace_loft()
    stdout = """
      Status at 2027-01-05T18:20:00Z

      ROOM        SENSOR  STATE         LAST HEARD            NOTE
      Loft        T-0009  warm, 8.9 °C  2027-01-05T18:10:00Z
      (was Loft)  T-0001  warm, 8.8 °C  2027-01-05T18:01:00Z

      Over, but not acknowledged:
      ROOM        SENSOR  WORST   FROM                  UNTIL                 LASTED  NOTE
      (was Loft)  T-0001  SILENT  2027-01-05T00:01:00Z  2027-01-05T18:01:00Z  18h 0m

      Once you've looked into these, run:
        pulses acknowledge T-0001 --until 2027-01-05T18:01:00Z

      NEEDS ATTENTION: T-0001

      """
    expect run_command("status r.txt {judged_at("18:20")}")
      == CommandResult { exit_code: 1, stdout }
    expect run_command("acknowledge T-0001 --until 2027-01-05T18:01:00Z --now 2027-01-05T18:20:00Z")
      == CommandResult { stdout: "Acknowledged T-0001 until 2027-01-05T18:01:00Z.\n" }
    expect run_command("status r.txt {judged_at("18:20")}") == well_after(stdout)
    expect run_command("status r.txt {judged_at("18:20")} --brief")
      == CommandResult { stdout: "OK: Loft warm, 8.9 °C\n" }
  })
}

test "a replaced identifier's silence outlasts its row in the table, and a second confirm"
    with scenarios {
  with_tool(() => {
    write_long_silence()
    replace_loft()
    command = "status r.txt {judged_at("18:20")} --silent-after 15m"
    page = run_command(command)
    expect page.exit_code == 1 and page.stdout.ends_with("\nNEEDS ATTENTION: T-0001\n")
    expect not page.stdout.cut_text("Over, but not acknowledged:").0.contains("T-0001")

    succeed("confirm T-0005 --replaces T-0009")
    expect run_command(command).stdout.ends_with("\nNEEDS ATTENTION: Loft (T-0005), T-0001\n")
  })
}

test "a mistaken confirm is undone as README.md says" with scenarios {
  with_tool(() => {
    replace_loft()
    succeed("assign T-0001 Loft")
    succeed("forget T-0009")
    expect saved_in("rooms.json") == `{"rooms":{"T-0001":"Loft"},"replaced_by":{}}`
    expect status_after_an_hour(loft_comes_back).stdout.ends_with("ATTENTION: Loft (T-0001)\n")
  })
}

test "undoing a confirm keeps the incidents of an identifier that was replaced earlier"
    with scenarios {
  first = thermometer(0xA)
  sent = [
    said(10m, first, 90),
    said(20m, first, -20),
    said(30m, first, 90),
    said(210m, first, 90),
    said(220m, thermometer(0xB), 90),
  ]
  with_tool(() => {
    write_file("rooms.json", `{"rooms": {"T-000B": "Loft"}, "replaced_by": {"T-000A": "T-000B"}}`)
    succeed("confirm T-000C --replaces T-000B")
    succeed("assign T-000B Loft")
    succeed("forget T-000C")
    stdout = """
      ROOM        SENSOR  WORST              FROM                  UNTIL                 LASTED  NOTE
      (was Loft)  T-000A  FREEZING, -2.0 °C  2027-01-05T00:20:00Z  2027-01-05T00:30:00Z  10m 0s
      (was Loft)  T-000A  SILENT             2027-01-05T00:30:00Z  2027-01-05T03:30:00Z  3h 0m

      """
    command = "incidents - {judged_at("03:45")}"
    expect run_command(command, input: recording_text(sent, 225m))
      == CommandResult { exit_code: 1, stdout }
  })
}

test "an identifier that was replaced earlier can be confirmed again" with scenarios {
  sent = [
    said(1m, thermometer(0xA), 90),
    said(2m, leak_sensor(2), 0),
    said(20m, thermometer(0xB), 88),
    said(70m, thermometer(0xA), 85),
  ]
  with_tool(() => {
    write_file(
      "rooms.json",
      `{"rooms": {"L-0002": "Cellar", "T-000B": "Loft"}, "replaced_by": {"T-000A": "T-000B"}}`,
    )
    expect run_command("confirm T-000A --replaces T-000B")
      == CommandResult { stdout: "T-000A has taken the place of T-000B.\n" }

    stdout = """
      2027-01-05T00:01:00Z  T-000A  Loft  warm, 9.0 °C
      2027-01-05T00:02:00Z  L-0002  Cellar  dry
      2027-01-05T00:20:00Z  T-000B  (was Loft)  warm, 8.8 °C
      2027-01-05T01:10:00Z  T-000A  Loft  was SILENT for 1h 9m, since 2027-01-05T00:01:00Z
      2027-01-05T01:10:00Z  T-000A  Loft  warm, 8.5 °C
      2027-01-05T01:20:00Z  L-0002  Cellar  still SILENT for 1h 17m, since 2027-01-05T00:02:00Z

      """
    expect run_command("log - {judged_at("01:20")}", input: recording_text(sent, 80m))
      == CommandResult { stdout }
  })
}
