// The line that status prints with --brief.
import server/scenarios { CommandResult, read_file, run_command, write_file }
import ../main { with_tool }
import ../transmitter { leak_sensor, recording_text, said, thermometer }
import ./helpers {
  Change, assign_rooms, bad_night, calm_night, cellar, from_midnight, judged_at, loft, succeed,
}

fn attention(items: Str) -> CommandResult {
  CommandResult { exit_code: 1, stdout: "ATTENTION: {items}\n" }
}

test "status --brief prints one line, by status's other options" with scenarios {
  with_tool(() => {
    assign_rooms()
    sent = [said(1m, cellar, 0), said(2m, loft, 85), said(20m, loft, 90), said(21m, cellar, 0)]
    write_file("r.txt", recording_text(sent, 25m))
    expect run_command("status r.txt {judged_at("00:25")} --brief")
      == CommandResult { stdout: "OK: Loft warm, 9.0 °C; Cellar dry\n" }
    expect run_command("status r.txt {judged_at("00:25")} --brief --cold-below 10")
      == attention("Loft COLD, 9.0 °C; Cellar dry; 1 unacknowledged incident")
  })
}

test "--brief has an item for each of a room's sensors, and status's warnings" with scenarios {
  heard = recording_text([said(1m, leak_sensor(2), 1), said(10m, leak_sensor(2), 0)], 11m)
    + recording_text([said(0m, thermometer(3), 120)], 1m)
    + "5x0 1440\n"
    + recording_text([said(8m, thermometer(1), -15, has_low_battery: true)], 13m)
  with_tool(() => {
    rooms = `{"T-0001": "Loft", "L-0002": "Utility room", "T-0003": "Utility room"}`
    write_file("cabin.json", "\{\"rooms\": {rooms}, \"replaced_by\": \{}}")
    expect run_command("status - {judged_at("00:25")} --brief --rooms cabin.json", input: heard)
      == CommandResult {
        exit_code: 1,
        stdout: "ATTENTION: Loft FREEZING, -1.5 °C, battery low; Utility room dry; "
          + "Utility room warm, 12.0 °C; 3 unacknowledged incidents\n",
        stderr: "pulses: skipped 1 damaged line, starting at line 324, so later times may be too early\n",
      }
  })
}

test "--brief says if there are no rooms" with scenarios {
  with_tool(() => {
    expect run_command("status - {judged_at("00:25")} --brief", input: calm_night())
      == attention("no rooms")
    flood = recording_text([said(1m, leak_sensor(5), 1)], 10m)
    expect run_command("status - {judged_at("00:25")} --brief", input: flood)
      == attention("no rooms; 1 unacknowledged incident")
  })
}

test "--brief says that a sensor is never heard even if the identifier that it replaced was"
    with scenarios {
  with_tool(() => {
    assign_rooms()
    succeed("confirm L-0001 --replaces L-0C21")
    expect run_command("status - {judged_at("00:25")} --brief", input: calm_night())
      == attention("Loft warm, 12.0 °C; Cellar never heard")
  })
}

test "--brief never shows a silent sensor as dry or warm, but keeps its last alarm" with scenarios {
  with_tool(() => {
    assign_rooms()
    command = "status - {judged_at("01:00")} --brief"
    expect run_command(command, input: calm_night())
      == attention("Loft SILENT for 58m 59s; Cellar SILENT for 57m 59s; 2 unacknowledged incidents")
    expect run_command(command, input: bad_night()) == attention(
      "Loft SILENT for 48m 59s, was FREEZING, -0.4 °C, battery low; "
        + "Cellar SILENT for 47m 59s, was WET; 4 unacknowledged incidents"
    )

    // It's the last reading that counts, and not the worst.
    sent = [said(1m, loft, -30), said(2m, cellar, 1), said(3m, loft, 20), said(4m, cellar, 0)]
    expect run_command(command, input: recording_text(sent, 5m)) == attention(
      "Loft SILENT for 56m 59s, was COLD, 2.0 °C; "
        + "Cellar SILENT for 55m 59s; 4 unacknowledged incidents"
    )
  })
}

test "--brief says how long a sensor has been silent before it gives an old alarm" with scenarios {
  nine_days = 9 * 24h
  sent = [
    said(1m, thermometer(0xA), 45),
    said(2m, cellar, 1, has_low_battery: true),
    said(3m, thermometer(0xB), 120),
    said(nine_days + 5m, thermometer(0xC), -15),
  ]
  with_tool(() => {
    for place in ["T-000A Loft", "L-0C21 Cellar", "T-000B Kitchen", "T-000C Porch"] {
      succeed("assign {place}")
    }

    command = "status - {from_midnight} --now 2027-01-14T00:10:00Z --brief"
    items = "Loft SILENT for 9d 0h, was COLD, 4.5 °C; "
      + "Cellar SILENT for 9d 0h, was WET, battery low; "
      + "Kitchen SILENT for 9d 0h; Porch FREEZING, -1.5 °C; 7 unacknowledged incidents"
    expect run_command(command, input: recording_text(sent, nine_days + 10m)) == attention(items)
  })
}

test "status refuses the same things with --brief" with scenarios {
  with_tool(() => {
    write_file("bad.json", "oops")
    write_file("long", "0 {2h.micros()}\n")
    command = "status " + each(
      "x {judged_at("00:20")}",
      "long {judged_at("00:20")}",
      "night",
      "night {judged_at("00:20")} --rooms bad.json",
    )
    refusal = run_command(command)
    expect refusal.exit_code == 2 and run_command("{command} --brief") == refusal
  })
}

test "the other commands refuse --brief" with scenarios {
  with_tool(() => {
    succeed("assign T-3A7F Loft")
    saved = read_file("rooms.json")
    command: Text = each(
      "log night {judged_at("00:20")}",
      "incidents night {judged_at("00:20")}",
      each(Change.all).arguments,
    )
    outcome = run_command("{command} --brief")
    expect outcome.exit_code == 2 and outcome.stdout == ""
    expect outcome.stderr.contains("unknown option --brief") and read_file("rooms.json") == saved
  })
}
