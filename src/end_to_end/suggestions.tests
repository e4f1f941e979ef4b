// The matches and the commands that status suggests.
import shlex
import server/scenarios { CommandResult, read_file, run_command, write_file }
import ../main { with_tool }
import ../transmitter { Sent, recording_text, said, thermometer }
import ./helpers { acknowledge_all, battery_change, judged_at, status_after_an_hour, succeed }

// The loft's thermometer runs down, and a new identifier appears.
const loft_is_renamed: List<Sent> = [
  said(0m, thermometer(1), 90, has_low_battery: true),
  said(55m, thermometer(9), 95),
]

const name_parts: List<Text> = [
  "a", "Z", "7", ".", "_", "-", " ", "'", "\"", "\\", "$", "*", "~", "#", "=", "+", ";", "é", "\t",
]

type NameParts = List<u8> where it.size <= 5

// Pastes the command that a page suggests, with the owner's own words in place of its capitals.
fn paste(page: CommandResult) {
  (_, some(rest)) = page.stdout.cut_text("un: pulses ") else panic("no command was suggested")
  succeed(rest.lines()[0].replace("SENSOR ROOM", "T-0001 Loft"))
}

test "a new identifier is suggested, and its room stays silent meanwhile" with scenarios {
  with_tool(() => {
    succeed("assign T-3A7F Loft")
    saved = read_file("rooms.json")
    stdout = """
      Status at 2027-01-05T01:20:00Z

      ROOM       SENSOR  STATE              LAST HEARD            NOTE
      Loft       T-3A7F  SILENT for 1h 13m  2027-01-05T00:06:00Z
      (no room)  T-91C2  warm, 12.5 °C      2027-01-05T01:15:00Z

      T-91C2 is probably Loft (T-3A7F) after a battery change.
        Clues: old battery was low, same pulse speed, same time between readings, similar temperature.
        If it is, run: pulses confirm T-91C2 --replaces T-3A7F

      NEEDS ATTENTION: Loft (T-3A7F)

      """
    expect run_command("status - {judged_at("01:20")}", input: battery_change())
      == CommandResult { exit_code: 1, stdout }
    expect read_file("rooms.json") == saved
  })
}

test "a new identifier that fits two rooms alike is possibly either" with scenarios {
  with_tool(() => {
    succeed("assign T-0001 Loft")
    succeed("assign T-0002 Hall")
    sent = [
      said(1m, thermometer(1), 90),
      said(2m, thermometer(2), 100),
      said(50m, thermometer(9), 95),
    ]
    stdout = """
      Status at 2027-01-05T01:00:00Z

      ROOM       SENSOR  STATE               LAST HEARD            NOTE
      Loft       T-0001  SILENT for 58m 59s  2027-01-05T00:01:00Z
      Hall       T-0002  SILENT for 57m 59s  2027-01-05T00:02:00Z
      (no room)  T-0009  warm, 9.5 °C        2027-01-05T00:50:00Z

      T-0009 is possibly Loft (T-0001) after a battery change.
        Clues: appeared within an hour, same pulse speed, similar temperature.
        If it is, run: pulses confirm T-0009 --replaces T-0001

      T-0009 is possibly Hall (T-0002) after a battery change.
        Clues: appeared within an hour, same pulse speed, similar temperature.
        If it is, run: pulses confirm T-0009 --replaces T-0002

      NEEDS ATTENTION: Loft (T-0001), Hall (T-0002)

      """
    expect status_after_an_hour(sent) == CommandResult { exit_code: 1, stdout }
  })
}

test "the confirm that status suggests names the file of rooms, and works" with scenarios {
  with_tool(() => {
    write_file("the cabin's rooms.json", `{"rooms": {"T-0001": "Loft"}, "replaced_by": {}}`)
    rooms = `--rooms 'the cabin'\''s rooms.json'`
    stdout = """
      Status at 2027-01-05T01:00:00Z

      ROOM       SENSOR  STATE               LAST HEARD            NOTE
      Loft       T-0001  SILENT for 59m 59s  2027-01-05T00:00:00Z
      (no room)  T-0009  warm, 9.5 °C        2027-01-05T00:55:00Z

      T-0009 is probably Loft (T-0001) after a battery change.
        Clues: appeared within an hour, old battery was low, same pulse speed, similar temperature.
        If it is, run: pulses {rooms} confirm T-0009 --replaces T-0001

      NEEDS ATTENTION: Loft (T-0001)

      """
    expect run_command(
      "status - {judged_at("01:00")} {rooms}",
      input: recording_text(loft_is_renamed, 1h),
    ) == CommandResult { exit_code: 1, stdout }
    expect run_command("{rooms} confirm T-0009 --replaces T-0001")
      == CommandResult { stdout: "T-0009 has taken the place of T-0001.\n" }
  })
}

test "the assign that status suggests names the file of rooms" with scenarios {
  with_tool(() => {
    stdout = """
      Status at 2027-01-05T00:05:00Z

      ROOM       SENSOR  STATE         LAST HEARD            NOTE
      (no room)  T-0001  warm, 9.0 °C  2027-01-05T00:00:00Z

      No sensor has a room yet. Run: pulses --rooms cabin-2.json assign SENSOR ROOM

      """
    command = "status - {judged_at("00:05")} --rooms cabin-2.json"
    expect run_command(command, input: recording_text([said(0m, thermometer(1), 90)], 5m))
      == CommandResult { exit_code: 1, stdout }
  })
}

test "whatever the file of rooms is called, pasting what status suggests makes all well" (
  parts: NameParts,
) with scenarios {
  name = parts.map(part => name_parts[part % name_parts.size]).join("") + "x"
  command = "status - {judged_at("01:00")} --rooms={shlex.quote(name)}"
  heard = recording_text(loft_is_renamed, 1h)
  with_tool(() => {
    paste(run_command(command, input: heard))
    paste(run_command(command, input: heard))
    acknowledge_all(run_command(command, input: heard).stdout)
    expect run_command(command, input: heard).exit_code == 0
    expect read_file("rooms.json") is none
  })
}
