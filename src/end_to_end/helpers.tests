// The commands and the recordings that the end-to-end tests share.
import server/scenarios { CommandResult, read_file, run_command, write_file }
import ../transmitter { Sent, leak_sensor, recording_text, said, thermometer }

pub const loft = thermometer(0x3A7F)
pub const cellar = leak_sensor(0x0C21)

pub const from_midnight = "--start 2027-01-05T00:00:00Z"

pub fn judged_at(time_of_day: Str) -> Text { "{from_midnight} --now 2027-01-05T{time_of_day}:00Z" }

pub fn succeed(arguments: Str) { expect run_command(arguments).exit_code == 0 }

pub fn refused(message: Str) -> CommandResult {
  CommandResult { exit_code: 2, stderr: "pulses: {message}\n" }
}

pub fn saved_in(file: Str) -> Text? { (try read_file(file)).words().list().join("") }

pub fn assign_rooms() {
  succeed("assign T-3A7F Loft")
  succeed("assign L-0C21 Cellar")
}

pub fn replace_loft() {
  succeed("assign T-0001 Loft")
  succeed("confirm T-0009 --replaces T-0001")
}

// These run in a house that has the loft's thermometer, and an acknowledgment.
pub table Change | arguments: Str {
  assign_cellar  | "assign L-0C21 Cellar"
  assign_kitchen | "assign L-0C21 Kitchen"
  confirm_loft   | "confirm T-91C2 --replaces T-3A7F"
  forget_loft    | "forget T-3A7F"
  seen_loft      | "acknowledge T-3A7F --until 2027-01-05T01:00:00Z --now 2027-01-05T06:00:00Z"
  seen_damage    | "acknowledge damage --until 2027-01-05T02:00:00Z --now 2027-01-05T06:00:00Z"
}

pub fn acknowledge_command(name: Str, time: Str) -> Text {
  "acknowledge {name} --until 2027-01-05T{time}Z --now 2027-01-05T06:00:00Z"
}

// Runs the acknowledgments that a page of status suggests.
pub fn acknowledge_all(page: Str) {
  for line in page.lines() {
    if line.strip_prefix("  pulses ") is some(arguments) { succeed(arguments) }
  }
}

// What status gives once this page's incidents are acknowledged, if nothing else is wrong.
pub fn well_after(page: Str) -> CommandResult {
  CommandResult { stdout: page.cut_text("Over, but not acknowledged:").0 + "All is well now.\n" }
}

pub fn status_after_an_hour(sent: [Sent]) -> CommandResult {
  run_command("status - {judged_at("01:00")}", input: recording_text(sent, 1h))
}

pub fn calm_night() -> Text {
  sent = [said(1m, loft, 120), said(2m, cellar, 0)]
  recording_text(sent, 3m)
}

// Twenty minutes in which the loft freezes and the cellar floods.
pub fn bad_night() -> Text {
  sent = [
    said(1m, loft, 61),
    said(2m, cellar, 0, unit: 320),
    said(11m, loft, -4, has_low_battery: true),
    said(12m, cellar, 1, unit: 320),
  ]
  recording_text(sent, 20m)
}

pub const night_log = """
  2027-01-05T00:01:00Z  T-3A7F  (no room)  warm, 6.1 °C
  2027-01-05T00:02:00Z  L-0C21  (no room)  dry
  2027-01-05T00:11:00Z  T-3A7F  (no room)  FREEZING, -0.4 °C, battery low
  2027-01-05T00:12:00Z  L-0C21  (no room)  WET

  """

// The loft is at exactly 5 °C, and unheard for exactly half an hour. The frost is a stranger's.
pub fn night_at_the_limits() -> Text {
  sent = [
    said(1m, thermometer(1), 50),
    said(31m, thermometer(1), 50),
    said(40m, thermometer(7), -80),
  ]
  recording_text(sent, 45m)
}

// The loft's thermometer runs down, and comes back an hour later as T-91C2.
pub fn battery_change() -> Text {
  sent = [
    said(1m, loft, 120, has_low_battery: true),
    said(6m, loft, 120, has_low_battery: true),
    said(70m, thermometer(0x91C2), 125),
    said(75m, thermometer(0x91C2), 125),
  ]
  recording_text(sent, 80m)
}

// The loft is warm for exactly an hour, and the cellar is dry for a second more.
pub fn write_troubled_night() {
  sent = [
    said(0m, thermometer(1), 90),
    said(1m, leak_sensor(2), 0),
    said(31m, leak_sensor(2), 1),
    said(60m, thermometer(1), 40),
    said(61m, leak_sensor(2), 0),
    said(90m, thermometer(1), -60, has_low_battery: true),
    said(100m, thermometer(3), 70),
    said(120m, thermometer(1), 60),
    said(121m + 1s, leak_sensor(2), 1),
    said(151m, leak_sensor(2), 1),
    said(180m, thermometer(1), 49),
    said(200m, thermometer(3), -10),
    said(210m, thermometer(1), 70),
    said(300m, thermometer(1), 80),
    said(310m, thermometer(3), 30),
    said(331m, leak_sensor(2), 0),
  ]
  write_file("r.txt", recording_text(sent, 6h))
  rooms = `{"rooms": {"T-0001": "Loft", "L-0002": "Cellar", "T-0003": "Porch"}, "replaced_by": {}}`
  write_file("rooms.json", rooms)
}

pub const troubled_night_at_06_00 = "r.txt {judged_at("06:00")} --silent-after 2h"
