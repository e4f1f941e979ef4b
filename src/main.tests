// Runs the real main on a simulated machine.
import tasks
import server/scenarios { CommandResult, read_file, run_command, start_command, write_file }
import ./end_to_end/helpers {
  acknowledge_all, acknowledge_command, assign_rooms, bad_night, calm_night, cellar, judged_at,
  loft, night_at_the_limits, refused, status_after_an_hour, succeed, troubled_night_at_06_00,
  well_after, write_troubled_night,
}
import ./transmitter { Message, Sent, leak_sensor, recording_text, said, thermometer }

// The machine begins with one file, `night`, which holds the bad night.
pub fn with_tool(scene: fn()) {
  night = bad_night()
  scenarios.run(main, autostart: false, files: [("night", night.bytes)], scene)
}

test "a missing file or start is refused" with scenarios {
  with_tool(() => {
    expect run_command("log x {judged_at("00:20")}")
      == CommandResult { exit_code: 2, stderr: "pulses: \"x\": no such file or folder\n" }
    expect run_command("log night").exit_code == 2
  })
}

test "a reader that goes away ends the tool with 141" with scenarios {
  with_tool(() => {
    process = start_command("log night {judged_at("00:20")}")
    process.close_output()
    expect process.wait_for_exit(1m) == 141
  })
}

test "a recording that runs into the future can't make old readings look new" with scenarios {
  with_tool(() => {
    assign_rooms()
    command = "status - {judged_at("00:03")}"
    a_little = run_command(command, input: calm_night() + "0 {30m.micros()}\n")
    expect a_little.stdout.count("SILENT") == 2

    expect run_command(command, input: calm_night() + "0 {2h.micros()}\n")
      == refused("the recording ends 2h 0m in the future; check --start and its lengths")
  })
}

table Event | message: Message                 | words: Str {
  warm      | Message { id: loft, value: 50 }  | "warm, 5.0 °C"
  cold      | Message { id: loft, value: 49 }  | "COLD, 4.9 °C"
  freezing  | Message { id: loft, value: 0 }   | "FREEZING, 0.0 °C"
  dry       | Message { id: cellar, value: 0 } | "dry"
  wet       | Message { id: cellar, value: 1 } | "WET"
}

type Minutes = Int where 1 <= it <= 40
type Events = List<(Event, Minutes)> where it.size <= 6

// Each event is followed by some quiet minutes. Then the receiver dies, `dead_for` minutes before
// now.
test "status and log agree with a plain list of events" (events: Events, dead_for: Minutes)
    with scenarios {
  var sent = List<Sent>(), length = 0s, latest = Map<SensorId, (Event, Duration)>()
  var troubled = Set<SensorId>()
  for (event, minutes) in [(Event.warm, 1), (Event.dry, 1)] + events {
    was_silent = latest.get(event.message.id) is some((_, at)) and length - at > 30m
    if was_silent or event is not (:warm | :dry) { troubled.add(event.message.id) }
    sent.push(said(length, event.message.id, event.message.value))
    latest[event.message.id] = (event, length)
    length += minutes * 1m
  }

  age = length + dead_for * 1m
  arguments = "- --start {Moment.epoch()} --now {Moment.epoch() + age}"
  with_tool(() => {
    assign_rooms()
    first_page = run_command("status {arguments}", input: recording_text(sent, length))
    first_line = run_command("status {arguments} --brief", input: recording_text(sent, length))
    listed = run_command("incidents {arguments}", input: recording_text(sent, length))
    acknowledge_all(first_page.stdout)
    page = run_command("status {arguments}", input: recording_text(sent, length))
    log = run_command("log {arguments}", input: recording_text(sent, length))
    var is_well = true, items = List<Text>()
    for id, (event, at) in latest {
      row = page.stdout.lines().first_where(line => line.contains("  {id}  ")) else ""
      last_word = log.stdout.lines().last_where(line => line.contains("  {id}  ")) else ""
      is_silent = age - at > 30m
      if is_silent {
        expect row.contains("{id}  SILENT for ") and last_word.contains("  still SILENT for ")
        expect not ["warm", "dry"].any(word => row.contains(word) or last_word.contains(word))
      } else {
        expect row.contains("{id}  {event.words}  ") and last_word.ends_with("  {event.words}")
      }

      is_fine = not is_silent and event is :warm | :dry
      expect page.stdout.contains("({id})") == not is_fine
      expect first_page.stdout.contains("({id})") == (not is_fine or troubled.has(id))
      if not is_fine { is_well = false }

      news: Text = if is_silent {
        state = row.cut_text("{id}  ").1?.cut_text("  ").0 else panic("no state")
        if event is :warm | :dry { state } else { "{state}, was {event.words}" }
      } else {
        event.words
      }

      items.push("{if id == loft { "Loft" } else { "Cellar" }} {news}")
    }

    count = listed.stdout.lines().size - 1
    if count > 0 {
      items.push("{count} unacknowledged incident{if count > 1 { "s" } else { "" }}")
    }

    verdict = if first_page.exit_code == 0 { "OK" } else { "ATTENTION" }
    expect first_line == CommandResult { ..first_page, stdout: "{verdict}: {items.join("; ")}\n" }

    expect first_page.exit_code == if is_well and troubled.is_empty() { 0 } else { 1 }
    expect not page.stdout.contains("acknowledge")
    expect page.stdout.contains("All is well") == is_well
    expect page.exit_code == (if is_well { 0 } else { 1 }) and log.exit_code == 0
  })
}

type Role = own | replaced | stranger
data Report { role: Role, event: Event, has_low_battery: Bool, is_recent: Bool }
type Reports = List<Report> where it.size <= 8

// Each role has a thermometer and a leak sensor, which are numbered by it.
fn Report.id(self) -> SensorId {
  SensorId { kind: @event.message.id.kind, number: u16(Int(@role)) }
}

fn Report.needs_attention(self) -> Bool {
  is_alarm = @event is :cold | :freezing | :wet
  match @role {
    :own => is_alarm or @has_low_battery or not @is_recent
    :replaced => is_alarm and @is_recent
    :stranger => @event == :wet and @is_recent
  }
}

// Nothing is sent from the 10th minute to the 40th. So a recent report under either of a room's
// identifiers ends a silence, unless its previous one, or failing that the other's, was recent too.
fn Report.shows_an_incident(self, latest: Map<SensorId, Report>) -> Bool {
  other = Report { ..self, role: if @role == :own { :replaced } else { :own } }
  previous = latest.get(@id()) else latest.get(other.id())
  ends_silence = @role != :stranger and @is_recent and previous?.is_recent != true
  ends_silence or @event == :wet or @role != :stranger and @event is :cold | :freezing
}

test "status names just those with a bad last report or an incident, in the table's order" (
  reports: Reports,
  acknowledged: Set<Role>,
) with scenarios {
  calm = [Event.warm, :dry].map(event => Report {
    role: :own,
    event,
    has_low_battery: false,
    is_recent: true,
  })

  others = calm.filter(one => reports.all(report => report.id() != one.id()))
  var sent = List<Sent>(), latest = Map<SensorId, Report>(), troubled = Set<SensorId>()
  for index, one in (others + reports).sorted_by(one => one.is_recent) {
    after = index * 1m + (if one.is_recent { 40m } else { 0m })
    sent.push(said(after, one.id(), one.event.message.value, one.has_low_battery))
    if one.shows_an_incident(latest) and not acknowledged.has(one.role) { troubled.add(one.id()) }
    latest[one.id()] = one
  }

  with_tool(() => {
    for letter in ["T", "L"] {
      succeed("assign {letter}-0001 Hall")
      succeed("confirm {letter}-0000 --replaces {letter}-0001")
      for role in acknowledged {
        succeed(acknowledge_command("{letter}-000{Int(role)}", "01:00:00"))
      }
    }

    page = status_after_an_hour(sent)
    lines = page.stdout.lines()
    names = latest.values()
      .filter(one => one.needs_attention() or troubled.has(one.id()))
      .sorted_by(
        one => lines.find_where(line => line.contains("  {one.id()}  ")) else panic("no row")
      )
      .map(one => if one.role == :own { "Hall ({one.id()})" } else { "{one.id()}" })
    line = run_command("status - {judged_at("01:00")} --brief", input: recording_text(sent, 1h))
    expect line.exit_code == page.exit_code
    expect line.stdout.starts_with(if names.is_empty() { "OK: " } else { "ATTENTION: " })
    if names.is_empty() {
      expect page.exit_code == 0 and lines.last() == "All is well now."
    } else {
      expect page.exit_code == 1 and lines.last() == "NEEDS ATTENTION: {names.join(", ")}"
    }
  })
}

const troubled_incidents = """
  ROOM    SENSOR  WORST              FROM                  UNTIL                 LASTED  NOTE
  Cellar  L-0002  WET                2027-01-05T00:31:00Z  2027-01-05T01:01:00Z  30m 0s
  Loft    T-0001  FREEZING, -6.0 °C  2027-01-05T01:00:00Z  2027-01-05T03:30:00Z  2h 30m
  Cellar  L-0002  WET                2027-01-05T02:01:01Z  2027-01-05T05:31:00Z  3h 29m
  Cellar  L-0002  SILENT             2027-01-05T02:31:00Z  2027-01-05T05:31:00Z  3h 0m
  Porch   T-0003  FREEZING, -1.0 °C  2027-01-05T03:20:00Z  ongoing               2h 39m

  """

test "incidents lists the trouble in a recording, and saves nothing" with scenarios {
  with_tool(() => {
    write_troubled_night()
    saved = read_file("rooms.json")
    expect run_command("incidents {troubled_night_at_06_00}")
      == CommandResult { exit_code: 1, stdout: troubled_incidents }
    expect read_file("rooms.json") == saved
  })
}

test "a calm night has no incidents, unless the owner counts it as cold" with scenarios {
  with_tool(() => {
    assign_rooms()
    expect run_command("incidents - {judged_at("00:20")}", input: calm_night())
      == CommandResult { stdout: "No incidents.\n" }
    chilly = run_command("incidents - {judged_at("00:20")} --cold-below 13", input: calm_night())
    expect chilly.stdout.ends_with("COLD, 12.0 °C  2027-01-05T00:01:00Z  ongoing  18m 59s\n")
  })
}

test "incidents warns and refuses as status does" with scenarios {
  with_tool(() => {
    stdout = """
      ROOM         SENSOR  WORST           FROM                  UNTIL                 LASTED  NOTE
      (recording)  damage  1 damaged line  2027-01-05T00:03:00Z  2027-01-05T00:03:00Z  0m 0s

      """
    expect run_command("incidents - {judged_at("00:20")}", input: "0 180000000\noops\n")
      == CommandResult {
        exit_code: 1,
        stdout,
        stderr: "pulses: skipped 1 damaged line, starting at line 2, so later times may be too early\n",
      }

    expect run_command("incidents - {judged_at("00:20")}", input: "0 {2h.micros()}\n")
      == refused("the recording ends 1h 40m in the future; check --start and its lengths")
  })
}

test "an acknowledged incident is marked, and a time to come is refused" with scenarios {
  with_tool(() => {
    write_troubled_night()
    expect run_command(acknowledge_command("L-0002", "01:01:00"))
      == CommandResult { stdout: "Acknowledged L-0002 until 2027-01-05T01:01:00Z.\n" }

    saved = read_file("rooms.json")
    expect run_command(acknowledge_command("T-0001", each("06:00:01", "06:00:00.001")))
      == refused("--until is in the future; it's only 2027-01-05T06:00:00Z")
    expect read_file("rooms.json") == saved

    stdout = troubled_incidents.replace("30m 0s", "30m 0s  acknowledged")
    expect run_command("incidents {troubled_night_at_06_00}")
      == CommandResult { exit_code: 1, stdout }
  })
}

test "without --now, a time can be acknowledged once the clock reaches it" with scenarios {
  with_tool(() => {
    command = "acknowledge damage --until {Clock.now() + 1m}"
    expect run_command(command).exit_code == 2 and read_file("rooms.json") is none
    expect tasks.sleep(1m) == :woke
    succeed(command)
  })
}

test "a bad name or time isn't acknowledged" with scenarios {
  with_tool(() => {
    command = each(
      acknowledge_command("Loft", "01:00:00"),
      acknowledge_command("damage", "1"),
      "acknowledge damage",
    )
    expect run_command(command).exit_code == 2 and read_file("rooms.json") is none
  })
}

test "an acknowledgment is worded in UTC, and can be read back whatever its year" with scenarios {
  (typed, printed) = each(
    ("2027-01-05T03:01:00.5+02:00", "2027-01-05T01:01:00Z"),
    ("0000-01-01T00:00:00+01:00", "0000-01-01T00:00:00Z"),
    ("9999-12-31T23:59:59-01:00", "9999-12-31T23:59:59Z"),
  )
  with_tool(() => {
    expect run_command("acknowledge l-0c21 --until {typed} --now {typed}")
      == CommandResult { stdout: "Acknowledged L-0C21 until {printed}.\n" }
    assign_rooms()
  })
}

// Whether each of the troubled night's incidents is marked as acknowledged.
fn marks() -> List<Bool> {
  page = run_command("incidents {troubled_night_at_06_00}").stdout
  page.lines()[1..].map(line => line.ends_with("  acknowledged"))
}

test "an acknowledgment covers what its name had over by then, until it's replaced" with scenarios {
  with_tool(() => {
    write_troubled_night()
    for name in ["T-0003", "T-0002", "L-0001", "damage"] {
      succeed(acknowledge_command(name, "06:00:00"))
    }

    expect marks() == [false, false, false, false, false]
    succeed(acknowledge_command("L-0002", "05:31:00"))
    expect marks() == [true, false, true, true, false]
    succeed(acknowledge_command("L-0002", "05:30:59.999"))
    expect marks() == [true, false, false, false, false]
  })
}

test "acknowledging damage and a drowned stranger makes all well, but the warning stays"
    with scenarios {
  heard = recording_text([said(0m, thermometer(1), 90), said(5m, leak_sensor(5), 1)], 10m)
    + "5x0 1440\n"
    + recording_text([said(15m, thermometer(1), 90), said(30m, thermometer(7), -30)], 35m)
    + "560 14 40\n"
    + recording_text([said(5m, thermometer(1), 85), said(10m, thermometer(7), 60)], 15m)
  with_tool(() => {
    write_file("cabin.json", `{"rooms": {"T-0001": "Loft"}, "replaced_by": {}}`)
    arguments = "- {judged_at("01:00")} --rooms cabin.json"
    stdout = """
      Status at 2027-01-05T01:00:00Z

      ROOM       SENSOR  STATE               LAST HEARD            NOTE
      Loft       T-0001  warm, 8.5 °C        2027-01-05T00:50:00Z
      (no room)  L-0005  SILENT for 54m 59s  2027-01-05T00:05:00Z  at 2027-01-05T00:05:00Z it was WET
      (no room)  T-0007  warm, 6.0 °C        2027-01-05T00:55:00Z  at 2027-01-05T00:40:00Z it was FREEZING, -3.0 °C

      Over, but not acknowledged:
      ROOM         SENSOR  WORST            FROM                  UNTIL                 LASTED  NOTE
      (no room)    L-0005  WET              2027-01-05T00:05:00Z  2027-01-05T00:35:00Z  30m 0s
      (recording)  damage  2 damaged lines  2027-01-05T00:10:00Z  2027-01-05T00:45:00Z  35m 0s

      Once you've looked into these, run:
        pulses --rooms cabin.json acknowledge L-0005 --until 2027-01-05T00:35:00Z
        pulses --rooms cabin.json acknowledge damage --until 2027-01-05T00:45:00Z

      NEEDS ATTENTION: L-0005

      """
    stderr =
      "pulses: skipped 2 damaged lines, starting at line 216, so later times may be too early\n"
    expect run_command("status {arguments}", input: heard)
      == CommandResult { exit_code: 1, stdout, stderr }

    acknowledge_all(stdout)
    expect run_command("status {arguments}", input: heard)
      == CommandResult { ..well_after(stdout), stderr }
    expect run_command("incidents {arguments}", input: heard).exit_code == 0

    // More damage reopens that incident.
    again = run_command("status {arguments}", input: heard + "oops\n")
    expect again.exit_code == 1 and again.stdout.contains("damage --until 2027-01-05T01:00:00Z\n")
  })
}

test "an alarm that reopens needs acknowledging again" with scenarios {
  with_tool(() => {
    succeed("assign L-0C21 Cellar")
    succeed(acknowledge_command("L-0C21", "00:40:00"))
    sent = [said(5m, cellar, 1), said(10m, cellar, 0), said(35m, cellar, 0)]
    expect status_after_an_hour(sent).exit_code == 0
    again = status_after_an_hour(sent + [said(45m, cellar, 1), said(50m, cellar, 0)])
    expect again.exit_code == 1
    expect again.stdout.contains("  2027-01-05T00:05:00Z  2027-01-05T00:50:00Z  45m 0s\n")
  })
}

test "a room that's just at the limits, and a stranger's frost, are no incidents" with scenarios {
  with_tool(() => {
    succeed("assign T-0001 Loft")
    command = "incidents - {judged_at("00:45")}"
    expect run_command(command, input: night_at_the_limits())
      == CommandResult { stdout: "No incidents.\n" }
  })
}

test "a recording that's a minute further ahead than --silent-after is refused" with scenarios {
  with_tool(() => {
    succeed("assign T-0001 Loft")
    expect run_command("status - {judged_at("00:14")}", input: night_at_the_limits())
      == refused("the recording ends 31m 0s in the future; check --start and its lengths")
  })
}
