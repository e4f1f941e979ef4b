// Compares the commands with plain models, on drawn recordings.
import server/scenarios { CommandResult, run_command }
import ../main { with_tool }
import ../sensor { SensorId }
import ../transmitter { Message, Sent, recording_text, said }
import ./helpers {
  acknowledge_all, acknowledge_command, assign_rooms, cellar, judged_at, loft, status_after_an_hour,
  succeed,
}

table Event | message: Message                 | words: Str {
  warm      | Message { id: loft, value: 50 }  | "warm, 5.0 °C"
  cold      | Message { id: loft, value: 49 }  | "COLD, 4.9 °C"
  freezing  | Message { id: loft, value: 0 }   | "FREEZING, 0.0 °C"
  dry       | Message { id: cellar, value: 0 } | "dry"
  wet       | Message { id: cellar, value: 1 } | "WET"
}

type Minutes = Int where 1 <= it <= 40
type Events = List<(Event, Minutes)> where it.size <= 6

type Role = own | replaced | stranger
data Report { role: Role, event: Event, has_low_battery: Bool, is_recent: Bool }
type Reports = List<Report> where it.size <= 8

// Each role has a thermometer and a leak sensor, which are numbered by it.
fn Report.id(self) -> SensorId {
  SensorId { kind: @event.message.id.kind, number: u16(Int(@role)) }
}

fn Report.needs_attention(self) -> Bool {
  is_alarm = @event is :cold | :freezing | :wet
  match @role {
    :own => is_alarm or @has_low_battery or not @is_recent
    :replaced => is_alarm and @is_recent
    :stranger => @event == :wet and @is_recent
  }
}

// Nothing is sent from the 10th minute to the 40th. So a recent report under either of a room's
// identifiers ends a silence, unless its previous one, or failing that the other's, was recent too.
fn Report.shows_an_incident(self, latest: Map<SensorId, Report>) -> Bool {
  other = Report { ..self, role: if @role == :own { :replaced } else { :own } }
  previous = latest.get(@id()) else latest.get(other.id())
  ends_silence = @role != :stranger and @is_recent and previous?.is_recent != true
  ends_silence or @event == :wet or @role != :stranger and @event is :cold | :freezing
}

// Each event is followed by some quiet minutes. Then the receiver dies, `dead_for` minutes before
// now.
test "status and log agree with a plain list of events" (events: Events, dead_for: Minutes)
    with scenarios {
  var sent = List<Sent>(), length = 0s, latest = Map<SensorId, (Event, Duration)>()
  var troubled = Set<SensorId>()
  for (event, minutes) in [(Event.warm, 1), (Event.dry, 1)] + events {
    was_silent = latest.get(event.message.id) is some((_, at)) and length - at > 30m
    if was_silent or event is not (:warm | :dry) { troubled.add(event.message.id) }
    sent.push(said(length, event.message.id, event.message.value))
    latest[event.message.id] = (event, length)
    length += minutes * 1m
  }

  age = length + dead_for * 1m
  arguments = "- --start {Moment.epoch()} --now {Moment.epoch() + age}"
  with_tool(() => {
    assign_rooms()
    first_page = run_command("status {arguments}", input: recording_text(sent, length))
    first_line = run_command("status {arguments} --brief", input: recording_text(sent, length))
    listed = run_command("incidents {arguments}", input: recording_text(sent, length))
    acknowledge_all(first_page.stdout)
    page = run_command("status {arguments}", input: recording_text(sent, length))
    log = run_command("log {arguments}", input: recording_text(sent, length))
    var is_well = true, items = List<Text>()
    for id, (event, at) in latest {
      row = page.stdout.lines().first_where(line => line.contains("  {id}  ")) else ""
      last_word = log.stdout.lines().last_where(line => line.contains("  {id}  ")) else ""
      is_silent = age - at > 30m
      if is_silent {
        expect row.contains("{id}  SILENT for ") and last_word.contains("  still SILENT for ")
        expect not ["warm", "dry"].any(word => row.contains(word) or last_word.contains(word))
      } else {
        expect row.contains("{id}  {event.words}  ") and last_word.ends_with("  {event.words}")
      }

      is_fine = not is_silent and event is :warm | :dry
      expect page.stdout.contains("({id})") == not is_fine
      expect first_page.stdout.contains("({id})") == (not is_fine or troubled.has(id))
      if not is_fine { is_well = false }

      news: Text = if is_silent {
        state = row.cut_text("{id}  ").1?.cut_text("  ").0 else panic("no state")
        if event is :warm | :dry { state } else { "{state}, was {event.words}" }
      } else {
        event.words
      }

      items.push("{if id == loft { "Loft" } else { "Cellar" }} {news}")
    }

    count = listed.stdout.lines().size - 1
    if count > 0 {
      items.push("{count} unacknowledged incident{if count > 1 { "s" } else { "" }}")
    }

    verdict = if first_page.exit_code == 0 { "OK" } else { "ATTENTION" }
    expect first_line == CommandResult { ..first_page, stdout: "{verdict}: {items.join("; ")}\n" }

    expect first_page.exit_code == if is_well and troubled.is_empty() { 0 } else { 1 }
    expect not page.stdout.contains("acknowledge")
    expect page.stdout.contains("All is well") == is_well
    expect page.exit_code == (if is_well { 0 } else { 1 }) and log.exit_code == 0
  })
}

test "status names just those with a bad last report or an incident, in the table's order" (
  reports: Reports,
  acknowledged: Set<Role>,
) with scenarios {
  calm = [Event.warm, :dry].map(event => Report {
    role: :own,
    event,
    has_low_battery: false,
    is_recent: true,
  })

  others = calm.filter(one => reports.all(report => report.id() != one.id()))
  var sent = List<Sent>(), latest = Map<SensorId, Report>(), troubled = Set<SensorId>()
  for index, one in (others + reports).sorted_by(one => one.is_recent) {
    after = index * 1m + (if one.is_recent { 40m } else { 0m })
    sent.push(said(after, one.id(), one.event.message.value, one.has_low_battery))
    if one.shows_an_incident(latest) and not acknowledged.has(one.role) { troubled.add(one.id()) }
    latest[one.id()] = one
  }

  with_tool(() => {
    for letter in ["T", "L"] {
      succeed("assign {letter}-0001 Hall")
      succeed("confirm {letter}-0000 --replaces {letter}-0001")
      for role in acknowledged {
        succeed(acknowledge_command("{letter}-000{Int(role)}", "01:00:00"))
      }
    }

    page = status_after_an_hour(sent)
    lines = page.stdout.lines()
    names = latest.values()
      .filter(one => one.needs_attention() or troubled.has(one.id()))
      .sorted_by(
        one => lines.find_where(line => line.contains("  {one.id()}  ")) else panic("no row")
      )
      .map(one => if one.role == :own { "Hall ({one.id()})" } else { "{one.id()}" })
    line = run_command("status - {judged_at("01:00")} --brief", input: recording_text(sent, 1h))
    expect line.exit_code == page.exit_code
    expect line.stdout.starts_with(if names.is_empty() { "OK: " } else { "ATTENTION: " })
    if names.is_empty() {
      expect page.exit_code == 0 and lines.last() == "All is well now."
    } else {
      expect page.exit_code == 1 and lines.last() == "NEEDS ATTENTION: {names.join(", ")}"
    }
  })
}
