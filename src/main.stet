// The command line. Only this module and house_file touch files, and only this one the clock.
import cli
import io
import system
import ./house { House, Room }
import ./house_file
import ./incident
import ./incident_page
import ./log_page
import ./recording { Recording }
import ./sensor { Celsius, SensorId }
import ./standards { Standards }
import ./status
import ./status_line
import ./status_page
import ./subject { Subject }
import ./verdict
import ./wording

// Decodes the radio pulses of a house's thermometers and leak sensors.
data Options {
  rooms: cli.File?,  // where the rooms are kept, in place of rooms.json
  command: Command,
}

type Command =
  | status(recording: cli.FileOrDash, Review, Layout)  // show how each room is doing now
  | log(recording: cli.FileOrDash, Review)  // print every reading and silent period
  | incidents(recording: cli.FileOrDash, Review)  // list alarms, silences and damage
  | acknowledge(name: Subject, Acknowledge)  // say that you've looked into incidents
  | assign(id: SensorId, room: Room)  // say which room a sensor is in
  | confirm(id: SensorId, Confirm)  // say that a new identifier is a known sensor
  | forget(id: SensorId)  // stop watching a sensor

data Review {
  start: Moment,                 // when the recording began, such as 2027-01-05T18:00:00Z
  now: Moment?,                  // judge silence as if it were this time
  silent_after: Patience = 30m,  // a sensor that's unheard for longer than this is silent
  cold_below: Celsius = 5.0,     // a room below this many °C is cold
}

data Layout {
  brief: Bool,  // print one line, for a text message
}

data Acknowledge {
  until: Moment,  // it covers the incidents that were over by this time
  now: Moment?,   // stands in for the clock
}

data Confirm {
  replaces: SensorId,  // the identifier that it had before
}

type Patience = Duration where it > 0s, "must be more than 0s"

Options is cli.Cli { rooms as "--rooms FILE", command as "COMMAND" }

Acknowledge is cli.Cli { until as "--until TIME", now as "--now TIME" }

Confirm is cli.Cli { replaces as "--replaces ID" }

Review is cli.Cli {
  start as "--start TIME", now as "--now TIME", cold_below as "--cold-below DEGREES"
}

table Exit        | code: u8 {
  fine            | 0
  needs_attention | 1
  failed          | 2
}

fn read_recording(file: cli.FileOrDash, start: Moment) -> Recording {
  claim if succeeds { result.start == start }

  var reader = recording.Reader.new(start)
  io.reader_or_stdin(file.path()).each_line(line => reader.add_line(line))
  reader.finish()
}

data InTheFuture { ahead: Duration }

InTheFuture is Shown {
  fn text(self) -> Text {
    "the recording ends {wording.span(@ahead)} in the future; check --start and its lengths"
  }
}

// Silence is judged by the clock, since a dead receiver's file ends with good news. A receiver
// whose clock runs fast gets a little ahead, and then we go by its time. If it's far ahead, old
// readings would pass for new ones.
fn standards_for(heard: Recording, review: Review) -> Standards {
  claim if succeeds {
    result.silent_after == review.silent_after
      and result.cold_below == review.cold_below
      and if review.now is some(now) {
        is_fair_time(result.now, now, heard, review)
      } else {
        last Clock.now returned now and is_fair_time(result.now, now, heard, review)
      }
  }

  now = review.now else Clock.now()
  if heard.end - now > review.silent_after { fail InTheFuture { ahead: heard.end - now } }
  Standards {
    now: max(now, heard.end),
    silent_after: review.silent_after,
    cold_below: review.cold_below,
  }
}

// It's never before the clock or any reading, and only ahead of the clock to meet the recording's
// end.
spec fn is_fair_time(judged_at: Moment, clock: Moment, heard: Recording, review: Review) -> Bool {
  judged_at >= clock
    and (every reading in heard.readings { reading.at <= judged_at })
    and (judged_at == clock or judged_at == heard.end and heard.end - clock <= review.silent_after)
}

// What status, log and incidents all go by.
fn read_inputs(file: cli.FileOrDash, review: Review, rooms: Path) -> (Recording, House, Standards) {
  home = house_file.load(rooms)
  heard = read_recording(file, review.start)
  standards = standards_for(heard, review)
  (heard, home, standards)
}

// Says on standard error what couldn't be decoded.
fn warn_about(heard: Recording) {
  if heard.unreadable_bursts > 0 {
    warn("{heard.unreadable_bursts.with_noun("burst", "bursts")} gave no valid reading")
  }

  if heard.damage is some(damage) {
    lines = wording.damaged_lines(damage.line_count)
    warn("skipped {lines}, starting at line {damage.first_line}, so later times may be too early")
  }
}

fn warn(message: Str) { io.print_error("pulses: {message}") }

fn print_status(
  file: cli.FileOrDash,
  review: Review,
  layout: Layout,
  rooms: Path,
  program: Str,
) -> Exit {
  // A recording may be slow to arrive, so the clock is read after it.
  claim before Clock.now() { read_recording returned _ }

  // It prints just the page or the line for these rooms and this recording, and ends well only if
  // that does.
  claim if succeeds {
    last house_file.load(rooms) returned home
      and last read_recording(file, review.start) returned heard
      and last standards_for(heard, review) returned standards
      and io.printed() is some(page)
      and if layout.brief {
        page == status_line.render(
          status.survey(heard, home, standards),
          incident.find_unacknowledged(heard, home, standards),
          standards,
        ) and result == if page.starts_with("OK: ") { Exit.fine } else { Exit.needs_attention }
      } else {
        page == status_page.render(
          status.survey(heard, home, standards),
          incident.find_unacknowledged(heard, home, standards),
          heard,
          home,
          standards,
          program,
        )
          and result
            == if page.ends_with("All is well now.\n") { Exit.fine } else { Exit.needs_attention }
      }
  }

  (heard, home, standards) = read_inputs(file, review, rooms)
  rows = status.survey(heard, home, standards)
  unacknowledged = incident.find_unacknowledged(heard, home, standards)
  page = if layout.brief {
    status_line.render(rows, unacknowledged, standards)
  } else {
    status_page.render(rows, unacknowledged, heard, home, standards, program)
  }

  io.with_stdout(print => print(page))
  warn_about(heard)
  if verdict.judge(rows, unacknowledged, standards) == :all_is_well {
    :fine
  } else {
    :needs_attention
  }
}

fn print_log(file: cli.FileOrDash, review: Review, rooms: Path) -> Exit {
  (heard, home, standards) = read_inputs(file, review, rooms)
  io.with_stdout(print => log_page.each_line(heard, home, standards, line => print(line)))
  warn_about(heard)
  if heard.damage is none { :fine } else { :needs_attention }
}

fn print_incidents(file: cli.FileOrDash, review: Review, rooms: Path) -> Exit {
  (heard, home, standards) = read_inputs(file, review, rooms)
  incidents = incident.find_all(heard, home, standards)
  io.with_stdout(print => print(incident_page.render(incidents, home, standards)))
  warn_about(heard)
  if incidents.all(one => one.is_acknowledged(home)) { :fine } else { :needs_attention }
}

data NotYet { now: Moment }

NotYet is Shown {
  fn text(self) -> Text { "--until is in the future; it's only {wording.when(@now)}" }
}

// A time to come would hide trouble that hasn't happened yet.
fn Acknowledge.refuse_future(self) {
  claim if @now is some(now) {
    fails == (@until > now)
  } else {
    last Clock.now returned now and fails == (@until > now)
  }

  now = @now else Clock.now()
  if @until > now { fail NotYet { now } }
}

fn run(command: Command, rooms: Path, program: Str) -> Exit {
  // Only the owner's own commands change the rooms.
  claim if command is :status(_, _, _) | :log(_, _) | :incidents(_, _) { io.update never called }

  // The owner isn't told of a change until it's saved.
  claim before Console.print(_) { house_file.save_change returned _ }
  claim if succeeds and command.change() is not none { house_file.save_change returned _ }

  // A time to come is never saved.
  claim before house_file.save_change(_, _) {
    if command is :acknowledge(_, asked) { Acknowledge.refuse_future(asked) returned _ }
  }

  // Status is given what was typed, and its outcome is passed on.
  claim if succeeds and command is :status(file, review, layout) {
    last print_status(file, review, layout, rooms, program) returned exit and exit == result
  }

  match command {
    :status(file, review, layout) => return print_status(file, review, layout, rooms, program)
    :log(file, review) => return print_log(file, review, rooms)
    :incidents(file, review) => return print_incidents(file, review, rooms)
    :acknowledge(subject, asked) => {
      asked.refuse_future()
      house_file.save_change(rooms, :acknowledge(subject, asked.until))
      Console.print("Acknowledged {subject} until {wording.when(asked.until)}.")
    }
    :assign(id, room) => {
      house_file.save_change(rooms, :assign(id, room))
      Console.print("{id} is in {room}.")
    }
    :confirm(id, confirm) => {
      house_file.save_change(rooms, :confirm(id, confirm.replaces))
      Console.print("{id} has taken the place of {confirm.replaces}.")
    }
    :forget(id) => {
      house_file.save_change(rooms, :forget(id))
      Console.print("{id} is forgotten.")
    }
  }

  :fine
}

spec fn Command.change(self) -> house.Change? {
  match self {
    :status(_, _, _) | :log(_, _) | :incidents(_, _) => none
    :acknowledge(subject, asked) => :acknowledge(subject, asked.until)
    :assign(id, room) => :assign(id, room)
    :confirm(id, confirm) => :confirm(id, confirm.replaces)
    :forget(id) => :forget(id)
  }
}

fn Options.rooms_path(self) -> Path {
  if @rooms is some(file) { file.path() } else { "rooms.json" }
}

// All that's ever saved is the change that the owner typed, once, to the file of rooms.
claim never uses files except [files.read, io.update]
claim never uses io.update except [house_file.save_change]

claim before house_file.save_change(path, change) {
  house_file.save_change never called and any cli.read<Options>(_, _, _, _, _) returned options {
    change == options.command.change() and path == options.rooms_path()
  }
}

fn main() -> u8 {
  // The exit code is 0 only if the command that was typed ended well.
  claim if result == 0 {
    any cli.read<Options>(_, _, _, _, _) returned options {
      run(options.command, options.rooms_path(), _) returned :fine
    }
  }

  options = cli.read<Options>("pulses") catch e { return cli.report(e) }
  program = wording.program(options.rooms?.text())
  exit = run(options.command, options.rooms_path(), program) catch e {
    return io.report(Exit.failed.code, "pulses: {system.unquoted_line("{e}")}")
  }

  exit.code
}
