// The command line. Only this module reads files, the clock or the arguments.
import cli
import io
import ./recording { Recording }
import ./wording

// Decodes the radio pulses of a house's thermometers and leak sensors.
type Command =
  | log(recording: cli.FileOrDash, Review)  // print every reading

data Review {
  start: Moment,  // when the recording began, such as 2027-01-05T18:00:00Z
}

Command is cli.Cli
Review is cli.Cli { start as "--start TIME" }

table Exit        | code: u8 {
  fine            | 0
  needs_attention | 1
  failed          | 2
}

fn read_recording(file: cli.FileOrDash, start: Moment) -> Recording {
  var reader = recording.Reader.new(start)
  io.reader_or_stdin(file.path()).each_line(line => reader.add_line(line))
  reader.finish()
}

// Says on standard error what couldn't be decoded.
fn warn_about(heard: Recording) {
  if heard.unreadable_bursts > 0 {
    warn("{heard.unreadable_bursts.with_noun("burst", "bursts")} gave no valid reading")
  }

  if heard.damage is some(damage) {
    lines = damage.line_count.with_noun("damaged line", "damaged lines")
    warn("skipped {lines}, starting at line {damage.first_line}, so later times may be too early")
  }
}

fn warn(message: Str) { io.print_error("pulses: {message}") }

fn print_log(file: cli.FileOrDash, review: Review) -> Exit {
  heard = read_recording(file, review.start)
  io.with_stdout(print => {
    for reading in heard.readings {
      frame = reading.frame
      print("{wording.when(reading.at)}  {frame.sensor()}  {wording.reading(frame)}\n")
    }
  })

  warn_about(heard)
  if heard.damage is none { :fine } else { :needs_attention }
}

fn run(command: Command) -> Exit {
  match command {
    :log(file, review) => print_log(file, review)
  }
}

fn main() -> u8 {
  command = cli.read<Command>("pulses") catch e { return cli.report(e) }
  exit = run(command) catch e { return io.report(Exit.failed.code, "pulses: {e}") }
  exit.code
}
