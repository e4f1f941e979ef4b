// What log prints.
import server/scenarios { CommandResult, run_command }
import ../interference { false_start, noise, short_dropout, with_glitch }
import ../main { with_tool }
import ../timing { Pulse }
import ../transmitter {
  Message, burst_of, first_start, length_of, quiet, repeated, text_of, thermometer,
}
import ./helpers { assign_rooms, bad_night, battery_change, cellar, judged_at, night_log, succeed }

const dry_burst: List<Pulse> = Message { id: cellar, value: 0 }.burst()
const wet_burst: List<Pulse> = Message { id: cellar, value: 1 }.burst()

test "log prints each reading, from a file or from standard input" with scenarios {
  with_tool(() => {
    expect run_command("log night {judged_at("00:20")}") == CommandResult { stdout: night_log }
    expect run_command("log - {judged_at("00:20")}", input: bad_night())
      == CommandResult { stdout: night_log }
  })
}

test "the owner chooses what counts as cold" with scenarios {
  with_tool(() => {
    expect run_command("log night {judged_at("00:20")} --cold-below 6.2").stdout
      == night_log.replace("warm", "COLD")
  })
}

test "log reports what it couldn't decode, and carries on" with scenarios {
  with_tool(() => {
    garbled = text_of(burst_of([1, 1]))
    expect run_command("log - {judged_at("00:20")}", input: "oops\n{bad_night()}{garbled}")
      == CommandResult {
        exit_code: 1,
        stdout: night_log,
        stderr: "pulses: 1 burst gave no valid reading\n"
          + "pulses: skipped 1 damaged line, starting at line 1, so later times may be too early\n",
      }
  })
}

test "log shows silent periods, and follows a sensor across its identifiers" with scenarios {
  with_tool(() => {
    assign_rooms()
    succeed("confirm T-91C2 --replaces T-3A7F")
    stdout = """
      2027-01-05T00:01:00Z  T-3A7F  (was Loft)  warm, 12.0 °C, battery low
      2027-01-05T00:06:00Z  T-3A7F  (was Loft)  warm, 12.0 °C, battery low
      2027-01-05T01:10:00Z  T-91C2  Loft  was SILENT for 1h 4m, since 2027-01-05T00:06:00Z
      2027-01-05T01:10:00Z  T-91C2  Loft  warm, 12.5 °C
      2027-01-05T01:15:00Z  T-91C2  Loft  warm, 12.5 °C
      2027-01-05T01:20:00Z  L-0C21  Cellar  still SILENT for 1h 20m, since 2027-01-05T00:00:00Z

      """
    expect run_command("log - {judged_at("01:20")}", input: battery_change())
      == CommandResult { stdout }
  })
}

test "log gives one reading for each burst whose copies can be agreed or repaired" with scenarios {
  warm = Message { id: thermometer(0xA), value: 90 }.bits()
  (dry, wet) = (Message { id: cellar, value: 0 }.bits(), Message { id: cellar, value: 1 }.bits())
  each_with_a_wrong_bit = burst_of([warm ^ (1 << 40), warm ^ (1 << 20), warm ^ (1 << 3)])
  outvoted = burst_of([dry, wet, wet], 310)
  tied = burst_of([dry, wet], 310)
  with_a_strangers_copies = burst_of([dry, warm, warm], 310)
  twice_in_a_row = burst_of([warm]) + burst_of([warm])
  var heard = quiet(1m)
  for sent in [each_with_a_wrong_bit, outvoted, tied, with_a_strangers_copies, twice_in_a_row] {
    heard += sent + quiet(1m - length_of(sent))
  }

  with_tool(() => {
    succeed("assign T-000A Loft")
    succeed("assign L-0C21 Cellar")
    stdout = """
      2027-01-05T00:01:00Z  T-000A  Loft  warm, 9.0 °C
      2027-01-05T00:02:00Z  L-0C21  Cellar  WET
      2027-01-05T00:04:00Z  L-0C21  Cellar  dry
      2027-01-05T00:05:00Z  T-000A  Loft  warm, 9.0 °C
      2027-01-05T00:05:00Z  T-000A  Loft  warm, 9.0 °C

      """
    command = "log - {judged_at("00:10")}"
    expect run_command(command, input: text_of(heard + quiet(4m)))
      == CommandResult { stdout, stderr: "pulses: 1 burst gave no valid reading\n" }
  })
}

test "bursts with noise between them are each read" with scenarios {
  false_starts = repeated([false_start] + quiet(194ms), 1m)
  heard = wet_burst
    + false_starts
    + with_glitch(dry_burst, first_start, short_dropout)
    + false_starts
    + with_glitch(dry_burst, first_start, short_dropout)
    + quiet(59_058ms)
    + dry_burst
    + noise(10s, each(1, 2, 3))
    + with_glitch(wet_burst, first_start, short_dropout)
    + quiet(1m)
  with_tool(() => {
    succeed("assign L-0C21 Cellar")
    stdout = """
      2027-01-05T00:00:00Z  L-0C21  Cellar  WET
      2027-01-05T00:01:00Z  L-0C21  Cellar  dry
      2027-01-05T00:02:00Z  L-0C21  Cellar  dry
      2027-01-05T00:03:00Z  L-0C21  Cellar  dry
      2027-01-05T00:03:10Z  L-0C21  Cellar  WET

      """
    expect run_command("log - {judged_at("00:20")}", input: text_of(heard))
      == CommandResult { stdout }
  })
}

test "a preamble from ten minutes before doesn't spoil a burst" with scenarios {
  faded = quiet(1m) + burst_of([], 250) + quiet(10m)
  heard = dry_burst
    + faded
    + with_glitch(wet_burst, first_start, short_dropout)
    + faded
    + with_glitch(wet_burst, first_start, :faded)
    + quiet(1m)
  with_tool(() => {
    succeed("assign L-0C21 Cellar")
    stdout = """
      2027-01-05T00:00:00Z  L-0C21  Cellar  dry
      2027-01-05T00:11:00Z  L-0C21  Cellar  WET
      2027-01-05T00:22:00Z  L-0C21  Cellar  WET

      """
    expect run_command("log - {judged_at("00:25")}", input: text_of(heard))
      == CommandResult { stdout }
  })
}

test "a damaged burst in the middle of another leaves one reading, and a warning" with scenarios {
  warm = Message { id: thermometer(0xA), value: 90 }.burst(1)
  damaged = burst_of([Message { id: cellar, value: 1 }.bits() ^ (1 << 47)], 450)
  heard = dry_burst + quiet(10m) + warm + damaged + quiet(3ms) + warm[8..] + quiet(1m)
  with_tool(() => {
    succeed("assign L-0C21 Cellar")
    succeed("assign T-000A Loft")
    stdout = """
      2027-01-05T00:00:00Z  L-0C21  Cellar  dry
      2027-01-05T00:10:00Z  T-000A  Loft  warm, 9.0 °C

      """
    expect run_command("log - {judged_at("00:25")}", input: text_of(heard))
      == CommandResult { stdout, stderr: "pulses: 1 burst gave no valid reading\n" }
  })
}
