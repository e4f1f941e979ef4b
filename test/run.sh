#!/bin/sh
# Tests the output and exit codes of the built program, $PROGRAM. It runs in an empty folder.
set -eu

# Runs a command, saves what it prints in the files out and err, and checks its exit code.
expect_exit() {
  expected_code=$1
  shift
  code=0
  "$@" > out 2> err || code=$?
  if [ "$code" != "$expected_code" ]; then
    echo "$*: expected exit code $expected_code, but got $code: $(cat err)"
    exit 1
  fi
}

expect_text() {
  grep -qF -- "$2" "$1" || { echo "expected '$2' in $1, but got: $(cat "$1")"; exit 1; }
}

# Half a year of pulses, or about 240 MB, from a transmitter that shares no code with the program.
python3 "$(dirname "$0")/../examples/make_recording.py" 180 > winter.txt
times='--start 2026-07-10T00:00:00Z --now 2027-01-06T00:00:00Z'

expect_exit 0 "$PROGRAM" assign T-3A7F Loft
expect_exit 0 "$PROGRAM" assign T-51D0 Kitchen
expect_exit 0 "$PROGRAM" assign L-0C21 Cellar
expect_exit 0 "$PROGRAM" assign L-77E4 Bathroom

expect_exit 1 "$PROGRAM" status winter.txt $times
expect_text out 'Loft       T-3A7F  FREEZING, -1.5 °C  2027-01-05T23:55:05Z'
expect_text out 'Kitchen    T-51D0  SILENT for 10h 3m'
expect_text out 'Cellar     L-0C21  WET'
expect_text out 'Bathroom   L-77E4  SILENT for 5h 9m'
expect_text out 'T-91C2 is probably Kitchen (T-51D0)'

expect_exit 0 "$PROGRAM" confirm T-91C2 --replaces T-51D0
expect_exit 0 "$PROGRAM" log - $times < winter.txt
expect_text out 'T-91C2  Kitchen  was SILENT for 2h 4m'
expect_text out 'L-77E4  Bathroom  still SILENT for 5h 9m'

# A line for each burst, at 936 on a calm day and 876 on the last, and one for each silence.
[ "$(wc -l < out)" -eq $((179 * 936 + 876 + 2)) ]
[ ! -s err ]

# The kitchen's silence is over, so status keeps it until it's acknowledged.
expect_exit 1 "$PROGRAM" status winter.txt $times
expect_text out '  pulses acknowledge T-91C2 --until 2027-01-05T16:00:15Z'
expect_exit 0 "$PROGRAM" acknowledge T-91C2 --until 2027-01-05T16:00:15Z --now 2027-01-06T00:00:00Z
expect_exit 1 "$PROGRAM" incidents winter.txt $times
expect_text out '2027-01-05T13:56:15Z  2027-01-05T16:00:15Z  2h 4m    acknowledged'
expect_text out 'Loft      T-3A7F  FREEZING, -1.5 °C  2027-01-05T09:15:05Z  ongoing'
[ "$(wc -l < out)" -eq 5 ]

expect_exit 1 "$PROGRAM" status winter.txt $times --brief
rooms='Loft FREEZING, -1.5 °C; Cellar WET; Bathroom SILENT for 5h 9m; Kitchen warm, 11.7 °C'
[ "$(cat out)" = "ATTENTION: $rooms; 3 unacknowledged incidents" ]
rm winter.txt

# A real shell reads a suggested command back as the same file of rooms.
pulses() { "$PROGRAM" "$@"; }
cabin='the "cabin'\''s" $HOME *.json'
expect_exit 1 "$PROGRAM" status /dev/null $times --rooms "$cabin"
expect_exit 0 eval "$(sed -n 's/.*Run: \(.*\) SENSOR ROOM$/\1 T-0001 Porch/p' out)"
expect_text "$cabin" Porch

expect_exit 2 "$PROGRAM" log missing $times
expect_text err 'no such file or folder'

expect_exit 0 "$PROGRAM" --help
expect_text out usage
