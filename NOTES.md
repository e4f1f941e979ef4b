# Notes

## Rules that must always hold

1. The repeated copies in one burst give me one reading, never more, however its preamble is damaged,
   and even if another sensor sends during it. README.md's Limits say where the pulses can't show.
2. I never see a reading whose checksum is wrong.
3. Once a sensor has stopped sending, neither its burst nor its lone preamble costs me a burst that
   comes long afterward, whether there's quiet or noise between them.
4. A sensor that has gone silent is never shown as dry or warm, even if it's the receiver that died.
   Nor does going silent clear its WET alarm. If it has no room, my acknowledgment then can.
5. I'm never told that all is well while one of my rooms is wet, cold or unheard, while a sensor that
   I replaced, perhaps by mistake, is reporting cold or water, or while an incident is
   unacknowledged. Status gives the same verdict and exit code with or without `--brief`.
6. An acknowledgment never hides an incident that's ongoing, that ended later, or that has another
   name.
7. No identifier gets a room unless I said so. A suggestion changes nothing.
8. A `confirm` never clears an unacknowledged silence between two of the old identifier's readings.
   Confirming a new identifier, and undoing that as README.md says, leaves me every incident that I
   had before.
9. A crash, or two commands at once, never loses a room or an acknowledgment.

## Other rules

These are the ones that neither SPEC.md nor README.md gives.

The start of a burst
- A burst needs six pulses of its preamble, and then a start pulse within 900 units. Bits and up to
  four other pulses may come between them, unless an earlier burst with a clean preamble isn't yet
  overdue. A newer preamble takes the place of one that's waiting, unless its pulses are plainly
  that one's bits.
- A glitch among the six is one or two pulses in a row, of up to five units in all. Such a preamble
  doesn't count while an earlier burst isn't yet overdue, and either has a whole copy or is in the
  middle of its bits.
- Pulses that a burst can read as the end of one copy and the start of its next are never a preamble.
- If noise opens a burst inside one that has no reading yet, the sender's next copy is still read.
  The part before the noise is counted as a burst that gave no reading.

The end of a burst
- A burst is overdue 900 units after the start of its last whole copy, or of its first if none is
  whole. It ends when the next one begins, when no copy has begun for 900 units, or 5,000 units after
  that same start. Once it's overdue, start pulses keep it going only if its last whole copy wasn't
  valid.
- Until there's a gap of over five units, any pulse that's on for six counts as the start of a copy,
  since another sensor's signal may be lying over the burst.

A burst's reading
- One valid copy is enough, and another sensor's copies in the burst are dropped. If no copy is
  valid, they all vote on each bit, and the result has to pass the checksum.
- A copy that one to three more bits follow may have slipped, so it counts only if the others give
  no reading.
- Bursts that give no reading don't change the exit code.

Time
- A length over 10^15 µs is damage.
- The log lists a silent period where it ends. A room's sensor can be silent from the recording's
  start, and any other only once it has been heard. After a `confirm`, the new identifier's first
  silence begins at the old one's last reading, unless only the old one is heard and it's still
  reporting.

Rooms
- A room may have several sensors. A sensor has to be forgotten before it can go to another room.
- `confirm` needs an identifier that has no room, and is of the same kind as the old one.
- A replaced identifier's good news no longer counts for the room, so `--brief` says `never heard`
  until the new one is. Its low battery or being silent now needs no attention. Status's first table
  hides it once it's silent, unless it raised an alarm in this recording. The last line still names
  it for an unacknowledged incident.
- Which of a sensor's identifiers came first goes by their order under `replaced_by` in the file.
- Forgetting a sensor forgets the identifiers that it replaced, so they then just have no room.

Status
- A sensor with no room may be a neighbor's, so it needs attention only for an unacknowledged
  incident.
- If damage is unacknowledged and no sensor needs attention, the last line names the damage.
- The note of a past alarm is of the last time that the sensor was FREEZING or WET in this
  recording, or failing that, COLD.
- In the commands that status suggests, `--rooms FILE` comes straight after `pulses`, as I typed it.
  A name with anything but ASCII letters, digits and `._/-` is in single quotes, with `'\''` for
  each of its own. One that begins with a dash is written `--rooms=FILE`, or it would be refused.
- A count from 1,000 up has commas.

Incidents
- They're listed by their beginnings, then by identifier, with an alarm before a silence and damage
  last. That order, the hour between alarms and LASTED go by exact times, and not the printed ones.
- Damage is always over, and a replaced identifier's silences are listed under that identifier.
- Any identifier can be acknowledged, even one that has no room or was never heard.

Suggestions
- The new identifier has to be reporting, and first heard after the last reading of a room's sensor
  that's now silent. Both have to be in the same recording.
- The clues are: it appeared within an hour, the old battery was low, the speed or the time between
  readings is within 3%, and the temperature is within 3 °C. The last three compare the medians of
  nine readings on each side.
- Two clues make a match "possibly", and three "probably" unless a rival for either sensor has as
  many. A match is left out while a rival has more.
