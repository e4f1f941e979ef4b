# Notes

## Open questions

- Should `confirm` refuse an identifier that was itself replaced earlier? It isn't new, so rule 13
  leaves it out, and the undo's `forget` drops that identifier's own incidents. It's still allowed,
  since a sensor can pick an old number again. README.md says how to undo it.

## Rules that must always hold

1. The repeated copies in one burst give me one reading, never more, however its preamble is damaged,
   and even if another sensor sends during it. README.md's Limits say where the pulses can't show.
2. I never see a reading whose checksum is wrong.
3. No identifier gets a room unless I said so. A suggestion changes nothing.
4. A sensor that has gone silent is never shown as dry or warm, even if it's the receiver that died.
5. I'm never told that all is well while one of my rooms is wet, cold or unheard, nor while a
   sensor that I replaced, perhaps by mistake, is reporting cold or water.
6. A crash, or two commands at once, never loses a room or an acknowledgment.
7. Going silent never clears a WET alarm. If the sensor has no room, my acknowledgment then can.
8. I'm never told that all is well while an incident is unacknowledged.
9. An acknowledgment never hides an incident that's ongoing, that ended later, or that has another
   name.
10. With or without `--brief`, status gives the same verdict and the same exit code.
11. A `confirm` never clears an unacknowledged silence between two of the old identifier's readings.
12. Once a sensor has stopped sending, neither its burst nor its lone preamble costs me a burst that
    comes long afterward, whether there's quiet or noise between them.
13. Confirming a new identifier, and undoing that as README.md says, leaves me every incident that I
    had before.

## Other rules

Decoding
- A burst needs six pulses of its preamble, and then a start pulse. Bits and up to four other pulses
  may come between them, unless an earlier burst with a clean preamble is neither over nor overdue.
- A preamble waits at most 900 units for that start pulse. A newer one takes its place, unless its
  pulses are plainly the waiting one's bits.
- The six may have one glitch among them: one or two pulses in a row, of up to five units in all.
  Such a preamble doesn't count within 900 units of the start of an earlier burst's last whole copy,
  or among the bits of a burst that has none yet.
- A burst ends when the next one begins, or when no copy has begun for 900 units. Its reading's time
  is when its first start pulse was heard.
- A burst is overdue 900 units after the start of its last whole copy, or of its first if none is
  whole. Start pulses then keep it going only if its last whole copy wasn't valid, and nothing but a
  whole copy keeps it going past 5,000 units.
- Until there's a gap of over five units, any pulse that's on for six counts as the start of a copy,
  since another sensor's signal may be lying over the burst.
- Pulses that a burst can read as the end of one copy and the start of its next are never a preamble.
- If noise opens a burst inside one that has no reading yet, the sender's next copy is still read.
  The part before the noise is counted as a burst that gave no reading.
- One valid copy is enough. The first one says whose burst it is, and another sensor's copies in it
  are dropped. The sender's valid copies need a strict majority if they disagree. If no copy is
  valid, they all vote on each bit, and the result has to pass the checksum.
- A copy that one to three more bits follow may have slipped, so it counts only if the others give
  no reading.
- Bursts that give no reading are counted on standard error, and don't change the exit code. One
  whose preamble was lost can't be counted.
- A damaged line is skipped, and its time is lost. A lone number on the last line isn't damage,
  since the receiver may be writing it. A length over 10^15 µs is damage.

Time
- The log lists a silent period where it ends. A room's sensor can be silent from the recording's
  start, and any other only once it has been heard. After a `confirm`, the new identifier's first
  silence begins at the old one's last reading, unless only the old one is heard and it's still
  reporting.

Rooms
- A room may have several sensors. A sensor has to be forgotten before it can go to another room.
- `confirm` needs a new identifier that has no room, and is of the same kind as the old one.
- A replaced identifier's good news no longer counts for the room, and its low battery or being
  silent now needs no attention. Status's first table hides it once it's silent, unless it raised an
  alarm in this recording. The last line still names it for an unacknowledged incident.
- Which of a sensor's identifiers came first goes by their order under `replaced_by` in the file.
- Forgetting a sensor forgets the identifiers that it replaced, so they then just have no room.
- A low battery needs attention, and so does having no rooms at all. A sensor with no room may be a
  neighbor's, so it needs attention only for an unacknowledged incident.
- If damage is unacknowledged and no sensor needs attention, status's last line names the damage.
- The note of a past alarm is of the last time that the sensor was FREEZING or WET in this
  recording, or failing that, COLD.
- If I gave `--rooms`, the commands that status suggests begin `pulses --rooms FILE`, as I typed it.
  A name with anything but ASCII letters, digits and `._/-` is in single quotes, with `'\''` for
  each of its own. One that begins with a dash is written `--rooms=FILE`, or it would be refused.
- A damaged file of rooms is an error, and is never overwritten.

Incidents
- An alarm runs from a COLD, FREEZING or WET reading to that identifier's next warm or dry one, and
  goes on if another begins at most an hour later. A thermometer counts only if it has a room or was
  replaced. If an identifier has no room and is silent now, its open alarm ended `--silent-after`
  after its last reading.
- Each silent period that `log` lists for a sensor that has a room, or for a replaced identifier, is
  an incident under that identifier. All damaged lines are one, which is always over.
- They're listed by their beginnings, then by identifier, with an alarm before a silence and damage
  last. That order, the hour between alarms and LASTED go by exact times, and not the printed ones.
- An incident is acknowledged if it's over, and its UNTIL, as printed, is at or before the last TIME
  that I gave for its name. A TIME after the clock, or after `--now` in its place, is refused.
- Any identifier can be acknowledged, even one that has no room or was never heard.
- Status lists those that are over and unacknowledged, with one command for each name.

Status in one line
- `--brief` gives `OK: ` or `ATTENTION: `, an item for each sensor that has a room or else
  `no rooms`, and a count of any unacknowledged incidents, ongoing or over. Only status takes it.
- A sensor's item goes by its own readings, so it's `never heard` even if an identifier that it
  replaced was heard.
- A count from 1,000 up has commas, as that of damaged lines does.

Suggestions
- The new identifier has to be reporting, of the same kind, and first heard after the last reading of
  a room's sensor that's now silent. Both have to be in the same recording.
- The clues are: it appeared within an hour, the old battery was low, the speed or the time between
  readings is within 3%, and the temperature is within 3 °C. The last three compare the medians of
  nine readings on each side.
- Two clues make a match "possibly", and three "probably" unless a rival for either sensor has as
  many. A match is left out while a rival has more.
