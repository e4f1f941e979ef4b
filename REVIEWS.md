# Reviews

## 2027-01-07, of 7c92810

I found two bugs, and each ends in a false `OK: `. All of this was tried on the built program:

- 144,000 bursts made from known frames, with glitches, noise, pauses and sloppy lengths. None gave
  a wrong reading or two readings. One of those that were lost led to bug 2.
- 500 random houses and recordings, before and after the acknowledgments that status suggests.
  `status`, `--brief` and `incidents` always agreed.
- A file of rooms that's empty, cut short, another program's or behind a link, and 120 changes at
  once. Odd room names, times and options. Recordings with CR LF, a byte order mark, random bytes,
  huge lengths, the same day twice, or `log`'s own output.
- Half a year of pulses (1.4 s, 14 MB), 65,536 wet sensors (0.4 s), and 200 batteries changed at
  once (2.8 s).

Below, times are on 2027-01-05 in UTC, and `--start` is 00:00. A burst is exact, with a unit of
500 µs and three copies, unless it says otherwise.

### Bugs

**1. Undoing a mistaken `confirm` wipes out an earlier identifier's unacknowledged frost and silence.**

Input: T-000A reports every 10 minutes from 00:10 to 02:00, and from 05:00 to 06:00. It says -2.0 °C
at 01:00, and otherwise 9.0 °C. T-000B says 9.0 °C every 10 minutes from 07:00 to 08:00.

    pulses assign T-000A Loft
    pulses confirm T-000B --replaces T-000A
    pulses acknowledge T-000B --until 2027-01-05T07:00:00Z

At 08:05, `status --brief` rightly says `ATTENTION: Loft warm, 9.0 °C; 2 unacknowledged incidents`.
Now make a mistake, and undo it as README.md says:

    pulses confirm T-000C --replaces T-000B
    pulses assign T-000B Loft
    pulses forget T-000C

Right answer: the same line, and exit 1. README.md calls this an undo, and nobody acknowledged T-000A
(rule 8 in NOTES.md). Its Limits do warn that `forget` drops a sensor's incidents, but the loft's
sensor is still watched, and the undo gives no such warning.

What it did: `OK: Loft warm, 9.0 °C`, and exit 0. The page shows T-000A as `(no room)`, and ends "All
is well now." `incidents` has lost the frost and the three silent hours, and says instead that the
loft was SILENT from 00:00 to 07:00, acknowledged.

**2. What was heard ten minutes earlier can lose a burst whose first start pulse is damaged.**

Input: after `assign L-0C21 Cellar`, run `status --brief` at 00:15 on these, in order:

- a burst in which L-0C21 is dry, and `0 60000000`
- eight lines of `250 250`, which are another sensor's preamble before it faded, and `0 600000000`
- a burst in which L-0C21 is WET, and `0 60000000`. Its first start pulse has a dropout, so
  `4000 2000` becomes the two lines `2000 100` and `1900 2000`.

Right answer: `ATTENTION: Cellar WET; 1 unacknowledged incident`, and exit 1, which is what it gives
without the eight lines. The burst has a clean preamble and two valid copies, and NOTES.md lets bits
and up to four other pulses come between a preamble and a start pulse.

What it did: `OK: Cellar dry`, exit 0, and no warning. The WET reading is lost in these cases too:

- The first start pulse is missing (`0 6000`).
- The two units are 310 and 525 µs, as in the sample. With the dropout, this one does warn that a
  burst gave no reading.
- L-0C21's unit is 1,000 µs, and the eight lines are a whole burst at 250 µs (T-0001, 9.0 °C) with a
  spike in its preamble: the fifth pulse is `250 100` and `50 100`.

### For the owner to decide

These follow the written rules, or aren't covered by them. I saw each one, and each could hurt.

1. **`--brief` shows an old alarm as if it were new.** A loft that last said 4.5 °C still reads
   `Loft COLD, 4.5 °C` after 30 silent days, when it may be far below freezing. Only the count of
   incidents changes. This is the open question in NOTES.md.
2. **A `confirm` can still clear the silence across a battery change.** The cellar goes unheard for
   17h 40m, and then its new identifier says WET and dry. Run the two commands that status suggests,
   `acknowledge` for the water and `confirm`, and it says `OK: Cellar dry`. The silence moved to the
   new name, so the water's acknowledgment covers it.
3. **Confirming a neighbor's sensor clears a room's silences.** The loft was heard only from 18:00 to
   18:50, so at midnight it had two. After a `confirm` of an identifier that was heard all day, it's
   `No incidents.` Neither silence lies between two of the old identifier's readings.
4. **A lost WET burst leaves `OK: Cellar dry`,** until the next burst or `--silent-after`. If its
   copies are unreadable, only standard error says so, which a text message may not carry. There's
   no warning if another sensor's burst covered its preamble, or if its preamble has a glitch and
   comes 0.2 s after another burst. Two glitches in a preamble lost about half of 12,000 bursts,
   also with no warning.
5. **An acknowledgment can cover trouble that you never saw.** If the recording has reached 00:15 when
   you acknowledge until 00:40, water that it then records from 00:20 to 00:30 gives `OK: `. A wrong
   year in both `--until` and `--now` does the same. So do 500 more damaged lines in a second that's
   acknowledged, though standard error counts them.
6. **`forget` drops a thermometer's ongoing FREEZING without a word,** and the next line is `OK: `.
7. **`incidents` takes a missing file of rooms for a house with none.** In the wrong folder, or with a
   mistyped `--rooms`, it says `No incidents.` and exits with 0 while the loft is at -4.5 °C.
8. **Nearly an hour of silence can pass for `OK: `,** with `--silent-after 30m`, if it's split between
   two files or the recording runs 29 minutes ahead.
9. **Two sensors with one number are taken for one.** A neighbor's dry after your WET shows as
   `Cellar dry`, though the incident is kept until you acknowledge it.
