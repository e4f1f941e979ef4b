# Reviews

## 2027-01-07, of 7c92810

I found two bugs, and each ends in a false `OK: `. All of this was tried on the built program:

- 144,000 bursts made from known frames, with glitches, noise, pauses and sloppy lengths. None gave
  a wrong reading or two readings. One of those that were lost led to bug 2.
- 500 random houses and recordings, before and after the acknowledgments that status suggests.
  `status`, `--brief` and `incidents` always agreed.
- A file of rooms that's empty, cut short, another program's or behind a link, and 120 changes at
  once. Odd room names, times and options. Recordings with CR LF, a byte order mark, random bytes,
  huge lengths, the same day twice, or `log`'s own output.
- Half a year of pulses (1.4 s, 14 MB), 65,536 wet sensors (0.4 s), and 200 batteries changed at
  once (2.8 s).

Below, times are on 2027-01-05 in UTC, and `--start` is 00:00. A burst is exact, with a unit of
500 µs and three copies, unless it says otherwise.

### Bugs

**1. Undoing a mistaken `confirm` wipes out an earlier identifier's unacknowledged frost and silence.**

Input: T-000A reports every 10 minutes from 00:10 to 02:00, and from 05:00 to 06:00. It says -2.0 °C
at 01:00, and otherwise 9.0 °C. T-000B says 9.0 °C every 10 minutes from 07:00 to 08:00.

    pulses assign T-000A Loft
    pulses confirm T-000B --replaces T-000A
    pulses acknowledge T-000B --until 2027-01-05T07:00:00Z

At 08:05, `status --brief` rightly says `ATTENTION: Loft warm, 9.0 °C; 2 unacknowledged incidents`.
Now make a mistake, and undo it as README.md says:

    pulses confirm T-000C --replaces T-000B
    pulses assign T-000B Loft
    pulses forget T-000C

Right answer: the same line, and exit 1. README.md calls this an undo, and nobody acknowledged T-000A
(rule 8 in NOTES.md). Its Limits do warn that `forget` drops a sensor's incidents, but the loft's
sensor is still watched, and the undo gives no such warning.

What it did: `OK: Loft warm, 9.0 °C`, and exit 0. The page shows T-000A as `(no room)`, and ends "All
is well now." `incidents` has lost the frost and the three silent hours, and says instead that the
loft was SILENT from 00:00 to 07:00, acknowledged.

**2. What was heard ten minutes earlier can lose a burst whose first start pulse is damaged.**

Input: after `assign L-0C21 Cellar`, run `status --brief` at 00:15 on these, in order:

- a burst in which L-0C21 is dry, and `0 60000000`
- eight lines of `250 250`, which are another sensor's preamble before it faded, and `0 600000000`
- a burst in which L-0C21 is WET, and `0 60000000`. Its first start pulse has a dropout, so
  `4000 2000` becomes the two lines `2000 100` and `1900 2000`.

Right answer: `ATTENTION: Cellar WET; 1 unacknowledged incident`, and exit 1, which is what it gives
without the eight lines. The burst has a clean preamble and two valid copies, and NOTES.md lets bits
and up to four other pulses come between a preamble and a start pulse.

What it did: `OK: Cellar dry`, exit 0, and no warning. The WET reading is lost in these cases too:

- The first start pulse is missing (`0 6000`).
- The two units are 310 and 525 µs, as in the sample. With the dropout, this one does warn that a
  burst gave no reading.
- L-0C21's unit is 1,000 µs, and the eight lines are a whole burst at 250 µs (T-0001, 9.0 °C) with a
  spike in its preamble: the fifth pulse is `250 100` and `50 100`.

### For the owner to decide

These follow the written rules, or aren't covered by them. I saw each one, and each could hurt.

1. **`--brief` shows an old alarm as if it were new.** A loft that last said 4.5 °C still reads
   `Loft COLD, 4.5 °C` after 30 silent days, when it may be far below freezing. Only the count of
   incidents changes. This is the open question in NOTES.md.
2. **A `confirm` can still clear the silence across a battery change.** The cellar goes unheard for
   17h 40m, and then its new identifier says WET and dry. Run the two commands that status suggests,
   `acknowledge` for the water and `confirm`, and it says `OK: Cellar dry`. The silence moved to the
   new name, so the water's acknowledgment covers it.
3. **Confirming a neighbor's sensor clears a room's silences.** The loft was heard only from 18:00 to
   18:50, so at midnight it had two. After a `confirm` of an identifier that was heard all day, it's
   `No incidents.` Neither silence lies between two of the old identifier's readings.
4. **A lost WET burst leaves `OK: Cellar dry`,** until the next burst or `--silent-after`. If its
   copies are unreadable, only standard error says so, which a text message may not carry. There's
   no warning if another sensor's burst covered its preamble, or if its preamble has a glitch and
   comes 0.2 s after another burst. Two glitches in a preamble lost about half of 12,000 bursts,
   also with no warning.
5. **An acknowledgment can cover trouble that you never saw.** If the recording has reached 00:15 when
   you acknowledge until 00:40, water that it then records from 00:20 to 00:30 gives `OK: `. A wrong
   year in both `--until` and `--now` does the same. So do 500 more damaged lines in a second that's
   acknowledged, though standard error counts them.
6. **`forget` drops a thermometer's ongoing FREEZING without a word,** and the next line is `OK: `.
7. **`incidents` takes a missing file of rooms for a house with none.** In the wrong folder, or with a
   mistyped `--rooms`, it says `No incidents.` and exits with 0 while the loft is at -4.5 °C.
8. **Nearly an hour of silence can pass for `OK: `,** with `--silent-after 30m`, if it's split between
   two files or the recording runs 29 minutes ahead.
9. **Two sensors with one number are taken for one.** A neighbor's dry after your WET shows as
   `Cellar dry`, though the incident is kept until you acknowledge it.

## 2027-01-07, a second review, of 1a2b32f

The code hasn't changed since the review above, so I looked where it didn't, and found two more
bugs. Its conventions for times and bursts apply, and the numbers go on from its own. I tried:

- A receiver that hears noise all the time, of six kinds. Undamaged bursts were all read, and a day
  of noise (204 MB) took 1 s. Bursts with a damaged start pulse led to bug 3.
- 30,000 pairs of sensors that send at once or nearly so, with their signals merged, or with the
  later one drowning the earlier. None gave a wrong value, but 85 gave a reading twice: bug 4.
- 1,500 random houses with confirms and acknowledgments, against a model of the rules in Python. It
  agreed on the names and times of all 15,554 incidents, on which were acknowledged, and on all
  1,165 suggestions.
- A burst cut short at each of its 1,390 bytes, a speed that drifts by 40% within a burst, long
  preambles, and a stuck transmitter's 500,000 copies (1 s). All were fine.
- A recording that's a named pipe, a folder, gzip, UTF-16 or has only CRs. Closed input and a full
  disk for output. A file of rooms with repeated or unknown keys, behind a dangling link, or that's
  the recording itself. None gave a false `OK: ` or lost anything.

### Bugs

**3. With noise between them, bursts that are ten minutes apart are taken for one, and WET is lost.**

Input: after `assign L-0C21 Cellar`, run `log` and `status --brief` at 00:25 on these, in order:

- an undamaged burst in which L-0C21 is WET
- ten minutes of noise: the two lines `4000 2000` and `0 194000`, 3,000 times
- a burst in which L-0C21 is dry. Its first start pulse has a dropout, so `4000 2000` becomes the two
  lines `2000 100` and `1900 2000`.
- that noise and that dry burst again, and `0 60000000`

Right answer: WET at 00:00, dry at 00:10 and 00:20, and `ATTENTION: Cellar dry; 1 unacknowledged
incident`, which is what it gives with `0 600000000` in place of the noise. The WET burst has three
valid copies. By NOTES.md it ends when no copy has begun for 900 units, or 0.45 s, and the noise
holds no copy, nor even a bit.

What it did: `OK: Cellar dry`, exit 0, no warning, and `No incidents.` The log's only line is
`2027-01-05T00:00:00Z  L-0C21  Cellar  dry`, which is the very time at which the sensor said WET.

- One dropout is enough. An undamaged dry burst, the noise, and a WET burst with the dropout also
  give `OK: Cellar dry` and no warning, while the cellar is wet. Unlike bug 2, this needs no second
  preamble or speed.
- The noise needn't be regular. With every length drawn evenly from 20 to 5,000 µs, both cases gave
  that false `OK: ` for 20 seeds out of 20. The sample's noise, which is never on for more than
  900 µs, doesn't do it.

**4. A burst gives two readings if another sensor sends in the middle of it.**

Input: after `assign L-0C21 Cellar` and `assign T-000A Loft`, run `log` at 00:25 on these, in order:

- a burst in which L-0C21 is dry, and `0 600000000`
- the preamble and first copy of a burst in which T-000A says 9.0 °C
- in place of its second copy, and lasting just as long: a burst of one copy at 450 µs in which
  L-0C21 is WET, with its first bit wrong (`1350 450`), and then `0 3000`
- T-000A's third copy, and `0 60000000`

Right answer: one reading for the loft, since SPEC.md says that "repeated copies in one burst produce
one reading" (rule 1 in NOTES.md). The cellar's preamble is whole, so there should also be the
warning `1 burst gave no valid reading`. It does both if the loft's third copy is left out. README.md
says that its proof stops at noise that looks like a preamble, but this is just two of the house's
sensors, each with one preamble.

What it did: it printed `2027-01-05T00:10:00Z  T-000A  Loft  warm, 9.0 °C` twice, with no warning. So
nothing shows that a burst was lost, and `--brief` says `OK: Cellar dry; Loft warm, 9.0 °C`.

Two undamaged bursts do it too, if the receiver is on whenever either sensor is. Give T-000A six
copies, and begin an ordinary WET burst of L-0C21's 112,100 µs after T-000A's begins. Of the 6,200
overlaps of those two that I tried, 163 doubled the loft's reading.

### For the owner to decide

10. **Just after a battery change, status can say "probably" of the wrong room.** The loft's
    thermometer died at 02:00. The kitchen's, of the same model, stops at 10:00 with a low battery,
    and a new identifier begins at 10:05. At 10:20 that "is probably Loft", with the command to
    confirm it, since the kitchen isn't silent yet. At 10:40 it "is probably Kitchen". The first is
    when someone who has just changed a battery would look.
11. **Acknowledging in a new file covers what you never saw in the old one.** The old file has water
    from 00:35 to 00:50, and the new one a silence until 01:41. Run the command that status suggests
    for the silence, and then the last check of the old file that README.md asks for says
    `OK: Cellar dry`. So that check has to come first.
12. **Frost under an identifier that's never confirmed is no incident.** The loft's sensor changes
    identifier twice between checks, and says -2.0 °C for two hours under the middle one. Status
    suggests only the last, and lists just a silence. After its two commands it's `OK: Loft warm,
    9.0 °C`, and only a `(no room)` row in the table notes the frost. Also, until the old identifier
    is silent, it's `OK: Loft warm, 9.0 °C` while the new one is saying -2.0 °C.
13. **Moving a sensor moves its past.** After `forget` and `assign` to the kitchen, `incidents` lists
    the loft's frost as the kitchen's, so you'd check the wrong pipes.
