# Notes

## Open questions

- **Which sensors and which receiver?** SPEC.md names neither, so the radio format and the
  recording's layout are our own. No real sensor has been tried. Another make needs changes to
  src/frame.stet and src/timing.stet.
- **When did a recording begin?** It holds only lengths, so the owner says, with `--start`. We don't
  guess from the file's date, since a fresh copy of a dead receiver's file would then look current.
- **How long is silent, and how cold is cold?** We chose over 30 minutes, and below 5 °C. Both are
  options.

## Rules that must always hold

1. The repeated copies in one burst give me one reading, never more.
2. I never see a reading whose checksum is wrong.
3. No identifier gets a room unless I said so. A suggestion changes nothing.
4. A sensor that has gone silent is never shown as dry or warm, even if it's the receiver that died.
5. I'm never told that all is well while one of my rooms is wet, cold or unheard.
6. A crash, or two commands at once, never loses the rooms that I've confirmed.
