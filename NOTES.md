# Notes

## Rules that must always hold
1. Displacement is this survey less the baseline named on the screen, at the same depths, summed
   upward from the fixed bottom. No reading is ever borrowed from another depth. If `--bottom` gives
   that bottom, the screen names it too. Naming one never removes or changes a movement warning, or
   any figure or line of another borehole.
2. A figure that is summed through a missing reading never looks certain, whatever the bottom.
3. A narrow zone that keeps shifting is marked, and a probe that leans the whole hole isn't taken
   for one, whatever is missing. Doubt about the probe is shown beside a movement warning, and never
   takes it away. Within README.md's limits, a gap or a suspected probe error outside a narrow, even
   layer of a mostly still hole doesn't hide or shrink its warning, while sound readings show it
   moving past still ground.
4. Raw readings appear exactly as they were recorded, and the files are never changed.
5. A layer's rate is the movement inside the bracket, over the days that really passed.
6. Every movement warning is shown or counted, and none is left to Findings while one with less
   recent movement is shown, whatever the doubts. An alarm never displaces a warning or a doubt.
7. A slip that a survey shows against the named baseline stays listed until one survey has both
   readings at every interval of its layer. A spot check that confirms it doesn't end it.
8. No borehole is called Clear unless all its triggers have certain figures under amber. From one
   survey to the next, only a certain figure lowers an alarm, and doubt about the probe never
   changes a level.

## Other rules
README.md's file format, thresholds and limits are rules too, and the owner has confirmed them.

### Readings and baselines
- A reading is missing if its row is absent, or it's blank, not a number or beyond the constant.
  An error code goes by its value, so -9999.0 and +9999 count too.
- A row with no borehole, a bad date or depth, or a depth that its survey already has stops the
  program, with its file and line. Depths go to 2,000 m, in whole millimetres.
- A depth that's out of step with the interval is shown raw and reported, but not summed. If it's
  the deepest reading, the fixed bottom is still under it.
- A survey's name is its date and label. Those of one day keep the files' order.
- `--baseline DATE` applies to every borehole that isn't named, and is refused if one lacks it.
  Of two choices for the same borehole, the last counts. A choice is split at its first `=`.

### A named bottom
- Every `--bottom` has to be valid, even one that a later one replaces. It's split at its last `=`.
  A bottom that's named is shown, even if the borehole would have ended there anyway.
- A reading at or under a named bottom is never missing or out of step. Readings marks it "below the
  bottom", unless its checksum or the baseline's is odd. Only there can the cursor go to it.
- If a heading or an entry with a named bottom is too wide, its gaps narrow. If it still is, the
  baseline and the bottom go to the next row together.

### Zones and slips
- Zones are found from the whole record, even when an earlier survey is under the cursor.
- A thin layer that stays still while the ground around it keeps leaning is marked as a zone,
  since a shear under a drifting probe can give the same tilts. Between narrow layers it isn't.
- A survey's still ground is the shift that it read nearest to its median, and the smaller on a tie.
  Unless over 5 m in a row is within an advance of that median, unread depths count in it as zero.
- A narrow layer's thickness includes the gaps inside it. One interval that touches a thick layer is
  only its edge, and is judged by its neighbours.
- A depth is within 5 m of a layer if under 5 m of ground lies between them.
- A pair isn't sound if its checksum has changed at that depth by over three tolerances, or by over
  one for three in a row. That's since the baseline for a slip, and its first reading for a zone.
- Neighbouring marks are one warning, except where a sound and an unsound part moved opposite ways.
  In a zone, the sound part has to be a narrow layer, and each interval is taken as it was when it
  was confirmed. A slip that stands after a spot check is joined to any of that survey's slips that
  it overlaps or touches.
- A warning says "Bulge" if one interval has moved by `--advance` or more, and over twice as far as
  the whole layer, since the baseline or (for a zone) over the past year.
- An interval's recent movement ends at the last survey that read it, up to the cursor. It starts at
  the last that read it 335 days or more before that, or else the first that read it. It's zero if
  none has read it yet. A warning's is the sum of its intervals', each without its sign.
- Findings lists zones, then this survey's slips, then kept slips. Each kind goes down by the top
  of its layer, and then the older is first. That order also settles a tie in recent movement.
- A borehole is called still only if every depth above its fixed bottom was read by four surveys,
  including the latest.

### Rates and doubts
- A rate compares two surveys directly. "Latest" starts at the last one on an earlier day, and
  "Overall" runs between the baseline and this one. "Past year", which warnings use too, starts at
  the last one that's 335 days older or more, or else at the first. If that survey missed the
  whole layer, there's no rate.
- Beside the warnings are this survey's doubts, and a line if the baseline or the start of the past
  year is suspect. If there are none, any other suspect surveys are counted.

### Triggers
- The file of triggers needs all six columns, which are found by name, as the readings' are. Its
  depths are in whole millimetres. Its levels are rounded to nine places, and go to 9,000 km.
- A trigger for `*` has to fit every borehole. If its range has no depth in one of them, or passes
  its fixed bottom, the program stops and names that borehole.
- A trigger's line gives the ground that its depths cover, as a bracket does, so 0 to 20.2 is
  0.5–20.5 m. With no figure it has no `!`, and Findings still names the two surveys.
- A figure's share of its red level is taken before rounding.

### The screen
- Where depths share a row of the map, it shows the one furthest from zero, or `?` if any is
  uncertain.
- Where a chart's points share a character, an uncertain one shows, unless another survey's line or
  the cursor is drawn over it.
- A narrow column of the map shows `!` before `B`, and that before `o`. Where surveys share a column
  of the Rate chart's time axis, it has the latest `!` or `?`.
- A row of readings that's too wide loses whole cells, and is repeated in full under the cursor. A
  character in a reading that can't be seen is shown by its code, as `<U+0009>` for a tab.
- On the Dam page, the lines above and below the list are as of the current borehole's cursor. An
  entry counts its movement warnings if it has more than one.
- On the Dam page `k` and `j` are Up and Down, and PgUp and PgDn move by five entries. They stop at
  the ends. A click chooses an entry too. Tab reaches the page after Findings.
