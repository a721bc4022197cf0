# Borehole movement profiles

A full-screen terminal viewer for tilt surveys in a dam. It turns years of paired readings into
sideways displacement, marks narrow zones that keep shifting, and tells them from a drifting probe.

    stet build
    tmp/main --demo

It's made for a Unicode terminal of 80 by 24 or more. In the demo, press `m` to see Crest's shear
as one band, `w` and `3` for its rate, and then `n`, `1` and `m` for a drifting probe.

## Your own readings
Give it any number of CSV files like this `dam.csv`. It only reads them.

    borehole,date,depth,a0,a180
    BH-1,2025-01-01,0.5,103,-97
    BH-1,2025-01-01,1.0,53,-47
    BH-1,2026-01-01,0.5,203,-197
    BH-1,2026-01-01,1.0,103,-97

Depths are in metres below the top. `a0` is a reading and `a180` the one with the probe reversed,
each 25,000 × the sine of the tilt (`--constant`). An optional `survey` column labels surveys of
the same day. This shows the top 3.0 mm from where it was:

    tmp/main dam.csv --baseline BH-1=2025-01-01

A borehole's baseline is its earliest survey, unless you name another or press `b`.

A pair whose readings are both -9999, or both 9999, is a logger's error code. It counts as missing
and has no checksum, and Readings shows it as recorded. No other code is recognised, so -999 twice,
or -9999 in just one reading, is taken for a tilt.

## Naming the bottom
Displacement is summed upward from the fixed bottom, which is under the deepest reading of any
survey. If silt stops the probe short, or a depth was mistyped, sum from higher up:

    tmp/main --demo --bottom Crest=39.5

- The depth has to be the foot of one of the borehole's intervals. With readings every 0.5 m, this
  sums upward from the one at 39.0. Repeat the option for other boreholes. Of two for one borehole,
  the last counts.
- Displacements, triggers, charts, gaps and brackets end there, with any baseline. A survey that
  gets that far has missed nothing below it.
- Movement, Findings and the Dam page have the same zones and slips as without the option, with the
  same figures and order. `w` brackets only the part of a zone that's above the bottom.
- Every page says `Bottom 39.5 m` beside the baseline's name, and so does the Dam page's entry.
- Readings still has a survey's deeper readings, with no Shift or Total. The interval and the
  checksums are still judged from all the readings.
- The program stops if a choice has no `=`, names an unknown borehole or gives any other depth.

## Alarms
`--alarms FILE` checks the response plan's levels, from a CSV file with a trigger in each row:

    borehole,top,bottom,days,amber,red
    *,,,,25,50
    BH-1,20,22,28,20,60

- `*` means every borehole. The range is the depths from `top` to `bottom` metres, leaving out
  `bottom`. A blank means the hole's top, or its fixed bottom.
- With `days` blank, the levels are in mm since the named baseline, and follow `b`. Otherwise
  they're in mm/yr since the last survey that's at least `days` older, or else the first.
- The program stops, with the file and line, on an unknown borehole, a range that has no depth or
  passes the fixed bottom, `days` that isn't a whole number above zero, or levels without
  0 < amber ≤ red. It refuses a file without triggers.

Movement is summed upward from the range's bottom. The figure is the sum furthest from zero at any
depth that both surveys read, the deepest on a tie. It's uncertain if either missed any of the
range. There's none if they share no depth there, or if a rate's surveys are on one day.

| Level | |
|-|-|
| Red, Amber | The figure's size, before rounding, reaches that level, even if it's uncertain. |
| Unknown | There's no figure, or it's under amber but uncertain. |
| Clear | It's under amber, and certain. |

Going through the surveys up to the cursor, only a certain figure lowers Red or Amber. Until then
the trigger keeps the line of the last survey that reached that level, with "was" before the figure.

Every page shows the borehole's worst trigger, above Movement and Instrument:

    Red 20.0–22.0 m: +85.2 mm/yr at 20.0 m ! (2 more in Findings)

The `!` says that one of its two surveys is suspect, and the count is of other triggers that aren't
Clear. Worst goes by level, then by the figure's share of its red level, then by the file's order.

## Pages and keys
The arrows move through depth and time, `n` goes to the next borehole, `?` lists every key and `q`
quits. Movement warnings and doubts about the probe are side by side below every page. Each side
has three lines, and counts the rest, which are in Findings.

The warnings that have moved most lately come first. That goes by each interval's movement, either
way, in about the year up to its last reading. Doubts and the baseline play no part in it.

| Key | Page | |
|-|-|-|
| `1` | Map | Depth by date. `z` zooms in to figures, and `m` shows each interval's own shift. |
| `2` | Profiles | Displacement against depth. Space overlays a survey, and `y` one from each year. |
| `3` | Rate | A layer's movement over time. To bracket one, press `[`, move, and press `]`. |
| `4` | Readings | The readings as they were recorded, beside the baseline's. |
| `5` | Findings | Every trigger, zone, slip, suspect survey and gap. Here Up, Down, Home and End scroll. |
| `6` | Dam | Every borehole as of its latest survey. Up and Down choose one, and Enter opens its Map. |

With `--alarms`, the program starts on the Dam page. Each entry has the borehole's worst trigger,
and the first lines of Movement and Instrument. They go worst first. Those with no trigger come
between Unknown and Clear, by their first warning's recent movement. Ties keep the order of `n`.

| Mark | Meaning |
|-|-|
| `▲` | The zone has advanced three times the same way, each by 0.5 mm or more per interval (`--advance`) beyond the median of the intervals within 5 m, or as a narrow layer past the still ground. |
| `△` | In this survey a layer stands out by as much as three advances, but it hasn't kept shifting. |
| `was` | An earlier survey showed this slip, and none since, up to the cursor, has read its whole layer. The figure is that survey's, and Findings names it. For a trigger, see Alarms. |
| `Bulge` | The layer's intervals have moved opposite ways, and mostly cancel in its figures. `m` shows each one. |
| `!` | The survey's median checksum (`a0 + a180`) is over 10 (`--tolerance`) from the baseline's, or its top third's is from its bottom third's. Or three in a row are over 10 to one side of that median, or any one is over three times as far. |
| `?` | The figure is summed through a missing reading, and leaves that interval out. |

Near an end, a gap or another layer, most of an interval's neighbours may have moved too. So each
survey is also set against its **still ground**, which is the median of all its intervals. A
**narrow layer** is up to 5 m that has all moved one way past that, by an advance or more, and ends
at still ground in a step as large. Thicker ground counts as two layers if it breaks at just one
place, by such a step or by a gap of two readings or more. Within 5 m of a narrow layer, an interval
isn't judged by its neighbours while it's within an advance of the still ground, or of zero.

Narrow layers are then looked for again, without the pairs whose checksums have changed. That only
adds marks, and corrects no figure. If such pairs are marked too, and would cancel the figure of a
sound layer beside them, they get a warning of their own.

A **spot check** may read a listed slip's whole layer, but miss a depth within 5 m of it. The slip
then stands if any of its intervals is still three advances from the baseline. It's listed once, as
that survey's, and kept afterwards like any other.

## Limits
- **Depths are in metres only,** and readings are of one axis. A 2 ft probe's depths, rounded to
  millimetres, are mostly out of step, and leave the hole uncertain.
- **A thick layer gets no mark.** One over 5 m thick, or half of a short hole,
  isn't narrow. The charts and figures show it, but 5.5 m of ground can move by 300 mm
  beside "No narrow zone keeps shifting". Give such ground a trigger.
- **A narrow layer can still be marked in part, or missed,** where it can't be told from a thick
  one. Bracket it to see all of its movement. That happens:
  - if it touches ground that moved alike, or just one reading is missing between them, and together
    they're over 5 m;
  - if it's part of thicker moving ground that breaks at several places;
  - if no still ground was read next to it, or half of the hole has moved;
  - beside a probe error that the checksums don't show, or that's in the layer's own pairs too, as a
    drift or an offset of the whole survey is;
  - in a short survey whose probe leans the other way.
- **Still ground can be marked.** Up to 5 m of it may be, between an end of the hole and a thick layer
  or a long probe error. An error of up to 5 m can be marked too, and if it goes the same way as a
  layer that it touches, it's summed in that layer's warning.
- **Moving ground can be Clear:**
  - **A lone survey** is compared with itself. A mistyped borehole's name makes one.
  - **A year mistyped into the future** makes an old survey the latest, and the Dam page goes by that.
  - **Closer readings in later years** are out of step and unused, until `--interval` gives their
    spacing. The Dam page's entry doesn't say so.
  - **Ditto marks** are quotes in CSV. The rows between two lone `"` are dropped without a word.
  - **A gap before a jump in rate** leaves a rate trigger Unknown, and then Clear once the jump is
    past. Give that ground a trigger in mm too.
  - **With an unusual `--constant`,** a figure that's exactly at a level may fall just short of it.
- **A warning can say too little.** A slip at a depth that the baseline missed gets none. A zone that
  blocks the probe says "not read", with no figures. A bulge over several intervals may not be called
  one, though they cancel.
- **A new baseline resets triggers in mm.** After `b` on a whole latest survey, they're all Clear.
  Rates don't change.
- **A survey from before the baseline can raise an alarm** that later ones keep. If the baseline has
  a gap in the range, no figure in mm is certain, so that Red or Amber stays for good. The cure is a
  baseline which read the whole range.
- **An offset can't say which survey is wrong,** since it's judged against the baseline. If the
  baseline's probe was evenly off, every other survey gets the `!`.
- **The deepest reading of any survey fixes the bottom.** One deeper survey, or one mistyped depth,
  can make every displacement uncertain, until `--bottom` names a higher one. A stray row above the
  top likewise leaves a whole-hole trigger Unknown.
- **Ground under a named bottom is taken to be still.** Movement there keeps its warning, but is in
  no displacement and raises no alarm, even if it's what stopped the probe.
- **A zone keeps its mark** if it stops, and if seasons or a faulty probe may have made it. A swing
  of 1.5 mm with the seasons can be marked for good. An even lean can't make a zone, but a drift
  that grows to 30 units from each depth to the next can mark up to 2.5 m at each end. So can noise
  of 20 units anywhere, over a long record, and a very wrong first survey near a real zone.

## What's proved
Zones and slips cover the whole borehole, and the other rules about movement only the ground above
the fixed bottom. They start from each reading's sine, rounded to eight places. Getting that from
its text is only tested, as is printing a figure in millimetres.

**Displacement**
- Each interval's shift comes from the four readings at that very depth, in the survey and the
  baseline. Displacement is the exact sum of those shifts, from the bottom up.
- The intervals follow one another with none left out. No reading lies under the fixed bottom,
  unless you name a higher one.
- `--bottom` leaves alone a borehole that it doesn't name. If it moves a bottom, that's to a depth
  given for that borehole, and every reading and every depth above it is kept. That the last choice
  takes effect, that bad ones are refused, and the bottom's name on the screen are only tested.
- No displacement or doubt is left over from an earlier choice of baseline.

**Missing readings**
- A displacement is uncertain just when a reading at or below it, and above the fixed bottom, is
  missing from either survey.
- A row of the map takes its depths' value that's furthest from zero, and is uncertain just when
  any of them is. An uncertain figure's text has its `?`.
- An error code has no tilt or checksum, and keeps its text. Recognising one is only tested.

**Zones**
- An interval is in a zone just when it has advanced three times the same way by one measure: beyond
  the median of the intervals that were read within 5 m, or past the still ground, with all the pairs
  or just the sound ones. So the checksums can only add an interval to the zones. Picking out narrow
  layers and sound pairs is only tested, as is the position that an interval is measured from.
- If most of the hole was read and has moved exactly alike, that's the still ground.
- Still ground has no zone if the probe's only error is an even lean, however that changes between
  surveys, and whatever is missing.
- An interval is in a zone if four surveys show it making three advances past its neighbours, and
  most of those neighbours move exactly alike. No other survey can hide it. The four are measured
  from the first survey, which has to have no gap. None of them may take it for still ground beside
  a narrow layer, which it never is once it's an advance from both the still ground and zero.
  Finding a zone despite noise or a bad first survey is only tested.
- These rules are about single intervals. That a narrow layer gets one warning for all of it, with
  none on the still ground beside it, is only tested. So is that no gap or probe error shrinks it.

**Warnings**
- No doubt and no choice of baseline drops a zone. In every survey, however suspect, the list of
  movement warnings has a line for each zone (`▲`) and each slip (`△`). A slip is found only at
  depths that the baseline read too.
- Zones, slips and their order come from the whole borehole, which `--bottom` doesn't change. That
  their figures stay the same too is only tested.
- A slip that a survey shows against the named baseline is listed until a later survey, up to the
  cursor, has both readings at every depth of its layer. No other slip is listed.
- If that later survey is a spot check which confirms it, its own slips cover every depth of the
  layer. That they do so in one line is only tested.
- No warning comes after one with less recent movement. Working that movement out is only tested,
  as is the order of ties.
- The list of doubts about the probe is empty just when no survey of the borehole is suspect.
- What those lines say is only tested, as is showing the first three and a count of the rest.

**Raw readings**
- A reading keeps the text that it was given. The table's cells hold that text, for the survey and
  for the named baseline at the same depth. The program can only read files.

**Rates**
- A layer's movement is the sum inside its bracket, and is uncertain just when there's a gap there.
- A rate takes that movement, and the days between its two surveys. "Overall" and the chart's values
  are measured from the named baseline. Turning a rate into millimetres a year is only tested.

**Alarms**
- A trigger's figure is the sum furthest from zero, and the deepest on a tie. It's from the named
  baseline, or for a rate from the last survey that's old enough, or else the first. It's certain
  just when both surveys read all of the range.
- A figure is Red or Amber just when its exact size reaches that level.
- From one survey to the next, only a certain figure lowers Red or Amber. Apart from that, each
  survey gets the level of its own figure.
- No doubt changes an alarm, and no alarm is left over from an earlier choice of baseline.
- A borehole's level is Clear, as of the cursor or in the Dam page's count, only if every one of its
  triggers has a certain figure under amber in that very survey.
- The Dam page lists every borehole once, worst level first. That a borehole which isn't Clear takes
  the level of its worst trigger is only tested.
- Reading the triggers, their shares of red, ties, the order within a level on the Dam page, and
  what the lines say are only tested. So is that an alarm never displaces a warning or a doubt.

## What's only tested
No proof reaches the screen itself. Each page's displacements, rates and readings are compared with
a plain model (src/model.tests), on generated files, baselines, bottoms and brackets. The slips'
lines and the warnings' order and count are compared with another (src/screen/warnings_model.tests),
and the triggers' lines and their order on the Dam page with a third (src/screen/alarms_model.tests).
A borehole with a named bottom is compared with a file that ends there, on every page but Readings,
and its warnings with those that it has without the option. Narrow layers are drawn among ends, gaps,
other layers and probe errors (src/narrow_ground.tests), and so are spot checks (src/warning.tests).
The charts' lines, the marks and the layout have example tests. So do reading the files and options,
choosing the baseline, the interval and which depths are in step, the checksum rules, the date on
which a zone is confirmed, and when a borehole is called still.

The proofs are about calls that return. Overflow and indexes are checked as the program runs.
