# Borehole movement profiles

This program shows whether the ground in a dam is moving sideways, and how fast. It's for engineers
who survey boreholes with a tilt probe, reading each depth twice with the probe reversed. It turns
years of those readings into displacement, and marks the narrow zones that keep shifting. It also
points out surveys whose readings suggest a faulty probe.

It fills a Unicode terminal of 80 by 24 or more. It only reads your files, and saves nothing.

## Find a zone and read its rate
**1. Open the readings.** Save this as `dam.csv`. It has four yearly surveys of one short borehole.
Depths are in metres below the top. `a0` is a reading, and `a180` is the one with the probe reversed.

    borehole,date,depth,a0,a180
    BH-1,2022-01-01,0.5,23,-17
    BH-1,2022-01-01,1.0,53,-47
    BH-1,2022-01-01,1.5,13,-7
    BH-1,2023-01-01,0.5,23,-17
    BH-1,2023-01-01,1.0,103,-97
    BH-1,2023-01-01,1.5,13,-7
    BH-1,2024-01-01,0.5,23,-17
    BH-1,2024-01-01,1.0,203,-197
    BH-1,2024-01-01,1.5,13,-7
    BH-1,2025-01-01,0.5,23,-17
    BH-1,2025-01-01,1.0,353,-347
    BH-1,2025-01-01,1.5,13,-7

Then build the program and start it.

    stet build
    tmp/main dam.csv

**2. Find the zone.** The program opens on the Map, which has depth down the side and a column for
each survey. Press `z` to see figures in place of shading.

    BH-1 (1/1)   Survey 2025-01-01 (4/4)   Baseline 2022-01-01
     1 Map  2 Profiles  3 Rate  4 Readings  5 Findings  6 Dam
                  B
       0.5          0.0       +1.0       +3.0       +6.0
       1.0 ▲        0.0       +1.0       +3.0       +6.0
       1.5          0.0        0.0        0.0        0.0
             ╵2022-01-01╵2023-01-01╵2024-01-01╵2025-01-01

Each figure is how many millimetres that depth has moved since the baseline survey, `B`. The `▲`
marks a zone that keeps shifting, and carries the ground above it along. Its warning is at the foot
of every page, beside any doubts about the probe.

    ─ Movement ──────────────────────────── ─ Instrument ───────────────────────────
    ▲ 1.0–1.5 m: +6.0 mm, +3.0 mm/yr        No sign of error in the checksums

**3. Bracket it.** Press `w` to bracket the zone. To bracket any other layer, press `[`, move with
the arrows and press `]`. A new line gives the layer's movement, and its rate over the past year.

    Bracket 1.0–1.5 m: +6.0 mm, +3.0 mm/yr

**4. Read its rate.** Press `3` for a chart of the layer's movement. The three rates under the chart
show that it's speeding up. Press `q` to quit.

    Latest +3.0 mm/yr          Past year +3.0 mm/yr       Overall +2.0 mm/yr
    366 days from 2024-01-01   366 days from 2024-01-01   1,096 days from 2022-01-01

For a larger record, run `tmp/main --demo`. Press `m` to see Crest's shear as one band, and then `n`
and `m` to see a drifting probe.

## Pages, keys and marks
The arrows move through depth and time, and `n` goes to the next borehole. `b` makes this survey the
baseline, and `?` lists every key.

| Key | Page | What it shows |
|-|-|-|
| `1` | Map | It shows depth by date. `z` zooms in to figures, and `m` shows each interval's own shift. |
| `2` | Profiles | It plots displacement against depth. Space overlays a survey, and `y` one from each year. |
| `3` | Rate | It charts the bracketed layer's movement over time. |
| `4` | Readings | It has the readings as they were recorded, beside the baseline's. |
| `5` | Findings | It lists every trigger, zone, slip, suspect survey and gap. Up, Down, Home and End scroll it. |
| `6` | Dam | It lists every borehole as of its latest survey. Up and Down choose one, and Enter opens its Map. |

| Mark | Meaning |
|-|-|
| `▲` | This is a **zone**, which has kept shifting. |
| `△` | This is a **slip**. It stands out in this survey, but hasn't kept shifting. |
| `was` | The figure is from an earlier survey, which Findings names. The slip or the alarm is kept from there. |
| `Bulge` | The layer's intervals have moved opposite ways, and mostly cancel in its figures. `m` shows each one. |
| `!` | The survey is **suspect**, because its readings suggest an error in the probe. |
| `?` | The figure is **uncertain**. It's summed through a missing reading, and leaves that interval out. |

Movement and Instrument each have three lines, and count the rest, which are in Findings. The
warnings that have moved most lately come first. That goes by each interval's movement, either way,
in about the year up to its last reading. Doubts and the baseline play no part in the order.

## Files and options
You can give any number of files. An optional `survey` column labels surveys of the same day.

A pair whose readings are both -9999, or both 9999, is a logger's error code. It counts as missing
and has no checksum, and Readings shows it as recorded. No other code is recognised, so -999 twice,
or -9999 in just one reading, is taken for a tilt.

| Option | What it sets | Without it |
|-|-|-|
| `--baseline BH-1=2023-01-01` | The survey that displacement is measured from | The earliest |
| `--bottom BH-1=1.5` | The fixed bottom, in metres | Under the deepest reading of any survey |
| `--alarms FILE` | The response plan's triggers | No triggers |
| `--constant N` | A reading is N times the sine of the tilt | 25,000 |
| `--interval MM` | The distance between readings | The borehole's commonest gap between depths |
| `--advance MM` | How far an interval moves in one advance | 0.5 mm |
| `--tolerance N` | How far checksums may move | The constant / 2,500, which is usually 10 |

### Naming the bottom
If silt stops the probe short, or a depth was mistyped, use `--bottom` to sum from higher up. The
depth has to be the foot of one of the borehole's intervals. With readings every 0.5 m,
`--bottom Crest=39.5` sums upward from the one at 39.0. Repeat the option for other boreholes. Of two
for one borehole, the last counts. The program stops if a choice has no `=`, names an unknown
borehole or gives any other depth.

Every page, and the Dam page's entry, then says `Bottom 39.5 m` beside the baseline's name.
Displacements, triggers, charts, gaps and brackets end there, with any baseline. A survey that gets
that far has missed nothing below it.

Zones and slips keep the same figures and order as without the option, but `w` brackets only the
part of a zone that's above the bottom. Readings still has the deeper readings, with no Shift or
Total. The interval and the checksums are still judged from all the readings.

### Alarms
The file for `--alarms` has a trigger in each row.

    borehole,top,bottom,days,amber,red
    *,,,,25,50
    BH-1,20,22,28,20,60

`*` means every borehole. The range is the depths from `top` to `bottom` metres, leaving out
`bottom`, and a blank means the hole's top or its fixed bottom. With `days` blank, the levels are in
mm since the named baseline, and follow `b`. Otherwise they're in mm/yr since the last survey that's
at least `days` older, or else since the first.

The program stops, with the file and line, on an unknown borehole, a range that has no depth or
passes the fixed bottom, `days` that isn't a whole number above zero, or levels without
0 < amber ≤ red. It also refuses a file without triggers.

Movement is summed upward from the range's bottom. The trigger's figure is the sum furthest from
zero at any depth that both surveys read, and the deepest on a tie. It's uncertain if either missed
any of the range. There's no figure if they share no depth there, or if a rate's surveys are on one
day.

- A trigger is **Red** or **Amber** if the figure's size, before rounding, reaches that level, even
  if it's uncertain.
- It's **Unknown** if there's no figure, or if the figure is under amber but uncertain.
- It's **Clear** if the figure is under amber, and certain.

Going through the surveys up to the cursor, only a certain figure lowers Red or Amber. Until then
the trigger keeps the line of the last survey that reached that level, with "was" before the figure.

Every page shows the borehole's worst trigger. Worst goes by level, then by the figure's share of
its red level, and then by the file's order. The `!` says that one of its two surveys is suspect,
and the count is of other triggers that aren't Clear.

    Red 20.0–22.0 m: +85.2 mm/yr at 20.0 m ! (2 more in Findings)

With `--alarms`, the program starts on the Dam page. Each entry there has the borehole's worst
trigger and the first lines of Movement and Instrument, and the worst entry is first. Those with no
trigger come between Unknown and Clear, by their first warning's recent movement. Ties keep the
order of `n`.

## How it judges the readings
**Displacement.** A reading covers the interval below its depth, so a bracket on 22.0 and 22.5 is
22.0–23.0 m. An interval's shift is the change in its tilt since the baseline, and displacement is
the sum of the shifts from the fixed bottom up. So if a survey or its baseline stops short of that
bottom, every displacement is uncertain. A bracket is uncertain only if the gap is inside it.
Movement is positive toward A0, and is never corrected for a suspected error.

**Zones.** An interval is in a zone once it has advanced three times the same way, each time by
0.5 mm or more (`--advance`). The advances are measured beyond the median of the intervals within
5 m, or as part of a narrow layer past the still ground.

**Narrow layers.** Near an end, a gap or another layer, most of an interval's neighbours may have
moved too. So each survey is also set against its *still ground*, which is the median of all its
intervals. A *narrow layer* is up to 5 m that has all moved one way past that, by an advance or
more, and ends at still ground in a step as large. Thicker ground counts as two layers if it breaks
at just one place, by such a step or by a gap of two readings or more. Within 5 m of a narrow layer,
an interval isn't judged by its neighbours while it's within an advance of the still ground, or of
zero.

Narrow layers are then looked for again with only the *sound* pairs, whose checksums haven't
changed. That only adds marks, and corrects no figure. If the unsound pairs are marked too, and
would cancel the figure of a sound layer beside them, they get a warning of their own.

**Slips.** A survey *shows* a slip where a layer stands out by as much as three advances, but isn't
a zone. The slip is *kept*, with "was", until a later survey up to the cursor reads its whole layer,
which *ends* it. But that survey may be a *spot check*, which misses a depth within 5 m of the layer.
Then the slip *stands* if any of its intervals is still three advances from the baseline. It's
listed once, as the spot check's own, and is kept afterwards like any other.

**Suspect surveys.** A pair's *checksum* is `a0 + a180`, which movement of the ground doesn't change.
With the usual `--tolerance` of 10, a survey is suspect if any of these is true:
- Its median checksum is over 10 from the baseline's.
- The median of its top third is over 10 from that of its bottom third.
- Three checksums in a row are over 10 to one side of its median, or any one is over three times as
  far.

## Limits
- **Depths are in metres only,** and readings are of one axis. A 2 ft probe's depths, rounded to
  millimetres, are mostly out of step, and leave the hole uncertain.
- **A thick layer usually gets no mark.** One that's over 5 m thick, or half of a short hole, isn't
  narrow. The charts and figures show it, but 5.5 m of ground can move by 300 mm beside "No narrow
  zone keeps shifting". Give such ground a trigger.
- **Part of a thick layer can be marked,** because of noise or two missing readings. That warning
  gives only the part's movement. If 15.0–25.0 m has moved 120 mm, and 22.0 and 22.5 weren't read,
  the warning is `▲ 23.0–25.0 m: +24.0 mm`. Bracket the whole layer to see the rest.
- **A narrow layer can be marked in part, or missed,** where it can't be told from a thick one.
  Bracket it to see all of its movement. That can happen in these cases:
  - It touches ground that moved alike, or just one reading is missing between them, and together
    they're over 5 m.
  - It's part of thicker moving ground that breaks at several places.
  - No still ground was read next to it, or half of the hole has moved.
  - It's beside a probe error that the checksums don't show, or that's in the layer's own pairs too,
    as a drift or an offset of the whole survey is.
  - It's in a short survey whose probe leans the other way.
- **Still ground can be marked.** Up to 5 m of it may be, between an end of the hole and a thick layer
  or a long probe error. Gaps near a thick layer can also mark the still ground beside it. An error
  of up to 5 m can be marked too, and if it goes the same way as a layer that it touches, it's summed
  in that layer's warning.
- **Moving ground can be Clear** in these cases:
  - A lone survey is compared with itself. A mistyped borehole's name makes one.
  - A year that's mistyped into the future makes an old survey the latest, and the Dam page goes by
    that.
  - Closer readings in later years are out of step and unused, until `--interval` gives their
    spacing. The Dam page's entry doesn't say so.
  - Ditto marks are quotes in CSV. The rows between two lone `"` are dropped without a word.
  - A gap before a jump in rate leaves a rate trigger Unknown, and then Clear once the jump is past.
    Give that ground a trigger in mm too.
  - With an unusual `--constant`, a figure that's exactly at a level may fall just short of it.
- **A warning can say too little.** A slip at a depth that the baseline missed gets none. A zone that
  blocks the probe says "not read", with no figures. A bulge over several intervals may not be called
  one, though they cancel.
- **A new baseline resets triggers in mm.** After `b` on a whole latest survey, they're all Clear.
  Rates don't change.
- **A survey from before the baseline can raise an alarm** that later ones keep. If the baseline has
  a gap in the range, no figure in mm is certain, so that Red or Amber stays for good. The cure is a
  baseline which read the whole range.
- **An offset can't say which survey is wrong,** since it's judged against the baseline. If the
  baseline's probe was evenly off, every other survey gets the `!`.
- **The deepest reading of any survey fixes the bottom.** One deeper survey, or one mistyped depth,
  can make every displacement uncertain, until `--bottom` names a higher one. A stray row above the
  top likewise leaves a whole-hole trigger Unknown.
- **Ground under a named bottom is taken to be still.** Movement there keeps its warning, but is in
  no displacement and raises no alarm, even if it's what stopped the probe.
- **A zone keeps its mark** if it stops, and if seasons or a faulty probe may have made it. A swing
  of 1.5 mm with the seasons can be marked for good. An even lean can't make a zone, but a drift
  that grows to 30 units from each depth to the next can mark up to 2.5 m at each end. So can noise
  of 20 units anywhere, over a long record, and a very wrong first survey near a real zone.
- **Findings won't scroll at first for a borehole named `dam`,** when you go there from the Dam
  page. Press `1` and then `5`, and it will.

## What's proved, and what's only tested
These are proved for every call that returns, starting from each reading's sine, rounded to eight
places. Overflow and indexes are checked as the program runs. `stet prove --list-claims` gives each
claim in full.

- **Displacement** is the exact sum of the shifts since the named baseline, at matching depths, from
  the fixed bottom up. It's uncertain just when a reading at or below it, and above that bottom, is
  missing from either survey. Its text then has a `?`.
- **A rate** takes the movement inside the bracket, and the days between its two surveys.
- **Raw readings** keep their text as far as the table's cells, and the program can only read files.
- **An interval is in a zone** just when it has advanced three times the same way, by one of the
  comparisons above. Checksums can only add to the zones, an even lean of the probe makes none in
  still ground, and no choice of baseline drops one.
- **A slip is listed** from the survey that shows it until one reads its whole layer. If it stands,
  the spot check's own slips cover that layer.
- **Every zone and listed slip has a warning,** however suspect the survey, and none comes after one
  with less recent movement. They come from the whole borehole, which `--bottom` doesn't change.
- **A trigger's figure and level** follow the rules above, and no doubt changes them. Only a certain
  figure lowers Red or Amber. A borehole is Clear only if all its triggers have certain figures under
  amber. The Dam page lists each borehole once, worst level first.

The rest is only tested. That includes these jobs:
- Reading the files and options, recognising error codes, and choosing the baseline, the bottom and
  the interval.
- Judging the checksums, picking out narrow layers and sound pairs, and choosing the position that an
  interval is measured from. So it's only tested that a narrow layer gets one warning for all of it,
  despite gaps, noise and probe errors.
- Working out recent movement, the date of a zone, the order of ties and a borehole's worst trigger.
- Turning figures into millimetres and millimetres a year, wording the lines, and drawing the screen.

The screen's figures, warnings and alarms are compared with three plain models, on generated files.
To run the proofs and all the tests, use `stet prove` and `stet test --scripts`.
