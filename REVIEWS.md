# Reviews

## 2027-01-08, at 9c9e27b
Everything below was seen in the built program, on a terminal. Unless a case says otherwise, BH is
read every 0.5 m from 0.5 to 40.0 m, on 1 January of 2022 to 2025. Every pair is 0 and 0, except
that a depth which has moved x mm reads 50x and -50x. The trigger is `*,,,,25,50`.

### What I tried
- 300 random records with gaps, short surveys, repeats on one day, five intervals, named bottoms
  and changed baselines. On each survey, the trigger's line and the displacement under the cursor
  matched my own model in exact fractions. Random keys and resizing then caused no panic.
- Files that are cut short, given twice, linked, piped or replaced while open, odd CSV and
  encodings, odd names, and bad values of `--bottom`.
- 40 noisy boreholes of 240 surveys and up to 200 depths, one with a depth mistyped as 2000.
  Loading took 5 s, and no key over 0.4 s.
- Layers of 2.5 to 5.5 m near an end, a gap or each other, and the limits in README.md.

### Bugs, worst first
**1. A narrow layer near an end of the hole is marked only in part, so its warning understates the
movement and the rate.** The eight depths from 35.5 to 39.0 have each moved 0, 2, 4 and 6 mm.
- Right: `▲ 35.5–39.5 m: +48.0 mm, +16.0 mm/yr`, as a bracket on it says. It's 4 m thick, with still
  ground on both sides, so it's narrow (NOTES.md's rule 3). At 20.0 m it's marked whole.
- Seen: `▲ 35.5–37.5 m: +24.0 mm, +8.0 mm/yr`, and a mark on the still ground under it,
  `▲ 39.5–40.5 m: 0.0 mm, 0.0 mm/yr`. Nothing says that half of the layer is left out.
- With 35.0 to 39.5 moving, +60.0 mm and +20.0 mm/yr become `▲ 35.0–35.5 m: +6.0 mm, +2.0 mm/yr`.
- It can put the worst warning out of sight. Let 35.5 to 39.5 move so (18 mm/yr in all), and 3.0,
  9.0 and 15.0 by 5 mm a year each. Movement shows only those three.
- `--bottom` brings it on. With 30.0 to 33.5 moving, `▲ 30.0–34.0 m: +48.0 mm, +16.0 mm/yr` becomes
  `▲ 30.0–32.0 m: +24.0 mm, +8.0 mm/yr` under `--bottom BH=35`, which drops only still ground.
- The same happens near the top, to a slip's `△`, and to two layers side by side. Of 20.0–23.0 m
  and 25.0–28.0 m, which have each moved 36 mm, the warnings give +24.0 mm each.

**2. One missing reading outside a narrow layer shrinks its warning, or takes it away.** The ten
depths from 20.0 to 24.5 have each moved 0, 10, 20 and 30 mm, and no survey has a row for 25.0.
- Right: `▲ 20.0–25.0 m: +300.0 mm, +99.8 mm/yr`, as with that row. The layer isn't over 5 m thick,
  and every survey read all of it.
- Seen: no warning, only `Too few readings to judge 1 depth` and `? Missing at 25.0 m`.
- With 27.0 missing instead, it's `▲ 20.0–22.0 m: +120.0 mm, +39.9 mm/yr`, with no `?`.
- Slips suffer too. If 20.0 to 23.5 each slip 10 mm in a last survey that stops at 23.5, those
  80 mm are `△ Watch 20.0–21.0 m: +20.0 mm`.

**3. Minor: with an unusual constant, a figure that's exactly at a level doesn't reach it.** Use 2024
and 2025, `--constant 30000` and `*,,,,50,80`. In 2025, 20.0, 21.0 and 22.0 each read 1000 and -1000.
- Right: Amber, since 3 × 500 × 1000 / 30000 is just 50 mm, and levels are judged before rounding.
- Seen: `Clear 0.5–40.5 m: +50.0 mm at 20.0 m`.

### For the owner to decide
These follow the written rules, but could hurt a user.
1. **A logger's error code turns Red into Clear.** 20.0 has moved 60 mm in 2024, and reads -9999 and
   -9999 in 2025. That counts as a certain tilt of zero, so the line is
   `Clear 0.5–40.5 m: 0.0 mm at 40.0 m !`, and the slip is gone. Only an odd checksum is left.
   Should such a code count as missing?
2. **A bottom named above a shear turns Red into Clear.** 30.0 moves 20 mm a year from 2021, and 2025
   stops at 29.5. `--bottom BH=30` turns `Red … was +60.0 mm` and its zone into Clear and "No narrow
   zone keeps shifting". Findings has no trace. Should it say that deeper ground had been moving?
3. **A borehole with one survey is Clear,** against itself. So if BH-1's latest survey shows 60 mm
   but is typed as BH1, the Dam page counts 2 Clear. `b` on the latest survey clears a Red likewise.
   Should a survey that's compared with itself be Unknown?
4. **A slip at a depth that the baseline missed gets no warning.** Of six surveys, the first lacks
   20.0, which slips 60 mm between the last two. The line is Unknown, with `0.0?` mm, and Movement
   says "No narrow zone keeps shifting".
5. **Two ditto marks swallow the rows between them.** A lone `"` in a column of notes, on the last
   rows of 2024 and 2025, is one quoted cell in CSV. All of 2025 is dropped without a word, and its
   60 mm is Clear as of 2024. Should a cell that spans rows be refused?
6. **A stray row above the top** makes a whole-hole trigger Unknown, as when 2022 alone has a row at
   0.0. README.md's Limits name only the bottom.

The other limits that I tried are as README.md says, and the owner has confirmed them: a 5.5 m layer
moves 330 mm unmarked, an alarm from before a baseline with a gap stays, a bad baseline makes sound
surveys suspect, a seasonal swing is marked, and a 2 ft probe leaves the hole uncertain.

## 2027-01-08, at 340638e
A second review of the same code, where the first didn't look. Its findings still stand. Everything
below was seen in the built program, on a terminal, and the cases have the same defaults as above.

### What I tried
- 150 random records with a bent casing, offsets, drift, gaps, changed baselines and brackets. The
  Rate page's three rates and the kinds of doubt about each survey matched my own model. The one
  0.5 m zone in each was marked whenever four surveys read it, and no other zone was.
- Probe errors over part of the hole, surveys of a few depths, a change of spacing, bulges, a
  mistyped year, repeated columns and odd numbers.
- Overlays, the help, scrolling, the mouse on a Dam page of 25 boreholes, and keys sent in a burst.
- 3,650 daily surveys of 80 depths, 14,600 of 20, and 60 of 20,000 depths down to 2,000 m. Loading
  took about 5 s at most, and no key that changed the screen took 1 s. I saw no panic.

### Bugs, worst first
**1. A probe error over part of the hole takes away a movement warning.** The six depths from 20.0 to
22.5 have each moved 0, 0, 2 and 2 mm. In 2025, every pair from 0.5 to 19.5 reads 80 and 0, as if the
probe was knocked on its way up through the slip.
- Right: `△ Watch 20.0–23.0 m: +12.0 mm` beside the doubts, as it is without the error. The layer's
  own readings are sound and unchanged, a bracket still gives +12.0 mm, and nothing is missing.
  SPEC.md says that a suspected error never suppresses a movement warning.
- Seen: 2024 has the warning. 2025 has `No narrow zone keeps shifting` beside
  `! Checksums drift +80 up the hole`, and Findings has `Other sharp shifts: 0`. So a real slip
  looks like a bad probe alone.
- If the layer moves 0, 1, 2 and 3 mm, that error turns `▲ 20.0–23.0 m: +18.0 mm, +6.0 mm/yr` into a
  `△ Watch` with no rate.

**2. A spot check that confirms a slip erases it.** Use 2021 to 2025, and no `--alarms`. In 2025, 20.0
and 20.5 have each slipped 30 mm. On 2025-01-02 the crew reads only 19.5 to 21.0, with the same result.
- Right: `△ Watch 20.0–21.0 m: +60.0 mm`, as on the day before. Two surveys now show it, each with
  still ground on both sides.
- Seen: only `Too few readings to judge 76 depths`, and `Other sharp shifts: 0`. On the Dam page,
  BH drops below a borehole that moves 1 mm a year.
- Reading just 20.0 and 20.5 does the same. Reading 19.0 to 21.5 keeps the warning. It's like the
  first review's bug 2, but shows that a thin layer isn't safe either.

**3. Minor: a gap makes a zone of ground that never moved.** The 20 depths from 15.0 to 24.5 have each
moved 0, 2, 4 and 6 mm, and no survey has rows for 26.0 and 26.5.
- Right: no zone, as with those rows. The layer is 10 m thick, and 25.0 always reads 0 and 0.
- Seen: `▲ 25.0–25.5 m: 0.0 mm, 0.0 mm/yr`. With 22.0 and 22.5 missing instead, the layer's 120 mm
  are `▲ 24.5–25.0 m: +6.0 mm, +2.0 mm/yr`.

**4. Trivial: Findings won't scroll for a borehole named `dam`.** Give it surveys from 2000 to 2025,
all but the first without 3.0. Start with `--alarms`, and press `5` and then End, Down or PgDn.
- Right: the list scrolls, as it does under the name BH.
- Seen: nothing happens, until you go to another borehole and back.

### For the owner to decide
These follow the written rules, but could hurt a user.
1. **Closer readings in later years are left out, and the hole is still Clear.** BH is read at whole
   metres from 2010 to 2021, and every 0.5 m from 2022. 20.5 then moves 60 mm by 2025. Even with
   `--baseline 2022-01-01`, which read that depth, the line is `Clear 1.0–41.0 m: 0.0 mm at 40.0 m`.
   Instrument says `Out of step and unused at 40 depths`, but the Dam page's entry shows nothing
   amiss. `--interval 500` makes it Red. Should unused readings in a range make it Unknown?
2. **A year mistyped into the future hides a Red.** 2024 is typed as 2042, and 20.0 slips 60 mm in
   2025. The Dam page goes by 2042, and counts 1 Clear, with no warning. Only the date gives it away.
   Should a date after today be refused?
3. **One missing reading lets a jump pass a rate trigger.** Use `*,,,28,20,60`, and the first of each
   month from January to June 2025. April misses 20.0, which has moved 40 mm by May. March to June
   are Clear, Unknown, Unknown and Clear, though March and May are whole and give 240 mm/yr. Should
   a rate start at the last survey that read the range?
4. **A zone that blocks the probe loses its figures.** 20.0 moves 30 mm a year from 2020, and 2024 and
   2025 stop at 19.5. `▲ 20.0–20.5 m: +90.0 mm, +30.0 mm/yr` becomes `▲ 20.0–20.5 m: not read`, in
   Findings too. Should it keep them with "was", as a slip does?
5. **A bulge over several intervals isn't called one.** The four depths from 20.0 each move 3 mm a
   year, and the four from 22.0 each -2.5. The middle is 30 mm out, but the warning is a plain
   `▲ 20.0–24.0 m: +6.0 mm, +2.0 mm/yr`. That meets NOTES.md's rule, though README.md says "Bulge"
   is for intervals that mostly cancel.
