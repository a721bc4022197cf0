# Notes

## Open questions for the owner
- **What do the team's files look like?** SPEC.md gives no format, so the program reads CSV with
  one axis, depths in metres and readings of 25,000 × the sine of the tilt.
- **What counts as narrow, as shifting, and as a suspect pair?** SPEC.md gives no figures. Those
  in README.md are the programmer's, and the dam's engineer should confirm them.

## Rules that must always hold
1. Displacement is this survey less the baseline named on the screen, at the same depths, summed
   upward from the fixed bottom. No reading is ever borrowed from another depth.
2. A figure that is summed through a missing reading never looks certain.
3. A narrow zone that keeps shifting is marked, and a probe that leans the whole hole isn't
   taken for one.
4. Doubt about the probe is shown beside a movement warning, and never takes it away.
5. Raw readings appear exactly as they were recorded, and the files are never changed.
6. A layer's rate is the movement inside the bracket, over the days that really passed.
