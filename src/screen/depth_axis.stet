// The depths down the left of the map and the profiles.
import extra/tui { Frame }
import /src/layer { Layer }
import /src/units
import /src/viewer { Viewer }
import ./styles

pub const width = 9

// `shown` levels, from `top` downward, share `rows` rows. Each row has at least one.
pub data DepthAxis { top: Size, shown: Size, rows: Size }

// It has the whole hole, or when zoomed a row for each level around the cursor.
pub fn DepthAxis.new(view: Viewer, is_zoomed: Bool, room: Size) -> DepthAxis {
  require room > 0

  levels = view.hole().depths.size
  rows = min(room, levels)
  if not is_zoomed { return DepthAxis { top: levels - 1, shown: levels, rows } }
  DepthAxis { top: (view.level() + rows / 2).clamp(rows - 1, levels - 1), shown: rows, rows }
}

pub fn DepthAxis.levels_in(self, row: Int) -> Layer {
  Layer { low: @top + 1 - (row + 1) * @shown / @rows, high: @top - row * @shown / @rows }
}

pub fn DepthAxis.draw(self, edit frame: Frame, first_row: Int, view: Viewer) {
  zones = view.study.zones_above_bottom()
  for row in 0..@rows {
    levels = @levels_in(row)
    has_cursor = levels.has(view.level())
    depth = view.hole().depths[if has_cursor { view.level() } else { levels.high }]
    style = if has_cursor { styles.cursor } else { styles.faint }
    frame.put(0, first_row + row, units.metres(depth).pad_start(width - 3), style)
    if view.bracket is not none and view.chosen_layer().overlaps(levels) {
      frame.put(width - 3, first_row + row, "[", styles.bracket)
    }

    if zones.any(zone => zone.overlaps(levels)) {
      frame.put(width - 2, first_row + row, "▲", styles.movement)
    }
  }
}

test "every level is in exactly one row" {
  axis = DepthAxis { top: 22, shown: 23, rows: each(1..=23) }
  for level in 0..23 {
    expect List.filled_by(axis.rows, row => axis.levels_in(row)).count(levels => levels.has(level))
      == 1
  }
}
