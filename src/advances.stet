// Searches one level's history for three advances the same way.
//
// A history has a shift for each survey, or none where the survey can't say.
import ./units { Shift }

// Three advances take four surveys.
pub const fewest_surveys = 4

pub spec fn keeps_shifting(history: [Shift?], advance: Shift) -> Bool {
  has_three_advances(history, 1, advance) or has_three_advances(history, -1, advance)
}

// `way` is 1 toward A0, and -1 away from it.
pub spec fn has_three_advances(history: [Shift?], way: Int, advance: Shift) -> Bool {
  any d in 0..history.size {
    any c in 0..d {
      is_move(history, c, d, way, advance) and any b in 0..c {
        is_move(history, b, c, way, advance)
          and any a in 0..b { is_move(history, a, b, way, advance) }
      }
    }
  }
}

pub spec fn is_move(history: [Shift?], from: Int, to: Int, way: Int, advance: Shift) -> Bool {
  0 <= from < to < history.size
    and history[from] is some(before)
    and history[to] is some(after)
    and way * (after - before) >= advance
}

// The survey that shows that a level keeps shifting, in either direction.
pub fn confirmation(history: [Shift?], advance: Shift) -> Size? {
  claim (result is not none) == keeps_shifting(history, advance)

  // Most levels never move by even one advance, which is quicker to see.
  if is_steady(history, advance) { none } else { third_advance_either_way(history, advance) }
}

fn is_steady(history: [Shift?], advance: Shift) -> Bool {
  claim if result { not keeps_shifting(history, advance) }

  shifts = history.filter_map(shift => shift)
  shifts.max() is some(most) and shifts.min() is some(least) and most - least < advance
}

fn third_advance_either_way(history: [Shift?], advance: Shift) -> Size? {
  claim (result is not none) == keeps_shifting(history, advance)

  mirrored = history.map(shift => shift.map(known => -known))
  earlier(third_advance(history, advance), third_advance(mirrored, advance))
}

fn earlier(one: Size?, other: Size?) -> Size? {
  claim (result is none) == (one is none and other is none)

  [one, other].filter_map(at => at).min()
}

spec fn is_advance(history: [Shift?], from: Int, to: Int, advance: Shift) -> Bool {
  0 <= from < to < history.size
    and history[from] is some(before)
    and history[to] is some(after)
    and after - before >= advance
}

// Returns the first survey that ends a run of three advances.
fn third_advance(history: [Shift?], advance: Shift) -> Size? {
  // Any four surveys that show three advances are enough, whatever the others say.
  claim every a in 0..history.size {
    every b in 0..history.size {
      every c in 0..history.size {
        every d in 0..history.size {
          if is_advance(history, a, b, advance)
              and is_advance(history, b, c, advance)
              and is_advance(history, c, d, advance) {
            result is some(since) and since <= d
          }
        }
      }
    }
  }

  // Nothing less is.
  claim if result is some(d) {
    any c in 0..d {
      is_advance(history, c, d, advance) and any b in 0..c {
        is_advance(history, b, c, advance) and any a in 0..b { is_advance(history, a, b, advance) }
      }
    }
  }

  once = advanced(history, advance)
  twice = advanced(once, advance)
  advanced(twice, advance).find_where(shift => shift is not none)
}

// Keeps the shifts that are an advance on some earlier one.
fn advanced(history: [Shift?], advance: Shift) -> List<Shift?> {
  claim result.size == history.size
  claim every to, shift in result {
    shift
      == if any from in 0..to { is_advance(history, from, to, advance) } {
        history[to]
      } else {
        none
      }
  }

  var kept = List<Shift?>(), least: Shift? = none
  for at, shift in history {
    invariant least is none or any from in 0..at { history[from] == least }
    invariant every from in 0..at {
      if history[from] is some(past) { least is some(low) and low <= past }
    }

    has_advanced = shift is some(now) and least is some(low) and now - low >= advance
    kept.push(if has_advanced { shift } else { none })
    if shift is some(now) { least = min(least else now, now) }
  }

  kept
}
