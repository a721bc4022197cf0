import ./layer { Layer }
import ./samples
import ./trigger { Days }
import ./units { millimetre }

fn levels(amber: Int, red: Int, days: Days? = none) -> Trigger {
  layer = Layer { low: 0, high: 1 }
  Trigger { layer, days, amber: amber * millimetre, red: red * millimetre }
}

// Each survey, 100 days after the last, reads both depths, or just the upper one, or neither.
type Visit = whole(Int) | part(Int) | missed

fn hole_after(visits: [Visit]) -> Borehole {
  samples.hole(visits.size, 2, (at, level) => match (visits[at], level) {
    (:whole(_), 0) => samples.pair(0, 0)
    (:whole(moved) | :part(moved), 1) => samples.pair(50 * moved, -50 * moved)
    else => none
  })
}

// Each survey's level, and the survey that it's from.
fn course(visits: [Visit], baseline: Size = 0) -> Text {
  alarms = history(hole_after(visits), baseline, levels(25, 50))
  alarms.map(found => "{found.severity.title} {found.seen}").join(", ")
}

test "an alarm is kept from the last survey that reached its level" {
  expect course([:whole(0), :part(30), :part(60), :part(-50), :part(30), :missed, :part(0)])
    == "Clear 0, Amber 1, Red 2, Red 3, Red 3, Red 3, Red 3"
}

test "a certain figure lowers an alarm, and what it leaves is kept in turn" {
  expect course([:whole(0), :whole(60), :whole(30), :part(0), :whole(0), :part(0), :missed])
    == "Clear 0, Red 1, Amber 2, Amber 2, Clear 4, Unknown 5, Unknown 6"
}

test "surveys before the baseline count, and a whole baseline clears them" {
  expect course([:whole(0), :whole(60), :part(60)], baseline: 1) == "Red 0, Clear 1, Unknown 2"
  expect course([:whole(0), :part(60), :whole(60)], baseline: 1) == "Red 0, Red 0, Red 0"
}

test "a rate starts at the last survey that's old enough, or else the first" {
  hole = hole_after([:whole(0), :whole(0), :whole(0), :whole(0)])
  (days, starts) = each((Days(200), [0, 0, 0, 1]), (201, [0, 0, 0, 0]), (100, [0, 0, 1, 2]))
  expect history(hole, each(0..4), levels(25, 50, days)).map(found => found.from) == starts
}

test "the worst is by level, then by share of the red level, and then as they were given" {
  hole = hole_after([:whole(0), :whole(-30)])
  given = [levels(31, 31), levels(5, 90), levels(20, 60), levels(30, 30), levels(10, 60)]
  expect worst_first(given.map(watch => history(hole, 0, watch)[1])).map(found => found.trigger)
    == [given[3], given[2], given[4], given[1], given[0]]
}
