// Follows a trigger through a borehole's surveys.
//
// Nothing here looks at a checksum, so doubt about the probe can't change a level.
import ./borehole { Borehole }
import ./layer { is_all_read, is_older_by }
import ./trigger { Figure, Severity, Trigger }

// The figure is from survey `from` to survey `seen`.
pub data Alarm { trigger: Trigger, severity: Severity, figure: Figure?, from: Size, seen: Size }

// What one survey shows by itself.
fn measured(hole: Borehole, baseline: Size, watch: Trigger, seen: Size) -> Alarm {
  claim result.figure == watch.figure(hole, hole.surveys[result.from], hole.surveys[seen])
  claim result.severity == watch.severity(result.figure) and result.seen == seen

  // It starts at the baseline, or for a rate at the last survey that's old enough, or the first.
  claim if watch.days is some(days) {
    (result.from == 0 or is_older_by(hole.surveys[result.from], hole.surveys[seen], days))
      and every later in result.from + 1..hole.surveys.size {
        not is_older_by(hole.surveys[later], hole.surveys[seen], days)
      }
  } else {
    result.from == baseline
  }

  to = hole.surveys[seen]
  from = if watch.days is some(days) { layer.rate_start(hole, to, days) } else { baseline }
  figure = watch.figure(hole, hole.surveys[from], to)
  Alarm { trigger: watch, severity: watch.severity(figure), figure, from, seen }
}

fn Alarm.is_certain(self) -> Bool { @figure is some(found) and found.moved.is_certain }

// Ground that has moved may be what stops the probe, so only a certain figure lowers an alarm.
fn Alarm.outlasts(self, next: Alarm) -> Bool {
  @severity is :red | :amber and Int(@severity) < Int(next.severity) and not next.is_certain()
}

spec fn is_lowered(before: Severity, after: Severity) -> Bool {
  (before == :red and after != :red) or (before == :amber and after is :unknown | :clear)
}

// This very survey read all of the trigger's range, and has a certain figure under amber.
pub spec fn is_safe(hole: Borehole, baseline: Size, watch: Trigger, at: Size) -> Bool {
  is_all_read(hole, watch.layer, hole.surveys[at])
    and measured(hole, baseline, watch, at).figure is some(found)
    and found.moved.is_certain
    and trigger.is_under(found, watch.amber)
}

// The trigger's alarm as of each survey.
pub fn history(hole: Borehole, baseline: Size, watch: Trigger) -> List<Alarm> {
  claim result.size == hole.surveys.size

  // A survey's own alarm stands, unless it would lower Red or Amber without a certain figure.
  claim every at, found in result {
    own = measured(hole, baseline, watch, at)
    is_held = at > 0 and is_lowered(result[at - 1].severity, own.severity) and not own.is_certain()
    found == if is_held { result[at - 1] } else { own }
  }

  // So however the readings fail, an alarm doesn't go away until all its ground has been read.
  claim every at in 1..result.size {
    if is_lowered(result[at - 1].severity, result[at].severity) {
      is_all_read(hole, watch.layer, hole.surveys[at])
        and result[at].seen == at
        and result[at].is_certain()
    }
  }

  claim every at, found in result {
    if found.severity == :clear { is_safe(hole, baseline, watch, at) }
  }

  var alarms = List<Alarm>()
  for at in 0..hole.surveys.size {
    now = measured(hole, baseline, watch, at)
    alarms.push(if alarms.last() is some(before) and before.outlasts(now) { before } else { now })
  }

  alarms
}

pub fn Alarm.share(self) -> i128 { @trigger.share(@figure) }

// Ties keep their order.
pub fn worst_first(alarms: [Alarm]) -> List<Alarm> {
  claim is_permutation(result, alarms)
  claim every place, found in result {
    every earlier in 0..place {
      Int(result[earlier].severity) < Int(found.severity)
        or (result[earlier].severity == found.severity and result[earlier].share() >= found.share())
    }
  }

  alarms.sorted_by(found => (Int(found.severity), -found.share()))
}
