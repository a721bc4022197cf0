// Follows a trigger through a borehole's surveys.
//
// Nothing here looks at a checksum, so doubt about the probe can't change a level.
import ./borehole { Borehole }
import ./layer
import ./trigger { Figure, Severity, Trigger }

// The figure is from survey `from` to survey `seen`.
pub data Alarm { trigger: Trigger, severity: Severity, figure: Figure?, from: Size, seen: Size }

// What one survey shows by itself.
fn measured(hole: Borehole, baseline: Size, watch: Trigger, seen: Size) -> Alarm {
  to = hole.surveys[seen]
  from = if watch.days is some(days) { layer.rate_start(hole, to, days) } else { baseline }
  figure = watch.figure(hole, hole.surveys[from], to)
  Alarm { trigger: watch, severity: watch.severity(figure), figure, from, seen }
}

fn Alarm.is_certain(self) -> Bool { @figure is some(found) and found.moved.is_certain }

// Ground that has moved may be what stops the probe, so only a certain figure lowers an alarm.
fn Alarm.outlasts(self, next: Alarm) -> Bool {
  @severity is :red | :amber and Int(@severity) < Int(next.severity) and not next.is_certain()
}

// The trigger's alarm as of each survey.
pub fn history(hole: Borehole, baseline: Size, watch: Trigger) -> List<Alarm> {
  var alarms = List<Alarm>()
  for at in 0..hole.surveys.size {
    now = measured(hole, baseline, watch, at)
    alarms.push(if alarms.last() is some(before) and before.outlasts(now) { before } else { now })
  }

  alarms
}

pub fn Alarm.share(self) -> i128 { @trigger.share(@figure) }

// Ties keep their order.
pub fn worst_first(alarms: [Alarm]) -> List<Alarm> {
  alarms.sorted_by(found => (Int(found.severity), -found.share()))
}
