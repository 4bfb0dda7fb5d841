// What one panel's gauge says. view.stet draws it.
import ./memory { Remembered }
import ./panel { Panel }
import ./shares { Verdict }
import ./slots { Amount, Rate }

pub const trend_slots = 60

pub type State =
  | stale(Duration)  // with the age of the last reading
  | measuring        // There's no rate yet.
  | live(Rate, Share)

pub type Share =
  | learning  // The usual share isn't known yet.
  | alone     // There's no other panel to compare it with.
  | waiting   // There's nothing to compare yet, as after a pause.
  | compared(Verdict)

pub data Gauge {
  name: Text,
  state: State,
  // The rate in each of the last `trend_slots` slots that has one, oldest first.
  trend: List<Amount?> = [],
  // How long ago the panel restarted, if that was within the window.
  restart_age: Duration? = none,
}

pub fn stale_names(gauges: [Gauge]) -> Set<Text> {
  claim every name in result {
    any gauge in gauges { gauge.name == name and gauge.state is :stale(_) }
  }

  Set.of(gauges.filter_map(gauge => if gauge.state is :stale(_) { gauge.name } else { none }))
}

pub fn Gauge.of_panel(
  name: Str,
  source: Panel,
  share: Share,
  now: Duration,
  window: Duration,
) -> Gauge {
  // A panel that's been silent for too long shows how long, in place of a rate or a flag.
  claim (result.state is :stale(_))
    == (now - source.readings.heard_at >= source.readings.stale_after)
  claim if result.state is :stale(age) { age == now - source.readings.heard_at }

  // A rate or a bar is an Amount, so one that was negative or not a number would panic.
  claim never panics
  claim if result.state is :live(rate, _) { identical(source.meter.rate(), some(rate)) }

  state: State = match (source.readings.stale_age(now), source.meter.rate()) {
    (some(age), _) => :stale(age)
    (none, some(rate)) => :live(rate, share)
    (none, none) => :measuring
  }

  restart_age = if source.restarted_at is some(at) and now - at < window { now - at } else { none }
  Gauge { name, state, trend: trend_of(source, now), restart_age }
}

// For a remembered panel that has yet to report in this session.
pub fn Gauge.of_awaited(
  known: Remembered,
  now: Duration,
  date: Moment,
  stale_after: Duration,
) -> Gauge {
  age = max(date - known.last_reading, now)  // The clock may have been set back.
  Gauge {
    name: known.name,
    state: if now >= stale_after { :stale(age) } else { :measuring },
    trend: List.filled(trend_slots, none),
  }
}

// Leaves out the slot that's still filling, and any that was measured too briefly to mean much.
fn trend_of(source: Panel, now: Duration) -> List<Amount?> {
  first = source.meter.slots.slot_at(now) - trend_slots
  List.filled_by(trend_slots, index => {
    tally = source.meter.slots.get(first + index)
    if tally.seconds * 4.0 < source.meter.slots.slot_time.float_seconds() { return none }
    tally.rate()?.value
  })
}
