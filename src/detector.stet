// All the panels that the console has reported, and what each one's gauge should say.
import ./history { Amount, Rate }
import ./panel { Panel, Settings }
import ./pattern { Reading }

pub const trend_slots = 60

pub type State =
  | stale(Duration)  // with the age of the last reading
  | measuring        // There's no rate yet.
  | live(Rate)

pub data Gauge {
  name: Text,
  state: State,
  // The rate in each of the last `trend_slots` slots that has one, oldest first.
  trend: List<Amount?> = [],
  // How long ago the panel restarted, if that was within the window.
  restart_age: Duration? = none,
}

pub type Detector { settings: Settings, panels: Map<Text, Panel> = Map() }

pub fn Detector.new(take settings: Settings) -> Detector { Detector { settings } }

pub fn Detector.read(edit self, reading: Reading, at: Duration) {
  if edit @panels.get(reading.panel) is some(known) {
    known.read(reading.total, at)
  } else {
    @panels[reading.panel] = Panel.new(reading.total, at, @settings)
  }
}

// Returns a gauge for each panel, in the order that they first reported.
pub fn Detector.review(edit self, now: Duration) -> List<Gauge> {
  for _, edit each_panel in @panels { each_panel.catch_up(now) }

  @panels.map((name, each_panel) => Gauge {
    name,
    state: state_of(each_panel, now),
    trend: trend_of(each_panel, now),
    restart_age: if each_panel.restarted_at is some(at) and now - at < @settings.window {
      now - at
    } else {
      none
    },
  })
}

fn state_of(source: Panel, now: Duration) -> State {
  if source.stale_age(now) is some(age) { return :stale(age) }
  if source.rate() is some(rate) { :live(rate) } else { :measuring }
}

// Leaves out the slot that's still filling, and any that was measured too briefly to mean much.
fn trend_of(source: Panel, now: Duration) -> List<Amount?> {
  first = source.history.slot_at(now) - trend_slots
  List.filled_by(trend_slots, index => {
    tally = source.history.get(first + index)
    if tally.seconds * 4.0 < source.history.slot_time.float_seconds() { return none }
    tally.rate()?.value
  })
}
