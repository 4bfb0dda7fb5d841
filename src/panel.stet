// One detector panel, from the totals that are printed for it to its counts and readings.
//
// A total goes through this module's parts in turn. panel_gathering.stet holds it until its piece
// of output ends, panel_sifting.stet says whether it looks old or live, and panel_counting.stet
// acts on that. What they know of the panel is kept in four types, each with a module of its own.
import ./counter { Doubt, Rollover, settling_time }
import ./forecast { Forecast }
import ./known_totals { KnownTotals }
import ./meter { Measured, Meter, exactly }
import ./pattern { Total }
import ./piece { Piece, Printed, piece_gap }
import ./readings { Readings }
import ./slots { Slots }
import ./stretches { Rise, Span }

part panel_gathering, panel_sifting, panel_counting, panel_rules

pub type Period = Duration where it >= 1s, "must be at least 1s"

pub data Settings {
  window: Period = 60s,
  stale_after: Period = 30s,
  rollovers: List<Rollover> = counter.usual_rollovers,
}

pub type Panel {
  pub readonly meter: Meter,
  pub readonly readings: Readings,
  totals: KnownTotals,
  forecast: Forecast,
  pub readonly restarted_at: Duration? = none,
  // For each restart, when the last total before it was believed. Unlike `restarted_at`, that stays
  // the same if the total that settled it is taken back and read again.
  pub readonly restarts: List<Duration> = [],
  // The totals that are being held.
  piece: Piece?,
  // When the panel first appeared, until there's a gap in that output.
  appeared_at: Duration?,
  // When the first output ended, if it gave different totals within five seconds, as a history
  // does.
  first_history_end: Duration? = none,
}
  // No measurement can run backward in time.
  claim if @piece is some(held) { @meter.counted_to() <= held.first().at }
  claim @readings.heard_at <= (@piece?.first().at else @readings.heard_at)

pub fn Panel.new(total: Total, at: Duration, settings: Settings) -> Panel {
  require at >= 0s

  Panel {
    meter: Meter.new(at, settings.window, settings.stale_after),
    readings: Readings.new(at, settings.stale_after),
    totals: KnownTotals.new(total, settings.rollovers),
    forecast: Forecast.new(settings.rollovers),
    piece: Piece.new(Printed { total, at }, true),
    appeared_at: at,
  }
}

// What has been measured for good.
pub fn Panel.settled(self) -> Measured {
  if @is_appearing() { Measured {} } else { @meter.measured }
}

// Whether `catch_up` may yet forget what came of the first output.
fn Panel.is_appearing(self) -> Bool { @appeared_at is some(at) and @clock() - at < settling_time }

// Whether it has surely reported since a time when its gauge was stale.
pub fn Panel.has_come_back(self, stale_at: Duration) -> Bool {
  may_be_history = @is_appearing() or (@first_history_end is some(end) and @readings.read_at <= end)
  stale_at - @readings.read_at < @readings.stale_after and not may_be_history
}

// Makes it a new panel from its last reading on. It still knows the old one's totals, which the
// console may print again.
pub fn Panel.start_afresh(edit self) {
  @forget_measurements()
  @restarted_at = none
  @restarts.clear()
  @readings.forget_intervals()
}

// Whether all that it has had may be an earlier session's history.
pub fn Panel.has_only_history(self) -> Bool {
  @first_history_end is some(end) and @readings.heard_at <= end and @meter.rate() is none
}

// The time of the latest total that's being held or has been a reading.
fn Panel.clock(self) -> Duration {
  @piece?.last().at else max(@readings.heard_at, @meter.counted_to())
}

fn Panel.forget_measurements(edit self) {
  @meter.forget()
  @forecast.forget_paces()
}
