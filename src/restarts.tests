// Counters that start again from 0: on a fast console, during a silence, or before there's a rate.
import ./detector { Detector }
import ./panel { Panel, Settings }
import ./playback { Playback, drop_keys, watch_rows }
import ./reports { is_flagged, rate_in, report, steady }
import ./rig { FullBrightness, Interval, Second, gauges_at, has_flag, letters, watch_gauges }
import ./session

fn b_resets_to_0(ms: Int) -> Text {
  if ms % 200 != 0 { return "" }
  steady = 10_000 + ms / 10
  report([steady, if ms <= 100_000 { steady } else { 0 }, steady])
}

test "a panel that resets to 0 on a fast console is LOW, and can't be dropped" {
  var playback = Playback.of_run()
  for second in 130..=200 {
    playback.play(1s * second, b_resets_to_0)
    if second == 140 { expect playback.press(drop_keys).is_empty() }
    expect playback.says("B", "LOW")
  }

  expect playback.rate("B") == 0.0 and playback.times_of("B", "restarted").size == 1
  expect playback.times_of("B", "STALE").is_empty() and playback.times_of("B", "dropped").is_empty()
  expect not playback.was_flagged("A") and not playback.was_flagged("C")
}

test "counters that are zeroed in a pause on a fast console aren't stale" {
  var playback = Playback.of_run()
  playback.play(300s, ms => {
    total = if ms < 110_000 { 10_000 + min(ms, 100_000) / 10 } else { max(ms - 190_000, 0) / 10 }
    if ms % 100 == 0 { report([total; 3]) } else { "" }
  })

  for name in ["A", "B", "C"] {
    expect playback.times_of(name, "STALE").is_empty() and not playback.was_flagged(name)
    expect playback.rate(name) == 100.0 and playback.says(name, "ok")
  }
}

// In tens of milliseconds, on either side of the gap that ends a piece of output.
type Period = Int where 2 <= it <= 60
type Rate = Int where 1 <= it <= 500
type Reports = Int where 0 <= it <= 12

// The counter stands for some reports, goes back to 0, counts for some more and then stands for
// good.
data Reset {
  period: Period,
  rate: Rate,
  late_by: Reports,
  stands_for: Reports,
  counts_for: Reports,
}

// Whether the counter has been at 0 before.
type Past = never_at_0 | began_at_0 | restarted

test "however fast the console is, a counter that restarts and stands still falls to 0" (
  reset: Reset,
  past: Past,
) {
  period = 10ms * reset.period
  half = 40s / period
  stops = 2 * half + reset.late_by
  restart = stops + reset.stands_for + 1

  // A total that was printed before isn't a reading until it's believed.
  is_new = past is :never_at_0
  start = if past is :began_at_0 { 0 } else { 10_000 }
  var panel =
    Panel.new(start, 0s, Settings { window: 12s, stale_after: if is_new { 2s } else { 30s } })
  for n in 1..restart + half {
    (from, reports) = if n >= restart {
      (0, min(n - restart, if is_new { reset.counts_for } else { 0 }))
    } else if past is :restarted and n >= half {
      (0, min(n, stops) - half)
    } else {
      (start, min(n, stops))
    }

    panel.read(from + reset.rate * (period * reports).ms() / 1000, period * n)
    panel.catch_up(period * (n + 1))
    if n >= restart { expect panel.readings.stale_age(period * (n + 1)) is none }
  }

  expect panel.meter.rate()?.value == 0.0
  expect panel.restarted_at is some(at) and 0s < at - period * restart <= 12s
}

test "a restart is mentioned for one window" {
  var detector = Detector.new(Settings {}, 5.0)
  detector.roll.read("A", 5000, 0s)
  for second in 1..=70 {
    detector.roll.read("A", second, 1s * second)
    expect gauges_at(edit detector, 1s * second + 250ms)[0].restart_age
      == if 6 <= second < 66 { 1s * (second - 6) + 250ms } else { none }
  }
}

test "a restart before there's a rate is no spike, though the counter was near the top" {
  watch_gauges(
    3,
    200,
    (number, second) => 100 * second + if number == 2 and second < 2 { 4_100_000_000 } else { 0 },
    (second, gauges) => {
      if gauges[2].state is :live(rate, _) { expect rate.value == 100.0 }
      if second >= 120 { expect letters(gauges) == "ooo" }
    },
  )
}

test "a restart doesn't raise the rate of a panel that's read every ten seconds" {
  watch_gauges(
    1,
    200,
    (_, second) => 100 * (second / 10 * 10) + if second < 110 { 20_003 } else { -10_500 },
    (second, gauges) => {
      if second >= 20 {
        expect gauges[0].state is :live(rate, _) and rate.value == 100.0
      }
    },
  )
}

// With so many counts, the margin is under 40%. It doesn't come back at exactly its old total.
test "a restart that loses much of a silence's counts never lowers the rate or raises a flag" (
  rate: FullBrightness,
  period: Interval,
  silent_after: Second,
  missed: Interval,
  lost_percent: Second,
  is_patient: Bool,
) {
  from = period * (3 + silent_after / period / 4)
  to = from + period * (3 + missed * missed / period + 1)
  restart_at = from + ((to - from) * (50 + lost_percent / 4)).ceil_div(100)
  watch_gauges(
    3,
    to + 200,
    (number, second) => {
      if second % period != 0 or (number == 2 and from < second < to) { return none }
      if number == 2 and second >= to { rate * (second - restart_at) + 1 } else { rate * second }
    },
    (second, gauges) => {
      expect not has_flag(gauges)
      expect gauges[2].trend.all(bar => ((bar else F64(rate)) - F64(rate)).abs() < 1e-6)
      if gauges[2].state is :live(shown, _) { expect (shown.value - F64(rate)).abs() < 1e-6 }
      if second == to + 200 { expect letters(gauges) == "ooo" }
    },
    Settings { stale_after: if is_patient { 10m } else { 30s }, rollovers: [1 << 32] },
  )
}

// C reports 10,000 at 100 s and falls silent. It restarts, and is back at 300 s with 12,000.
fn replugged(second: Int, later_rate: Int) -> Text {
  if 100 < second < 300 { return report([steady(second); 2], "A B") }

  own = if second <= 100 { 100 * second } else { 12_000 + later_rate * (second - 300) }
  report([steady(second), steady(second), own])
}

test "a panel that restarted while it was unplugged comes back at its rate" {
  watch_rows(
    400,
    second => replugged(second, 100),
    (second, rows) => {
      expect not rows.any(is_flagged)
      if rate_in(rows[2]) is some(rate) { expect 98.0 <= rate <= 102.0 }
      if second >= 300 { expect not rows[2].contains("STALE") }
      if second >= 309 { expect rate_in(rows[2]) == 100.0 }
    },
    session.Settings { panels: Settings { stale_after: each(30s, 5m) } },
  )
}

test "a panel that comes back faulty is LOW in the reports that follow" {
  watch_rows(
    400,
    second => replugged(second, 10),
    (second, rows) => {
      if second < 319 { return }
      expect rows[0].contains(" ok ") and rows[1].contains(" ok ")
      expect rate_in(rows[2]) == 10.0 and rows[2].contains("LOW")
    },
    session.Settings { panels: Settings { stale_after: each(30s, 5m) } },
  )
}
