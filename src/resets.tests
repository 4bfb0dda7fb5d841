// Counters that go back to 0 and stay there, on consoles that never pause.
import ./panel { Panel, Settings }
import ./playback { Playback, drop_keys }
import ./reports { report }

fn b_resets_to_0(ms: Int) -> Text {
  if ms % 200 != 0 { return "" }
  steady = 10_000 + ms / 10
  report([steady, if ms <= 100_000 { steady } else { 0 }, steady])
}

test "a panel that resets to 0 on a fast console is LOW, and can't be dropped" {
  var playback = Playback.of_run()
  for second in 130..=200 {
    playback.play(1s * second, b_resets_to_0)
    if second == 140 { expect playback.press(drop_keys).is_empty() }
    expect playback.says("B", "LOW")
  }

  expect playback.rate("B") == 0.0 and playback.times_of("B", "restarted").size == 1
  expect playback.times_of("B", "STALE").is_empty() and playback.times_of("B", "dropped").is_empty()
  expect not playback.was_flagged("A") and not playback.was_flagged("C")
}

test "counters that are zeroed between runs on a fast console aren't stale" {
  var playback = Playback.of_run()
  playback.play(300s, ms => {
    total = if ms < 110_000 { 10_000 + min(ms, 100_000) / 10 } else { max(ms - 190_000, 0) / 10 }
    if ms % 100 == 0 { report([total; 3]) } else { "" }
  })

  for name in ["A", "B", "C"] {
    expect playback.times_of(name, "STALE").is_empty() and not playback.was_flagged(name)
    expect playback.rate(name) == 100.0 and playback.says(name, "ok")
  }
}

// In tens of milliseconds, on either side of the pause that ends a piece of output.
type Period = Int where 2 <= it <= 60
type Rate = Int where 1 <= it <= 500
type Reports = Int where 0 <= it <= 12

// The counter stands for some reports, goes back to 0, counts for some more and then stands for
// good.
data Reset {
  period: Period,
  rate: Rate,
  late_by: Reports,
  stands_for: Reports,
  counts_for: Reports,
}

// Whether the counter has been at 0 before.
type Past = never_at_0 | began_at_0 | restarted

test "however fast the console is, a counter that restarts and stands still falls to 0" (
  reset: Reset,
  past: Past,
) {
  period = 10ms * reset.period
  half = 40s / period
  stops = 2 * half + reset.late_by
  restart = stops + reset.stands_for + 1

  // A total that was printed before isn't a reading until it's believed.
  is_new = past is :never_at_0
  start = if past is :began_at_0 { 0 } else { 10_000 }
  var panel =
    Panel.new(start, 0s, Settings { window: 12s, stale_after: if is_new { 2s } else { 30s } })
  for n in 1..restart + half {
    (from, reports) = if n >= restart {
      (0, min(n - restart, if is_new { reset.counts_for } else { 0 }))
    } else if past is :restarted and n >= half {
      (0, min(n, stops) - half)
    } else {
      (start, min(n, stops))
    }

    panel.read(from + reset.rate * (period * reports).ms() / 1000, period * n)
    panel.catch_up(period * (n + 1))
    if n >= restart { expect panel.stale_age(period * (n + 1)) is none }
  }

  expect panel.rate()?.value == 0.0
  expect panel.restarted_at is some(at) and 0s < at - period * restart <= 12s
}
