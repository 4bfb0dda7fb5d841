// Counters that go back to 0 and stay there, on consoles that never pause.
import ./playback { Playback, report }

fn losing_b(ms: Int) -> Text {
  if ms % 200 != 0 { return "" }
  steady = 10_000 + ms / 10
  report([steady, if ms <= 100_000 { steady } else { 0 }, steady])
}

test "a panel that resets to 0 on a fast console is LOW, and can't be dropped" {
  var run = Playback.new()
  for second in 130..=200 {
    run.play(1s * second, losing_b)
    if second == 140 { _ = run.press("\u{1d}dy") }
    expect run.gauge("B").has("LOW")
  }

  expect run.rate("B") == 0.0 and run.times_of("B", "restarted").size == 1
  expect run.times_of("B", "STALE").is_empty() and run.times_of("B", "dropped").is_empty()
  expect not run.was_flagged("A") and not run.was_flagged("C")
}

test "counters that are zeroed between runs on a fast console aren't stale" {
  var run = Playback.new()
  run.play(300s, ms => {
    total = if ms < 110_000 { 10_000 + min(ms, 100_000) / 10 } else { max(ms - 190_000, 0) / 10 }
    if ms % 100 == 0 { report([total; 3]) } else { "" }
  })

  for name in ["A", "B", "C"] {
    expect run.times_of(name, "STALE").is_empty() and not run.was_flagged(name)
    expect run.rate(name) == 100.0 and run.gauge(name).has("ok")
  }
}
