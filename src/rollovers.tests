// Counters that roll over after their rate has changed.
import ./playback { Playback, report }

// A report every ten seconds, from 16-bit counters. A and C count 100 a second.
fn slow_report(ms: Int, total_of_b: fn(Int) -> Int) -> Text {
  if ms % 10_000 != 0 { return "" }
  steady = 10_000 + ms / 10
  report([steady, total_of_b(ms / 1000), steady].map(total => total % 65_536))
}

fn leaking(second: Int) -> Int { 10_000 + 100 * second + 1900 * max(second - 200, 0) }

test "a light leak is HIGH and is recorded, though its counter keeps rolling over" {
  var run = Playback.new()
  for second in 300..=530 {
    run.play(1s * second, ms => slow_report(ms, leaking))
    expect run.gauge("B").has("HIGH")
    if second >= 320 { expect run.rate("B") == 2000.0 }
  }

  run.finish()
  expect run.times_of("B", "restarted").all(at => at <= 241s)
  expect 599_000 <= run.counts("B") <= 679_000
  expect not run.was_flagged("A") and not run.was_flagged("C")
}

test "a restart during a light leak is one restart, and no spike" {
  var run = Playback.new()
  for second in 200..=530 {
    run.play(1s * second, ms => slow_report(ms, at => {
      if at < 310 { leaking(at) } else { 15_007 + 2000 * (at - 310) }
    }))

    expect (run.rate("B") else 0.0) <= 2020.0
  }

  expect run.times_of("B", "restarted").filter(at => at > 241s) is [at] and 309s <= at <= 331s
}

test "a rollover soon after a pause loses nothing" {
  var run = Playback.new()
  run.play(300s, ms => {
    total = (10_000 + min(ms, 150_000) + max(ms - 230_000, 0)) % 65_536
    if ms % 1000 == 0 { report([total; 3]) } else { "" }
  })

  run.finish()
  for name in ["A", "B", "C"] {
    expect not run.was_flagged(name) and run.times_of(name, "restarted").is_empty()
    expect run.counts(name) == 219_000
  }
}
