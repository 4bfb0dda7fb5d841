// Faults are flagged, and noise, the weather and silent panels are not.
import random
import ./detector { Detector }
import ./gauge { Gauge }
import ./panel { Settings }
import ./pretend { poisson }
import ./rig { Interval, Second, gauges_at, letters, watch_gauges }

// Simulates four panels with 16-bit counters that are printed every `period` seconds, and calls
// `look` after each report. `rate(panel, second)` is none while that panel is unplugged, and it
// restarts when it comes back.
fn observe(
  seed: u64,
  period: Int,
  duration: Duration,
  rate: fn(Int, Int) -> F64?,
  look: fn(Int, List<Gauge>),
) {
  var rng = random.new(seed), totals = [0; 4]
  var detector = Detector.new(Settings { stale_after: max(30s, 3s * period) }, 5.0)
  for second in 0..duration.seconds() by period {
    for number in 0..4 {
      mean = rate(number, second) else {
        totals[number] = 0
        continue
      }

      totals[number] = (totals[number] + poisson(edit rng, mean * F64(period))) % 65_536
      at = 1s * second + 10ms * number
      detector.roll.read("{number}", totals[number], at)
    }

    look(second, gauges_at(edit detector, 1s * second + 500ms))
  }
}

// Unequal panels, under a sky that swings by far more than a real one does.
fn sky(number: Int, second: Int) -> F64 {
  F64(10 + 10 * number) * (1.0 + 0.3 * (F64(second) / 200.0).sin())
}

test "noise and weather flag nothing, and the noise is the size that it's taken to be" {
  set_time_limit(120s)
  (period, brightness) = each((1, 1.0), (1, 0.02), (10, 1.0), (60, 1.0))
  var squares = 0.0, verdicts = 0.0
  observe(
    1,
    period,
    3h,
    (number, second) => brightness * sky(number, second),
    (second, gauges) => {
      if second < 240 { return }
      expect letters(gauges) == "oooo"
      for gauge in gauges {
        if gauge.state is :live(_, :compared(verdict)) { squares += verdict.sigmas.powi(2) }
        verdicts += 1.0
      }
    },
  )

  expect 0.85 < (squares / verdicts).sqrt() < 1.15
}

test "a fault is flagged within a window, for as long as it lasts, and no longer" {
  (factor, expected) = each((0.0, "ooLo"), (0.7, "ooLo"), (1.4, "ooHo"), (30.0, "ooHo"))
  observe(
    2,
    1,
    40m,
    (number, second) => sky(number, second)
      * if number == 2 and 300 <= second < 2000 { factor } else { 1.0 },
    (second, gauges) => {
      if 100 <= second < 300 or second >= 2070 { expect letters(gauges) == "oooo" }
      if 360 <= second < 2000 { expect letters(gauges) == expected }
    },
  )
}

test "a panel that's unplugged and restarts gets nobody flagged" {
  away = each(1, 20, 600)
  observe(
    3,
    1,
    20m,
    (number, second) => if number == 1 and 300 <= second < 300 + away {
      none
    } else {
      sky(number, second)
    },
    (second, gauges) => {
      if second >= 100 { expect ["oooo", "oSoo", "o-oo"].has(letters(gauges)) }
      if 330 <= second < 300 + away { expect letters(gauges) == "oSoo" }
      if second >= 310 + away { expect letters(gauges) == "oooo" }
    },
  )
}

test "two panels of three that stand still are flagged" {
  watch_gauges(
    3,
    300,
    (number, second) => 100 * if number == 0 { second } else { min(second, 100) },
    (second, gauges) => {
      if second >= 170 { expect letters(gauges).ends_with("LL") }
    },
  )
}

test "a dead panel is flagged while half of the panels are silent but not yet stale" {
  watch_gauges(
    4,
    400,
    (number, second) => {
      if number < 2 and second > 100 { return none }
      100 * if number == 3 { min(second, 110) } else { second }
    },
    (second, gauges) => {
      if second >= 170 { expect letters(gauges).ends_with("L") }
    },
    Settings { stale_after: 10m },
  )
}

test "however many panels fall silent, a fault among the rest is flagged" (
  last_reports: [Second; 6],
  silent: u8,
  fault_at: Second,
  stale_minutes: Interval,
) {
  watch_gauges(
    3 + Int(silent) % 7,
    420,
    (number, second) => {
      if number >= 3 and second > 100 + last_reports[number - 3] { return none }
      100 * second - if number == 0 { 50 * max(second - 100 - fault_at, 0) } else { 0 }
    },
    (second, gauges) => {
      if second >= 200 + fault_at { expect letters(gauges).starts_with("Loo") }
    },
    Settings { stale_after: 1m * stale_minutes },
  )
}
