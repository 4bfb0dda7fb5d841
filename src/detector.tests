import random
import ./pretend { poisson }
import ./rig {
  Brightness, FullBrightness, Habit, Interval, Pause, Rig, Schedule, Second, has_flag, learned,
  letters, names_of, watch_detector, watch_gauges,
}

test "each panel has its own gauge, in the order that they first reported" {
  var detector = Detector.new(Settings {}, 5.0)
  for second in 0..=50 {
    if second <= 10 {
      detector.read(Reading { panel: "west", total: 4 * second }, 1s * second)
    }

    detector.read(Reading { panel: "east", total: 8 * second }, 1s * second)
  }

  detector.read(Reading { panel: "top", total: 9 }, 50s)
  gauges = detector.review(51s)
  expect gauges.map(gauge => gauge.name).join(" ") == "west east top"
  expect gauges.map(gauge => gauge.state) == [
    :stale(41s),
    :live(Rate { value: 8.0, noise: (8.0 * 49.0).sqrt() / 49.0 }, :learning),
    :measuring,
  ]
  expect gauges[0].trend.last_items(11).first_items(4) == [none, 4.0, 4.0, none]
}

test "a restart is mentioned for one window" {
  var detector = Detector.new(Settings {}, 5.0)
  detector.read(Reading { panel: "A", total: 5000 }, 0s)
  for second in 1..=70 {
    detector.read(Reading { panel: "A", total: second }, 1s * second)
    expect detector.review(1s * second + 250ms)[0].restart_age
      == if 6 <= second < 66 { 1s * (second - 6) + 250ms } else { none }
  }
}

// Simulates four panels with 16-bit counters that are printed every `period` seconds, and calls
// `look` after each report. `rate(panel, second)` is none while that panel is unplugged, and it
// restarts when it comes back.
fn observe(
  seed: u64,
  period: Int,
  duration: Duration,
  rate: fn(Int, Int) -> F64?,
  look: fn(Int, List<Gauge>),
) {
  var rng = random.new(seed), totals = [0; 4]
  var detector = Detector.new(Settings { stale_after: max(30s, 3s * period) }, 5.0)
  for second in 0..duration.seconds() by period {
    for number in 0..4 {
      mean = rate(number, second) else {
        totals[number] = 0
        continue
      }

      totals[number] = (totals[number] + poisson(edit rng, mean * F64(period))) % 65_536
      at = 1s * second + 10ms * number
      detector.read(Reading { panel: "{number}", total: totals[number] }, at)
    }

    look(second, detector.review(1s * second + 500ms))
  }
}

// Unequal panels, under a sky that swings by far more than a real one does.
fn sky(number: Int, second: Int) -> F64 {
  F64(10 + 10 * number) * (1.0 + 0.3 * (F64(second) / 200.0).sin())
}

test "noise and weather flag nothing, and the noise is the size that it's taken to be" {
  (period, brightness) = each((1, 1.0), (1, 0.02), (10, 1.0), (60, 1.0))
  var squares = 0.0, verdicts = 0.0
  observe(
    1,
    period,
    3h,
    (number, second) => brightness * sky(number, second),
    (second, gauges) => {
      if second < 240 { return }
      expect letters(gauges) == "oooo"
      for gauge in gauges {
        if gauge.state is :live(_, :compared(verdict)) { squares += verdict.sigmas.powi(2) }
        verdicts += 1.0
      }
    },
  )

  expect 0.85 < (squares / verdicts).sqrt() < 1.15
}

test "a fault is flagged within a window, for as long as it lasts, and no longer" {
  (factor, expected) = each((0.0, "ooLo"), (0.7, "ooLo"), (1.4, "ooHo"), (30.0, "ooHo"))
  observe(
    2,
    1,
    40m,
    (number, second) => sky(number, second)
      * if number == 2 and 300 <= second < 2000 { factor } else { 1.0 },
    (second, gauges) => {
      if 100 <= second < 300 or second >= 2070 { expect letters(gauges) == "oooo" }
      if 360 <= second < 2000 { expect letters(gauges) == expected }
    },
  )
}

test "a panel that's unplugged and restarts gets nobody flagged" {
  away = each(1, 20, 600)
  observe(
    3,
    1,
    20m,
    (number, second) => if number == 1 and 300 <= second < 300 + away {
      none
    } else {
      sky(number, second)
    },
    (second, gauges) => {
      if second >= 100 { expect ["oooo", "oSoo", "o-oo"].has(letters(gauges)) }
      if 330 <= second < 300 + away { expect letters(gauges) == "oSoo" }
      if second >= 310 + away { expect letters(gauges) == "oooo" }
    },
  )
}

test "two panels of three that stand still are flagged" {
  watch_gauges(
    3,
    300,
    (number, second) => 100 * if number == 0 { second } else { min(second, 100) },
    (second, gauges) => {
      if second >= 170 { expect letters(gauges).ends_with("LL") }
    },
  )
}

test "a dead panel is flagged while half of the panels are silent but not yet stale" {
  watch_gauges(
    4,
    400,
    (number, second) => {
      if number < 2 and second > 100 { return none }
      100 * if number == 3 { min(second, 110) } else { second }
    },
    (second, gauges) => {
      if second >= 170 { expect letters(gauges).ends_with("L") }
    },
    Settings { stale_after: 10m },
  )
}

test "however many panels fall silent, a fault among the rest is flagged" (
  last_reports: [Second; 6],
  silent: u8,
  fault_at: Second,
  stale_minutes: Interval,
) {
  watch_gauges(
    3 + Int(silent) % 7,
    420,
    (number, second) => {
      if number >= 3 and second > 100 + last_reports[number - 3] { return none }
      100 * second - if number == 0 { 50 * max(second - 100 - fault_at, 0) } else { 0 }
    },
    (second, gauges) => {
      if second >= 200 + fault_at { expect letters(gauges).starts_with("Loo") }
    },
    Settings { stale_after: 1m * stale_minutes },
  )
}

test "a restart before there's a rate is no spike, though the counter was near the top" {
  watch_gauges(
    3,
    200,
    (number, second) => 100 * second + if number == 2 and second < 2 { 4_100_000_000 } else { 0 },
    (second, gauges) => {
      if gauges[2].state is :live(rate, _) { expect rate.value == 100.0 }
      if second >= 120 { expect letters(gauges) == "ooo" }
    },
  )
}

// These consoles print their totals every second, but read the panels less often.
test "a panel that's read every ten seconds gets its rate back after a standstill" {
  watch_gauges(
    3,
    400,
    (number, second) => {
      read_at = second / 10 * 10
      100 * if number == 2 { min(read_at, 100) + max(read_at - 200, 0) } else { read_at }
    },
    (second, gauges) => {
      expect gauges[2].restart_age is none
      if second >= 280 { expect letters(gauges) == "ooo" }
    },
  )
}

test "a restart doesn't raise the rate of a panel that's read every ten seconds" {
  watch_gauges(
    1,
    200,
    (_, second) => 100 * (second / 10 * 10) + if second < 110 { 20_003 } else { -10_500 },
    (second, gauges) => {
      if second >= 20 {
        expect gauges[0].state is :live(rate, _) and rate.value == 100.0
      }
    },
  )
}

test "however often each total is printed, a rate is never too high, and comes back" (
  rate: Brightness,
  period: Interval,
  prints_each: Interval,
  standstill: Second,
  restarts: Bool,
) {
  watch_gauges(
    1,
    standstill + 300,
    (_, second) => {
      if second % period % prints_each != 0 { return none }
      read_at = second / period * period
      before = if restarts and read_at > 100 { 0 } else { 1_000_000 + rate * min(read_at, 100) }
      before + rate * max(read_at - 100 - standstill, 0)
    },
    (second, gauges) => {
      shown = if gauges[0].state is :live(found, _) { found.value } else { 0.0 }

      // Totals don't show when a standstill's first counts came, so they may leave the window late.
      is_leaving = standstill > 0 and 55 <= second - 100 - standstill <= 65 + 2 * period
      expect shown < F64(rate) * (1.001 + if is_leaving { F64(period) / 55.0 } else { 0.0 })
      if second >= standstill + 240 { expect shown > F64(rate) * 0.999 }
      if not restarts { expect gauges[0].restart_age is none }
    },
  )
}

// With so many counts, the margin is under 40%. It doesn't come back at exactly its old total.
test "a restart that loses much of a silence's counts never lowers the rate or raises a flag" (
  rate: FullBrightness,
  period: Interval,
  silent_after: Second,
  missed: Interval,
  lost_percent: Second,
  is_patient: Bool,
) {
  from = period * (3 + silent_after / period / 4)
  to = from + period * (3 + missed * missed / period + 1)
  restart_at = from + ((to - from) * (50 + lost_percent / 4)).ceil_div(100)
  watch_gauges(
    3,
    to + 200,
    (number, second) => {
      if second % period != 0 or (number == 2 and from < second < to) { return none }
      if number == 2 and second >= to { rate * (second - restart_at) + 1 } else { rate * second }
    },
    (second, gauges) => {
      expect not has_flag(gauges)
      expect gauges[2].trend.all(bar => ((bar else F64(rate)) - F64(rate)).abs() < 1e-6)
      if gauges[2].state is :live(shown, _) { expect (shown.value - F64(rate)).abs() < 1e-6 }
      if second == to + 200 { expect letters(gauges) == "ooo" }
    },
    Settings { stale_after: if is_patient { 10m } else { 30s }, rollovers: [1 << 32] },
  )
}

test "a fault between sessions is flagged alone and never learned, however the sessions go" (
  period: Interval,
  is_staggered: Bool,
  habit: Habit,
  stops: Bool,
  sessions: Schedule,
) {
  rig = Rig { rates: [100; 4], period, is_staggered, habit }
  healthy = learned([100; 4])
  var earlier = healthy
  for (begins_at, seconds) in sessions {
    var detector = Detector.new(rig.settings(), 5.0, earlier)
    watch_detector(
      edit detector,
      4,
      begins_at + 2 * seconds,
      (number, second) => rig.total(
        number,
        second,
        [Pause { from: 0, to: begins_at }],
        (panel, time) => {
          time * if panel != 1 { 100 } else if stops { 0 } else { 50 }
        },
      ),
      (second, gauges) => {
        // After a pause only one peer may have been measured yet, and two that disagree are both
        // flagged.
        peers = gauges.filter(gauge => gauge.name != "1")
        expect not has_flag(peers) or (begins_at > 0 and letters(peers).count("-") == 2)
        if second >= begins_at + 40 + 5 * period { expect letters(gauges) == "oLoo" }
      },
    )

    earlier = detector.memory(1h, Moment.epoch())

    // Its exposure keeps step with the others' as they're aligned, which is by next to nothing.
    (faulty, before) = (earlier.panels[1].usual, healthy.panels[1].usual)
    expect Usual { ..faulty, exposure: before.exposure } == before
    expect (faulty.exposure / before.exposure - 1.0).abs() < 1e-6
  }
}

test "the first healthy panel to be measured in a session isn't flagged with a faulty one" {
  (period, faulty, rate) = (each(14, 15, 20), each(0..4), each(0, 50))
  rig = Rig { rates: [100; 4], period, is_staggered: true, habit: :reprints }
  var detector = Detector.new(rig.settings(), 5.0, learned([100; 4]))
  watch_detector(
    edit detector,
    4,
    100,
    (number, second) => rig.total(
      number,
      second,
      [],
      (panel, time) => time * if panel == faulty { rate } else { 100 },
    ),
    (second, gauges) => {
      expect not has_flag(gauges.filter(gauge => gauge.name != "{faulty}"))
      if second == 100 { expect letters(gauges)[faulty] == 'L' }
    },
  )
}

test "a fault isn't learned from a silence at the start of a session" {
  healthy = learned([100; 3])
  var detector = Detector.new(Settings {}, 5.0, healthy)
  watch_detector(
    edit detector,
    3,
    300,
    (number, second) => if 1 < second < 110 { none } else { [100, 100, 50][number] * second },
    (_, _) => {},
  )

  expect detector.memory(1h, Moment.epoch()).panels[2].usual == healthy.panels[2].usual
}

test "a panel that's dead from the start of a session doesn't keep the others from being judged" {
  var detector = Detector.new(Settings {}, 5.0, learned([100; 3]))
  watch_detector(
    edit detector,
    3,
    60,
    (number, second) => [100, 100, 0][number] * second,
    (second, gauges) => {
      // They didn't all rise together, so the slot of their start is left out, and the next has to
      // end.
      if second >= 11 {
        expect letters(gauges) == if second < 30 { "oo-" } else { "ooL" }
      }
    },
  )
}

test "a share stays known under a longer window" {
  var earlier = learned([100; 3])
  for _ in 0..2 {
    var detector = Detector.new(Settings { window: 10m }, 5.0, earlier)
    watch_detector(
      edit detector,
      3,
      120,
      (number, second) => [100, 100, 50][number] * second,
      (_, _) => {},
    )
    expect letters(detector.review(121s)) == "ooL"
    earlier = detector.memory(121s, Moment.epoch())
  }
}

test "remembered panels keep their order, and relearning removes those that haven't reported" {
  var detector = Detector.new(Settings {}, 5.0, learned([100; 3]))
  expect names_of(detector.review(0s)) == "0 1 2"
  for name in ["new", "2", "0"] { detector.read(Reading { panel: name, total: 5 }, 1s) }

  // A total that's taken back is no report.
  before = detector.snapshot("1")
  detector.read(Reading { panel: "1", total: 5 }, 1s)
  detector.restore(before)
  expect names_of(detector.review(2s)) == "0 1 2 new"

  detector.relearn(2s)
  detector.read(Reading { panel: "0", total: 9 }, 20s)
  gauges = detector.review(40s)
  expect names_of(gauges) == "0 2 new" and letters(gauges) == "-SS"
  expect detector.memory(40s, Moment.epoch()).panels
    .all(known => known.usual == Usual {} and not known.is_known)
}

test "an earlier session's history is no report, but the total after it is" {
  totals = pretend.history(each(pretend.Form.all), List.filled_by(20, n => 100 * n))
  var detector = Detector.new(Settings {}, 5.0, learned([100; 2]))
  for at in [40s, 50s] {
    for total in totals { detector.read(Reading { panel: "1", total }, at) }
    expect detector.review(at + 1s, date: Moment.epoch() + 1h)[1].state == :stale(1h)
  }

  expect detector.memory(51s, Moment.epoch() + 1h) == learned([100; 2])

  var relearned = copy detector
  relearned.relearn(52s)
  relearned.restore(detector.snapshot("1"))
  expect relearned.review(53s).is_empty()

  detector.read(Reading { panel: "1", total: 2001 }, 55s)
  expect detector.review(56s)[1].state == :measuring
}

test "a fast console's first reports aren't taken for a history" {
  var detector = Detector.new(Settings { stale_after: 1s }, 5.0, learned([100; 2]))
  for tenth in 0..80 {
    for name in ["0", "1"] {
      detector.read(Reading { panel: name, total: 10 * tenth }, 100ms * tenth)
    }

    expect not letters(detector.review(100ms * tenth)).has('S')
  }
}

test "a remembered panel goes stale with its true age, or the session's if the clock went back" {
  (date, age) = each((Moment.epoch() + 10m, 10m), (Moment.epoch() - 1h, 30s))
  var detector = Detector.new(Settings {}, 5.0, learned([100; 2]))
  expect detector.review(29.9s, date: date)[0].state == :measuring
  expect detector.review(30s, date: date)[0].state == :stale(age)
  expect detector.memory(30s, date) == learned([100; 2])
}

test "a dropped panel leaves the rows and the memory, whether or not it has reported" {
  var detector = Detector.new(Settings {}, 5.0, learned([100; 4]))
  for name in ["typo", "new", "2"] { detector.read(Reading { panel: name, total: 5 }, 1s) }
  for name in ["new", "3", "0"] { detector.read(Reading { panel: name, total: 9 }, 20s) }
  detector.drop_panels(stale_names(detector.review(40s)), 40s)
  expect names_of(detector.review(40s)) == "0 3 new"
  expect detector.memory(40s, Moment.epoch()).panels.map(known => known.name) == ["0", "3", "new"]
}

// How many of four panels go on reporting.
type Survivors = Int where 1 <= it <= 3

test "however often panels are dropped, the others' gauges and shares are as if none had been" (
  rig: Rig,
  survivors: Survivors,
  last_reports: [Second; 4],
  fault_at: Second,
  stops_at: Second,
  length: Second,
  is_remembered: Bool,
) {
  earlier = if is_remembered { learned(rig.rates.map(rate => Int(rate))) } else { Memory {} }
  var whole = Detector.new(rig.settings(), 5.0, earlier), pruned = copy whole
  pauses = [Pause { from: stops_at, to: stops_at + length / 2 }]
  for second in 0..400 {
    for number in 0..4 {
      if number >= survivors and second >= last_reports[number] { continue }
      total = rig.total(number, second, pauses, (panel, time) => {
        rig.rates[panel] * (2 * time - if panel == 0 { max(time - fault_at, 0) } else { 0 }) / 2
      }) else continue

      whole.read(Reading { panel: "{number}", total }, 1s * second)
      pruned.read(Reading { panel: "{number}", total }, 1s * second)
    }

    now = 1s * second + 500ms
    var gone = stale_names(pruned.review(now))
    gone.retain(name => name.to_int() is some(n) and n >= survivors and second >= last_reports[n])
    pruned.drop_panels(gone, now)

    all_gauges = whole.review(now)
    gauges = pruned.review(now)
    for gauge in gauges {
      // One that's left alone has no share to learn.
      was_learning = gauges.size == 1
        and gauge.state is :live(rate, :alone)
        and all_gauges.has(Gauge { ..gauge, state: :live(rate, :learning) })
      expect (all_gauges.has(gauge) or was_learning) and not gone.has(gauge.name)
    }

    all_known = whole.memory(now, Moment.epoch()).panels
    expect pruned.memory(now, Moment.epoch()).panels.all(known => all_known.has(known))
  }

  expect pruned.review(400s).size == survivors
}

test "a late panel that reports late in the next session has kept up with its twin" {
  var first = Detector.new(Settings {}, 5.0)
  watch_detector(
    edit first,
    4,
    700,
    (number, second) => {
      if number < 2 { return 10 * second - 2 * (second - 600).clamp(0, 30) }
      if second >= 600 { 3000 * second } else { none }
    },
    (_, gauges) => { expect not has_flag(gauges) },
  )

  var next = Detector.new(Settings {}, 5.0, first.memory(700s, Moment.epoch()))
  watch_detector(
    edit next,
    4,
    500,
    (number, second) => {
      if number == 3 and second < 400 { none } else { [10, 10, 3000, 3000][number] * second }
    },
    (second, gauges) => {
      expect not has_flag(gauges)
      if second == 500 { expect letters(gauges) == "oooo" }
    },
  )
}

test "a chance dip doesn't get a bright replacement flagged" {
  var detector = Detector.new(Settings {}, 5.0)
  for second in 0..=600 {
    dim = 10_000 + 10 * second - 3 * (second - 210).clamp(0, 5)
    for name in ["A", "C"] {
      detector.read(Reading { panel: name, total: dim }, 1s * second)
    }

    if second <= 100 or second >= 200 {
      total = if second <= 100 { 10_000 + 100 * second } else { 1 + 100 * (second - 200) }
      detector.read(Reading { panel: "B", total }, 1s * second)
    }

    now = 1s * second + 500ms
    gauges = detector.review(now)
    if second == 135 { detector.drop_panels(stale_names(gauges), now) }
    expect not has_flag(gauges)
    if second >= 400 { expect letters(gauges) == "ooo" }
  }
}

test "a replacement of any brightness gets no healthy panel flagged, and hides no fault" (
  rig: Rig,
  new_rate: Brightness,
  away: Second,
  never_reported: Bool,
) {
  var detector = Detector.new(rig.settings(), 5.0, learned([100; 4]))
  silent_from = if never_reported { 0 } else { 150 }
  dropped_at = silent_from + rig.settings().stale_after.seconds()
  back_at = dropped_at + 1 + away
  for second in 0..back_at + 320 {
    for number in 0..4 {
      if number == 1 and silent_from <= second < back_at { continue }
      total = rig.total(number, second, [], (panel, time) => match panel {
        1 if second >= back_at => new_rate * time
        2 => 50 * time
        else => 1_000_000 + 100 * time
      }) else continue

      detector.read(Reading { panel: "{number}", total }, 1s * second)
    }

    now = 1s * second + 500ms
    gauges = detector.review(now)
    if second == dropped_at { detector.drop_panels(stale_names(gauges), now) }
    if second < 150 { continue }

    for gauge in gauges { expect has_flag([gauge]) == (gauge.name == "2") }
    if second >= back_at + 300 {
      expect names_of(gauges) == "0 2 3 1" and letters(gauges) == "oLoo"
    }
  }
}
