// Pauses of the whole detector, which flag no healthy panel and hide no fault.
import ./detector { Detector }
import ./panel { Settings }
import ./playback { watch_rows }
import ./reports { is_flagged, rate_in, report_every, steady, usual_share_in }
import ./rig {
  Brightness, FullBrightness, Habit, Interval, Pause, Rig, Schedule, Second, SlowInterval, has_flag,
  learned, letters, watch_detector, watch_gauges,
}

fn paused(second: Int, from: Int, to: Int) -> Int {
  steady(min(second, from) + max(second - to, 0))
}

test "a pause of the whole detector flags none of the panels that report in turn" {
  period = each(15, 3)
  watch_rows(
    450,
    second => report_every(period, second, [paused(second, 200, 300); 3]),
    (second, rows) => {
      for row in rows {
        expect not is_flagged(row) and not row.contains("STALE") and not row.contains("no peers")
        if second == 290 { expect row.contains("no counts") }
        if second == 450 { expect rate_in(row) == 100.0 and row.contains(" ok ") }
      }
    },
  )
}

test "a pause during the first learning leaves the usual shares true" {
  watch_rows(
    400,
    second => report_every(15, second, [paused(second, 20, 120); 3]),
    (second, rows) => {
      for row in rows {
        expect not is_flagged(row)
        if second < 400 { continue }

        expect row.words().get(3) == "ok"
        expect usual_share_in(row) is some(usual) and 32.8 <= usual <= 33.8
      }
    },
  )
}

test "a pause of two reports during the first learning leaves no flag" {
  watch_rows(
    450,
    second => report_every(15, second, [paused(second, 30, 60); 3]),
    (second, rows) => {
      if second >= 300 { expect rows.all(row => row.contains(" ok ")) }
    },
  )
}

test "a panel that halves is LOW in time, and alone, with a pause before that or without" {
  (period, halves_at, due) = each((1, 200, 220), (15, 200, 260), (15, 300, 420))
  watch_rows(
    500,
    second => {
      total = paused(second, 200, halves_at)
      report_every(period, second, [total, total, total - 50 * max(second - halves_at, 0)])
    },
    (second, rows) => {
      expect not is_flagged(rows[0]) and not is_flagged(rows[1])
      if second >= due - 1 { expect rows[2].contains("LOW") }
    },
  )
}

test "panels that only begin to count after three minutes aren't flagged" {
  watch_gauges(
    4,
    600,
    (number, second) => [120, 80, 80, 10][number] * max(second - 203, 0),
    (second, gauges) => {
      expect not has_flag(gauges)
      if second >= 310 { expect letters(gauges) == "oooo" }
    },
  )
}

test "a pause that all the panels share leaves no flag behind" (
  rates: [Brightness; 4],
  period: Interval,
  is_staggered: Bool,
  habit: Habit,
  stops_at: Second,
  is_learned: Bool,
  length: Second,
) {
  from = stops_at + if is_learned { 180 } else { 0 }
  to = from + length
  rig = Rig { rates, period, is_staggered, habit }
  rig.watch_healthy([Pause { from, to }], to + 300, (second, gauges) => {
    if second >= to + 200 { expect letters(gauges) == "oooo" }
  })
}

test "pauses of a window or longer never get a healthy panel flagged" (
  rig: Rig,
  schedule: Schedule,
) {
  var pauses = List<Pause>(), end = 0
  for (counting, longer_by) in schedule {
    pauses.push(Pause { from: end + counting, to: end + counting + 60 + longer_by })
    end += counting + 60 + longer_by
  }

  rig.watch_healthy(pauses, end + 300, (second, gauges) => {
    expect not has_flag(gauges)
    if second >= end + 240 { expect letters(gauges) == "oooo" }
  })
}

test "a long silence at the start isn't taken for the length of a later pause" {
  rig = Rig { rates: [1, 1, 1, 1], period: 26, is_staggered: false, habit: :falls_silent }
  pauses = [Pause { from: 0, to: 182 }, Pause { from: 234, to: 294 }]
  rig.watch_healthy(pauses, 500, (second, gauges) => {
    if second >= 450 { expect letters(gauges) == "oooo" }
  })
}

// The panels report in turn.
fn expect_no_flag(rates: [Brightness; 4], period: SlowInterval, habit: Habit, times: [(Int, Int)]) {
  rig = Rig { rates, period, is_staggered: true, habit }
  pauses = times.map(((from, to)) => Pause { from, to })
  rig.watch_healthy(pauses, 800, (_, gauges) => { expect not has_flag(gauges) })
}

test "shares aren't learned from a few counts that are spread over a pause" {
  expect_no_flag([1, 1, 2, 2], 2, :falls_silent, [(2, 62), (65, 125)])
  expect_no_flag([1, 101, 1, 1], 19, :reports, [(1, 61), (62, 122)])
}

test "silent pauses with one report between them don't pass for a slow console" {
  expect_no_flag([2, 7, 1, 1], 22, :falls_silent, [(8, 90), (112, 194), (204, 287)])
}

test "a leap that then stands still doesn't show that counting went on" {
  expect_no_flag([3, 30, 10, 30], 30, :reports, [(428, 531), (560, 620)])
}

test "a panel that's too dim to show a short pause doesn't rule one out" {
  rig = Rig { rates: [18, 1, 3, 184], period: 9, is_staggered: true, habit: :reprints }
  rig.watch_healthy([Pause { from: 23, to: 43 }], 300, (second, gauges) => {
    if second >= 200 { expect letters(gauges) == "oooo" }
  })
}

test "a console that prints some totals twice isn't taken to be pausing" (
  rate: FullBrightness,
  read_every: Interval,
) {
  watch_gauges(
    3,
    300,
    (number, second) => {
      read_at = 10 * second / (10 + read_every) * (10 + read_every)
      rate * (2 * read_at - if number == 2 { max(read_at - 2000, 0) } else { 0 }) / 20
    },
    (second, gauges) => {
      if 120 <= second <= 200 { expect letters(gauges) == "ooo" }
      if second >= 230 { expect letters(gauges) == "ooL" }
    },
  )
}

test "a panel that halves or stops is soon LOW, and alone, and a pause doesn't hide it" (
  rates: [FullBrightness; 4],
  period: Interval,
  is_staggered: Bool,
  stops: Bool,
  fault_at: Second,
  pause_after: Second,
  longer_by: Second,
) {
  rig = Rig {
    rates: [rates[0], rates[1], rates[2], rates[3]],
    period,
    is_staggered,
    habit: :reports,
  }

  fault = 150 + fault_at
  pause = Pause { from: fault + pause_after, to: fault + pause_after + 60 + longer_by }
  allowed = if period == 1 { 20 } else { max(60, 4 * period) }
  watch_gauges(
    4,
    pause.to + 300,
    (number, second) => rig.total(number, second, [pause], (panel, time) => {
      lost = if panel == 2 { rates[panel] * max(time - fault, 0) } else { 0 }
      rates[panel] * time - if stops { lost } else { lost / 2 }
    }),
    (second, gauges) => {
      expect not has_flag(gauges.filter(gauge => gauge.name != "2"))
      if fault + allowed <= second + 1 <= pause.from or second + 1 >= pause.to + 2 * allowed {
        expect letters(gauges) == "ooLo"
      }
    },
  )
}

test "counters that are reset in a pause are still compared as they pass their old totals" {
  rig = Rig { rates: [100; 4], period: 15, is_staggered: each(true, false), habit: :reports }
  watch_gauges(
    4,
    700,
    (number, second) => {
      total = try rig.total(number, second, [Pause { from: 200, to: 300 }], (_, time) => 100 * time)
      if second < 250 { total + 7 } else { total - 20_000 }
    },
    (second, gauges) => {
      expect not has_flag(gauges)
      if second >= 420 { expect letters(gauges) == "oooo" }
    },
  )
}

test "a later session flags no healthy panel, whenever it pauses, and doesn't learn again" (
  rig: Rig,
  stops_at: Second,
  longer_by: Second,
) {
  pause = Pause { from: stops_at / 2, to: stops_at / 2 + 60 + longer_by }
  earlier = learned(rig.rates.map(rate => Int(rate)))
  var detector = Detector.new(rig.settings(), 5.0, earlier)
  watch_detector(
    edit detector,
    4,
    pause.to + 300,
    (number, second) => rig.total(
      number,
      second,
      [pause],
      (panel, time) => rig.rates[panel] * time,
    ),
    (second, gauges) => {
      expect not has_flag(gauges) and not gauges.any(gauge => gauge.state is :live(_, :learning))
      if second >= pause.to + 240 { expect letters(gauges) == "oooo" }
    },
  )

  for number, known in detector.roll.memory(1h, Moment.epoch()).panels {
    expect known.usual.counts > earlier.panels[number].usual.counts
  }
}

test "a pause before the brightest panel's first rise in a session doesn't get it flagged" {
  (rig, pause) = each(
    (
      Rig { rates: [1, 1, 101, 1], period: 1, is_staggered: false, habit: :reports },
      Pause { from: 0, to: 61 },
    ),
    (
      Rig { rates: [2, 1, 1, 42], period: 5, is_staggered: true, habit: :reprints },
      Pause { from: 1, to: 63 },
    ),
  )

  var detector = Detector.new(Settings {}, 5.0, learned(rig.rates.map(rate => Int(rate))))
  watch_detector(
    edit detector,
    4,
    100,
    (number, second) => rig.total(
      number,
      second,
      [pause],
      (panel, time) => rig.rates[panel] * time,
    ),
    (_, gauges) => { expect not has_flag(gauges) },
  )
}
