import ./slots { Rate }

// A panel that has printed a total every `period` up to the time `until`, at 10 counts a second.
fn steady(
  until: Duration,
  period: Duration = 1s,
  start: Total = 0,
  stale_after: Period = 30s,
) -> Panel {
  var panel = Panel.new(start, 0s, Settings { stale_after })
  for n in 1..=until / period {
    panel.read((start + (period * n).ms() / 100) % 65_536, period * n)
  }

  panel
}

fn shown_rate(edit panel: Panel, now: Duration) -> Text {
  panel.catch_up(now)
  panel.meter.rate().map(rate => rate.value.to_fixed(2)) else "none"
}

test "the rate doesn't depend on how often totals are printed, or on a rollover" {
  (period, start) = (each(100ms, 1s, 7s, 2m), each(0, 63_500))

  // A rollover at the third report puts the first rate off until the fourth.
  until = if period == 2m and start > 0 { 6m } else { 4m }
  var panel = steady(until, period, start, 5m)
  expect shown_rate(edit panel, until + 1s) == "10.00"
}

test "the noise is the square root of the counts" {
  var panel = steady(41s)
  panel.catch_up(42s)
  expect panel.meter.rate() == Rate { value: 10.0, noise: 0.5 }
}

test "a history that's printed at the start isn't a rate" {
  var panel = Panel.new(100, 0s, Settings {})
  for n in 2..=50 { panel.read(100 * n, 1ms * n) }
  expect shown_rate(edit panel, 1s) == "none"
  panel.read(5010, 1050ms)
  expect shown_rate(edit panel, 2s) == "none"
  panel.read(5020, 2050ms)
  expect shown_rate(edit panel, 3s) == "10.00"
}

test "totals that were held up aren't a spike" {
  var panel = steady(60s)
  for second in 61..=200 { panel.read(10 * second, 200s) }
  expect shown_rate(edit panel, 201s) == "10.00"
}

test "a slow console's total may be printed again without lowering the rate" {
  var panel = steady(3m, 1m, stale_after: 3m)
  panel.read(1800, 239s)
  expect shown_rate(edit panel, 239.5s) == "10.00"
}

test "a total that stands still is a rate of 0, and not stale" {
  var panel = steady(60s)
  for second in 61..=120 { panel.read(600, 1s * second) }
  expect shown_rate(edit panel, 121s) == "0.00"
  expect panel.readings.stale_age(121s) is none
}

test "a restart leaves the rate as it was" {
  var panel = steady(60s, start: each(0, 40_000, 64_800))
  for second in 61..=130 {
    panel.read(10 * (second - 61) + 3, 1s * second)
    expect shown_rate(edit panel, 1s * second + 500ms) == "10.00"
  }

  expect panel.restarted_at == 66s
}

test "a restart during a silence isn't taken for a rollover" {
  var panel = steady(60s, start: 58_000)
  panel.read(5, 660s)
  expect shown_rate(edit panel, 661s) == "none"
  panel.read(15, 661s)
  expect shown_rate(edit panel, 662s) == "10.00"
}

test "a silent panel is stale until it reports again" {
  var panel = steady(60s)
  expect panel.readings.stale_age(89.9s) is none
  expect panel.readings.stale_age(90s) == 30s
  panel.read(1000, 100s)
  panel.catch_up(100.25s)
  expect panel.readings.stale_age(101s) is none
  expect shown_rate(edit panel, 101s) == "10.00"
}

test "a panel isn't stale while its restart is being checked" {
  var panel = steady(60s, stale_after: 3s)
  for second in 61..=70 {
    expect panel.readings.stale_age(1s * second) is none
    panel.read(10 * (second - 61) + 3, 1s * second)
  }
}

test "a panel whose totals never make sense goes stale" {
  var panel = steady(60s)
  for second in 61..=130 { panel.read(600 - second, 1s * second) }
  expect panel.readings.stale_age(130s) is not none
}

test "old output doesn't revive a stale panel, but steady reports of the same total do" {
  var panel = steady(60s)
  for total in [590, 600, 600] { panel.read(total, 100s) }
  panel.read(600, 200s)
  panel.catch_up(200.25s)
  expect panel.readings.stale_age(200.25s) == 140.25s
  panel.read(600, 201s)
  panel.catch_up(201.25s)
  expect panel.readings.stale_age(201.25s) is none
}

test "no totals give a rate that's negative or not a number" (totals: List<(u16, Total)>) {
  var panel = Panel.new(0, 0s, Settings { window: 1s }), now = 0s
  for (wait, total) in totals {
    now += 1ms * Int(wait)
    panel.read(total, now)
    if panel.meter.rate() is some(rate) { expect 0.0 <= rate.value < F64.infinity() }
  }
}

test "a fast console gets over a garbled total, and over a restart" {
  var panel = steady(60s, 100ms)
  panel.read(7, 60.05s)
  for tenth in 601..=700 { panel.read(tenth, 100ms * tenth) }
  expect shown_rate(edit panel, 70.05s) == "10.00" and panel.restarted_at is none

  for tenth in 701..=1400 { panel.read(tenth - 701, 100ms * tenth) }
  expect shown_rate(edit panel, 141s) == "10.00" and panel.restarted_at is not none
}

// Prints the totals this far apart, and returns the time of the last.
fn print_slowly(edit panel: Panel, totals: [Total], from: Duration, gap: Duration) -> Duration {
  for index, total in totals { panel.read(total, from + gap * index) }
  from + gap * (totals.size - 1)
}

fn tens(from: Int, to: Int) -> List<Total> {
  List.filled_by(to - from + 1, n => Total(10 * (from + n)))
}

test "a history that comes down a slow line isn't a reading" {
  // The longest goes back further than the totals that are remembered.
  (silent_from, gap) = each((100s, 1ms), (100s, 100ms), (600s, 100ms), (5000s, 10ms))
  var panel = steady(silent_from)
  end = print_slowly(edit panel, tens(0, silent_from.seconds()), silent_from + 10s, gap)
  expect shown_rate(edit panel, end + 1s) == "10.00"
  expect panel.readings.heard_at == silent_from and panel.restarted_at is none
}

test "live totals get through histories that are printed without a gap" {
  var panel = steady(60s, stale_after: 3s)
  for second in 61..=100 {
    panel.read(10 * second, 1s * second)
    for fifth in 0..5 {
      at = 1s * second + 100ms + 200ms * fifth
      _ = print_slowly(edit panel, tens(0, second), at, 0s)
      expect shown_rate(edit panel, at) == "10.00" and panel.readings.stale_age(at) is none
    }
  }
}

test "a counter that restarts and goes over the same totals is picked up" {
  (period, batch) = each((1s, 1), (100ms, 1), (7s, 1), (1s, 4))
  counts = period.ms() / 100
  var panel = steady(140s, period)
  for n in 1..=140s / period { panel.read(counts * n, 140s + period * n.round_up(batch)) }

  expect shown_rate(edit panel, 281s) == "10.00"
  expect panel.restarted_at is some(at) and at <= 156s
  expect panel.totals.current() == 1400 and panel.meter.measured_to == 280s
}

test "a restart is picked up if it comes in batches, or fast, and at a new rate" {
  (period, batch) = each((1s, 3), (100ms, 1))
  var panel = Panel.new(50_000, 0s, Settings {})
  for n in 1..=60s / period { panel.read(50_000 + n, period * n.round_up(batch)) }
  for n in 1..=90s / period { panel.read(50 * n, 62s + period * n.round_up(batch)) }
  expect panel.restarted_at is some(at) and at <= 75s
  expect shown_rate(edit panel, 153s) == (50.0 / period.float_seconds()).to_fixed(2)
}

test "a console may begin to report fast, with a restart or without" {
  start = each(0, 20_600)
  var panel = steady(60s, start: 20_000)
  for tenth in 1..=200 {
    at = 60s + 100ms * tenth
    panel.read(start + tenth, at + 1s)
    expect panel.readings.stale_age(at + 1s) is none
  }

  expect panel.meter.measured_to > 80s and (panel.restarted_at is none) == (start > 0)
}

test "a fast console's total that stands still is a rate of 0, though a history is printed" {
  var panel = steady(60s, 100ms, stale_after: 2s)
  for tenth in 601..=1300 {
    panel.read(600, 100ms * tenth)
    if tenth % 50 == 0 {
      for total in 0..=600 { panel.read(total, 100ms * tenth) }
    }

    expect panel.readings.stale_age(100ms * tenth) is none
  }

  expect shown_rate(edit panel, 131s) == "0.00"
}

test "a console that redraws its last few totals with each report is read" {
  is_newest_first = each(false, true)
  var panel = steady(10s)
  for second in 11..=80 {
    totals = tens(second - 3, second)
    _ = print_slowly(
      edit panel,
      if is_newest_first { totals.reversed() } else { totals },
      1s * second,
      0s,
    )
    expect shown_rate(edit panel, 1s * second + 500ms) == "10.00"
      and panel.readings.heard_at == 1s * second
  }
}

test "a report that comes just in time keeps a panel from going stale" {
  var panel = steady(60s)
  panel.read(each(600, 899), 89.9s)
  panel.catch_up(90.1s)
  expect panel.readings.stale_age(90.1s) is none
}

test "a counter that restarts at a total that it's had, and stands still, falls to 0" {
  var panel = steady(60s)
  for second in 61..=140 {
    panel.read(0, 1s * second)
    expect panel.readings.stale_age(1s * second) is none
  }

  expect shown_rate(edit panel, 141s) == "0.00"
}

test "old lines that rise faster than the panel counted aren't a restart" {
  var panel = steady(100s)
  end = print_slowly(edit panel, tens(0, 99), 200s, 400ms)
  panel.catch_up(end + 1s)
  expect panel.readings.heard_at == 100s and panel.restarted_at is none
}

test "two pages of a history aren't a restart, even if they're printed at the panel's pace" {
  var panel = steady(100s), size = each(1, 10)
  _ = print_slowly(edit panel, tens(20 - size, 19), 140s, 0s)
  _ = print_slowly(edit panel, tens(30 - size, 29), 150s, 0s)
  panel.catch_up(151s)
  expect panel.readings.heard_at == 100s and panel.restarted_at is none
}

test "a restart is picked up if the console slows down or begins to buffer at the same time" {
  (start, every_nth, batch) = each((0, 10, 1), (0, 1, 3), (40_000, 1, 3))
  var panel = steady(200s, start: start)
  for n in every_nth..=90 by every_nth { panel.read(10 * n, 200s + 1s * n.round_up(batch)) }
  expect shown_rate(edit panel, 291s) == "10.00"
  expect panel.restarted_at is some(at) and at <= 230s
}

test "a line from just before or after a restart isn't a reading" {
  var panel = steady(60s, start: 40_000)
  for second in 61..=70 {
    panel.read(10 * (second - 60), 1s * second)
    if second == 65 { panel.read(40_600, 65.5s) }
  }

  panel.read(each(20, 40_600), 80s)
  expect shown_rate(edit panel, 81s) == "10.00" and panel.readings.heard_at == 70s
}

type Gap = Int where 0 <= it <= 200

test "whatever totals a panel starts with, they aren't counts" (
  saved: List<(Total, Gap)>,
  first: Total,
  is_fast: Bool,
) {
  var panel = Panel.new(first % 1_000_000, 0s, Settings {}), now = 0s
  for (total, gap) in saved.first_items(20) {
    now += 1ms * gap
    panel.read(total % 1_000_000, now)
  }

  for tenth in 0..200 by if is_fast { 1 } else { 10 } {
    at = now + 1s + 100ms * tenth
    panel.read(500_000 + tenth, at)
    expect ["none", "10.00"].has(shown_rate(edit panel, at))
  }

  expect shown_rate(edit panel, now + 21s) == "10.00"
}

test "a saved total that's printed twice doesn't hold up a fast console's first rate" {
  var panel = Panel.new(500_192, 0s, Settings {})
  for at in [51ms, 250ms] { panel.read(500_185, at) }
  for tenth in 0..70 { panel.read(500_000 + tenth, 1250ms + 100ms * tenth) }
  expect shown_rate(edit panel, 9s) == "10.00"
}

test "an old line doesn't hold up a fast console's restart, if it fell silent on a standing total" {
  var panel = steady(60s, 100ms, start: 30_000)
  for tenth in 1..=each(1..=6) { panel.read(30_600, 60s + 100ms * tenth) }
  for tenth in 0..400 {
    at = 66s + 100ms * tenth
    panel.read(tenth, at)
    if tenth == 7 { panel.read(30_300, at + 50ms) }
    expect panel.readings.stale_age(at) is none
  }

  expect panel.restarted_at is some(at) and at <= 76s
}

test "a restart just after a rollover doesn't lower the rate" {
  period = each(100ms, 1s, 2s)
  var panel = Panel.new(8036, 0s, Settings {})
  for n in 1..=80s / period {
    ms = (period * n).ms()
    panel.read(if ms <= 60_000 { (8036 + ms) % 65_536 } else { ms - 60_007 }, period * n)
    if ms > 10_000 { expect shown_rate(edit panel, period * n) == "1000.00" }
  }

  expect panel.restarted_at is some(at) and at <= 66s
}

test "an old line that's far behind the pace doesn't settle a slow console's restart" {
  var panel = Panel.new(2000, 0s, Settings {})
  for n in 1..=20 {
    panel.read(if n <= 10 { 2000 + 3500 * n } else { 3500 * (n - 11) + 1500 }, 7s * n)
    if n == 11 { panel.read(2000, 83s) }
    if n > 2 { expect shown_rate(edit panel, 7s * n + 6.5s) == "500.00" }
  }

  expect panel.restarted_at == 84s
}

test "a report that was missed just after an old line isn't new when it's printed again" {
  restarts = each(true, false)
  var panel = steady(60s, 400ms, start: 1000)
  panel.read(1300, 60.2s)
  for n in 151..=225 {
    panel.read(if restarts and n > 175 { 4 * (n - 175) } else { 1000 + 4 * n }, 400ms * n)
  }

  panel.read(1604, 110s)
  expect shown_rate(edit panel, 111s) == "10.00" and panel.readings.heard_at == 90s
}

test "no line from a fast console's restart is new when it's printed again" {
  var panel = steady(20s, 100ms, start: 30_000)
  for tenth in 1..=100 { panel.read(tenth, 20s + 100ms * tenth) }
  panel.read(each(20..26), 40s)
  expect shown_rate(edit panel, 41s) == "10.00" and panel.readings.heard_at == 30s
}

test "a rollover among totals that were held up loses no counts" {
  start = each(1000, 6000, 15_000)
  var panel = Panel.new(start, 0s, Settings {})
  for second in 1..=90 {
    at = 1s * if 50 < second < 70 { 70 } else { second }
    panel.read((start + 1000 * second) % 65_536, at)
    if second >= 70 { expect shown_rate(edit panel, at + 500ms) == "1000.00" }
  }

  expect panel.restarted_at is none
    and panel.meter.slots.window(panel.meter.last_slot()).seconds == 60.0
}

test "the same old line, printed twice on a slow console, doesn't revive a stale panel" {
  var panel = steady(100s, 20s, start: 10_000)
  for at in [150s, 157s] { panel.read(10_200, at) }
  panel.catch_up(160s)
  expect panel.readings.stale_age(160s) == 60s and panel.restarted_at is none
}

type Tenths = Int where 1 <= it <= 300

test "however often one old line is printed, a silent panel keeps its age" (
  period: Tenths,
  line: u8,
  gap: Tenths,
  printings: u8,
) {
  silent_from = 100ms * period * 100
  var panel = steady(silent_from, 100ms * period, start: 10_000, stale_after: 70s)
  totals = List.filled(printings, Total(10_000 + period * (Int(line) % 100)))
  _ = print_slowly(edit panel, totals, silent_from + 1s, 100ms * gap)
  panel.catch_up(24h)
  expect panel.readings.heard_at == silent_from and panel.restarted_at is none
}

test "a saved total that's also the first live one isn't timed from when it was first printed" {
  var panel = Panel.new(1, 0s, Settings {})
  for total in [0, 500_000] { panel.read(total, 0s) }
  for second in 1..=2 { panel.read(499_990 + 10 * second, 1s * second) }
  expect shown_rate(edit panel, 3s) == "10.00"
}

test "a counter that stands at 0 while its restart is checked doesn't read low" {
  var panel = steady(60s, start: 40_000)
  for second in 61..=100 {
    panel.read(10 * max(second - 66, 0), 1s * second)
    expect shown_rate(edit panel, 1s * second + 500ms) == "10.00"
  }
}

test "a rollover at the second report is the first rise, and no other is left out" {
  var panel = steady(2s, start: 65_530)
  expect shown_rate(edit panel, 3s) == "10.00"
}

// The panel counts 1,000 a second up to 10 s. Over 100 s the margin is 26,591.
test "a rise is left out only after a silence, if it's short, and its total is within reach of 0" {
  (before, silence, total, is_left_out) = each(
    (10_000, 100s, 83_408, true),
    (10_000, 100s, 83_409, false),
    (100_000, 100s, 126_591, true),
    (100_000, 100s, 126_592, false),
    (500, 3s, 600, false),
    (500, 3.001s, 600, true),
  )

  var panel = Panel.new((before - 10_000).floor_mod(1 << 24), 0s, Settings {})
  for second in 1..=10 {
    panel.read((before + 1000 * (second - 10)).floor_mod(1 << 24), 1s * second)
  }

  panel.catch_up(11s)
  measured = copy panel.meter.slots
  panel.read(total, 10s + silence)
  panel.catch_up(1h)
  expect (panel.meter.slots == measured) == is_left_out
  expect panel.readings.heard_at == 10s + silence and panel.restarted_at is none
}

test "one silence doesn't make the next seem usual" {
  var panel = steady(100s)
  for (total, at) in [(1200, 300s), (1400, 500s), (1410, 501s)] { panel.read(total, at) }
  expect shown_rate(edit panel, 502s) == "10.00"
}

fn settled_text(panel: Panel) -> Text { "{panel.settled().counts} in {panel.settled().time}" }

test "the counts in a panel's first output are settled only once it has gone on for five seconds" {
  (until, expected) = each((4.9s, "0 in 0s"), (5s, "45 in 4.5s"))
  var panel = steady(until, 100ms)
  expect panel.meter.rate() is not none and (panel.settled() == Measured {}) == (until < 5s)
  panel.catch_up(6s)
  expect settled_text(panel) == expected
}

test "the largest totals give exact counts" {
  var panel = Panel.new(0, 0s, Settings { rollovers: [Int.max_value()] })
  for second in 1..=101 {
    panel.read(Int(i128(second) * 999_999_999_999_999_999 % Int.max_value()), 1s * second)
  }

  panel.catch_up(102s)
  expect settled_text(panel) == "99999999999999999900 in 100s"
}

test "a surge is believed at its third report, but not old lines that begin with a jump" {
  (first, is_believed) = each((1100, true), (30_000, false), (5, false))
  var panel = steady(60s)
  end = print_slowly(edit panel, [first, first + 1000, first + 2000], 61s, 1s)
  panel.catch_up(end + 1s)
  expect settled_text(panel) == if is_believed { "3090 in 62s" } else { "590 in 59s" }
}

// It reads the panel every 8 seconds and prints every 10, so three short rises come before a long.
test "an uneven console's rollovers aren't restarts" {
  var panel = Panel.new(each(0..8) * 8000, 0s, Settings {})
  start = panel.totals.current()
  for second in 10..=900 by 10 {
    panel.read((start + 901 * second.round_down(8)) % 65_536, 1s * second)
  }

  expect (panel.restarted_at else 0s) <= 60s
}

test "a counter that stays at 0 falls to 0, though an earlier restart printed that too" {
  var panel = steady(60s, start: 10_000)
  for second in 61..=200 {
    panel.read(if second <= 120 { 10 * (second - 61) } else { 0 }, 1s * second)
    expect panel.readings.stale_age(1s * second) is none
  }

  expect shown_rate(edit panel, 201s) == "0.00" and panel.restarts.size == 2
}
