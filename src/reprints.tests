// Old totals that are printed among the live ones, which change no rate or age.
import ./detector { Detector }
import ./panel { Settings }
import ./pattern { Total }
import ./playback { Playback, Reviews }
import ./pretend { Form, history }
import ./reports { is_flagged, report, restarting, steady }
import ./rig { Brightness, Interval, Second, gauges_at, letters, watch_gauges }

type Seconds = Int where 1 <= it <= 40
type Phase = counting(Seconds) | standing(Seconds) | silent(Seconds) | restart
type Phases = List<Phase> where it.size <= 8

// The total that a panel prints at each second, on a 16-bit counter. It begins by counting for 20
// seconds, and ends with 40 of silence.
fn totals_of(phases: [Phase], start: u16, counts: fn(Int) -> Int) -> List<Total?> {
  var totals = List<Total?>(), total = Int(start)
  for phase in [Phase.counting(20)] + phases + [Phase.silent(40)] {
    match phase {
      :counting(seconds) => for _ in 0..seconds {
        total = (total + counts(totals.size)) % 65_536
        totals.push(total)
      }
      :standing(seconds) => totals.grow_by(seconds, total)
      :silent(seconds) => totals.grow_by(seconds, none)
      :restart => total = 0
    }
  }

  totals
}

fn print(edit detector: Detector, name: Str, totals: [Total], at: Duration) {
  for total in totals { detector.roll.read(name, total, at) }
}

const short_window = Settings { window: 12s, stale_after: 8s }

test "a history changes nothing that the gauges say" (
  phases: Phases,
  start: u16,
  is_dim: Bool,
  every_nth: Seconds,
  form: Form,
) {
  totals =
    totals_of(phases, start, second => if is_dim { second % 3 } else { 80 + second * second % 41 })

  // This may put off the restart, and the next test shows that it does no more.
  if form is :newest_first and is_dim and phases.has(:restart) { return }

  var with_history = Detector.new(short_window, 5.0), without = Detector.new(short_window, 5.0)
  var so_far = List<Total>()
  for second, total in totals {
    at = 1s * second
    if total is some(live) { so_far.push(live) }
    for (name, live) in [("A", Total.of(100 * second)), ("C", total)] {
      if live is not some(number) { continue }
      print(edit with_history, name, [number], at)
      print(edit without, name, [number], at)
    }

    // Totals that are all the same aren't a history.
    again = history(form, so_far)
    if second % every_nth == 0 and again.min() != again.max() {
      print(edit with_history, "C", again, at + 500ms)
    }

    expect gauges_at(edit with_history, at + 900ms) == gauges_at(edit without, at + 900ms)
  }
}

type Fate = lives | dies | restarts | restarts_and_dies
type Milliseconds = Int where 1 <= it <= 999
type Printing = history(Form) | excerpt
type Printings = List<(Seconds, Milliseconds, Printing)> where it.size <= 6

// Three panels count 100 a second from `start`, and C meets its fate after 60 seconds. `again` is
// given each second and C's totals so far, and returns old ones and when to print them.
fn expect_truth(fate: Fate, start: Total, again: fn(Int, [Total]) -> (List<Total>, Milliseconds)) {
  last_report = match fate {
    :lives | :restarts => 120
    :dies => 60
    :restarts_and_dies => 80
  }

  var detector = Detector.new(Settings { window: 24s }, 5.0), so_far = List<Total>()
  var disturbed_at = 61s
  for second in 0..=120 {
    at = 1s * second
    for name in ["A", "B"] { print(edit detector, name, [start + 100 * second], at) }
    has_restarted = fate is :restarts | :restarts_and_dies and second > 60
    if second <= last_report {
      so_far.push(if has_restarted { 100 * (second - 60) } else { start + 100 * second })
      print(edit detector, "C", so_far.last_items(1), at)
    }

    (totals, delay) = again(second, so_far)
    print(edit detector, "C", totals, at + 1ms * delay)
    if not totals.is_empty() { disturbed_at = max(disturbed_at, at + 1ms * delay) }
    if second < 5 { continue }

    now = at + 999ms
    gauges = gauges_at(edit detector, now)
    for gauge in gauges {
      expect gauge.trend.all(bar => bar is none or is_100(bar else 0.0))
      age = now - 1s * last_report
      if gauge.name == "C" and age >= 30s {
        expect gauge.state == :stale(age)
      } else {
        expect gauge.state is :live(rate, share)
          and is_100(rate.value)
          and not (share is :compared(verdict) and verdict.is_flagged)
      }
    }

    if fate is :restarts and disturbed_at + 10s <= now < 84s {
      expect gauges[2].restart_age is not none
    }
  }
}

fn is_100(rate: F64) -> Bool { (rate - 100.0).abs() < 1e-6 }

test "whenever histories are printed, the rates and the ages are the true ones" (
  fate: Fate,
  starts_at_0: Bool,
  excerpt_from: Seconds,
  is_even: Bool,
  printings: Printings,
) {
  start = if is_even { 54 } else { 55 }
  expect_truth(fate, if starts_at_0 { 0 } else { 10_000 }, (second, so_far) => {
    // They're a second apart, since a report that's between two of them can't be timed exactly.
    (_, drawn_delay, printing) =
      printings.first_where(one => start + 2 * one.0 == second) else return ([], 1)

    // Here a report at the very end of the old totals looks like one of them, and is missed. The
    // next report makes up for that, so it mustn't be the panel's last.
    is_ambiguous = starts_at_0 or printing is :history(:newest_first)
    delay = if is_ambiguous and second == 79 { min(drawn_delay, 750) } else { drawn_delay }

    match printing {
      :history(form) => (history(form, so_far), delay)
      :excerpt => {
        // To be a history, it has to stop short of where the counter has got to.
        lines = so_far[excerpt_from..].first_items(5)
        (lines.filter(total => not starts_at_0 or total < so_far[so_far.size - 1]), delay)
      }
    }
  })
}

// Old totals that stand still or rise like live ones may be taken for a restart. So these don't
// rise, and they come at most every three seconds.
test "whenever old lines are printed alone, the rates and the ages are the true ones" (
  fate: Fate,
  first_line: Seconds,
  printings: List<(Seconds, Milliseconds, Bool)>,
) {
  var line = 20 + first_line - 1
  expect_truth(fate, 10_000, (second, so_far) => {
    (_, delay, goes_back) =
      printings.first_items(6).first_where(one => 57 + 3 * one.0 == second) else return ([], 1)
    if goes_back { line -= 1 }
    ([so_far[line]], delay)
  })
}

test "a backward history just after a report doesn't hide a restarted panel's next one" {
  expect_truth(:restarts_and_dies, 0, (second, so_far) => {
    (if second == 79 { so_far.reversed() } else { [] }, 101)
  })
}

// This console prints its totals every second, but reads the panels less often.
test "a panel that's read every ten seconds gets its rate back after a standstill" {
  watch_gauges(
    3,
    400,
    (number, second) => {
      read_at = second / 10 * 10
      100 * if number == 2 { min(read_at, 100) + max(read_at - 200, 0) } else { read_at }
    },
    (second, gauges) => {
      expect gauges[2].restart_age is none
      if second >= 280 { expect letters(gauges) == "ooo" }
    },
  )
}

test "however often each total is printed, a rate is never too high, and comes back" (
  rate: Brightness,
  period: Interval,
  prints_each: Interval,
  standstill: Second,
  restarts: Bool,
) {
  watch_gauges(
    1,
    standstill + 300,
    (_, second) => {
      if second % period % prints_each != 0 { return none }
      read_at = second / period * period
      before = if restarts and read_at > 100 { 0 } else { 1_000_000 + rate * min(read_at, 100) }
      before + rate * max(read_at - 100 - standstill, 0)
    },
    (second, gauges) => {
      shown = if gauges[0].state is :live(found, _) { found.value } else { 0.0 }

      // Totals don't show when a standstill's first counts came, so they may leave the window late.
      is_leaving = standstill > 0 and 55 <= second - 100 - standstill <= 65 + 2 * period
      expect shown < F64(rate) * (1.001 + if is_leaving { F64(period) / 55.0 } else { 0.0 })
      if second >= standstill + 240 { expect shown > F64(rate) * 0.999 }
      if not restarts { expect gauges[0].restart_age is none }
    },
  )
}

// Panels A and B are steady, and C has this total.
fn with_c(second: Int, total: Int) -> Text { report([steady(second), steady(second), total]) }

fn unplugged(second: Int) -> Text {
  report([steady(second); 3], if second <= 100 { "A B C" } else { "A B" })
}

fn restarted(second: Int) -> Text { with_c(second, restarting(second)) }

// Prints `live` at each second up to 200, and `again` half a second later, which is given the lines
// so far. `look` gets the rows a quarter of a second after that, and A and B have to stay healthy.
fn watch_reprints(live: fn(Int) -> Text, again: fn(Int, [Text]) -> Text, look: fn(Int, [Text])) {
  var playback = Playback.new(columns: 90, rows: 12, reviews: Reviews { period: 1s, first: 750ms })
  lines = List.filled_by(201, live)
  for second in 0..=200 {
    playback.play(1s * second + 750ms, ms => match ms % 1000 {
      0 => lines[second]
      500 => again(second, lines[..=second])
      else => ""
    })

    rows = playback.rows()
    if second >= 2 { expect is_healthy(rows[0]) and is_healthy(rows[1]) }
    look(second, rows)
  }
}

fn history_at(seconds: [Int], second: Int, lines: [Text]) -> Text {
  if seconds.has(second) { lines.join("") } else { "" }
}

fn is_healthy(row: Str) -> Bool { row[1..].starts_with(" 100.0 ±") and not is_flagged(row) }

test "a history doesn't put off an unplugged panel's going stale" {
  watch_reprints(
    unplugged,
    (second, lines) => history_at([120], second, lines),
    (second, rows) => {
      expect not is_flagged(rows[2])
      if second == 135 { expect rows[2].starts_with("C - STALE for 35s") }
      if second == 199 { expect rows[2].starts_with("C - STALE for 1m39s") }
    },
  )
}

test "two histories don't bring a stale panel back" {
  watch_reprints(
    unplugged,
    (second, lines) => history_at([140, 150], second, lines),
    (second, rows) => {
      if second >= 130 { expect rows[2].starts_with("C - STALE") }
      if second == 155 {
        expect rows[2].starts_with("C - STALE for 55s")
        expect rows[2].ends_with("▄{"·".repeat(11)}")
      }
    },
  )
}

test "a history just after a restart leaves the rate as it was" {
  (printings, due): (List<Int>, Int) = each(([105], 115), ([103, 107, 111], 121))
  watch_reprints(
    restarted,
    (second, lines) => history_at(printings, second, lines),
    (second, rows) => {
      if second >= 2 { expect is_healthy(rows[2]) }
      if second == due { expect rows[2].contains("restarted") }
    },
  )
}

test "a total that stands still is flagged and isn't stale, with a history or without" {
  watch_reprints(
    second => with_c(second, steady(min(second, 100))),
    (second, lines) => history_at([140], second, lines),
    (second, rows) => {
      expect not rows[2].contains("STALE")
      if second >= 114 { expect rows[2].contains("LOW") }
      if second >= 169 { expect rows[2].starts_with("C 0.000 ") }
    },
  )
}

test "one old line doesn't make a silent panel's age younger" {
  watch_reprints(
    unplugged,
    (second, lines) => if second == 120 { lines[50] } else { "" },
    (second, rows) => {
      if second == 135 { expect rows[2].starts_with("C - STALE for 35s") }
    },
  )
}

test "saved totals at the start aren't counts" {
  saved = "last saved: {report([1000, 1000, 4000])}"
  watch_reprints(
    second => if second == 0 { saved } else { report([steady(second); 3]) },
    (_, _) => "",
    (second, rows) => {
      if second == 1 { expect rows.all(row => row.contains("measuring")) }
      if second >= 2 { expect rows.all(is_healthy) }
      if second == 120 { expect rows.all(row => row.contains(" ok ")) }
    },
  )
}
