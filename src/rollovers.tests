// Counters that roll over after their rate has changed, or before it's known.
import random
import ./panel { Panel, Settings }
import ./playback { Playback }
import ./pretend
import ./reports { report }

// A report every ten seconds, from 16-bit counters. A and C count 100 a second.
fn slow_report(ms: Int, total_of_b: fn(Int) -> Int) -> Text {
  if ms % 10_000 != 0 { return "" }
  steady = 10_000 + ms / 10
  report([steady, total_of_b(ms / 1000), steady].map(total => total % 65_536))
}

fn leaking(second: Int) -> Int { 10_000 + 100 * second + 1900 * max(second - 200, 0) }

test "a light leak is HIGH and is recorded, though its counter keeps rolling over" {
  var playback = Playback.of_run()
  for second in 300..=530 {
    playback.play(1s * second, ms => slow_report(ms, leaking))
    expect playback.says("B", "HIGH")
    if second >= 320 { expect playback.rate("B") == 2000.0 }
  }

  playback.finish()
  expect playback.times_of("B", "restarted").all(at => at <= 241s)
  expect 599_000 <= playback.counts("B") <= 679_000
  expect not playback.was_flagged("A") and not playback.was_flagged("C")
}

test "a restart during a light leak is one restart, and no spike" {
  var playback = Playback.of_run()
  for second in 200..=530 {
    playback.play(1s * second, ms => slow_report(ms, at => {
      if at < 310 { leaking(at) } else { 15_007 + 2000 * (at - 310) }
    }))

    expect (playback.rate("B") else 0.0) <= 2020.0
  }

  expect playback.times_of("B", "restarted").filter(at => at > 241s) is [at] and 309s <= at <= 331s
}

test "a rollover soon after a pause loses nothing" {
  var playback = Playback.of_run()
  playback.play(300s, ms => {
    total = (10_000 + min(ms, 150_000) + max(ms - 230_000, 0)) % 65_536
    if ms % 1000 == 0 { report([total; 3]) } else { "" }
  })

  playback.finish()
  for name in ["A", "B", "C"] {
    expect not playback.was_flagged(name) and playback.times_of(name, "restarted").is_empty()
    expect playback.counts(name) == 219_000
  }
}

// A sixteenth of the way round is 4,096 counts.
test "before there's a rate, only a short way round is a rollover" {
  var playback = Playback.of_run()
  playback.play_seconds(30s, second => {
    report([4000, 5000].map(rate => (62_000 + rate * second) % 65_536), "A B")
  })

  playback.finish()
  expect playback.times_of("A", "restarted").is_empty() and playback.counts("A") == 116_000
  expect playback.times_of("B", "restarted") is [at] and 5s <= at <= 8s
  expect playback.rate("A") == 4000.0 and playback.rate("B") == 5000.0
}

table Cadence | period: Duration {
  usual       | 1s
  fastest     | 100ms
  fast        | 200ms
  brisk       | 400ms
  steady      | 3s
  slow        | 10s
}

// Each level has twice the counts of the one below. The highest takes the counter nearly a third of
// the way round between two readings, which is README.md's limit.
type Level = Int where 0 <= it <= 12
type Percent = Int where 0 <= it <= 99
type Nth = Int where 1 <= it <= 40

// The rate changes after two minutes and a `part` of a report. The counter rolls over in the
// report that's `rolls_over_in` after that.
data Change {
  cadence: Cadence,
  // A panel with none stands still after its first 50 seconds.
  before: Level?,
  after: Level,
  part: Percent,
  rolls_over_in: Nth,
  seed: u16,
}

// A fast console's reports are read a few at a time.
fn Change.reading_time(self) -> Duration {
  if @cadence.period < 250ms { 500ms } else { @cadence.period }
}

fn Change.rate(self, level: Level) -> F64 {
  5.0 * F64(1 << level) / @reading_time().float_seconds()
}

fn Change.reports_before(self) -> Int { 120s / @cadence.period }

// All the counts that the panel has had by each report.
fn Change.counted(self) -> List<Int> {
  var rng = random.new(@seed), counted: List<Int> = [0]
  period = @cadence.period
  changes_at = period * @reports_before() + period * @part / 100
  for report in 0..@reports_before() + 100 {
    old_time = (changes_at - period * report).clamp(0s, period)
    old_rate = @before.map(level => @rate(level)) else 0.0
    counts = if report < 50s / period and @before is none {
      pretend.muons(edit rng, @rate(@after), period)
    } else {
      pretend.muons(edit rng, old_rate, old_time)
        + pretend.muons(edit rng, @rate(@after), period - old_time)
    }

    counted.push(counted[report] + counts)
  }

  counted
}

// A total that the counter has had before is doubted, so it's nudged past any that it would meet
// again by chance.
fn Change.totals(self, restarts_in: Int? = none) -> List<Int> {
  counted = @counted()
  var offset = -counted[@reports_before() + @rolls_over_in - 1] - 1
  var totals: List<Int> = [offset.floor_mod(65_536)]
  var printed = Set.of(totals)
  for report in 1..counted.size {
    if report - @reports_before() == restarts_in { offset = -counted[report - 1] }
    if counted[report] == counted[report - 1] {
      totals.push(totals[report - 1])
      continue
    }

    while printed.has((offset + counted[report]).floor_mod(65_536)) { offset += 1 }
    totals.push((offset + counted[report]).floor_mod(65_536))
    printed.add(totals[report])
  }

  totals
}

// What came of the reports after `from`, which is the last that was measured before the change.
data Outcome { from: Int, counts: Int, restarts: Int }

fn Change.play(self, totals: [Int]) -> Outcome {
  period = @cadence.period

  // It begins where it can get a rate before the counter rolls over.
  var first = 0
  while not totals[first..].first_items(max(1s / period, 2) + 1).is_sorted() { first += 1 }

  var panel = Panel.new(totals[first], period * first, Settings { rollovers: [65_536] })
  for report in first + 1..=@reports_before() { panel.read(totals[report], period * report) }
  panel.catch_up(period * (@reports_before() + 1))
  (from, earlier) = (panel.meter.measured_to / period, recorded(panel))

  for report in @reports_before() + 1..totals.size { panel.read(totals[report], period * report) }
  panel.catch_up(1h)
  Outcome { from, counts: recorded(panel) - earlier, restarts: panel.restarts.size }
}

fn recorded(panel: Panel) -> Int { "{panel.settled().counts}".to_int() else panic("it's small") }

// How far a counter moves over these totals, if it never restarts.
fn distance(totals: [Int]) -> Int {
  List.filled_by(totals.size - 1, n => (totals[n + 1] - totals[n]).floor_mod(65_536)).sum()
}

test "however the rate changes, only a rollover in the next three reports may lose counts" (
  change: Change,
) {
  totals = change.totals()
  Outcome { from, counts, restarts } = change.play(totals)
  if restarts == 0 {
    expect counts == distance(totals[from..])
  } else {
    expect restarts == 1 and not totals[change.reports_before()..].first_items(4).is_sorted()
    expect distance(totals[change.reports_before() + 7..]) <= counts < distance(totals[from..])
  }
}

test "nor does a change of rate make a spike of a restart" (change: Change, restarts_in: Nth) {
  totals = change.totals(restarts_in)
  Outcome { from, counts, .. } = change.play(totals)
  restart = change.reports_before() + restarts_in
  truth = distance(totals[from..restart]) + totals[restart] + distance(totals[restart..])

  // Near the top it may pass for a rollover while it's in doubt. Until the new rate is known, the
  // old one may be what it fits.
  seconds = (5s + change.cadence.period * 2).float_seconds()
  is_known = change.cadence.period * restarts_in > change.reading_time() * 4
  level = if is_known { change.after } else { max(change.before else 0, change.after) }
  mean = change.rate(level) * seconds
  spike = 2.0 * mean + 5.0 * mean.sqrt() + 20.0
  expect F64(counts - truth) + change.rate(change.after) * seconds < spike
}
