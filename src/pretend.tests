// A pretend panel that counts random muons on a 16-bit counter, and the console that prints it. It
// keeps the true counts and times, so that tests can hold the gauges against them.
import random { Rng }
import ./pattern { Total }

// A number of counts with this mean, made by waiting for one random muon after another.
pub fn poisson(edit rng: Rng, mean: F64) -> Int {
  var counts = 0, time = -(1.0 - rng.float()).ln()
  while time < mean {
    counts += 1
    time -= (1.0 - rng.float()).ln()
  }

  counts
}

// The counts in this time. Many are drawn from a bell curve, which is quicker.
pub fn muons(edit rng: Rng, rate: F64, time: Duration) -> Int {
  mean = rate * time.float_seconds()
  if mean < 30.0 { return poisson(edit rng, mean) }
  (mean + mean.sqrt() * rng.normal()).round().to_int_clamped(0, 1 << 40)
}

pub type Form = whole | newest_first | last_ten | with_earlier_session | twice

pub fn history(form: Form, totals: [Total]) -> List<Total> {
  match form {
    :whole => copy totals
    :newest_first => totals.reversed()
    :last_ten => copy totals.last_items(10)
    :with_earlier_session =>
      List.filled_by(40, n => Total(totals.last() else 0) + 77 * (n + 1)) + totals
    :twice => totals + totals
  }
}

pub table Speed | period: Duration {
  usual         | 1s
  fast          | 100ms
  brisk         | 400ms
  slow          | 7s
  sluggish      | 20s
}

// None is so bright that its counter goes all the way round between two readings.
pub table Glow | rate: F64 {
  usual        | 100.0
  dim          | 0.3
  faint        | 3.0
  bright       | 300.0
}

// Where the counter is at half time. Near the top, it rolls over a little before or after then.
pub type Position = midway | near_top | counted_from_0

// The console may fall silent at half time, for less than 10 seconds or until the panel is stale.
pub type Silence = no_silence | short | long

// The seed decides the noise, the exact times and the old output.
pub data Plan {
  speed: Speed,
  glow: Glow,
  position: Position,
  silence: Silence,
  restarts: Bool,
  seed: u16,
}

// Long enough for two reports to be missed.
pub fn Plan.stale_after(self) -> Duration { max(@speed.period * 4, 30s) }

pub data Report {
  at: Duration,
  total: Total,
  // All the counts that the panel has had.
  counted: Int,
  // Whether nothing has printed its total before.
  is_new: Bool = false,
  // Whether the counter has come back to a total that was printed before.
  is_chance_repeat: Bool = false,
}

// Totals that are printed at once. `live` is the position of the latest report by then.
pub data Output { at: Duration, totals: List<Total>, live: Size }

// All that the panel reported, and all that the console printed of it.
pub data Life {
  reports: List<Report>,
  outputs: List<Output> = [],
  // The last report before any silence or restart, and the first one after it.
  before_break: Report,
  after_break: Report,
}

pub fn Life.end(self) -> Duration { @reports[@reports.size - 1].at }

pub fn Life.counted_by(self, at: Duration) -> Int { @reports[@latest_by(at)].counted }

fn Life.latest_by(self, at: Duration) -> Size {
  @reports.partition_point(report => report.at <= at) - 1
}

// The panel reports for two halves and then stops. Old output comes in the first half, around the
// break and after the end.
pub fn Life.new(plan: Plan) -> Life {
  var rng = random.new(plan.seed)
  half = max(plan.speed.period * 12, 40s)
  reports = make_reports(edit rng, plan, half)
  resumed = reports.partition_point(report => report.at <= half)
  var life = Life { reports, before_break: reports[resumed - 1], after_break: reports[resumed] }
  for live, report in reports {
    life.outputs.push(Output { at: report.at, totals: [report.total], live })
  }

  var backward_at = List<Duration>()
  for around in [half / 2, life.after_break.at + 2s, life.end() + plan.stale_after() - 4s] {
    at = around + 1ms * rng.between(-8000, 8000)
    live = life.latest_by(at)
    totals = if rng.chance(0.5) {
      form = Form.all[rng.below(Form.all.size)]
      if form is :newest_first { backward_at.push(at) }
      history(form, reports[..=live].map(report => report.total))
    } else {
      lines = reports[rng.below(live + 1)..=live].first_items(if rng.chance(0.5) { 1 } else { 5 })
      if lines.any(line => life.may_pass_for_live(plan, line, at, backward_at)) { continue }
      lines.map(line => line.total)
    }

    // An earlier session's total may be, by chance, the one that's about to be reported.
    if reports[live + 1..].any(next => next.at - at < 500ms and next.total == totals[0])
        and totals[0] > reports[live].total {
      continue
    }

    // The latest total, printed alone, is a reading.
    if totals.any(total => total != reports[live].total) {
      life.outputs.push(Output { at, totals, live })
    }
  }

  life.outputs.sort_by(output => output.at)
  life.mark_repeats()
  life
}

fn Life.mark_repeats(edit self) {
  var printed = Set<Total>()
  for output in @outputs {
    edit report = @reports[output.live]
    if not printed.has(report.total) { report.is_new = true }
    printed.extend(output.totals)
  }

  for index in 1..@reports.size {
    before = @reports[index - 1]
    edit report = @reports[index]
    report.is_chance_repeat = if report.total == before.total {
      before.is_chance_repeat
    } else {
      not report.is_new
    }
  }
}

// Whether README.md's limits let this line pass for live, if it's printed again outside a history.
fn Life.may_pass_for_live(
  self,
  plan: Plan,
  line: Report,
  at: Duration,
  backward_at: [Duration],
) -> Bool {
  same_piece = if plan.speed is :fast { 6s } else { 1s }
  if backward_at.any(time => (line.at - time).abs() < same_piece) { return true }
  if not plan.restarts or at < @before_break.at { return false }

  reach = @after_break.total + @counted_by(@end()) - @after_break.counted
  line.total == @before_break.total
    or @reports.any(report => report.at <= @before_break.at and report.total <= reach)
}

// The console's timing is off by up to 5%.
fn make_reports(edit rng: Rng, plan: Plan, half: Duration) -> List<Report> {
  silence = match plan.silence {
    :no_silence => 0s
    :short => 100ms * rng.between(10, 99)
    :long => plan.stale_after() + 1s * rng.between(1, 20)
  }

  restart_at = half + silence * rng.below(100) / 100
  var reports = List<Report>(), at = 0s, counted = 0, by_half_time = 0, by_restart = 0
  while at < half * 2 + silence {
    if at <= half { by_half_time = counted }
    if not (half < at < half + silence) { reports.push(Report { at, total: 0, counted }) }

    next = at + plan.speed.period * rng.between(95, 105) / 100
    if at <= restart_at < next {
      counted += muons(edit rng, plan.glow.rate, restart_at - at)
      (at, by_restart) = (restart_at, counted)
    }

    counted += muons(edit rng, plan.glow.rate, next - at)
    at = next
  }

  reach = muons(edit rng, plan.glow.rate, max(plan.speed.period * 3, silence + 8s))
  start = match plan.position {
    :midway => 32_768 - by_half_time
    :near_top => rng.between(-reach, reach) - by_half_time
    :counted_from_0 => 0
  }

  for edit report in reports {
    base = if plan.restarts and report.at > restart_at { -by_restart } else { start }
    report.total = (base + report.counted).floor_mod(65_536)
  }

  reports
}
