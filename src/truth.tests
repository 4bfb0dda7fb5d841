// Holds the gauges against a pretend panel's true counts and times.
import random
import ./detector { Detector }
import ./panel { Panel, Settings }
import ./pretend { Plan, Report, Life }
import ./rig { gauges_at }
import ./slots { Tally }

data Measurement { from: Duration, to: Duration, counts: F64 }

// Prints the life's output at a panel, and returns each addition to the slots that its rates come
// from.
fn measurements(edit panel: Panel, life: Life) -> List<Measurement> {
  var found = List<Measurement>(), so_far = Tally {}
  for output in life.outputs[1..] {
    for total in output.totals {
      measured_to = panel.meter.measured_to
      panel.read(total, output.at)
      if panel.meter.measured_to != measured_to { note_addition(panel, edit so_far, edit found) }
    }
  }

  panel.catch_up(life.end() + 1h)
  note_addition(panel, edit so_far, edit found)
  found
}

fn note_addition(panel: Panel, edit so_far: Tally, edit found: List<Measurement>) {
  var all = Tally {}
  for slot in 0..=panel.meter.last_slot() { all.add(panel.meter.slots.get(slot)) }
  if all == so_far { return }

  time = 1us * ((all.seconds - so_far.seconds) * 1e6).round().to_int_clamped(0, 1 << 40)
  counts = all.counts - so_far.counts
  found.push(Measurement {
    from: panel.meter.measured_to - time,
    to: panel.meter.measured_to,
    counts,
  })

  so_far = all
}

// A report that comes with old output may be timed up to 250 ms late.
fn reports_timed_at(life: Life, at: Duration) -> [Report] {
  from = life.reports.partition_point(report => report.at < at - 250ms)
  life.reports[from..life.reports.partition_point(report => report.at <= at)]
}

// The time of the last report by `now` that nothing can be mistaken for. It's not near old output,
// and a fast console's totals are judged together, so any that are close to it are new too.
fn last_plain_report(life: Life, now: Duration) -> Duration {
  old_at =
    life.outputs.filter(one => one.totals != [life.reports[one.live].total]).map(one => one.at)
  for index, report in reverse life.reports {
    if report.at > now or not report.is_new { continue }
    if old_at.any(at => (report.at - at).abs() < 500ms) { continue }

    close = life.reports[max(index - 3, 0)..].first_items(7)
      .filter(one => (one.at - report.at).abs() < 250ms)
    if close.all(one => not one.is_chance_repeat) { return report.at }
  }

  0s
}

test "every measurement has the true counts, and only a restart or a silence loses any" (
  plan: Plan,
) {
  expect_true_counts(plan)
}

test "a restart that only passes for a rollover once it has stood a while is no spike" {
  expect_true_counts(Plan {
    speed: :brisk,
    glow: :faint,
    position: :near_top,
    silence: :no_silence,
    restarts: true,
    seed: 98,
  })
}

fn expect_true_counts(plan: Plan) {
  life = Life.new(plan)
  var panel = Panel.new(life.reports[0].total, 0s, Settings { stale_after: plan.stale_after() })
  found = measurements(edit panel, life)
  expect "{panel.settled().counts}" == found.sum(one => one.counts).to_fixed(0)
  expect panel.settled().time.micros() == found.sum(one => (one.to - one.from).micros())

  resumed_at = life.after_break.at
  for one in found {
    if plan.restarts and one.from < resumed_at <= one.to {
      // The totals have hidden the restart, but it's still no spike.
      mean = plan.glow.rate * (one.to - one.from).float_seconds()
      expect one.counts <= 1.3 * mean + 10.0 * mean.sqrt() + 10.0
    } else {
      expect reports_timed_at(life, one.from).any(first => {
        reports_timed_at(life, one.to)
          .any(last => F64(last.counted - first.counted) == one.counts.round())
      })
    }
  }

  // What's left out is the first rise, a rollover straight after it, the break, and the reading
  // that passes the old total.
  period = plan.speed.period
  at_first = life.counted_by(300ms)
  var changes = life.reports.filter(report => report.counted > at_first)
  changes.dedup_by(report => report.counted)
  first_rise = match changes {
    [first, second, ..] if second.total < first.total => second.at
    [first, ..] => first.at
    [] => life.end()
  }

  started_by = first_rise + max(period * 5, 6s)
  expect found[0].from <= started_by
  for index in 1..found.size {
    (from, to) = (found[index - 1].to, found[index].from)
    expect from <= to
    if from == to or from < first_rise <= to <= started_by { continue }

    is_long_silence = plan.silence is :long and from < resumed_at <= to
    expect is_long_silence or plan.restarts or panel.restarted_at is not none

    // A dim panel may take longer, while it goes over the totals that it had before a restart.
    since = max(from, resumed_at)
    expect to - since <= max(period * 5, 20s) or life.counted_by(to) - life.counted_by(since) <= 15
  }

  // On a fast console, a total that's remembered by chance puts the next five seconds in doubt.
  in_doubt = if plan.speed is :fast { 6s } else { 0s }
  expect panel.meter.measured_to >= last_plain_report(life, life.end()) - in_doubt

  // A rollover is only taken for a restart before there's a rate to go by.
  if not plan.restarts and life.before_break.counted > 2 {
    expect (panel.restarted_at else 0s) <= found[0].from
  }
}

test "a noisy panel has its true age when it stops, and isn't flagged before then" (plan: Plan) {
  life = Life.new(plan)
  (period, limit) = (plan.speed.period, plan.stale_after())

  // At five standard deviations, a long search would find a flag that's just noise.
  var detector = Detector.new(Settings { stale_after: limit }, 6.0)
  var rng = random.stream(plan.seed, 1), peers = [0; 2], next = 0
  for second in 0..(life.end() + limit + 10s).seconds() by 2 {
    now = 1s * second
    for number, edit total in peers {
      total += pretend.muons(edit rng, 50.0, 2s)
      detector.roll.read("{number}", total, now)
    }

    while life.outputs.get(next) is some(output) and output.at <= now {
      for total in output.totals { detector.roll.read("C", total, output.at) }
      next += 1
    }

    age = now - life.reports[life.outputs[next - 1].live].at
    match gauges_at(edit detector, now)[2].state {
      :stale(shown) => {
        expect shown >= age - 250ms
        is_returning =
          plan.silence is :long and 0s <= now - life.after_break.at <= max(period * 5, 20s)
        if not is_returning { expect shown <= now - last_plain_report(life, now - 500ms) }
      }
      :live(_, :compared(verdict)) if verdict.is_flagged => expect may_hide_restart(plan, life)
      :live(_, _) | :measuring => expect age < limit + 250ms
    }
  }
}

// Whether the counter restarts so near the top or the bottom that it may seem to have counted on.
fn may_hide_restart(plan: Plan, life: Life) -> Bool {
  time = life.after_break.at - life.before_break.at + max(plan.speed.period * 2, 6s)
  margin = min(life.before_break.total, 65_536 - life.before_break.total)
  plan.restarts and F64(margin) <= 1.5 * plan.glow.rate * time.float_seconds() + 50.0
}
