// Turns the totals that are printed for one panel into counts.
//
// A total that's out of line may be a restart, or it may be old output that's being printed again,
// and the number alone doesn't say which. So it's doubted. Old output is soon followed by the
// current total, which ends the doubt, but a restarted counter carries on from where it is.
import ./pattern { Total }
import ./piece { piece_gap }
import ./recent_totals { RecentTotals }

// The number at which a counter goes back to 0, such as 65,536.
pub type Rollover = Int where it >= 2

pub const usual_rollovers: List<Rollover> = [1 << 16, 1 << 24, 1 << 32]

// How long a panel has to keep to doubted totals before they're believed.
pub const settling_time = 5s

// What a printed total turned out to mean.
pub type Step =
  | repeated            // It's the same as the current total.
  | counted(Total)      // The counter has gone up by this much.
  | rolled_over(Total)  // The same, by way of 0.
  | doubted             // It's ignored, at least for now.
  | restarted           // Counting starts again from here.
  | skipped             // It's believed, but its counts may be false, or taken already.

// A series of doubted totals, none of them lower than the one before.
pub data Doubt {
  since: Duration,
  first: Total,
  latest: Total,
  // When `latest` was first printed, and last printed.
  reached_at: Duration,
  latest_at: Duration,
  // Whether one of them was below the current total, and wasn't a remembered one.
  has_new_low: Bool = false,
}

fn Doubt.new(total: Total, now: Duration) -> Doubt {
  Doubt { since: now, first: total, latest: total, reached_at: now, latest_at: now }
}

// Whether it has been kept up by more than one piece of output, as a restart's is.
pub fn Doubt.is_kept_up(self) -> Bool { @latest_at - @since >= piece_gap }

pub type Counter {
  pub readonly total: Total,
  rollovers: List<Rollover>,
  // It goes back past any restart.
  believed: RecentTotals,
  pub readonly doubt: Doubt? = none,
  // The last total before each restart, until the counter passes it again. If a restart was really
  // old output, the counter will pick up again from one of these, whose counts have been taken.
  old_peaks: List<Total> = [],
  // Whether the current total was a leap. One that then stands still may not be counts at all, but
  // another after it is a surge.
  has_leapt: Bool = false,
}

pub fn Counter.new(total: Total, rollovers: [Rollover]) -> Counter {
  var believed = RecentTotals.new()
  believed.add(total)
  Counter { total, rollovers: copy rollovers, believed }
}

// `expected` is how many counts the panel's recent rate would give since its total last changed.
pub fn Counter.read(edit self, total: Total, now: Duration, expected: F64?) -> Step {
  // The current total adds nothing. Nor does one that's remembered, until the panel has printed
  // only doubted totals for five seconds.
  claim (result is :repeated) == (total == old @total)
  claim if (old @believed).has(total) and not has_doubted_for(old @doubt, now, 5s) {
    result is :repeated | :doubted
  }

  // A doubt begins with a doubted total, and any other ends it.
  claim (@doubt is not none) == (result is :doubted)
  claim if @doubt is some(doubt) {
    doubt.since == now or (old @doubt is some(before) and doubt.since == before.since)
  }

  // A doubted total changes nothing else, and any new one that's believed is remembered.
  claim if result is :doubted {
    @total == old @total and identical(@believed, old @believed)
  } else {
    @total == total
  }

  claim result is :repeated | :doubted or @believed.has(total)

  // The counts are exactly how far the counter has moved. A lower total adds some only by rollover.
  claim if result is :counted(counts) { counts > 0 and counts == total - old @total }
  claim if result is :rolled_over(counts) {
    total < old @total and any rollover in @rollovers { counts == rollover - old @total + total }
  }

  // A drop is a rollover only if the counts fit the panel's rate, so it's never a spike.
  claim if result is :rolled_over(counts) {
    any rollover in @rollovers {
      counts == rollover - old @total + total and explains(rollover, old @total, total, expected)
    }
  }

  claim if result is :rolled_over(counts) { not is_spike(counts, expected) }

  // A new total that a rollover explains is counted at once.
  spec is_new_drop = total < old @total and not (old @believed).has(total)
  spec is_explained = any rollover in (old @rollovers) {
    explains(rollover, old @total, total, expected)
  }

  claim if is_new_drop and is_explained and old @doubt is none { result is :rolled_over(_) }

  // One that none explains is a restart exactly when it carries on five seconds of doubted totals.
  claim if is_new_drop and not is_explained {
    if old @doubt is some(doubt) and total >= doubt.latest and now - doubt.since >= 5s {
      result is :restarted
    } else {
      result is :doubted
    }
  }

  // An ordinary rise is counted at once.
  claim if total > old @total
      and old @doubt is none
      and not (old @believed).has(total)
      and (old self).passes_no_old_peak(total) {
    not is_ordinary(total - old @total, expected) or result is :counted(_)
  }

  step = @judge(total, now, expected)
  if step is not :repeated and step is not :doubted {
    @has_leapt = total > @total and is_leap(total - @total, expected)
  }

  match step {
    :repeated => @doubt = none
    :doubted => {
      var doubt = match @doubt {
        some(before) if total == before.latest => Doubt { ..before, latest_at: now }
        some(before) if total > before.latest => Doubt {
          ..before,
          latest: total,
          reached_at: now,
          latest_at: now,
        }
        else => Doubt.new(total, now)
      }

      if total < @total and not @believed.has(total) { doubt.has_new_low = true }
      @doubt = doubt
    }
    :restarted if total < @total => {
      @old_peaks.push(@total)
      @believe(total)
    }
    :counted(_) | :rolled_over(_) | :restarted | :skipped => {
      // A counter that's going over old ground would have every total doubted.
      if @believed.has(total) { @believed.clear() }
      @believe(total)
    }
  }

  step
}

pub fn Counter.has_believed(self, total: Total) -> Bool { @believed.has(total) }

// Doubts a total whatever it is, and counts the five seconds from now.
pub fn Counter.set_aside(edit self, total: Total, now: Duration) {
  claim @total == old @total and identical(@believed, old @believed)
  claim @doubt is some(doubt) and doubt.since == now

  @doubt = Doubt.new(total, now)
}

// Counts any doubt's five seconds from this total, which is about to be read.
pub fn Counter.put_off(edit self, total: Total, now: Duration) {
  claim @total == old @total and identical(@believed, old @believed)
  claim if @doubt is some(doubt) { doubt.since == now }

  @doubt = @doubt.map(doubt => Doubt { ..doubt, since: now, first: total })
}

// Has the next total judged as if none had been doubted.
pub fn Counter.end_doubt(edit self) { @doubt = none }

pub spec fn Counter.passes_no_old_peak(self, total: Total) -> Bool {
  every peak in @old_peaks { peak > total }
}

spec fn has_doubted_for(doubt: Doubt?, now: Duration, time: Duration) -> Bool {
  doubt is some(found) and now - found.since >= time
}

// Whether going by way of this rollover gives the expected counts, to within five standard
// deviations, ten counts and a quarter. With no rate to go by, it has to be a short way round.
pub spec fn explains(rollover: Int, from: Int, to: Int, expected: F64?) -> Bool {
  counts = rollover - from + to
  0 <= to < from < rollover <= Int.max_value() and match expected {
    some(mean) => (F64(counts) - mean).abs() <= 5.0 * mean.sqrt() + 10.0 + mean / 4.0
    none => counts * 16 <= rollover
  }
}

// The limit on the mean is only there for the proof, which has to allow for rounding.
pub spec fn is_spike(counts: Total, expected: F64?) -> Bool {
  expected is some(mean) and 0.0 <= mean <= 1e12 and F64(counts) > 2.0 * mean + 20.0
}

pub spec fn is_ordinary(counts: Total, expected: F64?) -> Bool {
  not (expected is some(mean) and F64(counts) > 10.0 * mean + 100.0)
}

// Whatever state the counter is in, a line that's printed twice isn't counted twice.
pub fn adds_counts_twice(
  counter: Counter,
  total: Total,
  times: (Duration, Duration),
  expected: (F64?, F64?),
) -> Bool {
  claim not result

  var state = counter
  first = state.read(total, times.0, expected.0)
  second = state.read(total, times.1, expected.1)
  first is :counted(_) | :rolled_over(_) and second is :counted(_) | :rolled_over(_)
}

fn Counter.judge(self, total: Total, now: Duration, expected: F64?) -> Step {
  if total == @total { return :repeated }

  is_new = not @believed.has(total)
  var is_settled = false, is_rising = false
  if @doubt is some(doubt) {
    // A long history can take a while to print, but it climbs faster than the panel counts.
    is_settled = total >= doubt.latest
      and now - doubt.since >= settling_time
      and (is_new or not outruns(total - doubt.first, expected))
    is_rising = is_settled and total > doubt.first

    // Old output may pass just above the current total, where it would look like progress.
    if not is_settled and now - doubt.latest_at < piece_gap { return :doubted }
  }

  if total > @total {
    counts = total - @total

    // A counter that restarts from a small total, as after a rollover, soon passes it.
    if is_new and @doubt?.has_new_low == true and lags(counts, expected) { return :restarted }

    is_believed = if is_new {
      is_rising or (is_settled and @has_leapt) or not is_leap(counts, expected)
    } else {
      is_rising and is_on_pace(counts, expected)
    }

    if is_believed {
      return if @old_peaks.any(peak => @total < peak <= total) {
        :skipped
      } else {
        :counted(counts)
      }
    }

    if is_new and is_settled { return :skipped }
  } else if (is_new or is_rising) and @counts_by_rollover(total, expected) is some(counts) {
    return :rolled_over(counts)
  }

  if is_settled { :restarted } else { :doubted }
}

// A lower total is a rollover if that gives about as many counts as the panel should have had.
// Before there's a rate to go by, it has to be close to the rollover.
pub fn Counter.counts_by_rollover(self, total: Total, expected: F64?) -> Total? {
  require total < @total

  claim (result is not none)
    == any rollover in @rollovers { explains(rollover, @total, total, expected) }
  claim if result is some(counts) {
    any rollover in @rollovers {
      counts == rollover - @total + total and explains(rollover, @total, total, expected)
    }
  }

  claim if result is some(counts) { not is_spike(counts, expected) }

  for rollover in @rollovers {
    if rollover <= @total { continue }
    counts = rollover - @total + total
    is_likely = if expected is none {
      counts <= rollover / 16
    } else {
      is_on_pace(counts, expected)
    }

    if is_likely { return counts }
  }

  none
}

// Allows for counting noise, and for a console whose timing is off by a quarter.
pub fn tolerance(mean: F64) -> F64 { 5.0 * mean.sqrt() + 10.0 + mean / 4.0 }

pub fn is_on_pace(counts: Int, expected: F64?) -> Bool {
  claim if result and counts >= 0 { not is_spike(counts, expected) }

  mean = expected else return false
  prove if 0.0 <= mean <= 1e12 { mean.sqrt() <= 0.14 * mean + 1.9 }
  (F64(counts) - mean).abs() <= tolerance(mean)
}

pub fn outruns(counts: Int, expected: F64?) -> Bool {
  expected is some(mean) and F64(counts) > mean + tolerance(mean)
}

pub fn lags(counts: Int, expected: F64?) -> Bool {
  expected is some(mean) and F64(counts) < mean - tolerance(mean)
}

// Whether a rise is so large that it may be a garbled line, or output from before this session.
fn is_leap(counts: Total, expected: F64?) -> Bool {
  expected is some(mean) and F64(counts) > 10.0 * mean + 100.0
}

fn Counter.believe(edit self, total: Total) {
  @total = total
  @doubt = none
  @old_peaks.retain(peak => peak > total)
  @believed.add(total)
}
