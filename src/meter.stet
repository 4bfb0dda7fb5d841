// Measures one panel's counts: when they came, what its rate is, and what they add up to.
//
// The counts that a piece of output brings are pending until all of it has been read. Then they're
// measured as one rise, over the time since the last measurement.
import big { Nat }
import ./changes { Changes }
import ./intervals { Intervals }
import ./pattern { Total }
import ./slots { Amount, Rate, Slots }
import ./stretches { Rise, Span, Stretches }

// A total has to stand still for this many times as long as its last rise took, and at least this
// long.
const rises_of_patience = 3
const least_patience = 5s

// The counts from `measured_to` up to `to`. They aren't measured if the time when they began isn't
// known. A rate can do with rounded counts, but a record can't.
pub data Pending {
  to: Duration,
  counts: Amount = 0.0,
  exact_counts: Nat = Nat.zero(),
  is_measured: Bool,
}

// All that has gone into a panel's rate in this session.
pub data Measured { counts: Nat = Nat.zero(), time: Duration = 0s }

pub fn Measured.plus(self, counts: Nat, time: Duration) -> Measured {
  claim never panics
  claim result.counts.value() == @counts.value() + counts.value() and result.time == @time + time

  Measured { counts: @counts.add(counts), time: @time + time }
}

pub fn exactly(counts: Total) -> Nat {
  claim never panics
  claim result.value() == counts

  Nat.from_u64(u64(counts))
}

pub type Meter {
  pub readonly slots: Slots,
  pub readonly stretches: Stretches,
  pub readonly changes: Changes,
  pub readonly measured: Measured = Measured {},
  pub readonly measured_to: Duration,
  pub readonly pending: Pending?,
  // When the total last changed.
  pub readonly changed_at: Duration,
  // Whether the next rise can be measured. The first total may have been a saved one, from any time
  // before.
  pub readonly has_risen: Bool = false,
  // How long the total has to stand still to mean that there were no counts. Until then, it may
  // only be that the console hasn't read the panel again.
  pub readonly patience: Duration,
  stale_after: Duration,
}
  // No measurement can run backward in time.
  claim 0s <= @measured_to <= (@pending?.to else @measured_to)

// `at` is the time of the panel's first total.
pub fn Meter.new(at: Duration, window: Duration, stale_after: Duration) -> Meter {
  require at >= 0s

  Meter {
    slots: Slots.new(window),
    stretches: Stretches.new(window, stale_after),
    changes: Changes.new(window),
    measured_to: at,
    pending: Pending { to: at, is_measured: false },
    changed_at: at,
    patience: stale_after,
    stale_after,
  }
}

pub fn Meter.forget(edit self) {
  @slots.clear()
  @stretches.clear()
  @changes.clear()
  @measured = Measured {}
  @has_risen = false
  @patience = @stale_after
}

// The time up to which the counts are known, whether they're measured or pending.
pub fn Meter.counted_to(self) -> Duration { @pending?.to else @measured_to }

pub fn Meter.last_slot(self) -> Int { @slots.slot_at(@measured_to) }

// The average over the window that ends with the last measurement.
pub fn Meter.rate(self) -> Rate? {
  claim never panics
  claim identical(result, @slots.window(@slots.slot_at(@measured_to)).rate())

  @slots.window(@last_slot()).rate()
}

// Adds to the pending counts.
pub fn Meter.add(edit self, counts: Total, to: Duration) {
  proved require @measured_to <= to

  @pending = match @pending {
    some(had) => {
      prove 0.0 <= F64(counts) <= 1e19 and had.counts >= 0.0
      Pending {
        ..had,
        to,
        counts: had.counts + F64(counts),
        exact_counts: had.exact_counts.add(exactly(counts)),
      }
    }
    none => Pending {
      to,
      counts: F64(counts),
      exact_counts: exactly(counts),
      is_measured: @has_risen,
    }
  }
}

pub fn Meter.leave_out_pending(edit self) {
  if edit @pending is some(rise) { rise.is_measured = false }
}

// Leaves out the time up to `at`. If the total has been standing, it isn't known when the next rise
// began, so that's left out too.
pub fn Meter.start_again(edit self, at: Duration, has_stood: Bool) {
  proved require @measured_to <= at

  if has_stood { @has_risen = false }
  @measured_to = at
  @pending = Pending { to: at, is_measured: false }
}

// Takes a total that hasn't changed for a time of no counts, if it has stood for long enough.
// Returns whether it did.
pub fn Meter.measure_standstill(edit self, at: Duration) -> Bool {
  proved require @measured_to <= at

  if @pending is not none or at - @changed_at < @patience { return false }

  @measure(at, 0.0, Nat.zero())
  true
}

// Notes the pending rise in the stretches and the changes, so call it before that's measured.
// `begun` is the rise as it was before its piece was read, which moved the total by `moved`.
pub fn Meter.note_rise(edit self, begun: Rise, moved: Int, reports: Intervals, has_pace: Bool) {
  claim identical(self, Meter { ..old self, stretches: @stretches, changes: @changes })

  pending = @pending else return

  // One that's skipped still shows that the panel was counting, unless its total had been standing.
  is_skipped = pending.counts == 0.0 and moved > 0
  counts = if is_skipped and @has_risen { F64(moved) } else { pending.counts }
  rise = Rise { ..begun, time: Span { ..begun.time, to: pending.to }, counts }
  @stretches.add(rise, reports)

  // If counting started again from a standing total, it isn't known when this rise began.
  if @has_risen or not has_pace { @changes.add(rise) } else { @changes.skip() }
}

// Ends the pending rise, and returns whether it was measured. One within the panel's first output
// isn't its first rise, since that output may be a history.
pub fn Meter.end_rise(edit self, is_first_output: Bool) -> Bool {
  rise = @pending.take() else return false
  if rise.is_measured {
    @measure(rise.to, rise.counts, rise.exact_counts)
    @patience = min(max((rise.to - @changed_at) * rises_of_patience, least_patience), @stale_after)
  }

  if rise.counts > 0.0 and not is_first_output { @has_risen = true }
  @measured_to = rise.to
  @changed_at = rise.to
  rise.is_measured
}

fn Meter.measure(edit self, to: Duration, counts: Amount, exact_counts: Nat) {
  proved require @pending is none and @measured_to <= to

  @slots.add(@measured_to, to, counts)
  @measured = @measured.plus(exact_counts, to - @measured_to)
  @stretches.note_measurement(to)
  @measured_to = to
}
