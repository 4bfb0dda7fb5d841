// A panel's latest new totals, believed or not. They show a change of rate long before the window's
// average does, and a rollover has to be judged by the rate that the panel has now.
import ./counter { Rollover }
import ./piece { Printed }

// Enough for two strides, since one alone may only be a report that came late.
const kept_marks = 3

// How far the counter moved between two totals, going round if it fell.
data Stride { counts: Int, seconds: F64 }

pub type Trail { rollovers: List<Rollover>, marks: List<Printed> = [] }

pub fn Trail.new(rollovers: [Rollover]) -> Trail { Trail { rollovers: copy rollovers } }

pub fn Trail.add(edit self, mark: Printed) {
  claim never panics

  if @marks.size >= kept_marks { _ = @marks.remove(0) }
  @marks.push(mark)
}

pub fn Trail.last(self) -> Printed? { @marks.last() }

// The counts a second in the last two strides, if they agree with each other and not with
// `average`.
pub fn Trail.new_pace(self, average: F64) -> F64? {
  claim never panics

  [first, second, third] = @marks else return none
  pace_of(try @stride(first, second), try @stride(second, third), average)
}

// The counts from the `believed` total to the `next`, if that ends two strides at a new pace, and
// the stride that led up to them shows the change. Old output would begin with a jump.
pub fn Trail.counts_at_new_pace(self, believed: Printed, next: Printed, average: F64) -> F64? {
  claim never panics

  [first, second] = @marks.last_items(2) else return none
  change = try @stride(believed, first)
  (earlier, later) = (try @stride(first, second), try @stride(second, next))
  pace = try pace_of(earlier, later, average)

  // Given long enough, any jump would fit the faster pace.
  least = min(average, pace) * change.seconds
  most = max(average, pace) * min(change.seconds, earlier.seconds + later.seconds)
  if counter.lags(change.counts, least) or counter.outruns(change.counts, most) { return none }

  F64(change.counts) + F64(earlier.counts) + F64(later.counts)
}

fn Trail.stride(self, from: Printed, to: Printed) -> Stride? {
  if to.at <= from.at or to.total == from.total { return none }

  lap = if to.total > from.total { 0 } else { try @rollovers.first_where(top => top > from.total) }
  Stride { counts: lap - from.total + to.total, seconds: (to.at - from.at).float_seconds() }
}

// A change of half a rollover's margin counts, since it leaves too little of that for noise.
fn pace_of(earlier: Stride, later: Stride, average: F64) -> F64? {
  (counts, seconds) = (F64(earlier.counts) + F64(later.counts), earlier.seconds + later.seconds)
  agree = counter.is_on_pace(later.counts, F64(earlier.counts) * later.seconds / earlier.seconds)
  has_changed = (counts - average * seconds).abs() > counter.tolerance(average * seconds) / 2.0
  if agree and has_changed { counts / seconds } else { none }
}
