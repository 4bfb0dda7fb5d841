// When one panel's rate changed suddenly.
//
// A rise's counts are spread evenly over its time. If the rate changed in that time, some of them
// land in the wrong slots. A change that all the panels share then seems to move their shares,
// since each one's reports put it at a different time.
import ./slots
import ./stretches { Rise, Span }

// In standard deviations. Noise seldom gets this far, and then it only puts off some learning.
const least_change = 4.0

// A rate that's still jumping after this many windows is just how the panel or its console behaves.
const longest_change = 3

// `is_surge` says whether some of its totals were held in doubt, and measured as one rise.
data Change { time: Span, is_surge: Bool }

pub type Changes { window: Duration, last: Rise? = none, found: List<Change> = [] }

pub fn Changes.new(window: Duration) -> Changes { Changes { window } }

pub fn Changes.clear(edit self) { self = Changes.new(@window) }

// Call it for a rise that has no true rate.
pub fn Changes.skip(edit self) { @last = none }

pub fn Changes.add(edit self, rise: Rise) {
  claim never panics

  before = replace(edit @last, rise) else return

  // The rise that ends a long pause has no true rate, so it says nothing against the next.
  ends_pause = before.time.to - before.changed_at > @window * 2 / 3
  if ends_pause or not differ(before, rise, @window) { return }

  // Those that leave no whole slot between them are one change.
  slot_time = @window / slots.slots_per_window
  is_surge = before.was_doubted or rise.was_doubted
  if edit @found.last() is some(change) and before.time.from - change.time.to < slot_time * 2 {
    change.time.to = rise.time.to
    change.is_surge = change.is_surge or is_surge
  } else {
    @found.retain(change => before.time.from - change.time.to < slot_time * slots.kept_slots)
    @found.push(Change { time: Span { from: before.time.from, to: rise.time.to }, is_surge })
  }
}

// Whether counts may have been misplaced in this time. If the panels' totals rise together, only a
// surge is misplaced differently for each.
pub fn Changes.may_have_misplaced(self, time: Span, rose_together: Bool) -> Bool {
  @found.any(change => {
    end = min(change.time.to, change.time.from + @window * longest_change)
    change.time.from < time.to and time.from < end and (change.is_surge or not rose_together)
  })
}

// Whether their rates differ by more than noise, and by enough to matter. A step in the middle of a
// rise misplaces a quarter of the difference, and a share is first learned from half a window.
fn differ(before: Rise, after: Rise, window: Duration) -> Bool {
  (first, second) = (before.time.length().float_seconds(), after.time.length().float_seconds())
  if before.counts == 0.0 or after.counts == 0.0 or min(first, second) <= 0.0 { return false }

  (one, other) = (before.counts / first, after.counts / second)
  misplaced = (one - other).abs() * max(first, second) / 4.0
  (one - other).abs() > least_change * ((one + other) / min(first, second)).sqrt()
    and misplaced > (max(one, other) * window.float_seconds() / 2.0).sqrt()
}
