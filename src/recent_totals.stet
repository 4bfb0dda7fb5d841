// The last few thousand totals of some kind, for telling whether one has been printed before.
import ./pattern { Total }

pub const most_kept = 4096

pub type RecentTotals { pub readonly in_order: Deque<Total> = Deque() }

pub fn RecentTotals.new() -> RecentTotals { RecentTotals {} }

pub fn RecentTotals.has(self, total: Total) -> Bool { @in_order.has(total) }

pub fn RecentTotals.add(edit self, total: Total) {
  @in_order.push_back(total)
  if @in_order.size > most_kept { @in_order.pop_front() }
}

pub fn RecentTotals.clear(edit self) { @in_order.clear() }
