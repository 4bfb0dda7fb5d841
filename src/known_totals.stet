// The totals that a panel is known to have had, by which an old one is told from a new one.
//
// The counter has those that were believed. Others looked live when they were printed, but were
// doubted or missed. They added no counts, and yet they mustn't pass for new if they come again.
import ./counter { Counter, Doubt, Rollover }
import ./pattern { Total }
import ./piece { Printed }
import ./recent_totals { RecentTotals }

pub type KnownTotals {
  pub counter: Counter,
  // The last total that looked live, even if it was doubted.
  pub latest_live: Total,
  unbelieved: RecentTotals = RecentTotals.new(),
}

pub fn KnownTotals.new(first: Total, rollovers: [Rollover]) -> KnownTotals {
  KnownTotals { counter: Counter.new(first, rollovers), latest_live: first }
}

// The last total that was believed.
pub fn KnownTotals.current(self) -> Total { @counter.total }

pub fn KnownTotals.doubt(self) -> Doubt? { @counter.doubt }

pub fn KnownTotals.remembers(self, total: Total) -> Bool {
  @counter.has_believed(total) or @unbelieved.has(total)
}

// Whether the panel has had this total and has moved on from it.
pub fn KnownTotals.is_earlier(self, total: Total) -> Bool {
  if total == @counter.total { return @counter.doubt?.is_kept_up() == true }
  total != @latest_live and @remembers(total)
}

// Call it for a total that looked live, and that the counter has doubted.
pub fn KnownTotals.remember_doubted(edit self, total: Total) {
  if total != @latest_live { @unbelieved.add(total) }
  @latest_live = total
}

// Call it for totals that may have been live, but were passed over among old ones.
pub fn KnownTotals.remember_missed(edit self, printed: [Printed]) {
  claim identical(self, KnownTotals { ..old self, unbelieved: @unbelieved })

  for one in printed.last_items(recent_totals.most_kept) {
    if not @remembers(one.total) { @unbelieved.add(one.total) }
  }
}

test "only the last 4,096 doubted totals are remembered" {
  var totals = KnownTotals.new(30_000, counter.usual_rollovers)
  for n in 1..=5000 { totals.remember_doubted(n) }
  expect totals.unbelieved.in_order.into_list() == List.filled_by(4096, n => Total(905 + n))
}
