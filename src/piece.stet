// The totals that one piece of output gives for one panel.
//
// A history includes the latest total and may include ones that look new, so none of a piece's
// totals can be judged until the rest have come.
import ./pattern { Total }

// A gap this long ends a piece. Totals that arrive closer together were printed at once, or held up
// together.
pub const piece_gap = 250ms

pub data Printed { total: Total, at: Duration }

pub type Piece {
  pub readonly printed: List<Printed>,
  // Whether it carries on from earlier output, with no gap.
  pub readonly follows_on: Bool,
  // Whether its totals aren't all the same, or it carries on from output whose totals weren't.
  pub readonly is_mixed: Bool,
  pub readonly has_fallen: Bool = false,
  // Where it last gave a total that the panel had got to.
  pub readonly caught_up_at: Size?,
} where printed.size > 0
  claim is_in_order(@printed)
  claim @is_mixed or every one in @printed { one.total == @printed[0].total }
  claim if @caught_up_at is some(position) { position < @printed.size }

pub spec fn is_in_order(printed: [Printed]) -> Bool {
  every later in 0..printed.size {
    every earlier in 0..later { printed[earlier].at <= printed[later].at }
  }
}

// `is_reached` says whether the total is one that the panel had got to.
pub fn Piece.new(
  first: Printed,
  is_reached: Bool,
  follows_on: Bool = false,
  follows_mixed: Bool = false,
) -> Piece {
  Piece {
    printed: [first],
    follows_on,
    is_mixed: follows_mixed,
    caught_up_at: if is_reached { 0 } else { none },
  }
}

pub fn Piece.first(self) -> Printed { @printed[0] }
pub fn Piece.last(self) -> Printed { @printed[@printed.size - 1] }
pub fn Piece.varies(self) -> Bool { @has_fallen or @last().total != @first().total }

pub fn Piece.add(edit self, next: Printed, is_reached: Bool) {
  proved require @last().at <= next.at

  claim @printed == old @printed + [next]
  claim @is_mixed == (old @is_mixed or next.total != @first().total)
  claim if is_reached {
    @caught_up_at == @printed.size - 1
  } else {
    @caught_up_at == old @caught_up_at
  }

  if next.total != @last().total { @is_mixed = true }
  if next.total < @last().total { @has_fallen = true }
  if is_reached { @caught_up_at = @printed.size }
  @printed.push(next)
}

// How far it has gone since it last gave a total that the panel had got to.
pub fn Piece.lead(self) -> Int? { @last().total - @printed[try @caught_up_at].total }

// The totals that may take the panel further than `current`, which are none if this is a history.
pub fn Piece.news(self, current: Total, is_known: fn(Total) -> Bool) -> List<Printed> {
  // The news was printed in this piece, and is timed within it.
  claim every one in result {
    any source in @printed { one.total == source.total }
  }

  claim every one in result { @first().at <= one.at <= @last().at }
  claim is_in_order(result)

  // A history has none, whether it comes up to the present or runs back from it.
  claim if @is_mixed and @caught_up_at == @printed.size - 1 and is_known(@last().total) {
    if @first().total <= current or is_known(@first().total) { result.is_empty() }
  }

  claim if @is_mixed and @caught_up_at is not none and runs_backward(@printed) {
    if every one in @printed { is_known(one.total) } { result.is_empty() }
  }

  // A total that's alone gets through, and so does the last of any that go on from the present.
  claim if not @is_mixed { result == @printed }
  claim if @caught_up_at is some(position) and @printed.get(position + 1) is some(next) {
    is_known(next.total) or result.last()?.total == @last().total
  }

  if not @is_mixed { return @printed }

  // What comes before the total that the panel had got to is old, whether or not it's known. So is
  // what comes after it, in a history that runs backward.
  if @caught_up_at is some(position) {
    rest = @printed[position + 1..]
    if rest.first() is some(next) and (climbs(rest) or not is_known(next.total)) {
      // The current total is passed on too, to end any doubt that old totals have left.
      from = if @printed[position].total == current { position } else { position + 1 }
      live_at = @newest_at()
      return @printed[from..].map(one => Printed { ..one, at: min(one.at, live_at) })
    }
  }

  // A live report may come just before old totals, or just after them.
  if begins_live(@printed, current, is_known) { return [@first()] }
  if begins_live(@printed.reversed(), current, is_known) { return [@last()] }
  if @caught_up_at is none { @printed } else { [] }
}

pub spec fn runs_backward(printed: [Printed]) -> Bool {
  every later in 0..printed.size {
    every earlier in 0..later { printed[earlier].total >= printed[later].total }
  }
}

// Whether the first total is a new rise that only known totals follow, up to any current one. If
// they climb above it on the way there, it's just a forgotten total from before a restart.
fn begins_live(printed: [Printed], current: Total, is_known: fn(Total) -> Bool) -> Bool {
  first = printed[0].total
  if first <= current or is_known(first) { return false }

  var has_climbed = false
  for one in printed {
    if one.total == current { return not has_climbed }
    if one.total != first and not is_known(one.total) { return false }
    if one.total > first { has_climbed = true }
  }

  true
}

// When the last total was live, since a history may repeat a report that came just before it.
fn Piece.newest_at(self) -> Duration {
  claim @first().at <= result <= @last().at

  for index in 0..@printed.size - 1 {
    one = @printed[index]
    history_follows = index == 0 or @printed[index + 1].total < one.total
    if one.total == @last().total and history_follows { return one.at }
  }

  @last().at
}

pub fn never_falls(printed: [Printed]) -> Bool { printed.map(one => one.total).is_sorted() }

fn climbs(printed: [Printed]) -> Bool {
  claim if result {
    printed.size > 0 and printed[0].total < printed[printed.size - 1].total
  }

  never_falls(printed) and printed.first()?.total != printed.last()?.total
}
