// Gathers a panel's totals into pieces of output, and decides when each has ended.
part of panel

// How much output with no gap in it may be held, in case it's a history.
const longest_piece = 1m
const most_held_totals = 1_000_000

// A fast console's parts each last for about a gap's time. So the next part begins within two of
// those from a total in the last, or within three if the total stood still for a part in between.
const from_last_part = piece_gap * 2
const from_last_part_but_one = piece_gap * 3

// Takes a total that was printed at this time. Totals have to be passed in the order of printing.
pub fn Panel.read(edit self, total: Total, at: Duration) {
  require @clock() <= at

  // Counts and times that were negative would panic, so no totals can give them.
  claim never panics
  claim @clock() == at

  @catch_up(at)
  @note_first_output(total, at)

  follows_on = @piece is not none
  follows_mixed = @end_part(Printed { total, at })
  is_reached = @has_reached(total, at)
  if edit @piece is some(held) {
    held.add(Printed { total, at }, is_reached)
    if held.is_mixed { @readings.take_back_held() }
  } else {
    @piece = Piece.new(Printed { total, at }, is_reached, follows_on, follows_mixed)
    if not follows_mixed and not @totals.is_earlier(total) { @readings.note_held(at) }
  }
}

// Reads the last totals, if no more can join them. Call it before looking at the panel.
pub fn Panel.catch_up(edit self, now: Duration) {
  claim never panics
  claim @clock() <= old @clock()
  claim if old @piece is some(held) and now - held.last().at >= 250ms { @is_idle() }

  last_at = @piece?.last().at else return
  if now - last_at < piece_gap { return }

  @end_piece()

  // The first output may have been read in parts, in case it was a fast console's and had no end.
  if @appeared_at.take() is some(at) and last_at - at < settling_time { @forget_measurements() }
}

fn Panel.note_first_output(edit self, total: Total, at: Duration) {
  began = @appeared_at else return
  varies = @first_history_end is not none or total != @totals.latest_live
  @first_history_end = if varies and at - began < settling_time { at } else { none }
}

// Output with no gap in it is read in parts. This reads the totals that are being held if the
// `next` should begin another part, and returns whether it did so and they varied.
fn Panel.end_part(edit self, next: Printed) -> Bool {
  held = @piece else return false
  held_for = next.at - held.first().at
  if held_for < piece_gap { return false }

  is_overdue = held_for >= @time_to_hold(held)
  follows_history = not is_overdue and next.total < held.last().total and @is_whole_history(held)
  if not is_overdue and not follows_history { return false }

  varies = held.varies()
  @end_piece()
  if is_overdue { @readings.are_bunched = true }
  @note_standing_total(next.total)
  varies
}

// A fast console's output has no gaps, so it has to be read in parts. The more that a piece looks
// like one of those, the sooner it's read.
fn Panel.time_to_hold(self, held: Piece) -> Duration {
  if held.printed.size >= most_held_totals { return piece_gap }

  (first, last) = (held.first(), held.last())
  if @readings.are_bunched and first.at - @readings.read_at < from_last_part { return piece_gap }

  // Its new totals may be in doubt after a change of rate, or have stood still for one part.
  is_fresh =
    @forecast.last_new_total() is some(last_new) and first.at - last_new.at < from_last_part_but_one
  if @readings.are_bunched and held.follows_on and is_fresh { return piece_gap }

  expected = @forecast.average_counts_in(last.at - first.at)
  if held.has_fallen or counter.outruns(last.total - first.total, expected) {
    return if @readings.are_bunched { settling_time } else { longest_piece }
  }

  is_in_line = first.total >= @totals.current() and not @totals.is_earlier(first.total)
  if @readings.are_bunched or is_in_line { piece_gap } else { settling_time }
}

// Whether old totals have come up to the present, and no further than the panel could have counted.
// Histories that follow each other with no gap are parted here, so the live totals get through.
fn Panel.is_whole_history(self, held: Piece) -> Bool {
  lead = held.lead() else return false
  expected =
    @forecast.average_counts_in(held.last().at - held.first().at + @readings.latest_interval)
  held.varies() and lead >= 0 and not counter.outruns(lead, expected)
}
