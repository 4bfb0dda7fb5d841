// Tells a panel's old totals from its live ones, by which are known, when they come and how far
// they rise.
part of panel

// A fast console's totals are read a part at a time, so its reports are never due sooner than this.
const least_interval = 1s

// A silence is a wait of more than this many usual intervals.
const intervals_in_silence = 3

// What a piece's news is taken for.
type Look =
  | live     // It's a new total, or the current one, and came alone.
  | in_step  // It's an old total or came among others, but follows on from the doubted ones.
  | suspect  // It's the same, and doesn't follow on. So it's likely to be old output.

// Whether totals follow on from the doubted ones, as a live counter's would. If they're `late`,
// they have risen at the panel's pace, but only once, and after this long a wait.
type Fit = in_step | late(Duration) | out_of_step

fn Panel.look(self, first: Total, is_mixed: Bool, fit: Fit) -> Look {
  if not is_mixed and not @totals.is_earlier(first) { return :live }
  if fit is :in_step { :in_step } else { :suspect }
}

fn Panel.fit(self, news: [Printed], is_mixed: Bool) -> Fit {
  proved require news.size > 0

  claim never panics

  doubt = @totals.doubt() else return :out_of_step
  (first, last) = (news[0], news[news.size - 1])
  if @forecast.counts_through_doubt(last, @meter, @totals) is not none { return :in_step }

  is_further = last.total > doubt.latest
  if first.total < doubt.latest or not piece.never_falls(news) or (is_mixed and not is_further) {
    return :out_of_step
  }

  counts = last.total - doubt.first
  expected = @forecast.average_counts_in(last.at - doubt.since)
  if @fresh_doubt(first.at) is none {
    if not is_further or not counter.is_on_pace(counts, expected) { return :out_of_step }
    return if doubt.is_kept_up() { :in_step } else { :late(first.at - doubt.latest_at) }
  }

  // A restarted counter that has given new totals only meets an old one by chance, at its own pace.
  if doubt.has_new_low and counts > 0 and @totals.is_earlier(last.total) {
    if counter.lags(counts, expected) { return :out_of_step }
  }

  // An old total that stands still is only being printed again, unless one report could bring it.
  if counts == 0 and @totals.is_earlier(last.total) {
    if @is_out_of_reach(last.total, min(@readings.latest_interval, @readings.stale_after)) {
      return :out_of_step
    }
  }

  // A console that always bunches its totals has no other way to show a restart at a higher rate.
  may_be_faster = @readings.are_bunched and not @totals.remembers(last.total)
  if may_be_faster or not counter.outruns(counts, expected) { :in_step } else { :out_of_step }
}

// The counter's doubt, unless a report has been missed since its last total. One that's over half
// an interval late is nearer to the time of the next, and counts as missed.
fn Panel.fresh_doubt(self, at: Duration) -> Doubt? {
  doubt = try @totals.doubt()
  interval = max(@readings.latest_interval, least_interval)
  if at - doubt.latest_at <= interval + interval / 2 { doubt } else { none }
}

// Whether the panel had got to this total. During a doubt, there's more than one that it may be.
fn Panel.has_reached(self, total: Total, at: Duration) -> Bool {
  if total == @totals.current() or total == @totals.latest_live { return true }
  @totals.doubt()?.latest == total and (@fresh_doubt(at) is not none or @totals.remembers(total))
}

// A new total that came among others is doubted, since it may have been old. But if a fast
// console's next part begins with it, it's where the counter is standing. Before there's a rate, it
// may only be a saved total.
fn Panel.note_standing_total(edit self, total: Total) {
  is_new = @totals.doubt()?.latest == total and @forecast.last_new_total()?.total == total
  if is_new and @forecast.has_pace() { @totals.latest_live = total }
}

fn Panel.could_be_live(self, one: Printed) -> Bool {
  @forecast.has_pace() and not @is_out_of_reach(one.total, one.at - @meter.measured_to)
}

// Whether the panel can't count that far in this time, from its current total or else from 0.
fn Panel.is_out_of_reach(self, total: Total, time: Duration) -> Bool {
  counts = if total > @totals.current() { total - @totals.current() } else { total }
  counter.outruns(counts, @forecast.average_counts_in(time))
}

fn Panel.has_rolled_over(self, to: Printed) -> Bool {
  if to.total >= @totals.current() or @totals.doubt() is not none or @totals.remembers(to.total) {
    return false
  }

  expected = @forecast.likeliest_counts_due(to, @meter, @totals)
  @totals.counter.counts_by_rollover(to.total, expected) is not none
}

// Whether a silence that ended at this time may have held a restart, from which the counter has
// passed its old total. Totals that were held up together are judged by the last.
fn Panel.may_hide_restart(self, resumed_at: Duration, last: Printed) -> Bool {
  claim if resumed_at == last.at { result == is_short_after_silence(self, last) }

  usual = @readings.recent_intervals.usual() else return false
  reach = @forecast.average_counts_in(last.at - @readings.believed_at)
  resumed_at - @readings.believed_at > usual * intervals_in_silence
    and last.total > @totals.current()
    and counter.lags(last.total - @totals.current(), @forecast.average_counts_due(last.at, @meter))
    and not counter.outruns(last.total, reach)
}
