// One detector panel: when its counts came, what its rate is, and whether it's still reporting.
import ./counter { Doubt, Rollover, settling_time }
import ./slots { Slots }
import ./forecast { Forecast }
import ./known_totals { KnownTotals }
import ./meter { Measured, Meter, exactly }
import ./pattern { Total }
import ./piece { Piece, Printed, piece_gap }
import ./readings { Readings }
import ./stretches { Rise, Span }

part panel_rules

pub type Period = Duration where it >= 1s, "must be at least 1s"

pub data Settings {
  window: Period = 60s,
  stale_after: Period = 30s,
  rollovers: List<Rollover> = counter.usual_rollovers,
}

// How much output with no gap in it may be held, in case it's a history.
const longest_piece = 1m
const most_held_totals = 1_000_000

// A fast console's parts each last for about a gap's time. So the next part begins within two of
// those from a total in the last, or within three if the total stood still for a part in between.
const from_last_part = piece_gap * 2
const from_last_part_but_one = piece_gap * 3

// A fast console's totals are read a part at a time, so its reports are never due sooner than this.
const least_interval = 1s

// A silence is a wait of more than this many usual intervals.
const intervals_in_silence = 3

// What a piece's news is taken for.
type Look =
  | live     // It's a new total, or the current one, and came alone.
  | in_step  // It's an old total or came among others, but follows on from the doubted ones.
  | suspect  // It's the same, and doesn't follow on. So it's likely to be old output.

// Whether totals follow on from the doubted ones, as a live counter's would. If they're `late`,
// they have risen at the panel's pace, but only once, and after this long a gap.
type Fit = in_step | late(Duration) | out_of_step

pub type Panel {
  pub readonly meter: Meter,
  pub readonly readings: Readings,
  pub readonly restarted_at: Duration? = none,
  // For each restart, when the last total before it was believed. Unlike `restarted_at`, that stays
  // the same if the total that settled it is taken back and read again.
  pub readonly restarts: List<Duration> = [],
  totals: KnownTotals,
  piece: Piece?,
  // When the panel first appeared, until there's a gap in that output.
  appeared_at: Duration?,
  // When the first output ended, if it gave different totals within five seconds, as a history
  // does.
  first_history_end: Duration? = none,
  forecast: Forecast,
}
  // No measurement can run backward in time.
  claim if @piece is some(held) { @meter.counted_to() <= held.first().at }
  claim @readings.heard_at <= (@piece?.first().at else @readings.heard_at)

pub fn Panel.new(total: Total, at: Duration, settings: Settings) -> Panel {
  require at >= 0s

  Panel {
    meter: Meter.new(at, settings.window, settings.stale_after),
    readings: Readings.new(at, settings.stale_after),
    totals: KnownTotals.new(total, settings.rollovers),
    piece: Piece.new(Printed { total, at }, true),
    appeared_at: at,
    forecast: Forecast.new(settings.rollovers),
  }
}

// What has been measured for good.
pub fn Panel.settled(self) -> Measured {
  if @is_appearing() { Measured {} } else { @meter.measured }
}

// Whether `catch_up` may yet forget what came of the first output.
fn Panel.is_appearing(self) -> Bool { @appeared_at is some(at) and @clock() - at < settling_time }

// Whether it has surely reported since a time when its gauge was stale.
pub fn Panel.has_come_back(self, stale_at: Duration) -> Bool {
  may_be_history = @is_appearing() or (@first_history_end is some(end) and @readings.read_at <= end)
  stale_at - @readings.read_at < @readings.stale_after and not may_be_history
}

// Makes it a new panel from its last reading on. It still knows the old one's totals, which the
// console may print again.
pub fn Panel.start_afresh(edit self) {
  @forget_measurements()
  @restarted_at = none
  @restarts.clear()
  @readings.forget_intervals()
}

// Whether all that it has had may be an earlier session's history.
pub fn Panel.has_only_history(self) -> Bool {
  @first_history_end is some(end) and @readings.heard_at <= end and @meter.rate() is none
}

// The time of the latest total that's being held or has been a reading.
fn Panel.clock(self) -> Duration {
  @piece?.last().at else max(@readings.heard_at, @meter.counted_to())
}

// Takes a total that was printed at this time. Totals have to be passed in the order of printing.
pub fn Panel.read(edit self, total: Total, at: Duration) {
  require @clock() <= at

  // Counts and times that were negative would panic, so no totals can give them.
  claim never panics
  claim @clock() == at

  @catch_up(at)
  @note_first_output(total, at)

  follows_on = @piece is not none
  follows_mixed = @end_part(Printed { total, at })
  is_reached = @has_reached(total, at)
  if edit @piece is some(held) {
    held.add(Printed { total, at }, is_reached)
    if held.is_mixed { @readings.take_back_held() }
  } else {
    @piece = Piece.new(Printed { total, at }, is_reached, follows_on, follows_mixed)
    if not follows_mixed and not @totals.is_earlier(total) { @readings.note_held(at) }
  }
}

fn Panel.note_first_output(edit self, total: Total, at: Duration) {
  began = @appeared_at else return
  varies = @first_history_end is not none or total != @totals.latest_live
  @first_history_end = if varies and at - began < settling_time { at } else { none }
}

// Output with no gap in it is read in parts. This reads the totals that are being held if the
// `next` should begin another part, and returns whether it did so and they varied.
fn Panel.end_part(edit self, next: Printed) -> Bool {
  held = @piece else return false
  held_for = next.at - held.first().at
  if held_for < piece_gap { return false }

  is_overdue = held_for >= @time_to_hold(held)
  follows_history = not is_overdue and next.total < held.last().total and @is_whole_history(held)
  if not is_overdue and not follows_history { return false }

  varies = held.varies()
  @end_piece()
  if is_overdue { @readings.are_bunched = true }
  @note_standing_total(next.total)
  varies
}

// Reads the last totals, if no more can join them. Call it before looking at the panel.
pub fn Panel.catch_up(edit self, now: Duration) {
  claim never panics
  claim @clock() <= old @clock()
  claim if old @piece is some(held) and now - held.last().at >= 250ms { @is_idle() }

  last_at = @piece?.last().at else return
  if now - last_at < piece_gap { return }

  @end_piece()

  // The first output may have been read in parts, in case it was a fast console's and had no end.
  if @appeared_at.take() is some(at) and last_at - at < settling_time { @forget_measurements() }
}

fn Panel.forget_measurements(edit self) {
  @meter.forget()
  @forecast.forget_paces()
}

// A fast console's output has no gaps, so it has to be read in parts. The more that a piece looks
// like one of those, the sooner it's read.
fn Panel.time_to_hold(self, held: Piece) -> Duration {
  if held.printed.size >= most_held_totals { return piece_gap }

  (first, last) = (held.first(), held.last())
  if @readings.are_bunched and first.at - @readings.read_at < from_last_part { return piece_gap }

  // Its new totals may be in doubt after a change of rate, or have stood still for one part.
  is_fresh =
    @forecast.last_new_total() is some(last_new) and first.at - last_new.at < from_last_part_but_one
  if @readings.are_bunched and held.follows_on and is_fresh { return piece_gap }

  expected = @forecast.average_counts_in(last.at - first.at)
  if held.has_fallen or counter.outruns(last.total - first.total, expected) {
    return if @readings.are_bunched { settling_time } else { longest_piece }
  }

  is_in_line = first.total >= @totals.current() and not @totals.is_earlier(first.total)
  if @readings.are_bunched or is_in_line { piece_gap } else { settling_time }
}

// Whether old totals have come up to the present, and no further than the panel could have counted.
// Histories that follow each other with no gap are parted here, so the live totals get through.
fn Panel.is_whole_history(self, held: Piece) -> Bool {
  lead = held.lead() else return false
  expected =
    @forecast.average_counts_in(held.last().at - held.first().at + @readings.latest_interval)
  held.varies() and lead >= 0 and not counter.outruns(lead, expected)
}

// A new total that came among others is doubted, since it may have been old. But if a fast
// console's next part begins with it, it's where the counter is standing. Before there's a rate, it
// may only be a saved total.
fn Panel.note_standing_total(edit self, total: Total) {
  is_new = @totals.doubt()?.latest == total and @forecast.last_new_total()?.total == total
  if is_new and @forecast.has_pace() { @totals.latest_live = total }
}

// Whether the panel had got to this total. During a doubt, there's more than one that it may be.
fn Panel.has_reached(self, total: Total, at: Duration) -> Bool {
  if total == @totals.current() or total == @totals.latest_live { return true }
  @totals.doubt()?.latest == total and (@fresh_doubt(at) is not none or @totals.remembers(total))
}

fn Panel.could_be_live(self, one: Printed) -> Bool {
  @forecast.has_pace() and not @is_out_of_reach(one.total, one.at - @meter.measured_to)
}

// Whether the panel can't count that far in this time, from its current total or else from 0.
fn Panel.is_out_of_reach(self, total: Total, time: Duration) -> Bool {
  counts = if total > @totals.current() { total - @totals.current() } else { total }
  counter.outruns(counts, @forecast.average_counts_in(time))
}

// The counter's doubt, unless a report has been missed since its last total. One that's over half
// an interval late is nearer to the time of the next, and counts as missed.
fn Panel.fresh_doubt(self, at: Duration) -> Doubt? {
  doubt = try @totals.doubt()
  interval = max(@readings.latest_interval, least_interval)
  if at - doubt.latest_at <= interval + interval / 2 { doubt } else { none }
}

fn Panel.fit(self, news: [Printed], is_mixed: Bool) -> Fit {
  proved require news.size > 0

  claim never panics

  doubt = @totals.doubt() else return :out_of_step
  (first, last) = (news[0], news[news.size - 1])
  if @forecast.counts_through_doubt(last, @meter, @totals) is not none { return :in_step }

  is_further = last.total > doubt.latest
  if first.total < doubt.latest or not piece.never_falls(news) or (is_mixed and not is_further) {
    return :out_of_step
  }

  counts = last.total - doubt.first
  expected = @forecast.average_counts_in(last.at - doubt.since)
  if @fresh_doubt(first.at) is none {
    if not is_further or not counter.is_on_pace(counts, expected) { return :out_of_step }
    return if doubt.is_kept_up() { :in_step } else { :late(first.at - doubt.latest_at) }
  }

  // A restarted counter that has given new totals only meets an old one by chance, at its own pace.
  if doubt.has_new_low and counts > 0 and @totals.is_earlier(last.total) {
    if counter.lags(counts, expected) { return :out_of_step }
  }

  // An old total that stands still is only being printed again, unless one report could bring it.
  if counts == 0 and @totals.is_earlier(last.total) {
    if @is_out_of_reach(last.total, min(@readings.latest_interval, @readings.stale_after)) {
      return :out_of_step
    }
  }

  // A console that always bunches its totals has no other way to show a restart at a higher rate.
  may_be_faster = @readings.are_bunched and not @totals.remembers(last.total)
  if may_be_faster or not counter.outruns(counts, expected) { :in_step } else { :out_of_step }
}

fn Panel.look(self, first: Total, is_mixed: Bool, fit: Fit) -> Look {
  if not is_mixed and not @totals.is_earlier(first) { return :live }
  if fit is :in_step { :in_step } else { :suspect }
}

fn Panel.end_piece(edit self) {
  claim never panics
  claim @piece is none and @clock() <= old @clock()
  claim if old @piece is not none {
    @meter.pending is none and @readings.heard_at == @readings.read_at
  }

  // The last reading stays as it was, or is at a time in this piece.
  claim if old @piece is some(held) {
    @readings.heard_at == old @readings.read_at
      or held.first().at <= @readings.heard_at <= held.last().at
  }

  claim if old @meter.pending is none
      and old @piece is some(held)
      and held.printed.size == 1
      and not held.is_mixed {
    keeps_line_rules(old @before_piece(), held.first(), @outcome())
  }

  held = @piece.take() else return
  @readings.take_back_held()
  began = held.first().at
  news =
    held.news(@totals.current(), total => @has_reached(total, began) or @totals.remembers(total))
  mark = if news.last() is some(last) and not @totals.remembers(last.total) { last } else { none }
  if not news.is_empty() {
    // A live report among old totals may be missed. It mustn't pass for new if it's printed again.
    var likely = held.printed.filter(one => @could_be_live(one))
    current = @totals.current()
    goes_on = @totals.doubt() is none and not held.has_fallen and held.first().total >= current
    rise = @begin_rise()
    @read_news(news, held.is_mixed)
    if @appeared_at != began {
      @meter.note_rise(
        rise,
        @totals.current() - current,
        @readings.recent_intervals,
        has_pace: @forecast.has_pace(),
      )
    }

    // A history may hold forgotten totals that the counter is about to report again.
    if held.caught_up_at is not none and @totals.current() > current {
      likely.retain(one => one.total <= max(@totals.current(), held.last().total))
    }

    // Looking them up is slow, and needless if they were all believed.
    if not (goes_on and @totals.current() == held.last().total) { @totals.remember_missed(likely) }
  }

  @measure_pending(began)
  if mark is some(newest) {
    @forecast.note_new_total(newest, is_believed: newest.total == @totals.current())
  }

  @readings.end_piece(was_bunched: held.is_mixed or held.follows_on)
}

fn Panel.begin_rise(self) -> Rise {
  Rise {
    time: Span { from: @meter.measured_to, to: @meter.measured_to },
    counts: 0.0,
    read_at: @readings.read_at,
    changed_at: @meter.changed_at,
    doubted_at: if @totals.latest_live > @totals.current() {
      @totals.doubt()?.reached_at
    } else {
      none
    },
    was_doubted: @totals.doubt() is not none,
  }
}

fn Panel.read_news(edit self, news: [Printed], is_mixed: Bool) {
  proved require @piece is none and news.size > 0 and @clock() <= news[0].at
  proved require piece.is_in_order(news)

  claim never panics
  claim @piece is none and @clock() <= news[news.size - 1].at
  claim @readings.heard_at == old @readings.heard_at or @readings.heard_at >= news[0].at
  claim if old @meter.pending is none and news.size == 1 and not is_mixed {
    keeps_line_rules(old self, news[0], @outcome())
  }

  fit = @fit(news, is_mixed)
  look = @look(news[0].total, is_mixed, fit)

  // Old output doesn't interrupt a restart that's being checked.
  if look is :suspect and @fresh_doubt(news[0].at) is some(doubt) {
    if doubt.is_kept_up() or doubt.latest == @totals.latest_live { return }
  }

  // The console may have slowed down. If so, the next totals will be in step.
  if fit is :late(gap) { @readings.latest_interval = gap }

  // If a batch settles a doubt, counting has to start from the total that's true at that time.
  // If it was held up, that's also the only one that can show a rollover to be on pace.
  last = news.size - 1
  from = if is_mixed and (fit is :in_step or @has_rolled_over(news[last])) { last } else { 0 }
  is_short = @may_hide_restart(news[0].at, news[last])
  spec before = self
  for index in from..news.size {
    invariant @piece is none and @clock() <= news[min(index, last)].at
    invariant if old @meter.pending is none and news.size == 1 and not is_mixed {
      if index == 0 {
        identical(self, before)
      } else {
        keeps_line_rules(old self, news[0], @outcome_if_short(is_short))
      }
    }

    invariant @readings.heard_at == old @readings.heard_at or @readings.heard_at >= news[0].at

    @read_total(news[index], look)
  }

  if is_short { @meter.leave_out_pending() }
}

// Whether a silence that ended at this time may have held a restart, from which the counter has
// passed its old total. Totals that were held up together are judged by the last.
fn Panel.may_hide_restart(self, resumed_at: Duration, last: Printed) -> Bool {
  usual = @readings.recent_intervals.usual() else return false
  reach = @forecast.average_counts_in(last.at - @readings.believed_at)
  resumed_at - @readings.believed_at > usual * intervals_in_silence
    and last.total > @totals.current()
    and counter.lags(last.total - @totals.current(), @forecast.average_counts_due(last.at, @meter))
    and not counter.outruns(last.total, reach)
}

fn Panel.has_rolled_over(self, to: Printed) -> Bool {
  if to.total >= @totals.current() or @totals.doubt() is not none or @totals.remembers(to.total) {
    return false
  }

  expected = @forecast.likeliest_counts_due(to, @meter, @totals)
  @totals.counter.counts_by_rollover(to.total, expected) is not none
}

// A suspect total is believed only if it's an ordinary step forward, and never ends a doubt's wait.
fn Panel.read_total(edit self, line: Printed, look: Look) {
  proved require @piece is none and @clock() <= line.at

  claim never panics
  claim @piece is none and @clock() <= line.at
  claim @readings.read_at == old @readings.read_at
    and (@readings.heard_at == old @readings.heard_at or @readings.heard_at == line.at)

  // Counts are left pending. They grow by just what the counter has moved, or aren't measured.
  claim if not identical(@meter.pending, old @meter.pending)
      and @meter.pending is some(pending)
      and pending.is_measured {
    (old self).movement(line) is some(counts)
      and identical(
        pending.counts,
        if old @meter.pending is some(had) { had.counts + F64(counts) } else { F64(counts) },
      )
      and pending.exact_counts
        == if old @meter.pending is some(had) {
          had.exact_counts.add(exactly(counts))
        } else {
          exactly(counts)
        }
      and pending.to == (old self).reached_at(line)
      and @meter.measured_to == old @meter.measured_to
      and @totals.current() == line.total
  }

  // All that's measured at once is a total that stands still, as no counts.
  claim identical(@meter.slots, old @meter.slots)
    or (line.total == old @totals.current()
      and identical(@meter.slots, (old @meter.slots).plus(old @meter.measured_to, line.at, 0.0)))

  // panel_rules.stet has the rules for a total that's printed alone.
  claim if old @meter.pending is none { adds_only_movement(old self, line, @outcome()) }
  claim if old @meter.pending is none and look is :live {
    takes_live_total(old self, line, @outcome_if_short(is_short_after_silence(old self, line)))
  }

  claim if old @meter.pending is none and look is :live {
    takes_standing_total(old self, line, @outcome())
  }

  claim if look is :suspect { ignores_earlier_total(old self, line, @outcome()) }

  Printed { total, at } = line
  was_stale = @readings.is_stale(at)
  resumed_at = if @totals.doubt() is some(doubt) and doubt.is_kept_up() { doubt.since } else { at }
  if look is :suspect {
    // After a long silence, any lower total would pass for a rollover at some point.
    is_old = @totals.is_earlier(total) or (was_stale and total < @totals.current())
    if is_old and total != @totals.current() {
      @totals.counter.set_aside(total, at)
      return
    }

    @totals.counter.put_off(total, at)
  }

  has_stood = @totals.doubt()?.latest == total
  reached_at = @reached_at(line)
  expected = @forecast.likeliest_counts_due(line, @meter, @totals)

  // In five seconds a surge could go all the way round, so it's believed once its pace is known.
  if @forecast.counts_through_doubt(line, @meter, @totals) is not none {
    @totals.counter.end_doubt()
  }

  match @totals.counter.read(total, at, expected) {
    :doubted => {
      if look is :suspect or @totals.is_earlier(total) { return }
      @totals.remember_doubted(total)
      @readings.note_doubted(at)
      return
    }
    :repeated => {
      if look is not :live or (was_stale and not @readings.note_repeat(at)) { return }
      if total == @totals.latest_live and @meter.measure_standstill(at) {
        @forecast.note_standstill(@meter)
      }
    }
    // After a silence, or with no rate to go by, a restart could pass for a rollover.
    :rolled_over(_)
      if (@meter.has_risen and not @forecast.has_pace()) or @readings.is_stale(resumed_at) =>
        @meter.start_again(at, has_stood)
    :counted(counts) | :rolled_over(counts) => @meter.add(counts, reached_at)
    :restarted => {
      @meter.start_again(at, has_stood)
      @restarted_at = at
      @restarts.push(@readings.believed_at)
    }
    :skipped => @meter.start_again(at, has_stood)
  }

  @totals.latest_live = total
  @readings.note_believed(at)
}

// When the counter had got to this total, which is earlier if it's a rise that has been standing in
// doubt. A rollover keeps the time at which it was found to be on pace.
fn Panel.reached_at(self, line: Printed) -> Duration {
  claim result <= line.at
  claim if result < line.at {
    @totals.doubt()?.latest == line.total and line.total > @totals.current()
  }

  doubt = @totals.doubt() else return line.at
  if line.total != doubt.latest or line.total <= @totals.current() { return line.at }

  // Before there's a rate, it may have been printed as a saved total.
  is_unmeasured = @meter.counted_to() <= doubt.reached_at <= line.at
  if @forecast.has_pace() and is_unmeasured { doubt.reached_at } else { line.at }
}

fn Panel.measure_pending(edit self, began: Duration) {
  proved require @piece is none

  // The counts are measured once, over the time since the last measurement.
  claim @meter.pending is none and identical(@outcome(), old @outcome())

  if @meter.end_rise(is_first_output: @appeared_at == began) { @forecast.note_rate(@meter) }
}
