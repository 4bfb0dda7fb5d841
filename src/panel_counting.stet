// Reads a piece of output that has ended: its news goes to the counter, and the counts to the
// meter.
part of panel

fn Panel.end_piece(edit self) {
  claim never panics
  claim @piece is none and @clock() <= old @clock()
  claim if old @piece is not none {
    @meter.pending is none and @readings.heard_at == @readings.read_at
  }

  // The last reading stays as it was, or is at a time in this piece.
  claim if old @piece is some(held) {
    @readings.heard_at == old @readings.read_at
      or held.first().at <= @readings.heard_at <= held.last().at
  }

  claim if old @meter.pending is none
      and old @piece is some(held)
      and held.printed.size == 1
      and not held.is_mixed {
    keeps_line_rules(old @before_piece(), held.first(), @outcome())
  }

  held = @piece.take() else return
  @readings.take_back_held()
  began = held.first().at
  news =
    held.news(@totals.current(), total => @has_reached(total, began) or @totals.remembers(total))
  mark = if news.last() is some(last) and not @totals.remembers(last.total) { last } else { none }
  if not news.is_empty() {
    // A live report among old totals may be missed. It mustn't pass for new if it's printed again.
    var likely = held.printed.filter(one => @could_be_live(one))
    current = @totals.current()
    goes_on = @totals.doubt() is none and not held.has_fallen and held.first().total >= current
    rise = @begin_rise()
    @read_news(news, held.is_mixed)
    if @appeared_at != began {
      @meter.note_rise(
        rise,
        @totals.current() - current,
        @readings.recent_intervals,
        has_pace: @forecast.has_pace(),
      )
    }

    // A history may hold forgotten totals that the counter is about to report again.
    if held.caught_up_at is not none and @totals.current() > current {
      likely.retain(one => one.total <= max(@totals.current(), held.last().total))
    }

    // Looking them up is slow, and needless if they were all believed.
    if not (goes_on and @totals.current() == held.last().total) { @totals.remember_missed(likely) }
  }

  @measure_pending(began)
  if mark is some(newest) {
    @forecast.note_new_total(newest, is_believed: newest.total == @totals.current())
  }

  @readings.end_piece(was_bunched: held.is_mixed or held.follows_on)
}

fn Panel.begin_rise(self) -> Rise {
  Rise {
    time: Span { from: @meter.measured_to, to: @meter.measured_to },
    counts: 0.0,
    read_at: @readings.read_at,
    changed_at: @meter.changed_at,
    doubted_at: if @totals.latest_live > @totals.current() {
      @totals.doubt()?.reached_at
    } else {
      none
    },
    was_doubted: @totals.doubt() is not none,
  }
}

fn Panel.measure_pending(edit self, began: Duration) {
  proved require @piece is none

  // The counts are measured once, over the time since the last measurement.
  claim @meter.pending is none and identical(@outcome(), old @outcome())

  if @meter.end_rise(is_first_output: @appeared_at == began) { @forecast.note_rate(@meter) }
}

fn Panel.read_news(edit self, news: [Printed], is_mixed: Bool) {
  proved require @piece is none and news.size > 0 and @clock() <= news[0].at
  proved require piece.is_in_order(news)

  claim never panics
  claim @piece is none and @clock() <= news[news.size - 1].at
  claim @readings.heard_at == old @readings.heard_at or @readings.heard_at >= news[0].at
  claim if old @meter.pending is none and news.size == 1 and not is_mixed {
    keeps_line_rules(old self, news[0], @outcome())
  }

  fit = @fit(news, is_mixed)
  look = @look(news[0].total, is_mixed, fit)

  // Old output doesn't interrupt a restart that's being checked.
  if look is :suspect and @fresh_doubt(news[0].at) is some(doubt) {
    if doubt.is_kept_up() or doubt.latest == @totals.latest_live { return }
  }

  // If a batch settles a doubt, counting has to start from the total that's true at that time.
  // If it was held up, that's also the only one that can show a rollover to be on pace.
  last = news.size - 1
  from = if is_mixed and (fit is :in_step or @has_rolled_over(news[last])) { last } else { 0 }
  is_short = @may_hide_restart(news[0].at, news[last])
  spec is_lone = old @meter.pending is none and news.size == 1 and not is_mixed
  prove if is_lone and look is not :live { @totals.is_earlier(news[0].total) }
  for index in from..news.size {
    invariant @piece is none and @clock() <= news[min(index, last)].at
    invariant if is_lone {
      if index == 0 {
        identical(self, old self)
      } else {
        keeps_line_rules(old self, news[0], @outcome_if_short(is_short))
      }
    }

    invariant @readings.heard_at == old @readings.heard_at or @readings.heard_at >= news[0].at

    @read_total(news[index], look)
    prove if is_lone {
      adds_only_movement(old self, news[0], @outcome_if_short(is_short))
    }

    prove if is_lone {
      takes_live_total(old self, news[0], @outcome_if_short(is_short))
    }

    prove if is_lone {
      takes_standing_total(old self, news[0], @outcome_if_short(is_short))
    }

    prove if is_lone {
      ignores_earlier_total(old self, news[0], @outcome_if_short(is_short))
    }
  }

  if is_short { @meter.leave_out_pending() }

  // The console may have slowed down. If so, the next totals will be in step.
  if fit is :late(wait) { @readings.latest_interval = wait }
}

// A suspect total is believed only if it's an ordinary step forward, and never ends a doubt's wait.
fn Panel.read_total(edit self, line: Printed, look: Look) {
  proved require @piece is none and @clock() <= line.at

  claim never panics
  claim @piece is none and @clock() <= line.at
  claim @readings.read_at == old @readings.read_at
    and (@readings.heard_at == old @readings.heard_at or @readings.heard_at == line.at)

  // Counts are left pending. They grow by just what the counter has moved, or aren't measured.
  claim if not identical(@meter.pending, old @meter.pending)
      and @meter.pending is some(pending)
      and pending.is_measured {
    (old self).movement(line) is some(counts)
      and identical(
        pending.counts,
        if old @meter.pending is some(had) { had.counts + F64(counts) } else { F64(counts) },
      )
      and pending.exact_counts
        == if old @meter.pending is some(had) {
          had.exact_counts.add(exactly(counts))
        } else {
          exactly(counts)
        }
      and pending.to == (old self).reached_at(line)
      and @meter.measured_to == old @meter.measured_to
      and @totals.current() == line.total
  }

  // All that's measured at once is a total that stands still, as no counts.
  claim identical(@meter.slots, old @meter.slots)
    or (line.total == old @totals.current()
      and identical(@meter.slots, (old @meter.slots).plus(old @meter.measured_to, line.at, 0.0)))

  // panel_rules.stet has the rules for a total that's printed alone.
  claim if old @meter.pending is none { adds_only_movement(old self, line, @outcome()) }
  claim if old @meter.pending is none and look is :live {
    takes_live_total(old self, line, @outcome_if_short(is_short_after_silence(old self, line)))
      and takes_standing_total(old self, line, @outcome())
  }

  claim if look is :suspect { ignores_earlier_total(old self, line, @outcome()) }

  Printed { total, at } = line
  was_stale = @readings.is_stale(at)
  resumed_at = if @totals.doubt() is some(doubt) and doubt.is_kept_up() { doubt.since } else { at }
  if look is :suspect {
    // After a long silence, any lower total would pass for a rollover at some point.
    is_old = @totals.is_earlier(total) or (was_stale and total < @totals.current())
    if is_old and total != @totals.current() {
      @totals.counter.set_aside(total, at)
      return
    }

    @totals.counter.put_off(total, at)
  }

  has_stood = @totals.doubt()?.latest == total
  reached_at = @reached_at(line)
  expected = @forecast.likeliest_counts_due(line, @meter, @totals)

  // In five seconds a surge could go all the way round, so it's believed once its pace is known.
  if @forecast.counts_through_doubt(line, @meter, @totals) is not none {
    @totals.counter.end_doubt()
  }

  match @totals.counter.read(total, at, expected) {
    :doubted => {
      if look is :suspect or @totals.is_earlier(total) { return }
      @totals.remember_doubted(total)
      @readings.note_doubted(at)
      return
    }
    :repeated => {
      if look is not :live or (was_stale and not @readings.note_repeat(at)) { return }
      if total == @totals.latest_live and @meter.measure_standstill(at) {
        @forecast.note_standstill(@meter)
      }
    }
    // After a silence, or with no rate to go by, a restart could pass for a rollover.
    :rolled_over(_)
      if (@meter.has_risen and not @forecast.has_pace()) or @readings.is_stale(resumed_at) =>
        @meter.start_again(at, has_stood)
    :counted(counts) | :rolled_over(counts) => @meter.add(counts, reached_at)
    :restarted => {
      @meter.start_again(at, has_stood)
      @restarted_at = at
      @restarts.push(@readings.believed_at)
    }
    :skipped => @meter.start_again(at, has_stood)
  }

  @totals.latest_live = total
  @readings.note_believed(at)
}

// When the counter had got to this total, which is earlier if it's a rise that has been standing in
// doubt. A rollover keeps the time at which it was found to be on pace.
fn Panel.reached_at(self, line: Printed) -> Duration {
  claim result <= line.at
  claim if result < line.at {
    @totals.doubt()?.latest == line.total and line.total > @totals.current()
  }

  doubt = @totals.doubt() else return line.at
  if line.total != doubt.latest or line.total <= @totals.current() { return line.at }

  // Before there's a rate, it may have been printed as a saved total.
  is_unmeasured = @meter.counted_to() <= doubt.reached_at <= line.at
  if @forecast.has_pace() and is_unmeasured { doubt.reached_at } else { line.at }
}
