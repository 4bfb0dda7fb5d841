// What's proved of a panel from one gap in its output to the next. Nothing here runs in the
// program: each function prints totals at a copy of any panel, and claims what comes of them.
part of panel

// All that a gauge or a row of counts is made from, and the total that counting goes on from.
data Outcome {
  slots: Slots,
  measured: Measured,
  measured_to: Duration,
  heard_at: Duration,
  restarted_at: Duration?,
  total: Total,
}

// The outcome once any pending counts have been measured.
spec fn Panel.outcome(self) -> Outcome {
  Outcome {
    slots: if @meter.pending is some(pending) and pending.is_measured {
      @meter.slots.plus(@meter.measured_to, pending.to, pending.counts)
    } else {
      @meter.slots
    },
    measured: if @meter.pending is some(pending) and pending.is_measured {
      @meter.measured.plus(pending.exact_counts, pending.to - @meter.measured_to)
    } else {
      @meter.measured
    },
    measured_to: @meter.counted_to(),
    heard_at: @readings.heard_at,
    restarted_at: @restarted_at,
    total: @totals.current(),
  }
}

// The same, but any pending counts are left out if their rise is short after a silence.
spec fn Panel.outcome_if_short(self, is_short: Bool) -> Outcome {
  if not is_short { return @outcome() }
  Outcome { ..@outcome(), slots: @meter.slots, measured: @meter.measured }
}

// Whether its last piece has ended, and has all been read. `catch_up` leaves it so.
spec fn Panel.is_idle(self) -> Bool {
  @piece is none
    and @meter.pending is none
    and @appeared_at is none
    and @readings.heard_at == @readings.read_at
}

// The panel as it was before the piece that it's holding.
spec fn Panel.before_piece(self) -> Panel {
  Panel { ..self, piece: none, readings: @readings.without_held() }
}

// How far the counter has moved if it has risen to this total, or has rolled over to it on pace.
spec fn Panel.movement(self, line: Printed) -> Total? {
  if line.total >= @totals.current() { return line.total - @totals.current() }
  @totals.counter.counts_by_rollover(
    line.total,
    @forecast.likeliest_counts_due(line, @meter, @totals),
  )
}

// The panel after a total has been printed alone.
pub fn after_line(before: Panel, line: Printed, now: Duration) -> Panel {
  proved require before.is_idle() and before.clock() <= line.at and now - line.at >= 250ms

  claim result.is_idle() and keeps_line_rules(before, line, result.outcome())

  var panel = before
  panel.read(line.total, line.at)
  panel.catch_up(now)
  panel
}

spec fn keeps_line_rules(before: Panel, line: Printed, after: Outcome) -> Bool {
  opaque

  adds_only_movement(before, line, after)
    and takes_live_total(before, line, after)
    and takes_standing_total(before, line, after)
    and ignores_earlier_total(before, line, after)
}

// All that's ever measured is how far the counter has moved, and nothing is for a restart. With no
// rate to go by, any drop may be one.
spec fn adds_only_movement(before: Panel, line: Printed, after: Outcome) -> Bool {
  has_left_out(before, after)
    or (has_measured(before, line, after) and not is_early_drop(before, line))
}

spec fn is_early_drop(before: Panel, line: Printed) -> Bool {
  line.total < before.totals.current() and not before.forecast.has_pace()
}

// A new total is a reading if it's an ordinary rise or a rollover that's on pace. It's measured in
// full, unless it's the first rise, a rollover before there's a rate, or short after a silence.
spec fn takes_live_total(before: Panel, line: Printed, after: Outcome) -> Bool {
  if not is_trusted(before, line.at) or before.totals.remembers(line.total) { return true }

  rise = line.total - before.totals.current()
  is_live = if rise > 0 {
    before.totals.counter.passes_no_old_peak(line.total)
      and counter.is_ordinary(
        rise,
        before.forecast.likeliest_counts_due(line, before.meter, before.totals),
      )
  } else {
    rise < 0 and before.movement(line) is not none
  }

  if not is_live { return true }
  after.heard_at == line.at
    and if before.meter.has_risen
        and not is_early_drop(before, line)
        and not is_short_after_silence(before, line) {
          has_measured(before, line, after)
        } else {
          has_left_out(before, after)
        }
}

// After over three usual intervals, the rise is less than the rate predicts, and the whole total is
// no more than the silence could have brought. Both are by the margin that a rollover has.
spec fn is_short_after_silence(before: Panel, line: Printed) -> Bool {
  opaque

  (silence, rise) = (line.at - before.readings.believed_at, line.total - before.totals.current())
  before.readings.recent_intervals.usual() is some(usual)
    and silence > usual * 3
    and rise > 0
    and before.forecast.average_counts_due(line.at, before.meter) is some(predicted)
    and F64(rise) < predicted - margin(predicted)
    and before.forecast.average_counts_in(silence) is some(reach)
    and not (F64(line.total) > reach + margin(reach))
}

spec fn margin(mean: F64) -> F64 { 5.0 * mean.sqrt() + 10.0 + mean / 4.0 }

// A total that stands still is a reading, and once it has stood a while, it's one of no counts.
spec fn takes_standing_total(before: Panel, line: Printed, after: Outcome) -> Bool {
  if not is_trusted(before, line.at) or line.total != before.totals.current() { return true }

  has_stood = line.total == before.totals.latest_live
    and line.at - before.meter.changed_at >= before.meter.patience
  after.heard_at == line.at and (not has_stood or has_measured(before, line, after))
}

// An earlier total isn't a reading, unless it carries on from totals that were in doubt.
spec fn ignores_earlier_total(before: Panel, line: Printed, after: Outcome) -> Bool {
  if line.total == before.totals.current() or line.total == before.totals.latest_live {
    return true
  }

  if before.totals.doubt() is some(doubt) and doubt.latest <= line.total { return true }
  not before.totals.remembers(line.total) or identical(after, before.outcome())
}

// Whether the panel isn't stale, and has no totals in doubt.
spec fn is_trusted(panel: Panel, at: Duration) -> Bool {
  panel.totals.doubt() is none and at - panel.readings.heard_at < panel.readings.stale_after
}

spec fn has_left_out(before: Panel, after: Outcome) -> Bool {
  identical(after.slots, before.meter.slots) and identical(after.measured, before.meter.measured)
}

// Whether the counter's movement, and nothing else, has been added to the slots and the record,
// over the time since the last measurement.
spec fn has_measured(before: Panel, line: Printed, after: Outcome) -> Bool {
  to = before.reached_at(line)
  before.movement(line) is some(counts)
    and before.meter.measured_to <= to
    and identical(after, Outcome {
      slots: before.meter.slots.plus(before.meter.measured_to, to, F64(counts)),
      measured: before.meter.measured.plus(exactly(counts), to - before.meter.measured_to),
      measured_to: to,
      heard_at: line.at,
      restarted_at: before.restarted_at,
      total: line.total,
    })
}

// The panel after remembered totals have been printed within 250 ms, either up to the current one
// or backward through it.
pub fn after_history(before: Panel, lines: [Printed], now: Duration) -> Panel {
  proved require lines.size > 0 and piece.is_in_order(lines)
  proved require before.is_idle() and before.clock() <= lines[0].at
  proved require every line in lines {
    before.totals.remembers(line.total) and line.at - lines[0].at < 250ms and now - line.at >= 250ms
  }

  proved require any line in lines { line.total != lines[0].total }
  proved require lines[lines.size - 1].total == before.totals.current()
    or (piece.runs_backward(lines) and any line in lines { line.total == before.totals.current() })

  // Nothing at all has changed.
  claim identical(result, before)

  var panel = before
  for done, line in lines {
    invariant identical(panel.before_piece(), before)
    invariant if panel.piece is some(held) {
      held.printed == lines[..done]
        and (held.caught_up_at is not none
          or every i in 0..done { lines[i].total != before.totals.current() })
        and (held.caught_up_at == done - 1 or held.last().total != before.totals.current())
    } else {
      done == 0 and identical(panel, before)
    }

    panel.read(line.total, line.at)
  }

  prove panel.piece is some(held) and held.is_mixed and held.printed == lines
  panel.catch_up(now)
  panel
}
