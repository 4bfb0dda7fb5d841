// Predicts a panel's counts, which is what its totals are judged by.
//
// There are two paces to go by, in counts a second. The average one is the window's rate, and is
// slow to follow a change. A new one shows in the last three totals, but may be an uneven console's
// doing. So only the judging of a single total allows for it, in `likeliest_counts_due`.
import ./counter { Rollover }
import ./known_totals { KnownTotals }
import ./meter { Meter }
import ./piece { Printed }
import ./trail { Trail }

// After a fall by more than this factor, a drop that fits the average pace would be a spike.
const steep_fall = 1.5

pub type Forecast {
  // The latest rate that was known, even from before a restart.
  average_pace: F64? = none,
  // That of the last two rises that were believed, if the average has yet to catch up with it.
  new_pace: F64? = none,
  trail: Trail,
}

pub fn Forecast.new(rollovers: [Rollover]) -> Forecast { Forecast { trail: Trail.new(rollovers) } }

// Until it has, it predicts nothing.
pub fn Forecast.has_pace(self) -> Bool { @average_pace is not none }

pub fn Forecast.forget_paces(edit self) {
  @average_pace = none
  @new_pace = none
}

// Call it after each measurement.
pub fn Forecast.note_rate(edit self, source: Meter) {
  if source.rate() is some(rate) { @average_pace = rate.value }
}

// Call it instead if that was of a total that stands still, which ends any new pace.
pub fn Forecast.note_standstill(edit self, source: Meter) {
  @note_rate(source)
  @new_pace = none
}

// Call it with the last total of each piece of output, if that's one that wasn't remembered.
pub fn Forecast.note_new_total(edit self, line: Printed, is_believed: Bool) {
  claim never panics
  claim identical(@average_pace, old @average_pace)

  @trail.add(line)
  if is_believed and @average_pace is some(average) { @new_pace = @trail.new_pace(average) }
}

pub fn Forecast.last_new_total(self) -> Printed? { @trail.last() }

// The counts in any time of this length.
pub fn Forecast.average_counts_in(self, time: Duration) -> F64? {
  (try @average_pace) * time.float_seconds()
}

// The counts that are due by this time, beyond those that the meter has.
pub fn Forecast.average_counts_due(self, at: Duration, source: Meter) -> F64? {
  counts_due(try @average_pace, at, source)
}

// The same, but at whichever pace this total should be judged by.
pub fn Forecast.likeliest_counts_due(
  self,
  line: Printed,
  source: Meter,
  totals: KnownTotals,
) -> F64? {
  claim never panics
  claim (result is not none) == @has_pace()

  average = try @average_counts_due(line.at, source)
  if @counts_through_doubt(line, source, totals) is some(counts) { return counts }

  recent = counts_due(@new_pace else return average, line.at, source)
  if line.total >= totals.current() { return max(average, recent) }

  fits_average = average <= steep_fall * recent
    and totals.counter.counts_by_rollover(line.total, average) is not none
  if fits_average { average } else { recent }
}

// The counts up to this total, if it shows that those in doubt were a change of pace.
pub fn Forecast.counts_through_doubt(
  self,
  line: Printed,
  source: Meter,
  totals: KnownTotals,
) -> F64? {
  if totals.doubt() is none or source.pending is not none or totals.remembers(line.total) {
    return none
  }

  believed = Printed { total: totals.current(), at: source.measured_to }
  @trail.counts_at_new_pace(believed, line, try (@new_pace else @average_pace))
}

fn counts_due(pace: F64, at: Duration, source: Meter) -> F64 {
  max(pace * (at - source.measured_to).float_seconds() - (source.pending?.counts else 0.0), 0.0)
}
