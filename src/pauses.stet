// When the whole detector may have stopped or started counting, going by its panels' stretches.
import ./stretches { Span }

// Totals that are printed this close together are taken to have been read at one time.
const same_time = 50ms

pub type Pauses {
  // When any panel was counting steadily, in order and with gaps between them.
  steady: List<Span>,
  // The time of the latest rise, if it's the same for every live panel. A stop in that time would
  // have cut all their counts alike.
  common_rise: Span?,
}

pub fn Pauses.new(steady_times: [Span], latest_rises: [Span?]) -> Pauses {
  var steady = List<Span>()
  for time in steady_times.sorted_by(time => time.from) {
    if edit steady.last() is some(last) and time.from <= last.to {
      last.to = max(last.to, time.to)
    } else {
      steady.push(time)
    }
  }

  first = latest_rises.first() else none
  is_common = first is some(time) and latest_rises.all(rise => coincide(time, rise))
  Pauses { steady, common_rise: if is_common { first } else { none } }
}

pub fn Pauses.rose_together(self) -> Bool { @common_rise is not none }

fn coincide(one: Span, other: Span?) -> Bool {
  other is some(time) and max((one.from - time.from).abs(), (one.to - time.to).abs()) < same_time
}

// Whether a panel's edge may be the whole detector's, which the other panels' reports would put at
// other times. If not, any change there is that panel's own.
pub fn Pauses.may_explain(self, edge: Span) -> Bool {
  begun = @steady[..@steady.partition_point(time => time.from <= edge.from)]
  not coincide(edge, @common_rise) and not (begun.last() is some(time) and edge.to <= time.to)
}
