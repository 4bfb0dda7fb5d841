// The whole detector: has its panels judged, and gives each row its gauge.
import ./gauge { Gauge, Share }
import ./judge { Findings, Judge, Sigmas }
import ./memory { Memory }
import ./panel { Settings }
import ./roll { Member, Roll, Row }

pub type Detector { pub roll: Roll, judge: Judge }

pub fn Detector.new(
  take settings: Settings,
  flag_limit: Sigmas,
  earlier: Memory = Memory {},
) -> Detector {
  Detector { roll: Roll.new(settings, earlier), judge: Judge.new(flag_limit, earlier) }
}

// Returns a gauge for each row. Only remembered panels need the `date`, and `waiting` is for
// `Roll.catch_up`.
pub fn Detector.review(
  edit self,
  now: Duration,
  date: Moment,
  waiting: Map<Text, Duration> = Map(),
) -> List<Gauge> {
  claim result.size == @roll.rows().size
  claim every index, row in @roll.rows() { describes_row(result[index], row, @roll, now, date) }
  claim every gauge in result {
    if gauge.state is :stale(_) { @roll.is_stale(gauge.name, now) }
  }

  @roll.catch_up(now, waiting)
  @roll.admit_replacements()
  Findings { verdicts, has_peers } = @judge.review(edit @roll, now)

  var gauges = List<Gauge>()
  rows = @roll.rows()
  for index, row in rows {
    invariant gauges.size == index
    invariant every done in 0..index { describes_row(gauges[done], rows[done], @roll, now, date) }

    gauges.push(match row {
      :awaited(known) => Gauge.of_awaited(known, now, date, @roll.settings.stale_after)
      :reported(position) => {
        member = @roll.member_at(position)
        share: Share = match verdicts[position] {
          some(verdict) => :compared(verdict)
          none if rows.size > 1 and not @roll.is_learned(member) => :learning
          none => if has_peers { :waiting } else { :alone }
        }

        Gauge.of_panel(
          @roll.members.key_at(position),
          member.panel,
          share,
          now,
          @roll.settings.window,
        )
      }
    })
  }

  gauges
}

// A panel that hasn't reported is stale once the session is old enough. Its age is that of its last
// reading, and never less than the session's.
spec fn describes_row(gauge: Gauge, row: Row, panels: Roll, now: Duration, date: Moment) -> Bool {
  match row {
    :reported(position) => position < panels.members.size
      and gauge.name == panels.members.key_at(position)
      and describes(gauge, panels.members.value_at(position), now)
    :awaited(known) => gauge.name == known.name and match gauge.state {
      :stale(shown) =>
        now >= panels.settings.stale_after and shown == max(date - known.last_reading, now)
      :measuring => now < panels.settings.stale_after
      :live(..) => false
    }
  }
}

// Whether the gauge has this panel's age if it's stale, or else its own rate.
spec fn describes(gauge: Gauge, member: Member, now: Duration) -> Bool {
  age = now - member.panel.readings.heard_at
  match gauge.state {
    :stale(shown) => age >= member.panel.readings.stale_after and shown == age
    :live(rate, _) =>
      age < member.panel.readings.stale_after and identical(member.panel.meter.rate(), some(rate))
    :measuring => age < member.panel.readings.stale_after and member.panel.meter.rate() is none
  }
}
