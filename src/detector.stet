// All the panels that the console has reported, and what each one's gauge should say.
import ./gauge { Gauge, Share }
import ./memory { Memory }
import ./panel { Settings }
import ./pauses { Pauses }
import ./roll { Member, Roll, Row }
import ./shares { Sample, Verdict }
import ./slots { Tally, kept_slots, slots_per_window }
import ./stretches { Edge, Span }

pub type Sigmas = F64 where it > 0.0, "must be above 0"

pub type Detector {
  pub roll: Roll,
  flag_limit: Sigmas,
  // The first slot of the window that the panels are compared over.
  window_start: Int,
}

pub fn Detector.new(
  take settings: Settings,
  flag_limit: Sigmas,
  earlier: Memory = Memory {},
) -> Detector {
  Detector {
    roll: Roll.new(settings, earlier),
    flag_limit,
    // Known shares are compared from the start, so the window mustn't reach past what's measured.
    window_start: if earlier.panels.any(known => known.is_known) { -slots_per_window } else { 0 },
  }
}

// Returns a gauge for each row. Only remembered panels need the `date`, and `waiting` is for
// `Roll.catch_up`.
pub fn Detector.review(
  edit self,
  now: Duration,
  date: Moment,
  waiting: Map<Text, Duration> = Map(),
) -> List<Gauge> {
  claim result.size == @roll.rows().size
  claim every index, row in @roll.rows() { describes_row(result[index], row, @roll, now, date) }
  claim every gauge in result {
    if gauge.state is :stale(_) { @roll.is_stale(gauge.name, now) }
  }

  @roll.catch_up(now, waiting)
  @roll.admit_replacements()
  pauses = @pauses(now)
  blurred = @blurred_slots(pauses)
  current = @current_positions(now)
  @move_window(@window_end(current, pauses), blurred, pauses.rose_together())
  verdicts = @compare(now, blurred)
  has_peers = current.count(position => @roll.is_learned(@roll.member_at(position))) > 1

  var gauges = List<Gauge>()
  rows = @roll.rows()
  for index, row in rows {
    invariant gauges.size == index
    invariant every done in 0..index { describes_row(gauges[done], rows[done], @roll, now, date) }

    gauges.push(match row {
      :awaited(known) => Gauge.of_awaited(known, now, date, @roll.settings.stale_after)
      :reported(position) => {
        member = @roll.member_at(position)
        share: Share = match verdicts[position] {
          some(verdict) => :compared(verdict)
          none if rows.size > 1 and not @roll.is_learned(member) => :learning
          none => if has_peers { :waiting } else { :alone }
        }

        Gauge.of_panel(
          @roll.members.key_at(position),
          member.panel,
          share,
          now,
          @roll.settings.window,
        )
      }
    })
  }

  gauges
}

// A panel that hasn't reported is stale once the session is old enough. Its age is that of its last
// reading, and never less than the session's.
spec fn describes_row(gauge: Gauge, row: Row, panels: Roll, now: Duration, date: Moment) -> Bool {
  match row {
    :reported(position) => position < panels.members.size
      and gauge.name == panels.members.key_at(position)
      and describes(gauge, panels.members.value_at(position), now)
    :awaited(known) => gauge.name == known.name and match gauge.state {
      :stale(shown) =>
        now >= panels.settings.stale_after and shown == max(date - known.last_reading, now)
      :measuring => now < panels.settings.stale_after
      :live(..) => false
    }
  }
}

// Whether the gauge has this panel's age if it's stale, or else its own rate.
spec fn describes(gauge: Gauge, member: Member, now: Duration) -> Bool {
  age = now - member.panel.readings.heard_at
  match gauge.state {
    :stale(shown) => age >= member.panel.readings.stale_after and shown == age
    :live(rate, _) =>
      age < member.panel.readings.stale_after and identical(member.panel.meter.rate(), some(rate))
    :measuring => age < member.panel.readings.stale_after and member.panel.meter.rate() is none
  }
}

fn Detector.pauses(self, now: Duration) -> Pauses {
  var latest_rises = List<Span?>()
  for _, member in @roll.members {
    if not member.panel.readings.is_stale(now) {
      latest_rises.push(member.panel.meter.stretches.latest_rise())
    }
  }

  Pauses.new(
    @roll.members.map((_, member) => member.panel.meter.stretches.steady_times()).join([]),
    latest_rises,
  )
}

// The slots from the window on in which the whole detector may have stopped or started. Each
// panel's reports put that at a different time, so they're neither compared nor learned.
fn Detector.blurred_slots(self, pauses: Pauses) -> Set<Int> {
  var blurred = Set<Int>()
  beat = @roll.members.filter_map((_, member) => member.panel.meter.stretches.beat()).min() else 0s
  for _, member in @roll.members {
    slots = member.panel.meter.slots
    oldest = max(@window_start, member.panel.meter.last_slot() - kept_slots)
    for edge in @edges(member, beat) {
      if not pauses.may_explain(edge.time) { continue }

      first = max(edge.blurred.from / slots.slot_time, oldest)
      for slot in first..=slots.slot_at(edge.blurred.to) {
        if slots.get(slot).seconds > 0.0 { blurred.add(slot) }
      }
    }
  }

  blurred
}

// A remembered panel that has yet to count may be in a pause that began before the session did. Its
// standing total may be a `beat` old, going by the others.
fn Detector.edges(self, member: Member, beat: Duration) -> List<Edge> {
  source = member.panel
  if source.meter.stretches.beat() is not none or not member.was_known {
    return source.meter.stretches.edges()
  }

  time = Span { from: source.meter.measured_to - beat, to: source.meter.measured_to }
  [Edge { time, blurred: time }]
}

// The live panels, apart from any that's a whole window behind, though it may not be stale yet.
fn Detector.current_positions(self, now: Duration) -> List<Int> {
  var live = List.filled_by(@roll.members.size, position => position)
  live.retain(position => not @roll.member_at(position).panel.readings.is_stale(now))
  newest =
    live.map(position => @roll.member_at(position).panel.meter.last_slot()).max() else return []
  live.filter(
    position => @roll.member_at(position).panel.meter.last_slot() >= newest - slots_per_window
  )
}

// The last slot in which most of these panels have been measured, so that neither an early panel
// nor a late one decides it. It stops short of any report that may yet turn out to begin a pause.
fn Detector.window_end(self, positions: [Int], pauses: Pauses) -> Int? {
  measured = positions.map(position => @roll.member_at(position).panel.meter.last_slot()).sorted()
  var end = try measured.get((measured.size - 1) / 2)
  for position in positions {
    source = @roll.member_at(position).panel
    if source.meter.stretches.open_edge() is some(edge) and pauses.may_explain(edge) {
      end = min(end, edge.from / source.meter.slots.slot_time - 1)
    }
  }

  end
}

// The slots that the window leaves have been judged, and can be learned.
fn Detector.move_window(edit self, end: Int?, blurred: Set<Int>, rose_together: Bool) {
  start = (end else return) - slots_per_window + 1
  if start <= @window_start { return }

  // A panel that has yet to report has to keep its proportion to those it was learned with.
  var usuals = @roll.usuals()
  for slot in @window_start..min(start, @window_start + slots_per_window) {
    if blurred.has(slot) or not @has_counts(slot) or @is_changing(slot, rose_together) { continue }

    var tallies = @roll.members.map((_, member) => {
      if slot <= member.suspect_through { Tally {} } else { member.panel.meter.slots.get(slot) }
    })

    tallies.grow_to(usuals.size, Tally {})
    shares.learn(edit usuals, tallies)
  }

  @roll.set_usuals(usuals)
  @window_start = start
}

// A slot says nothing about the shares if no panel was counting. A part of a count may only have
// been spread there from before or after a pause.
fn Detector.has_counts(self, slot: Int) -> Bool {
  @roll.members.map((_, member) => F64(member.panel.meter.slots.get(slot).counts)).sum() >= 1.0
}

// A slot in which a rate changed is compared, since that may be a fault. But it isn't learned,
// since a false share would get a panel flagged, and then be kept for good.
fn Detector.is_changing(self, slot: Int, rose_together: Bool) -> Bool {
  @roll.members.any((_, member) => {
    slot_time = member.panel.meter.slots.slot_time
    time = Span { from: slot_time * slot, to: slot_time * (slot + 1) }
    slot > member.suspect_through and member.panel.meter.changes.blur(time, rose_together)
  })
}

// Returns each member's verdict, and notes which are flagged.
fn Detector.compare(edit self, now: Duration, blurred: Set<Int>) -> List<Verdict?> {
  var positions = List<Int>(), samples = List<Sample>()
  for position in 0..@roll.members.size {
    member = @roll.member_at(position)
    if member.panel.readings.is_stale(now) or not @roll.is_learned(member) { continue }

    var window = [Tally {}; slots_per_window]
    for slot in 0..slots_per_window {
      if blurred.has(@window_start + slot) { continue }
      window[slot] = member.panel.meter.slots.get(@window_start + slot)
    }

    if window.all(tally => tally.seconds == 0.0) { continue }

    positions.push(position)
    samples.push(Sample { usual: member.usual, window })
  }

  // If two disagree, a third that has only just begun to report is about to show which is at fault.
  awaits_third = samples.size == 2 and @current_positions(now).any(position => {
    member = @roll.member_at(position)
    not positions.has(position)
      and member.was_known
      and now - member.joined_at < @roll.settings.window * 2
  })

  var verdicts: List<Verdict?> = List.filled(@roll.members.size, none)
  for index, verdict in shares.compare(samples, @flag_limit) {
    verdicts[positions[index]] = verdict
    if verdict?.is_flagged == true {
      @roll.suspect(positions[index], @window_start + slots_per_window - 1)
      if awaits_third { verdicts[positions[index]] = none }
    }
  }

  verdicts
}
