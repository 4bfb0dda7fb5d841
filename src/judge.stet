// Judges the panels' shares over a window that moves with their reports, and learns the usual ones
// from the slots that it leaves behind. shares.stet has the arithmetic.
import ./memory { Memory }
import ./pauses { Pauses }
import ./roll { Roll }
import ./shares { Sample, Verdict }
import ./slots { Tally, slots_per_window }
import ./stretches { Span }
import ./usable_slots { UsableSlots }

pub type Sigmas = F64 where it > 0.0, "must be above 0"

pub type Judge {
  flag_limit: Sigmas,
  // The first slot of the window that the panels are compared over.
  window_start: Int,
}

pub fn Judge.new(flag_limit: Sigmas, earlier: Memory) -> Judge {
  // Known shares are compared from the start, so the window mustn't reach past what's measured.
  has_shares = earlier.panels.any(known => known.is_known)
  Judge { flag_limit, window_start: if has_shares { -slots_per_window } else { 0 } }
}

pub data Findings {
  // Each member's, by its position. It's none for one that wasn't compared.
  verdicts: List<Verdict?>,
  // Whether two or more could be compared, once they have the counts.
  has_peers: Bool,
}

pub fn Judge.review(edit self, edit panels: Roll, now: Duration) -> Findings {
  pauses = pauses_of(panels, now)
  usable = UsableSlots.new(panels, pauses, @window_start)
  current = current_positions(panels, now)
  if window_end(panels, current, pauses) is some(end) { @move_window(end, usable, edit panels) }

  verdicts = @compare(usable, current, edit panels, now)
  has_peers = current.count(position => panels.is_learned(panels.member_at(position))) > 1
  Findings { verdicts, has_peers }
}

fn pauses_of(panels: Roll, now: Duration) -> Pauses {
  var steady_times = List<Span>(), latest_rises = List<Span?>()
  for _, member in panels.members {
    stretches = member.panel.meter.stretches
    steady_times.append(stretches.steady_times())
    if not member.panel.readings.is_stale(now) { latest_rises.push(stretches.latest_rise()) }
  }

  Pauses.new(steady_times, latest_rises)
}

// The live panels, apart from any that's a whole window behind, though it may not be stale yet.
fn current_positions(panels: Roll, now: Duration) -> List<Int> {
  var live = List.filled_by(panels.members.size, position => position)
  live.retain(position => not panels.member_at(position).panel.readings.is_stale(now))
  newest = live.map(position => last_slot_of(panels, position)).max() else return []
  live.filter(position => last_slot_of(panels, position) >= newest - slots_per_window)
}

fn last_slot_of(panels: Roll, position: Int) -> Int {
  panels.member_at(position).panel.meter.last_slot()
}

// The last slot in which most of the current panels have been measured, so that neither an early
// panel nor a late one decides it. It stops short of any report that may yet turn out to begin a
// pause.
fn window_end(panels: Roll, current: [Int], pauses: Pauses) -> Int? {
  measured = current.map(position => last_slot_of(panels, position)).sorted()
  var end = try measured.get((measured.size - 1) / 2)
  for position in current {
    source = panels.member_at(position).panel.meter
    if source.stretches.open_edge() is some(edge) and pauses.may_explain(edge) {
      end = min(end, edge.from / source.slots.slot_time - 1)
    }
  }

  end
}

// The slots that the window leaves have been judged, and can be learned.
fn Judge.move_window(edit self, end: Int, usable: UsableSlots, edit panels: Roll) {
  start = end - slots_per_window + 1
  if start <= @window_start { return }

  var usuals = panels.usuals()
  for slot in @window_start..min(start, @window_start + slots_per_window) {
    var tallies = usable.to_learn(slot, panels) else continue

    // A panel that has yet to report has to keep its proportion to those it was learned with.
    tallies.grow_to(usuals.size, Tally {})
    shares.learn(edit usuals, tallies)
  }

  panels.set_usuals(usuals)
  @window_start = start
}

// Returns each member's verdict, and notes which are flagged.
fn Judge.compare(
  self,
  usable: UsableSlots,
  current: [Int],
  edit panels: Roll,
  now: Duration,
) -> List<Verdict?> {
  var positions = List<Int>(), samples = List<Sample>()
  for position in 0..panels.members.size {
    member = panels.member_at(position)
    if member.panel.readings.is_stale(now) or not panels.is_learned(member) { continue }

    var window = [Tally {}; slots_per_window]
    for slot in 0..slots_per_window {
      window[slot] = usable.to_compare(@window_start + slot, member)
    }

    if window.all(tally => tally.seconds == 0.0) { continue }

    positions.push(position)
    samples.push(Sample { usual: member.usual, window })
  }

  // If two disagree, a third that has only just begun to report is about to show which is at fault.
  awaits_third = samples.size == 2 and current.any(position => {
    member = panels.member_at(position)
    not positions.has(position)
      and member.was_known
      and now - member.joined_at < panels.settings.window * 2
  })

  var verdicts: List<Verdict?> = List.filled(panels.members.size, none)
  for index, verdict in shares.compare(samples, @flag_limit) {
    verdicts[positions[index]] = verdict
    if verdict?.is_flagged == true {
      panels.note_flag(positions[index], through_slot: @window_start + slots_per_window - 1)
      if awaits_third { verdicts[positions[index]] = none }
    }
  }

  verdicts
}
