// Which slots the shares are compared over, and which they're learned from.
//
// | A slot in which                                | is compared | is learned         |
// | the whole detector may have stopped or started | no          | no                 |
// | no panel was counting                          | yes         | no                 |
// | a rate changed suddenly                        | yes         | no                 |
// | a panel was flagged                            | yes         | of the others only |
//
// Nor is a slot learned if it began before the shares were last forgotten.
import ./pauses { Pauses }
import ./roll { Member, Roll }
import ./slots { Tally, kept_slots }
import ./stretches { Edge, Span }

pub type UsableSlots {
  // Those in which the whole detector may have stopped or started. Each panel's reports put that at
  // a different time.
  blurred: Set<Int>,
  rose_together: Bool,
}

// It covers the slots from `first_slot` on.
pub fn UsableSlots.new(panels: Roll, pauses: Pauses, first_slot: Int) -> UsableSlots {
  var blurred = Set<Int>()
  beat = panels.members.filter_map((_, member) => member.panel.meter.stretches.beat()).min() else 0s
  for _, member in panels.members {
    source = member.panel.meter
    oldest = max(first_slot, source.last_slot() - kept_slots)
    for edge in edges_of(member, beat) {
      if not pauses.may_explain(edge.time) { continue }

      first = max(edge.blurred.from / source.slots.slot_time, oldest)
      for slot in first..=source.slots.slot_at(edge.blurred.to) {
        if source.slots.get(slot).seconds > 0.0 { blurred.add(slot) }
      }
    }
  }

  UsableSlots { blurred, rose_together: pauses.rose_together() }
}

// A remembered panel that has yet to count may be in a pause that began before the session did. Its
// standing total may be a `beat` old, going by the others.
fn edges_of(member: Member, beat: Duration) -> List<Edge> {
  source = member.panel.meter
  if source.stretches.beat() is not none or not member.was_known { return source.stretches.edges() }

  time = Span { from: source.measured_to - beat, to: source.measured_to }
  [Edge { time, blurred: time }]
}

// The member's part in a comparison of this slot, which is empty if the slot is left out.
pub fn UsableSlots.to_compare(self, slot: Int, member: Member) -> Tally {
  if @blurred.has(slot) { Tally {} } else { member.panel.meter.slots.get(slot) }
}

// Each member's part in what's learned from this slot, or none if nothing is.
pub fn UsableSlots.to_learn(self, slot: Int, panels: Roll) -> List<Tally>? {
  if @blurred.has(slot) or not has_counts(slot, panels) or @is_changing(slot, panels) {
    return none
  }

  panels.members.map((_, member) => {
    if is_unlearned(slot, member) { Tally {} } else { member.panel.meter.slots.get(slot) }
  })
}

fn is_unlearned(slot: Int, member: Member) -> Bool { slot <= member.unlearned_through }

// A slot says nothing about the shares if no panel was counting. A part of a count may only have
// been spread there from before or after a pause.
fn has_counts(slot: Int, panels: Roll) -> Bool {
  var counts = 0.0
  for _, member in panels.members { counts += member.panel.meter.slots.get(slot).counts }
  counts >= 1.0
}

// A slot in which a rate changed is compared, since that may be a fault. But it isn't learned,
// since a false share would get a panel flagged, and then be kept for good.
fn UsableSlots.is_changing(self, slot: Int, panels: Roll) -> Bool {
  panels.members.any((_, member) => {
    source = member.panel.meter
    time = Span { from: source.slots.slot_time * slot, to: source.slots.slot_time * (slot + 1) }
    not is_unlearned(slot, member) and source.changes.may_have_misplaced(time, @rose_together)
  })
}
