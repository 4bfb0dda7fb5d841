// A panel's recent counts, in slots of equal length. Times count from the start of the session, and
// slots are numbered from there too, so all the panels' slots line up.

pub const slots_per_window = 12
pub const kept_slots = 120

// Slots hold fractions of counts, since the counts between two readings are spread evenly.
pub type Amount = F64 where it >= 0.0

// The counts in the time that was measured, which leaves out restarts and the like.
pub data Tally { counts: Amount = 0.0, seconds: Amount = 0.0 }

// In counts a second, with one standard deviation of counting noise.
pub data Rate { value: Amount, noise: Amount }

pub fn Tally.rate(self) -> Rate? {
  if @seconds == 0.0 { return none }
  Rate { value: @counts / @seconds, noise: @counts.sqrt() / @seconds }
}

pub fn Tally.add(edit self, other: Tally) {
  @counts += other.counts
  @seconds += other.seconds
}

pub type History { pub readonly slot_time: Duration, slots: Map<Int, Tally> = Map() }
  where slot_time > 0s

pub fn History.new(window: Duration) -> History { History { slot_time: window / slots_per_window } }

pub fn History.clear(edit self) { @slots.clear() }

// The slot that a period ending at this time reaches into.
pub fn History.slot_at(self, time: Duration) -> Int { (time - 1us) / @slot_time }

pub fn History.get(self, slot: Int) -> Tally { @slots.get(slot) else Tally {} }

// The total of a window's worth of slots, up to and including this one.
pub fn History.window(self, last_slot: Int) -> Tally {
  var total = Tally {}
  for slot in last_slot - slots_per_window + 1..=last_slot { total.add(@get(slot)) }
  total
}

// Records that the panel had these counts between the two times.
pub fn History.add(edit self, from: Duration, to: Duration, counts: Amount) {
  require 0s <= from <= to

  last_slot = @slot_at(to)
  oldest_kept = last_slot - kept_slots + 1
  if from == to {
    @slots.get_or_insert(last_slot, Tally {}).counts += counts
  } else {
    for slot in max(from / @slot_time, oldest_kept)..=last_slot {
      seconds = (min(to, @slot_time * (slot + 1)) - max(from, @slot_time * slot)).float_seconds()
      part = Tally { counts: counts * seconds / (to - from).float_seconds(), seconds }
      @slots.get_or_insert(slot, Tally {}).add(part)
    }
  }

  if @slots.size > kept_slots { @slots.retain((slot, _) => slot >= oldest_kept) }
}

test "counts are spread over the slots that they span" {
  var history = History.new(60s)
  history.add(4s, 10s, 60.0)
  expect history.get(0) == Tally { counts: 10.0, seconds: 1.0 }
  expect history.get(1) == Tally { counts: 50.0, seconds: 5.0 }
  expect history.get(2) == Tally {}
}

test "a year's gap takes no more room than any other" {
  var history = History.new(60s)
  history.add(0s, 5s, 7.0)
  history.add(5s, 24h * 365, 0.0)
  expect history.slots.size == kept_slots
}

test "no count is lost or gained in the slots" (readings: List<(u8, u16)>) {
  var history = History.new(1h), now = 0s, total = 0.0
  for (tenths, counts) in readings.first_items(100) {
    history.add(now, now + 100ms * Int(tenths), F64(counts))
    now += 100ms * Int(tenths)
    total += F64(counts)
  }

  window = history.window(history.slot_at(now))
  expect (window.counts - total).abs() < 1e-6
  expect (window.seconds - now.float_seconds()).abs() < 1e-6
}
