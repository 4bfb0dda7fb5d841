// A panel's recent counts, in slots of equal length. Times count from the start of the session, and
// slots are numbered from there too, so all the panels' slots line up.

pub const slots_per_window = 12
pub const kept_slots = 120

// Slots hold fractions of counts, since the counts between two readings are spread evenly.
pub type Amount = F64 where it >= 0.0

// The counts in the time that was measured, which leaves out restarts and the like.
pub data Tally { counts: Amount = 0.0, seconds: Amount = 0.0 }

// In counts a second, with one standard deviation of counting noise.
pub data Rate { value: Amount, noise: Amount }

pub fn Tally.rate(self) -> Rate? {
  require @seconds <= 1e58

  claim never panics
  claim (result is none) == (@seconds == 0.0)
  claim if result is some(rate) { rate.value == @counts / @seconds and rate.value >= 0.0 }

  if @seconds == 0.0 { return none }
  Rate { value: @counts / @seconds, noise: @counts.sqrt() / @seconds }
}

pub fn Tally.add(edit self, other: Tally) {
  claim never panics
  claim if old @seconds <= 1e40 and other.seconds <= 1e13 { @seconds <= 1e40 }
  claim if old @seconds <= 1e58 and other.seconds <= 1e40 { @seconds <= 1e58 }

  @counts += other.counts
  @seconds += other.seconds
}

pub type Slots { pub readonly slot_time: Duration, tallies: Map<Int, Tally> = Map() }
  where slot_time > 0s
  // The time stays finite, so a rate is always a number. Adding a Duration to this much is lost in
  // rounding.
  claim every _, tally in @tallies { tally.seconds <= 1e40 }

pub fn Slots.new(window: Duration) -> Slots { Slots { slot_time: window / slots_per_window } }

pub fn Slots.clear(edit self) { @tallies.clear() }

// The slot that a period ending at this time reaches into.
pub fn Slots.slot_at(self, time: Duration) -> Int {
  claim -(1 << 60) <= result <= 1 << 60
  claim if time > 0s {
    @slot_time.micros() * result < time.micros() <= @slot_time.micros() * (result + 1)
  }

  (time - 1us) / @slot_time
}

pub fn Slots.get(self, slot: Int) -> Tally {
  claim result.seconds <= 1e40

  @tallies.get(slot) else Tally {}
}

// The total of a window's worth of slots, up to and including this one.
pub fn Slots.window(self, last_slot: Int) -> Tally {
  claim result.seconds <= 1e58
  claim identical(result, @sum(last_slot - 11, 12))

  var total = Tally {}
  first = last_slot - slots_per_window + 1
  for done in 0..slots_per_window {
    invariant total.seconds <= 1e58 and identical(total, @sum(first, done))

    total.add(@get(first + done))
  }

  total
}

spec fn Slots.sum(self, first: Int, size: Int) -> Tally {
  last = first + size - 1
  if size <= 0 or not Int.min_value() <= last <= Int.max_value() { return Tally {} }

  (rest, tally) = (@sum(first, size - 1), @get(last))
  Tally { counts: rest.counts + tally.counts, seconds: rest.seconds + tally.seconds }
}

// Records that the panel had these counts between the two times.
pub fn Slots.add(edit self, from: Duration, to: Duration, counts: Amount) {
  require 0s <= from <= to

  claim never panics
  claim @slot_time == old @slot_time

  // Each slot that's kept gets its part of the time, and the same part of the counts.
  claim every slot: Int {
    if from < to and slot > @slot_at(to) - kept_slots {
      if from / @slot_time <= slot <= @slot_at(to) {
        has_gained(
          (old self).get(slot),
          @get(slot),
          counts,
          overlap(@slot_time, slot, from, to),
          to - from,
        )
      } else {
        identical(@get(slot), (old self).get(slot))
      }
    }
  }

  last_slot = @slot_at(to)
  oldest_kept = last_slot - kept_slots + 1
  if from == to {
    @tallies.get_or_insert(last_slot, Tally {}).counts += counts
  } else {
    for slot in max(from / @slot_time, oldest_kept)..last_slot + 1 {
      invariant every _, tally in @tallies { tally.seconds <= 1e40 }
      invariant every other: Int {
        if max(from / @slot_time, oldest_kept) <= other < slot {
          has_gained(
            (old self).get(other),
            @get(other),
            counts,
            overlap(@slot_time, other, from, to),
            to - from,
          )
        } else {
          identical(@get(other), (old self).get(other))
        }
      }

      seconds = (min(to, @slot_time * (slot + 1)) - max(from, @slot_time * slot)).float_seconds()
      prove @slot_time * slot < to and from < @slot_time * (slot + 1)
      prove 1e-7 <= seconds <= 1e13
      prove 1e-7 <= (to - from).float_seconds() <= 1e13
      part = Tally { counts: counts * seconds / (to - from).float_seconds(), seconds }
      @tallies.get_or_insert(slot, Tally {}).add(part)
    }
  }

  if @tallies.size > kept_slots { @tallies.retain((slot, _) => slot >= oldest_kept) }
}

spec fn overlap(slot_time: Duration, slot: Int, from: Duration, to: Duration) -> Duration {
  if slot.abs() > 1 << 61 { return 0s }
  min(to, slot_time * (slot + 1)) - max(from, slot_time * slot)
}

spec fn has_gained(
  before: Tally,
  after: Tally,
  counts: F64,
  part: Duration,
  whole: Duration,
) -> Bool {
  identical(after.seconds, before.seconds + part.float_seconds())
    and identical(
      after.counts,
      before.counts + counts * part.float_seconds() / whole.float_seconds(),
    )
}

// What `add` makes of it, for claims.
pub fn Slots.plus(self, from: Duration, to: Duration, counts: Amount) -> Slots {
  require 0s <= from <= to

  var slots = self
  slots.add(from, to, counts)
  slots
}

test "counts are spread over the slots that they span" {
  var slots = Slots.new(60s)
  slots.add(4s, 10s, 60.0)
  expect slots.get(0) == Tally { counts: 10.0, seconds: 1.0 }
  expect slots.get(1) == Tally { counts: 50.0, seconds: 5.0 }
  expect slots.get(2) == Tally {}
}

test "a year's gap takes no more room than any other" {
  var slots = Slots.new(60s)
  slots.add(0s, 5s, 7.0)
  slots.add(5s, 24h * 365, 0.0)
  expect slots.tallies.size == kept_slots
}

test "no count is lost or gained in the slots" (readings: List<(u8, u16)>) {
  var slots = Slots.new(1h), now = 0s, total = 0.0
  for (tenths, counts) in readings.first_items(100) {
    slots.add(now, now + 100ms * Int(tenths), F64(counts))
    now += 100ms * Int(tenths)
    total += F64(counts)
  }

  window = slots.window(slots.slot_at(now))
  expect (window.counts - total).abs() < 1e-6
  expect (window.seconds - now.float_seconds()).abs() < 1e-6
}
