// All the panels that the console has reported, and what each one's gauge should say.
import ./history { Amount, Rate, Tally, slots_per_window }
import ./panel { Panel, Settings }
import ./pattern { Reading }
import ./shares { Sample, Usual, Verdict }

pub const trend_slots = 60

pub type Sigmas = F64 where it > 0.0, "must be above 0"

pub type State =
  | stale(Duration)  // with the age of the last reading
  | measuring        // There's no rate yet.
  | live(Rate, Share)

pub type Share =
  | learning  // The usual share isn't known yet.
  | alone     // There's no other panel to compare it with.
  | compared(Verdict)

pub data Gauge {
  name: Text,
  state: State,
  // The rate in each of the last `trend_slots` slots that has one, oldest first.
  trend: List<Amount?> = [],
  // How long ago the panel restarted, if that was within the window.
  restart_age: Duration? = none,
}

type Member {
  name: Text,
  panel: Panel,
  usual: Usual = Usual {},
  // Nothing up to this slot is learned. It covers each window in which the panel was flagged, so a
  // fault doesn't become usual however long it lasts.
  suspect_through: Int = -1,
}

pub type Detector {
  settings: Settings,
  flag_limit: Sigmas,
  members: List<Member> = [],
  positions: Map<Text, Size> = Map(),
  // The first slot of the window that the panels are compared over.
  window_start: Int = 0,
}

pub fn Detector.new(take settings: Settings, flag_limit: Sigmas) -> Detector {
  Detector { settings, flag_limit }
}

pub fn Detector.read(edit self, reading: Reading, at: Duration) {
  // One panel's totals change no other panel.
  claim @members.size >= old @members.size
  claim every position, member in old @members {
    @positions.get(reading.panel) == position or identical(@members[position], member)
  }

  if @positions.get(reading.panel) is some(position) {
    @members[position].panel.read(reading.total, at)
  } else {
    @positions[reading.panel] = @members.size
    @members.push(Member { name: reading.panel, panel: Panel.new(reading.total, at, @settings) })
  }
}

// Forgets the usual shares and learns them from now on, as after a deliberate change to a panel.
pub fn Detector.relearn(edit self, now: Duration) {
  for edit member in @members {
    member.usual = Usual {}
    member.suspect_through = member.panel.history.slot_at(now)
  }
}

// Returns a gauge for each panel, in the order that they first reported.
pub fn Detector.review(edit self, now: Duration) -> List<Gauge> {
  claim result.size == @members.size
  claim every position, member in @members { describes(result[position], member, now) }

  for edit member in @members { member.panel.catch_up(now) }
  @move_window(now)
  verdicts = @compare(now)

  var gauges = List<Gauge>()
  for position, member in @members {
    invariant gauges.size == position
    invariant every done in 0..position { describes(gauges[done], @members[done], now) }

    share: Share = match verdicts[position] {
      some(verdict) => :compared(verdict)
      none => if @members.size > 1 and not @is_learned(member) { :learning } else { :alone }
    }

    gauges.push(gauge_of(member.name, member.panel, share, now, @settings.window))
  }

  gauges
}

// Whether the gauge has this panel's name, and its age if it's stale, or else its own rate.
spec fn describes(gauge: Gauge, member: Member, now: Duration) -> Bool {
  age = now - member.panel.heard_at
  gauge.name == member.name and match gauge.state {
    :stale(shown) => age >= member.panel.stale_after and shown == age
    :live(rate, _) => age < member.panel.stale_after and identical(member.panel.rate(), some(rate))
    :measuring => age < member.panel.stale_after and member.panel.rate() is none
  }
}

// Moves the window up to where most of the live panels have been measured, so that neither an early
// panel nor a late one decides it. The slots that it leaves have been judged, and can be learned.
fn Detector.move_window(edit self, now: Duration) {
  var live = @members.filter_map(member => {
    if member.panel.stale_age(now) is none { member.panel.last_slot() } else { none }
  })

  // A panel that's a whole window behind isn't waited for, though it may not be stale yet.
  newest = live.max() else return
  live.retain(slot => slot >= newest - slots_per_window)

  start = live.sorted()[(live.size - 1) / 2] - slots_per_window + 1
  if start <= @window_start { return }

  var usuals = @members.map(member => member.usual)
  for slot in @window_start..min(start, @window_start + slots_per_window) {
    if not @shows_shares(slot) { continue }

    shares.learn(edit usuals, @members.map(member => {
      if slot <= member.suspect_through { Tally {} } else { member.panel.history.get(slot) }
    }))
  }

  for position, usual in usuals { @members[position].usual = usual }
  @window_start = start
}

// A slot says nothing about the shares if no panel was counting. The first of several after such a
// pause misleads, since each panel's reports put the start at a different time.
fn Detector.shows_shares(self, slot: Int) -> Bool {
  is_start = not @has_counts(slot - 1) and @has_counts(slot + 1)
  @has_counts(slot) and not is_start
}

fn Detector.has_counts(self, slot: Int) -> Bool {
  @members.any(member => member.panel.history.get(slot).counts > 0.0)
}

fn Detector.is_learned(self, member: Member) -> Bool {
  member.usual.seconds * 2.0 >= @settings.window.float_seconds()
}

// Returns each member's verdict, and notes which are flagged.
fn Detector.compare(edit self, now: Duration) -> List<Verdict?> {
  var positions = List<Int>(), samples = List<Sample>()
  for position, member in @members {
    if member.panel.stale_age(now) is not none or not @is_learned(member) { continue }

    var window = [Tally {}; slots_per_window]
    for slot in 0..slots_per_window {
      window[slot] = member.panel.history.get(@window_start + slot)
    }

    if window.all(tally => tally.seconds == 0.0) { continue }

    positions.push(position)
    samples.push(Sample { usual: member.usual, window })
  }

  var verdicts: List<Verdict?> = List.filled(@members.size, none)
  for index, verdict in shares.compare(samples, @flag_limit) {
    verdicts[positions[index]] = verdict
    if verdict?.is_flagged == true {
      @members[positions[index]].suspect_through = @window_start + slots_per_window - 1
    }
  }

  verdicts
}

fn gauge_of(name: Str, source: Panel, share: Share, now: Duration, window: Duration) -> Gauge {
  // A panel that's been silent for too long shows how long, in place of a rate or a flag.
  claim (result.state is :stale(_)) == (now - source.heard_at >= source.stale_after)
  claim if result.state is :stale(age) { age == now - source.heard_at }

  // A rate or a bar is an Amount, so one that was negative or not a number would panic.
  claim never panics
  claim if result.state is :live(rate, _) { identical(source.rate(), some(rate)) }

  state: State = match (source.stale_age(now), source.rate()) {
    (some(age), _) => :stale(age)
    (none, some(rate)) => :live(rate, share)
    (none, none) => :measuring
  }

  restart_age = if source.restarted_at is some(at) and now - at < window { now - at } else { none }
  Gauge { name, state, trend: trend_of(source, now), restart_age }
}

// Leaves out the slot that's still filling, and any that was measured too briefly to mean much.
fn trend_of(source: Panel, now: Duration) -> List<Amount?> {
  first = source.history.slot_at(now) - trend_slots
  List.filled_by(trend_slots, index => {
    tally = source.history.get(first + index)
    if tally.seconds * 4.0 < source.history.slot_time.float_seconds() { return none }
    tally.rate()?.value
  })
}
