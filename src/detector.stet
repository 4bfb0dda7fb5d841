// All the panels that the console has reported, and what each one's gauge should say.
import ./gauge { Gauge, Share }
import ./memory { Memory, Remembered }
import ./meter { Measured }
import ./panel { Panel, Settings }
import ./pattern { Total }
import ./pauses { Pauses }
import ./shares { Sample, Usual, Verdict }
import ./slots { Tally, kept_slots, slots_per_window }
import ./stretches { Edge, Span }

pub type Sigmas = F64 where it > 0.0, "must be above 0"

type Member {
  name: Text,
  panel: Panel,
  joined_at: Duration,
  usual: Usual,
  // Whether an earlier session had learned its share.
  was_known: Bool = false,
  // Nothing up to this slot is learned. It covers each window in which the panel was flagged, so a
  // fault doesn't become usual however long it lasts.
  suspect_through: Int = -1,
}

// A panel that has reported in this session, by its position among the members, or else in an
// earlier one.
type Row = reported(Size) | awaited(Remembered)

pub type Detector {
  settings: Settings,
  flag_limit: Sigmas,
  members: List<Member> = [],
  positions: Map<Text, Size> = Map(),
  // The panels of earlier sessions, as they were until they reported in this one.
  remembered: Map<Text, Remembered>,
  // When each of these panels lost its row. It stays a member, since what it counted before it fell
  // silent has a part in how the others are judged and learned, and its old totals may be printed
  // again.
  dropped: Map<Text, Duration> = Map(),
  // The first slot of the window that the panels are compared over.
  window_start: Int,
}

pub fn Detector.new(
  take settings: Settings,
  flag_limit: Sigmas,
  earlier: Memory = Memory {},
) -> Detector {
  Detector {
    settings,
    flag_limit,
    remembered: Map.of(earlier.panels, known => (known.name, known)),
    // Known shares are compared from the start, so the window mustn't reach past what's measured.
    window_start: if earlier.panels.any(known => known.is_known) { -slots_per_window } else { 0 },
  }
}

pub fn Detector.panel(self, name: Str) -> read Panel? { @members[try @positions.get(name)].panel }

// The remembered panels in their old order, and then the others as they first reported.
fn Detector.rows(self) -> List<Row> {
  claim if @remembered.size == 0 and @dropped.size == 0 {
    result.size == @members.size
      and every position, row in result { row is :reported(found) and found == position }
  }

  claim if @remembered.size == 0 {
    every position, member in @members {
      @dropped.has(member.name)
        != any row in result { row is :reported(found) and found == position }
    }
  }

  var rows = List<Row>()
  for name, known in @remembered {
    if @positions.get(name) is some(position) and not @members[position].panel.has_only_history() {
      rows.push(:reported(position))
    } else {
      rows.push(:awaited(known))
    }
  }

  for position, member in @members {
    if @remembered.has(member.name) or @dropped.has(member.name) { continue }
    rows.push(:reported(position))
  }

  rows
}

// `date` is what the wall clock says now.
pub fn Detector.memory(self, now: Duration, date: Moment) -> Memory {
  Memory {
    panels: @rows().map(row => match row {
      :awaited(known) => known
      :reported(position) => {
        member = @members[position]
        Remembered {
          name: member.name,
          last_reading: date - (now - member.panel.readings.heard_at),
          usual: member.usual,
          is_known: @is_learned(member),
        }
      }
    }),
  }
}

pub fn Detector.read(edit self, name: Str, total: Total, at: Duration) {
  // One panel's totals change no other panel.
  claim @members.size >= old @members.size
  claim every position, member in old @members {
    @positions.get(name) == position or identical(@members[position], member)
  }

  if @positions.get(name) is some(position) {
    @members[position].panel.read(total, at)
  } else {
    @positions[name] = @members.size
    @members.push(Member {
      name,
      panel: Panel.new(total, at, @settings),
      joined_at: at,
      usual: @remembered.get(name)?.usual else Usual {},
      was_known: @remembered.get(name)?.is_known == true,
    })
  }
}

// Reads the totals that are being held, since no more will join them.
pub fn Detector.finish(edit self) {
  for edit member in @members { member.panel.catch_up(forever) }
}

// A panel as it was, or none if it hadn't appeared.
pub type Snapshot { pub readonly name: Text, panel: Panel?, dropped_at: Duration? }

pub fn Detector.snapshot(self, name: Str) -> Snapshot {
  Snapshot {
    name,
    panel: @positions.get(name).map(position => @members[position].panel),
    dropped_at: @dropped.get(name),
  }
}

// What had been measured for good. None of a dropped panel's counts are its replacement's.
pub fn Snapshot.settled(self) -> Measured {
  if @panel is some(before) and @dropped_at is none { before.settled() } else { Measured {} }
}

// Takes back the totals that its panel has had since the snapshot.
pub fn Detector.restore(edit self, take snapshot: Snapshot) {
  position = @positions.get(snapshot.name) else return  // `relearn` has removed it.
  if snapshot.dropped_at is some(at) { @dropped[snapshot.name] = at }
  if snapshot.panel is some(before) {
    @members[position].panel = before
  } else {
    _ = @members.remove(position)
    _ = @positions.swap_remove(snapshot.name)
    for later in position..@members.size { @positions[@members[later].name] = later }
  }
}

// Forgets the usual shares and learns them from now on, as after a deliberate change to a panel.
// The panels that haven't reported are forgotten too, and the rest keep their order.
pub fn Detector.relearn(edit self, now: Duration) {
  @members = @rows()
      .filter_map(row => if row is :reported(position) { @members[position] } else { none })
    + @members.filter(member => @dropped.has(member.name))
  @remembered.clear()
  @positions.clear()
  for position, edit member in @members {
    @positions[member.name] = position
    member.usual = Usual {}
    member.was_known = false
    member.suspect_through = member.panel.meter.slots.slot_at(now)
  }
}

// Takes these panels out of the rows and the memory.
pub fn Detector.drop_panels(edit self, names: Set<Text>, now: Duration) {
  proved require every name in names { @is_stale(name, now) }

  claim every name: Text {
    @dropped.has(name) == (names.has(name) or (old @dropped).has(name))
  }

  claim every name: Text {
    identical(
      @remembered.get(name),
      if names.has(name) { none } else { (old @remembered).get(name) },
    )
  }

  // No panel's measurements or usual share change, and nor does the window that they're compared
  // over.
  claim identical(self, Detector { ..old self, dropped: @dropped, remembered: @remembered })

  for name in names { @dropped[name] = now }
  @remembered.retain((name, _) => not names.has(name))
}

pub spec fn Detector.is_stale(self, name: Text, now: Duration) -> Bool {
  any row in @rows() { @is_silent(row, name, now) }
}

// Whether the row is this panel's, and it has gone too long without a reading.
spec fn Detector.is_silent(self, row: Row, name: Text, now: Duration) -> Bool {
  match row {
    :reported(position) => @members.get(position) is some(member)
      and member.name == name
      and now - member.panel.readings.heard_at >= member.panel.readings.stale_after
    :awaited(known) => known.name == name and now >= @settings.stale_after
  }
}

// A dropped panel that reports again is taken for a new one.
fn Detector.admit_replacements(edit self) {
  var names = Set<Text>()
  for name, at in @dropped {
    if @panel(name)?.has_come_back(at) == true { names.add(name) }
  }

  if names.is_empty() { return }

  @dropped.retain((name, _) => not names.has(name))
  @members.sort_by(member => names.has(member.name))
  for position, edit member in @members {
    @positions[member.name] = position
    if not names.has(member.name) { continue }

    member.panel.start_afresh()
    member = Member {
      name: member.name,
      panel: member.panel,
      joined_at: member.panel.readings.heard_at,
      usual: Usual {},
    }
  }
}

// Returns a gauge for each row. `waiting` has the times of totals that have been printed but not
// yet read, since each may belong with the totals before it. Only remembered panels need the
// `date`.
pub fn Detector.review(
  edit self,
  now: Duration,
  date: Moment,
  waiting: Map<Text, Duration> = Map(),
) -> List<Gauge> {
  claim result.size == @rows().size
  claim every index, row in @rows() { describes_row(result[index], row, self, now, date) }
  claim every gauge in result {
    if gauge.state is :stale(_) { @is_stale(gauge.name, now) }
  }

  for edit member in @members { member.panel.catch_up(waiting.get(member.name) else now) }
  @admit_replacements()
  pauses = @pauses(now)
  blurred = @blurred_slots(pauses)
  current = @current_positions(now)
  @move_window(@window_end(current, pauses), blurred, pauses.rose_together())
  verdicts = @compare(now, blurred)
  has_peers = current.count(position => @is_learned(@members[position])) > 1

  var gauges = List<Gauge>()
  rows = @rows()
  for index, row in rows {
    invariant gauges.size == index
    invariant every done in 0..index { describes_row(gauges[done], rows[done], self, now, date) }

    gauges.push(match row {
      :awaited(known) => Gauge.of_awaited(known, now, date, @settings.stale_after)
      :reported(position) => {
        member = @members[position]
        share: Share = match verdicts[position] {
          some(verdict) => :compared(verdict)
          none if rows.size > 1 and not @is_learned(member) => :learning
          none => if has_peers { :waiting } else { :alone }
        }

        Gauge.of_panel(member.name, member.panel, share, now, @settings.window)
      }
    })
  }

  gauges
}

// A panel that hasn't reported is stale once the session is old enough. Its age is that of its last
// reading, and never less than the session's.
spec fn describes_row(
  gauge: Gauge,
  row: Row,
  panels: Detector,
  now: Duration,
  date: Moment,
) -> Bool {
  match row {
    :reported(position) =>
      panels.members.get(position) is some(member) and describes(gauge, member, now)
    :awaited(known) => gauge.name == known.name and match gauge.state {
      :stale(shown) =>
        now >= panels.settings.stale_after and shown == max(date - known.last_reading, now)
      :measuring => now < panels.settings.stale_after
      :live(..) => false
    }
  }
}

// Whether the gauge has this panel's name, and its age if it's stale, or else its own rate.
spec fn describes(gauge: Gauge, member: Member, now: Duration) -> Bool {
  age = now - member.panel.readings.heard_at
  gauge.name == member.name and match gauge.state {
    :stale(shown) => age >= member.panel.readings.stale_after and shown == age
    :live(rate, _) =>
      age < member.panel.readings.stale_after and identical(member.panel.meter.rate(), some(rate))
    :measuring => age < member.panel.readings.stale_after and member.panel.meter.rate() is none
  }
}

fn Detector.pauses(self, now: Duration) -> Pauses {
  var latest_rises = List<Span?>()
  for member in @members {
    if not member.panel.readings.is_stale(now) {
      latest_rises.push(member.panel.meter.stretches.latest_rise())
    }
  }

  Pauses.new(@members.flat_map(member => member.panel.meter.stretches.steady_times()), latest_rises)
}

// The slots from the window on in which the whole detector may have stopped or started. Each
// panel's reports put that at a different time, so they're neither compared nor learned.
fn Detector.blurred_slots(self, pauses: Pauses) -> Set<Int> {
  var blurred = Set<Int>()
  beat = @members.filter_map(member => member.panel.meter.stretches.beat()).min() else 0s
  for member in @members {
    slots = member.panel.meter.slots
    oldest = max(@window_start, member.panel.meter.last_slot() - kept_slots)
    for edge in @edges(member, beat) {
      if not pauses.may_explain(edge.time) { continue }

      first = max(edge.blurred.from / slots.slot_time, oldest)
      for slot in first..=slots.slot_at(edge.blurred.to) {
        if slots.get(slot).seconds > 0.0 { blurred.add(slot) }
      }
    }
  }

  blurred
}

// A remembered panel that has yet to count may be in a pause that began before the session did. Its
// standing total may be a `beat` old, going by the others.
fn Detector.edges(self, member: Member, beat: Duration) -> List<Edge> {
  source = member.panel
  if source.meter.stretches.beat() is not none or not member.was_known {
    return source.meter.stretches.edges()
  }

  time = Span { from: source.meter.measured_to - beat, to: source.meter.measured_to }
  [Edge { time, blurred: time }]
}

// The live panels, apart from any that's a whole window behind, though it may not be stale yet.
fn Detector.current_positions(self, now: Duration) -> List<Int> {
  var live = List.filled_by(@members.size, position => position)
  live.retain(position => not @members[position].panel.readings.is_stale(now))
  newest = live.map(position => @members[position].panel.meter.last_slot()).max() else return []
  live.filter(position => @members[position].panel.meter.last_slot() >= newest - slots_per_window)
}

// The last slot in which most of these panels have been measured, so that neither an early panel
// nor a late one decides it. It stops short of any report that may yet turn out to begin a pause.
fn Detector.window_end(self, positions: [Int], pauses: Pauses) -> Int? {
  measured = positions.map(position => @members[position].panel.meter.last_slot()).sorted()
  var end = try measured.get((measured.size - 1) / 2)
  for position in positions {
    source = @members[position].panel
    if source.meter.stretches.open_edge() is some(edge) and pauses.may_explain(edge) {
      end = min(end, edge.from / source.meter.slots.slot_time - 1)
    }
  }

  end
}

// The slots that the window leaves have been judged, and can be learned.
fn Detector.move_window(edit self, end: Int?, blurred: Set<Int>, rose_together: Bool) {
  start = (end else return) - slots_per_window + 1
  if start <= @window_start { return }

  // A panel that has yet to report has to keep its proportion to those it was learned with.
  awaited = @remembered.values().filter(known => not @positions.has(known.name))
  var usuals = @members.map(member => member.usual) + awaited.map(known => known.usual)
  for slot in @window_start..min(start, @window_start + slots_per_window) {
    if blurred.has(slot) or not @has_counts(slot) or @is_changing(slot, rose_together) { continue }

    tallies = @members.map(member => {
      if slot <= member.suspect_through { Tally {} } else { member.panel.meter.slots.get(slot) }
    })

    shares.learn(edit usuals, tallies + List.filled(awaited.size, Tally {}))
  }

  for position, edit member in @members { member.usual = usuals[position] }
  for index, known in awaited {
    @remembered[known.name] = Remembered { ..known, usual: usuals[@members.size + index] }
  }

  @window_start = start
}

// A slot says nothing about the shares if no panel was counting. A part of a count may only have
// been spread there from before or after a pause.
fn Detector.has_counts(self, slot: Int) -> Bool {
  @members.sum(member => F64(member.panel.meter.slots.get(slot).counts)) >= 1.0
}

// A slot in which a rate changed is compared, since that may be a fault. But it isn't learned,
// since a false share would get a panel flagged, and then be kept for good.
fn Detector.is_changing(self, slot: Int, rose_together: Bool) -> Bool {
  @members.any(member => {
    slot_time = member.panel.meter.slots.slot_time
    time = Span { from: slot_time * slot, to: slot_time * (slot + 1) }
    slot > member.suspect_through and member.panel.meter.changes.blur(time, rose_together)
  })
}

fn Detector.is_learned(self, member: Member) -> Bool {
  member.usual.seconds * 2.0 >= @settings.window.float_seconds() or member.was_known
}

// Returns each member's verdict, and notes which are flagged.
fn Detector.compare(edit self, now: Duration, blurred: Set<Int>) -> List<Verdict?> {
  var positions = List<Int>(), samples = List<Sample>()
  for position, member in @members {
    if member.panel.readings.is_stale(now) or not @is_learned(member) { continue }

    var window = [Tally {}; slots_per_window]
    for slot in 0..slots_per_window {
      if blurred.has(@window_start + slot) { continue }
      window[slot] = member.panel.meter.slots.get(@window_start + slot)
    }

    if window.all(tally => tally.seconds == 0.0) { continue }

    positions.push(position)
    samples.push(Sample { usual: member.usual, window })
  }

  // If two disagree, a third that has only just begun to report is about to show which is at fault.
  awaits_third = samples.size == 2 and @current_positions(now).any(position => {
    member = @members[position]
    not positions.has(position)
      and member.was_known
      and now - member.joined_at < @settings.window * 2
  })

  var verdicts: List<Verdict?> = List.filled(@members.size, none)
  for index, verdict in shares.compare(samples, @flag_limit) {
    verdicts[positions[index]] = verdict
    if verdict?.is_flagged == true {
      @members[positions[index]].suspect_through = @window_start + slots_per_window - 1
      if awaits_third { verdicts[positions[index]] = none }
    }
  }

  verdicts
}
