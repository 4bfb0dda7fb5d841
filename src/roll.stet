// The roll of a detector's panels: which there are, which of them have rows, and in what order.
import ./memory { Memory, Remembered }
import ./meter { Measured }
import ./panel { Panel, Settings }
import ./pattern { Total }
import ./shares { Usual }

// A panel that has had a total in this session, and what has been learned of it.
pub data Member {
  panel: Panel,
  joined_at: Duration,
  usual: Usual = Usual {},
  // Whether an earlier session had learned its share.
  was_known: Bool = false,
  // Nothing up to this slot is learned. It covers each window in which the panel was flagged, so a
  // fault doesn't become usual however long it lasts.
  unlearned_through: Int = -1,
}

// A panel that has reported in this session, by its position among the members, or else in an
// earlier one.
pub type Row = reported(Size) | awaited(Remembered)

// Each map is by the panel's name, and says one thing of it, so none has to follow another.
pub type Roll {
  pub readonly settings: Settings,
  pub readonly members: Map<Text, Member> = Map(),
  // The panels of earlier sessions, as they were until they reported in this one.
  remembered: Map<Text, Remembered>,
  // When each of these panels lost its row. It stays a member, since what it counted before it fell
  // silent has a part in how the others are judged and learned, and its old totals may be printed
  // again.
  dropped: Map<Text, Duration> = Map(),
}

pub fn Roll.new(take settings: Settings, earlier: Memory) -> Roll {
  Roll { settings, remembered: Map.of(earlier.panels, known => (known.name, known)) }
}

pub fn Roll.panel(self, name: Str) -> read Panel? { (try @members.get(name)).panel }

pub fn Roll.member_at(self, position: Int) -> read Member { @members.value_at(position) }

// The remembered panels in their old order, and then the others as they first reported.
pub fn Roll.rows(self) -> List<Row> {
  claim if @remembered.size == 0 and @dropped.size == 0 {
    result.size == @members.size
      and every position, row in result { row is :reported(found) and found == position }
  }

  claim if @remembered.size == 0 {
    every position in 0..@members.size {
      @dropped.has(@members.key_at(position))
        != any row in result { row is :reported(found) and found == position }
    }
  }

  var rows = List<Row>()
  for name, known in @remembered {
    if @members.position(name) is some(position)
        and not @member_at(position).panel.has_only_history() {
      rows.push(:reported(position))
    } else {
      rows.push(:awaited(known))
    }
  }

  for position in 0..@members.size {
    name = @members.key_at(position)
    if @remembered.has(name) or @dropped.has(name) { continue }
    rows.push(:reported(position))
  }

  rows
}

pub fn Roll.is_learned(self, member: Member) -> Bool {
  member.usual.seconds * 2.0 >= @settings.window.float_seconds() or member.was_known
}

// `date` is what the wall clock says now.
pub fn Roll.memory(self, now: Duration, date: Moment) -> Memory {
  Memory {
    panels: @rows().map(row => match row {
      :awaited(known) => known
      :reported(position) => {
        member = @member_at(position)
        Remembered {
          name: @members.key_at(position),
          last_reading: date - (now - member.panel.readings.heard_at),
          usual: member.usual,
          is_known: @is_learned(member),
        }
      }
    }),
  }
}

pub fn Roll.read(edit self, name: Str, total: Total, at: Duration) {
  // One panel's totals change no other panel, and move none.
  claim @members.size >= old @members.size
  claim every position in 0..old @members.size {
    @members.key_at(position) == (old @members).key_at(position)
      and (@members.key_at(position) == name
        or identical(@members.value_at(position), (old @members).value_at(position)))
  }

  if edit @members.get(name) is some(member) {
    member.panel.read(total, at)
  } else {
    @members[name] = Member {
      panel: Panel.new(total, at, @settings),
      joined_at: at,
      usual: @remembered.get(name)?.usual else Usual {},
      was_known: @remembered.get(name)?.is_known == true,
    }
  }
}

// Reads the totals that are being held, if no more can join them. `waiting` has the times of totals
// that have been printed but not yet read, since each may belong with the totals before it.
pub fn Roll.catch_up(edit self, now: Duration, waiting: Map<Text, Duration> = Map()) {
  for name, edit member in @members { member.panel.catch_up(waiting.get(name) else now) }
}

// The usual shares of the members, and then of the remembered panels that have had no total.
pub fn Roll.usuals(self) -> List<Usual> {
  @members.map((_, member) => member.usual)
    + @remembered.filter_map((name, known) => if @members.has(name) { none } else { known.usual })
}

// They're in the order that `usuals` gave them.
pub fn Roll.set_usuals(edit self, usuals: [Usual]) {
  for position in 0..@members.size { @members.value_at(position).usual = usuals[position] }

  var next = @members.size
  for name, edit known in @remembered {
    if @members.has(name) { continue }
    known.usual = usuals[next]
    next += 1
  }
}

pub fn Roll.note_flag(edit self, position: Int, through_slot: Int) {
  @members.value_at(position).unlearned_through = through_slot
}

// A panel as it was, or none if it hadn't appeared.
pub type Snapshot { pub readonly name: Text, panel: Panel?, dropped_at: Duration? }

pub fn Roll.snapshot(self, name: Str) -> Snapshot {
  Snapshot { name, panel: @panel(name), dropped_at: @dropped.get(name) }
}

// What had been measured for good. None of a dropped panel's counts are its replacement's.
pub fn Snapshot.settled(self) -> Measured {
  if @panel is some(before) and @dropped_at is none { before.settled() } else { Measured {} }
}

// Takes back the totals that its panel has had since the snapshot.
pub fn Roll.restore(edit self, take snapshot: Snapshot) {
  if not @members.has(snapshot.name) { return }  // `relearn` has removed it.
  if snapshot.dropped_at is some(at) { @dropped[snapshot.name] = at }
  if snapshot.panel is some(before) {
    @members[snapshot.name].panel = before
  } else {
    @members.retain((name, _) => name != snapshot.name)
  }
}

// Forgets the usual shares and learns them from now on, as after a deliberate change to a panel.
// The panels that haven't reported are forgotten too, and the rest keep their order.
pub fn Roll.relearn(edit self, now: Duration) {
  names = @rows()
      .filter_map(row => if row is :reported(at) { copy @members.key_at(at) } else { none })
    + @members.keys().filter(name => @dropped.has(name))
  var before = replace(edit @members, Map())
  @remembered.clear()
  for name in names {
    Member { panel, joined_at, .. } = before.swap_remove(name) else panic("each is a member once")
    unlearned_through = panel.meter.slots.slot_at(now)
    @members[name] = Member { panel, joined_at, unlearned_through }
  }
}

// Takes these panels out of the rows and the memory.
pub fn Roll.drop_panels(edit self, names: Set<Text>, now: Duration) {
  proved require every name in names { @is_stale(name, now) }

  claim every name: Text {
    @dropped.has(name) == (names.has(name) or (old @dropped).has(name))
  }

  claim every name: Text {
    identical(
      @remembered.get(name),
      if names.has(name) { none } else { (old @remembered).get(name) },
    )
  }

  // No panel's measurements or usual share change. The window that they're compared over isn't the
  // roll's, so it can't either.
  claim identical(self, Roll { ..old self, dropped: @dropped, remembered: @remembered })

  for name in names { @dropped[name] = now }
  @remembered.retain((name, _) => not names.has(name))
}

pub spec fn Roll.is_stale(self, name: Text, now: Duration) -> Bool {
  any row in @rows() { @is_silent(row, name, now) }
}

// Whether the row is this panel's, and it has gone too long without a reading.
spec fn Roll.is_silent(self, row: Row, name: Text, now: Duration) -> Bool {
  match row {
    :reported(position) => position < @members.size
      and @members.key_at(position) == name
      and now - @members.value_at(position).panel.readings.heard_at
        >= @members.value_at(position).panel.readings.stale_after
    :awaited(known) => known.name == name and now >= @settings.stale_after
  }
}

// A dropped panel that reports again is taken for a new one, and goes to the end.
pub fn Roll.admit_replacements(edit self) {
  var names = Set<Text>()
  for name, at in @dropped {
    if @panel(name)?.has_come_back(at) == true { names.add(name) }
  }

  if names.is_empty() { return }

  @dropped.retain((name, _) => not names.has(name))
  var replacements = List<(Text, Member)>()
  for (name, member) in take replace(edit @members, Map()).into_list() {
    if names.has(name) { replacements.push((name, member)) } else { @members[name] = member }
  }

  for (name, member) in take replacements {
    var source = take member.panel
    source.start_afresh()
    joined_at = source.readings.heard_at
    @members[name] = Member { panel: source, joined_at }
  }
}
