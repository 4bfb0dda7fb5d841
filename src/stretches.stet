// When one panel was counting steadily, and when it may have stopped or started.
//
// A rise doesn't say when its counts came, so they're spread evenly since the report before. That's
// false of the first and the last rise of a stretch of counting, which are its edges. The latest
// report is an edge too, until the next shows that nothing had changed.
import ./intervals { Intervals }
import ./slots { Amount }

// A total that rises by less than this on average often stands still by chance. So it can't show a
// pause, and its counts are too few for their timing to matter.
const least_bright_rise = 5.0

// With fewer counts than this in a rise, a pause of two reports can't be told from noise.
const least_telling_rise = 20.0

// The least part of its pace that a late rise and the one before must show between them, for no
// counts to be missing. A pause of two reports takes at least half, while a console that has
// printed one total twice may seem to have lost a third. After a longer wait, less is allowed for.
const least_part_after_one_missed = 0.6
const least_part_after_more = 0.85

pub data Span { from: Duration, to: Duration }

pub fn Span.length(self) -> Duration { @to - @from }

// Counting may have stopped or started in `time`. If the whole detector's did, shares are false in
// `blurred`, which allows for a dim panel whose report came later.
pub data Edge { time: Span, blurred: Span }

pub data Rise {
  time: Span,
  counts: Amount,
  // When the panel had last been read, and when its total had last changed.
  read_at: Duration,
  changed_at: Duration,
  // A surge is measured over more than one report. This is the time of the last but one.
  doubted_at: Duration?,
  was_doubted: Bool,
}

// The longest that the total may have stood still.
fn Rise.wait(self) -> Duration {
  at = @doubted_at else @time.to
  max(at - @time.from, @time.to - at)
}

// Rises with no pause between them.
data Stretch {
  // From the last measurement before the stretch, to the end of its first rise.
  start: Span,
  // From this time on it has had enough counts to show any pause.
  steady_from: Duration,
  last: Rise,
  // A moving average of the rate, leaving out the first rise and the last.
  pace: F64? = none,
  // The usual time between the panel's rises.
  beat: Duration,
  follows_silence: Bool,
  counts: F64,
  rises: F64 = 1.0,
}

// Whether it's a lone change whose counts aren't known, as after a leap or a restart.
fn Stretch.is_jump(self) -> Bool { @counts == 0.0 }

fn Stretch.has_edges(self) -> Bool {
  @counts >= least_bright_rise * @rises or @is_jump() or @follows_silence
}

fn Stretch.is_telling(self) -> Bool { @counts >= least_telling_rise * @rises }

// A late rise may only mean that the console is irregular, so it ends the stretch only if counts
// may be missing. To be sure that none are, a standard deviation is taken off those that came.
fn Stretch.goes_on_with(self, next: Rise, longest_beat: Duration) -> Bool {
  if @is_jump() or next.counts == 0.0 or next.time.from != @last.time.to { return false }

  // A console's timing may be off by a quarter.
  if next.wait() > longest_beat * 5 / 4 { return false }

  // To the nearest beat, a punctual rise has waited for one, and one after a missed report for two.
  if next.wait() <= @beat * 3 / 2 { return true }

  has_missed_one = next.wait() <= @beat * 5 / 2
  if has_missed_one and not @is_telling() and next.counts < least_telling_rise { return true }

  pace = @pace else return false
  least_part = if has_missed_one { least_part_after_one_missed } else { least_part_after_more }
  counts = @last.counts + next.counts
  counts - counts.sqrt() >= least_part * pace * (next.time.to - @last.time.from).float_seconds()
}

fn Stretch.extend(edit self, next: Rise, beat: Duration) {
  seconds = @last.time.length().float_seconds()
  if @rises > 1.0 and seconds > 0.0 {
    rate = @last.counts / seconds
    @pace = ((@pace else rate) + rate) / 2.0
  }

  if not @is_telling() { @steady_from = next.time.to }
  @last = next
  @beat = beat
  @counts += next.counts
  @rises += 1.0
}

pub type Stretches {
  window: Duration,
  stale_after: Duration,
  // All but the last have edges.
  stretches: List<Stretch> = [],
  beats: Intervals = Intervals.new(),
  measured_to: Duration = 0s,
}

pub fn Stretches.new(window: Duration, stale_after: Duration) -> Stretches {
  Stretches { window, stale_after }
}

pub fn Stretches.clear(edit self) { self = Stretches.new(@window, @stale_after) }

// The usual time between rises, or none if the total has yet to move.
pub fn Stretches.beat(self) -> Duration? { @stretches.last()?.beat }

// Call it for every measurement, with counts or without.
pub fn Stretches.note_measurement(edit self, to: Duration) { @measured_to = to }

// Call it before the rise is measured. `reports` has the times between the panel's readings.
pub fn Stretches.add(edit self, rise: Rise, reports: Intervals) {
  claim never panics

  longest_beat = @longest_beat(reports)
  if rise.time.from == rise.changed_at and rise.counts > 0.0 { @beats.add(rise.time.length()) }
  beat = min(@beats.usual() else longest_beat, longest_beat)
  if edit @stretches.last() is some(stretch) and stretch.goes_on_with(rise, longest_beat) {
    stretch.extend(rise, beat)
    return
  }

  oldest = rise.time.from - @window * slots.kept_slots / slots.slots_per_window
  @stretches.retain(stretch => stretch.has_edges() and stretch.last.time.to >= oldest)
  start = Span { from: @measured_to, to: rise.time.to }
  follows_silence = rise.time.to - rise.read_at >= @window
  @stretches.push(Stretch {
    start,
    steady_from: start.to,
    last: rise,
    beat,
    follows_silence,
    counts: rise.counts,
  })
}

// Pauses that come close together mustn't pass for a slow beat. One of a window's length leaves
// over two thirds of that between rises, which is late unless the panel is never any quicker.
fn Stretches.longest_beat(self, reports: Intervals) -> Duration {
  known = if @beats.is_full() { @beats } else { reports }
  quickest = known.shortest() else 0s
  is_silence = quickest >= @stale_after and not @beats.is_full()
  if is_silence { @window / 2 } else { max(@window / 2, quickest) }
}

// The times in which the panel was surely counting, so the detector can't have been paused.
pub fn Stretches.steady_times(self) -> List<Span> {
  @stretches.filter_map(stretch => {
    time = Span { from: stretch.steady_from, to: stretch.last.time.from }
    if stretch.is_telling() and time.from < time.to { time } else { none }
  })
}

// The time of the last rise, unless the total has stood still since.
pub fn Stretches.latest_rise(self) -> Span? {
  time = (try @stretches.last()).last.time
  if time.to >= @measured_to { time } else { none }
}

// The edge that the next report may settle. A dim panel has none.
pub fn Stretches.open_edge(self) -> Span? {
  stretch = try @stretches.last_where(each => each.has_edges())
  @latest_rise() else Span { from: @measured_to - stretch.beat, to: @measured_to }
}

// A standing total may have been read a beat before it was printed, so a start may be that early.
pub fn Stretches.edges(self) -> List<Edge> {
  var edges = List<Edge>()
  for stretch in @stretches {
    if not stretch.has_edges() { continue }

    // A stretch's only beat may have been a long silence.
    beat = min(stretch.beat, @window / 2)
    (start, stop) = (Span { ..stretch.start, from: stretch.start.from - beat }, stretch.last.time)
    edges.push(Edge { time: start, blurred: start })
    edges.push(Edge { time: stop, blurred: Span { ..stop, to: stop.to + beat } })
  }

  if @open_edge() is some(time) { edges.push(Edge { time, blurred: time }) }
  edges
}
