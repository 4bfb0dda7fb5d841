// When a panel has reported, and so how often it does and whether it's stale.
//
// A reading is a total that's taken for a live report. An old total that's printed again isn't one.
import ./counter { settling_time }
import ./intervals { Intervals }
import ./piece { piece_gap }

pub type Readings {
  pub readonly stale_after: Duration,
  // The last reading in a piece of output that has been read to its end.
  pub readonly read_at: Duration,
  // What the panel's age runs from. It's `read_at`, or the time of a lone total that came before
  // the panel went stale and is being held. So the wait for the end of a piece doesn't make a
  // punctual panel stale.
  pub readonly heard_at: Duration,
  // The last reading that wasn't doubted.
  pub readonly believed_at: Duration,
  // The time between the last two. It follows a console that changes its pace at once, so it says
  // when the next report is due.
  pub latest_interval: Duration,
  // The last few of those times. One long wait doesn't move them, so they say what's a silence.
  pub readonly recent_intervals: Intervals = Intervals.new(),
  // Whether the last reading came with other totals, as on a fast or a buffered console.
  pub are_bunched: Bool = true,
  // When a stale panel's total was last printed again.
  repeated_at: Duration? = none,
}
  claim @read_at <= @heard_at

// `at` is the time of the first.
pub fn Readings.new(at: Duration, stale_after: Duration) -> Readings {
  Readings { stale_after, read_at: at, heard_at: at, believed_at: at, latest_interval: stale_after }
}

pub fn Readings.forget_intervals(edit self) {
  @latest_interval = @stale_after
  @recent_intervals = Intervals.new()
}

// The age of the last reading, if that's too long ago.
pub fn Readings.stale_age(self, now: Duration) -> Duration? {
  age = now - @heard_at
  if age >= @stale_after { age } else { none }
}

pub fn Readings.is_stale(self, now: Duration) -> Bool { @stale_age(now) is not none }

// Lets a total that's being held pass for a reading, until `take_back_held`.
pub fn Readings.note_held(edit self, at: Duration) {
  proved require @read_at <= at

  if not @is_stale(at) { @heard_at = at }
}

pub fn Readings.take_back_held(edit self) { @heard_at = @read_at }

// What that makes of it, for claims.
pub spec fn Readings.without_held(self) -> Readings { Readings { ..self, heard_at: @read_at } }

pub fn Readings.note_believed(edit self, at: Duration) {
  proved require @read_at <= at

  @heard_at = at
  @believed_at = at
}

// The panel isn't silent while new totals are being checked, but that can't go on forever.
pub fn Readings.note_doubted(edit self, at: Duration) {
  proved require @read_at <= at

  if not @is_stale(at) and at - @believed_at < @stale_after + settling_time { @heard_at = at }
}

// Notes that a stale panel's total was printed again, and returns whether that keeps happening. A
// console that redraws its screen does it once, which shouldn't bring the panel back to life.
pub fn Readings.note_repeat(edit self, at: Duration) -> Bool {
  if @repeated_at is some(before) and at - before < @stale_after { return at - before >= piece_gap }

  @repeated_at = at
  false
}

// Call it once a piece of output has been read. Its last reading, if it had one, then stands.
pub fn Readings.end_piece(edit self, was_bunched: Bool) {
  if @heard_at <= @read_at { return }

  @are_bunched = was_bunched
  @latest_interval = @heard_at - @read_at
  @recent_intervals.add(@latest_interval)
  @read_at = @heard_at
}
