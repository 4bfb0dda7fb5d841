// Plays a session on a simulated clock, and keeps all that it records.
import time
import extra/tui { Dimension }
import ./memory { Memory }
import ./record { Batch }
import ./reports { is_flagged, lines_of, rate_in, row_of, usual_share_in }
import ./session { Session, Settings }

pub const menu_key = "\u{1d}"
pub const relearn_keys = "{menu_key}ry"
pub const drop_keys = "{menu_key}dy"

// When the gauges are reviewed. The defaults are the wrapper's own times.
pub data Reviews { period: Duration = 250ms, first: Duration = 0s }

pub data Playback {
  session: Session,
  reviews: Reviews = Reviews {},
  began: Moment = Moment.epoch(),
  now: Duration = 0s,
  written: Batch = Batch {},
}

// A session without `--run`.
pub fn Playback.new(
  settings: Settings = Settings {},
  columns: Dimension = 80,
  rows: Dimension = 24,
  reviews: Reviews = Reviews {},
) -> Playback {
  Playback { session: Session.new(columns, rows, settings), reviews }
}

pub fn Playback.of_run(
  earlier: Memory = Memory {},
  settings: Settings = Settings {},
  reviews: Reviews = Reviews {},
  began: Moment = Moment.epoch(),
) -> Playback {
  var playback = Playback { session: Session.new(80, 24, settings), reviews, began }
  playback.session.carry_on(earlier, began)
  playback.collect()
  playback
}

fn Playback.date(self) -> Moment { @began + @now }
fn Playback.collect(edit self) { @written.add(@session.take_batch()) }

// Sets the clock for the next step, as in `playback.at(40s).review()`.
pub fn Playback.at(edit self, now: Duration) -> edit Playback {
  @now = now
  self
}

pub fn Playback.print(edit self, output: [u8]) { _ = @session.show_output(output, @now) }

pub fn Playback.review(edit self) {
  @session.review(@now, @date())
  @collect()
}

// Returns what the console gets of these keys.
pub fn Playback.press(edit self, bytes: [u8]) -> List<u8> {
  var keys = tui.InputParser.new(4096), sent = List<u8>()
  keys.push(bytes)
  keys.flush()
  while keys.next() is some(event) {
    sent.extend(@session.handle_input(event, keys.last_bytes(), @now, @date()))
  }

  @collect()
  sent
}

pub fn Playback.finish(edit self) {
  @session.finish(@now, @date())
  @collect()
}

// The console prints `output(ms)` every 50 ms. The clock is left at the step after `until`.
pub fn Playback.play(edit self, until: Duration, output: fn(Int) -> Text) {
  while @now <= until {
    text = output(@now.ms())
    if not text.is_empty() { @print(text) }
    if @now.ms() % @reviews.period.ms() == @reviews.first.ms() { @review() }
    @now += 50ms
  }
}

// The same, for a console that prints `output(second)` on each second.
pub fn Playback.play_seconds(edit self, until: Duration, output: fn(Int) -> Text) {
  @play(until, ms => if ms % 1000 == 0 { output(ms / 1000) } else { "" })
}

// Reviews the gauges at once, and then after each period of the wait.
pub fn Playback.print_and_wait(edit self, output: Str, wait: Duration) {
  @print(output)
  @review()
  for _ in 0..wait / @reviews.period {
    @now += @reviews.period
    @review()
  }
}

// Prints `output` at each second, and half a second later gives `look` the rows of A, B and C, once
// they've all appeared.
pub fn watch_rows(
  seconds: Int,
  output: fn(Int) -> Text,
  look: fn(Int, [Text]),
  settings: Settings = Settings {},
) {
  var playback = Playback.new(settings, 60, 10, Reviews { period: 1s, first: 500ms })
  for second in 0..=seconds {
    playback.play_seconds(1s * second + 500ms, output)
    if second >= 10 { look(second, playback.rows()) }
  }
}

pub fn Playback.screen(self) -> Text { @session.frame().text() }

// The first three rows under the heading.
pub fn Playback.rows(self) -> List<Text> {
  screen = @screen()
  [1, 2, 3].map(number => row_of(screen, number))
}

// A panel's gauge, with one space between its words. It's empty if the panel has no row.
pub fn Playback.gauge(self, name: Str) -> Text {
  screen = @screen()
  number = screen.lines().find_where(line => line.starts_with(" {name} ")) else return ""
  row_of(screen, number)
}

pub fn Playback.says(self, name: Str, word: Str) -> Bool { @gauge(name).words().has(word) }

pub fn Playback.rate(self, name: Str) -> F64? { rate_in(@gauge(name)) }

pub fn Playback.usual_share(self, name: Str) -> F64? { usual_share_in(@gauge(name)) }

// A panel's lines in events.csv, each with its time in the session.
pub fn Playback.events(self, name: Str) -> List<(Duration, Text)> {
  @written.events.lines().filter_map(line => {
    (date, event) = line.cut_text(",{name},")
    word = try event
    ((try time.parse(date)) - @began, "{word}")
  })
}

pub fn Playback.times_of(self, name: Str, event: Str) -> List<Duration> {
  @events(name).filter_map(((at, word)) => if word == event { at } else { none })
}

pub fn Playback.was_flagged(self, name: Str) -> Bool {
  lines_of(name, @written.events).any(event => is_flagged(event))
}

// What a panel's rows in counts.csv add up to.
pub fn Playback.counts(self, name: Str) -> Int {
  rows = lines_of(name, @written.counts)
  rows.sum(row => row.cut(',').0.to_int() else panic("a row has whole counts"))
}
