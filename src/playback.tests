// A session of a run on a simulated clock, with all that it shows and records.
import time
import extra/tui
import ./memory { Memory }
import ./record { Batch }
import ./reports { is_flagged, lines_of, rate_in, row_of, usual_share_in }
import ./session { Session, Settings }

pub data Playback { session: Session, next_ms: Int = 0, written: Batch = Batch {} }

pub fn Playback.new(earlier: Memory = Memory {}) -> Playback {
  var session = Session.new(80, 24, Settings {})
  session.carry_on(earlier, Moment.epoch())
  Playback { session }
}

// The console prints `output(ms)` every 50 ms, and there are four reviews a second.
pub fn Playback.play(edit self, until: Duration, output: fn(Int) -> Text) {
  while @next_ms <= until.ms() {
    (now, text) = (1ms * @next_ms, output(@next_ms))
    if not text.is_empty() { _ = @session.show_output(text, now) }
    if @next_ms % 250 == 0 { @session.review(now, Moment.epoch() + now) }
    @next_ms += 50
  }

  @written.add(@session.take_batch())
}

// Returns what the console gets of these keys.
pub fn Playback.press(edit self, bytes: [u8]) -> List<u8> {
  var keys = tui.InputParser.new(4096), sent = List<u8>()
  keys.push(bytes)
  keys.flush()
  now = 1ms * @next_ms
  while keys.next() is some(event) {
    sent.extend(@session.handle_input(event, keys.last_bytes(), now, Moment.epoch() + now))
  }

  @written.add(@session.take_batch())
  sent
}

pub fn Playback.finish(edit self) {
  now = 1ms * @next_ms
  @session.finish(now, Moment.epoch() + now)
  @written.add(@session.take_batch())
}

// A panel's gauge, with one space between its words. It's empty if the panel has no row.
pub fn Playback.gauge(self, name: Str) -> Text {
  screen = @session.frame().text()
  number = screen.lines().find_where(line => line.starts_with(" {name} ")) else return ""
  row_of(screen, number)
}

pub fn Playback.says(self, name: Str, word: Str) -> Bool { @gauge(name).words().has(word) }

pub fn Playback.rate(self, name: Str) -> F64? { rate_in(@gauge(name)) }

pub fn Playback.usual_share(self, name: Str) -> F64? { usual_share_in(@gauge(name)) }

// A panel's lines in events.csv, each with its time in the session.
pub fn Playback.events(self, name: Str) -> List<(Duration, Text)> {
  @written.events.lines().filter_map(line => {
    (date, event) = line.cut_text(",{name},")
    word = try event
    ((try time.parse(date)) - Moment.epoch(), "{word}")
  })
}

pub fn Playback.times_of(self, name: Str, event: Str) -> List<Duration> {
  @events(name).filter_map(((at, word)) => if word == event { at } else { none })
}

pub fn Playback.was_flagged(self, name: Str) -> Bool {
  lines_of(name, @written.events).any(event => is_flagged(event))
}

// What a panel's rows in counts.csv add up to.
pub fn Playback.counts(self, name: Str) -> Int {
  rows = lines_of(name, @written.counts)
  rows.sum(row => row.cut(',').0.to_int() else panic("a row has whole counts"))
}
