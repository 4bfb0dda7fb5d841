// What becomes of a dropped panel when the console prints its name again.
import extra/tui
import ./memory { Memory }
import ./panel
import ./pattern { Total }
import ./pretend { Form }
import ./session { Session, Settings }

// A session of a run, which is reviewed four times a second.
type Bench { session: Session, now: Duration = 0s }

fn Bench.new(earlier: Memory = Memory {}) -> Bench {
  var session = Session.new(80, 24, Settings { panels: panel.Settings { window: 6s } })
  session.carry_on(earlier, Moment.epoch())
  Bench { session }
}

fn Bench.print(edit self, output: Str, then_wait: Duration) {
  _ = @session.show_output(output, @now)
  @session.review(@now)
  for _ in 0..then_wait / 250ms {
    @now += 250ms
    @session.review(@now)
  }
}

fn Bench.choose(edit self, key: Char) {
  for event in [
    tui.Event.key(:char(']'), :ctrl),
    :key(:char(key), :plain),
    :key(:char('y'), :plain),
  ] {
    _ = @session.handle_input(event, [], @now, Moment.epoch())
  }
}

fn Bench.row(self) -> Text { @session.frame().text().lines()[1].words().list().join(" ") }
fn Bench.is_empty(self) -> Bool { @row().starts_with("Waiting for a line like") }

// Ends the session, and returns what its rows add up to.
fn Bench.recorded_counts(edit self) -> Int {
  @session.finish(@now, Moment.epoch())
  @session.take_batch().counts
    .lines()
    .sum(row => row.split(',').list()[2].to_int() else panic("a row has whole counts"))
}

fn line(total: Int) -> Text { "panel B: {total}\r\n" }

const old_totals: List<Total> = List.filled_by(21, second => 10_000 + 100 * second)

// B measures 1,900 counts and is dropped, in that session or the next.
fn without_b(is_next_session: Bool = false) -> Bench {
  var bench = Bench.new()
  for total in old_totals { bench.print(line(total), 1s) }
  if is_next_session {
    bench = Bench.new(bench.session.take_batch().memory else panic("a window has passed"))
  }

  bench.print("", 30s)
  bench.choose('d')
  expect bench.is_empty()
  bench
}

test "no history brings a dropped panel back, before r or after it" {
  (form, is_next_session) = (each(Form.all), each(false, true))
  var bench = without_b(is_next_session)
  for round in 0..3 {
    if round == 2 { bench.choose('r') }
    for total in pretend.history(form, old_totals) { bench.print(line(total), 0s) }
    bench.print("", 10s)
    expect bench.is_empty()
  }

  expect bench.recorded_counts() == if is_next_session { 0 } else { 1900 }
}

test "nor does one old line" {
  var bench = without_b()
  if each(false, true) { bench.choose('r') }
  bench.print(line(each(10_000, 11_000, 12_000)), 10s)
  expect bench.is_empty()
}

test "nor does a number that turns out not to be a total" {
  is_next_session = each(false, true)
  var bench = without_b(is_next_session)
  bench.print("panel B: 15100", 10s)
  expect bench.row().starts_with("B - measuring")
  bench.print(".5 V\r\n", 10s)
  expect bench.is_empty()
  expect bench.recorded_counts() == if is_next_session { 0 } else { 1900 }
}

// Reports ten times a second, and is expected to have its row from `due` on.
fn Bench.report_quickly(edit self, first: Int, due: Duration) {
  for tenth in 0..130 {
    @print(line(first + 5 * tenth), 0s)
    @now += 100ms
    if 100ms * tenth >= due { expect @row().starts_with("B ") }
  }

  expect @row().starts_with("B 50.00 ")
}

test "a replacement on a fast console gets its row as soon as a stale panel would come back" {
  is_next_session = each(false, true)
  var bench = without_b(is_next_session)

  // If the console has only now become fast, its output is first held for five seconds.
  bench.report_quickly(5000, if is_next_session { 6s } else { 10.1s })
  bench.print("", 30s)
  bench.choose('d')
  expect bench.is_empty()
  bench.report_quickly(0, 6s)
}

test "the reading that takes a replacement past the old total is left out, as after a restart" {
  var bench = without_b()
  for total in [1, 2401, 4801, 7201, 9601, 12_001, 14_401] { bench.print(line(total), 2s) }
  expect bench.row().starts_with("B 1200 ")
  expect bench.recorded_counts() == 1900 + 2400
}

type Rate = Int where 1 <= it <= 3000
type Moments = List<u8> where it.size <= 3

test "a replacement has only its own rate and counts, however its lines end, and can be dropped too" (
  first: u16,
  rate: Rate,
  is_next_session: Bool,
  is_redrawn: Bool,
  history_at: Moments,
) {
  var bench = without_b(is_next_session), printed = copy old_totals, readings = 0
  for second in 0..20 {
    // An odd total is never one of the old panel's, which would be doubted.
    total = 2 * (Int(first) + rate * second) + 1
    printed.push(total)
    bench.print(if is_redrawn { "\rpanel B: {total}" } else { line(total) }, 1.5s)
    if second >= 3 { expect not bench.is_empty() }

    passes_old_total = readings > 0 and not is_next_session and total - 2 * rate < 12_000 < total
    if not bench.is_empty() and not passes_old_total { readings += 1 }
    if readings > 0 and history_at.any(at => Int(at) % 20 == second) {
      bench.print("\r\n{printed.map(line).join("")}", 0s)
    }

    bench.print("", 500ms)
    words = bench.row().words().map(word => "{word}")
    if readings >= 3 {
      expect words[1].to_float() == F64(rate) and words[3] == "no" and words[4] == "peers"
    }
  }

  bench.print("", 30s)
  bench.choose('d')
  expect bench.is_empty()
  expect bench.recorded_counts()
    == 2 * rate * (readings - 2) + if is_next_session { 0 } else { 1900 }
}
