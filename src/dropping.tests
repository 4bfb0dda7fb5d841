// Dropping a panel: what becomes of the others, and of it if the console prints its name again.
import ./detector { Detector }
import ./gauge { Gauge, stale_names }
import ./memory { Memory }
import ./panel { Settings }
import ./pattern { Total }
import ./playback { Playback, drop_keys, relearn_keys }
import ./pretend { Form }
import ./reports { report, steady }
import ./rig { Brightness, Pause, Rig, Second, gauges_at, has_flag, learned, letters, names_of }
import ./session

const short_window = session.Settings { panels: Settings { window: 6s } }

fn has_no_gauge(playback: Playback) -> Bool {
  playback.rows()[0].starts_with("Waiting for a line like")
}

// Ends the session, and returns what B's rows add up to.
fn final_counts(edit playback: Playback) -> Int {
  playback.finish()
  playback.counts("B")
}

fn line(total: Int) -> Text { report([total], "B") }

const old_totals: List<Total> = List.filled_by(21, second => steady(second))

// B measures 1,900 counts and is dropped, in that session or the next.
fn without_b(is_next_session: Bool = false) -> Playback {
  var playback = Playback.of_run(settings: short_window)
  for total in old_totals { playback.print_and_wait(line(total), 1s) }
  if is_next_session {
    playback =
      Playback.of_run(playback.written.memory else panic("a window has passed"), short_window)
  }

  playback.print_and_wait("", 30s)
  _ = playback.press(drop_keys)
  expect has_no_gauge(playback)
  playback
}

test "no history brings a dropped panel back, before r or after it" {
  (form, is_next_session) = (each(Form.all), each(false, true))
  var playback = without_b(is_next_session)
  for round in 0..3 {
    if round == 2 { _ = playback.press(relearn_keys) }
    for total in pretend.history(form, old_totals) { playback.print_and_wait(line(total), 0s) }
    playback.print_and_wait("", 10s)
    expect has_no_gauge(playback)
  }

  expect final_counts(edit playback) == if is_next_session { 0 } else { 1900 }
}

test "nor does one old line" {
  var playback = without_b()
  if each(false, true) { _ = playback.press(relearn_keys) }
  playback.print_and_wait(line(each(10_000, 11_000, 12_000)), 10s)
  expect has_no_gauge(playback)
}

test "nor does a number that turns out not to be a total" {
  is_next_session = each(false, true)
  var playback = without_b(is_next_session)
  playback.print_and_wait("panel B: 15100", 10s)
  expect playback.rows()[0].starts_with("B - measuring")
  playback.print_and_wait(".5 V\r\n", 10s)
  expect has_no_gauge(playback)
  expect final_counts(edit playback) == if is_next_session { 0 } else { 1900 }
}

// Reports ten times a second, and is expected to have its row from `due` on.
fn report_quickly(edit playback: Playback, first: Int, due: Duration) {
  for tenth in 0..130 {
    playback.print_and_wait(line(first + 5 * tenth), 0s)
    playback.now += 100ms
    if 100ms * tenth >= due { expect playback.rows()[0].starts_with("B ") }
  }

  expect playback.rows()[0].starts_with("B 50.00 ")
}

test "a replacement on a fast console gets its row as soon as a stale panel would come back" {
  is_next_session = each(false, true)
  var playback = without_b(is_next_session)

  // If the console has only now become fast, its output is first held for five seconds.
  report_quickly(edit playback, 5000, if is_next_session { 6s } else { 10.1s })
  playback.print_and_wait("", 30s)
  _ = playback.press(drop_keys)
  expect has_no_gauge(playback)
  report_quickly(edit playback, 0, 6s)
}

test "the reading that takes a replacement past the old total is left out, as after a restart" {
  var playback = without_b()
  for total in [1, 2401, 4801, 7201, 9601, 12_001, 14_401] {
    playback.print_and_wait(line(total), 2s)
  }

  expect playback.rows()[0].starts_with("B 1200 ")
  expect final_counts(edit playback) == 1900 + 2400
}

type Rate = Int where 1 <= it <= 3000
type Moments = List<u8> where it.size <= 3

test "a replacement has only its own rate and counts, however its lines end, and can be dropped too" (
  first: u16,
  rate: Rate,
  is_next_session: Bool,
  is_redrawn: Bool,
  history_at: Moments,
) {
  var playback = without_b(is_next_session), printed = copy old_totals, readings = 0
  for second in 0..20 {
    // An odd total is never one of the old panel's, which would be doubted.
    total = 2 * (Int(first) + rate * second) + 1
    printed.push(total)
    playback.print_and_wait(if is_redrawn { "\rpanel B: {total}" } else { line(total) }, 1.5s)
    if second >= 3 { expect not has_no_gauge(playback) }

    passes_old_total = readings > 0 and not is_next_session and total - 2 * rate < 12_000 < total
    if not has_no_gauge(playback) and not passes_old_total { readings += 1 }
    if readings > 0 and history_at.any(at => Int(at) % 20 == second) {
      playback.print_and_wait("\r\n{printed.map(line).join("")}", 0s)
    }

    playback.print_and_wait("", 500ms)
    words = playback.rows()[0].words().map(word => "{word}")
    if readings >= 3 {
      expect words[1].to_float() == F64(rate) and words[3] == "no" and words[4] == "peers"
    }
  }

  playback.print_and_wait("", 30s)
  _ = playback.press(drop_keys)
  expect has_no_gauge(playback)
  expect final_counts(edit playback)
    == 2 * rate * (readings - 2) + if is_next_session { 0 } else { 1900 }
}

test "a dropped panel leaves the rows and the memory, whether or not it has reported" {
  var detector = Detector.new(Settings {}, 5.0, learned([100; 4]))
  for name in ["typo", "new", "2"] { detector.roll.read(name, 5, 1s) }
  for name in ["new", "3", "0"] { detector.roll.read(name, 9, 20s) }
  detector.roll.drop_panels(stale_names(gauges_at(edit detector, 40s)), 40s)
  expect names_of(gauges_at(edit detector, 40s)) == "0 3 new"
  expect detector.roll.memory(40s, Moment.epoch()).panels.map(known => known.name)
    == ["0", "3", "new"]
}

// How many of four panels go on reporting.
type Survivors = Int where 1 <= it <= 3

test "however often panels are dropped, the others' gauges and shares are as if none had been" (
  rig: Rig,
  survivors: Survivors,
  last_reports: [Second; 4],
  fault_at: Second,
  stops_at: Second,
  length: Second,
  is_remembered: Bool,
) {
  earlier = if is_remembered { learned(rig.rates.map(rate => Int(rate))) } else { Memory {} }
  var whole = Detector.new(rig.settings(), 5.0, earlier), pruned = copy whole
  pauses = [Pause { from: stops_at, to: stops_at + length / 2 }]
  for second in 0..400 {
    for number in 0..4 {
      if number >= survivors and second >= last_reports[number] { continue }
      total = rig.total(number, second, pauses, (panel, time) => {
        rig.rates[panel] * (2 * time - if panel == 0 { max(time - fault_at, 0) } else { 0 }) / 2
      }) else continue

      whole.roll.read("{number}", total, 1s * second)
      pruned.roll.read("{number}", total, 1s * second)
    }

    now = 1s * second + 500ms
    var gone = stale_names(gauges_at(edit pruned, now))
    gone.retain(name => name.to_int() is some(n) and n >= survivors and second >= last_reports[n])
    pruned.roll.drop_panels(gone, now)

    all_gauges = gauges_at(edit whole, now)
    gauges = gauges_at(edit pruned, now)
    for gauge in gauges {
      // One that's left alone has no share to learn.
      was_learning = gauges.size == 1
        and gauge.state is :live(rate, :alone)
        and all_gauges.has(Gauge { ..gauge, state: :live(rate, :learning) })
      expect (all_gauges.has(gauge) or was_learning) and not gone.has(gauge.name)
    }

    all_known = whole.roll.memory(now, Moment.epoch()).panels
    expect pruned.roll.memory(now, Moment.epoch()).panels.all(known => all_known.has(known))
  }

  expect gauges_at(edit pruned, 400s).size == survivors
}

test "a replacement of any brightness gets no healthy panel flagged, and hides no fault" (
  rig: Rig,
  new_rate: Brightness,
  away: Second,
  never_reported: Bool,
) {
  var detector = Detector.new(rig.settings(), 5.0, learned([100; 4]))
  silent_from = if never_reported { 0 } else { 150 }
  dropped_at = silent_from + rig.settings().stale_after.seconds()
  back_at = dropped_at + 1 + away
  for second in 0..back_at + 320 {
    for number in 0..4 {
      if number == 1 and silent_from <= second < back_at { continue }
      total = rig.total(number, second, [], (panel, time) => match panel {
        1 if second >= back_at => new_rate * time
        2 => 50 * time
        else => 1_000_000 + 100 * time
      }) else continue

      detector.roll.read("{number}", total, 1s * second)
    }

    now = 1s * second + 500ms
    gauges = gauges_at(edit detector, now)
    if second == dropped_at { detector.roll.drop_panels(stale_names(gauges), now) }
    if second < 150 { continue }

    for gauge in gauges { expect has_flag([gauge]) == (gauge.name == "2") }
    if second >= back_at + 300 {
      expect names_of(gauges) == "0 2 3 1" and letters(gauges) == "oLoo"
    }
  }
}
