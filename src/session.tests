import ./shares

// Things that a console may write, which between them use the whole screen.
table Command    | text: Str {
  word           | "word"
  wide_text      | "山山山山山山山山山山山山山"
  new_line       | "\r\n"
  clear          | "\u{1b}[2J\u{1b}[3J"
  clear_above    | "\u{1b}[1J"
  home           | "\u{1b}[H"
  far_up         | "\u{1b}[99A"
  far_corner     | "\u{1b}[999;999H"
  reverse_index  | "\u{1b}M"
  scroll_up      | "\u{1b}[9S"
  scroll_down    | "\u{1b}[9T"
  insert_lines   | "\u{1b}[9L"
  delete_lines   | "\u{1b}[9M"
  whole_region   | "\u{1b}[r"
  large_region   | "\u{1b}[1;999r"
  origin_mode    | "\u{1b}[?6h"
  other_screen   | "\u{1b}[?1049h"
  main_screen    | "\u{1b}[?1049l"
  red_background | "\u{1b}[41m"
  line_drawing   | "\u{1b}(0"
  fill_with_e    | "\u{1b}#8"
  reset          | "\u{1b}c"
  unfinished     | "\u{1b}]0;"
}

// Returns what the terminal shows once it has been brought up to date.
fn drawn(session: Session, edit display: tui.Display, edit real: tui.Pane) -> List<List<tui.Run>> {
  _ = real.push(display.draw(session.frame()).bytes)
  real.frame(0).runs()
}

test "nothing that the console writes touches the gauges" (writes: List<(Command, List<u8>)>) {
  var session = Session.new(24, 10, Settings {}), display = tui.Display.new(tui.Modes {})
  var real = tui.Pane.new(24, 10, 0), alone = tui.Pane.new(24, session.layout.console_rows, 0)
  _ = session.show_output("panel A: 1\r\n", 0s)
  _ = alone.push("panel A: 1\r\n")
  session.review(0s)
  top = session.layout.gauge_rows
  before = drawn(session, edit display, edit real)

  // The noise may spell a total, which is meant to change the gauges.
  session.settings.patterns.clear()
  for (command, noise) in writes {
    output = concat([command.text, noise])
    _ = session.show_output(output, 0s)
    _ = alone.push(output)
    session.review(0s)
    after = drawn(session, edit display, edit real)
    expect after[..top] == before[..top]
    expect session.frame().runs()[top..] == alone.frame(0).runs()[..]
  }
}

test "a total among escape sequences still gets its gauge" {
  var session = Session.new(24, 10, Settings {})
  _ = session.show_output("panel A: 1\r\n{Command.reverse_index.text}panel -: 0\n", 0s)
  session.review(0s)
  expect session.gauges.map(gauge => gauge.name).join(" ") == "A -"
}

fn typed(edit session: Session, bytes: [u8]) -> List<u8> {
  var keys = tui.InputParser.new(4096), sent = List<u8>()
  keys.push(bytes)
  keys.flush()
  while keys.next() is some(event) {
    sent.extend(session.handle_input(event, keys.last_bytes(), 0s, Moment.epoch()))
  }

  sent
}

const menu_key = "\u{1d}"

test "every ASCII key reaches the console as it was typed, though the menu's takes two presses" {
  var session = Session.new(80, 24, Settings {})
  key = u8(each(0..128))
  if key == menu_key[0] { expect typed(edit session, menu_key).is_empty() }
  expect typed(edit session, [key]) == [key]
}

test "arrows and pastes follow the modes that the console has set" {
  var session = Session.new(80, 24, Settings {})
  input = "é\u{1b}[A\u{1b}[200~hv on\u{1b}[201~"
  expect typed(edit session, input) == "é\u{1b}[Ahv on".bytes
  _ = session.show_output("\u{1b}[?1h\u{1b}[?2004h", 0s)
  expect typed(edit session, input) == "é\u{1b}OA\u{1b}[200~hv on\u{1b}[201~".bytes
}

test "the cursor is the console's, moved down past the gauges" {
  var session = Session.new(80, 24, Settings {})
  _ = session.show_output("one\r\ndaq> ", 0s)
  expect session.frame().cursor == (5, session.layout.gauge_rows + 1)
}

test "the gauges grow with the panels, up to half of the terminal or the rows that were asked for" {
  (panels, panel_rows, gauge_rows): (Int, PanelRows?, Int) =
    each((0, none, 3), (4, none, 6), (50, none, 12), (0, 6, 8), (50, 15, 17), (1, 99, 23))
  var session = Session.new(80, 24, Settings { panel_rows })
  for n in 0..panels { _ = session.show_output("panel {n}: 0\r\n", 0s) }
  session.review(0s)
  expect session.layout == Layout { columns: 80, gauge_rows, console_rows: 24 - gauge_rows }
}

fn top_console_line(session: Session) -> Text {
  session.frame().text().lines()[session.layout.gauge_rows]
}

test "the menu scrolls back, and holds its place while the console goes on" {
  var session = Session.new(80, 13, Settings {})
  for n in 1..=50 { _ = session.show_output("\r\nline {n}", 0s) }
  expect top_console_line(session) == "line 41"
  expect typed(edit session, "{menu_key}\u{1b}[5~\u{1b}[A").is_empty()
  expect top_console_line(session) == "line 30"

  _ = session.show_output("\r\nline 51", 0s)
  expect top_console_line(session) == "line 30"
  expect typed(edit session, "\u{1b}[5~".repeat(9) + "\u{1b}[B").is_empty()
  expect top_console_line(session) == "line 1"

  expect typed(edit session, "x") == "x".bytes
  expect top_console_line(session) == "line 42"
}

test "PgDn scrolls forward, and Esc leaves the menu without reaching the console" {
  var session = Session.new(80, 13, Settings {})
  for n in 1..=50 { _ = session.show_output("\r\nline {n}", 0s) }
  expect typed(edit session, "{menu_key}\u{1b}[5~\u{1b}[5~\u{1b}[6~").is_empty()
  expect top_console_line(session) == "line 31"
  expect typed(edit session, "\u{1b}").is_empty()
  expect top_console_line(session) == "line 41"
  expect typed(edit session, "r") == "r".bytes
}

test "no key is swallowed" {
  start = each("", "\u{1b}", "\u{1b}O", "\u{1b}[", "\u{1b}[1;2", "\u{1b}[1;9", "\u{1b}[99")
  last = u8(each(0x20..=0xff))

  // These aren't keys, but reports of the focus and the mouse.
  if start == "\u{1b}[" and last is 'I' | 'O' | 'M' { return }

  var session = Session.new(80, 24, Settings {})
  expect not typed(edit session, concat([start, [last]])).is_empty()
}

type Small = Int where 0 <= it <= 6

// How many bytes at a report's end are held up, for how many half seconds, and how long it then is
// until the next report. They all fit in the ten windows that a history keeps.
type Stalls = List<(Small, Small, Small)> where 3 <= it.size <= 8

test "wherever lines stall, the rows add up to just what went into the rate" (
  stalls: Stalls,
  short_of_top: u8,
) {
  var session = Session.new(80, 24, Settings { panels: panel.Settings { window: 5s } }), now = 0s
  session.carry_on(Memory {}, Moment.epoch())
  for (held, stall, gap) in stalls {
    text = "panel C: {(65_535 - 8 * Int(short_of_top) + now.ms() / 10) % 65_536}\n"
    for (part, ticks) in [(text[..text.size - held], stall), (text[text.size - held..], gap)] {
      _ = session.show_output(part, now)
      for _ in 0..ticks {
        now += 500ms
        session.review(now)
      }
    }
  }

  session.finish(now, Moment.epoch())
  var counts = 0.0, seconds = 0.0
  batch = session.take_batch()
  for row in batch.counts.lines() {
    cells = row.split(',').list()[2..].filter_map(cell => cell.to_float())
    expect cells.size == 2 and cells.all(number => number >= 0.0)
    (counts, seconds) = (counts + cells[0], seconds + cells[1])
  }

  source = session.detector.panel("C") else panic("it has reported")
  for slot in 0..=source.last_slot() {
    counts -= source.history.get(slot).counts
    seconds -= source.history.get(slot).seconds
  }

  expect counts.abs() < 1e-6 and seconds.abs() < 1e-6
}

test "a confirmed r has its line, and has the memory saved at once" {
  known = memory.Remembered {
    name: "A",
    last_reading: Moment.epoch(),
    usual: shares.Usual {},
    is_known: false,
  }

  var session = Session.new(80, 24, Settings {})
  session.carry_on(Memory { panels: [known] }, Moment.epoch())
  expect session.take_batch().memory is none
  _ = typed(edit session, "{menu_key}ry")
  expect session.take_batch()
    == Batch { events: "1970-01-01T00:00:00Z,,relearn\n", memory: Memory {} }
}

test "neither hidden panels nor the menu hide NOT RECORDING" {
  var session = Session.new(60, 24, Settings { panel_rows: 1 })
  _ = session.show_output("panel A: 1 panel B: 1\r\n", 0s)
  session.review(0s)
  session.has_disk_trouble = true
  expect session.frame().text().lines()[2].starts_with("─ NOT RECORDING  1 more, 0 in trouble ─")
  _ = typed(edit session, menu_key)
  expect session.frame().text().lines()[2].starts_with("─ NOT RECORDING ")
}

test "in 80 columns, the menu's hint is whole beside a warning or the number of hidden panels" {
  var session = Session.new(80, 24, Settings { panel_rows: 1 })
  _ = session.show_output("panel A: 1 panel B: 1\r\n", 0s)
  session.review(0s)
  session.has_disk_trouble = each(false, true)
  _ = typed(edit session, menu_key)
  rule = session.frame().text().lines()[2]
  expect rule.contains(open_menu_hint) and rule.contains(" d drop stale ")
  expect rule.contains(
    if session.has_disk_trouble { "NOT RECORDING" } else { "1 more, 0 in trouble" }
  )
}

test "so is each question, which names its keys" {
  var session = Session.new(80, 24, Settings { panel_rows: 1 })
  _ = session.show_output("panel A: 1 panel B: 1\r\n", 0s)
  session.review(0s)
  session.has_disk_trouble = each(false, true)
  action = each(Action.all)
  _ = typed(edit session, "{menu_key}{action.key}")
  rule = session.frame().text().lines()[2]
  expect rule.contains(action.question) and rule.contains("shares? y yes · Esc no")
  expect rule.contains(
    if session.has_disk_trouble { "NOT RECORDING" } else { "1 more, 0 in trouble" }
  )
}

test "any other answer closes the menu, and the console gets both keys" {
  var session = Session.new(80, 24, Settings {})
  letter = each("r", "d")
  others = List.filled_by(128, key => "{Char(u8(key))}") + ["é", "\u{1b}[A", "\u{1b}[E", "\u{1b}y"]
  for key in others.filter(key => key != "y" and key != "\u{1b}") {
    expect typed(edit session, "{menu_key}{letter}").is_empty()
    expect typed(edit session, "{key}y") == "{letter}{key}y".bytes
  }
}

test "a panel that comes back while the question is open isn't dropped" {
  var session = Session.new(80, 24, Settings {})
  _ = session.show_output("panel A: 1 panel B: 1\r\n", 0s)
  session.review(40s)
  _ = typed(edit session, "{menu_key}d")
  _ = session.show_output("panel A: 2\r\n", 41s)
  expect session.handle_input(:key(:char('y'), :plain), [], 42s, Moment.epoch()).is_empty()
  expect session.names() == "A"
}

fn Session.ask_to_drop(edit self, now: Duration) {
  for event in [
    tui.Event.key(:char(']'), :ctrl),
    :key(:char('d'), :plain),
    :key(:char('y'), :plain),
  ] {
    expect @handle_input(event, [], now, Moment.epoch() + now).is_empty()
  }
}

fn Session.names(self) -> Text { @gauges.map(gauge => gauge.name).join(" ") }

test "dropping goes by the moment that it's confirmed, and not by the last review" {
  (pressed_at, names) = each((29.999s, "A"), (30s, ""))
  var session = Session.new(80, 24, Settings {})
  _ = session.show_output("panel A: 1\r\n", 0s)
  session.review(29.9s)
  session.ask_to_drop(pressed_at)
  expect session.names() == names
}

test "d spares a panel whose report is waiting to be read, but not one whose history is" {
  (output, names) = each(("panel A: 300", "A"), ("panel A: 100\r\npanel A: 200", ""))
  var session = Session.new(80, 24, Settings {})
  _ = session.show_output("panel A: 100\r\n", 0s)
  _ = session.show_output("panel A: 200\r\n", 1s)
  _ = session.show_output("{output}{each("\r\n", "")}", 40s)
  session.review(40s)
  expect session.gauges[0].state is :stale(_)
  session.ask_to_drop(40.1s)
  expect session.names() == names
}

test "a dropped panel's last row has the counts since its last, even those of an unended line" {
  var session = Session.new(80, 24, Settings {})
  session.carry_on(Memory {}, Moment.epoch())
  for second in 0..=10 {
    _ = session.show_output("\rpanel A: {100 * second}", 1s * second)
  }

  session.review(39s)
  _ = session.take_batch()
  session.ask_to_drop(39.9s)
  expect session.take_batch().is_empty()

  session.ask_to_drop(40s)
  expect session.take_batch() == Batch {
    counts: "1970-01-01T00:00:40Z,A,900,9.000\n",
    events: "1970-01-01T00:00:40Z,A,STALE\n1970-01-01T00:00:40Z,A,dropped\n",
    memory: Memory {},
  }
}
