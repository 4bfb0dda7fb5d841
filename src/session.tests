import ./playback { Playback, drop_keys, menu_key, relearn_keys }
import ./shares

// Things that a console may write, which between them use the whole screen.
table Command    | text: Str {
  word           | "word"
  wide_text      | "山山山山山山山山山山山山山"
  new_line       | "\r\n"
  clear          | "\u{1b}[2J\u{1b}[3J"
  clear_above    | "\u{1b}[1J"
  home           | "\u{1b}[H"
  far_up         | "\u{1b}[99A"
  far_corner     | "\u{1b}[999;999H"
  reverse_index  | "\u{1b}M"
  scroll_up      | "\u{1b}[9S"
  scroll_down    | "\u{1b}[9T"
  insert_lines   | "\u{1b}[9L"
  delete_lines   | "\u{1b}[9M"
  whole_region   | "\u{1b}[r"
  large_region   | "\u{1b}[1;999r"
  origin_mode    | "\u{1b}[?6h"
  other_screen   | "\u{1b}[?1049h"
  main_screen    | "\u{1b}[?1049l"
  red_background | "\u{1b}[41m"
  line_drawing   | "\u{1b}(0"
  fill_with_e    | "\u{1b}#8"
  reset          | "\u{1b}c"
  unfinished     | "\u{1b}]0;"
}

// Returns what the terminal shows once it has been brought up to date.
fn drawn(session: Session, edit display: tui.Display, edit real: tui.Pane) -> List<List<tui.Run>> {
  _ = real.push(display.draw(session.frame()).bytes)
  real.frame(0).runs()
}

test "nothing that the console writes touches the gauges" (writes: List<(Command, List<u8>)>) {
  var session = Session.new(24, 10, Settings {}), display = tui.Display.new(tui.Modes {})
  var real = tui.Pane.new(24, 10, 0), alone = tui.Pane.new(24, session.layout.console_rows, 0)
  _ = session.show_output("panel A: 1\r\n", 0s)
  _ = alone.push("panel A: 1\r\n")
  session.review(0s, Moment.epoch())
  top = session.layout.gauge_rows
  before = drawn(session, edit display, edit real)

  // The noise may spell a total, which is meant to change the gauges.
  session.settings.patterns.clear()
  for (command, noise) in writes {
    output = concat([command.text, noise])
    _ = session.show_output(output, 0s)
    _ = alone.push(output)
    session.review(0s, Moment.epoch())
    after = drawn(session, edit display, edit real)
    expect after[..top] == before[..top]
    expect session.frame().runs()[top..] == alone.frame(0).runs()[..]
  }
}

test "a total among escape sequences still gets its gauge" {
  var playback = Playback.new(columns: 24, rows: 10)
  playback.print("panel A: 1\r\n{Command.reverse_index.text}panel -: 0\n")
  playback.review()
  expect playback.session.gauges.map(gauge => gauge.name).join(" ") == "A -"
}

test "every ASCII key reaches the console as it was typed, though the menu's takes two presses" {
  var playback = Playback.new()
  key = u8(each(0..128))
  if key == menu_key[0] { expect playback.press(menu_key).is_empty() }
  expect playback.press([key]) == [key]
}

test "arrows and pastes follow the modes that the console has set" {
  var playback = Playback.new()
  input = "é\u{1b}[A\u{1b}[200~hv on\u{1b}[201~"
  expect playback.press(input) == "é\u{1b}[Ahv on".bytes
  playback.print("\u{1b}[?1h\u{1b}[?2004h")
  expect playback.press(input) == "é\u{1b}OA\u{1b}[200~hv on\u{1b}[201~".bytes
}

test "the cursor is the console's, moved down past the gauges" {
  var playback = Playback.new()
  playback.print("one\r\ndaq> ")
  expect playback.session.frame().cursor == (5, playback.session.layout.gauge_rows + 1)
}

test "the gauges grow with the panels, up to half of the terminal or the rows that were asked for" {
  (panels, panel_rows, gauge_rows): (Int, PanelRows?, Int) =
    each((0, none, 3), (4, none, 6), (50, none, 12), (0, 6, 8), (50, 15, 17), (1, 99, 23))
  var playback = Playback.new(Settings { panel_rows })
  for n in 0..panels { playback.print("panel {n}: 0\r\n") }
  playback.review()
  expect playback.session.layout
    == Layout { columns: 80, gauge_rows, console_rows: 24 - gauge_rows }
}

test "no key is swallowed" {
  start = each("", "\u{1b}", "\u{1b}O", "\u{1b}[", "\u{1b}[1;2", "\u{1b}[1;9", "\u{1b}[99")
  last = u8(each(0x20..=0xff))

  // These aren't keys, but reports of the focus and the mouse.
  if start == "\u{1b}[" and last is 'I' | 'O' | 'M' { return }

  var playback = Playback.new()
  expect not playback.press(concat([start, [last]])).is_empty()
}

type Small = Int where 0 <= it <= 6

// How many bytes at a report's end are held up, for how many half seconds, and how long it then is
// until the next report. They all fit in the ten windows that a panel keeps.
type Stalls = List<(Small, Small, Small)> where 3 <= it.size <= 8

test "wherever lines stall, the rows add up to just what went into the rate" (
  stalls: Stalls,
  short_of_top: u8,
) {
  var playback = Playback.of_run(settings: Settings { panels: panel.Settings { window: 5s } })
  for (held, stall, gap) in stalls {
    text = "panel C: {(65_535 - 8 * Int(short_of_top) + playback.now.ms() / 10) % 65_536}\n"
    for (part, ticks) in [(text[..text.size - held], stall), (text[text.size - held..], gap)] {
      playback.print(part)
      for _ in 0..ticks {
        playback.now += 500ms
        playback.review()
      }
    }
  }

  playback.finish()
  var counts = 0.0, seconds = 0.0
  batch = playback.written
  for row in batch.counts.lines() {
    cells = row.split(',').list()[2..].filter_map(cell => cell.to_float())
    expect cells.size == 2 and cells.all(number => number >= 0.0)
    (counts, seconds) = (counts + cells[0], seconds + cells[1])
  }

  source = playback.session.detector.roll.panel("C") else panic("it has reported")
  for slot in 0..=source.meter.last_slot() {
    counts -= source.meter.slots.get(slot).counts
    seconds -= source.meter.slots.get(slot).seconds
  }

  expect counts.abs() < 1e-6 and seconds.abs() < 1e-6
}

test "a confirmed r has its line, and has the memory saved at once" {
  known = memory.Remembered {
    name: "A",
    last_reading: Moment.epoch(),
    usual: shares.Usual {},
    is_known: false,
  }

  var playback = Playback.of_run(Memory { panels: [known] })
  expect playback.written.memory is none
  playback.written = Batch {}
  _ = playback.press(relearn_keys)
  expect playback.written == Batch { events: "1970-01-01T00:00:00Z,,relearn\n", memory: Memory {} }
}

test "neither hidden panels nor the menu hide NOT RECORDING" {
  var playback = Playback.new(Settings { panel_rows: 1 }, columns: 60)
  playback.print("panel A: 1 panel B: 1\r\n")
  playback.review()
  playback.session.has_disk_trouble = true
  expect playback.screen().lines()[2].starts_with("─ NOT RECORDING  1 more, 0 in trouble ─")
  _ = playback.press(menu_key)
  expect playback.screen().lines()[2].starts_with("─ NOT RECORDING ")
}

test "a panel that comes back while the question is open isn't dropped" {
  var playback = Playback.new()
  playback.print("panel A: 1 panel B: 1\r\n")
  playback.at(40s).review()
  _ = playback.press("{menu_key}d")
  playback.at(41s).print("panel A: 2\r\n")
  expect playback.at(42s).press("y").is_empty()
  expect playback.session.names() == "A"
}

fn Session.names(self) -> Text { @gauges.map(gauge => gauge.name).join(" ") }

test "dropping goes by the moment that it's confirmed, and not by the last review" {
  (pressed_at, names) = each((29.999s, "A"), (30s, ""))
  var playback = Playback.new()
  playback.print("panel A: 1\r\n")
  playback.at(29.9s).review()
  expect playback.at(pressed_at).press(drop_keys).is_empty()
  expect playback.session.names() == names
}

test "d spares a panel whose report is waiting to be read, but not one whose history is" {
  (output, names) = each(("panel A: 300", "A"), ("panel A: 100\r\npanel A: 200", ""))
  var playback = Playback.new()
  playback.print("panel A: 100\r\n")
  playback.at(1s).print("panel A: 200\r\n")
  playback.at(40s).print("{output}{each("\r\n", "")}")
  playback.at(40s).review()
  expect playback.session.gauges[0].state is :stale(_)
  expect playback.at(40.1s).press(drop_keys).is_empty()
  expect playback.session.names() == names
}

test "a dropped panel's last row has the counts since its last, even those of an unended line" {
  var playback = Playback.of_run()
  for second in 0..=10 { playback.at(1s * second).print("\rpanel A: {100 * second}") }

  playback.at(39s).review()
  playback.written = Batch {}
  expect playback.at(39.9s).press(drop_keys).is_empty()
  expect playback.written.is_empty()

  expect playback.at(40s).press(drop_keys).is_empty()
  expect playback.written == Batch {
    counts: "1970-01-01T00:00:40Z,A,900,9.000\n",
    events: "1970-01-01T00:00:40Z,A,STALE\n1970-01-01T00:00:40Z,A,dropped\n",
    memory: Memory {},
  }
}
