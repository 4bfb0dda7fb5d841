// The menu in a whole session: scrolling, the keys that lose something, and commands that are typed
// with the menu left open.
import ./playback { Playback, menu_key, relearn_keys }
import ./reports { report }
import ./session { Session, Settings }

const up = "\u{1b}[A"
const escape = "\u{1b}"

fn halving_b(ms: Int) -> Text {
  if ms % 1000 != 0 { return "" }
  steady = 10_000 + ms / 10
  report([steady, steady - max(ms - 110_000, 0) / 20, steady])
}

fn b_falls_silent(ms: Int) -> Text {
  line = halving_b(ms)
  if ms <= 100_000 { line } else { line.replace("panel B", "gone") }
}

test "typing restart while scrolled back forgets no share, and nor does r until y follows" {
  var playback = Playback.of_run()
  playback.play(150s, halving_b)
  expect playback.press("{menu_key}{up}restart\r") == "restart\r".bytes
  playback.play(160s, halving_b)
  expect playback.press("{menu_key}r{escape}").is_empty()
  playback.play(260s, halving_b)
  expect playback.says("B", "LOW") and playback.usual_share("B") == 33.3
  expect playback.times_of("", "relearn").is_empty()

  playback.play(261s, halving_b)
  expect playback.press(relearn_keys).is_empty()
  playback.play(262s, halving_b)
  expect playback.times_of("", "relearn") == [261s]
  expect ["A", "B", "C"].all(name => playback.says(name, "learning"))
}

test "typing dim while scrolled back drops no panel, and nor does d until y follows" {
  var playback = Playback.of_run()
  playback.play(135s, b_falls_silent)
  expect playback.press("{menu_key}{up}dim") == "dim".bytes
  playback.play(140s, b_falls_silent)
  expect playback.press("{menu_key}d").is_empty()
  playback.play(142s, b_falls_silent)
  expect playback.says("B", "STALE")
  rule = playback.screen().lines()[4]
  expect rule.contains("Drop") and rule.contains(" y ") and rule.contains(" Esc ")

  expect playback.press("y").is_empty()
  expect playback.gauge("B").is_empty() and playback.says("A", "ok") and playback.says("C", "ok")
  expect playback.times_of("B", "dropped") == [142s]
}

test "a y that's pasted confirms nothing" {
  var playback = Playback.of_run()
  expect playback.press("{menu_key}r\u{1b}[200~y\u{1b}[201~") == "ry".bytes
  expect playback.screen().contains("Ctrl-] menu") and playback.times_of("", "relearn").is_empty()
}

fn top_console_line(session: Session) -> Text {
  session.frame().text().lines()[session.layout.gauge_rows]
}

test "the menu scrolls back, and holds its place while the console goes on" {
  var playback = Playback.new(rows: 13)
  for n in 1..=50 { playback.print("\r\nline {n}") }
  expect top_console_line(playback.session) == "line 41"
  expect playback.press("{menu_key}\u{1b}[5~\u{1b}[A").is_empty()
  expect top_console_line(playback.session) == "line 30"

  playback.print("\r\nline 51")
  expect top_console_line(playback.session) == "line 30"
  expect playback.press("\u{1b}[5~".repeat(9) + "\u{1b}[B").is_empty()
  expect top_console_line(playback.session) == "line 1"

  expect playback.press("x") == "x".bytes
  expect top_console_line(playback.session) == "line 42"
}

test "PgDn scrolls forward, and Esc leaves the menu without reaching the console" {
  var playback = Playback.new(rows: 13)
  for n in 1..=50 { playback.print("\r\nline {n}") }
  expect playback.press("{menu_key}\u{1b}[5~\u{1b}[5~\u{1b}[6~").is_empty()
  expect top_console_line(playback.session) == "line 31"
  expect playback.press("\u{1b}").is_empty()
  expect top_console_line(playback.session) == "line 41"
  expect playback.press("r") == "r".bytes
}

test "the menu scrolls back through 10,000 lines, and no further" {
  var playback = Playback.new()
  playback.print(List.filled_by(12_000, n => "{n + 1}").join("\r\n"))
  expect playback.press(menu_key + "\u{1b}[5~".repeat(600)).is_empty()
  expect top_console_line(playback.session) == "1980"
}

test "in 80 columns, the menu's hint is whole beside a warning or the number of hidden panels" {
  var playback = Playback.new(Settings { panel_rows: 1 })
  playback.print("panel A: 1 panel B: 1\r\n")
  playback.review()
  playback.session.has_disk_trouble = each(false, true)
  _ = playback.press(menu_key)
  rule = playback.screen().lines()[2]
  expect rule.contains(" ↑↓ PgUp PgDn · r relearn · d drop stale · Esc back ")
  expect rule.contains(
    if playback.session.has_disk_trouble { "NOT RECORDING" } else { "1 more, 0 in trouble" }
  )
}

test "so is each question, which names its keys" {
  var playback = Playback.new(Settings { panel_rows: 1 })
  playback.print("panel A: 1 panel B: 1\r\n")
  playback.review()
  playback.session.has_disk_trouble = each(false, true)
  action = each(Action.all)
  _ = playback.press("{menu_key}{action.key}")
  rule = playback.screen().lines()[2]
  expect rule.contains(action.question) and rule.contains("shares? y yes · Esc no")
  expect rule.contains(
    if playback.session.has_disk_trouble { "NOT RECORDING" } else { "1 more, 0 in trouble" }
  )
}

test "any other answer closes the menu, and the console gets both keys" {
  var playback = Playback.new()
  letter = each("r", "d")
  others = List.filled_by(128, key => "{Char(u8(key))}") + ["é", "\u{1b}[A", "\u{1b}[E", "\u{1b}y"]
  for key in others.filter(key => key != "y" and key != "\u{1b}") {
    expect playback.press("{menu_key}{letter}").is_empty()
    expect playback.press("{key}y") == "{letter}{key}y".bytes
  }
}
