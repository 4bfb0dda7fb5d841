// The menu's keys that lose something, and commands that are typed with the menu left open.
import ./playback { Playback }
import ./reports { report }

const menu_key = "\u{1d}"
const up = "\u{1b}[A"
const escape = "\u{1b}"

fn halving_b(ms: Int) -> Text {
  if ms % 1000 != 0 { return "" }
  steady = 10_000 + ms / 10
  report([steady, steady - max(ms - 110_000, 0) / 20, steady])
}

fn b_falls_silent(ms: Int) -> Text {
  line = halving_b(ms)
  if ms <= 100_000 { line } else { line.replace("panel B", "gone") }
}

test "typing restart while scrolled back forgets no share, and nor does r until y follows" {
  var run = Playback.new()
  run.play(150s, halving_b)
  expect run.press("{menu_key}{up}restart\r") == "restart\r".bytes
  run.play(160s, halving_b)
  expect run.press("{menu_key}r{escape}").is_empty()
  run.play(260s, halving_b)
  expect run.says("B", "LOW") and run.usual_share("B") == 33.3
  expect run.times_of("", "relearn").is_empty()

  run.play(261s, halving_b)
  expect run.press("{menu_key}ry").is_empty()
  run.play(262s, halving_b)
  expect run.times_of("", "relearn") == [261s]
  expect ["A", "B", "C"].all(name => run.says(name, "learning"))
}

test "typing dim while scrolled back drops no panel, and nor does d until y follows" {
  var run = Playback.new()
  run.play(135s, b_falls_silent)
  expect run.press("{menu_key}{up}dim") == "dim".bytes
  run.play(140s, b_falls_silent)
  expect run.press("{menu_key}d").is_empty()
  run.play(142s, b_falls_silent)
  expect run.says("B", "STALE")
  rule = run.session.frame().text().lines()[4]
  expect rule.contains("Drop") and rule.contains(" y ") and rule.contains(" Esc ")

  expect run.press("y").is_empty()
  expect run.gauge("B").is_empty() and run.says("A", "ok") and run.says("C", "ok")
  expect run.times_of("B", "dropped") == [142s]
}
