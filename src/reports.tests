// What the tests' consoles print, and how the tests read back the gauges and a run's files.

pub const names = ["A", "B", "C"]

// The total of a panel that counts 100 a second from 10,000.
pub fn steady(second: Int) -> Int { 10_000 + 100 * second }

// The same until 100 s, when it starts again from 0.
pub fn restarting(second: Int) -> Int {
  if second <= 100 { steady(second) } else { 100 * (second - 100) }
}

// The `panels` with their totals, and no line end.
pub fn status_line(totals: [Int], panels: Str = "A B C") -> Text {
  var parts = List<Text>()
  for index, name in panels.words().list() { parts.push("panel {name}: {totals[index]}") }
  parts.join("  ")
}

pub fn report(totals: [Int], panels: Str = "A B C") -> Text { "{status_line(totals, panels)}\r\n" }

// Each panel reports every `period` seconds: on one line if that's 1, and otherwise in turn.
pub fn report_every(period: Int, second: Int, totals: [Int]) -> Text {
  if period == 1 { return report(totals) }
  if second % (period / 3) != 0 { return "" }

  turn = second % period / (period / 3)
  report([totals[turn]], names[turn])
}

// A row of the screen, with one space between its words. The heading is row 0.
pub fn row_of(screen: Str, number: Int) -> Text { screen.lines()[number].words().list().join(" ") }

pub fn is_flagged(row: Str) -> Bool { row.contains("LOW") or row.contains("HIGH") }
pub fn rate_in(row: Str) -> F64? { (try row.words().get(1)).to_float() }

// In percent.
pub fn usual_share_in(row: Str) -> F64? {
  row.words().filter_map(word => (try word.strip_suffix("%")).to_float()).get(1)
}

// What follows the panel's name in each of its lines of counts.csv or events.csv.
pub fn lines_of(name: Str, csv: Str) -> List<Text> {
  csv.lines().filter_map(line => line.cut_text("Z,{name},").1.map(rest => "{rest}"))
}
