// All that's on the screen, and how output and keys change it. Nothing here uses a port.
//
// The console's bytes never reach the real terminal. They go to an emulated one, whose cells are
// then copied below the gauges, so there's no escape sequence that could reach the gauges.
import extra/tui { Dimension }
import ./layout { Layout }

const gauge_rows = 2
const scrollback_lines = 10_000

pub type Session { pub readonly layout: Layout, pane: tui.Pane }

pub fn Session.new(columns: Dimension, rows: Dimension) -> Session {
  parts = layout.divide(columns, rows, gauge_rows)
  Session { layout: parts, pane: tui.Pane.new(columns, parts.console_rows, scrollback_lines) }
}

pub fn Session.resize(edit self, columns: Dimension, rows: Dimension) {
  @layout = layout.divide(columns, rows, gauge_rows)
  @pane.resize(columns, @layout.console_rows)
}

// Takes what the console wrote, and returns the answers to any questions that it asked its
// terminal.
pub fn Session.show_output(edit self, output: [u8]) -> Text { @pane.push(output) }

// Returns what to send to the console for a key or a paste.
pub fn Session.handle_input(self, event: tui.Event) -> List<u8> {
  @pane.encode_event(event, 0, @layout.gauge_rows)
}

pub fn Session.frame(self) -> tui.Frame {
  top = @layout.gauge_rows
  var frame = tui.Frame.new((@layout.columns, top + @layout.console_rows))
  var gauges = tui.Frame.new((@layout.columns, top))
  gauges.put(0, 0, "Waiting for counters", tui.Style {})
  gauges.put(0, top - 1, "─".repeat(@layout.columns), tui.Style { dim: true })
  frame.put_frame(0, 0, gauges)

  console = @pane.frame(0)
  frame.put_frame(0, top, console)
  frame.cursor = console.cursor.map(((column, row)) => (column, top + row))
  frame
}

// The text in the console's window, without the blank rows at its end.
pub fn Session.console_text(self) -> Text { @pane.frame(0).text().trim_end() }
