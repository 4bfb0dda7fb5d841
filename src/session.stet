// All that's on the screen, and how output and keys change it. Nothing here uses a port.
//
// The console's bytes never reach the real terminal. They go to an emulated one, whose cells are
// then copied below the gauges, so there's no escape sequence that could reach the gauges.
import extra/tui { Dimension }
import ./detector { Detector }
import ./gauge { Gauge, stale_names }
import ./judge { Sigmas }
import ./layout { Layout }
import ./memory { Memory }
import ./menu { Menu }
import ./panel
import ./pattern { Pattern }
import ./reader { Reader }
import ./record { Batch, Record }
import ./roll { Roll }
import ./view

const scrollback_lines = 10_000
const closed_menu_hint = " Ctrl-] menu "
const recording_warning = " NOT RECORDING "

pub type PanelRows = Int where 1 <= it <= 0xffff

pub data Settings {
  patterns: List<Pattern> = [pattern.usual_pattern()],
  // If it's none, the gauges grow as panels appear, up to half of the terminal.
  panel_rows: PanelRows? = none,
  flag_limit: Sigmas = 5.0,
  panels: panel.Settings = panel.Settings {},
}

pub type Session {
  pub readonly layout: Layout,
  settings: Settings,
  pane: tui.Pane,
  reader: Reader = Reader.new(),
  detector: Detector,
  gauges: List<Gauge> = [],
  // It's none unless the session is part of a run.
  record: Record? = none,
  pub has_disk_trouble: Bool = false,
  menu: Menu = :closed,
}

pub fn Session.new(columns: Dimension, rows: Dimension, settings: Settings) -> Session {
  parts = layout.divide(columns, rows, wanted_rows(settings, 0, rows))
  Session {
    layout: parts,
    settings,
    pane: tui.Pane.new(columns, parts.console_rows, scrollback_lines),
    detector: Detector.new(settings.panels, settings.flag_limit),
  }
}

// Makes a new session part of the run that has this memory.
pub fn Session.carry_on(edit self, earlier: Memory, date: Moment) {
  @detector = Detector.new(@settings.panels, @settings.flag_limit, earlier)
  @record = Record.new(@settings.panels.window, date)
  @review(0s, date)
}

fn wanted_rows(settings: Settings, panels: Size, rows: Dimension) -> Size {
  view.border_rows + (settings.panel_rows else max(min(panels, rows / 2 - view.border_rows), 1))
}

pub fn Session.resize(edit self, columns: Dimension, rows: Dimension) {
  @layout = layout.divide(columns, rows, wanted_rows(@settings, @gauges.size, rows))
  @pane.resize(columns, @layout.console_rows)
}

// Brings the gauges up to date, which may change the layout. Only a run needs the `date`.
pub fn Session.review(edit self, now: Duration, date: Moment) {
  claim every gauge in @gauges {
    if gauge.state is :stale(_) { @detector.roll.is_stale(gauge.name, now) }
  }

  @reader.push([], now, @settings.patterns, edit @detector.roll)
  @gauges = @detector.review(now, date, @reader.waiting_totals(@settings.patterns))
  @resize(@layout.columns, @layout.gauge_rows + @layout.console_rows)
  @keep_record(now, date, is_ending: false)
}

// Reads the totals that are waiting, and ends the record.
pub fn Session.finish(edit self, now: Duration, date: Moment) {
  if @record is none { return }

  @reader.finish(now, @settings.patterns, edit @detector.roll)
  @gauges = @detector.review(now, date)
  @keep_record(now, date, is_ending: true)
}

fn Session.keep_record(edit self, now: Duration, date: Moment, is_ending: Bool) {
  edit kept = @record else return
  kept.note_changes(@gauges, @detector.roll, date)
  if is_ending or kept.needs_rows(now) {
    kept.add_rows(
      @detector.roll.memory(now, date),
      now,
      date,
      name => @reader.settled(name, @detector.roll),
    )
  }

  if is_ending { kept.note_end(date) }
}

// What has to be written to the run's folder since this was last called.
pub fn Session.take_batch(edit self) -> Batch {
  edit kept = @record else return Batch {}
  kept.take_batch()
}

// Takes what the console wrote, and returns the answers to any questions that it asked its
// terminal. Times count from the start of the session.
pub fn Session.show_output(edit self, output: [u8], now: Duration) -> Text {
  // No output changes anything that the gauges' rows are drawn from. Its totals wait for `review`.
  claim identical(@gauges, old @gauges) and @layout == old @layout
  claim @has_disk_trouble == old @has_disk_trouble and @menu.asked() == old @menu.asked()
  claim identical(@settings, old @settings) and (@menu is :closed) == (old @menu is :closed)

  @reader.push(output, now, @settings.patterns, edit @detector.roll)

  top_line = @pane.lines_scrolled
  answers = @pane.push(output)

  // What the user has scrolled back to stays in view.
  if @menu.lines_back() > 0 {
    @menu.scroll(@pane.lines_scrolled - top_line, @pane.scrollback_size())
  }

  answers
}

// The emulated terminal has no bell, and a detector's alarm shouldn't be lost.
pub fn Session.take_bell(edit self) -> Bool { @reader.take_bell() }

// Whether the console has asked for the mouse, which shows in whether it would be told of a click.
pub fn Session.wants_mouse(self) -> Bool {
  click = tui.MouseEvent { act: :press(:left), column: 0, row: 0, mods: :plain }
  not @pane.encode_event(:mouse(click), 0, 0).is_empty()
}

// Returns what to send to the console for a key, a click or a paste. `bytes` are what the real
// terminal sent for it. It may change the layout.
pub fn Session.handle_input(
  edit self,
  event: tui.Event,
  bytes: [u8],
  now: Duration,
  date: Moment,
) -> List<u8> {
  // Nothing is forgotten or dropped unless y answers the question about just that.
  spec is_yes = event is :key(:char('y'), :plain)
  claim if not is_yes or old @menu.asked() is not some(:relearn) { Roll.relearn never called }
  claim if not is_yes or old @menu.asked() is not some(:drop_stale) {
    Roll.drop_panels never called
  }

  // A question is only asked by its own key in the open menu, and any key ends it.
  claim if @menu.asked() is some(action) { old @menu is :open(_) and event == action.event() }

  match @menu.respond(event, @layout.console_rows, @pane.scrollback_size()) {
    :nothing => {}
    :send => return @encode(event, bytes)
    :send_after(action) => return @encode(action.event(), []) + @encode(event, bytes)
    :confirmed(:relearn) => @relearn(now, date)
    :confirmed(:drop_stale) => @drop_stale(now, date)
  }

  []
}

fn Session.relearn(edit self, now: Duration, date: Moment) {
  @detector.roll.relearn(now)
  if edit @record is some(kept) { kept.note_relearning(@detector.roll, now, date) }
}

fn Session.drop_stale(edit self, now: Duration, date: Moment) {
  @review(now, date)

  // A panel may have reported in totals that are still waiting. Only copies read those early, since
  // the other panels' may yet turn out to be cut short, or part of a history.
  var early_reader = copy @reader, ahead = copy @detector
  early_reader.finish(now, @settings.patterns, edit ahead.roll)

  still_stale = stale_names(ahead.review(now, date))
  names = stale_names(@gauges).intersection(still_stale)
  if names.is_empty() { return }

  @detector.roll.drop_panels(names, now)
  if edit @record is some(kept) {
    kept.note_dropping(
      names,
      @detector.roll.memory(now, date),
      date,
      name => early_reader.settled(name, ahead.roll),
    )
  }

  @review(now, date)
}

// A key that the emulated terminal can't send is passed on as it came. The real one is never asked
// anything, so what looks like an answer is a key too.
fn Session.encode(self, event: tui.Event, bytes: [u8]) -> List<u8> {
  encoded = @pane.encode_event(event, 0, @layout.gauge_rows)
  is_key = event is :key(..) | :answer(..) | :unknown(_)
  if is_key and encoded.is_empty() { copy bytes } else { encoded }
}

pub fn Session.frame(self) -> tui.Frame {
  // The gauges' rows are drawn without looking at the console's window.
  claim if result.runs() returns rows
      and gauge_frame(@gauges, @layout, @settings, @menu.text(), @has_disk_trouble)
        .runs() returns alone {
    every row in 0..@layout.gauge_rows { identical(rows.get(row), alone.get(row)) }
  }

  frame = gauge_frame(@gauges, @layout, @settings, @menu.text(), @has_disk_trouble)
  with_console(frame, @layout.gauge_rows, @pane.frame(@menu.lines_back()))
}

// The whole screen, with the console's window left blank.
fn gauge_frame(
  gauges: [Gauge],
  parts: Layout,
  settings: Settings,
  menu_text: Str?,
  has_disk_trouble: Bool,
) -> tui.Frame {
  top = parts.gauge_rows
  var frame = tui.Frame.new((parts.columns, top + parts.console_rows))
  waiting_text =
    "Waiting for a line like {settings.patterns.map(wanted => "\"{wanted}\"").join(" or ")}"
  warning = if has_disk_trouble { recording_warning } else { "" }
  frame.put_frame(0, 0, view.draw(gauges, parts.columns, top, waiting_text, warning.size))

  hint = menu_text else closed_menu_hint
  hint_style = tui.Style { dim: menu_text is none, reverse: menu_text is not none }
  frame.put(parts.columns - tui.display_width(hint) - 1, top - 1, hint, hint_style)
  frame.put(1, top - 1, warning, tui.Style { color: :red, bold: true, reverse: true })
  frame
}

fn with_console(take frame: tui.Frame, top: Size, console: tui.Frame) -> tui.Frame {
  claim if result.runs() returns rows and (old frame).runs() returns before {
    every row in 0..top { identical(rows.get(row), before.get(row)) }
  }

  frame.put_frame(0, top, console)
  frame.cursor = console.cursor.map(((column, row)) => (column, top + row))
  frame
}

// The text in the console's window, without the blank rows at its end.
pub fn Session.console_text(self) -> Text { @pane.frame(0).text().trim_end() }
