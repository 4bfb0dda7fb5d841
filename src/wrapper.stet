// The event loop, which connects the real terminal and the console's pseudo-terminal to a Session.
import children { Children }
import exec
import io
import system
import tasks
import terminal
import extra/tui
import ./memory { Memory }
import ./session { Session }
import ./writer

// However fast the console writes, the screen is drawn at most once in this time.
const frame_time = 16ms
const review_time = 250ms
const input_chunk_bytes = 4096

// How long the console has to exit after it's told that its terminal is gone.
pub const hang_up_grace = 2s

// The key of the only child.
const console = 0

// How the console ended, and what it left in its window.
pub data Ending { status: exec.ExitStatus, last_screen: Text }

type Wrapper {
  session: Session,
  child: Children<Int>,
  display: tui.Display,
  reports_mouse: Bool = false,
  keys: tui.InputParser,
  // When to stop waiting for the rest of an escape sequence, and take it for the Esc key.
  keys_due: MonotonicTime? = none,
  started_at: MonotonicTime,
  reviewed_at: MonotonicTime = MonotonicTime.distant_past(),
  drawn_at: MonotonicTime = MonotonicTime.distant_past(),
  has_changed: Bool = true,
}

// Runs the console until it exits. If the terminal closes or the task is canceled first, it hangs
// up on the console, and the status is `:canceled`.
pub fn run(
  screen: terminal.Screen,
  command: Command,
  modes: exec.TerminalModes?,
  settings: session.Settings,
  earlier: Memory?,
) -> Ending {
  (columns, rows) = screen.size()
  var wrapper = Wrapper {
    session: Session.new(columns, rows, settings),
    started_at: Clock.monotonic(),
    child: Children<Int>.new(system.no_limit),
    display: new_display(mouse: false),
    keys: tui.InputParser.new(system.no_limit),  // A limit would cut a paste in parts.
  }

  if earlier is some(kept) { wrapper.session.carry_on(kept, Clock.now()) }
  wrapper.start(command, modes)
  status = wrapper.relay(screen) catch io.Error(_) { exec.ExitStatus.canceled }
  wrapper.session.finish(wrapper.elapsed(), Clock.now())
  writer.post(wrapper.session.take_batch())
  wrapper.child.stop_all()

  // A terminal that isn't reading would block the writer too, so the last rows get a head start.
  _ = writer.flush(800ms)
  Stdout.write(wrapper.display.restore().bytes)
  Ending { status, last_screen: wrapper.session.console_text() }
}

fn new_display(mouse: Bool) -> tui.Display {
  tui.Display.new(tui.Modes { mouse, palette: terminal.palette(:output), narrow_box_chars: true })
}

fn Wrapper.start(edit self, command: Command, modes: exec.TerminalModes?) {
  options = exec.Start {
    input: :terminal,
    output: :terminal,
    error: :terminal,
    passes_inherited_fds: true,
    terminal_modes: modes,
    rows: @session.layout.console_rows,
    columns: @session.layout.columns,
    // The user's own values describe the real terminal, and not the emulated one.
    settings: [
      exec.EnvVar { name: "TERM", value: "xterm-256color" },
      exec.unset("LINES"),
      exec.unset("COLUMNS"),
    ],
  }

  stop = exec.StopOptions { signal: :hup, grace: hang_up_grace }
  _ = @child.add(console, exec.start(command, options), stop: stop)
}

// Fails if the real terminal can't be written to.
fn Wrapper.relay(edit self, screen: terminal.Screen) -> exec.ExitStatus {
  // While the console runs, only `draw` writes to the real terminal, apart from std's own modes.
  claim never uses Stdout except [Wrapper.draw, terminal.Screen.wait_for_resize]
  claim never uses Log

  // Nor does it touch the disk, which might fail or hang.
  claim never uses files

  while not tasks.is_canceled() {
    if Clock.monotonic() >= @draw_due() { @draw() }
    writer.post(@session.take_batch())

    due = min(@draw_due(), @keys_due else MonotonicTime.distant_future())
    (_, input, was_resized, _) = tasks.race(
      () => @child.wait(),
      () => Stdin.read(input_chunk_bytes),
      () => screen.wait_for_resize(),
      () => tasks.sleep(due - Clock.monotonic()),
    )

    if was_resized { @resize(screen.size()) }
    if @take_output() is some(status) { return status }

    match input {
      :ok(bytes) => {
        @keys.push(bytes)
        @pass_keys()
      }
      :timed_out | :canceled => if @keys_due is some(at) and Clock.monotonic() >= at {
        @keys.flush()
        @pass_keys()
      }
      :closed | :failed(_) | :malformed => break
    }
  }

  :canceled
}

fn Wrapper.draw_due(self) -> MonotonicTime {
  if @has_changed { @drawn_at + frame_time } else { @reviewed_at + review_time }
}

fn Wrapper.elapsed(self) -> Duration { Clock.monotonic() - @started_at }

fn Wrapper.draw(edit self) {
  // What it writes is the drawing of the session's frame, with at most a change of modes and a
  // bell.
  claim before tui.Display.draw(_, frame) {
    last Session.frame returned made and identical(frame, made)
  }

  claim before io.write_stdout(bytes) {
    last tui.Display.draw returned drawn
      and (is_or_rings(bytes, drawn.bytes)
        or (last tui.Display.restore returned modes
          and is_or_rings(bytes, modes.bytes + drawn.bytes)))
  }

  if Clock.monotonic() >= @reviewed_at + review_time {
    console_rows = @session.layout.console_rows
    @session.review(@elapsed(), Clock.now())
    @session.has_disk_trouble = not writer.is_recording()
    @reviewed_at = Clock.monotonic()
    if @session.layout.console_rows != console_rows { @resize_console() }
  }

  var update = ""

  // Reporting the mouse stops the user from selecting text, so it's only on when it's wanted.
  if @session.wants_mouse() != @reports_mouse {
    @reports_mouse = not @reports_mouse
    update.add(@display.restore())
    @display = new_display(@reports_mouse)
  }

  update.add(@display.draw(@session.frame()))
  if @session.take_bell() { update.add("\u{7}") }
  if not update.is_empty() { io.write_stdout(update) }
  @drawn_at = Clock.monotonic()
  @has_changed = false
}

spec fn is_or_rings(written: [u8], drawn: [u8]) -> Bool {
  written == drawn or written == drawn + [7]
}

fn Wrapper.resize(edit self, size: (tui.Dimension, tui.Dimension)) {
  @session.resize(size.0, size.1)
  @resize_console()
  @display.invalidate()
  @has_changed = true
}

fn Wrapper.resize_console(edit self) {
  _ = @child.resize(console, @session.layout.console_rows, @session.layout.columns)
}

// Returns the console's status if it has ended.
fn Wrapper.take_output(edit self) -> exec.ExitStatus? {
  while @child.next() is some(event) {
    match event {
      :output(_, bytes) | :error(_, bytes) => @send(@session.show_output(bytes, @elapsed()))
      :exited(_, result) => return result.status
      :writable(_) => {}
    }

    @has_changed = true
  }

  none
}

fn Wrapper.pass_keys(edit self) {
  while @keys.next() is some(event) {
    console_rows = @session.layout.console_rows
    @send(@session.handle_input(event, @keys.last_bytes(), @elapsed(), Clock.now()))
    if @session.layout.console_rows != console_rows { @resize_console() }
  }

  @has_changed = true
  @keys_due = @keys.next_timeout().map(wait => Clock.monotonic() + wait)
}

// The queue has no limit, so this can only be refused by a console that has gone.
fn Wrapper.send(edit self, bytes: [u8]) {
  if not bytes.is_empty() { _ = @child.send(console, bytes) }
}
