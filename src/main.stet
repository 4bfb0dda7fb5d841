// gauges [OPTIONS] CONSOLE [ARGUMENT...]
import cli
import exec
import io
import sockets
import tasks
import terminal
import ./counter { Rollover }
import ./folder { Folder }
import ./judge { Sigmas }
import ./memory { Memory }
import ./panel { Period }
import ./pattern { Pattern }
import ./roll
import ./session { PanelRows }
import ./wrapper
import ./writer

// Only a key can have a panel dropped, or the shares forgotten.
claim never uses roll.Roll.drop_panels except [session.Session.handle_input]
claim never uses roll.Roll.relearn except [session.Session.handle_input]

// Only the judge changes a usual share in any other way.
claim never uses roll.Roll.set_usuals except [judge.Judge.review]

// How long the disk has to take the last rows. One that has hung mustn't keep the exit code back.
const last_write_time = 30s

// Runs a detector's console below live gauges of the counters that it prints.
data Options {
  patterns: List<Pattern>,  // how a total is printed, if not as "panel {panel}: {count}"
  window: Period = 60s,     // the time that a rate is averaged over
  stale: Period = 30s,      // how long a panel may be silent before it's stale
  sigma: Sigmas = 5.0,      // how many standard deviations a share may be off before it's flagged
  rollover: Rollover?,      // where the counters go back to 0, if not at 16, 24 or 32 bits
  rows: PanelRows?,         // keep this many rows for panels, instead of growing as they appear
  run: cli.File?,           // keep counts, events and shares in this folder, across sessions
  console: cli.Setting,     // the console's program
  arguments: cli.Rest,      // its arguments
}

Options is cli.Cli {
  patterns as "-p --pattern PATTERN",
  run as "--run DIR",
  console as "CONSOLE",
  arguments as "ARGUMENT"
}

fn Options.settings(self) -> session.Settings {
  session.Settings {
    patterns: if @patterns.is_empty() { [pattern.usual_pattern()] } else { @patterns },
    panel_rows: @rows,
    flag_limit: @sigma,
    panels: panel.Settings {
      window: @window,
      stale_after: @stale,
      rollovers: if @rollover is some(only) { [only] } else { counter.usual_rollovers },
    },
  }
}

// Returns the code that a shell would give for the console, and says why if it didn't start.
fn exit_code(status: exec.ExitStatus, console: Str) -> u8 {
  match status {
    :exited(code) => u8(code)
    :killed(signal) => u8(128 + signal)
    :failed(:missing) => io.report(127, "gauges: {console} wasn't found")
    :failed(cause) => io.report(126, "gauges: {console} couldn't be started: {cause}")
    :not_runnable => io.report(126, "gauges: {console} isn't a program")
    :canceled => 129  // The console was hung up on.
    :timed_out | :needs_terminal | :too_large => panic("the console has a terminal and no limits")
  }
}

// The terminal's settings, such as which key erases. It's none if there's no terminal.
fn terminal_modes() -> exec.TerminalModes? {
  :ok(output) = Exec.standard_stream(:output) else return none
  if Exec.modes(output) is :ok(modes) { modes } else { none }
}

fn main() -> u8 {
  options = cli.read<Options>("gauges") catch e { return cli.report(e) }
  path = options.run?.path() else return run_console(options, none)
  (lock, earlier) = open_run(path) catch e { return io.report(2, "gauges: {e}") }
  tasks.cancel_when(() => run_console(options, earlier), () => writer.keep_writing(path, lock))
}

fn open_run(path: Path) -> (folder.Lock, Memory) {
  io.make_folders(path)
  lock = folder.lock(path)
  (lock, Folder.new(path).recover())
}

// `earlier` is none unless the session is part of a run.
fn run_console(options: Options, earlier: Memory?) -> u8 {
  command = exec.any_program(options.console.setting(), options.arguments.texts())
  modes = terminal_modes()  // The full screen is about to change them.

  var ending = wrapper.Ending { status: :canceled, last_screen: "" }
  (_, signal) = terminal.full_screen(wrapper.hang_up_grace + 1s, screen => {
    ending = wrapper.run(screen, command, modes, options.settings(), earlier)
  }) catch _ {
    return io.report(2, "gauges: standard input and output have to be a terminal")
  }

  // At a shutdown the console may be stopped first, and the wrapper's own signal come only now.
  unwritten = sockets.ignore_signals([:term, :int, :hup], () => writer.flush(last_write_time))
  if unwritten is some(why) { io.print_error("gauges: the record is incomplete: {why}") }

  if signal is some(received) {
    Signals.exit_with_signal(received)
    return received.exit_code()
  }

  // Leaving the full screen would otherwise take the console's last words with it.
  if ending.status is not :canceled and not ending.last_screen.is_empty() {
    Console.print(ending.last_screen)
  }

  exit_code(ending.status, options.console.text())
}
