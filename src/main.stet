// gauges [OPTIONS] CONSOLE [ARGUMENT...]
import cli
import exec
import io
import terminal
import ./wrapper

// Runs a detector's console below live gauges of the counters that it prints.
data Options {
  console: cli.Setting,  // the console's program
  arguments: cli.Rest,   // its arguments
}

Options is cli.Cli { console as "CONSOLE", arguments as "ARGUMENT" }

// Returns the code that a shell would give for the console, and says why if it didn't start.
fn exit_code(status: exec.ExitStatus, console: Str) -> u8 {
  match status {
    :exited(code) => u8(code)
    :killed(signal) => u8(128 + signal)
    :failed(:missing) => io.report(127, "gauges: {console} wasn't found")
    :failed(cause) => io.report(126, "gauges: {console} couldn't be started: {cause}")
    :not_runnable => io.report(126, "gauges: {console} isn't a program")
    :canceled => 129  // The console was hung up on.
    :timed_out | :needs_terminal | :too_large => panic("the console has a terminal and no limits")
  }
}

fn main() -> u8 {
  options = cli.read<Options>("gauges") catch e { return cli.report(e) }
  command = exec.any_program(options.console.setting(), options.arguments.texts())

  var ending = wrapper.Ending { status: :canceled, last_screen: "" }
  (_, signal) = terminal.full_screen(wrapper.hang_up_grace + 1s, screen => {
    ending = wrapper.run(screen, command)
  }) catch _ {
    return io.report(2, "gauges: standard input and output have to be a terminal")
  }

  if signal is some(received) {
    Signals.exit_with_signal(received)
    return received.exit_code()
  }

  // Leaving the full screen would otherwise take the console's last words with it.
  if ending.status is not :canceled and not ending.last_screen.is_empty() {
    Console.print(ending.last_screen)
  }

  exit_code(ending.status, options.console.text())
}
