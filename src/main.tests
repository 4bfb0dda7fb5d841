// These tests run the real main on a simulated machine, with a scripted console.
import exec { Script, ScriptStep }
import extra/tui
import server/scenarios { CommandResult, HostProcess, becomes_true, run_command, start_command }

with scenarios

fn with_console(steps: [ScriptStep], arguments: Str, scene: fn(HostProcess)) {
  scenarios.run(main, autostart: false, () => {
    Exec.register("daq", Script { steps: copy steps, code: 7 })
    scene(start_command("{arguments} daq", has_terminal: true))
  })
}

// What the user's terminal shows.
fn screen(app: HostProcess) -> Text {
  var pane = tui.Pane.new(80, 24, 0)
  _ = pane.push(app.terminal_output().bytes)
  pane.frame(0).text()
}

fn comes_to_show(app: HostProcess, text: Str) -> Bool {
  becomes_true(1s, () => screen(app).contains(text))
}

test "the console gets the keys, and leaves its last words and its exit code" {
  with_console([:stdout("daq> "), :read_until("quit\r"), :stdout("bye\r\n")], "", app => {
    expect comes_to_show(app, "─\ndaq>")
    app.type_text("quit\r")
    expect app.wait_for_exit(1s) == 7
    expect screen(app).trim() == "daq> bye"
  })
}

test "a lone Esc reaches the console" {
  with_console([:read_until("\u{1b}"), :stdout("escaped"), :sleep(1h)], "", app => {
    app.type_text("\u{1b}")
    expect comes_to_show(app, "escaped")
  })
}

test "the console is told where its cursor is in its own window" {
  steps: List<ScriptStep> = [:stdout("\u{1b}[H\u{1b}[6n"), :read_until("\u{1b}[1;1R")]
  with_console(steps, "", app => { expect app.wait_for_exit(1s) == 7 })
}

test "a signal hangs up on the console" {
  with_console([:stdout("daq> "), :sleep(1h)], "", app => {
    expect comes_to_show(app, "daq>")
    app.signal(:term)
    expect app.wait_for_exit(5s) == 143
    expect Exec.signals.first() == :hup
  })
}

test "it says why it can't start" {
  scenarios.run(main, autostart: false, () => {
    Exec.only_scripts = true
    expect run_command("").exit_code == 2
    expect run_command("daq") == CommandResult {
      exit_code: 2,
      stderr: "gauges: standard input and output have to be a terminal\n",
    }

    app = start_command("daq", has_terminal: true)
    expect app.wait_for_exit(1s) == 127
    expect screen(app).trim() == "gauges: daq wasn't found"
  })
}
