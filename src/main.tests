// These tests run the real main on a simulated machine, with a scripted console.
import codec
import exec { Script, ScriptStep }
import sim
import time
import extra/tui
import server/scenarios {
  CommandResult, HostProcess, becomes_true, main_host, read_file, read_file_bytes, run_command,
  set_disk_fault, start_command, wait, write_file,
}
import ./memory { Memory }
import ./playback { drop_keys, relearn_keys }
import ./reports { lines_of, row_of, status_line, steady, usual_share_in }

with scenarios

fn with_console(steps: [ScriptStep], arguments: Str, scene: fn(HostProcess)) {
  sim.set_max_delay(0ms)  // A total that's read 2 ms late changes the last digit of a rate.
  scenarios.run(main, autostart: false, () => {
    Exec.register("daq", Script { steps: copy steps, code: 7 })
    scene(start_command("{arguments} daq", has_terminal: true))
  })
}

// What the user's terminal shows.
fn screen(app: HostProcess) -> Text {
  var pane = tui.Pane.new(80, 24, 0)
  _ = pane.push(app.terminal_output().bytes)
  pane.frame(0).text()
}

fn comes_to_show(app: HostProcess, text: Str) -> Bool {
  becomes_true(1s, () => screen(app).contains(text))
}

test "the console gets the keys, and leaves its last words and its exit code" {
  with_console([:stdout("daq> "), :read_until("quit\r"), :stdout("bye\r\n")], "", app => {
    expect comes_to_show(app, "─\ndaq>")
    app.type_text("quit\r")
    expect app.wait_for_exit(1s) == 7
    expect screen(app).trim() == "daq> bye"
  })
}

test "a lone Esc reaches the console" {
  with_console([:read_until("\u{1b}"), :stdout("escaped"), :sleep(1h)], "", app => {
    app.type_text("\u{1b}")
    expect comes_to_show(app, "escaped")
  })
}

test "the console is told where its cursor is in its own window" {
  steps: List<ScriptStep> = [:stdout("\u{1b}[H\u{1b}[6n"), :read_until("\u{1b}[1;1R")]
  with_console(steps, "", app => { expect app.wait_for_exit(1s) == 7 })
}

test "the bell is passed on, but not the one that ends a title" {
  with_console(
    [:stdout("\u{1b}]0;daq\u{7}"), :sleep(2s), :stdout("\u{7}"), :sleep(1h)],
    "",
    app => {
      wait(1s)
      expect app.terminal_output().count("\u{7}") == 0
      wait(2s)
      expect app.terminal_output().count("\u{7}") == 1
    },
  )
}

test "a console that asks for the mouse gets clicks in its own window's rows" {
  steps: List<ScriptStep> = [
    :sleep(2s),
    :stdout("\u{1b}[?1000h\u{1b}[?1006h"),
    :read_until("\u{1b}[<0;9;2M"),
  ]
  with_console(steps, "", app => {
    wait(1s)
    expect not app.terminal_output().contains("1006h")
    wait(2s)
    expect app.terminal_output().contains("1006h")
    app.type_text("\u{1b}[<0;9;5M")
    expect app.wait_for_exit(1s) == 7
  })
}

test "a signal hangs up on the console" {
  with_console([:stdout("daq> "), :sleep(1h)], "", app => {
    expect comes_to_show(app, "daq>")
    app.signal(:term)
    expect app.wait_for_exit(5s) == 143
    expect Exec.signals.first() == :hup
  })
}

test "it says why it can't start" {
  scenarios.run(main, autostart: false, () => {
    Exec.only_scripts = true
    expect run_command("").exit_code == 2
    expect run_command("daq") == CommandResult {
      exit_code: 2,
      stderr: "gauges: standard input and output have to be a terminal\n",
    }

    app = start_command("daq", has_terminal: true)
    expect app.wait_for_exit(1s) == 127
    expect screen(app).trim() == "gauges: daq wasn't found"
  })
}

test "a console that isn't a program gives 126" {
  scenarios.run(main, autostart: false, () => {
    Exec.register("daq", Script { runnable: false })
    app = start_command("daq", has_terminal: true)
    expect app.wait_for_exit(1s) == 126
    expect screen(app).trim() == "gauges: daq isn't a program"
  })
}

// The script of a console that prints `report(second)` every second, and then falls silent.
fn reporting(seconds: Int, report: fn(Int) -> Text) -> List<ScriptStep> {
  var steps = List<ScriptStep>()
  for second in 0..seconds {
    steps.push(:stdout("{report(second)}\r\n"))
    steps.push(:sleep(1s))
  }

  steps + [ScriptStep.sleep(1h)]
}

fn row(app: HostProcess, number: Int) -> Text { row_of(screen(app), number) }

test "counters that scroll past become gauges, and go stale when they stop" {
  steps = reporting(21, second => "\u{1b}[2Jpanel A: {20 * second}  panel B: {65_500 + 5 * second}")
  with_console(steps, "", app => {
    wait(21s)
    expect row(app, 1).starts_with("A 20.00 ±1.0 learning")
    expect row(app, 2).starts_with("B 5.000 ±0.51 learning")
    expect Exec.resize.calls.map(call => call.args.rows) == [20]

    wait(44.5s)
    expect row(app, 1).starts_with("A - STALE for 45s")
  })
}

test "a panel that loses a third of its counts is flagged, unless the limit is wider" {
  (arguments, status) = each(("", "LOW by 10σ"), ("--sigma 12", "ok"))
  steps = reporting(200, second => {
    "panel A: {30 * second} panel B: {30 * second} panel C: {30 * second - 10 * max(second - 130, 0)}"
  })

  with_console(steps, arguments, app => {
    wait(190.9s)
    expect row(app, 1).starts_with("A 30.00 ±0.71 ok 37.5% 33.3%")
    expect row(app, 3).starts_with("C 20.00 ±0.58 {status} 25.0% 33.3%")
  })
}

test "the menu's r makes the present shares the usual ones" {
  steps = reporting(
    300,
    second => "panel A: {30 * second} panel B: {30 * second - 20 * max(second - 100, 0)}",
  )
  with_console(steps, "", app => {
    wait(150s)
    expect row(app, 2).contains("LOW")
    app.type_text(relearn_keys)
    wait(1s)
    expect row(app, 2).contains("learning")
    wait(120s)
    expect row(app, 2).contains("ok 25.0% 25.0%")
    expect Exec.stdin_of(0) == ""
  })
}

test "the options change what's read, and how" {
  steps = reporting(21, second => "a={100 * second % 1500} panel B: 1 {7 * second}@c")
  with_console(
    steps,
    "-p \{panel}=\{count} -p \{count}@\{panel} --rollover 1500 --window 12s --stale 3s --rows 5",
    app => {
      wait(20.9s)
      expect row(app, 1).starts_with("a 100.0 ±2.9 ok 93.5%")
      expect row(app, 2).starts_with("c 7.000")
      expect row(app, 6).starts_with("─")
      expect Exec.resize never called

      wait(3s)
      expect row(app, 1).starts_with("a - STALE for 3s")
    },
  )
}

test "the console is told when the terminal is resized" {
  with_console([:sleep(1h)], "", app => {
    expect comes_to_show(app, `Waiting for a line like "panel {panel}: {count}"`)
    app.resize(100, 40)
    wait(1s)
    expect Exec.resize.calls.map(call => (call.args.columns, call.args.rows)) == [(100, 37)]
  })
}

test "options that make no sense are refused" {
  scenarios.run(main, autostart: false, () => {
    for option in [
      "--pattern=x", "--window=0s", "--stale=0s", "--sigma=0", "--sigma=nan", "--rollover=1",
      "--rows=0",
    ] {
      result = run_command("{option} daq")
      expect result.exit_code == 2 and result.stderr.contains(option.cut('=').0)
    }
  })
}

test "keys that the wrapper has no name for reach the console" {
  key = each("\u{1b}[E", "\u{1b}[1;2R", "\u{1b}Oh")  // Keypad 5, Shift-F3, and a quick Esc O h.
  with_console([:read_until("!")], "", app => {
    app.type_text("{key}!")
    expect app.wait_for_exit(3s) == 7
    expect Exec.stdin_of(0) == "{key}!"
  })
}

test "a long paste reaches the console as one paste" {
  paste = "\u{1b}[200~{"0123456789".repeat(2000)}\u{1b}[201~"
  with_console([:stdout("\u{1b}[?2004hdaq>"), :read_until("!")], "", app => {
    expect comes_to_show(app, "daq>")
    app.type_text("{paste}!")
    expect app.wait_for_exit(3s) == 7
    expect Exec.stdin_of(0) == "{paste}!"
  })
}

// A, B and C count 100 a second from 10,000, unless C is given another rate. The console exits with
// 7 straight after its last report.
fn three_panels(seconds: Int, rate_of_c: Int = 100) -> List<ScriptStep> {
  var steps = reporting(seconds + 1, second => {
    status_line([steady(second), steady(second), 10_000 + rate_of_c * second])
  })

  steps.truncate(2 * seconds + 1)
  steps
}

fn with_machine(scene: fn()) {
  sim.set_max_delay(0ms)
  scenarios.run(main, autostart: false, scene)
}

fn start_session(take steps: List<ScriptStep>, options: Str = "") -> HostProcess {
  Exec.register("daq", Script { steps, code: 7 })
  start_command("--run run {options} daq", has_terminal: true)
}

fn saved_lines(name: Str, file: Str) -> List<Text> {
  lines_of(name, read_file("run/{file}.csv") else panic("the file was made"))
}

test "a session leaves its counts and events, whether the console exits or the wrapper is stopped" {
  is_stopped = each(false, true)
  with_machine(() => {
    app = start_session(three_panels(if is_stopped { 200 } else { 150 }))
    wait(150.5s)
    if is_stopped { app.signal(:term) }
    expect app.wait_for_exit(5s) == if is_stopped { 143 } else { 7 }
    expect saved_lines("", "events") == ["began", "ended"]
    for name in ["A", "B", "C"] {
      expect sums_of(name) == "3 rows, 14900 in 149.000"
      expect saved_lines(name, "events") == ["measuring", "learning", "ok"]
    }
  })
}

fn sums_of(name: Str) -> Text {
  rows =
    saved_lines(name, "counts").map(line => line.split(',').filter_map(cell => cell.to_float()))
  "{rows.size} rows, {rows.sum(cells => cells[0])} in {rows.sum(cells => cells[1]).to_fixed(3)}"
}

test "a console that doesn't exist still makes a session" {
  with_machine(() => {
    Exec.only_scripts = true
    expect start_command("--run run daq", has_terminal: true).wait_for_exit(5s) == 127
    expect read_file("run/counts.csv") == "time,panel,counts,seconds\n"
    expect read_file("run/events.csv")?.lines() is some([heading, _, _])
      and heading == "time,panel,event"
    expect saved_lines("", "events") == ["began", "ended"]
  })
}

test "nothing is written without --run" {
  with_console(three_panels(70), "", app => {
    expect app.wait_for_exit(80s) == 7
    expect main_host().edit_disk(disk => disk.changes_tried) == 0
  })
}

test "a panel that fails between sessions is LOW by its old share until r is pressed" {
  set_time_limit(120s)
  with_machine(() => {
    expect start_session(three_panels(200)).wait_for_exit(201s) == 7
    for _ in 0..2 {
      app = start_session(three_panels(200, 50))
      for time in [30s, 169s] {
        wait(time)
        expect row(app, 3).contains("LOW")
          and usual_share_in(row(app, 3)) is some(share)
          and 32.8 <= share <= 33.8
      }

      expect app.wait_for_exit(5s) == 7
    }

    // One second's counts are still within noise.
    expect saved_lines("C", "events")[3..] == ["measuring", "ok", "LOW", "measuring", "ok", "LOW"]
    for name in ["A", "B"] {
      expect saved_lines(name, "events")[3..] == ["measuring", "ok", "measuring", "ok"]
    }

    for is_fourth in [true, false] {
      app = start_session(three_panels(200, 50))
      if is_fourth {
        wait(50s)
        app.type_text(relearn_keys)
      }

      wait(if is_fourth { 149s } else { 30s })
      expect [1, 2, 3].all(number => row(app, number).contains(" ok "))
      expect usual_share_in(row(app, 3)) is some(share) and 19.5 <= share <= 20.5
      expect app.wait_for_exit(200s) == 7
    }

    expect saved_lines("", "events").count(event => event == "relearn") == 1
    for file in ["counts", "events"] { expect read_file("run/{file}.csv")?.count("time,") == 1 }
  })
}

// The shares.bin that an earlier build left after `three_panels(200)`, in real time.
const earlier_shares = "8b00b4ee815313a304df30ff878a962df0414184b83c945c5cab7ae2e20000000000000000e2c75fc168607b6140e20000000000806140e25a66c2b80258cb40011e28ff6f898f6406414284b83c945c5cab7ae2e2000000000000503de2c75fc168607b6140e20000000000806140e25a66c2b80258cb40011e28ff6f898f6406414384b83c945c5cab7ae2e2000000000000603de2c75fc168607b6140e20000000000806140e25a66c2b80258cb40011e28ff6f898f6406"

test "a run that an earlier build kept is carried on, and is saved in the form that it reads" {
  earlier = codec.from_hex(earlier_shares) else panic("it's hex")
  expect Memory.decode(earlier)?.encode() == earlier

  with_machine(() => {
    write_file("run/shares.bin", earlier)
    app = start_session(three_panels(40, 50))
    wait(30s)
    for index, status in [" ok ", " ok ", " LOW "] {
      expect row(app, index + 1).contains(status) and usual_share_in(row(app, index + 1)) == 33.3
    }

    expect app.wait_for_exit(11s) == 7
    expect read_file("run/events.csv")?.contains("learning") == false
  })
}

test "a remembered panel that never reports has its row and its age, until r is pressed" {
  with_machine(() => {
    expect start_session(three_panels(150)).wait_for_exit(151s) == 7
    wait(10m)
    steps = reporting(100, second => "panel B: {100 * second}  panel A: {100 * second}")
    app = start_session(steps)
    wait(25s)
    expect row(app, 1).starts_with("A 100.0") and row(app, 2).starts_with("B 100.0")
    expect row(app, 3).starts_with("C - measuring")
    wait(15.5s)
    expect row(app, 3).starts_with("C - STALE for 10m40s")

    app.type_text(relearn_keys)
    wait(500ms)
    expect row(app, 3).starts_with("─")
    app.signal(:kill)
    wait(1s)

    next = start_session(steps)
    wait(5s)
    expect row(next, 1).starts_with("A ") and row(next, 1).contains("learning")
    expect row(next, 3).starts_with("─")
  })
}

fn saved_files() -> List<List<u8>?> {
  ["counts.csv", "events.csv", "shares.bin"].map(name => read_file_bytes("run/{name}"))
}

fn expect_refusal(message: Str) {
  (before, consoles) = (saved_files(), Exec.calls.size)
  app = start_session(three_panels(10))
  expect app.wait_for_exit(5s) == 2
  expect screen(app).trim() == "gauges: {message}"
  expect saved_files() == before and Exec.calls.size == consoles
}

test "a folder is refused while it's in use or damaged, and needs no help after a kill" {
  with_machine(() => {
    first = start_session(three_panels(200))
    wait(130s)
    expect_refusal("another session is using run/")
    first.signal(:kill)
    wait(1s)

    rows = read_file("run/counts.csv") else panic("the file was made")
    expect rows.lines().size == 7
    write_file("run/counts.csv", "{rows}2027-01-08T06:14:00Z,A,48")
    expect start_session(three_panels(10)).wait_for_exit(11s) == 7
    expect read_file("run/counts.csv") is some(text)
      and text.strip_prefix(rows) is some(added)
      and added.lines().map(line => line[20..]) == [",A,900,9.000", ",B,900,9.000", ",C,900,9.000"]

    set_disk_fault(:full)
    expect_refusal(`"run/shares.bin": the disk is full`)
    set_disk_fault(:ok)
    write_file("run/events.csv", "when,what\n")
    expect_refusal(`"run/events.csv" has another heading`)
    write_file("run/shares.bin", "other text")
    expect_refusal("the saved shares in run/shares.bin are damaged")
  })
}

test "the console and its gauges go on while the disk fails or hangs, and what's missed is written" {
  fault = each(scenarios.DiskFault.full, :error, :stalled("run"))
  with_machine(() => {
    app = start_session(three_panels(200))
    wait(50s)
    set_disk_fault(fault)
    wait(if fault is :stalled(_) { 16s } else { 15s })
    expect row(app, 4).contains("NOT RECORDING")
    app.type_text("hv on")
    wait(40s)
    expect Exec.stdin_of(0) == "hv on" and row(app, 3).starts_with("C 100.0 ±1.3 ok")
    wait(25s)
    set_disk_fault(:ok)
    wait(55s)
    expect not screen(app).contains("NOT RECORDING")
    expect app.wait_for_exit(20s) == 7 and not screen(app).contains("incomplete")

    for name in ["A", "B", "C"] {
      expect sums_of(name) == "4 rows, 19900 in 199.000"
      expect saved_lines(name, "events") == ["measuring", "learning", "ok"]
      expect 89s <= time_of("{name},ok") - time_of("began") <= 92s
    }
  })
}

fn time_of(event: Str) -> Moment {
  text = read_file("run/events.csv") else panic("the file was made")
  line = text.lines().first_where(each => each.ends_with(event)) else panic("it has the event")
  time.parse(line.cut(',').0) else panic("a line begins with its time")
}

test "a disk that stays full or hung is reported, and the exit code is still the console's" {
  (fault, is_stopped) = (each(scenarios.DiskFault.full, :stalled("run")), each(false, true))
  with_machine(() => {
    app = start_session(three_panels(70))
    wait(50s)
    set_disk_fault(fault)
    if is_stopped { app.signal(:term) }
    expect app.wait_for_exit(1m) == if is_stopped { 143 } else { 7 }
    expect app.terminal_output().contains("gauges: the record is incomplete: ")
  })
}

test "a slow disk still gets the last rows after a signal, and another" {
  with_machine(() => {
    app = start_session(three_panels(70))
    wait(10.5s)
    set_disk_fault(:slow(1s))
    for _ in 0..2 {
      app.signal(:term)
      wait(2.5s)
    }

    expect app.wait_for_exit(1m) == 143
    expect sums_of("A") == "1 rows, 900 in 9.000"
  })
}

test "a session doesn't write in a new folder of the same name while another is using it" {
  with_machine(() => {
    first = start_session(three_panels(130))
    wait(10s)
    main_host().run_function(() => io.rename("run", "old") catch _ { panic("the disk works") })
    second = start_session(three_panels(70))
    wait(55s)
    expect screen(first).contains("NOT RECORDING") and saved_lines("A", "counts").is_empty()
    expect second.wait_for_exit(20s) == 7 and first.wait_for_exit(1m) == 7
    expect sums_of("A") == "5 rows, 19800 in 198.000"
  })
}

test "whatever fails, the next session starts, and no row is there twice or in part" {
  set_time_limit(120s)
  with_machine(() => {
    simulate(() => {
      app = start_session(three_panels(5), "--window 2s")
      if app.wait_for_exit(5.5s) is none { app.signal(:term) }  // The console may have hung.
      expect app.wait_for_exit(1h) is not none
    })

    sim.set_max_delay(0ms)
    expect start_session(three_panels(3)).wait_for_exit(5s) == 7

    rows = saved_lines("A", "counts")
    expect rows.last() == "200,2.000" and rows.size <= 4
    expect rows.sum(line => line.cut(',').0.to_int() else panic("a row has whole counts")) <= 600
    expect read_file("run/counts.csv")?.lines().all(line => line.count(",") == 3) == true
    expect saved_lines("", "events").count(event => event == "began") <= 2
  })
}

// A line in which each of these panels has counted 100 a second from 10,000.
fn steady_line(names: Str, second: Int) -> Text { status_line([steady(second); 3], names) }

fn b_is_unplugged(second: Int) -> Text {
  steady_line(if second <= 100 { "A B C" } else { "A C" }, second)
}

// The first word of each row between the heading and the rule.
fn shown_names(app: HostProcess) -> Text {
  screen(app).cut_text("\n─").0.lines()[1..].filter_map(line => line.words().first()).join(" ")
}

test "the menu's d drops a stale panel, and gives its row to the console" {
  with_console(reporting(201, b_is_unplugged), each("", "--run run"), app => {
    wait(135s)
    app.type_text(drop_keys)
    wait(50ms)
    expect shown_names(app) == "A C" and row(app, 3).contains("Ctrl-] menu")
    expect Exec.resize.calls.map(call => call.args.rows) == [19, 20]
    wait(950ms)
    expect row(app, 1).starts_with("A 100.0 ±1.3 ok") and row(app, 2).starts_with("C 100.0 ±1.3 ok")
    expect shown_names(app) == "A C" and Exec.stdin_of(0) == ""
  })
}

test "d drops nothing if no panel is stale, or if the menu is closed" {
  with_console(reporting(201, b_is_unplugged), "--run run", app => {
    wait(110s)
    app.type_text(drop_keys)
    wait(1s)
    expect shown_names(app) == "A B C" and row(app, 4).contains("Ctrl-] menu")
    wait(20s)
    expect row(app, 2).starts_with("B - STALE")
    wait(4s)
    app.type_text("d")
    wait(1s)
    expect shown_names(app) == "A B C" and Exec.stdin_of(0) == "d"
    expect saved_lines("B", "events") == ["measuring", "learning", "ok", "STALE"]
  })
}

test "faulty panels that still report keep their rows, their flags and their usual shares" {
  steps = reporting(140, second => {
    faulty = "panel C: {10_000 + 100 * second - 50 * max(second - 100, 0)}  {steady_line("D", min(second, 100))}"
    "{steady_line(if second <= 100 { "A B" } else { "A" }, second)}  {faulty}  {steady_line("E", second)}"
  })

  with_console(steps, "--run run", app => {
    wait(135s)
    app.type_text(drop_keys)
    wait(1s)
    expect shown_names(app) == "A C D E"
    for index, status in [" ok ", " LOW ", " LOW ", " ok "] {
      expect row(app, index + 1).contains(status) and usual_share_in(row(app, index + 1)) == 25.0
    }
  })
}

test "hidden panels are dropped too, and so is the last one" {
  (survivor, shown) = each(("A", "A 100.0"), ("", "Waiting for a line like"))
  steps =
    reporting(140, second => steady_line(if second <= 100 { "A B C" } else { survivor }, second))
  with_console(steps, "--run run --rows 1", app => {
    wait(135s)
    expect row(app, 2).contains("2 more")
    app.type_text(drop_keys)
    wait(1s)
    expect row(app, 1).starts_with(shown) and not row(app, 2).contains("more")
    for name in ["A", "B", "C"] {
      expect saved_lines(name, "events").count(event => event == "dropped")
        == if name == survivor { 0 } else { 1 }
    }

    expect Exec.resize never called
  })
}

test "a dropped panel has its line and all its counts, and no later row" {
  with_machine(() => {
    app = start_session(copy reporting(201, b_is_unplugged).first_items(401))
    wait(135s)
    app.type_text(drop_keys.repeat(each(1, 2)))
    expect app.wait_for_exit(66s) == 7
    expect saved_lines("B", "events") == ["measuring", "learning", "ok", "STALE", "dropped"]
    expect time_of("B,dropped") - time_of("began") == 135s
    expect sums_of("B") == "3 rows, 9900 in 99.000"
    for name in ["A", "C"] { expect sums_of(name) == "4 rows, 19900 in 199.000" }

    rows = read_file("run/counts.csv") else panic("the file was made")
    expect rows.lines().last_where(line => line.contains(",B,")) is some(line)
      and time.parse(line.cut(',').0) == time_of("B,dropped")
  })
}

test "a remembered panel can be dropped once it's stale, and a kill doesn't bring it back" {
  with_machine(() => {
    expect start_session(three_panels(200)).wait_for_exit(201s) == 7
    steps = reporting(100, second => steady_line("A C", second))
    app = start_session(steps)
    wait(10s)
    app.type_text(drop_keys)
    wait(1s)
    expect row(app, 2).starts_with("B - measuring")
    wait(24s)
    app.type_text(drop_keys)
    wait(2s)
    expect shown_names(app) == "A C"
    app.signal(:kill)
    wait(1s)

    next = start_session(steps)
    for time in [100ms, 5s, 60s] {
      wait(time)
      expect shown_names(next) == "A C"
    }

    expect saved_lines("B", "events")[3..] == ["measuring", "STALE", "dropped"]
    for name in ["A", "C"] {
      expect saved_lines(name, "events")[3..] == ["measuring", "ok", "measuring", "ok"]
    }
  })
}

test "a dropped panel that reports again is a new one" {
  steps = reporting(331, second => {
    if second < 200 {
      b_is_unplugged(second)
    } else {
      "panel B: {50 * (second - 200)}  {b_is_unplugged(second)}"
    }
  })

  with_console(steps, "--run run", app => {
    wait(135s)
    app.type_text(drop_keys)
    wait(75s)
    expect shown_names(app) == "A C B"
    wait(20s)
    expect row(app, 3).starts_with("B 50.00 ") and row(app, 3).contains(" learning ")
    wait(100s)
    expect row(app, 3).contains(" ok ")
      and usual_share_in(row(app, 3)) is some(share)
      and 19.5 <= share <= 20.5
    expect saved_lines("B", "events")[3..] == ["STALE", "dropped", "measuring", "learning", "ok"]
    for name in ["A", "C"] {
      expect saved_lines(name, "events") == ["measuring", "learning", "ok"]
    }

    // It's believed at 205 s, and its first rise is left out.
    wait(500ms)
    app.signal(:term)
    expect app.wait_for_exit(5s) == 143
    expect sums_of("B") == "6 rows, {9900 + 50 * 124} in {99 + 124}.000"
  })
}
