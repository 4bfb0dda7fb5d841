# gauges

This program is for a team that images a pyramid by counting muons, which are particles from the sky
that pass through stone. Their detector has several panels, and its console only prints each panel's
running total, so it's hard to see that one has failed. `gauges` runs that console in a smaller
window, where it works as usual, and draws a live gauge for each panel above it. It's for Linux.

A gauge shows the panel's rate and its *share*, which is its part of all the panels' counts. The
weather moves every panel's rate together, but leaves the shares as they were. So the program learns
each panel's usual share, and flags a panel whose share is further from that than chance explains.
Here `north` has lost half of its counts, and `bottom` has stopped reporting:

     PANEL  COUNTS/S        STATUS            SHARE  USUAL  TREND
     top       126.5 ±3.4   ok                51.7%  42.4%  ▄▄▄▄▄▄▄▄▄▄▄▄▄▄▄▄▄▅▄▄
     north     36.36 ±1.8   LOW by 14σ        14.9%  28.6%  ▅▄▄▅▄▄▅▄▂▃▂▃▂▂▂▂▃▃▃▂
     south     81.95 ±2.7   ok                33.5%  29.0%  ▄▄▄▃▄▄▄▄▄▃▄▄▄▄▃▄▄▄▄▄
     bottom        -        STALE for 13s                   ▄▄▄▃▅▄▄·············
    ─────────────────────────────────────────────────────────────── Ctrl-] menu ─
    panel top: 2883  panel north: 62822  panel south: 63087
    panel top: 3018  panel north: 62854  panel south: 63171

## Running it
Run these commands in a terminal, at the top of the project. They build the program and try it on a
pretend console, which needs Python 3.10:

    stet build -o tmp/gauges
    tmp/gauges --window 12s --stale 5s demo/console.py

After about 20 seconds the panels say `ok`. Then type `dim north` and press Enter, and `north` soon
goes LOW. You can also try `unplug bottom`, `restart`, `history` and `clear`. Type `quit` to leave.

To keep a record, add `--run` and a folder. Each start of the program is a *session*, and all the
sessions that use one folder make up a *run*:

    tmp/gauges --run run --window 12s --stale 5s demo/console.py

Type `quit` once the panels say `ok`. Their counts are then in run/counts.csv, and their changes of
status are in run/events.csv. If you give the same command again, it adds to those files, and the
panels say `ok` within a few seconds, since their usual shares were kept.

For a real console, put its own command and arguments in place of `demo/console.py`, after any
options. Its exit code is passed on.

| Option | Meaning |
|-|-|
| `-p`, `--pattern PATTERN` | This is how a total is printed. It can be repeated. The default is `panel {panel}: {count}`. |
| `--window 60s` | Rates and shares are averaged over this time, which is called the window. Make it at least twice the time between reports. |
| `--stale 30s` | A panel may be silent for this long. Make it at least three times the time between reports, since one may be missed. |
| `--sigma 5` | A share may be off by this many standard deviations of counting noise. |
| `--rollover N` | The counters go back to 0 at N. Give it if they aren't 16, 24 or 32 bits wide. |
| `--rows N` | Keep N rows for panels. Otherwise the gauges grow, up to half of the terminal. |
| `--run DIR` | Keep the run in this folder, and carry on the one that's there. Without it, nothing is written. |

In a pattern, `{panel}` is a name, `{count}` is a whole number such as 1234, 1,234 or 0x4d2, `*` is
any one word, and a space is one or more blanks. Colors and the case of ASCII letters are ignored, and
a line may hold several matches. A total can't run into a letter or another number (see Limits). If the
pattern has a comma with no space after it, commas part columns and not thousands. For example:

    tmp/gauges -p 'ch{panel} hv=* total={count}' sh -c 'for n in $(seq 9); do echo ch1 hv=71V total=${n}00; sleep 1; done'

A line is read when it ends, or once it has had no more text for a second, so a status line that's
redrawn from its first column works too. Each total is read once, and is timed from when it arrived.

Every key goes to the console but Ctrl-], which opens a menu. There the arrows, PgUp and PgDn scroll
back, `r` learns the usual shares again, `d` drops the stale panels, Esc leaves, and a second Ctrl-]
is sent to the console. Any other key closes the menu and goes to the console.

`r` and `d` only ask, on the rule under the gauges. Then `y` does it, to the panels as they are at that
moment, and Esc does nothing. Any other key sends the `r` or `d` and then that key to the console, so a
command that's typed with the menu left open arrives whole. Each of these closes the menu.

## Reading the gauges
A *reading* is a total that's taken for a live report from its panel, and not for an old one that the
console has printed again. A counter *rolls over* when it reaches its top and goes on from 0, which
loses no counts. It *restarts* when it's set back to 0, as by a power cut.

| Status | Meaning |
|-|-|
| `measuring` | There's no rate yet, which takes three reports, or nothing to compare yet, as after a pause. |
| `learning` | The usual share isn't known yet. That takes about a window and a half of counting, and a few reports. |
| `ok` | The share is within counting noise of the usual one. |
| `LOW`, `HIGH` | It isn't. The other panels are then judged without this one, so they stay `ok` though their shares move. |
| `STALE` | The panel has stopped reporting, and this is the age of its last reading. |
| `restarted` | The counter started again this long ago. |
| `no counts` | The panel is reporting, but its total stands still. |
| `no peers` | There's no other panel to compare it with. |

The ± is one standard deviation of counting noise. Each bar of a trend is a twelfth of the window,
on a scale from 0, and a dot is a time with no measurement.

The whole detector may be paused for a while. The reports in which it stopped and started are
left out of the shares, so a flag may wait for a report or two. If the panels have counted 100 a
second for a window and one halves or stops, it's LOW within 20 seconds if they report each second,
and within a window if they report in turn every 15 seconds.

## Dropping a panel
To be rid of a panel that's gone for good, or of a mistyped name, wait until it's stale, and press
Ctrl-], `d` and `y`. That drops every panel that's stale at that moment, including hidden ones and
remembered ones that haven't reported. The others keep their order, rates, flags and usual shares.

If a dropped panel starts reporting again, it's taken for a replacement. It gets a row at the bottom,
and its share is learned afresh. Old totals don't bring it back, unless its last one is printed twice.
The limits below have more.

With `--run`, it gets a last row in counts.csv and a `dropped` line in events.csv, and it's taken out
of shares.bin at once.

## Keeping a run
With `--run DIR`, each session adds to the same three files. The folder is made if it's missing.
Times are UTC.

| File | What it has |
|-|-|
| counts.csv | `time,panel,counts,seconds`. After each window, and when the session ends, even by a signal, each panel gets a row such as `2027-01-08T06:14:00Z,north,4807,60.012`. That's what was measured for its rate since its last row. Counts that may yet be taken back wait for a later one. |
| events.csv | `time,panel,event`. Each new status of a panel gets a line, such as `LOW` or `STALE`, and each restart one `restarted`. With no panel, there's `began` and `ended` for each session, and `relearn` for `r`. |
| shares.bin | The panels, the times of their last readings and their usual shares. It's saved with the counts. |

Remembered panels have their rows from the start, in their old order, and are judged by their old
shares as soon as there's something to compare. So a faulty one may say `ok` until it has the counts
to show the fault. One that doesn't report says `measuring` for as long as `--stale`, and is then
stale with the age of its last reading in any session. `r` forgets the saved shares too, and removes
the panels that haven't reported in this session.

If the folder can't be used, another session has it, shares.bin is damaged or a CSV file has another
heading, the wrapper says so and exits with 2, before it starts the console. To go on without a
damaged shares.bin, remove it.

If a write fails later, the rule under the gauges says `NOT RECORDING`. What's missed is kept in
memory and tried again whenever there's more to write, which is at least once a window. If it still
can't be written at the end, standard error says that the record is incomplete. After a kill or a
power cut, the next session removes any last line that has no line end, and only what came after the last rows is lost.

## Old totals
A console may print old totals again, as when you ask it for its history. So a panel's totals are
judged together, a *piece* of output at a time. A piece ends when the panel has had no total for
250 ms, and a total that has a piece to itself is *printed alone*. A total that's out of line, such as
a lower one, is *doubted*: it adds no counts until later ones bear it out, usually in five seconds.

A *history* is a piece that gives several totals for a panel, not all the same, and takes it no
further than it had got. It isn't a reading, and nor is an earlier total that's remembered and is
printed again alone. Neither changes a panel's age, rate, trend or usual share, though they may put
off the word `restarted`, by up to ten seconds on a console that reports each second. An earlier
session's totals aren't remembered, and can add false counts (see Limits).

A panel's first total may be live or saved, so the first rise after the output in which it first
appears is left out of its rate, trend and usual share. So is that output, if it takes under five
seconds. If it goes on for longer without a gap, it's taken for a fast console's live reports.

## Limits
These are grouped by what you would see, with the commonest first.

### A panel gets no row, or one that it shouldn't
- Any text that fits the pattern gets a row. The gauges show only a name's first 20 columns.
- A pattern with a letter or a numeric column straight after its total, such as `{count}cts` or
  `{panel}:{count}:*`, is accepted, but doesn't match `100cts` or `A:100:71`.
- A pattern's letters outside ASCII have to be in the console's case, so `é` doesn't match `É`.
- A panel's name and its whole total have to be printed on one line. A full-screen console that
  rewrites only the digits that changed isn't read, and its panels go stale.
- A curses console that redraws everything may be missed too. A panel gets no row, and no warning,
  if the cursor is sent to a column for its total, or if its text touches a box's border.
- A line that never ends and never rests for a second isn't read, and nor is one that's over 64 KB.
- A status line that's redrawn from any column but the first counts as one growing line. Its panels
  go stale once that reaches 64 KB, and it's never read if it's redrawn more often than each second.

### A healthy panel is LOW or HIGH
- If the panels report in turn, their reports can't say just when a change that all the panels share
  happened. So it may raise a brief flag, which is gone four windows after the change. The reports
  around it aren't learned, so `learning` lasts longer: by up to three windows, if a panel's rate
  keeps jumping.
- A pause of the whole detector that's shorter than a window may raise a brief flag, which is gone
  four windows after it ends. But it may go unnoticed if a panel has only a few dozen counts in a
  report. If that's during the first learning, the flag may last until `r` is pressed.
- Shares can't say which side has changed. If most panels fade alike, it's the others that are HIGH.
- Output that's held up by Ctrl-S is timed late. That can flag a healthy panel for a while, and a
  rollover in that time may say `restarted` and lose its counts.
- The latest total printed alone can't be told from a live report of no counts, so it's a reading.
  If the console keeps printing it, the panel falls to 0 and is flagged, and isn't stale. The last
  total before a restart is a reading too, until the restarted counter has reported twice.
- A pause of any length during the first learning may leave a panel to be learned against only ones
  that are hundreds of times dimmer. Their noise can then get it flagged until `r` is pressed.
- Two bright panels may be learned mostly at different times, because one was silent or flagged,
  with only much dimmer ones to go by. A false flag is then likelier once both are back, and may
  last.
- A replacement that's dead on arrival says `no counts`, and is learned at 0.0%. Once it's mended
  it's HIGH until `r` is pressed, which forgets the others' shares too.

### A panel that's reporting says STALE, or a silent one doesn't
- A total that the panel has had before is taken at first for an old one, even if it comes on time
  and fits the rate. A counter that has rolled over meets such totals by chance, and that report is
  missed. With 16 bits and a report every 20 s, the default `--stale` shows a healthy panel as stale
  about once an hour.
- Totals aren't carried from one session to the next. So a dead panel's old total, printed alone in
  a new session, is a reading, and its age starts again. An old history isn't one.
- A counter that restarts and goes over its old totals may be called stale meanwhile, or have no row
  if it was dropped. With noise that lasted up to 96 s, but an exactly steady one can take minutes.
- A counter that goes back to exactly an earlier total and stands there is taken for an old line.
  Its panel goes stale, unless one report's counts could bring it there from 0 or from its current
  total.
- A total that stands still and comes within 250 ms of a history looks like part of it, and isn't a
  reading. Its panel goes stale if that happens to every report for as long as `--stale`.

### A panel says `restarted`, but it didn't restart
- Soon after a pause or a change of rate, a counter that has rolled over and meets its old totals by
  chance may give a false `restarted`, which loses those seconds' counts. After 50 minutes and a
  pause, 14 of 40 simulated sessions of four panels had one.
- A rollover in the first three reports after a change of rate, or after a pause, may be taken for a
  restart. It then says `restarted`, and loses a few reports' counts. A restart that soon after a
  fall may be counted as a rollover at the old rate. Later ones are judged by the new pace.
- Before a panel has a rate, a rollover of over a sixteenth of the way round may say `restarted`,
  and may keep doing so. With 16 bits, 7,000 a second and a report every 2 s, two of six panels had
  no rate after 200 s.
- Old totals that keep rising at the live pace for five seconds may be taken for a restart, and
  counts after that may be false. So may one that's repeated for that long, if it's near 0.
- A replacement that goes over the old panel's totals may say `restarted` for a window, and get that
  line in events.csv, though its total never fell.

### A rate or a count is wrong
- An earlier session's history that goes past a panel's total is counted as live, whether it's
  printed at once or in pages. That gives false rates, rows and `restarted` lines, even for a dead
  panel.
- A history at start-up that takes over five seconds, as on a serial line, is counted as live too,
  and nothing warns of it.
- Only commas group thousands. `14'000`, `14_000` and `14 000` are read as 14, with no warning.
- A rollover's counts may be off by a quarter, plus counting noise. A restart near the top that fits
  that margin is counted as a rollover. The longer the silence around it, the more counts can be
  wrong. Like a low reading, that may get a panel flagged for a window.
- After a silence of over three of a panel's usual intervals, a rise is left out of the rate, trend
  and shares if it falls short of the panel's rate, and the panel could have reached the new total
  from 0 meanwhile. Both are by the margin that a rollover has, above. That total can't tell a
  restart from a fault, so a real fault only shows in the reports that follow. It's still a reading.
  A restart that loses less than the margin reads low.
- A counter that goes over a third of the way round between two readings, which are up to half a
  second apart on a fast console, may never get a rate. One that goes all the way may read low. So
  may one that restarts and gets back to its old total before it has printed a lower one that's new,
  unless that came after a silence, as above.
- A number that's cut short for over a second is read as it stands, and is taken back when the rest
  comes. Until then, or if the rest never comes, it may pass for a rollover or begin a restart. The
  whole number is timed from its last digit, so a long wait lowers the rate and may raise a flag.
- Lines that come 250 ms or more apart are each taken to be printed alone, so a history that's
  printed that slowly isn't seen as one.
- A panel's last 4,096 totals are remembered, and they're forgotten once the counter goes over them
  again. Any other old total may pass for live, unless its history goes on to the present. So may a
  report that was missed because it came within 250 ms of a history.

### A fault isn't flagged
- The usual shares are learned in each session, or with `--run` over all of them, apart from the
  times when a panel is flagged. So a panel that's faulty before its share is known is learned as it
  is. A session's last window isn't learned.
- A lasting fault that's too small to be flagged in every window is learned in between, and so
  becomes usual. At 10 counts a second, a panel that lost a fifth was LOW on and off for 90 minutes,
  then `ok`.

### A dropped panel comes back
- A later session knows nothing of a dropped panel. If its console prints an old history that names
  the panel, that gets a row like any new one, and has to be dropped again.
- A history that has just one total for a panel, as for a name that was mistyped once, counts as
  that total printed alone. So printing it twice within `--stale` brings the panel back, even if
  it's dropped.
- A dropped panel's last total does the same if it's printed twice, as it is by two histories in
  whose lines it stood still.

### The console, the terminal and the files
- The keypad's application mode isn't passed on, so the console gets plain digits.
- A flood of totals is slow. 300,000 lines of three totals took 19 s.
- While the terminal isn't reading, as on a hung SSH link, no rows or events are written. Afterward
  each panel may get a `STALE` line, and its counts are made up.
- A CSV file's last row is removed without a word if its line end is missing, as an editor may leave
  it.

## What's proved, and what's tested
What's proved has been checked by the compiler for every input, and what's tested has only been tried
on many. In short, these things are proved:
- Nothing that the console clears, scrolls or draws changes the gauges' rows on the screen that the
  program draws.
- Printing a panel's current total again adds no counts, and no restart makes a rate negative.
- A panel's gauge is stale, with the age of its last reading and no rate, exactly when it has gone too
  long without one.
- The menu drops a panel or relearns the shares only when you answer its question with `y`, and only
  a stale panel is dropped.

Whether the right panels are flagged is only tested. So are finding the totals in the output, most of
telling old totals from live ones, the gauges' text, passing on your keys, and writing a run's files.
The rest of this section says just how far each proof goes.

### What's proved
Proved of the screen:
- Nothing that the console clears, scrolls or draws changes the gauges' rows, and the real terminal
  is sent the drawing of that screen, never the console's own bytes. This relies on the claims of
  Stet's terminal library. That a real terminal shows what it's sent is only tested, in tmux.
- The terminal's rows are divided so that the console always has at least one.

The proofs about totals take the program's word for what a panel has done so far: which totals are
remembered or in doubt (see NOTES.md), whether it has had its first rise, how many counts to expect,
how often it reports, and how long it has been silent or has to stand still. All of that is only
tested. Nor do they show that a total is live, so an old one that isn't remembered can add false counts.

Proved of any total that's read:
- A panel's current total adds no counts when it's printed again, and the same total twice in a row
  is never counted twice.
- An earlier total that was believed and is still remembered adds none either, unless the panel's
  totals have been in doubt for five seconds.
- If a total adds counts, they're exactly how far it is from the last one that was believed.
- A lower total adds counts only if a rollover would give the expected ones, within the margin in
  NOTES.md. So it never adds over twice as many plus 20, if at most a million million are expected.
  Before there's a rate, a lower total that's printed alone isn't measured. At the third report of a
  new pace, the expected counts come from those reports themselves, so that one is only tested.
- A new, lower total that no rollover explains is a restart exactly when it carries on five seconds
  of doubted totals.
- No totals can make a rate or a trend's bar negative or not a number, or crash the panel that reads
  them. That they come in order of time is tested, and checked at run time.

Proved of a total that's printed alone:
- All that it can put into the rate is the counter's movement, over the time since the last
  measurement. One that confirms a restart puts in nothing. The same counts and time, and no others, go
  into the panel's running sums for counts.csv.
- If the panel is neither stale nor in doubt, a new total is a reading if it's an ordinary rise or a
  rollover that's on pace. A rise past the total from before a restart is only tested.
- Such a reading is measured in full, unless it's a first rise, a rollover before there's a rate, or
  a rise that falls short after a silence. Those are left out.
- Such a panel's unchanged total is a reading too, and once it has stood a while, one of no counts.
- An earlier total that's remembered changes no age, rate or trend, unless it's no lower than a total
  that's in doubt. So the same old line printed twice running is only tested.

Proved of several totals in one piece of output:
- A history leaves a panel exactly as it was, if it's all remembered, comes on its own within 250 ms,
  and either ends with the current total or runs backward through it.
- Only totals that were printed are read, and a reading is timed within its piece.

Proved of the gauges:
- A measurement is spread evenly over its time, and a gauge's rate is its own panel's counts divided
  by the time measured, in the window that ends with its last measurement.
- A gauge is stale, with the right age and no rate, exactly when the limit has passed since its
  panel's last reading. For a remembered panel that hasn't reported, the limit runs from the session's
  start, and the age is at least the session's.

Proved of relearning and dropping:
- Nothing sets off either but a `y` while the menu is asking about just that. No output starts the
  question, and no key but the open menu's `r` or `d`. That no share or row is lost in another way is
  only tested.
- Each panel that's dropped is stale at that moment, going by the totals that have been read.
- Taking panels out changes nothing that has been measured or learned of the others. That their gauges
  then show the same usual shares and flags is only tested.

Proved of a run:
- A row's counts and time are exactly the panel's running sums, less those noted at its last row. That
  the right sums are used and kept, so that each count is recorded exactly once, is only tested. That
  no row's counts are negative is checked at run time.
- The loop that serves the console and draws the gauges uses no file.

### What's only tested
- Which totals are readings in other pieces: a fast console's, a slow or unremembered history's, a
  panel's first, and one that mixes old totals with live ones.
- That the counts and ages are the true ones, and that old output raises no flag. This is tried with
  generated histories and old lines, on steady panels and on noisy ones that count 0.3 to 300 a
  second and report every 100 ms to 20 s. They stand still, stop, roll over and restart, also near a
  rollover or during a silence. The tests allow for the limits above.
- That a counter which restarts and stands still falls to 0 and isn't stale, with a report every 20 ms
  to a second.
- That a change of rate costs no rollover its counts and makes no restart a spike, within the limit
  above. This is tried on noisy 16-bit counters that report every 100 ms to 10 s, and speed up or slow
  down by up to 4,000 times.
- Finding totals in the output, also in lines that grow or stall, and passing each to its panel once
  with the time of its printing.
- The text and charts of the gauges.
- That the console's window shows what it wrote.
- Keys, pastes, the mouse, resizing, signals and exit codes, on a simulated machine, and all but the
  mouse on real pseudo-terminals.
- Shares and flags. On panels that start together, hours of simulated muons under a changing sky raise
  no flag, and faults are flagged within a window. Drawn pauses of a window or longer flag no healthy
  panel, on consoles that report together or in turn every 1 to 30 seconds. Neither they nor silent
  panels hide a fault. Drawn changes that all the panels share, sudden or gradual and of up to 500
  times, leave their usual shares right.
- The rest of dropping: that every stale panel goes, that one whose report is waiting to be read stays,
  and when one comes back. In drawn sessions with pauses and a fault, the others' gauges and shares are
  held against those of a detector that drops nothing. Drawn replacements have only their own counts,
  get no healthy panel flagged and hide no fault, but they have no counting noise.
- That joining late makes a false flag no likelier. For drawn noisy panels that join at any time, and
  differ by up to 1,000 times, the standard deviations have the spread that they should.
- The rest of a run: which counts have to wait, the events, the text of the files, and which panels
  are remembered and have reported. In drawn sessions, a fault that came between two is flagged and
  never learned. The files are tried on a simulated disk that fills, fails, hangs and loses power,
  and on a real one with signals, a kill and writes that fail halfway.

## Working on the code
`stet test --fix` runs the tests, `stet test --scripts` also tries the built program, and `stet prove`
proves the claims. NOTES.md has the rules that must always hold, and the finer ones that this page
leaves out. The modules are in src/:

| Job | Modules |
|-|-|
| The command, its terminals and its event loop | main, wrapper |
| The screen and the keys | session, menu, layout, view |
| Finding totals in the output | lines, pattern, reader |
| Turning one panel's totals into readings and counts | panel and its parts, piece, counter, known_totals, recent_totals, readings, intervals |
| Measuring and predicting one panel's counts | meter, slots, stretches, changes, forecast, trail |
| Keeping the panels, judging their shares and making their gauges | detector, roll, judge, usable_slots, pauses, shares, gauge |
| Keeping a run | record, memory, writer, folder |

A .tests file has the tests of one module, or of one rule, as pauses.tests and restarts.tests do. Four
hold what the tests share: playback.tests plays a session, rig.tests prints totals straight at a
detector, reports.tests builds lines and reads rows, and pretend.tests is a model of a noisy panel.
