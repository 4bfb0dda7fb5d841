# Reviews
These say what was seen at the time. What hasn't been mended since is among README.md's limits.

## 2027-01-08, at 33ccf79
Three bugs were found, and each was seen in the built program, in tmux and in real time. The counts
over many seeds, the longer runs and several of the other cases come from a `Session` on a simulated
clock. Unless a case says otherwise, the settings are the defaults with `--run`, and the panels report
each second on one line, from 0 s.

### Bugs, worst first
**1. Counting noise gets a bright replacement, or any bright panel that joins late, flagged.**
- Input: A and C start at 10,000 and count exactly 10 a second, but only 7 in each of the five reports
  from 211 s to 215 s. That's 35 each in place of 50, or 2.1σ. B counts 100 a second from 10,000, falls
  silent after 100 s and is dropped at 135 s. From 200 s it reports 1, 101, 201 and so on.
- Right: B says `ok`, with a usual share of about 83.4%. Noise alone flags nothing (SPEC.md, and rule 6
  in NOTES.md). That's what happens if all three start together, and the dip is from 6 s to 10 s.
- Seen: at 296 s B goes from `learning` to `LOW by 6.5σ`, with a share of 83.3% and a usual one of
  86.6%, though its rate never changed. It was still LOW at 1,500 s. No drop is needed: it's the same
  if B first appears at 200 s, and the dip is from 206 s to 210 s.
- How often: with Poisson counts at those rates, and B joining after about ten minutes, 42 of 400
  half-hour sessions flagged a healthy panel, and 4 ended with one flagged. None of 400 did if B was
  there from the start. With A and C at 30 a second it was 6 of 400, against 1.

**2. A status line that's redrawn from any column but the first stops being read.**
- Input: every 1.2 s the console prints `ESC[2G`, `ESC[K` and `panel A: N  panel B: N …` for twelve
  panels, with no line end, on a terminal of 200 columns. N starts at 10,000 and rises by 100.
- Right: all stay `ok`. README.md says that a redrawn status line works. This one has whole names and
  totals, rests for over a second, and is never over 200 characters long, let alone 64 KB.
- Seen: all say `ok` at first, but from 441 s they're STALE while the console goes on reporting, and
  their counts no longer reach counts.csv. Three panels that report every 2 s go stale after 45
  minutes, and don't come back. A line that's redrawn like this every half second is never read.

**3. A replacement says `restarted`, and gets a false line in events.csv.**
- Input: A and C count 100 a second. B reports 0, 100, 200 and so on until 100 s, and is dropped at
  135 s. From 200 s it reports 0, 100, 200 and so on again.
- Right: `measuring`, `learning` and `ok`. NOTES.md says that a replacement doesn't say `restarted`,
  and this one's total never falls.
- Seen: `measuring` at 205 s, `restarted` from 211 s for a minute, and only then `learning`. With
  Poisson counts of 1 a second, after 20 minutes of the old panel, 7 of 20 replacements did this.

### For the owner to decide
README.md or NOTES.md allows for all but the last of these, but each could hurt.
- **An earlier session's history adds false counts.** The panels count 100 a second from 1. At 99.5 s
  the console prints an earlier session's lines at once, from 10,000 to 30,000. Rates read over 400,
  each panel gets a `restarted` line, and that minute's rows have 25,399 counts in place of 6,000.
  Printed in pages five seconds apart, such a history also gave a dead panel 1,000 a second.
- **So does a history at start-up that takes over five seconds,** as on a serial line. With 201 lines at
  20 a second, the first rows have 25,000 counts in place of about 5,000, and nothing warns of it.
- **A panel that's mended by a restart may be called stale.** B counts exactly 100 a second from 0,
  stands still from 200 s, and starts again from 0 at 280 s. It repeats its old totals, and at 465 s
  says `STALE for 3m05s`. If it had been dropped, it would have no row. With noise the wait was at most
  40 s for a restart, and 96 s for a replacement, both on consoles that report several times a second.
- **A replacement that's dead on arrival is learned at 0.0%.** It says `no counts`. Once it's mended,
  it says `HIGH by 113σ`, and only `r` ends that, which forgets the others' shares too.
- **A dropped panel comes back** if its last total is printed twice, ten seconds apart. A history does
  that too, if the panel's total had stood still in all the lines that it shows.
- **The healthy panel may be the flagged one.** If two of three halve, they say `ok` and it says HIGH.
- **A terminal that stops reading stops the record,** as a hung SSH link would. In 250 s of that, no
  rows were written. Then each panel got a `STALE` line, and the counts were all made up.

### Tried, with no bug found
- 12,000 drawn runs of three sessions, with `d` and `r` at any time, silences, restarts, rollovers,
  histories, cut numbers and changed windows. They were checked just for panics and negative times.
- Dropping twice, dropping and replacing every panel, replacing one beside a fault, printing part of a
  history after a drop, and a fault through short sessions or under a longer window.
- In tmux: the program inside itself and piped into itself, a flood just before the exit, a console
  that leaves a child behind, huge escape arguments, totals near 2^63, Arabic and Chinese names, a run
  reached through a link, and CSV files that are moved or emptied while in use.
- Text that merely fits the pattern, such as `calibrated panel B: 2027-01-08`, gets a row, which seems
  fair. Names that differ only after their 20th column look the same in the gauges.

## 2027-01-08, at b89a3d8
This second review looked where the first didn't: at fast, slow and curses consoles, changes of rate,
patterns and keys. Six more bugs were found, and each was seen in the built program, in tmux and in real
time. What's called simulated comes from a `Session` on a simulated clock. Unless a case says otherwise,
the settings are the defaults, and A, B and C start at 10,000 and count exactly 100 a second.

### Bugs, worst first
**1. A change that all the panels share gets them all flagged for good, if they report in turn.**
- Input: with `--run`, each panel has a line every 15 s: A from 0 s, B from 5 s and C from 10 s. All
  count 20 a second until 65 s and 100 after that, as when the voltage is turned up.
- Right: all say `ok`, with usual shares of 33.3%, as they do if they report on one line every 15 s. A
  shared change flags nothing (rule 6 in NOTES.md), and README.md's limits only excuse pauses.
- Seen: B is HIGH from 151 s, and A and C are LOW from 341 s, by about 8σ. All read 100.0, and the usual
  shares are 36.7%, 26.5% and 36.7%. A steady second session of the run flags all three again.
- Simulated: they're still flagged after an hour. With Poisson counts and the change at any time from
  15 s to 90 s, 14 of 100 half-hour sessions ended flagged, against none with no change.
- Also seen: once the shares are known, a shared fall from 100 to 20 at 200 s makes B LOW for 5 s at 286 s.

**2. On a fast console, a panel that resets to 0 and stays there is called stale, and can be dropped.**
- Input: one line for all three every 200 ms. After 100 s, every line has `panel B: 0`. B has never
  reported 0 before, and no history is printed.
- Right: B says `restarted`, falls to 0 and is LOW, and isn't stale (rule 9). With a line every 500 ms
  it's LOW at 116 s.
- Seen: B is STALE from 130 s, and says `STALE for 2m09s` above its own live reports. It gets no
  `restarted` or `LOW` line in events.csv. `d` at 140 s drops it, and it doesn't come back, so nothing
  warns of the dead panel.
- Simulated: it's the same from 50 to 240 ms, and all three go stale if they're zeroed between runs.

**3. A light leak in a panel with a 16-bit counter is never flagged, and its counts are lost.**
- Input: with `--run`, one line every 10 s until 530 s, with totals that roll over at 65,536. From 200 s
  B counts 2,000 a second, which is less than README.md's third of the way round between reports.
- Right: B reads 2000 and is HIGH, as it is from 231 s with a wider counter. A rollover loses no counts
  (rule 4). README.md allows one just after a change of rate to lose "five seconds or a report".
- Seen: B is never HIGH, and has no rate at 520 s. It gets ten false `restarted` lines, one for each
  rollover. Nothing after 200 s is recorded, so its rows add up to 19,000 counts in place of 679,000.

**4. A curses console's panels are missed, though it prints each whole name and total on one line.**
- Input: every 1.2 s a Python curses program calls `clear()`, then `addstr(row, 0, "panel A:")` and
  `addstr(row, 20, total)` for A, B and C in rows 0 to 2, and `refresh()`. That sends
  `ESC[H ESC[2J panel A: ESC[1;21H 12345 CR ESC[2d panel B: ESC[2;21H 12346` and so on, without the blanks
  around the sequences.
- Right: three rows, as there are with one space before each total. README.md only rules out a console
  that rewrites just the digits that changed.
- Seen: only A gets a row, and nothing says that B and C are missed. It's the same with one `addstr` of
  `f"panel {name}: {total:15d}"`. With `box()` and `panel A: 12345` from column 1, no panel is read.

**5. A pattern with a unit or another column straight after `{count}` is accepted, but doesn't match.**
- Input: `-p 'panel {panel}: {count}cts'` with lines like `panel A: 100cts`, or `-p '{panel}:{count}:*'`
  with lines like `A:100:71`.
- Right: A gets a row, since the lines fit the patterns as README.md describes them.
- Seen: the gauges go on saying `Waiting for a line like …`.

**6. A pattern's case is only ignored for ASCII letters.**
- Input: `-p 'détecteur {panel}: {count}'` with `DÉTECTEUR A: 100`, or `панель` with `Панель`.
- Right: A gets a row. README.md says that case is ignored.
- Seen: the gauges go on saying `Waiting for a line like …`.

### For the owner to decide
- **A lasting fault that's too small for one window becomes usual.** In a simulation with Poisson counts
  of 10 a second, B lost a fifth after an hour. It was LOW on and off for 90 minutes, and then `ok`, with
  a usual share of 29.3% after nine hours. At 1 a second, a halved panel was flagged once, and learned.
- **Typing `restart` while scrolled back forgets the run's shares.** Other letters close the menu and go
  to the console, but this `r` relearns, with no question and no way back. The console gets `estart`.
- **Ctrl-S can flag a healthy panel,** since the line that's held up is timed late. With a line for each
  panel every second, 20 s of it made A `LOW by 18σ`, and later `HIGH by 11σ`. With one line for all, a
  16-bit rollover in those 20 s said `restarted` and lost about 2,500 counts.
- **Thousands that aren't grouped by commas give a wrong rate with no warning.** `14'000`, `14_000` and
  `14 000` are read as 14, so 1,000 a second shows as 1.
- **Pauses put false restarts in events.csv once 16-bit counters have rolled over.** With four noisy
  panels and a pause of five minutes after 50 or so, 14 of 40 simulated sessions had one.
- **A whole last row is removed without a word if its line end is missing,** as an editor may leave it.

### Tried, with no bug found
- Simulated: an hour of steady, noisy 16-bit counters at 30 to 3,000 a second, reported every 50 ms to
  5 s, and counters that are zeroed every minute or five. Healthy panels at steady rates on consoles that
  print at each muon, at each 100 or 1,000 counts, at random, in blocks, or at a pace for each panel.
- In tmux, against the same console run bare: scroll regions, wrapping, tab stops, insert mode, the other
  screen, wide characters, unended escape strings, 29 special keys and a paste of 2.6 MB. The keypad's
  application mode isn't passed on, so the console gets plain digits.
- Ctrl-Z in vim and Python, a console that closes its terminal or crashes in curses, extreme options,
  five million lines, 4,096 panels with a quarter dead, and a run's folder or shares.bin replaced in use.
