# Reviews

## 2027-01-08, at 33ccf79
Three bugs were found, and each was seen in the built program, in tmux and in real time. The counts
over many seeds, the longer runs and several of the other cases come from a `Session` on a simulated
clock. Unless a case says otherwise, the settings are the defaults with `--run`, and the panels report
each second on one line, from 0 s.

### Bugs, worst first
**1. Counting noise gets a bright replacement, or any bright panel that joins late, flagged.**
- Input: A and C start at 10,000 and count exactly 10 a second, but only 7 in each of the five reports
  from 211 s to 215 s. That's 35 each in place of 50, or 2.1σ. B counts 100 a second from 10,000, falls
  silent after 100 s and is dropped at 135 s. From 200 s it reports 1, 101, 201 and so on.
- Right: B says `ok`, with a usual share of about 83.4%. Noise alone flags nothing (SPEC.md, and rule 6
  in NOTES.md). That's what happens if all three start together, and the dip is from 6 s to 10 s.
- Seen: at 296 s B goes from `learning` to `LOW by 6.5σ`, with a share of 83.3% and a usual one of
  86.6%, though its rate never changed. It was still LOW at 1,500 s. No drop is needed: it's the same
  if B first appears at 200 s, and the dip is from 206 s to 210 s.
- How often: with Poisson counts at those rates, and B joining after about ten minutes, 42 of 400
  half-hour sessions flagged a healthy panel, and 4 ended with one flagged. None of 400 did if B was
  there from the start. With A and C at 30 a second it was 6 of 400, against 1.

**2. A status line that's redrawn from any column but the first stops being read.**
- Input: every 1.2 s the console prints `ESC[2G`, `ESC[K` and `panel A: N  panel B: N …` for twelve
  panels, with no line end, on a terminal of 200 columns. N starts at 10,000 and rises by 100.
- Right: all stay `ok`. README.md says that a redrawn status line works. This one has whole names and
  totals, rests for over a second, and is never over 200 characters long, let alone 64 KB.
- Seen: all say `ok` at first, but from 441 s they're STALE while the console goes on reporting, and
  their counts no longer reach counts.csv. Three panels that report every 2 s go stale after 45
  minutes, and don't come back. A line that's redrawn like this every half second is never read.

**3. A replacement says `restarted`, and gets a false line in events.csv.**
- Input: A and C count 100 a second. B reports 0, 100, 200 and so on until 100 s, and is dropped at
  135 s. From 200 s it reports 0, 100, 200 and so on again.
- Right: `measuring`, `learning` and `ok`. NOTES.md says that a replacement doesn't say `restarted`,
  and this one's total never falls.
- Seen: `measuring` at 205 s, `restarted` from 211 s for a minute, and only then `learning`. With
  Poisson counts of 1 a second, after 20 minutes of the old panel, 7 of 20 replacements did this.

### For the owner to decide
README.md or NOTES.md allows for all but the last of these, but each could hurt.
- **An earlier session's history adds false counts.** The panels count 100 a second from 1. At 99.5 s
  the console prints an earlier session's lines at once, from 10,000 to 30,000. Rates read over 400,
  each panel gets a `restarted` line, and that minute's rows have 25,399 counts in place of 6,000.
  Printed in pages five seconds apart, such a history also gave a dead panel 1,000 a second.
- **So does a history at start-up that takes over five seconds,** as on a serial line. With 201 lines at
  20 a second, the first rows have 25,000 counts in place of about 5,000, and nothing warns of it.
- **A panel that's mended by a restart may be called stale.** B counts exactly 100 a second from 0,
  stands still from 200 s, and starts again from 0 at 280 s. It repeats its old totals, and at 465 s
  says `STALE for 3m05s`. If it had been dropped, it would have no row. With noise the wait was at most
  40 s for a restart, and 96 s for a replacement, both on consoles that report several times a second.
- **A replacement that's dead on arrival is learned at 0.0%.** It says `no counts`. Once it's mended,
  it says `HIGH by 113σ`, and only `r` ends that, which forgets the others' shares too.
- **A dropped panel comes back** if its last total is printed twice, ten seconds apart. A history does
  that too, if the panel's total had stood still in all the lines that it shows.
- **The healthy panel may be the flagged one.** If two of three halve, they say `ok` and it says HIGH.
- **A terminal that stops reading stops the record,** as a hung SSH link would. In 250 s of that, no
  rows were written. Then each panel got a `STALE` line, and the counts were all made up.

### Tried, with no bug found
- 12,000 drawn runs of three sessions, with `d` and `r` at any time, silences, restarts, rollovers,
  histories, cut numbers and changed windows. They were checked just for panics and negative times.
- Dropping twice, dropping and replacing every panel, replacing one beside a fault, printing part of a
  history after a drop, and a fault through short sessions or under a longer window.
- In tmux: the program inside itself and piped into itself, a flood just before the exit, a console
  that leaves a child behind, huge escape arguments, totals near 2^63, Arabic and Chinese names, a run
  reached through a link, and CSV files that are moved or emptied while in use.
- Text that merely fits the pattern, such as `calibrated panel B: 2027-01-08`, gets a row, which seems
  fair. Names that differ only after their 20th column look the same in the gauges.
