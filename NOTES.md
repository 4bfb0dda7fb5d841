# Notes

## Open questions
- **Is a standing total that comes with a history a reading?** If the two are within 250 ms, they
  look like one history, so it isn't. A standing panel goes stale if that happens to every report
  for as long as `--stale`, which is the exception to rule 9.
- **Is one old line that's printed at every report a restart?** It looks like a counter that has
  restarted and stands still, so after five seconds it's taken for one, as rule 9 asks.
- **Should a rise that's far too small after a silence be left out?** The panel may have stopped
  counting, or restarted and passed its old total. It's counted, so that a real fault shows. After
  such a restart a healthy panel may be LOW for a window, which is an exception to rule 6.
- **How far off may a console's timing be?** A rollover is allowed a quarter, so that it loses no
  counts. A restart near the top that fits that margin is counted as one, and may get its panel
  flagged for a window, which is an exception to rules 4 and 6.

## What must always hold
README.md gives the limits of telling old totals from live ones.

1. Whatever the console clears, scrolls or draws, my gauges stay as they are.
2. The console works as it does without the gauges: it gets my keys, it knows its window's size,
   and I get its exit code and my terminal back.
3. Printing a total again never adds counts, whether it's the latest total or an older one.
4. A restart never shows as a negative rate or as a spike, and a rollover loses no counts.
5. A panel that stops reporting says so, with the age of its last reading, and never shows its old
   rate as if it were live.
6. A panel is flagged when its share is off by more than counting noise explains. Noise alone, or a
   change that all the panels share, flags nothing.
7. A silent panel shows the true age of its last reading, however often I print the history.
8. Printing the history never raises or lowers a rate, and never gets a healthy panel flagged.
9. A panel that keeps reporting a total that stands still falls to 0 and is flagged, and isn't stale.

## Other rules
- A piece of output ends when a panel has had no total for 250 ms, and its totals are read then.
- Output that doesn't pause is read in parts: every 250 ms if it looks like a fast console's, and
  otherwise within a minute or a million totals. That wait is at most five seconds for a console that
  usually bunches its totals.
- A live report in the same piece as a history counts if it takes the panel further. Where it can't
  be told from the history's lines it's missed, and the next report brings its counts.
- A total is doubted if it's among the last 4,096 that were believed, if it's lower and no rollover
  explains it, or if it has risen by over ten times what the rate predicts, plus 100. So is one that
  follows a doubted total within 250 ms.
- Doubted totals are believed after five seconds. A surge is then counted in full. After a restart,
  those seconds are left out of the rate.
- Remembered or bunched totals are believed only if they come as a live counter's would: within one
  and a half of the panel's intervals of each other and no faster than its rate, or else at its rate
  three times running. Until then they aren't readings, so with a short `--stale` the panel may show
  as stale meanwhile. New totals that are doubted are readings.
- A drop is a rollover only if that gives the counts that the rate predicts, to within five standard
  deviations, plus 10, plus a quarter. Before there's a rate, it has to be at most a sixteenth of the
  way round. Among totals that were held up together, it's judged by the last.
- A rollover while the panel is stale is left out of the rate, since it could be a restart.
- If a new, lower total is followed by a new one above the current total, and that falls short of
  the rate by more than the same margin, it's a restart at once.
- If the output in which a panel first appears goes on for over five seconds without a pause, it's
  taken to be a fast console's live reports.
- The reading that takes a restarted counter past its old total is left out of the rate.
- An unchanged total only lowers the rate once it has stood for three of the panel's usual intervals.
  That wait is at least five seconds, unless `--stale` is shorter, and never longer than `--stale`.
- A stale panel comes back with a new total that's believed, or with its old total on two separate
  occasions. One redraw isn't enough.
- A total is read when its line ends. A line of over 64 KB isn't read.
- What the console echoes is read like the rest of its output.
- A panel's name is made of letters, digits and `_ - . /`, and its case matters. A panel keeps its
  row until the session ends.
- If the last two panels that aren't flagged disagree, both are flagged.
- If the panels don't all fit, the stale and flagged ones come first, and the rule says how many are
  hidden.
- The console's TERM is xterm-256color, and 10,000 lines of its scrollback are kept.
- When the console exits, its last screen is printed. If the terminal closes or the wrapper is told
  to stop, the console gets SIGHUP, and is killed two seconds later.
- The exit code is 2 for a bad option or no terminal, 127 if the console isn't found, 126 if it can't
  be started, and 128 plus the signal's number if it's killed.
