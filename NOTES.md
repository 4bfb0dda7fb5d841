# Notes

## What must always hold
Each holds within README.md's limits. Those include known faults that I've chosen to leave.

1. Whatever the console clears, scrolls or draws, my gauges stay as they are.
2. The console works as it does without the gauges: it gets my keys, it knows its window's size,
   and I get its exit code and my terminal back.
3. Printing this session's totals again, alone or as a history, never adds counts. A history never
   raises or lowers a rate, and never gets a healthy panel flagged.
4. A restart never shows as a negative rate or as a spike, and a rollover at the panel's present pace
   loses no counts.
5. A panel that stops reporting says so, with the true age of its last reading, and never shows its
   old rate as if it were live. The age runs from when that reading was printed, whether or not its
   line has ended, and however often I print the history.
6. A panel is flagged when its share is off by more than counting noise explains. Noise alone, or a
   change that all the panels share, never leaves a healthy panel flagged. Pausing the whole detector
   for a window or longer never flags one at all, and doesn't hide a faulty one afterward.
7. A panel that keeps reporting a total that stands still, even after a restart and however fast, falls
   to 0 and is flagged, and isn't stale.
8. With `--run`, every count that's measured is in the record exactly once, and no other is. Only a
   crash or a failing disk may lose one.
9. A panel that fails between sessions is judged by its old share, and while it's flagged its fault
   never becomes usual, however many sessions pass.
10. Trouble with the run's folder never stops a running console or its gauges.
11. No panel is dropped, and no share forgotten, unless I confirm it. Only a stale panel is ever
    dropped. It then shows nothing, and no other panel's rate, flag or usual share changes.

## Other rules of finding totals
- A panel's name is made of letters, digits and `_ - . /`, and its case matters.
- A name or a `*` ends at the first place where the pattern's text up to its next field follows.
- What the console echoes is read like the rest of its output.
- A total is timed by its last character, or its name's if that's later. One that's erased and written
  again is a new printing.
- A panel's totals are read when their piece of output ends. A total in a line that hasn't ended
  belongs to the piece that it was printed with, and the rest of that piece waits for it.
- Output with no gap in it is read in parts: every 250 ms if it looks like a fast console's, and
  otherwise within a minute or a million totals. That wait is at most five seconds for a console that
  usually bunches its totals.

## Other rules of believing totals
- A live report in the same piece as a history counts if it takes the panel further. Where it can't
  be told from the history's lines it's missed, and the next report brings its counts.
- A total is doubted if it's among the last 4,096 that were believed, if it's lower and no rollover
  explains it, or if it has risen by over ten times what the rate predicts, plus 100. So is one that
  follows a doubted total within 250 ms.
- Doubted totals are believed after five seconds. A surge is then counted in full, up to when its
  last total first came. A lone leap that stands still is left out, unless the rise before it was a
  leap too.
- Doubted totals are believed sooner, at the third, if they show a new pace, and the step to the first
  of them lies between the old pace and the new. They're counted in full, with any rollover among them.
- Remembered or bunched totals are believed only if they come as a live counter's would: within one
  and a half of the panel's intervals of each other and no faster than its rate, or else at its rate
  three times running. Until then they aren't readings, so with a short `--stale` the panel may show
  as stale meanwhile. New totals that are doubted are readings, and so is a bunched one that the output
  goes on repeating.
- A drop is a rollover only if that gives the counts that the rate predicts, to within five standard
  deviations, plus 10, plus a quarter. That's a rollover's margin. Totals that were held up together
  are judged by the last, both here and after a silence.
- The rate that predicts counts is the window's, unless there's a new pace: the last two rises agree
  with each other by that margin, and are over half of it away from the window's. Then a drop may fit
  their pace. It may still fit the window's too, unless that's over one and a half times as fast.
- If a new, lower total is followed by a new one above the current total, and that falls short of
  the rate by more than the same margin, it's a restart at once.
- A stale panel comes back with a new total that's believed, or with its old total on two separate
  occasions. One redraw isn't enough.

## Other rules of rates
- A restart's seconds of doubt are left out of the rate. So is the next rise, if the total that
  counting starts again from had been printed more than once, and so is the reading that takes the
  counter past its old total.
- A rollover while the panel is stale, or before it has a rate, is left out of the rate, since it
  could be a restart.
- A silence runs from the last total that was believed, and the usual interval that it's measured by
  is the median of the last six between readings. A rise that's left out after one doesn't say
  `restarted`.
- An unchanged total only lowers the rate once it has stood for three of the panel's usual intervals.
  That wait is at least five seconds, unless `--stale` is shorter, and never longer than `--stale`.

## Other rules of shares
- If the last two panels that aren't flagged disagree, both are flagged. If only one panel still
  counts, it's HIGH and the rest are LOW.
- A panel that joins late is learned against the others over the time that they've had together, and
  its usual share is taken to be only as sure as that time's counts make it. So at first it takes a
  larger fault to flag it, and the usual shares settle as more is learned.
- Shares aren't learned from a bar of the trend in which the panels have less than one count between
  them. Nor are they learned or compared around the reports in which a panel stopped or started,
  unless another counted steadily then, by 20 or more a report.
- Nor are shares learned from two rises of an unflagged panel whose rates are four standard deviations
  apart, if that could misplace more counts than half a window's noise. That doesn't apply if the panels
  report together and no total was doubted, if the first of the two ends a long pause, or once the rate
  has kept changing for three windows.
- A panel has stopped if it restarted, if a standing total lowered its rate, or if its next rise is
  over half an interval late and counts are missing. Five eighths of a window with no rise is a stop
  too, unless it always reports that slowly. If it counts under five a report, only a restart, a leap
  or a window of silence is one.
- A report is compared once a later one shows that counting went on. There's no wait if all the
  panels rose together, within 50 ms.
- The comparison doesn't wait for a panel that's over a window behind the others.

## Other rules of the screen and the console
- A panel that has reported keeps its row until the session ends or it's dropped.
- If the panels don't all fit, those that are stale, flagged or have no counts come first, and the
  rule says how many are hidden.
- The console starts with the terminal's modes and the shell's open files. Keys are sent as xterm
  would send them, or else as they came. A paste loses control characters other
  than tabs and line ends.
- The menu's `r` and `d` ask even if there's nothing to lose. Only a small `y` confirms. A paste, or a
  click that the console has asked for, counts as any other key.
- The console's TERM is xterm-256color, and 10,000 lines of its scrollback are kept.
- When the console exits, its last screen is printed. If the terminal closes or the wrapper is told
  to stop, the console gets SIGHUP, and is killed two seconds later. If the wrapper is killed
  outright, so is the console.
- The exit code is 2 for a bad option, no terminal or a run's folder that can't be used, 127 if the
  console isn't found, 126 if it can't be started, and 128 plus the signal's number if it's killed.

## Other rules of dropping
- A panel isn't dropped if a total that has been printed, but not yet read, would end its staleness.
  One whose new totals are still in doubt is stale, and is dropped.
- A dropped panel is reporting again when a stale one would come back. A counter that has started again
  takes five seconds, or longer if it goes over the old totals.
- A replacement is measured from then on, with its first rise left out. The old panel's totals are
  still doubted, so it says `restarted` only if it goes over those or really restarts. The reading that
  takes it past them is left out.
- A panel that's left alone while it's `learning` says `no peers`.

## Other rules of a run
- Counts wait for a later row while they come from the last total of a line that hasn't ended, or from
  the first five seconds of the output in which the panel appeared. A dropped panel's last row has
  any that were waiting.
- A row or an event has the time when it was made, rounded down to a second, however late it's written.
- A gauge that turns to `restarted` gets no line besides the restart's own. The next status gets one.
- If a remembered panel's first output gives different totals within five seconds, it's taken for a
  history, and the panel hasn't reported until its next reading.
- A share that was known stays known if a later session has a longer `--window`.
- Two panels that disagree say "measuring" while a remembered third has begun to report but can't be
  compared yet, for at most two windows.
- A write that has taken five seconds shows as NOT RECORDING until it's done. At the end the disk has
  30 seconds to answer, and signals are ignored meanwhile.
- A file that's missing is started again, even during a session. A folder is only made at the start.
  If another takes its place, the session goes on there, once no other is using it.
- Of a CSV file, only the heading and the last line's end are checked.
- A console that can't be started still makes a session, with its `began` and `ended`.
