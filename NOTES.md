# Notes

## Open questions
- **What does the console print?** SPEC.md gives no format, so the operator describes it with a
  pattern.
- **How wide are the counters?** SPEC.md doesn't say, so the usual widths are recognized, and any
  other is an option.
- **What is a panel's "usual share"?** It's taken to be what the panel has shown earlier in this
  session. Nothing is saved between sessions.

## What must always hold
1. Whatever the console clears, scrolls or draws, my gauges stay as they are.
2. The console works as it does without the gauges: it gets my keys, it knows its window's size,
   and I get its exit code and my terminal back.
3. Printing a total again never adds counts, whether it's the latest total or an older one.
4. A restart never shows as a negative rate or as a spike, and a rollover loses no counts.
5. A panel that stops reporting says so, with the age of its last reading, and never shows its old
   rate as if it were live.
6. A panel is flagged when its share is off by more than counting noise explains. Noise alone, or a
   change that all the panels share, flags nothing.
