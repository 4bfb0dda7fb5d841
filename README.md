# gauges

Runs a detector's interactive console in a smaller window, and draws live rate gauges above it from
the counters that the console prints. It's for Linux.

     PANEL  COUNTS/S        STATUS            SHARE  USUAL  TREND
     top       126.5 ±3.4   ok                51.7%  42.4%  ▄▄▄▄▄▄▄▄▄▄▄▄▄▄▄▄▄▅▄▄
     north     36.36 ±1.8   LOW by 14σ        14.9%  28.6%  ▅▄▄▅▄▄▅▄▂▃▂▃▂▂▂▂▃▃▃▂
     south     81.95 ±2.7   ok                33.5%  29.0%  ▄▄▄▃▄▄▄▄▄▃▄▄▄▄▃▄▄▄▄▄
     bottom        -        STALE for 13s                   ▄▄▄▃▅▄▄·············
    ─────────────────────────────────────────────────────────────── Ctrl-] menu ─
    panel top: 2883  panel north: 62822  panel south: 63087
    panel top: 3018  panel north: 62854  panel south: 63171

## Running it
Build it, and try it on the pretend console, which needs Python 3.10:

    stet build -o tmp/gauges
    tmp/gauges --window 12s --stale 5s demo/console.py

Once the panels say `ok`, type `dim north`, `unplug bottom`, `restart`, `history` or `clear`.

The options come first, and then the console's own command. Its exit code is passed on.

| Option | Meaning |
|-|-|
| `-p`, `--pattern PATTERN` | How a total is printed. It can be repeated. The default is `panel {panel}: {count}`. |
| `--window 60s` | The time that rates and shares are averaged over. Make it at least twice the time between reports. |
| `--stale 30s` | How long a panel may be silent. Make it longer than the time between reports. |
| `--sigma 5` | How many standard deviations of counting noise a share may be off. |
| `--rollover N` | Where the counters go back to 0, if they aren't 16, 24 or 32 bits wide. |
| `--rows N` | Keep N rows for panels. Otherwise the gauges grow, up to half of the terminal. |

In a pattern, `{panel}` is a name, `{count}` is a whole number such as 1234, 1,234 or 0x4d2, `*` is
any one word, and a space is any run of blanks. Case and colors are ignored, and a line may hold
several matches. For example:

    tmp/gauges -p 'ch{panel} hv=* total={count}' sh -c 'for n in $(seq 9); do echo ch1 hv=71V total=${n}00; sleep 1; done'

Every key goes to the console but Ctrl-], which opens a menu. There the arrows, PgUp and PgDn scroll
back, `r` learns the usual shares again, Esc leaves, and a second Ctrl-] is sent to the console.

## Reading the gauges
| Status | Meaning |
|-|-|
| `measuring` | There's no rate yet. That takes three reports. |
| `learning` | The usual share isn't known yet. That takes about a window and a half. |
| `ok` | The share is within counting noise of the usual one. |
| `LOW`, `HIGH` | It isn't. The other panels are then judged without this one, so they stay `ok` though their shares move. |
| `STALE` | The panel has stopped reporting, and this is the age of its last reading. |
| `restarted` | The counter started again this long ago. |
| `no counts` | The panel is reporting, but its total stands still. |
| `no peers` | There's no other panel to compare it with. |

The ± is one standard deviation of counting noise. Each bar of a trend is a twelfth of the window,
on a scale from 0, and a dot is a time with no measurement.

## Old totals
A history is one piece of output that gives several totals for a panel, not all the same, and takes
it no further than it had got. It isn't a reading, and nor is an earlier total that's remembered and
is printed again alone. Neither changes a panel's age, rate, trend or usual share, though they may
put off the word `restarted`, by up to ten seconds on a console that reports each second.

A panel's first total may be live or saved, so the first rise after the output in which it first
appears is left out of its rate, trend and usual share.

## Limits
- The latest total printed alone can't be told from a live report of no counts, so it's a reading. If
  the console keeps printing it, the panel falls to 0 and is flagged, and isn't stale.
- Old totals that keep rising at the live pace for five seconds may be taken for a restart, and
  counts after that may be false. So may one that's printed again at every report.
- A panel's last 4,096 totals are remembered, and they're forgotten once a restarted counter goes
  over them again. Any other old total may pass for live, unless its history goes on to the present.
- A pause of 250 ms ends a piece of output, so lines that come more slowly are each printed alone.
- A panel's name and its whole total have to be printed on one line. A full-screen console that
  rewrites only the digits that changed isn't read, and its panels go stale.
- A counter that goes all the way round between two readings reads low.
- The usual shares are learned in each session, apart from the times when a panel is flagged. So a
  panel that's already faulty at the start is learned as it is.

## What's proved, and what's tested
Proved:
- A panel's current total adds no counts when it's printed again, and the same total twice in a row
  is never counted twice.
- An earlier total that's still remembered adds none either, unless the panel's totals have been in
  doubt for five seconds. Which totals are remembered, and which keep a doubt going, is only tested.
- The counts that a total adds are exactly how far the counter has moved, and a lower total adds
  some only as a rollover. Telling a rollover from a restart is only tested.
- A panel's gauge is stale, with the right age and no rate, exactly when the limit has passed since
  it was last heard. What counts as being heard is only tested.
- The terminal's rows are divided so that the console always has at least one.

Checked at run time: no rate is negative.

Only tested:
- Nothing that the console writes touches the gauges. This is tried with generated escape sequences,
  and in tmux.
- Keys, pastes, the mouse, resizing, signals and exit codes, on a simulated machine, and all but the
  mouse on real pseudo-terminals.
- Finding totals in the output, and the rates and trends that come from them.
- Old output leaves ages, rates, trends and flags as they were, and saved totals aren't counts. This
  is tried with generated histories and old lines, on panels that count, stand still, stop and
  restart.
- Flags. Hours of simulated muons under a changing sky raise none, and faults are flagged within a
  window.

NOTES.md has the open questions and the finer rules.
