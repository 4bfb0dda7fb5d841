#!/bin/sh
# Runs the built program, $PROGRAM, in a real terminal emulator, and looks at the screen.
set -eu

command -v tmux > /dev/null || { echo "tmux isn't installed" > "$SKIP_FILE"; exit 0; }
DEMO=$(dirname "$0")/../demo/console.py
export DEMO

term() { tmux -u -f /dev/null -S ./socket "$@"; }
type_line() { term send-keys -l "$1"; term send-keys Enter; }
trap 'term kill-server' EXIT

# Waits until a line in the given rows of the screen matches the pattern.
expect_rows() {
  for _ in $(seq 300); do
    if term capture-pane -p | sed -n "$1p" | grep -Eq -- "$2"; then return; fi
    sleep 0.2
  done
  echo "expected '$2' in rows $1 of:"
  term capture-pane -p
  exit 1
}

term new-session -d -x 80 -y 24 'timeout --foreground 300 sh'
type_line 'modes=$(stty -g); "$PROGRAM" --stale 2s sh; echo "code $?"'
expect_rows 2 'Waiting for a line'

# The console has a terminal of its own, whose size follows the gauges and the real one.
type_line 'stty size'
expect_rows 4,24 '21 80$'
type_line 'for name in A B C; do echo panel $name: 5; done'
expect_rows 4 '^ C '
type_line 'stty size'
expect_rows 6,24 '19 80$'
term resize-window -x 100 -y 30
expect_rows 5 '^(─){86} Ctrl'
type_line 'stty size'
expect_rows 6,30 '25 100$'

# Scrolling, resetting and clearing stop at the gauges.
type_line 'seq 500; printf "\033c\033[r\033[2J\033[H\033[9A\033Mtop left\n"'
expect_rows 6 '^top left$'
expect_rows 1 '^ PANEL'
expect_rows 2 '^ A +- +STALE for [0-9]+s'

# Ctrl-C goes to the console's job, and not to the wrapper.
type_line 'sh -c "echo now \$0; exec sleep 100" asleep'
expect_rows 6,30 'now asleep$'
term send-keys C-c
type_line 'exit 3'
expect_rows 1,30 '^code 3$'
type_line '[ "$modes" = "$(stty -g)" ] && echo modes are $((1 + 1)) of a kind'
expect_rows 1,30 'modes are 2 of a kind'

# The demo's panels are learned, and then one of them loses half of its counts.
type_line 'clear; "$PROGRAM" --window 12s --stale 5s "$DEMO"; echo "code $?"'
expect_rows 3 '^ north .* ok '
type_line 'dim north'
expect_rows 3 '^ north .* LOW by '

# Printing the history leaves an unplugged panel stale. Its age goes on from 5 seconds to over 10.
type_line 'unplug bottom'
expect_rows 5 '^ bottom .* STALE for '
for _ in 1 2 3 4 5 6; do
  type_line 'history'
  sleep 1
done
term capture-pane -p | sed -n 5p | grep -Eq '^ bottom +- +STALE for ([1-9][0-9]s|[0-9]+m)'
type_line 'quit'
expect_rows 1,30 '^code 0$'
