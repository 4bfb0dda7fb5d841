#!/usr/bin/env python3
"""Runs the built program, $PROGRAM, under a flood, and as its terminal is set up or goes away."""
import os
import re
import signal
import time

from launch import exit_code, finish, read_until, resize, start, try_cases


def flood_of_totals():
    lines = """awk 'BEGIN { for (n = 0; n < 500000; n++) print "panel p" n % 1000 ": " n }'"""
    pid, terminal = start(f"{lines}; echo DONE; read answer; exit $answer", "--window", "1s")
    # Only changed cells are sent, so a space may be a move, and DONE shares no letter with a line.
    read_until(terminal, rb"977( |\x1b\[[0-9;]*[A-Za-z])+more", b"DONE")
    os.write(terminal, b"5\r")
    assert finish(pid, terminal)[0] == 5


def a_long_history_leaves_the_age_as_it_was():
    live = "for n in 7 8 9; do sleep 0.5; echo panel A: 49999$n; done; echo SILENT; sleep 2"
    history = """awk 'BEGIN { for (n = 0; n < 500000; n++) print "panel A: " n }'"""
    pid, terminal = start(f"{live}; {history}; sleep 3; echo 'END!'; read answer", "--stale", "3s")
    read_until(terminal, b"SILENT")
    silent_at = time.monotonic()
    read_until(terminal, b"END!")

    # A resize has the whole screen drawn again.
    resize(terminal, 199)
    status = rb"STALE(?: |\x1b\[[0-9;]*[A-Za-z])+for(?: |\x1b\[[0-9;]*[A-Za-z])+([0-9]+)s"
    age = int(re.search(status, read_until(terminal, status))[1])

    # The age is rounded down, and is brought up to date four times a second.
    assert age > time.monotonic() - silent_at - 2, age
    os.write(terminal, b"\r")
    assert finish(pid, terminal)[0] == 0


def flood_of_noise():
    noise = "import random, sys; sys.stdout.buffer.write(random.Random(1).randbytes(5_000_000))"
    assert finish(*start(f"python3 -c '{noise}'; exit 6"))[0] == 6


def keys_get_through_a_flood():
    pid, terminal = start("exec yes flooding")
    read_until(terminal, b"flooding")
    os.write(terminal, b"\x03")
    assert finish(pid, terminal)[0] == 128 + signal.SIGINT


def a_large_paste_arrives_whole():
    pid, terminal = start("stty raw -echo; echo ready; sleep 1; head -c 300000 > pasted")
    read_until(terminal, b"ready")
    text = b"0123456789" * 30_000
    rest = b"\x1b[200~" + text + b"\x1b[201~"
    while rest:
        rest = rest[os.write(terminal, rest):]
    assert finish(pid, terminal)[0] == 0
    assert open("pasted", "rb").read() == text


def a_closed_terminal_hangs_up_on_the_console():
    script = "trap 'echo > hung-up; exit' HUP; echo ready; for n in $(seq 600); do sleep 0.1; done"
    pid, terminal = start(script)
    read_until(terminal, b"ready")
    os.close(terminal)
    assert exit_code(pid) == -signal.SIGHUP
    assert os.path.exists("hung-up")


def the_console_gets_the_terminal_modes():
    stty = "stty erase ^H intr ^G -ixon; stty -g > outside"
    assert finish(*start("stty -g > inside", prepare=lambda: os.system(stty)))[0] == 0
    assert open("inside").read() == open("outside").read()


def the_console_gets_open_files():
    """A shell passes one for an argument such as <(make-config)."""
    pid, terminal = start("cat /dev/fd/9", prepare=lambda: os.dup2(os.open(os.devnull, 0), 9))
    assert finish(pid, terminal)[0] == 0


def the_console_gets_the_variables_that_suit_its_own_terminal():
    outside = dict(TERM="tmux-256color", LINES="99", COLUMNS="99", DAQ="on")
    assert finish(*start("env > variables", prepare=lambda: os.environ.update(outside)))[0] == 0
    inside = dict(line.rstrip("\n").partition("=")[::2] for line in open("variables"))
    assert [inside.get(name) for name in outside] == ["xterm-256color", None, None, "on"]


def is_running(pid):
    try:
        return open(f"/proc/{pid}/stat").read().split()[2] != "Z"
    except OSError:
        return False


def stop_with_a_deaf_console(sent):
    """Returns how long a console that ignores SIGHUP lasts once the wrapper has this signal."""
    pid, terminal = start("trap '' HUP; echo $$ > console; echo ready; exec sleep 12")
    read_until(terminal, b"ready")
    console, sent_at = int(open("console").read()), time.monotonic()
    os.kill(pid, sent)
    while is_running(console):
        time.sleep(0.01)
    seconds = time.monotonic() - sent_at
    assert finish(pid, terminal)[0] == -sent  # A shell gives 128 more than the signal's number.
    return seconds


def a_console_that_ignores_the_hang_up_is_killed():
    assert 2 <= stop_with_a_deaf_console(signal.SIGTERM) < 3
    assert stop_with_a_deaf_console(signal.SIGKILL) < 1


try_cases(
    the_console_gets_the_terminal_modes,
    the_console_gets_open_files,
    the_console_gets_the_variables_that_suit_its_own_terminal,
    flood_of_totals,
    a_long_history_leaves_the_age_as_it_was,
    flood_of_noise,
    keys_get_through_a_flood,
    a_large_paste_arrives_whole,
    a_closed_terminal_hangs_up_on_the_console,
    a_console_that_ignores_the_hang_up_is_killed,
)
