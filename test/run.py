#!/usr/bin/env python3
"""Keeps runs with the built program, $PROGRAM, on a real disk and with real signals."""
import os
import resource
import signal
import time

from launch import exit_code, finish, read_until, start, try_cases

# The first rise is left out, so this gives A 200 counts. Its last line doesn't end.
REPORTS = "for n in 1 2 3 4; do sleep 0.7; printf '\\npanel A: %s00' $n; done; printf ' READY'"


def rows(path):
    return [line.rstrip("\n").split(",")[1:] for line in open(path)][1:]


def expect_whole_record(folder):
    assert sum(int(row[1]) for row in rows(f"{folder}/counts.csv")) == 200
    assert rows(f"{folder}/events.csv")[-1] == ["", "ended"]


def a_closed_terminal_loses_no_counts():
    pid, terminal = start(f"{REPORTS}; read answer", "--run", "runs/closed")
    read_until(terminal, b"READY")
    os.close(terminal)
    assert exit_code(pid) == -signal.SIGHUP
    expect_whole_record("runs/closed")


def a_signal_loses_no_counts_though_the_terminal_is_stuck():
    pid, terminal = start(f"{REPORTS}; exec base64 -w 190 /dev/urandom", "--run", "stuck")
    read_until(terminal, b"measuring")
    time.sleep(5)
    os.kill(pid, signal.SIGTERM)
    assert exit_code(pid) == -signal.SIGTERM
    os.close(terminal)
    expect_whole_record("stuck")


def a_killed_session_leaves_no_lock_with_what_its_console_started():
    pid, terminal = start("trap '' HUP; sleep 3 & echo READY; read answer", "--run", "killed")
    read_until(terminal, b"READY")
    code, output = finish(*start("touch started", "--run", "killed"))
    assert code == 2 and b"another session" in output and not os.path.exists("started")
    os.kill(pid, signal.SIGKILL)
    finish(pid, terminal)
    assert finish(*start("exit 7", "--run", "killed"))[0] == 7


def a_write_that_fails_halfway_is_made_up():
    script = f"echo BEGUN; {REPORTS}; read answer; exit 7"
    pid, terminal = start(script, "--run", "limited", "--window", "1s")
    read_until(terminal, b"BEGUN")
    usual = resource.prlimit(pid, resource.RLIMIT_FSIZE)
    resource.prlimit(pid, resource.RLIMIT_FSIZE, (35, usual[1]))
    read_until(terminal, b"RECORDING")
    time.sleep(2)
    resource.prlimit(pid, resource.RLIMIT_FSIZE, usual)
    os.write(terminal, b"\r")
    code, output = finish(pid, terminal)
    assert code == 7 and b"incomplete" not in output
    expect_whole_record("limited")


def a_thousand_panels_carry_on_a_long_run():
    os.mkdir("long")
    with open("long/counts.csv", "wb") as counts:
        counts.write(b"time,panel,counts,seconds\n")
        counts.seek(5 << 30)  # The gap takes no room.
        counts.write(b"\n2027-01-08T06:14:00Z,p1,4")

    lines = """awk 'BEGIN { for (n = 0; n < 200000; n++) print "panel p" n % 1000 ": " n }'"""
    assert finish(*start(lines, "--run", "long"))[0] == 0
    assert finish(*start("true", "--run", "long"))[0] == 0
    with open("long/counts.csv", "rb") as counts:
        counts.seek((5 << 30) + 1)
        assert [line.split(b",")[1] for line in counts] == [b"p%d" % n for n in range(1000)] * 2
    os.remove("long/counts.csv")


def a_thousand_panels_are_dropped_for_good():
    lines = """awk 'BEGIN { for (n = 0; n < 1000; n++) print "panel p" n ": 5" }'"""
    answer = 'read keys; echo "[$keys] $(stty size)" > seen; read keys'
    script = f"touch seen; {lines}; sleep 3; echo READY; {answer}"
    pid, terminal = start(script, "--run", "dropped", "--stale", "1s")
    read_until(terminal, b"READY")
    os.write(terminal, b"\x1ddy\r")
    read_until(terminal, b"Waiting")
    # The rows are written last.
    while len(rows("dropped/counts.csv")) < 1000 or not os.path.getsize("seen"):
        time.sleep(0.05)
    os.kill(pid, signal.SIGKILL)
    finish(pid, terminal)
    assert open("seen").read() == "[] 47 200\n"

    assert finish(*start("true", "--run", "dropped"))[0] == 0
    dropped = [[f"p{n}", "dropped"] for n in range(1000)]
    assert rows("dropped/events.csv")[-1002:] == dropped + [["", "began"], ["", "ended"]]


try_cases(
    a_closed_terminal_loses_no_counts,
    a_killed_session_leaves_no_lock_with_what_its_console_started,
    a_signal_loses_no_counts_though_the_terminal_is_stuck,
    a_write_that_fails_halfway_is_made_up,
    a_thousand_panels_carry_on_a_long_run,
    a_thousand_panels_are_dropped_for_good,
)
