#!/usr/bin/env python3
"""A pretend detector console with four panels and 16-bit counters, to try the gauges on."""
import os
import random
import select
import sys
import time

RATES = {"top": 120, "north": 80, "south": 80, "bottom": 55}
GAINS = {"dim": 0.5, "leak": 2.0, "fix": 1.0, "unplug": None}
HELP = "commands: dim PANEL, leak PANEL, unplug PANEL, fix PANEL, restart, history, clear, quit"

totals = {name: random.randrange(60_000, 65_536) for name in RATES}
gains = {name: 1.0 for name in RATES}
history = []


def muons_in_a_second(rate):
    count, elapsed = 0, random.expovariate(rate)
    while elapsed < 1:
        count, elapsed = count + 1, elapsed + random.expovariate(rate)
    return count


def report():
    plugged_in = [name for name in RATES if gains[name] is not None]
    for name in plugged_in:
        totals[name] = (totals[name] + muons_in_a_second(RATES[name] * gains[name])) % 65_536
    history.append("  ".join(f"panel {name}: {totals[name]}" for name in plugged_in))
    print(history[-1], flush=True)


def obey(line):
    match line.split():
        case [command, name] if command in GAINS and name in RATES:
            gains[name] = GAINS[command]
        case ["restart"]:
            totals.update(dict.fromkeys(RATES, 0))
        case ["history"]:
            print("\n".join(history[-200:]))
        case ["clear"]:
            print("\x1b[H\x1b[2J", end="", flush=True)
        case ["quit"]:
            sys.exit()
        case _:
            print(HELP)


print(HELP)
due = time.monotonic()
while True:
    if select.select([0], [], [], max(due - time.monotonic(), 0))[0]:
        obey(os.read(0, 4096).decode(errors="replace") or "quit")
    else:
        report()
        due += 1
