#!/usr/bin/env python3
"""Asks for the most controls from a full corpus, of which half is one tune in many keys and tempos.
The rest differ from each other only in their last duration, so every note has to be compared.
"""
import sys

sys.dont_write_bytecode = True
from harness import TimedClient, load_all, server

MELODIES, COPIES, EXAMPLES = 100_000, 50_000, 256
MAX_SECONDS = 10  # It takes well under one, but the scripts run side by side.


def load_line(name, opening, key=0, tempo=1, last_ticks=1):
    """Makes a melody of 50 notes, whose range is that of its opening."""
    notes = [(pitch, 1) for pitch in opening] + [(0, 1)] * (49 - len(opening)) + [(0, last_ticks)]
    return f"LOAD {name} " + " ".join(f"{pitch + key}:{ticks * tempo}" for pitch, ticks in notes)


examples = [f"example-{i}" for i in range(EXAMPLES)]
loads = [load_line(name, [0, 1, 2, 12]) for name in examples]
loads += [load_line(f"copy-{i}", [0, 12], key=i % 100, tempo=1 + i) for i in range(COPIES)]
loads += [load_line(f"wider-{i}", [0, 13], last_ticks=i) for i in range(1, MELODIES - len(loads))]

with server("data") as (process, port):
    load_all(port, [load_line("original", [0, 12], key=60, tempo=7)])
    load_all(port, loads)

    ann = TimedClient(port, MAX_SECONDS)
    ann.expect("SEARCH interval 0 60:1 61:1 62:1", "OK session=1 version=100000 matches=256")
    ann.expect(f"SELECT 1 {' '.join(examples)}", "OK examples=256")

    [refusal] = ann.ask("CONTROLS 1 0 0")
    assert refusal.startswith("ERR no_controls"), refusal
    assert len(set(refusal.split()) & set(examples)) == EXAMPLES - 1, refusal

    *pairs, last = ann.ask("CONTROLS 1 100 127")
    assert last == "OK pairs=256", last
    controls = {line.split()[2] for line in pairs}
    assert len(controls) == EXAMPLES
    assert {name for name in controls if not name.startswith("wider-")} == {"original"}
