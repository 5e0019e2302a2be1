#!/usr/bin/env python3
"""Fills the corpus, commits the largest set from it, and checks that the set survives a kill."""
import random
import sys

sys.dont_write_bytecode = True
from harness import Client, load_all, server

MELODIES, EXAMPLES = 100_000, 256
PHRASE = [0, 7, 3, 14, 6, 17, 9, 20, 10, 23]
rng = random.Random(1)


def walk(length):
    """Moves by at most two semitones at a time, so it can't hold any of the phrase's leaps."""
    pitches = [64]
    while len(pitches) < length:
        pitches.append(min(100, max(30, pitches[-1] + rng.randint(-2, 2))))
    return pitches


def notes(pitches):
    return " ".join(f"{pitch}:{1 + pitch % 4}" for pitch in pitches)


tunes = {f"plain-{i}": walk(rng.randint(20, 78)) for i in range(MELODIES - EXAMPLES - 1)}
tunes["longest"] = walk(10_000)
examples = [f"example-{i}" for i in range(EXAMPLES)]
for name in examples:
    key = rng.randint(50, 56)
    tunes[name] = walk(rng.randint(15, 60)) + [key + step for step in PHRASE]
loads = [f"LOAD {name} {notes(pitches)}" for name, pitches in tunes.items()]

with server("data") as (process, port):
    load_all(port, loads)

    ann = Client(port)
    ann.expect("LOAD one-too-many 60:1", "ERR full")
    ann.expect(f"SEARCH interval 2 {notes(PHRASE)}", "OK session=1 version=100000 matches=256")
    matches = ann.expect("NEXT 1 1000", "OK remaining=0")
    assert sorted(line.split()[1] for line in matches) == sorted(examples)

    ann.expect(f"SELECT 1 {' '.join(examples)}", "OK examples=256")
    ann.expect("CONTROLS 1 0 0", "ERR no_controls")
    pairs = ann.expect("CONTROLS 1 20 6", "OK pairs=256")
    controls = {line.split()[2] for line in pairs}
    assert len(controls) == EXAMPLES and controls.isdisjoint(examples)
    for line in pairs:
        example, control = (tunes[name] for name in line.split()[1:3])
        assert abs(len(example) - len(control)) * 5 <= len(example), line
        assert abs(max(example) - min(example) - (max(control) - min(control))) <= 6, line

    ann.expect("COMMIT 1 study", "OK version=100000 pairs=256")

with server("data") as (process, port):
    ann = Client(port)
    assert ann.expect("SET study", "OK version=100000 pairs=256")[2:] == pairs
    assert ann.ask("MELODY longest") == [f"OK {notes(tunes['longest'])}"]

    process.terminate()
    assert process.wait(20) == 0, "the server didn't stop cleanly"
