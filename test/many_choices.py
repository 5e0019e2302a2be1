#!/usr/bin/env python3
"""Makes the most choices on two full corpora: one of the most melodies, with the longest names, and
one of the longest melodies, which all the avoided sets share. RETRY has to carry them all over.
"""
import sys

sys.dont_write_bytecode = True
from harness import Client, TimedClient, load_all, server

EXAMPLES, SETS, VETOES = 256, 50, 500
MAX_SECONDS = 10  # Each takes well under one, but the scripts run side by side.
SEARCH = "SEARCH interval 0 60:1 61:1 62:1"


def names(prefix, count):
    return [f"{prefix}-{i}-".ljust(128, "x") for i in range(count)]


def load_tunes(port, matches, others, length):
    """The tunes differ only in their last duration, which is their number."""
    lines = [
        f"LOAD {name} {opening}" + " 0:1" * (length - 4) + f" 0:{number + 1}"
        for opening, numbered in [("0:1 1:1 2:1", matches), ("0:1 2:1 0:1", others)]
        for number, name in numbered
    ]
    load_all(port, lines)


def controls_of(pairs):
    return [line.split()[2] for line in pairs]


def most_melodies():
    heard = SETS * EXAMPLES
    matches, sets = names("match", heard + EXAMPLES), names("set", SETS)
    others = names("other", 100_000 - len(matches))
    examples, vetoes, pins = matches[heard:], others[heard:][:VETOES], others[-EXAMPLES:]

    with server("most") as (process, port):
        load_tunes(port, enumerate(matches), enumerate(others[:heard]), 50)
        ann = TimedClient(port, MAX_SECONDS)
        ann.expect(SEARCH, "OK session=1")
        for i, name in enumerate(sets):
            batch = matches[i * EXAMPLES:][:EXAMPLES]
            ann.expect(f"SELECT 1 {' '.join(batch)}", "OK examples=256")
            ann.expect("CONTROLS 1 0 0", "OK pairs=256")
            ann.expect(f"COMMIT 1 {name}", "OK")
            for example in batch:
                ann.expect(f"DROP 1 {example}", "OK")
            ann.expect(f"AVOID 1 {name}", f"OK avoided={i + 1}")

        load_tunes(port, [], list(enumerate(others))[heard:], 50)
        ann.expect(SEARCH, "OK session=2 version=100000")
        ann.expect(f"SELECT 2 {' '.join(examples)}", "OK examples=256")
        ann.expect(f"VETO 2 {' '.join(vetoes)}", "OK vetoes=500")
        for name in sets:
            ann.expect(f"AVOID 2 {name}", "OK")
        [refusal] = ann.ask(f"SELECT 2 {' '.join(matches[:2000])}")
        assert refusal.split(": ")[1].split() == matches[:2000]

        ann.expect(f"PIN 2 {examples[0]} {pins[0]}", "OK pins=1")
        controls = controls_of(ann.expect("CONTROLS 2 100 127", "OK pairs=256"))
        assert len(set(controls) & set(others[heard + VETOES:])) == EXAMPLES
        counts = f"version=100000 matches={len(matches)} examples=256"
        ann.expect("RETRY 2 0", f"OK session=3 {counts} pins=1 pairs=256")

        for example, control in zip(examples, pins):
            ann.expect(f"PIN 2 {example} {control}", "OK")
        pairs = ann.expect("CONTROLS 2 0 0", "OK pairs=256")
        assert {tuple(line.split()[1:3]) for line in pairs} == set(zip(examples, pins))
        ann.expect("COMMIT 2 largest", "OK version=100000 pairs=256")

        for session in range(4, 8):
            ann.expect("RETRY 2 0", f"OK session={session} {counts} pins=256 pairs=256")
        ann.expect("COMMIT 7 largest", "OK version=100000 pairs=256")
        # With one note altered, every melody has the phrase, and so does every pin.
        everything = "version=100000 matches=100000 examples=256"
        losses = ann.expect("RETRY 7 1", f"OK session=8 {everything} pins=0 pairs=0")
        assert losses == ["UNPINNED {1} {2}".format(*line.split()) for line in pairs]

    with server("most") as (process, port):
        assert Client(port).expect("SET largest", "OK")[2:] == (
            [f"AVOID {name}" for name in sorted(sets)]
            + [f"VETO {name}" for name in sorted(vetoes)]
            + ["PIN {1} {2}".format(*line.split()) for line in pairs]
            + pairs
        )
    return ann.slowest


def longest_melodies():
    matches, others = names("match", 250), names("other", 250)
    with server("longest") as (process, port):
        load_tunes(port, enumerate(matches), enumerate(others), 10_000)
        ann = TimedClient(port, MAX_SECONDS)
        ann.expect(SEARCH, "OK session=1 version=500 matches=250")
        ann.expect(f"SELECT 1 {' '.join(matches[1:])}", "OK examples=249")
        for example, control in zip(matches[1:], others[1:]):
            ann.expect(f"PIN 1 {example} {control}", "OK")
        ann.expect(f"VETO 1 {others[0]}", "OK vetoes=1")
        ann.expect("CONTROLS 1 0 0", "OK pairs=249")

        ann.expect(SEARCH, "OK session=2")
        for i in range(SETS):
            ann.expect(f"COMMIT 1 set-{i}", "OK")
            ann.expect(f"AVOID 2 set-{i}", f"OK avoided={i + 1}")
        ann.expect("AVOID 1 set-0", "ERR in_use")
        ann.expect(f"VETO 2 {' '.join((matches[1:] + others[1:]) * 4)}", "OK vetoes=498")
        ann.expect(f"SELECT 2 {' '.join(matches * 8)}", "ERR ruled_out")
        ann.expect(f"SELECT 2 {matches[0]}", "OK examples=1")
        assert controls_of(ann.expect("CONTROLS 2 0 0", "OK pairs=1")) == [others[0]]
        counts = "version=500 matches=250"
        ann.expect("RETRY 1 0", f"OK session=3 {counts} examples=249 pins=249 pairs=249")
        ann.expect("RETRY 2 0", f"OK session=4 {counts} examples=1 pins=0 pairs=1")
        ann.expect("UNAVOID 2 set-0", "OK avoided=49")
        ann.expect(f"UNVETO 2 {others[1]}", "OK vetoes=497")
    return ann.slowest


for scenario in most_melodies, longest_melodies:
    slowest = scenario()
    print(scenario.__name__, *(f"{command} {seconds:.2f} s" for command, seconds in slowest.items()))
