#!/usr/bin/env python3
"""Searches full corpora for the longest phrase at the largest tolerance, in every mode. Each search
has to take under half of the server's time limit, and so does showing its matches or retrying it.
Other clients have to be served meanwhile, and a shutdown mustn't wait for searches.
"""
import random
import sys
import time
from concurrent.futures import ThreadPoolExecutor

sys.dont_write_bytecode = True
from harness import Client, TimedClient, server

MELODIES, MAX_SECONDS = 500, 30
rng = random.Random(1)

# Nearly every note of a drone matches every note of its phrase, but only at the end do they all.
# Noise has as many different intervals and ratios as it can.
TUNES = {
    "drone": ["60:1"] * 9_999 + ["61:2"],
    "noise": [f"{rng.randint(0, 127)}:{rng.randint(1, 1_000_000)}" for _ in range(50)] * 200,
}

for name, notes in TUNES.items():
    with server(name) as (process, port), ThreadPoolExecutor(1) as pool:
        ann, bo = TimedClient(port, MAX_SECONDS), Client(port)
        for i in range(MELODIES):
            ann.expect(f"LOAD {name}-{i} {' '.join(notes)}", "OK")

        for session, mode in enumerate(["interval", "contour", "rhythm"], 1):
            search = f"SEARCH {mode} 8 {' '.join(notes[-64:])}"
            found = f"OK session={session} version={MELODIES} matches={MELODIES}"
            searching = pool.submit(ann.expect, search, found)
            time.sleep(0.05)
            bo.expect("CORPUS", f"OK version={MELODIES} melodies={MELODIES}")
            quick = f"SEARCH @1 {mode} 0 {notes[0]} {notes[1]}"
            bo.expect(quick, f"OK session={session} version=1 matches=1")
            assert not searching.done(), "another client was held up"
            searching.result()

        assert len(ann.expect("NEXT 2 1000", "OK remaining=0")) == MELODIES

        found = f"OK session=4 version={MELODIES} matches={MELODIES}"
        retrying = pool.submit(ann.expect, "RETRY 2 8", found)
        time.sleep(0.05)
        bo.expect("CORPUS", f"OK version={MELODIES} melodies={MELODIES}")
        assert not retrying.done(), "another client was held up"
        retrying.result()

        ann.send("\n".join(f"{search}\nCLOSE {session}" for session in range(5, 100)))
        time.sleep(0.05)
        process.terminate()
        assert process.wait(10) == 0, "the server didn't stop cleanly"
