#!/usr/bin/env python3
"""Freezes the server for over a minute in the middle of a NEXT and a SEARCH. Both have to get
`ERR busy`, and leave their connections' sessions as they were.

It takes over a minute. Set PROGRAM to the built server's path.
"""
import os
import signal
import sys
import tempfile
import time

sys.dont_write_bytecode = True
sys.path.insert(0, os.path.join(os.path.dirname(__file__), "..", "test"))
from harness import Client, server

DRONES = 499  # Searching these, or aligning them, takes a few seconds.
SEARCH = "SEARCH contour 8" + " 60:1" * 64

with tempfile.TemporaryDirectory() as folder, server(f"{folder}/data") as (process, port):
    ann, bo = Client(port), Client(port)
    for i in range(DRONES):
        ann.expect(f"LOAD drone-{i}" + " 60:1" * 10_000, "OK")
    ann.expect("LOAD trill" + " 60:1 61:1" * 5_000, "OK")

    ann.expect(SEARCH, f"OK session=1 version={DRONES + 1} matches={DRONES}")
    ann.expect("NEXT 1 1", f"OK remaining={DRONES - 1}")
    ann.expect("SELECT 1 drone-0", "OK examples=1")
    pairs = ann.expect("CONTROLS 1 0 1", "OK pairs=1")

    ann.send("NEXT 1 1000")
    bo.send(SEARCH)
    time.sleep(0.2)
    process.send_signal(signal.SIGSTOP)
    time.sleep(61)
    process.send_signal(signal.SIGCONT)
    for client in ann, bo:
        [reply] = client.receive()
        assert reply.startswith("ERR busy "), reply

    matches = ann.expect("NEXT 1 1000", "OK remaining=0")
    assert [line.split()[1] for line in matches] == [f"drone-{i}" for i in range(1, DRONES)]
    ann.expect("COMMIT 1 study", "OK")
    assert ann.expect("SET study", "OK")[2:] == pairs
    bo.expect("NEXT 1 1", "ERR no_session")
