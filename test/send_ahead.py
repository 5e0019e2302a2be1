#!/usr/bin/env python3
"""Sends as many bytes as the largest corpus takes before it reads a reply, as a plain script does."""
import sys

sys.dont_write_bytecode = True
from harness import Client, server

NOTES = " 127:1000000" * 10_000
CORPUS_BYTES = 500 * len(NOTES) + 100_000 * len(f"LOAD {'a' * 128}\r\n")
ROUNDS = CORPUS_BYTES // len(NOTES) + 1

with server("data") as (process, port):
    ann = Client(port)

    # MELODY's long replies fill the network's buffers much sooner than LOAD's alone would.
    ann.send("\n".join([f"LOAD a{NOTES}", "MELODY a"] * ROUNDS))
    for _ in range(ROUNDS):
        assert ann.receive() == ["OK version=1"]
        assert ann.receive() == [f"OK{NOTES}"]
