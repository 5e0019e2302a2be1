#!/usr/bin/env python3
"""Runs the slowest search there is, in which every note of a full corpus matches every note of the
longest phrase. Other clients have to be served meanwhile, and a shutdown mustn't wait for it.
"""
import sys
import time

sys.dont_write_bytecode = True
from harness import Client, server

SEARCH = "SEARCH rhythm 8" + " 60:1" * 64

with server("data") as (process, port):
    ann, bo = Client(port), Client(port)
    for i in range(500):
        ann.expect(f"LOAD drone-{i}" + " 60:1" * 10_000, "OK")

    began = time.monotonic()
    ann.send(SEARCH)
    time.sleep(1)
    bo.expect("CORPUS", "OK version=500 melodies=500")
    bo.expect("SEARCH interval 0 60:1 61:1", "OK session=1 version=500 matches=0")
    assert time.monotonic() - began < 5, "another client was held up"
    assert ann.receive() == ["OK session=1 version=500 matches=500"]
    print(f"the search took {time.monotonic() - began:.0f} s")
    assert len(ann.expect("NEXT 1 1000", "OK remaining=0")) == 500

    ann.send(SEARCH)
    time.sleep(1)
    process.terminate()
    assert process.wait(10) == 0, "the server didn't stop cleanly"
