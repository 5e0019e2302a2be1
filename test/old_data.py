#!/usr/bin/env python3
"""Opens a data folder that was written before sets had choices. The build of that time loaded the
nine melodies of `start_pilot` in src/scenes/choosing.tests, and committed the set `old`.
"""
import os
import shutil
import sys

sys.dont_write_bytecode = True
from harness import Client, server

OLD_SET = [
    "SEARCH @9 interval 0 60:1 62:1 64:1",
    "LIKENESS 0 3",
    "PAIR e1 z distance=0 lengths=3,3 ranges=4,4",
    "OK version=9 pairs=1",
]
NEW_PAIR = "PAIR e3 wide distance=0 lengths=3,3 ranges=4,5"

shutil.copytree(os.path.join(os.path.dirname(__file__), "before_choices"), "data")

with server("data") as (process, port):
    ann = Client(port)
    assert ann.ask("SET old") == OLD_SET
    ann.expect("SEARCH interval 0 60:1 62:1 64:1", "OK session=1 version=9")
    ann.expect("AVOID 1 old", "OK avoided=1")
    ann.expect("SELECT 1 e3", "OK examples=1")
    assert ann.expect("CONTROLS 1 0 3", "OK pairs=1") == [NEW_PAIR]
    ann.expect("COMMIT 1 new", "OK version=9 pairs=1")

    # Without choices, its recipe still makes the very same set.
    ann.expect(OLD_SET[0], "OK session=2")
    ann.expect("SELECT 2 e1", "OK examples=1")
    ann.expect("CONTROLS 2 0 3", "OK pairs=1")
    ann.expect("COMMIT 2 old", "OK version=9 pairs=1")

with server("data") as (process, port):
    ann = Client(port)
    assert ann.ask("SET old") == OLD_SET
    assert ann.expect("SET new", "OK version=9 pairs=1")[2:] == ["AVOID old", NEW_PAIR]
