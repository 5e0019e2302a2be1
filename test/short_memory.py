#!/usr/bin/env python3
"""Runs a full corpus in 256 MB, which has room for 8 connections and some 40 sessions."""
import random
import sys
import time

sys.dont_write_bytecode = True
from harness import Client, load_all, server

MELODIES = 100_000
SEARCH = "SEARCH contour 1 60:1 62:1 64:1 60:1"
NOTES = [f"{pitch}:{ticks}" for pitch in range(55, 71) for ticks in range(1, 5)]
rng = random.Random(1)
loads = [f"LOAD m{i} {' '.join(rng.choices(NOTES, k=50))}" for i in range(MELODIES)]


def connect_with_sessions(port):
    client = Client(port)
    for number in range(1, 9):
        client.expect(SEARCH, f"OK session={number} ")
    return client


def check_pauses(port, busy, silent):
    """Neither the shortage of memory nor a newcomer may end a connection that has paused."""
    pager, *typists = busy
    melody = pager.ask("MELODY m0")
    pager.send("\n".join(["MELODY m0"] * 5000))
    for client in typists:
        client.socket.sendall(b"SELECT 1 ")

    time.sleep(8)
    Client(port).expect("CORPUS", "ERR full ")

    for client in typists:
        client.expect("m0", "OK examples=1")
    for _ in range(5000):
        assert pager.receive() == melody
    pager.expect("SELECT 1 m0", "OK examples=1")
    for client in silent:
        client.expect("CORPUS", "OK")


def search_until_refused(clients):
    """Leaves every session open, and returns the reply of the first search that fails."""
    for client in clients:
        for _ in range(8):
            [reply] = client.ask(SEARCH)
            if not reply.startswith("OK "):
                return reply


def check_script_that_runs_out(clients):
    """A script that's read late gets all of its earlier replies whole, then the error, then a clean
    close, although it had sent more requests."""
    for client in clients:
        melody = client.ask("MELODY m0")
        script = ["MELODY m0"] * 1000 + [SEARCH] + ["RETRY 1 1"] * 7 + ["CORPUS @0"] * 10_000
        client.send("\n".join(script))
        time.sleep(5)

        for _ in range(1000):
            assert client.receive() == melody
        for number in range(1, 9):
            [reply] = client.receive()
            if not reply.startswith(f"OK session={number} "):
                assert reply.startswith("ERR out_of_memory "), reply
                assert client.stream.read() == ""
                return
    assert False, "the memory never ran out"


with server("data") as (process, port):
    load_all(port, loads)

with server("data", STET_MEMORY="256M") as (process, port):
    busy = [connect_with_sessions(port) for _ in range(4)]
    others = [Client(port) for _ in range(4)]
    check_pauses(port, busy, others)

    unused = iter(others)
    refusal = search_until_refused(unused)
    assert refusal.startswith("ERR out_of_memory "), refusal
    check_script_that_runs_out(unused)
    assert busy[0].ask("CLOSE 1") == ["OK"]
