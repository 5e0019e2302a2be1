#!/usr/bin/env python3
"""Pauses in each place for 400 s, or for the number of seconds that's given, and then expects
every reply. That's longer than Linux keeps the unsent replies of a socket that has been closed.

Set PROGRAM to the built server's path.
"""
import os
import socket
import sys
import tempfile
import time

sys.dont_write_bytecode = True
sys.path.insert(0, os.path.join(os.path.dirname(__file__), "..", "test"))
from harness import Client, server

BIG = " 127:1000000" * 10_000

# How many long replies are asked for, what's sent after them, and what's sent after the pause (or
# None to close the sending side before it). The last is how each of the further replies begins.
# Two long replies are more than the client's system takes, but the server can finish writing them.
CASES = [
    (0, "", "CLOSE 1\n", ["OK"]),
    (0, "CLOSE ", "1\n", ["OK"]),
    (2, "", "CLOSE 1\n", ["OK"]),
    (300, "CLOSE 1\n", "", ["OK"]),
    (2, "", None, []),
    (2, "CLOSE 1", None, ["ERR unfinished_line "]),
    (2, "HELLO\n" + "CORPUS\n" * 1_000_000, "", ["ERR unknown_command "]),
    (2, "x" * 7_000_000, "", ["ERR line_too_long "]),
]

with tempfile.TemporaryDirectory() as folder, server(f"{folder}/data") as (process, port):
    Client(port).expect(f"LOAD big{BIG}", "OK")
    clients = [Client(port) for _ in CASES]
    for client, (count, before, after, _) in zip(clients, CASES):
        client.expect("SEARCH interval 0 60:1 62:1", "OK session=1 ")
        client.socket.sendall(("MELODY big\n" * count + before).encode())
        if after is None:
            client.socket.shutdown(socket.SHUT_WR)

    time.sleep(int(sys.argv[1]) if sys.argv[1:] else 400)

    for client, (count, before, after, endings) in zip(clients, CASES):
        if after is not None:
            client.socket.sendall(after.encode())
            client.socket.shutdown(socket.SHUT_WR)
        replies = client.stream.read().splitlines()
        assert replies[:count] == [f"OK{BIG}"] * count, f"a reply before {before[:20]!r} was lost"
        assert len(replies) == count + len(endings), (before[:20], replies[count:])
        assert all(map(str.startswith, replies[count:], endings)), (before[:20], replies[count:])
