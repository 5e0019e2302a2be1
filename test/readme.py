#!/usr/bin/env python3
"""Sends README.md's examples on one connection, and expects just the replies that it shows."""
import os
import re
import sys

sys.dont_write_bytecode = True
from harness import Client, server

with open(os.path.join(os.path.dirname(__file__), "..", "README.md"), encoding="utf-8") as readme:
    exchanges = re.findall(r"^    > (.*)\n((?:    [^>].*\n)*)", readme.read(), re.MULTILINE)
assert exchanges, "README.md has no examples"

with server("data") as (process, port):
    ann = Client(port)
    for request, shown in exchanges:
        reply = ann.ask(request)
        assert reply == [line.strip() for line in shown.splitlines()], f"{request} gave {reply}"
