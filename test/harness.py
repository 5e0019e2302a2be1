"""Runs the built server and talks to it. PROGRAM is its path."""
import contextlib
import os
import socket
import subprocess
import time
from concurrent.futures import ThreadPoolExecutor

LOADERS = 32


@contextlib.contextmanager
def server(folder, **variables):
    """Yields the process and its port, and kills it afterward."""
    command = [os.environ["PROGRAM"], "--listen", "127.0.0.1:0", "--data", folder]
    process = subprocess.Popen(command, stdout=subprocess.PIPE, text=True, env=os.environ | variables)
    try:
        yield process, int(process.stdout.readline().rsplit(":", 1)[1])
    finally:
        process.kill()
        process.wait()


class Client:
    def __init__(self, port):
        self.socket = socket.create_connection(("127.0.0.1", port), timeout=120)
        self.stream = self.socket.makefile("rw")

    def send(self, request):
        self.stream.write(request + "\n")
        self.stream.flush()

    def receive(self):
        """Returns the lines of one reply."""
        lines = []
        while not lines or not lines[-1].startswith(("OK", "ERR")):
            line = self.stream.readline()
            assert line, "the server closed the connection"
            lines.append(line.rstrip("\n"))
        return lines

    def ask(self, request):
        self.send(request)
        return self.receive()

    def expect(self, request, ending):
        """Checks how the reply's last line starts, and returns the lines before it."""
        *lines, last = self.ask(request)
        assert last.startswith(ending), f"{request[:60]} gave {last[:200]}"
        return lines


class TimedClient(Client):
    """Checks that `ask` and `expect` take under `max_seconds`, and records each command's longest."""

    def __init__(self, port, max_seconds):
        super().__init__(port)
        self.max_seconds = max_seconds
        self.slowest = {}

    def ask(self, request):
        began = time.monotonic()
        lines = super().ask(request)
        command, seconds = request.split()[0], time.monotonic() - began
        assert seconds < self.max_seconds, f"{request[:30]} took {seconds:.0f} s"
        self.slowest[command] = max(seconds, self.slowest.get(command, 0))
        return lines


def load_all(port, loads):
    """Sends the LOADs in no fixed order, on many connections, so that they share the disk's syncs."""

    def send_share(i):
        client = Client(port)
        for request in loads[i::LOADERS]:
            client.expect(request, "OK")

    with ThreadPoolExecutor(LOADERS) as pool:
        list(pool.map(send_share, range(LOADERS)))
