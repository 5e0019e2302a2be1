"""Runs the built server and talks to it. PROGRAM is its path."""
import contextlib
import os
import socket
import subprocess


@contextlib.contextmanager
def server(folder, **variables):
    """Yields the process and its port, and kills it afterward."""
    command = [os.environ["PROGRAM"], "--listen", "127.0.0.1:0", "--data", folder]
    process = subprocess.Popen(command, stdout=subprocess.PIPE, text=True, env=os.environ | variables)
    try:
        yield process, int(process.stdout.readline().rsplit(":", 1)[1])
    finally:
        process.kill()
        process.wait()


class Client:
    def __init__(self, port):
        self.socket = socket.create_connection(("127.0.0.1", port), timeout=120)
        self.stream = self.socket.makefile("rw")

    def send(self, request):
        self.stream.write(request + "\n")
        self.stream.flush()

    def receive(self):
        """Returns the lines of one reply."""
        lines = []
        while not lines or not lines[-1].startswith(("OK", "ERR")):
            line = self.stream.readline()
            assert line, "the server closed the connection"
            lines.append(line.rstrip("\n"))
        return lines

    def ask(self, request):
        self.send(request)
        return self.receive()

    def expect(self, request, ending):
        """Checks how the reply's last line starts, and returns the lines before it."""
        *lines, last = self.ask(request)
        assert last.startswith(ending), f"{request[:60]} gave {last[:200]}"
        return lines
