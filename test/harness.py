"""What the scripts share: running the built server, and playing a student."""
import os
import socket
import subprocess
from contextlib import contextmanager

PORT = int(os.environ["PORT"])
LISTEN = ["--listen", f"127.0.0.1:{PORT}"]


def options_for(puzzles):
    """The options for a server with this text as its teacher's file, or with none."""
    if puzzles is None:
        return LISTEN
    with open("puzzles.txt", "w", encoding="utf-8") as file:
        file.write(puzzles)
    return LISTEN + ["--puzzles", "puzzles.txt"]


@contextmanager
def serving(puzzles=None):
    """Runs a server for the length of a `with` block, and then expects it to shut down cleanly."""
    command = [os.environ["PROGRAM"], *options_for(puzzles)]
    with subprocess.Popen(command, stdout=subprocess.PIPE) as server:
        try:
            assert server.stdout.readline().startswith(b"listening on")
            yield
            server.terminate()
            assert server.wait(10) == 0
        finally:
            server.kill()


def refusal(puzzles=None):
    """The standard error of a server that has to exit with 1, and not say that it's listening."""
    command = [os.environ["PROGRAM"], *options_for(puzzles)]
    result = subprocess.run(command, capture_output=True, timeout=100)
    assert (result.returncode, result.stdout) == (1, b""), result
    return result.stderr


class Student:
    def __init__(self):
        self.socket = socket.create_connection(("127.0.0.1", PORT), timeout=100)
        self.receive()

    def receive(self):
        reply = bytearray()
        while not reply.endswith((b"/break> ", b"/repair> ")):
            chunk = self.socket.recv(1 << 20)
            assert chunk, f"the server hung up after {reply[-200:]!r}"
            reply += chunk
        return reply.decode()

    def say(self, *lines):
        """Sends each line in turn, and returns the last reply."""
        for line in lines:
            self.socket.sendall(line.encode() + b"\n")
            reply = self.receive()
        return reply
