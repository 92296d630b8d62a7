"""A crowd of named displays on real sockets, which acknowledge every batch."""
import resource
import selectors
import socket
import time

from helpers.program import PORT

_, MOST_FILES = resource.getrlimit(resource.RLIMIT_NOFILE)
resource.setrlimit(resource.RLIMIT_NOFILE, (MOST_FILES, MOST_FILES))


class Display:
    """It counts a batch's lines without splitting them, to keep up with the server."""

    def __init__(self, request):
        self.socket = socket.create_connection(("127.0.0.1", PORT), timeout=60)
        self.socket.sendall(f"DISPLAY {request}\n".encode())
        self.input = b""
        self.batch = self.saved = self.lines_left = 0
        self.alerts = self.resumes = 0

    def read(self):
        received = self.socket.recv(1 << 20)
        assert received, "the server closed a display's connection"
        self.input += received
        while b"\n" in self.input:
            if self.lines_left:
                self.take_alerts()
            else:
                self.take_heading()

    def take_heading(self):
        line, _, self.input = self.input.partition(b"\n")
        word, *numbers = line.split()
        if word == b"SAVED":
            self.saved = int(numbers[0])
            return
        assert word == (b"UPDATE" if self.batch else b"OK"), line
        self.batch += 1
        assert int(numbers[1]) == self.batch
        self.lines_left = int(numbers[0])
        self.acknowledge_if_whole()

    def take_alerts(self):
        count = min(self.lines_left, self.input.count(b"\n"))
        rest = self.input.split(b"\n", count)[-1]
        lines, self.input = self.input[: len(self.input) - len(rest)], rest
        self.alerts += lines.count(b"ALERT ")
        self.resumes += lines.count(b"RESUME ")
        self.lines_left -= count
        self.acknowledge_if_whole()

    def acknowledge_if_whole(self):
        if not self.lines_left:
            self.socket.sendall(f"ACK {self.batch}\n".encode())


class Crowd:
    def __init__(self, requests):
        self.displays = [Display(request) for request in requests]
        self.selector = selectors.DefaultSelector()
        for display in self.displays:
            self.selector.register(display.socket, selectors.EVENT_READ, display)

    def run_until(self, is_done):
        deadline = time.monotonic() + 120
        while not all(map(is_done, self.displays)):
            assert time.monotonic() < deadline
            for key, _ in self.selector.select(1):
                key.data.read()

    def settle(self):
        self.run_until(lambda display: 0 < display.batch == display.saved)

    def close(self):
        self.selector.close()
        for display in self.displays:
            display.socket.close()
