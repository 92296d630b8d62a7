"""Starts the built server, and talks to it.

The test runner starts each script in an empty folder, and sets PROGRAM and PORT.
"""
import contextlib
import datetime
import os
import socket
import subprocess

PORT = int(os.environ["PORT"])
TIMES = "2020-01-01T00:00:00.000Z 2090-01-01T00:00:00.000Z"
TRIANGLE = "-9,-9 9,-9 0,9"
SQUARE = "0,0 100,0 100,100 0,100"


@contextlib.contextmanager
def server(data, **settings):
    address = f"127.0.0.1:{PORT}"
    command = [os.environ["PROGRAM"], "--udp", address, "--tcp", address, "--data", data]
    with open("log", "a") as log:
        process = subprocess.Popen(
            command, stdout=subprocess.PIPE, stderr=log, env=os.environ | settings
        )
    try:
        assert process.stdout.readline().startswith(b"listening"), open("log").read()[-2000:]
        yield process
    finally:
        process.kill()
        process.wait()


def stamp(seconds):
    return datetime.datetime.fromtimestamp(seconds, datetime.timezone.utc).isoformat()


def broadcast(alert):
    with socket.socket(type=socket.SOCK_DGRAM) as sender:
        sender.settimeout(60)
        sender.sendto(f"ALERT {alert}".encode(), ("127.0.0.1", PORT))
        return sender.recv(1024).decode().rstrip()


def connect(request):
    with socket.create_connection(("127.0.0.1", PORT), timeout=60) as client:
        client.sendall(f"{request}\n".encode())
        return client.makefile()


def read_batch(client):
    """Returns the lines of an answer, or of a batch to a display that has no name."""
    heading, *lines = read_with_heading(client)
    assert len(heading.split()) == 2, heading
    return lines


def read_with_heading(client):
    heading = client.readline().rstrip()
    return [heading] + [client.readline().rstrip() for _ in range(int(heading.split()[1]))]


def brief(lines):
    """Cuts each line to three words, which are enough to name an alert."""
    return [" ".join(line.split()[:3]) for line in lines]
