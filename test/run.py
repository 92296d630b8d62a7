#!/usr/bin/env python3
"""Runs the built server on real sockets, with as many alerts and corners as it allows.

The test runner starts this in an empty folder, and sets PROGRAM and PORT.
"""
import contextlib
import datetime
import math
import os
import socket
import subprocess
import time

PORT = int(os.environ["PORT"])
MAX_HELD = 2000
MAX_CORNERS = 256
TIMES = "2020-01-01T00:00:00.000Z 2090-01-01T00:00:00.000Z"
TRIANGLE = "-9,-9 9,-9 0,9"


@contextlib.contextmanager
def server(data):
    address = f"127.0.0.1:{PORT}"
    command = [os.environ["PROGRAM"], "--udp", address, "--tcp", address, "--data", data]
    with open("log", "a") as log:
        process = subprocess.Popen(command, stdout=subprocess.PIPE, stderr=log)
    try:
        assert process.stdout.readline().startswith(b"listening"), open("log").read()[-2000:]
        yield process
    finally:
        process.kill()
        process.wait()


def broadcast(alert):
    with socket.socket(type=socket.SOCK_DGRAM) as sender:
        sender.settimeout(60)
        sender.sendto(f"ALERT {alert}".encode(), ("127.0.0.1", PORT))
        return sender.recv(1024).decode().rstrip()


def connect(request):
    with socket.create_connection(("127.0.0.1", PORT), timeout=60) as client:
        client.sendall(f"{request}\n".encode())
        return client.makefile()


def read_batch(client):
    _, count = client.readline().split()
    return [client.readline().rstrip() for _ in range(int(count))]


def circle(center_x, radius):
    angles = [2 * math.pi * i / MAX_CORNERS for i in range(MAX_CORNERS)]
    return " ".join(
        f"{center_x + int(radius * math.cos(a))},{int(radius * math.sin(a))}" for a in angles
    )


def an_expiry_reaches_every_display():
    with server("expiry") as process:
        weak = f"weak 1 1 flood {TIMES} {TRIANGLE}"
        assert broadcast(weak) == "OK weak 1 forwarded"
        displays = [connect("SUBSCRIBE 0,0") for _ in range(200)]
        assert all(read_batch(display) == [f"ALERT {weak}"] for display in displays)

        expires = time.time() + 5
        text = datetime.datetime.fromtimestamp(expires, datetime.timezone.utc).isoformat()
        strong = f"strong 1 2 flood 2020-01-01T00:00:00Z {text} {TRIANGLE}"
        assert broadcast(strong) == "OK strong 1 forwarded"
        assert all(read_batch(display)[0] == "CLEAR weak 1" for display in displays)
        for display in displays:
            assert read_batch(display) == ["CLEAR strong 1", f"RESUME {weak}"]
            assert time.time() >= expires

        process.terminate()
        assert process.wait(30) == 0


def a_full_server_answers_and_survives_a_kill():
    alerts = [
        f"{i:0128} 1 {i} {'h' * 128} {TIMES} {circle(i * 1_000_000, 400_000)}"
        for i in range(MAX_HELD)
    ]
    with server("full"):
        for alert in alerts:
            assert broadcast(alert).endswith(" 1 forwarded")
        assert broadcast(f"more 1 1 flood {TIMES} {TRIANGLE}") == "ERR full more 1"
        assert broadcast(f"huge 1 1 flood {TIMES} " + "0,0 1,1 " * 8000) == "ERR polygon"

    with server("full"):
        assert broadcast(alerts[-1]).endswith(" 1 duplicate")
        assert sorted(read_batch(connect("SUBSCRIBE"))) == [f"ALERT {alert}" for alert in alerts]
        assert len(read_batch(connect("ACTIVE"))) == MAX_HELD
        assert len(read_batch(connect("ACTIVE 0,0"))) == 1


def every_alert_supersedes_all_the_earlier_ones():
    with server("nested"):
        for i in range(MAX_HELD):
            assert broadcast(f"a{i} 1 {i} flood {TIMES} {TRIANGLE}") == f"OK a{i} 1 forwarded"
        active = read_batch(connect("ACTIVE"))
        assert sum("superseded by" in line for line in active) == MAX_HELD - 1


an_expiry_reaches_every_display()
a_full_server_answers_and_survives_a_kill()
every_alert_supersedes_all_the_earlier_ones()
