#!/usr/bin/env python3
"""Runs the built server under a memory limit, while the IDs that it remembers pile up."""
import socket

from support import PORT, TIMES, TRIANGLE, broadcast, connect, read_batch, server

PAST = "2020-01-01T00:00:00Z 2020-01-02T00:00:00Z"
LIVE = f"live 1 1 flood {TIMES} {TRIANGLE}"
BURST = 100


def send_past_alerts(ids):
    """Sends them at once, and returns the replies."""
    with socket.socket(type=socket.SOCK_DGRAM) as sender:
        sender.settimeout(30)
        sender.connect(("127.0.0.1", PORT))
        for id in ids:
            sender.send(f"ALERT {id} 1 1 flood {PAST} {TRIANGLE}".encode())
        return [sender.recv(1024).decode().rstrip() for _ in ids]


def old_ids_do_not_bring_the_server_down():
    with server("old", STET_MEMORY="220M") as process:
        assert broadcast(LIVE) == "OK live 1 forwarded"
        for first in range(0, 122_000, BURST):
            ids = [f"{i:0128}" for i in range(first, first + BURST)]
            assert sorted(send_past_alerts(ids)) == [f"OK {id} 1 expired" for id in ids]

        process.terminate()
        assert process.wait(30) == 0

    with server("old", STET_MEMORY="220M"):
        assert read_batch(connect("SUBSCRIBE")) == [f"ALERT {LIVE}"]


old_ids_do_not_bring_the_server_down()
