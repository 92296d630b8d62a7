#!/usr/bin/env python3
"""Acknowledges on real sockets, while the built server is still sending."""
import socket
import threading
import time

from helpers.program import (
    PORT, TIMES, TRIANGLE, brief, broadcast, connect, read_batch, read_with_heading, server,
)

BORDER = " ".join(f"{1_000_000 + i},{1_000_000 + i * i}" for i in range(256))


def connect_slow_gateway(name):
    """Returns a socket that takes in little at a time, and the lines of its first batch."""
    display = socket.socket()
    display.setsockopt(socket.SOL_SOCKET, socket.SO_RCVBUF, 4096)
    display.settimeout(60)
    display.connect(("127.0.0.1", PORT))
    display.sendall(f"DISPLAY {name}\n".encode())
    with display.makefile() as lines:
        return display, brief(read_with_heading(lines)[1:])


def an_ack_counts_though_the_display_closes_with_batches_unread():
    names = [f"g{i:03}" for i in range(500)]
    is_over = threading.Event()

    def update_fire():
        revision = 0
        while not is_over.wait(0.002):
            revision += 1
            broadcast(f"fire {revision} 5 fire {TIMES} {TRIANGLE}")

    with server("closing"):
        assert broadcast(f"a 1 5 flood {TIMES} {TRIANGLE}") == "OK a 1 forwarded"
        updater = threading.Thread(target=update_fire, daemon=True)
        updater.start()
        for name in names:
            with connect_slow_gateway(name)[0] as display:
                time.sleep(0.01)
                display.sendall(b"ACK 1\n")

        time.sleep(2)
        is_over.set()
        updater.join()
        unacked = set(f"{name} 1 acked" for name in names) - set(read_batch(connect("REACH a")))
        assert not unacked, len(unacked)


def an_ack_counts_though_the_display_has_stopped_reading():
    with server("stuck"):
        assert broadcast(f"a 1 5 flood {TIMES} {TRIANGLE}") == "OK a 1 forwarded"
        with connect_slow_gateway("g")[0] as display:
            for i in range(1500):
                assert broadcast(f"b{i} 1 5 hazard-{i} {TIMES} {BORDER}") == f"OK b{i} 1 forwarded"
            display.sendall(b"ACK 1\n")
            time.sleep(5)
            assert read_batch(connect("REACH a")) == ["g 1 acked"]

        display, lines = connect_slow_gateway("g")
        assert "RESUME a 1" in lines
        display.close()

        # This one closes as soon as it has acknowledged, with most of a batch unsent.
        with socket.create_connection(("127.0.0.1", PORT)) as display:
            display.sendall(b"DISPLAY h\n")
            time.sleep(1)
            display.sendall(b"ACK 1\n")
        time.sleep(2)
        assert read_batch(connect("REACH a")) == ["g 1 acked", "h 1 acked"]


def endless_acks_hold_up_nobody():
    def repeat_ack(display):
        deadline = time.monotonic() + 8
        while time.monotonic() < deadline:
            display.sendall(b"ACK 1\n" * 10_000)

    with server("flooded"), connect_slow_gateway("g")[0] as display:
        flooder = threading.Thread(target=repeat_ack, args=[display], daemon=True)
        flooder.start()
        while flooder.is_alive():
            start = time.monotonic()
            assert read_batch(connect("DISPLAYS")) == ["g gateway online 0"]
            assert time.monotonic() - start < 4
            time.sleep(0.1)


an_ack_counts_though_the_display_closes_with_batches_unread()
an_ack_counts_though_the_display_has_stopped_reading()
endless_acks_hold_up_nobody()
