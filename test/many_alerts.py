#!/usr/bin/env python3
"""Checks that the built server takes as many alerts and corners as it allows, and no more, that
they survive a kill, and that an expiry reaches 200 displays.
"""
import math
import time

from helpers.program import TIMES, TRIANGLE, broadcast, connect, read_batch, server, stamp

MAX_HELD = 2000
MAX_WAITING = 1000
MAX_CORNERS = 256


def circle(center_x, radius):
    angles = [2 * math.pi * i / MAX_CORNERS for i in range(MAX_CORNERS)]
    return " ".join(
        f"{center_x + int(radius * math.cos(a))},{int(radius * math.sin(a))}" for a in angles
    )


def an_expiry_reaches_every_display():
    with server("expiry") as process:
        weak = f"weak 1 1 flood {TIMES} {TRIANGLE}"
        assert broadcast(weak) == "OK weak 1 forwarded"
        displays = [connect("SUBSCRIBE 0,0") for _ in range(200)]
        assert all(read_batch(display) == [f"ALERT {weak}"] for display in displays)

        expires = time.time() + 5
        strong = f"strong 1 2 flood 2020-01-01T00:00:00Z {stamp(expires)} {TRIANGLE}"
        assert broadcast(strong) == "OK strong 1 forwarded"
        assert all(read_batch(display)[0] == "CLEAR weak 1" for display in displays)
        for display in displays:
            assert read_batch(display) == ["CLEAR strong 1", f"RESUME {weak}"]
            assert time.time() >= expires

        process.terminate()
        assert process.wait(30) == 0


def a_full_server_answers_and_survives_a_kill():
    alerts = [
        f"{i:0128} 1 {i} {'h' * 128} {TIMES} {circle(i * 1_000_000, 400_000)}"
        for i in range(MAX_HELD)
    ]
    with server("full"):
        for alert in alerts:
            assert broadcast(alert).endswith(" 1 forwarded")
        assert broadcast(f"more 1 1 flood {TIMES} {TRIANGLE}") == "ERR full more 1"
        assert broadcast(f"huge 1 1 flood {TIMES} " + "0,0 1,1 " * 8000) == "ERR polygon"

    with server("full"):
        assert broadcast(alerts[-1]).endswith(" 1 duplicate")
        assert sorted(read_batch(connect("SUBSCRIBE"))) == [f"ALERT {alert}" for alert in alerts]
        assert len(read_batch(connect("ACTIVE"))) == MAX_HELD
        assert len(read_batch(connect("ACTIVE 0,0"))) == 1


def every_alert_supersedes_all_the_earlier_ones():
    with server("nested"):
        for i in range(MAX_HELD):
            assert broadcast(f"a{i} 1 {i} flood {TIMES} {TRIANGLE}") == f"OK a{i} 1 forwarded"
        active = read_batch(connect("ACTIVE"))
        assert sum("superseded by" in line for line in active) == MAX_HELD - 1


def alerts_dated_far_ahead_leave_room_for_live_ones():
    later = "2090-01-01T00:00:00Z 2091-01-01T00:00:00Z"
    with server("waiting"):
        for i in range(MAX_HELD):
            reply = broadcast(f"w{i} 1 0 frost {later} {TRIANGLE}")
            assert reply == (f"OK w{i} 1 waiting" if i < MAX_WAITING else f"ERR full w{i} 1")

    with server("waiting"):
        assert broadcast(f"more 1 0 frost {later} {TRIANGLE}") == "ERR full more 1"
        assert broadcast(f"t 1 9 tornado {TIMES} {TRIANGLE}") == "OK t 1 forwarded"


an_expiry_reaches_every_display()
a_full_server_answers_and_survives_a_kill()
every_alert_supersedes_all_the_earlier_ones()
alerts_dated_far_ahead_leave_room_for_live_ones()
