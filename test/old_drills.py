#!/usr/bin/env python3
"""Starts the built server on data that was saved by the last build that sent drills to gateways."""
import pathlib
import shutil
import time

from support import TIMES, connect, read_batch, server

SAVED = pathlib.Path(__file__).resolve().parent / "before_drills"
SQUARE = "0,0 100,0 100,100 0,100"


def first_batch(request):
    client = connect(request)
    heading = client.readline().rstrip()
    return [heading] + [client.readline().rstrip() for _ in range(int(heading.split()[1]))]


def a_drill_that_a_gateway_acknowledged_does_not_resume():
    """Both alerts were forwarded, and the gateway g acknowledged them."""
    drill, fire = f"drill:may 1 5 flood {TIMES} {SQUARE}", f"b 1 5 fire {TIMES} {SQUARE}"
    with server(shutil.copytree(SAVED / "acknowledged", "acknowledged")):
        assert read_batch(connect("REACH drill:may")) == []
        assert first_batch("DISPLAY g") == ["OK 1 1", f"RESUME {fire}"]
        assert first_batch("DISPLAY s1 5,5") == ["OK 2 1", f"ALERT {drill}", f"ALERT {fire}"]


def an_alert_that_a_drill_had_superseded_is_forwarded():
    """`Drill:may 1` has priority 9, and the same hazard and area as `a 1`."""
    with server(shutil.copytree(SAVED / "superseded", "superseded")):
        assert first_batch("SUBSCRIBE") == ["OK 1", f"ALERT a 1 5 flood {TIMES} {SQUARE}"]

        deadline = time.monotonic() + 10  # The feed doesn't wait for the new note to be saved.
        while len(notes := read_batch(connect("WHY a"))) == 1 and time.monotonic() < deadline:
            time.sleep(0.05)
        verdicts = [note.partition(" ")[2] for note in notes]
        assert verdicts == ["1 superseded by Drill:may 1", "1 forwarded"], notes


a_drill_that_a_gateway_acknowledged_does_not_resume()
an_alert_that_a_drill_had_superseded_is_forwarded()
