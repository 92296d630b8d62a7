#!/usr/bin/env python3
"""Starts the built server on the data in old_data/, which earlier builds saved."""
import pathlib
import shutil
import time

from helpers.program import SQUARE, TIMES, broadcast, connect, read_batch, read_with_heading, server

OLD_DATA = pathlib.Path(__file__).resolve().parent / "old_data"


def server_on(name):
    return server(shutil.copytree(OLD_DATA / name, name))


def first_batch(request):
    return read_with_heading(connect(request))


def a_drill_that_a_gateway_acknowledged_does_not_resume():
    """A build that sent drills to gateways forwarded both alerts, and g acknowledged them."""
    drill, fire = f"drill:may 1 5 flood {TIMES} {SQUARE}", f"b 1 5 fire {TIMES} {SQUARE}"
    with server_on("drill_acknowledged"):
        assert read_batch(connect("REACH drill:may")) == []
        assert first_batch("DISPLAY g") == ["OK 1 1", f"RESUME {fire}"]
        assert first_batch("DISPLAY s1 5,5") == ["OK 2 1", f"ALERT {drill}", f"ALERT {fire}"]


def an_alert_that_a_drill_had_superseded_is_forwarded():
    """That build had `a 1` superseded by `Drill:may 1`, of priority 9 and with the same area."""
    with server_on("drill_superseding"):
        assert first_batch("SUBSCRIBE") == ["OK 1", f"ALERT a 1 5 flood {TIMES} {SQUARE}"]

        deadline = time.monotonic() + 10  # The feed doesn't wait for the new note to be saved.
        while len(notes := read_batch(connect("WHY a"))) == 1 and time.monotonic() < deadline:
            time.sleep(0.05)
        verdicts = [note.partition(" ")[2] for note in notes]
        assert verdicts == ["1 superseded by Drill:may 1", "1 forwarded"], notes


def alerts_notes_and_acknowledgments_are_as_they_were():
    """The sign s1 had acknowledged `a 2`. `later 1` is issued in 2089."""
    with server_on("every_standing"):
        second = "2027-01-07T19:25:06"
        assert {id: read_batch(connect(f"WHY {id}")) for id in ["a", "b", "old", "later"]} == {
            "a": [
                f"{second}.469186Z 1 forwarded",
                f"{second}.469874Z 1 replaced",
                f"{second}.469874Z 2 forwarded",
            ],
            "b": [f"{second}.470471Z 1 superseded by a 2"],
            "old": [f"{second}.470893Z 1 expired"],
            "later": [f"{second}.471385Z 1 waiting"],
        }
        assert first_batch("DISPLAY s1 5,5") == ["OK 1 1", f"RESUME a 2 5 flood {TIMES} {SQUARE}"]
        for name, verdict in [("a 1", "stale"), ("old 1", "duplicate"), ("later 1", "duplicate")]:
            assert broadcast(f"{name} 5 flood {TIMES} {SQUARE}") == f"OK {name} {verdict}"


alerts_notes_and_acknowledgments_are_as_they_were()
a_drill_that_a_gateway_acknowledged_does_not_resume()
an_alert_that_a_drill_had_superseded_is_forwarded()
