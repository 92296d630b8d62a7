"""The load of many_displays.py, in test/ and slow/: as many named displays as the server allows."""
import statistics
import time

from helpers.crowd import Crowd
from helpers.program import TIMES, broadcast, connect, read_batch, server

NAMES = [f"{i:0128}" for i in range(1000)]
AROUND_ALL_SIGNS = "0,0 1000,0 1000,1000 0,1000"

# It has no sign inside it, but finding that out takes a look at every edge.
COMB = " ".join(f"{5000 + 10 * i},{5000 * (-1) ** i}" for i in range(254)) + " 9000,-9000 0,-9000"


def time_to_reach(crowd, revision):
    before = {display: display.alerts for display in crowd.displays}
    start = time.monotonic()
    reply = broadcast(f"new {revision} 1 fire {TIMES} {AROUND_ALL_SIGNS}")
    assert reply == f"OK new {revision} forwarded"
    crowd.run_until(lambda display: display.alerts > before[display])
    return time.monotonic() - start


def every_name_is_reached_and_remembered(data, earlier_alerts, area, places, shown):
    requests = [f"{name} {place}" for name, place in zip(NAMES, places)]
    with server(data, STET_MEMORY="1G"):
        for i in range(earlier_alerts):
            assert broadcast(f"a{i} 1 1 flood {TIMES} {area}") == f"OK a{i} 1 forwarded"
        crowd = Crowd(requests)
        crowd.settle()
        assert connect("DISPLAY extra").readline() == "ERR full\n"

        # Each alert goes out while the one before it is being acknowledged.
        times = [time_to_reach(crowd, revision) for revision in range(5)]
        assert statistics.median(times) < 1, times
        crowd.settle()
    crowd.close()

    with server(data, STET_MEMORY="1G"):
        assert read_batch(connect("DISPLAYS")) == [
            f"{name} {place or 'gateway'} offline 0" for name, place in zip(NAMES, places)
        ]
        assert read_batch(connect("REACH new")) == [f"{name} 4 acked" for name in NAMES]
        crowd = Crowd(requests)
        crowd.settle()
        assert all((each.alerts, each.resumes) == (0, shown) for each in crowd.displays)
    crowd.close()


def try_signs_and_gateways(alerts):
    points = [f"{i},{i}" for i in range(len(NAMES))]
    every_name_is_reached_and_remembered("signs", alerts - 1, COMB, points, shown=1)
    nowhere = [""] * len(NAMES)
    every_name_is_reached_and_remembered("gateways", alerts - 1, AROUND_ALL_SIGNS, nowhere, alerts)
