#!/usr/bin/env python3
"""Runs the built server under a memory limit, while the IDs that it remembers pile up."""
from helpers.memory_load import BURST, LIVE, send_past_alerts
from helpers.program import broadcast, connect, read_batch, server


def remembered_ids_do_not_bring_the_server_down():
    with server("data", STET_MEMORY="220M") as process:
        assert broadcast(LIVE) == "OK live 1 forwarded"
        for first in range(0, 122_000, BURST):
            ids = [f"{i:0128}" for i in range(first, first + BURST)]
            assert sorted(send_past_alerts(ids)) == [f"OK {id} 1 expired" for id in ids]

        process.terminate()
        assert process.wait(30) == 0

    with server("data", STET_MEMORY="220M"):
        assert read_batch(connect("SUBSCRIBE")) == [f"ALERT {LIVE}"]


remembered_ids_do_not_bring_the_server_down()
