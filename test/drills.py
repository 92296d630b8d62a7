#!/usr/bin/env python3
"""Runs a full server of drills over real alerts, with as many named displays as it allows."""
from crowd import Crowd
from support import TIMES, TRIANGLE, broadcast, connect, read_batch, server

REAL = [f"a{i}" for i in range(1000)]
DRILLS = [f"drill:{i:0122}" for i in range(1000)]
GATEWAYS = [f"g{i:03}" for i in range(500)]
SIGNS = [f"s{i:03}" for i in range(500)]


def every_drill_covers_every_real_alert():
    with server("data", STET_MEMORY="1G"):
        for ids, priority in [(REAL, 1), (DRILLS, 9)]:
            for id in ids:
                reply = broadcast(f"{id} 1 {priority} flood {TIMES} {TRIANGLE}")
                assert reply == f"OK {id} 1 forwarded"
        assert broadcast(f"drill:more 1 9 flood {TIMES} {TRIANGLE}") == "ERR full drill:more 1"
        assert [line.split()[1] for line in read_batch(connect("SUBSCRIBE"))] == REAL
        assert len(read_batch(connect("ACTIVE"))) == len(REAL + DRILLS)

        crowd = Crowd(GATEWAYS + [f"{name} 0,0" for name in SIGNS])
        crowd.settle()
        counts = [display.alerts for display in crowd.displays]
        assert counts == [len(REAL)] * len(GATEWAYS) + [1] * len(SIGNS)
        assert [line.split()[-1] for line in read_batch(connect("DISPLAYS"))] == ["0"] * len(counts)
        assert read_batch(connect(f"REACH {DRILLS[0]}")) == [f"{name} 1 acked" for name in SIGNS]
        assert read_batch(connect(f"REACH {REAL[0]}")) == [f"{name} 1 acked" for name in GATEWAYS]
    crowd.close()


every_drill_covers_every_real_alert()
