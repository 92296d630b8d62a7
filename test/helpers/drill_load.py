"""The load of many_drills.py, in test/ and slow/: drills over real alerts, with 1,000 names."""
from helpers.crowd import Crowd
from helpers.program import TIMES, TRIANGLE, broadcast, connect, read_batch, server

GATEWAYS = [f"g{i:03}" for i in range(500)]
SIGNS = [f"s{i:03}" for i in range(500)]


def every_drill_covers_every_real_alert(drill_count):
    real = [f"a{i}" for i in range(2000 - drill_count)]
    drills = [f"drill:{i:0122}" for i in range(drill_count)]
    with server("data", STET_MEMORY="1G"):
        for ids, priority in [(real, 1), (drills, 9)]:
            for id in ids:
                reply = broadcast(f"{id} 1 {priority} flood {TIMES} {TRIANGLE}")
                assert reply == f"OK {id} 1 forwarded"
        assert broadcast(f"drill:more 1 9 flood {TIMES} {TRIANGLE}") == "ERR full drill:more 1"
        assert [line.split()[1] for line in read_batch(connect("SUBSCRIBE"))] == real
        assert len(read_batch(connect("ACTIVE"))) == len(real + drills)

        crowd = Crowd(GATEWAYS + [f"{name} 0,0" for name in SIGNS])
        crowd.settle()
        counts = [display.alerts for display in crowd.displays]
        assert counts == [len(real)] * len(GATEWAYS) + [1] * len(SIGNS)
        assert [line.split()[-1] for line in read_batch(connect("DISPLAYS"))] == ["0"] * len(counts)
        assert read_batch(connect(f"REACH {drills[0]}")) == []
        reached = read_batch(connect(f"REACH {real[0]}"))
        assert reached == [f"{name} 1 acked" for name in GATEWAYS + SIGNS]
    crowd.close()
