"""Fills a server's memory with the IDs of expired alerts, for full_memory*.py and many_ids.py."""
import socket

from helpers.program import PORT, TIMES, TRIANGLE, broadcast, connect, read_batch, server

PAST = "2020-01-01T00:00:00Z 2020-01-02T00:00:00Z"
LIVE = f"live 1 1 flood {TIMES} {TRIANGLE}"
BURST = 100


def send_past_alerts(ids):
    """Sends them at once, and returns the replies."""
    with socket.socket(type=socket.SOCK_DGRAM) as sender:
        sender.settimeout(30)
        sender.connect(("127.0.0.1", PORT))
        for id in ids:
            sender.send(f"ALERT {id} 1 1 flood {PAST} {TRIANGLE}".encode())
        return [sender.recv(1024).decode().rstrip() for _ in ids]


def fill_memory(id_size):
    """Sends new IDs until one is refused, and returns those that were accepted."""
    accepted = []
    while True:
        ids = [f"{len(accepted) + i:0{id_size}}" for i in range(BURST)]
        replies = set(send_past_alerts(ids))
        refused = [id for id in ids if f"OK {id} 1 expired" not in replies]
        assert all(f"ERR down {id} 1" in replies for id in refused)
        if refused:
            return accepted
        accepted += ids


def a_server_that_fills_its_memory_loses_nothing(megabytes, id_size, is_killed):
    data, limit = f"{megabytes}-{id_size}", f"{megabytes}M"
    with server(data, STET_MEMORY=limit) as process:
        assert broadcast(LIVE) == "OK live 1 forwarded"
        accepted = fill_memory(id_size)
        assert len(accepted) > 1_000 * megabytes
        assert read_batch(connect("SUBSCRIBE")) == [f"ALERT {LIVE}"]
        if not is_killed:
            process.terminate()
            assert process.wait(30) == 0

    with server(data, STET_MEMORY=limit) as process:
        assert read_batch(connect("SUBSCRIBE")) == [f"ALERT {LIVE}"]
        assert read_batch(connect(f"WHY {accepted[-1]}"))[0].endswith(" 1 expired")
        process.terminate()
        assert process.wait(30) == 0

    # Without snapshots the log would grow for good, and no other build would start on it.
    for line in open("log"):
        assert "snapshot" not in line and "compaction failed" not in line, line

    with server(data, STET_MEMORY="1G"):
        ids = accepted[:: len(accepted) // BURST]
        assert sorted(send_past_alerts(ids)) == [f"OK {id} 1 duplicate" for id in ids]
