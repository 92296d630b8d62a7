#!/usr/bin/env python3
"""Runs the built server on a disk whose reads and writes fail. strace makes the faults."""
import contextlib
import os
import shutil
import subprocess
import sys
import time

from helpers.program import TIMES, TRIANGLE, brief, broadcast, connect, read_batch, server, stamp


def skip(reason):
    with open(os.environ["SKIP_FILE"], "w") as file:
        file.write(reason)
    sys.exit(0)


@contextlib.contextmanager
def failing(process, calls):
    options = ["-f", "-o", os.devnull, "-e", f"trace={calls}", "-e", f"inject={calls}:error=EIO"]
    tracer = subprocess.Popen(["strace", *options, "-p", str(process.pid)], stderr=subprocess.PIPE)
    try:
        if b"attached" not in tracer.stderr.readline():
            skip("strace can't attach to the server")
        yield
    finally:
        tracer.terminate()
        tracer.communicate()


def hear(display):
    return brief(read_batch(display))


def the_feed_outlasts_a_disk_that_cannot_be_read():
    with server("data") as process:
        start = time.time()
        past, future = TIMES.split()
        small = f"small 1 1 flood {TIMES} {TRIANGLE}"
        big = f"big 1 9 flood {past} {stamp(start + 4)} {TRIANGLE}"
        later = f"later 1 5 fire {stamp(start + 10)} {future} {TRIANGLE}"
        assert broadcast(big) == "OK big 1 forwarded"
        assert broadcast(small) == "OK small 1 superseded by big 1"
        assert broadcast(later) == "OK later 1 waiting"
        gateway = connect("SUBSCRIBE")
        assert hear(gateway) == ["ALERT big 1"]

        with failing(process, "pwrite64,preadv2"):
            assert hear(gateway) == ["CLEAR big 1", "ALERT small 1"] and time.time() < start + 5
            time.sleep(2)
            assert hear(connect("SUBSCRIBE 0,0")) == ["ALERT small 1"]

        assert hear(gateway) == ["ALERT later 1"] and start + 10 <= time.time() < start + 11
        time.sleep(5)
        assert broadcast(f"new 1 5 storm {TIMES} {TRIANGLE}") == "OK new 1 forwarded"
        assert broadcast(small) == "OK small 1 duplicate"
        assert hear(gateway) == ["ALERT new 1"]

        process.terminate()
        assert process.wait(30) == 0


def a_folder_that_vanishes_is_not_taken_for_a_new_one():
    os.mkdir("disk")
    with server("disk/data") as process:
        flood, fire = f"a 1 1 flood {TIMES} {TRIANGLE}", f"b 1 1 fire {TIMES} {TRIANGLE}"
        assert broadcast(flood) == "OK a 1 forwarded"
        with failing(process, "pwrite64,preadv2"):
            assert broadcast(fire) == "ERR down b 1"
            time.sleep(2)
            os.rename("disk", "unmounted")
            os.mkdir("disk")

        time.sleep(3)
        assert broadcast(fire) == "ERR down b 1"
        assert hear(connect("SUBSCRIBE")) == ["ALERT a 1"]

        os.rename("disk", "empty")
        os.rename("unmounted", "disk")
        time.sleep(3)
        assert broadcast(flood) == "OK a 1 duplicate" and broadcast(fire) == "OK b 1 forwarded"


if shutil.which("strace") is None:
    skip("strace isn't installed")

the_feed_outlasts_a_disk_that_cannot_be_read()
a_folder_that_vanishes_is_not_taken_for_a_new_one()
