#!/usr/bin/env python3
"""Checks the built server's exit codes, and that a second server leaves the first one alone."""
import os
import subprocess

from helpers.program import PORT, SQUARE, TIMES, broadcast, connect, read_batch, server


def exit_code_with(*options):
    return subprocess.run([os.environ["PROGRAM"], *options], timeout=60).returncode


with server("data") as process:
    flood = f"a 1 5 flood {TIMES} {SQUARE}"
    assert broadcast(flood) == "OK a 1 forwarded"

    other = f"127.0.0.1:{PORT + 1}"
    assert exit_code_with("--udp", other, "--tcp", other, "--data", "data") == 3
    assert exit_code_with("--udp", other, "--data", "data") == 2

    assert read_batch(connect("SUBSCRIBE")) == [f"ALERT {flood}"]
    process.terminate()
    assert process.wait(30) == 0
