#!/usr/bin/env python3
"""Runs 1,000 drills over 1,000 real alerts, which is the most pairs that there can be.

After `stet build`, start it in an empty folder, with tmp/main's path in PROGRAM and a free PORT.
"""
import pathlib
import sys

sys.path.insert(0, str(pathlib.Path(__file__).resolve().parent.parent / "test"))
from helpers.drill_load import every_drill_covers_every_real_alert

every_drill_covers_every_real_alert(drill_count=1000)
