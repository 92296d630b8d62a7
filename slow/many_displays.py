#!/usr/bin/env python3
"""Runs 1,000 named displays under as many alerts and corners as the server allows.

After `stet build`, start it in an empty folder, with tmp/main's path in PROGRAM and a free PORT.
"""
import pathlib
import sys

sys.path.insert(0, str(pathlib.Path(__file__).resolve().parent.parent / "test"))
from helpers.display_load import try_signs_and_gateways

try_signs_and_gateways(alerts=2000)
