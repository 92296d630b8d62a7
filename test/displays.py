#!/usr/bin/env python3
"""Runs 1,000 named displays under 100 alerts. slow/displays.py does that with 2,000."""
from named import try_signs_and_gateways

try_signs_and_gateways(alerts=100)
