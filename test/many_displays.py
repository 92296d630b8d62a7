#!/usr/bin/env python3
"""Runs 1,000 named displays under 100 alerts. slow/many_displays.py does that with 2,000."""
from helpers.display_load import try_signs_and_gateways

try_signs_and_gateways(alerts=100)
