#!/usr/bin/env python3
"""Runs 100 drills over 1,900 real alerts. slow/many_drills.py has 1,000 of each."""
from helpers.drill_load import every_drill_covers_every_real_alert

every_drill_covers_every_real_alert(drill_count=100)
