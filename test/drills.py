#!/usr/bin/env python3
"""Runs 100 drills over 1,900 real alerts. slow/drills.py has 1,000 of each."""
from drilling import every_drill_covers_every_real_alert

every_drill_covers_every_real_alert(drill_count=100)
