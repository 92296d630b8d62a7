#!/usr/bin/env python3
"""Like full_memory.py, with short IDs. So many fit that they need a script of their own."""
from helpers.memory_load import a_server_that_fills_its_memory_loses_nothing

for megabytes in [32, 100]:
    a_server_that_fills_its_memory_loses_nothing(megabytes, 8, is_killed=False)
