#!/usr/bin/env python3
"""Fills the built server's memory with middling and long IDs, until it refuses one."""
from helpers.memory_load import a_server_that_fills_its_memory_loses_nothing

for megabytes in [32, 100]:
    for id_size in [36, 128]:
        a_server_that_fills_its_memory_loses_nothing(megabytes, id_size, is_killed=id_size == 36)
