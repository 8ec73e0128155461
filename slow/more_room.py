#!/usr/bin/env python3
# Checks that more room doesn't give a far worse plan, on more chains than test/room.py has time for.
# Run it in an empty folder, with the built program's path in PROGRAM.
import os
import sys

sys.path.insert(0, os.path.join(os.path.dirname(__file__), "..", "test"))
from room import expect_room_to_help

for seed in [3, 4]:
    expect_room_to_help(seed)
