#!/usr/bin/env python3
# Checks that more room doesn't give a far worse plan, where stock is deep and room is scarce.
from auditor import expect_near, expect_room_to_help, make_chain

rate = (12, "0.50")
for name, (stores, counts, parcels, rooms, possible) in enumerate([
    (6, [0, 0, 20, 50], "", [1, 2, 3], 22793.71),
    (10, [0, 0, 10, 25], 3, [0, 1], 26248.45),
    (20, [0, 0, 50, 300], "", [10, 20], 816369.49),
]):
    make_chain(f"review-{name}", stores, 10, 30, counts, rate)
    for room in rooms:
        expect_near(possible, f"review-{name}", limits={"*": [parcels, "", room]})

expect_room_to_help(seed=2)  # slow/room.py draws more.
