#!/usr/bin/env python3
# Checks that more room doesn't give a far worse plan, where stock is deep and room is scarce.
from auditor import expect_near, make_chain

rate = (12, "0.50")
for name, (stores, counts, parcels, rooms, possible) in enumerate([
    (6, [0, 0, 20, 50], "", [1, 2, 3], 22793.71),
    (10, [0, 0, 10, 25], 3, [0, 1], 26248.45),
    (20, [0, 0, 50, 300], "", [10, 20], 816369.49),
]):
    make_chain(f"review-{name}", stores, 10, 30, counts, rate)
    for room in rooms:
        expect_near(possible, f"review-{name}", limits={"*": [parcels, "", room]})

# A plan for less room keeps the limits of any more.
for seed in range(2, 5):
    for stores, styles, counts, parcels in [
        (6, 10, [0, 0, 20, 50], ""),
        (10, 10, [0, 0, 10, 25], 3),
        (8, 8, [0, 0, 50, 300], ""),
        (12, 20, [0, 0, 5, 12], 3),
    ]:
        folder, possible = f"chain-{seed}-{stores}", 0
        make_chain(folder, stores, styles, 30, counts, rate, seed)
        for room in [0, 1, 3, 10]:
            limits = {"*": [parcels, "", room]}
            possible = max(possible, expect_near(possible, folder, limits=limits))
