#!/usr/bin/env python3
# Checks that more room doesn't give a far worse plan, where stock is deep and room is scarce.
from helpers.chains import make_chain
from helpers.checks import expect_near


# A plan for less room keeps the limits of any more, so it shows what's possible.
def expect_room_to_help(seed):
    for stores, styles, counts, parcels in [
        (6, 10, [0, 0, 20, 50], ""),
        (10, 10, [0, 0, 10, 25], 3),
        (8, 8, [0, 0, 50, 300], ""),
        (12, 20, [0, 0, 5, 12], 3),
    ]:
        folder, possible = f"chain-{seed}-{stores}", 0
        make_chain(folder, stores, styles, 30, counts, (12, "0.50"), seed)
        for room in [0, 1, 3, 10, 60]:
            limits = {"*": [parcels, "", room]}
            possible = max(possible, expect_near(possible, folder, limits=limits))


if __name__ == "__main__":
    rate = (12, "0.50")
    for name, (stores, counts, parcels, rooms, possible) in enumerate([
        (6, [0, 0, 20, 50], "", [1, 2, 3], 22793.71),
        (10, [0, 0, 10, 25], 3, [0, 1], 26248.45),
        (20, [0, 0, 50, 300], "", [10, 20], 816369.49),
    ]):
        make_chain(f"review-{name}", stores, 10, 30, counts, rate)
        for room in rooms:
            expect_near(possible, f"review-{name}", limits={"*": [parcels, "", room]})

    expect_room_to_help(seed=2)  # slow/more_room.py draws more.
