#!/usr/bin/env python3
# Checks that more room doesn't give a far worse plan, where stock is deep and room is scarce.
from helpers.chains import make_chain
from helpers.checks import expect_near


# A plan for less room keeps the limits of any more, so it shows what's possible.
def expect_room_to_help(seed):
    for stores, styles, counts, parcels in [
        (6, 10, [0, 0, 20, 50], ""),
        (10, 10, [0, 0, 10, 25], 3),
        (8, 8, [0, 0, 50, 300], ""),
        (12, 20, [0, 0, 5, 12], 3),
    ]:
        folder, possible = f"chain-{seed}-{stores}", 0
        make_chain(folder, stores, styles, counts, seed)
        for room in [0, 1, 3, 10, 60]:
            limits = {"*": [parcels, "", room]}
            possible = max(possible, expect_near(possible, folder, limits=limits))


if __name__ == "__main__":
    # On these chains, more room once gave a far worse plan or none. Each figure is what the first
    # of its rooms earned then, and that plan keeps the limits of the others.
    for stores, counts, parcels, rooms, possible in [
        (6, [0, 0, 20, 50], "", [1, 2, 3], 22793.71),
        (10, [0, 0, 10, 25], 3, [0, 1], 26248.45),
        (20, [0, 0, 50, 300], "", [10, 20], 816369.49),
    ]:
        make_chain(f"known-{stores}", stores, 10, counts)
        for room in rooms:
            expect_near(possible, f"known-{stores}", limits={"*": [parcels, "", room]})

    expect_room_to_help(seed=2)  # slow/more_room.py draws more.
