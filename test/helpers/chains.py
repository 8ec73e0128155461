# Makes the input files for the scripts.
import itertools
import os
import random
import tempfile
from decimal import Decimal

from .sheets import write

SIZES = ["XS", "S", "M", "L", "XL", "XXL"]
CORE_SIZES = ["S", "M", "L"]

# The options for each kind of chain.
USUAL_SEASON = "--sales-weeks 4 --weeks-left 8"
VARIED_SEASON = "--sales-weeks 6 --weeks-left 9"
EXTREME_SEASON = "--sales-weeks 1 --weeks-left 52 --broken-pace 1"
VALUABLE_SEASON = "--sales-weeks 1 --weeks-left 1 --broken-pace 1"

# Limits have a row of max_parcels, max_garments and room for each store's name, or for "*".
USUAL_LIMITS = {"*": [5, 200, 20]}
VARIED_LIMITS = {
    "*": [4, 60, 5], "store 3": [0, "", ""], "store 7": ["", 10, 0], "store 9": ["", "", ""]}


def write_chain(folder, styles, stock, sales, costs):
    os.mkdir(folder)
    write(f"{folder}/styles.csv", "style,price,clearance_price,sizes,core_sizes", styles)
    write(f"{folder}/stock.csv", "store,style,size,on_hand,reserved", stock)
    write(f"{folder}/sales.csv", "store,style,size,sold", sales)
    write(f"{folder}/costs.csv", "from,to,per_parcel,per_garment", costs)


def write_limits(limits):
    write("limits.csv", "store,max_parcels,max_garments,room",
          [[store, *row] for store, row in limits.items()])


# Each count of stock and of sales is drawn from `counts`.
def make_chain(folder, stores, styles, counts=(0, 0, 1, 2), seed=1,
               price=30, per_parcel=12, per_garment="0.50"):
    rng = random.Random(seed)
    names = [f"style {n}" for n in range(styles)]
    stock, sales = [], []
    for store in range(stores):
        for style in names:
            for size in SIZES:
                key = [f"store {store}", style, size]
                on_hand = rng.choice(counts)
                stock.append([*key, on_hand, int(on_hand > 0 and rng.random() < 0.1)])
                sales.append([*key, rng.choice(counts)])

    rows = [[name, price, 0, "|".join(SIZES), "|".join(CORE_SIZES)] for name in names]
    write_chain(folder, rows, stock, sales, [["*", "*", per_parcel, per_garment]])


def make_large_chain(folder):
    make_chain(folder, stores=60, styles=300)


# Only one size in `gaps` + 1 has a garment, so a run takes several parcels.
def make_thin_chain(folder, stores=60, styles=300, gaps=9, **others):
    make_chain(folder, stores, styles, [0] * gaps + [1], **others)


# It has the largest counts, price and parcel cost that the program accepts.
def make_extreme_chain(folder):
    make_chain(folder, stores=6, styles=2, counts=[0, 100_000],
               price=100_000_000, per_parcel=100_000_000, per_garment=1_000_000)


# Returns the folder and the limits of two plans whose parcels have to balance to the garment.
def make_cramped_chains():
    make_chain("deep", stores=20, styles=30, counts=[0, 0, 5, 12])
    make_chain("shallow", stores=30, styles=100)
    return ("deep", {"*": [5, "", 0]}), ("shallow", {"*": [2, "", 0]})


# Here no two styles, lanes or reservations need be alike, so a mix-up between two of them shows.
def make_varied_chain(folder):
    rng = random.Random(2)
    stores = [f"store {n}" for n in range(15)]
    styles, stock, sales = [], [], []
    for n in range(60):
        sizes = rng.sample(SIZES, rng.randint(2, 6))
        core_sizes = rng.sample(sizes, rng.randint(1, len(sizes)))
        style = f'Robe "{n}", écrue'
        styles.append([style, rng.randint(20, 90), "9.99", "|".join(sizes), "|".join(core_sizes)])
        for key in itertools.product(stores, [style], sizes):
            on_hand = rng.choice([0, 0, 1, 3, 7])
            stock.append([*key, on_hand, rng.choice([0, 0, rng.randint(0, on_hand)])])
            sales.append([*key, rng.choice([0, 0, 1, 4])])

    costs = [["*", "*", "15", "0.75"]]
    for ends in itertools.permutations([*stores, "*"], 2):
        rate = [rng.randint(0, 30), Decimal(rng.randint(0, 150)) / 100]
        costs += rng.choices([[], [[*ends, *rate]], [[*ends, "", ""]]], [6, 3, 1])[0]

    rng.shuffle(stock)
    write_chain(folder, styles, stock, sales, costs)


# Store 0 sells every size of each style, and has 100,000 of a hundred sizes at the highest price.
# `gaps` says how many more sizes each style has. The 120 other stores have one of those each, so
# with few gaps they're rivals, and with many they're partners. Returns the folder.
def make_valuable_chain(gaps):
    styles, stock, sales = [], [], []
    for style, gap_count in enumerate(gaps):
        sizes = [f"size {n}" for n in range(gap_count + 100)]
        styles.append([style, 100_000_000, 0, "|".join(sizes), "|".join(sizes)])
        stock += [["store 0", style, size, 100_000, 0] for size in sizes[gap_count:]]
        stock += [[f"store {n + 1}", style, sizes[n % gap_count], 1, 0] for n in range(120)]
        sales += [["store 0", style, size, 100_000] for size in sizes]

    folder = f"{tempfile.mkdtemp(dir='.')}/valuable"
    write_chain(folder, styles, stock, sales, costs=[["*", "store 0", 1, 0]])
    return folder
