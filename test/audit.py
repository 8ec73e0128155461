#!/usr/bin/env python3
# Runs the built program on a large chain and on the largest numbers that it accepts, and audits the
# files that it writes against the ones that it was given, as a merchandiser would.
import collections
import csv
import os
import random
import subprocess
from decimal import Decimal

SIZES = ["XS", "S", "M", "L", "XL", "XXL"]
CORE_SIZES = ["S", "M", "L"]


def write(path, header, rows):
    with open(path, "w", newline="") as file:
        csv.writer(file).writerows([header.split(","), *rows])


def read(path):
    with open(path, newline="", encoding="utf-8-sig") as file:
        return list(csv.DictReader(file))


def make_chain(folder, stores, styles, price, counts, rate):
    rng = random.Random(1)
    names = [f"style {n}" for n in range(styles)]
    stock, sales = [], []
    for store in range(stores):
        for style in names:
            for size in SIZES:
                key = [f"store {store}", style, size]
                on_hand = rng.choice(counts)
                stock.append([*key, on_hand, int(on_hand > 0 and rng.random() < 0.1)])
                sales.append([*key, rng.choice(counts)])

    os.mkdir(folder)
    write(f"{folder}/styles.csv", "style,price,clearance_price,sizes,core_sizes",
          [[name, price, 0, "|".join(SIZES), "|".join(CORE_SIZES)] for name in names])
    write(f"{folder}/stock.csv", "store,style,size,on_hand,reserved", stock)
    write(f"{folder}/sales.csv", "store,style,size,sold", sales)
    write(f"{folder}/costs.csv", "from,to,per_parcel,per_garment", [["*", "*", *rate]])


def column(path, name):
    return collections.Counter(
        {(row["store"], row["style"], row["size"]): int(row[name]) for row in read(path)})


def audit(folder, rate, options):
    plan = f"{folder}-plan"
    command = [os.environ["PROGRAM"], folder, "--out", plan, *options.split()]
    subprocess.run(command, check=True, stdout=subprocess.DEVNULL)

    on_hand = column(f"{folder}/stock.csv", "on_hand")
    reserved = column(f"{folder}/stock.csv", "reserved")
    senders, receivers, garments = set(), set(), collections.Counter()
    for pick in read(f"{plan}/picks.csv"):
        quantity = int(pick["quantity"])
        assert quantity > 0, pick
        on_hand[pick["from"], pick["style"], pick["size"]] -= quantity
        on_hand[pick["to"], pick["style"], pick["size"]] += quantity
        senders.add((pick["from"], pick["style"]))
        receivers.add((pick["to"], pick["style"]))
        garments[pick["parcel"], pick["from"], pick["to"]] += quantity

    assert all(on_hand[key] >= reserved[key] for key in on_hand), "a reservation moved"
    assert +on_hand == +column(f"{plan}/stock-after.csv", "on_hand"), "the counts don't add up"
    assert +reserved == +column(f"{plan}/stock-after.csv", "reserved"), "a reservation changed"
    assert not senders & receivers, "a store sends and receives a style"
    for store, style in receivers:
        assert all(on_hand[store, style, size] > reserved[store, style, size] for size in CORE_SIZES)

    parcels = read(f"{plan}/parcels.csv")
    assert 0 < len(parcels) == len(garments) == len(os.listdir(f"{plan}/pick-lists"))
    for parcel in parcels:
        cost = rate[0] + rate[1] * garments[parcel["parcel"], parcel["from"], parcel["to"]]
        assert Decimal(parcel["expected_gain"]) > cost == Decimal(parcel["cost"]), parcel


usual_rate = (Decimal("12"), Decimal("0.50"))
make_chain("large", stores=60, styles=300, price=30, counts=[0, 0, 1, 2], rate=usual_rate)
audit("large", usual_rate, "--sales-weeks 4 --weeks-left 8")

extreme_rate = (100_000_000, 1_000_000)
make_chain("extreme", stores=6, styles=2, price=100_000_000, counts=[0, 100_000], rate=extreme_rate)
audit("extreme", extreme_rate, "--sales-weeks 1 --weeks-left 52 --broken-pace 1")
