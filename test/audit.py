#!/usr/bin/env python3
# Runs the built program on a large chain and on the largest numbers that it accepts, and audits the
# files that it writes against the ones that it was given, as a merchandiser would.
import collections
import csv
import os
import random
import re
import subprocess
from decimal import Decimal

SIZES = ["XS", "S", "M", "L", "XL", "XXL"]
CORE_SIZES = ["S", "M", "L"]


def write(path, header, rows):
    with open(path, "w", newline="") as file:
        csv.writer(file).writerows([header.split(","), *rows])


def read(path):
    with open(path, newline="", encoding="utf-8-sig") as file:
        return list(csv.DictReader(file))


def make_chain(folder, stores, styles, price, counts, rate):
    rng = random.Random(1)
    names = [f"style {n}" for n in range(styles)]
    stock, sales = [], []
    for store in range(stores):
        for style in names:
            for size in SIZES:
                key = [f"store {store}", style, size]
                on_hand = rng.choice(counts)
                stock.append([*key, on_hand, int(on_hand > 0 and rng.random() < 0.1)])
                sales.append([*key, rng.choice(counts)])

    os.mkdir(folder)
    write(f"{folder}/styles.csv", "style,price,clearance_price,sizes,core_sizes",
          [[name, price, 0, "|".join(SIZES), "|".join(CORE_SIZES)] for name in names])
    write(f"{folder}/stock.csv", "store,style,size,on_hand,reserved", stock)
    write(f"{folder}/sales.csv", "store,style,size,sold", sales)
    write(f"{folder}/costs.csv", "from,to,per_parcel,per_garment", [["*", "*", *rate]])


def column(path, name):
    return collections.Counter(
        {(row["store"], row["style"], row["size"]): int(row[name]) for row in read(path)})


def table_cells(line):
    return re.split(r"  +", line.strip())


# A shop works from the printed list, so it has to say just what picks.csv and parcels.csv do.
def audit_pick_list(plan, parcel, picks, reserved):
    name = f"{parcel['from']}_to_{parcel['to']}_{parcel['parcel']}.txt".replace(" ", "-")
    with open(f"{plan}/pick-lists/{name}", encoding="utf-8") as file:
        heading, table, footing = [part.splitlines() for part in file.read().split("\n\n")]

    assert heading == [
        f"Parcel {parcel['parcel']}", f"From: {parcel['from']}", f"To:   {parcel['to']}"], name

    rows = [["Style", "Size", "Pick"]]
    for pick in picks:
        held = reserved[pick["from"], pick["style"], pick["size"]]
        note = [f"leave the {held} reserved"] if held else []
        rows.append(["[ ]", pick["style"], pick["size"], pick["quantity"], *note])
    assert [table_cells(line) for line in table] == rows, name

    garments = "1 garment" if parcel["garments"] == "1" else f"{int(parcel['garments']):,} garments"
    assert footing == [
        f"{garments}. Never send one that a customer has reserved.",
        f"Expected gain {parcel['expected_gain']}, cost {parcel['cost']}"], name


def audit(folder, rate, options):
    plan = f"{folder}-plan"
    command = [os.environ["PROGRAM"], folder, "--out", plan, *options.split()]
    subprocess.run(command, check=True, stdout=subprocess.DEVNULL)

    on_hand = column(f"{folder}/stock.csv", "on_hand")
    reserved = column(f"{folder}/stock.csv", "reserved")
    senders, receivers, picks = set(), set(), collections.defaultdict(list)
    for pick in read(f"{plan}/picks.csv"):
        quantity = int(pick["quantity"])
        assert quantity > 0, pick
        on_hand[pick["from"], pick["style"], pick["size"]] -= quantity
        on_hand[pick["to"], pick["style"], pick["size"]] += quantity
        senders.add((pick["from"], pick["style"]))
        receivers.add((pick["to"], pick["style"]))
        picks[pick["parcel"], pick["from"], pick["to"]].append(pick)

    assert all(on_hand[key] >= reserved[key] for key in on_hand), "a reservation moved"
    assert +on_hand == +column(f"{plan}/stock-after.csv", "on_hand"), "the counts don't add up"
    assert +reserved == +column(f"{plan}/stock-after.csv", "reserved"), "a reservation changed"
    assert not senders & receivers, "a store sends and receives a style"
    for store, style in receivers:
        assert all(on_hand[store, style, size] > reserved[store, style, size] for size in CORE_SIZES)

    parcels = read(f"{plan}/parcels.csv")
    assert 0 < len(parcels) == len(picks) == len(os.listdir(f"{plan}/pick-lists"))
    for parcel in parcels:
        contents = picks[parcel["parcel"], parcel["from"], parcel["to"]]
        garments = sum(int(pick["quantity"]) for pick in contents)
        assert int(parcel["garments"]) == garments, parcel
        assert int(parcel["styles"]) == len({pick["style"] for pick in contents}), parcel
        cost = rate[0] + rate[1] * garments
        assert Decimal(parcel["expected_gain"]) > cost == Decimal(parcel["cost"]), parcel
        audit_pick_list(plan, parcel, contents, reserved)


usual_rate = (Decimal("12"), Decimal("0.50"))
make_chain("large", stores=60, styles=300, price=30, counts=[0, 0, 1, 2], rate=usual_rate)
audit("large", usual_rate, "--sales-weeks 4 --weeks-left 8")

extreme_rate = (100_000_000, 1_000_000)
make_chain("extreme", stores=6, styles=2, price=100_000_000, counts=[0, 100_000], rate=extreme_rate)
audit("extreme", extreme_rate, "--sales-weeks 1 --weeks-left 52 --broken-pace 1")
