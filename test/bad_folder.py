#!/usr/bin/env python3
# Checks that the built program refuses a bad --out without searching first. It goes by processor
# time, which a busy machine doesn't stretch as it does the clock's.
import os
import random
import subprocess

SIZES = ["S", "M", "L", "XL"]


def write(path, lines):
    with open(path, "w", encoding="utf-8") as file:
        file.writelines(f"{line}\n" for line in lines)


# With many stores and few styles, the search takes far longer than reading the files.
def make_chain():
    rng = random.Random(1)
    keys = [f"store {store},style {style},{size}"
            for store in range(200) for style in range(30) for size in SIZES]
    os.mkdir("chain")
    write("chain/styles.csv", ["style,price,clearance_price,sizes,core_sizes",
                               *(f"style {style},30,0,S|M|L|XL,S|M|L" for style in range(30))])
    write("chain/stock.csv", ["store,style,size,on_hand,reserved",
                              *(f"{key},{rng.choice([0, 0, 1, 2])},0" for key in keys)])
    write("chain/sales.csv", ["store,style,size,sold",
                              *(f"{key},{rng.choice([0, 0, 1, 2])}" for key in keys)])
    write("chain/costs.csv", ["from,to,per_parcel,per_garment", "*,*,12,0.50"])


def command(out):
    return [os.environ["PROGRAM"], "chain", "--sales-weeks", "4", "--weeks-left", "8", "--out", out]


# Returns the exit code, the error and the processor time.
def run(out):
    start = os.times().children_user
    result = subprocess.run(command(out), capture_output=True, encoding="utf-8")
    return result.returncode, result.stderr, os.times().children_user - start


def expect_early_refusal(out, reason):
    code, error, time = run(out)
    assert (code, error) == (3, f"size-packs: can't write the plan: {reason}\n"), (out, code, error)
    assert time < full_time / 4, f"refusing {out} took {time:.2f} s, and a plan {full_time:.2f} s"


make_chain()
code, error, full_time = run("earlier")
assert code == 0, error

expect_early_refusal("earlier", "it already exists")
