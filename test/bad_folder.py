#!/usr/bin/env python3
# Checks that the built program refuses a bad --out without searching first, and leaves nothing at a
# good one until it has a plan. It goes by processor time, which a busy machine hardly stretches.
import os
import random
import resource
import subprocess

SIZES = ["S", "M", "L", "XL"]


def write(path, lines):
    with open(path, "w", encoding="utf-8") as file:
        file.writelines(f"{line}\n" for line in lines)


# With many stores and few styles, the search takes far longer than reading the files.
def make_chain():
    rng = random.Random(1)
    keys = [f"store {store},style {style},{size}"
            for store in range(200) for style in range(60) for size in SIZES]
    os.mkdir("chain")
    write("chain/styles.csv", ["style,price,clearance_price,sizes,core_sizes",
                               *(f"style {style},30,0,S|M|L|XL,S|M|L" for style in range(60))])
    write("chain/stock.csv", ["store,style,size,on_hand,reserved",
                              *(f"{key},{rng.choice([0, 0, 1, 2])},0" for key in keys)])
    write("chain/sales.csv", ["store,style,size,sold",
                              *(f"{key},{rng.choice([0, 0, 1, 2])}" for key in keys)])
    write("chain/costs.csv", ["from,to,per_parcel,per_garment", "*,*,12,0.50"])


# Returns the exit code, the error and the processor time. The program is killed if it takes more
# than `max_seconds` of that.
def run(out, max_seconds=None):
    def set_limit():
        if max_seconds:
            resource.setrlimit(resource.RLIMIT_CPU, (max_seconds, max_seconds))

    options = ["--sales-weeks", "4", "--weeks-left", "8", "--out", out]
    start = os.times().children_user
    result = subprocess.run([os.environ["PROGRAM"], "chain", *options],
                            capture_output=True, encoding="utf-8", preexec_fn=set_limit)
    return result.returncode, result.stderr, os.times().children_user - start


def every_name():
    return sorted((top, sorted(folders), sorted(files)) for top, folders, files in os.walk("."))


make_chain()
code, error, full_time = run("earlier")
assert code == 0, error

os.mkdir("empty")
os.mkdir("hidden")
write("hidden/.note", [])
write("file", [])
os.symlink("empty", "link")
os.symlink("nowhere", "dangling")
os.mkfifo("pipe")
before = every_name()

# Whatever makes a place unfit for a plan, it's refused early, for that reason, and left alone.
UNFIT_PLACES = {
    "it already exists":
        ["earlier", "earlier/", "chain", "hidden", "file", "link", "dangling", "pipe"],
    "no such file or folder": ["missing/plan", "missing/deeper/plan", "dangling/plan"],
    "it isn't a folder": ["file/plan"],
    "the path or the operation is invalid": [".", "./", "..", "empty/.", "x" * 300],
}
for reason, places in UNFIT_PLACES.items():
    for out in places:
        code, error, time = run(out)
        assert (code, error) == (3, f"size-packs: can't write the plan: {reason}\n"), (out, error)
        assert time < full_time / 4, f"refusing {out} took {time:.2f} s of {full_time:.2f} s"
        assert every_name() == before, out

# A run that's killed halfway through its search has left nothing in a fit place, or beside it.
for out in ["new", "empty"]:
    code, error, _ = run(out, max_seconds=max(1, int(full_time / 2)))
    assert code < 0, (out, code, error)
    assert every_name() == before, out
