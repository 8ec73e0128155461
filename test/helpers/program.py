# Runs the built program, whose path is in PROGRAM.
import os
import re
import subprocess

from .chains import write_limits


# Returns the summary and the processor time, which a busy machine stretches less than the clock's.
def run(*args):
    start = os.times().children_user
    summary = subprocess.check_output([os.environ["PROGRAM"], *args], encoding="utf-8")
    return summary, os.times().children_user - start


def whole_profit(summary):
    return re.search(r"Whole plan: .* profit (\S+)", summary)[1]


# Returns the number of parcels and the whole plan's profit, which is 0 if there's no plan.
def outcome(folder, options="", limits=None):
    args = [folder, *f"--sales-weeks 4 --weeks-left 8 {options}".split()]
    if limits:
        write_limits(limits)
        args += ["--limits", "limits.csv"]

    summary, _ = run(*args)
    parcels = len(re.findall(r"^ *\d+  ", summary, re.MULTILINE))
    return parcels, float(whole_profit(summary)) if parcels else 0
