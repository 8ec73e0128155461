#!/usr/bin/env python3
# Checks that the built program refuses a bad --out without searching first, and leaves nothing at a
# good one until it has a plan. It goes by processor time, which a busy machine hardly stretches.
import os
from pathlib import Path

from helpers.chains import USUAL_SEASON, make_chain
from helpers.program import try_run


# Returns the exit code, the error and the processor time.
def run_to(out, max_seconds=None):
    result, time = try_run("chain", *USUAL_SEASON.split(), "--out", out, max_seconds=max_seconds)
    return result.returncode, result.stderr, time


def every_name():
    return sorted((top, sorted(folders), sorted(files)) for top, folders, files in os.walk("."))


# With many stores and few styles, the search takes far longer than reading the files.
make_chain("chain", stores=200, styles=60)
code, error, full_time = run_to("earlier")
assert code == 0, error

os.mkdir("empty")
os.mkdir("hidden")
Path("hidden/.note").touch()
Path("file").touch()
os.symlink("empty", "link")
os.symlink("nowhere", "dangling")
os.mkfifo("pipe")
before = every_name()

# Whatever makes a place unfit for a plan, it's refused early, for that reason, and left alone.
UNFIT_PLACES = {
    "it already exists":
        ["earlier", "earlier/", "chain", "hidden", "file", "link", "dangling", "pipe"],
    "no such file or folder": ["missing/plan", "missing/deeper/plan", "dangling/plan"],
    "it isn't a folder": ["file/plan"],
    "the path or the operation is invalid": [".", "./", "..", "empty/.", "x" * 300],
}
for reason, places in UNFIT_PLACES.items():
    for out in places:
        code, error, time = run_to(out)
        assert (code, error) == (3, f"size-packs: can't write the plan: {reason}\n"), (out, error)
        assert time < full_time / 4, f"refusing {out} took {time:.2f} s of {full_time:.2f} s"
        assert every_name() == before, out

# A run that's killed halfway through its search has left nothing in a fit place, or beside it.
for out in ["new", "empty"]:
    code, error, _ = run_to(out, max_seconds=max(1, int(full_time / 2)))
    assert code < 0, (out, code, error)
    assert every_name() == before, out
