# Reviews

## 2027-01-09, of 1d425ff

### What was tried
- 8,000 random chains of up to 12 stores and 20 styles, with mixed options and limits, and 6,656 strikes on them. Each plan went through test/auditor.py. A separate forecast checked its gains, and that no parcel was left out. Nothing failed or panicked.
- Long and wide chains (1,500 stores, 10,000 styles, a depot), and deeper stock than the tests have. The bugs came from that stock.
- CSV files that were cut short, doubled, oddly quoted or piped in, hostile names, odd `--strike` values, and `--out` as a link or inside the input. Also four runs to one `--out` at once, and the same run on 1, 2 and 4 cores. All were handled or refused.

None of the rules that must always hold was seen to break.

### Bugs
To make the inputs, run this in an empty folder, with `REPO` set to the project's top and `size-packs` on the PATH.

```sh
# chain FOLDER STORES STYLES COUNTS draws each count of stock and sales from COUNTS.
chain() { PYTHONPATH=$REPO/test python3 -B -c "import auditor; auditor.make_chain('$1', $2, $3, 30, [$4], (12, '0.50'))"; }
limits() { printf 'store,max_parcels,max_garments,room\n%s\n' "$1" > limits.csv; }
plan() { size-packs "$@" --sales-weeks 4 --weeks-left 8; }
```

**1. Striking one parcel cancels the whole plan, where nearly all of it could go.**

```sh
chain a 20 30 0,0,5,12; limits '*,5,,0'
plan a --limits limits.csv                # 99 parcels, profit 90649.00
plan a --limits limits.csv --strike 1     # No parcel is left.
plan a --limits limits.csv --strike 1,12  # 93 parcels, profit 76961.54
```

- Right answer: one that disturbs no more than the third command's. That plan has no parcel 1, adds nothing, passes the audit and leaves 57 parcels untouched, so it would do for `--strike 1`. The ticket says to disturb the plan as little as possible. README.md warns of an empty plan only where each store sends two or three parcels, and here they send five.
- What it did: left nothing, with exit 0. So do 26 of this plan's 99 single strikes, and each of the first 30 on `chain a 20 30 0,0,10,25`.
- It needs no limit on parcels. On `chain a 20 30 0,0,50,300` with `*,,,0`, `--strike 1` leaves none of 211 parcels, and `--strike 1,3` leaves 205.
- These strikes are slow too. On `chain a 200 100 0,0,10,25` with `*,5,,0`, the plan takes 7 s, and `--strike 2` takes 80 s to leave none of its 990 parcels. README.md's figure for one strike is 1.4 times as long.

**2. With a little room, `--limits` finds no parcel, though it finds a good plan with less room.**

```sh
chain b 6 10 0,0,20,50
limits '*,,,1'; plan b --limits limits.csv  # 15 parcels, profit 22793.71
limits '*,,,2'; plan b --limits limits.csv  # Found no parcel that would pay for itself within the limits.
```

- Right answer: a profit of about 22793.71 or more, since the first plan keeps the looser limits too. A greedy search may lose a little, but this tells the merchandiser that the limits cost all of 25453.34. README.md warns only of no room with few parcels, and here parcels aren't limited.
- What it did: proposed nothing with a room of 2 or 3, and earned 17810.28 with a room of 0.
- Milder cases: on `chain b 10 10 0,0,10,25`, `*,3,,0` earns 26248 and `*,3,,1` earns 4227. On `chain b 20 10 0,0,50,300`, `*,,,10` earns 816369 and `*,,,20` earns 179111.

**3. `--limits` takes hundreds of times as long when stock is very deep.** Few shops hold this much, but it's within the counts that NOTES.md allows.

```sh
chain c 10 10 0,0,2000,20000; limits '*,,,20'
plan c                      # 0.3 s
plan c --limits limits.csv  # 91 s
```

- Right answer: about a second. README.md says up to three times as long.
- What it did: took 91 s, and kept 7% of the profit. With counts of `0,0,200,2000` it takes 2.6 s, against under 0.1 s.

### For the owner to decide
These follow README.md or NOTES.md, but could hurt a user. "The 30 stores" are `chain d 30 100 0,0,1,2`.

1. **Nothing checks that `--strike` is given the agreed plan's files.** On the 30 stores, sorting the rows of stock.csv gave 358 of 359 parcel numbers to another pair of stores or to none. One more sale did that to 357. After a fresh export, `--strike 2` would strike another parcel from another plan, and the one that can't be sent could still go. There is no warning, though the "Before striking" line shows a different profit.
2. **A second strike starts again from the first plan.** It has to repeat the earlier numbers, or those parcels go after all, and README.md doesn't say so. Even then, it may send what the first strike held back. On the 30 stores with `*,,,0`, 9 parcels have garments after `--strike 1,2` that they didn't have after `--strike 1`. Stores may have packed by then.
3. **The summary doesn't say which other parcels a strike changed.** A store that isn't told will pack from its old list.
4. **The empty plan that README.md does warn of is easy to reach.** On the 30 stores with `*,2,,0`, 5 of 60 single strikes leave nothing.
5. **A second `--limits` silently replaces the first,** though a second `--strike` adds to the first. Someone who gives a file for each region gets a plan that ignores all but the last.
6. **A pair of parcels that pays only as a pair is left out.** Two that gain 129.87 together, and cost 1 and 70, give "Found no parcel that would pay for itself."
7. **A name with an invisible character is a new store.** "York" with a zero-width space after it is accepted in stock.csv, and checking the spelling, as README.md advises, won't show it.
