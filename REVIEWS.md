# Reviews

## 2027-01-09, of 1d425ff

### What was tried
- 8,000 random chains of up to 12 stores and 20 styles, with mixed options and limits, and 6,656 strikes on them. Each plan went through test/auditor.py. A separate forecast checked its gains, and that no parcel was left out. Nothing failed or panicked.
- Long and wide chains (1,500 stores, 10,000 styles, a depot), and deeper stock than the tests have. The bugs came from that stock.
- CSV files that were cut short, doubled, oddly quoted or piped in, hostile names, odd `--strike` values, and `--out` as a link or inside the input. Also four runs to one `--out` at once, and the same run on 1, 2 and 4 cores. All were handled or refused.

None of the rules that must always hold was seen to break.

### Bugs
To make the inputs, run this in an empty folder, with `REPO` set to the project's top and `size-packs` on the PATH.

```sh
# chain FOLDER STORES STYLES COUNTS draws each count of stock and sales from COUNTS.
chain() { PYTHONPATH=$REPO/test python3 -B -c "import auditor; auditor.make_chain('$1', $2, $3, 30, [$4], (12, '0.50'))"; }
limits() { printf 'store,max_parcels,max_garments,room\n%s\n' "$1" > limits.csv; }
plan() { size-packs "$@" --sales-weeks 4 --weeks-left 8; }
```

**1. Striking one parcel cancels the whole plan, where nearly all of it could go.**

```sh
chain a 20 30 0,0,5,12; limits '*,5,,0'
plan a --limits limits.csv                # 99 parcels, profit 90649.00
plan a --limits limits.csv --strike 1     # No parcel is left.
plan a --limits limits.csv --strike 1,12  # 93 parcels, profit 76961.54
```

- Right answer: one that disturbs no more than the third command's. That plan has no parcel 1, adds nothing, passes the audit and leaves 57 parcels untouched, so it would do for `--strike 1`. The ticket says to disturb the plan as little as possible. README.md warns of an empty plan only where each store sends two or three parcels, and here they send five.
- What it did: left nothing, with exit 0. So do 26 of this plan's 99 single strikes, and each of the first 30 on `chain a 20 30 0,0,10,25`.
- It needs no limit on parcels. On `chain a 20 30 0,0,50,300` with `*,,,0`, `--strike 1` leaves none of 211 parcels, and `--strike 1,3` leaves 205.
- These strikes are slow too. On `chain a 200 100 0,0,10,25` with `*,5,,0`, the plan takes 7 s, and `--strike 2` takes 80 s to leave none of its 990 parcels. README.md's figure for one strike is 1.4 times as long.

**2. With a little room, `--limits` finds no parcel, though it finds a good plan with less room.**

```sh
chain b 6 10 0,0,20,50
limits '*,,,1'; plan b --limits limits.csv  # 15 parcels, profit 22793.71
limits '*,,,2'; plan b --limits limits.csv  # Found no parcel that would pay for itself within the limits.
```

- Right answer: a profit of about 22793.71 or more, since the first plan keeps the looser limits too. A greedy search may lose a little, but this tells the merchandiser that the limits cost all of 25453.34. README.md warns only of no room with few parcels, and here parcels aren't limited.
- What it did: proposed nothing with a room of 2 or 3, and earned 17810.28 with a room of 0.
- Milder cases: on `chain b 10 10 0,0,10,25`, `*,3,,0` earns 26248 and `*,3,,1` earns 4227. On `chain b 20 10 0,0,50,300`, `*,,,10` earns 816369 and `*,,,20` earns 179111.

**3. `--limits` takes hundreds of times as long when stock is very deep.** Few shops hold this much, but it's within the counts that NOTES.md allows.

```sh
chain c 10 10 0,0,2000,20000; limits '*,,,20'
plan c                      # 0.3 s
plan c --limits limits.csv  # 91 s
```

- Right answer: about a second. README.md says up to three times as long.
- What it did: took 91 s, and kept 7% of the profit. With counts of `0,0,200,2000` it takes 2.6 s, against under 0.1 s.

### For the owner to decide
These follow README.md or NOTES.md, but could hurt a user. "The 30 stores" are `chain d 30 100 0,0,1,2`.

1. **Nothing checks that `--strike` is given the agreed plan's files.** On the 30 stores, sorting the rows of stock.csv gave 358 of 359 parcel numbers to another pair of stores or to none. One more sale did that to 357. After a fresh export, `--strike 2` would strike another parcel from another plan, and the one that can't be sent could still go. There is no warning, though the "Before striking" line shows a different profit.
2. **A second strike starts again from the first plan.** It has to repeat the earlier numbers, or those parcels go after all, and README.md doesn't say so. Even then, it may send what the first strike held back. On the 30 stores with `*,,,0`, 9 parcels have garments after `--strike 1,2` that they didn't have after `--strike 1`. Stores may have packed by then.
3. **The summary doesn't say which other parcels a strike changed.** A store that isn't told will pack from its old list.
4. **The empty plan that README.md does warn of is easy to reach.** On the 30 stores with `*,2,,0`, 5 of 60 single strikes leave nothing.
5. **A second `--limits` silently replaces the first,** though a second `--strike` adds to the first. Someone who gives a file for each region gets a plan that ignores all but the last.
6. **A pair of parcels that pays only as a pair is left out.** Two that gain 129.87 together, and cost 1 and 70, give "Found no parcel that would pay for itself."
7. **A name with an invisible character is a new store.** "York" with a zero-width space after it is accepted in stock.csv, and checking the spelling, as README.md advises, won't show it.

## 2027-01-09, second review, of eec73dd

### What was tried
This one looked at whether plans are good, with and without each option, since the first had tried the rules, strikes and room.

- Simulated seasons of up to 400 stores or 40 sizes, shops that hold one size each, and a depot that supplies shops. Each time, one cost, option or limit was changed, to see whether a stricter request earned more. The bugs came from this.
- 6,000 small chains with identical stores, free parcels, rings and hubs of lanes, and the extremes of prices, weeks and `--broken-pace`. The 1,509 that had a plan went through test/auditor.py, and so did what a strike left of each. Nothing failed or panicked.
- The time of `--min-profit`, of free parcels, and of striking half of a plan of 7,000 parcels. The least profit took about twice as long at worst, as README.md says.
- Spreadsheets' forms of numbers and line ends, names in other scripts, planning again from stock-after.csv, and the plan folder's permissions.

None of the rules that must always hold was seen to break.

### Bugs
Each ends in "Found no parcel", with exit 0, where the program's own plan for a nearby input shows dozens that qualify. README.md allows a plan that's "good but not always the best", but these lose all of the profit. Run this in bash, with `REPO`, `limits` and `plan` as in the first review.

```sh
costs() { printf 'from,to,per_parcel,per_garment\n%s\n' "$2" > $1/costs.csv; }
# depot FOLDER COUNT: a depot has COUNT mediums, and 40 shops have sold out of them.
depot() {
  mkdir $1; costs $1 'Depot,*,8,0.50'
  printf '%s\n' style,price,clearance_price,sizes,core_sizes 'Tee,30,15,S|M|L,S|M|L' > $1/styles.csv
  printf '%s\n' store,style,size,on_hand,reserved Depot,Tee,M,$2,0 shop{1..40},Tee,{S,L},4,0 > $1/stock.csv
  printf '%s\n' store,style,size,sold shop{1..40},Tee,{S,M,L},3 > $1/sales.csv
}
# thin FOLDER MARKDOWN: 60 stores and 300 styles, with one garment in a tenth of the sizes.
thin() { PYTHONPATH=$REPO/test python3 -B -c "import auditor; auditor.make_chain('$1', 60, 300, $2, [0]*9 + [1], (12, '0.50'))"; }
```

**1. A large broken run isn't shared out at all, though every shop needs it.** No option is needed.

```sh
depot e 160; plan e              # 40 parcels, profit 3136.09
depot f 200; plan f              # Found no parcel that would pay for itself.
costs f 'Depot,*,8,0'; plan f    # 40 parcels of 5 garments, each gaining 81.58
```

- Right answer: the third plan. At the real rate each of its parcels costs 10.50, so it makes 3540.89 and repairs every run. NOTES.md lets a store split a style between keepers.
- What it did: proposed nothing, and left 41 runs broken. At 1.00 a garment, 100 mediums are enough to bring this on. It happens with 20 such styles too.

**2. One store's limit, passed by one garment, cancels a whole plan that has a least profit.**

```sh
thin g 30
plan g --min-profit 150              # 75 parcels, profit 22081.45. Store 0 sends 76 garments.
limits 'store 0,,75,'
plan g --min-profit 150 --limits limits.csv  # Found no parcel that would make a profit of 150.00 or more within the limits.
plan g --min-profit 150 --strike 64  # 73 parcels, profit 21400.61. Store 0 sends 48.
```

- Right answer: about 21400.61 or more, since the last plan keeps both the limit and the least profit. The other 59 stores have no limits, and room plays no part.
- What it did: proposed nothing, and so reported that the limit costs all of 22081.45. With `--min-profit 120`, the same limit takes 34218.62 down to 1147.11.

**3. Where stock is scattered and runs take several parcels, a slightly dearer parcel ends the plan.** This is the case that SPEC.md describes, and no option is needed.

```sh
thin h 5
costs h '*,*,22,0.50'; plan h                    # Found no parcel that would pay for itself.
costs h '*,*,0,0.50'; plan h --min-profit 22.01  # 45 parcels, profit 2003.43
```

- Right answer: about 1013.43 or more. Each parcel of the second plan makes over 22, so each still pays by its own share at the real rate, which adds 45 × 22 to the cost.
- What it did: proposed nothing. At 15 a parcel it earns 1415.70, where the same method shows 2526.14. At 18 it earns 22.69 against 1621.54, and at 20 it earns 0.52 against 1479.12.

**4. `--min-profit` finds no parcel, where fewer and fuller ones would all reach it.**

```sh
depot i 120; plan i                       # 40 parcels that each make 49.41, profit 2649.69
plan i --min-profit 50                    # Found no parcel that would make a profit of 50.00 or more.
plan i --min-profit 50 --max-parcels 30   # 30 parcels that each make 61.07, profit 2347.59
```

- Right answer: at least the last plan, which only has one more restriction. README.md says that the plan is made for the least profit, "so styles go by the parcels that remain where that pays".
- What it did: proposed nothing, for each amount that was tried from 50 to 80.
- With the limits `*,5,200,30` it finds nothing either, though five parcels of 24 would fit, and each gain 103.80 at a cost of 20.

### For the owner to decide
1. **A shop may be sent far more than it can sell,** since a store that gives up a style sends all of it. `plan i --max-parcels 5` sends 56 mediums to a shop that sold 3 in four weeks. They gain no more than 16 would, and cost 20 more to send.
2. **An empty `--out` folder loses its group.** One that was set up for a team, with mode 2770, came back with mode 750 and the user's own group. So the team can't read the pick lists.
3. **A sales.csv or costs.csv that has only its heading gives "Found no parcel that would pay for itself",** with exit 0. A failed export then looks like a real answer.
4. **Spaces inside a name make a new store,** like the first review's invisible character. One row of "New York" with a no-break space, or two spaces, was accepted as another store, and changed the plan.
