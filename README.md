# Size Packs for Stores

By midseason one shop has only smalls and another only larges, and neither sells well. `size-packs` proposes parcels between stores that bring those broken runs together into presentable ranges, which have every core size. It chooses which stores should keep each style, and writes a pick list and an expected gain for each parcel.

## Making a plan
Run these from the project's top folder, to plan the small chain in [example/](example).

    stet build -o tmp/size-packs
    tmp/size-packs example --sales-weeks 4 --weeks-left 8 --out tmp/plan

```text
Parcel  From   To    Styles  Garments    Gain   Cost  Profit
     1  Leeds  York       3        11  258.30   8.40  249.90
     2  Bath   York       2         8   91.04  12.70   78.34
 Total                             19  349.34  21.10  328.24

Whole plan: gain 349.34, cost 21.10, profit 328.24
Broken runs: 9 before, 1 after
```

`--sales-weeks` says how many weeks your sales cover, and `--weeks-left` how many remain until the clearance sale. Both are required. `--help` lists the other options, such as `--max-parcels` and `--min-profit`.

A garment is worth its chance of selling before the clearance, times the markdown that the sale avoids. The chance comes from recent sales, and a broken run is taken to sell half as fast unless you set `--broken-pace`. **Compare plans by the profit on the "Whole plan" line.** The Total row is more cautious, since it credits a parcel with at most what would be lost without it.

### What you supply
The input is a folder with four UTF-8 CSV files, whose columns may be in any order.

| File | Columns | Notes |
|-|-|-|
| styles.csv | `style,price,clearance_price,sizes,core_sizes` | Sizes are written `S\|M\|L`. |
| stock.csv | `store,style,size,on_hand,reserved` | `on_hand` includes the reserved garments. Every store needs a row, even of zeros. |
| sales.csv | `store,style,size,sold` | Rows are added up, and returns are negative. |
| costs.csv | `from,to,per_parcel,per_garment` | `*` is any store, and the most exact row applies. With no row, or both costs blank, no parcel goes that way. |

- **Check the stores' names in stock.csv,** which is the only list of them. A misspelling such as "Yrok" makes a new store, which may be given parcels. So does an invisible character, or a different space inside a name.
- **Check that your exports worked.** A sales.csv or costs.csv with only its heading gives "Found no parcel", and no error.

### What you get
`--out` names a new or empty folder for these files. Without it, the summary is only printed. **An empty folder is replaced, and doesn't keep its permissions or group,** so set those afterward.

| File | Contents |
|-|-|
| pick-lists/ | Each parcel has a printable list, which says what to leave for reservations. |
| parcels.csv | It gives each parcel's expected gain, cost and profit, best first. |
| decisions.csv | It says which stores keep each style, give it up or stay broken. |
| workload.csv | It shows what each store sends and receives, beside its limits. |
| picks.csv | It lists every transfer, for the stock system. |
| stock-after.csv | It has the stock once every parcel has arrived, in the form of stock.csv. |

## Keeping within stores' limits
`--limits FILE` plans within what each store can pack and hold, and the summary then shows the profit without limits too. Put every store in one file, since **a second `--limits` replaces the first.**

```text
store,max_parcels,max_garments,room
*,5,200,20
York,,,0
```

`max_parcels` and `max_garments` limit all that a store sends. `room` limits the garments that it receives less those that it sends. A blank is no limit. The row `*` is for every store without its own, so York above may send any amount.

## Striking a parcel
If stores can't send parcels 2 and 5 of an agreed plan, run the same command again with `--strike 2,5` and a new `--out`. Don't drop a parcel by hand, since others may rely on it.

The other parcels keep their numbers, and none gains a garment. But a style stays at home if it needed a struck parcel to complete its run, or its keeper no longer has room. So does a parcel that no longer pays. The program looks for the choice that changes fewest parcels, then holds back fewest garments, and then loses least profit.

- **Use the very files of the agreed plan.** Nothing checks this, and any change, even to the order of rows, can give the numbers to other parcels.
- **Other pick lists may change.** Compare the two plans' picks.csv to see which.
- **A second strike has to repeat the first one's numbers,** or those parcels go after all. It may also send garments that the first held back.

## Where a plan can be poor or slow
The search is greedy, so its plan isn't always the best, and "Found no parcel" doesn't prove that none could go. If a plan looks thin, try a nearby request and compare the "Whole plan" lines. A plan can be poor in these cases:

- **A run that one parcel can complete may go to a slow store,** where two parcels to a busy one would earn far more. In one small chain, the plan earns 121.98 of a possible 205.25.
- **With no room anywhere and one to three parcels from each store,** the plan may fall back on swaps between pairs of stores. Room for a single garment can then earn several times as much.
- **More room can earn less.** On small chains with deep stock, about one plan in 25 earned under 90% of one for less room, and the worst earned three quarters. A chain gets less help with this if its stores times its styles come to over about 1,000.
- **Scattered stock goes to a few hubs,** which need room for hundreds of garments. If no store has that, there may be no plan. With `--max-parcels` and cheap parcels, it may earn a fraction of what hubs would. On a handful of stores, one plan in ten misses the best by over 10%, and a few find nothing where two parcels would just pay.
- **A store that gives up a style sends all of it.** So a shop can be sent far more than it can sell, and a pile stays at home if the shops haven't room for all of it. Each part of a pile is charged what it would have earned at home alone, so a store that sells the size briskly may keep far too many.
- **Two parcels that pay only as a pair** aren't proposed.
- **A strike where no store has room** and each sends few parcels may change half of them, and cost a fifth of the profit. It can leave nothing where parcels balance in a long ring, or few combinations of their styles do.

On four cores, 60 stores with 300 styles take about 3 seconds, and 200 stores with 1,000 styles take about 2 minutes and 600 MB. `--min-profit` can double that, and `--limits` can triple it. These cases are slower:

- **With deep stock and little room,** a chain that takes a fraction of a second without limits can take ten seconds. With thousands of a size it can take minutes, and keep under a tenth of the profit.
- **A strike where stores have no room** and few parcels, or deep stock, can take several times as long as the plan did.
- **Scattered stock with dear parcels** is searched twice, which takes two or three times as long. So is any chain where the first search finds nothing.

## What's proved, and what's only tested
The proofs start from the chain as it was read, and end at the plan before it's written out. They cover the runs that finish, and don't say that a plan is good or has any parcels.

**These are proved:**
- The chain's count of every style and size stays exactly the same, and each store's count changes by just what its parcels take and bring.
- At most one parcel goes from one store to another. It's charged by the most exact rows of costs.csv, and never goes where those forbid it or none applies.
- Every parcel's expected gain is above its cost, and its profit is at least `--min-profit`. After a strike, this is checked on every run instead.
- The whole plan's gain is exactly what it adds to the chain's forecast. The parcels' gains add up to no more, and no style in a parcel is credited with more than it adds.
- Limits that the plan already keeps don't change it.
- A struck parcel never goes, and striking adds no parcel or garment to the plan that the same run has just made.

**These are checked on every run,** by checks that are proved to let no breach through. The program would stop before it wrote anything.
- A store sends only garments that it has and that aren't reserved, and never both sends and receives a style.
- Every store that receives a style ends with a presentable range of it, and a store that has one sends none of it.
- The plan keeps `--max-parcels` and every store's limits.

**These are only tested:**
- The files and options are read correctly, and the summary and the written files say what the plan does.
- The forecast matches figures worked out by hand and a separate plain version. It hasn't been compared with real sales.
- Parcels that complete a run together share its gain fairly.
- A store that gives up a style sends all that isn't reserved, apart from what a strike keeps at home.
- Added up over hundreds of small chains, plans earn at least 98% of what an exhaustive search of unsplit transfers does, and 99% within limits. Large chains have no such measure.
- Before any strike, no parcel is left out that would fit and pay by itself, with whole runs that the plan leaves alone, unless `--max-parcels` has been reached.
- A plan is never empty where two stores could swap one whole run each, or one agreed run each after a strike.
- On small plans, at least 99% of strikes change as few parcels and garments as an exhaustive search does.
- The plan's folder appears whole or not at all, even after a power cut, and never replaces a file.

[NOTES.md](NOTES.md) has the finer rules and the exit codes, and [AGENTS.md](AGENTS.md) has a map of the code.
