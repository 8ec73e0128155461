# Size Packs for Stores

By midseason one shop has only smalls and another only larges, and neither sells well. `size-packs` chooses which stores should keep each style and which should give it up, combines the styles into shared parcels, and writes pick lists with each parcel's expected gain.

## Running it

    stet build -o tmp/size-packs
    tmp/size-packs example --sales-weeks 4 --weeks-left 8 --out tmp/plan

```text
Parcel  From   To    Styles  Garments    Gain   Cost  Profit
     1  Leeds  York       3        11  258.30   8.40  249.90
     2  Bath   York       2         8   91.04  12.70   78.34
 Total                             19  349.34  21.10  328.24

Whole plan: gain 349.34, cost 21.10, profit 328.24
Broken runs: 9 before, 1 after
```

| Option | Meaning |
|-|-|
| `--sales-weeks N` | How many weeks sales.csv covers. Required. |
| `--weeks-left N` | How many weeks remain until the clearance sale. Required. |
| `--out PLAN` | A new or empty folder for the plan, given by its name and not as `.`. Its parent has to exist. A place that won't do is refused before the search. Without it, the summary is only printed. |
| `--max-parcels N` | Propose at most N parcels. Until a plan is agreed, use this or `--min-profit` rather than `--strike`, since the plan is then made for the parcels that remain. |
| `--min-profit AMOUNT` | Propose no parcel whose own profit, as shown in its row, is below AMOUNT, which is written like a cost in costs.csv. The plan is made for that amount, so styles go by the parcels that remain where that pays. The default is 0. |
| `--limits FILE` | Plan within what each store can pack and hold. See [Stores' limits](#stores-limits). |
| `--strike NUMBERS` | Take these parcels, such as `2,5`, out of the plan. See [Striking a parcel](#striking-a-parcel). |
| `--broken-pace N` | How fast a broken run sells, as a percentage of a presentable one. The default is 50. |

It exits with 1 for a mistake in a file, 2 for a wrong option, a file that can't be read or a parcel to strike that the plan doesn't have, and 3 if the plan can't be written or the summary can't be printed. In that last case the plan's folder is already complete.

## What you supply
A folder with four UTF-8 CSV files, like [example/](example). Columns may be in any order, and extra ones are ignored, but no two may have the same heading. A file can't be a link that leads out of the folder.

| File | Columns | Notes |
|-|-|-|
| styles.csv | `style,price,clearance_price,sizes,core_sizes` | Sizes are written `S\|M\|L`. A range is presentable if it has every core size, and is otherwise broken. |
| stock.csv | `store,style,size,on_hand,reserved` | `on_hand` includes the reserved garments. Every store needs at least one row, even of zeros. |
| sales.csv | `store,style,size,sold` | Rows are added up, and returns are negative. |
| costs.csv | `from,to,per_parcel,per_garment` | `*` is any store, and the most exact row applies. With no row, or with both costs blank, no parcel goes that way. |

stock.csv is the only list of stores. So check its spelling: a misspelt name there, such as "Yrok", is a new store, and may be given parcels under a `*` rate.

## Stores' limits
`--limits` names a CSV file, which is read like the other four.

```text
store,max_parcels,max_garments,room
*,5,200,20
York,,,0
```

| Column | The most that the store may |
|-|-|
| `max_parcels` | send in parcels. Those that it receives don't count. |
| `max_garments` | send in garments, in all its parcels together. |
| `room` | grow: garments received less garments sent, once every parcel has arrived. So sending makes room. |

Each is a whole number from 0 to 100,000,000, or blank for no limit. The row `*` is for every store without its own. A store's own row replaces it whole, blanks included, so York above may send any amount.

If the plan without limits already keeps them, that is the plan. Otherwise it's made for the limits: a parcel that won't fit whole carries the styles that earn most in the space, and styles go by other parcels, or get another keeper, where that pays. The summary then shows what the limits cost, in a line such as `Without limits: profit 283.33`, to set beside the whole plan's profit.

On 847 small chains whose limits changed the plan, it earned **99.3%** of what an exhaustive search of unsplit transfers does within the same limits. Those had up to 4 stores and 5 styles, and none was counted for more than the exhaustive search earned. Large chains have no such measure, and get less searching for their size.

## Striking a parcel
If a store can't send a parcel of an agreed plan, run the same command on the same files with `--strike`, and a new `--out`. Don't drop the parcel by hand, since others may rely on it.

Its garments stay at home, and the plan isn't made again. The other parcels keep their numbers and their order, and none gains a garment. But the rules still hold, so these stay at home as well:

- A style that needed a struck parcel to complete its run.
- A parcel that no longer pays or makes the least profit, or just its losing styles if that saves it.
- What a store no longer has room for, if it was making room by sending. That can pass on to the stores that were sending to it.

**So other pick lists may change.** Compare the two plans' picks.csv to see which. Where there's a choice, it looks for the one that changes fewest parcels, then holds back fewest garments, and then loses least profit.

Every figure and file describes what's left, apart from "Without limits" and a line such as `Before striking: profit 262.97`, which has the whole plan's profit without `--strike`.

On 30 stores with about 350 parcels, striking the best one changed 9 others, or 23 with no room anywhere. Where no store has room and each sends only a few parcels, they have to balance to the garment. A strike may then change half of them, and cost a fifth of the profit.

## What you get
| File | Contents |
|-|-|
| pick-lists/ | A printable list for each parcel, which says what to leave for reservations. |
| parcels.csv | Each parcel's expected gain, cost and profit, best first. A strike leaves them in that order. |
| decisions.csv | For each style, which stores keep it, give it up or stay broken, with their unreserved sizes before and after. |
| workload.csv | For each store, the parcels and garments that it sends and receives, the change in its stock, and its limits. |
| picks.csv | Every transfer, for the stock system. |
| stock-after.csv | The stock once every parcel has arrived, in the form of stock.csv. A store that has nothing gets one row of zeros. |

## How gains are estimated
Demand for each store, style and size comes from recent sales, allowing for the sizes that the store lacked. A garment is worth its chance of selling before the clearance, times the markdown that the sale avoids. A parcel's gain is at most what the chain would lose if that parcel alone stayed at home. Where parcels complete a run together, they share its gain, so none is counted twice.

So the Total row is a cautious figure. Where either of two parcels would complete a run, neither is credited with it, and on generated chains its profit was a fifth to a third below the whole plan's. A plan with fewer parcels may show a higher Total and earn less.

**Compare plans by the profit on the "Whole plan" line.** Its gain is the forecast for the chain's stock once every parcel has arrived, less the forecast for its stock today, and its cost is that of all the parcels.

The search is greedy, so its plan is good but not always the best. On four cores, 60 stores with 300 styles take about 3 seconds, and 200 stores with 1,000 styles take about 2 minutes and 600 MB. With `--min-profit` it can take twice as long. With `--limits` it usually takes about twice as long, and up to three times, plus a hundredth of a second on a small chain. The next section has the exceptions. `--strike` adds next to nothing unless stores are short of room. With no room anywhere, a run on those 200 stores took about one and a half times as long to strike 750 parcels.

## Where a plan can still be poor or slow
"Found no parcel" means that the search found none, and doesn't prove that none could go. If a plan looks thin, try a nearby request and compare the "Whole plan" lines.

**Poor:**
- **No room and few parcels.** With no room anywhere and one to three parcels from each store, the plan may fall back on swaps between pairs of stores. Room for a single garment can then earn several times as much.
- **More room can still earn less.** On small chains with deep stock, about one plan in 25 earned under 90% of one for less room, and the worst earned three quarters. A chain gets less help with this if its stores times its styles come to over about 1,000.
- **Scattered stock goes to a few hubs,** which need room for hundreds of garments. If no store has that, there may be no plan. With `--max-parcels` and cheap parcels, it may earn a fraction of what hubs would. On a handful of stores, one plan in ten misses the best by over 10%, and a few find nothing where two parcels would just pay.
- **A store that gives up a style sends all of it.** So a shop can be sent far more than it can sell, and a pile stays at home if the shops haven't room for all of it. Each part of a pile is charged what it would have earned at home alone, so a store that sells the size briskly may keep far too many.
- **Two parcels that pay only as a pair** aren't proposed.
- **A strike** can still leave nothing where parcels balance in a long ring, or few combinations of their styles do.

**Slow:**
- **Deep stock with little room.** With dozens or hundreds of a size, a chain that takes a fraction of a second without limits can take ten seconds. With thousands it can take minutes, and keep under a tenth of the profit.
- **A strike where stores have no room and few parcels, or deep stock,** can take several times as long as the plan did.
- **Scattered stock with dear parcels** is searched twice, which takes two or three times as long. So is any chain where the first search finds nothing.

## What's proved, and what isn't
The proofs start from the chain as it was read, and end at the plan, before it's written out. They cover the runs that finish. They don't say that a plan is good or has any parcels, or that a strike leaves any.

**Proved,** whatever the limits and the strikes:
- The chain's count of every style and size stays exactly the same.
- The parcels hold exactly the plan's transfers, once each, under the right style and between the right stores. At most one parcel goes from one store to another. Each store's new count is its old one, less what its parcels take away, plus what they bring.
- Every parcel's expected gain is above its cost, and its profit is at least `--min-profit`. After a strike, this one is checked on every run instead.
- A parcel is charged by the most exact rows that were read from costs.csv. None goes where those forbid it, or where no row applies.
- Limits that the plan already keeps don't change it.
- A struck parcel never goes, and striking never adds a parcel, or a garment to one. Each number stays with its pair of stores. This is about the plan that the same run has just made. Nothing checks that it's the one you agreed, and any change to the files, even to the order of their rows, can give the numbers to other parcels.
- The whole plan's gain is exactly the forecast for the chain's stock after the plan, less the forecast before it. That takes the forecast as it is, and doesn't say that it's right.
- No gain is counted twice. The parcels' gains add up to no more than the whole plan's.
- Each style in a parcel is credited with at most what it adds to the receiving store's forecast when all the other parcels arrive, less what it would earn alone at home.
- Where several parcels bring a store the same style, the gain that's shared among them is the sum of what each adds, or what they bring together if that's less. That each parcel gets its fair share is only tested.

**Checked on every run,** by a check that's proved to let no breach through. If the search broke one of these, the program would stop before it wrote anything:
- A store's parcels take only garments that it has and that aren't reserved.
- No store both sends and receives the same style.
- Whatever the least profit and the limits, every store that receives a style ends with a presentable range of it.
- A store with a presentable range sends none of that style, so no store loses one.
- After a strike, every parcel still pays and makes the least profit.
- There are no more parcels than `--max-parcels` allows.
- No store sends more parcels or garments than its limits allow, or grows by more than its room, with or without a strike.

**Only tested:**
- Reading the files and options, choosing which row of limits applies to a store, and handing what was read to the planner.
- The estimate of demand and what a garment is worth. They match figures worked out by hand and a separate plain version, but haven't been compared with real sales.
- That each parcel gets its fair share of a gain, to the cent, and never more than the chain would lose without it. These tests value stock by the plain version.
- That a store which gives up a style sends all that isn't reserved, apart from what a strike keeps at home.
- That the summary and the written files say what the plan does. test/helpers/auditor.py works the stock, decisions, costs and workloads out again from the input and picks.csv, and sets every line of every pick list beside them.
- That the search finds good plans, and passes the checks above. Over 300 small chains it earns at least 98% of what an exhaustive search of unsplit transfers does. Setting a least profit that its plan already meets loses at most 0.5%, over 300 such chains together.
- That no parcel is left out which would pay and make the least profit by itself, with whole broken runs of styles that the plan leaves alone at both of its stores, unless `--max-parcels` has been reached. With `--limits`, that covers each single style, and any set of them, that would still fit the limits. Nor is such a style left out of a parcel that's going, if it would pay there. None of this covers `--strike`.
- That a parcel's space goes to the styles that earn most. Among whole runs between two stores that no other transfer of the style involves, the choice is exact, unless there are over 200,000 close combinations to weigh. Styles that are split, or that need another parcel, are chosen greedily.
- That plans within limits are good and quick. Over the small chains above they earn at least 99% of the exhaustive search's profit. test/limits.py and slow/limits.py check the time, and the profit that's kept on 60 stores with 300 styles. On chains of up to 20 stores with deep stock, test/room.py and slow/more_room.py check that more room earns at least 90% of what less did.
- That a plan earns at least 90% of one that's known to exist, on drawn chains with scattered stock, with depots' piles, and with one store's limit on top of a least profit.
- That a plan is never empty where two stores could swap one whole run each, and that a strike never leaves nothing where two could swap one agreed run each. Hundreds of small chains with little room are tried for every such swap.
- That a strike disturbs little, and that the numbers which are struck and printed are those of the agreed plan, in its order. Nothing else that's held back could go, whether it's one style of a parcel, all that a parcel lost, or all of a style for one store. Of over 500 strikes on small plans that forced a change, at least 99% changed as few parcels and garments as an exhaustive search. Large plans have no such measure, but test/strike.py audits some and limits how many parcels change. Where no store has room, test/cramped_strike.py checks that one strike leaves at least 90% of what two do, and slow/strikes.py that no single strike empties either of two plans.
- That a bad `--out` is refused before the search, and that nothing is left there until there's a plan.
- That the plan's folder appears whole or not at all, even after a power cut, and replaces nothing. The compiler checks that the program has no other way to write a file.
