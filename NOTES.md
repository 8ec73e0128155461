# Notes

## Open questions
None.

## Rules that must always hold
They hold whatever the least profit, the limits and the strikes.

1. The chain's count of every style and size stays exactly the same.
2. A garment that a customer has reserved never moves, and nobody is asked to pick what they don't have.
3. No store both sends and receives the same style.
4. A parcel is proposed only when its expected gain exceeds its cost, and it makes at least the least profit.
5. The whole plan's gain is exactly what the plan adds to the chain's forecast. No gain is counted twice, so the parcels' Total never promises more.
6. Every store that receives a style ends with a presentable range of it, and no store loses one.
7. A plan is written whole or not at all, and never over anything else.
8. No store sends more parcels or garments than its limits allow, or grows by more than its room. Limits that the plan already keeps don't change it.
9. A strike only takes away: a struck parcel never goes, and no parcel or garment is added.
10. The plan is never empty where two stores could swap one whole run each within every rule and limit. After a strike, that covers the runs which the agreed plan sends between them in parcels that weren't struck.

## Other rules that a user would notice
### Where garments go
- A store is sent a style only if it has unreserved garments of it, or sold some recently. One that has a presentable range may still be sent stray garments, if they'd sell better there.
- A store may split the style that it gives up between several keepers. Garments that would sell nowhere go by the parcels that can best bear their cost.
- A style that sold nowhere, or has a core size that no broken run can supply, isn't repaired.
- Only its two stores' limits bound a parcel's size. One that won't fit whole carries the styles that earn most in the space.
- A plan is made for its limits and its least profit, so styles go by the parcels that remain, or get another keeper, where that pays.

### Gains
- Demand for each store, style and size allows for the sizes that the store lacked.
- Parcels that complete a run together share its gain. Where either of two would complete it, neither is credited with that.
- A reserved garment doesn't count toward a presentable range, and isn't expected to earn anything.
- A range that is presentable after the transfers is valued as if it stayed so, and parcels as if they arrived at once.
- A size that a store has sold out of, but sold during the period, counts as having been there throughout.
- If a store's returns of a size exceed its sales, it counts as having sold none.
- A parcel's gain may be understated where its sender splits a style, or keeps part of one after a strike.
- The least profit is compared with the profit in a parcel's own row. It isn't a cost, and no printed figure includes it.

### Strikes
- A parcel's garments of one style are held back together or not at all.
- A parcel that no longer pays or makes the least profit goes without just its losing styles, if that saves it.
- The parcels that are left keep their order. Every figure and file describes them, apart from the lines "Before striking" and "Without limits".
- In choosing what to hold back, a parcel that no longer goes counts as two that change.
- A store that sends part of a style after a strike is still said to "give up" the style in decisions.csv, whose `after` column shows what stays.
- `--strike` takes only digits and commas. If it's given twice, both lists are struck.

### Input
- Extra columns are ignored, but no two may have the same heading. A file can't be a link that leads out of the folder.
- If both `Leeds,*` and `*,York` match a parcel, the higher of each cost applies, and a ban in either forbids it.
- An unknown store, style or size is refused, and so is a repeated row anywhere but in sales.csv.
- Two stores, two styles or two sizes of a style are refused if their names differ only in case, in spaces at either end, or in how an accent was typed.
- Prices, costs, limits and the chain's garments go up to 100,000,000, and a store's count of one size up to 100,000. Limits are whole numbers, and `--min-profit` is written like a cost.
- The limits file is read like the other four, and a mistake in it is reported under its name without its folder. A file that can't be read is reported before a mistake in any other.

### Output
- The same input always gives the same plan.
- The "Whole plan" line is printed whenever there's a parcel, even if it equals the Total, and never when there's none. Its profit can be above the "Without limits" line's, since the search is greedy.
- It exits with 1 for a mistake in a file, and with 2 for a wrong option, a file that can't be read or a parcel to strike that the plan doesn't have. It exits with 3 if the plan can't be written, or if the summary can't be printed, by when the plan's folder is complete.
- In stock-after.csv, a store that has nothing gets one row of zeros.
- picks.csv and stock-after.csv are for other programs, and keep names exactly. The other three sheets put a `'` before a name that a spreadsheet would run or alter.
- `--out` gives a folder by its name and not as `.`, and its parent has to exist. It's tried once the input files have been accepted, so a place that won't do is refused before the search. One that's filled during the search is refused at the end.
- A run that's killed while it tries `--out`, or while it writes, may leave a folder `.partial-tree-of-PLAN`, which the next run to that plan removes.
