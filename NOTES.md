# Notes

## Open questions
None.

## Rules that must always hold
1. The chain's count of every style and size stays exactly the same.
2. A garment that a customer has reserved never moves, and nobody is asked to pick what they don't have.
3. No store both sends and receives the same style.
4. A parcel is proposed only when its expected gain exceeds its cost.
5. No gain is counted twice: the parcels never promise more than the whole plan is expected to bring.
6. Whatever the least profit, the limits and the strikes, every store that receives a style ends with a presentable range of it, and no store loses one.
7. A plan is written whole or not at all, and never over anything else.
8. The whole plan's gain is exactly what the plan adds to the chain's forecast, and is never below the Total's gain.
9. No proposed parcel makes less than the least profit, whatever the limits and the strikes.
10. No store sends more parcels or garments than its limits allow, or grows by more than its room, whatever is struck.
11. Limits that the plan already keeps don't change it.
12. A struck parcel never goes.
13. Striking never adds a parcel, or a garment to one.
14. The plan is never empty where two stores could swap one whole run each within every rule and limit. After a strike, that covers the runs which the agreed plan sends between them in parcels that weren't struck.

## Other rules that a user would notice
- A store that gives up a style sends all of it, apart from reservations and what a strike keeps at home. A store with a presentable range never sends that style, even if it has plenty.
- Parcels that complete a run together each have to cover their own cost, and reach the least profit, from their own share. So a pair that pays only as a pair isn't proposed.
- There's one parcel for a pair of stores, however much it holds. Only its two stores' limits bound its size.
- A parcel that would make room at its sender still has to pay for itself.
- The search is greedy, so a plan within limits can earn more than the "Without limits" line says.
- To disturb a plan "as little as possible" is to change the fewest parcels, then hold back the fewest garments, then lose the least profit. So a strike may hold back two coats where three T-shirts would have lost less.
- The rules above outrank leaving a plan undisturbed. So a strike also holds back what would arrive at a broken run, a parcel that no longer pays or makes the least profit, and what a store no longer has room for.
- A parcel's garments of one style are held back together or not at all. A parcel that no longer goes counts as two that change.
- A store that sends part of a style after a strike is still said to "give up" the style in decisions.csv, whose `after` column shows what stays. Its parcels' gains may be understated, as with any split.
- `--strike` takes only digits and commas. If it's given twice, both lists are struck.
- A reserved garment doesn't count toward a presentable range, and isn't expected to earn anything.
- A store is sent a style only if it has unreserved garments of it, or sold some recently.
- A store that has a presentable range may still be sent stray garments, if they'd sell better there.
- A store may split the style that it gives up between several keepers.
- When a pile is shared out, garments that would sell nowhere go by the parcels that can best bear their cost.
- When a store splits a style, each part is charged what it would have earned there alone. So those parcels' gains may be understated.
- When either of two parcels would complete a run, neither is credited with completing it.
- A style that sold nowhere, or has a core size that no broken run can supply, isn't repaired.
- A range that is presentable after the transfers is valued as if it stayed so, and parcels as if they arrived at once.
- A size that a store has sold out of, but sold during the period, counts as having been there throughout.
- If a store's returns of a size exceed its sales, it counts as having sold none.
- The least profit isn't a cost, and no printed figure includes it. With 0, every parcel that pays is proposed, even by a cent.
- The "Whole plan" line is printed whenever there's a parcel, even if it equals the Total, and never when there's none.
- If both `Leeds,*` and `*,York` match a parcel, the higher of each cost applies, and a ban in either forbids it.
- An unknown store, style or size is refused, and so is a repeated row anywhere but in sales.csv.
- A mistake in the limits file is reported under its name without its folder. A file that can't be read is reported before a mistake in any other.
- Two stores, two styles or two sizes of a style are refused if their names differ only in case, in spaces at either end, or in how an accent was typed.
- Prices and costs go up to 100,000,000, a store's count of one size up to 100,000, and the chain's garments up to 100,000,000.
- picks.csv and stock-after.csv are for other programs, and keep names exactly. The other three sheets put a `'` before a name that a spreadsheet would run or alter.
- `--out` is tried once the input files have been accepted, by beginning a save and calling it off. A folder that's filled during the search is refused at the end.
- A run that's killed during that trial, or while it writes, may leave a folder `.partial-tree-of-PLAN`, which the next run to that plan removes.
- The same input always gives the same plan.
