# Notes

## Rules that must always hold
1. A plan sends and receives exactly each item's mass. Mass that is left unmatched is listed, and there is none unless I priced it.
2. No amount in a plan is negative. It has at most one move for a pair, and no move of 0.
3. Unequal totals are refused, unless I priced unmatched mass.
4. No plan costs less than the lower bound, and the plan I'm given costs no more than the upper bound. If I list routes, only plans that keep to them and their limits count, and each unit pays for the route that it goes by.
5. I'm told that my tolerance was met only when the two bounds are that close.
6. A blend has the same total mass as each histogram in it, and no negative bin.
7. Where the mass lies in groups that are far apart, compared with their width and any smoothing, and each of my histograms has the same amount in a group, a settled blend has that amount there too, however negative a cost inside one of them is, and whatever I add to every cost.
8. With no smoothing asked for, and where staying in a bin is cheaper than any move out of it, a histogram that is blended only with itself, or has all the weight, comes back unchanged.
9. No plan from one of my histograms to the blend costs less than that histogram's lower bound, and there is one that costs no more than its upper bound.
10. If I list routes, a plan uses only those, each within its own limit, even when the sweeps run out. It says what each one carries, and a pair's routes together carry exactly that pair's move.
11. A problem is refused as impossible only if all my routes together can't carry it, and never if I priced unmatched mass.
12. A route carries something only if every cheaper route for its pair is full, and so is every earlier one that costs the same, even when the sweeps run out.
13. Where every forbidden move can be avoided, a smoothed blend doesn't depend on which huge cost I forbid them by, beyond the precision that README.md gives.

## Other rules
- A price is an offer for every unit, so a unit stays unmatched whenever that is cheaper than moving it, even if the totals are equal. To leave only the surplus, set the two prices so that together they exceed every cost.
- A blend is the histograms' barycenter: the histogram on the same bins that is cheapest to reach from all of them, by weight. It isn't the bin-by-bin mean. A settled blend of two, with no smoothing, is the cheapest there is, to the precision that README.md gives.
- A huge cost is only a cost. A blend of three or more may need a forbidden move that another blend avoids, and still be settled.
- A blend's `max_sweeps` doesn't limit the search for its bounds, and its `sweeps` doesn't count that search.
- A plan's moves are in order of source, and then of target.
- The same input always gives the same answer, even where several plans or blends tie.
- `:one_part_in` is measured against whichever bound is nearer to 0. So if the cheapest cost is 0, only equal bounds meet it.
- A negative tolerance is never met.
- With a table, `max_sweeps` limits only the iteration. Once the simplex method has taken over, it runs until the plan is the cheapest.
- With routes and whole costs, the search goes on to the cheapest plan whatever my tolerance, and only `max_sweeps` stops it sooner.
- Reordering my routes changes only their positions, and which of a pair's equally cheap routes is taken.
- Two float routes for a pair cost the same only if their costs are equal, as 0.0 and -0.0 are. The least difference counts, even where the search can't tell them apart.
- A problem with routes is refused first for whatever a table would be, then for its first bad route, and last as impossible. A closed route, or one to an empty item, is checked like any other.
- A blend's weights needn't add up to 1. They can't be negative, or all 0.
- Unmatched mass can't be priced in a blend, so unequal totals are always refused there.
- A blend with a smoothing is settled when its histograms' plans disagree about at most one part in 10,000 of the mass on average by weight, and each by at most two parts, unless it's too light to change the blend. One with none is settled if it gets through all its stages within `max_sweeps`, which doesn't limit the sharpening that follows. Neither is settled beside a negative cost that's past the limits in README.md, or if it has moved mass between far-apart groups, even if rebates make that the cheapest blend.
- Making a blend's units whole keeps mass near where it belongs, as the costs measure nearness, whatever order the bins are in. With a smoothing, each bin gets the amount that the iteration settled on, rounded up or down.
