# Notes

## Rules that must always hold
1. A plan sends and receives exactly each item's mass. Mass that is left unmatched is listed, and there is none unless I priced it.
2. No amount in a plan is negative. It has at most one move for a pair, and no move of 0.
3. Unequal totals are refused, unless I priced unmatched mass, which a blend can't.
4. No plan costs less than the lower bound, and the plan I'm given costs no more than the upper bound. If I list routes, only plans that keep to them and their limits count, and each unit pays for the route that it goes by. Likewise, no plan from one of my histograms to its blend costs less than that histogram's lower bound, and there is one that costs no more than its upper bound.
5. I'm told that my tolerance was met only when the two bounds are that close.
6. A blend has the same total mass as each histogram in it, and no negative bin.
7. Where the mass lies in groups that are far apart, compared with their width and any smoothing, and each of my histograms has the same amount in a group, a settled blend has that amount there too, however negative a cost inside one of them is, and whatever I add to every cost. Where every bin has a rebate for staying, this has the limit that README.md gives under "Far-apart groups".
8. With no smoothing asked for, and where staying in a bin is cheaper than any move out of it, a histogram that is blended only with itself, or has all the weight, comes back unchanged.
9. If I list routes, a plan uses only those, each within its own limit. It says what each one carries, and a pair's routes together carry exactly that pair's move. A route carries something only if every cheaper route for its pair is full, and so is every earlier one that costs the same. All of that holds even when the sweeps run out.
10. A problem is refused as impossible only if all my routes together can't carry it, and never if I priced unmatched mass.
11. Where every forbidden move can be avoided, a smoothed blend doesn't depend on which huge cost I forbid them by, beyond the precision that README.md gives.

## Other rules
- A plan's moves are in order of source, and then of target.
- `:one_part_in` is measured against whichever bound is nearer to 0, so if the cheapest cost is 0, only equal bounds meet it. A negative tolerance is never met.
- With a table, `max_sweeps` limits only the iteration. Once the simplex method has taken over, it runs until the plan is the cheapest. In a blend, it limits neither the sharpening nor the search for the bounds, and `sweeps` doesn't count those.
- Two float routes for a pair cost the same only if their costs are equal, as 0.0 and -0.0 are. The least difference counts, even where the search can't tell them apart.
- A problem with routes is refused as impossible only after every other check. A closed route, or one to an empty item, is checked like any other.
- Unless one of the limits in README.md unsettles it, a blend with no smoothing is settled if it gets through all its stages within `max_sweeps`. One with a smoothing is settled when its histograms' plans disagree about at most one part in 10,000 of the mass on average by weight, and each by at most two parts, unless it's too light to change the blend.
- A settled blend of two, with no smoothing, is the cheapest there is, to the precision that README.md gives.
- Making a blend's units whole keeps mass near where it belongs, as the costs measure nearness, whatever order the bins are in.
