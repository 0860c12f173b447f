# sinkhorn

This Stet package finds a cheap way to move mass from some sources to some targets, which is known as optimal transport. You can use it to plan deliveries, or to measure how far apart two histograms or point clouds are. It also blends several histograms into one that lies between them.

You give it whole-number masses, and what it costs to move one unit from each source to each target. It returns a plan in whole units, with a lower and an upper bound on the cheapest cost. The plan is proved to send and receive exactly those masses, and the bounds are proved to be true. How close the bounds get is only tested.

This page starts with ordinary use. It then says [what's proved](#whats-proved) and [what's only tested](#whats-only-tested), and ends with the [limits](#limits), the [speed](#speed) and [how it works](#how-it-works).

## Finding a plan

In your project's folder, run `stet add PATH_TO_THIS_FOLDER vendor/sinkhorn`. Then save this program as plan.stet, and run `stet run plan.stet`. It reshapes one histogram into another, where a move costs the square of its distance.

```stet
import vendor/sinkhorn { Problem, costs_between }

fn main() {
  bins = [0, 1, 2, 3, 4]
  costs = costs_between(bins, bins, (a, b) => (a - b) * (a - b))

  solution = sinkhorn.solve(Problem([4, 2, 0, 0, 0], [0, 0, 1, 0, 5], costs))
  if not solution.is_tolerance_met { Console.print("this plan may not be close to the cheapest") }
  for move in solution.plan.moves { Console.print("{move.amount} from {move.from} to {move.to}") }
  Console.print("the cheapest cost is from {solution.lower} to {solution.upper}")
}
```
```text
1 from 0 to 2
3 from 0 to 4
2 from 1 to 4
the cheapest cost is from 70 to 70
```

- `costs_between(sources, targets, cost)` makes the table of costs, with a row for each source. Costs may be negative. To forbid a move, give it a huge cost, which a plan still pays if it has to, or list [routes](#routes) without it.
- `Problem(supply, demand, costs)` checks the input, and fails with a `Refusal` if the totals differ or anything else is wrong. Masses may be 0.
- `solve(problem, Options { tolerance, max_sweeps })` returns `plan`, `lower`, `upper`, `is_tolerance_met` and `sweeps`. The options may be left out.
- The tolerance says how close the bounds should be. It's `:one_part_in(1000)` by default, which is 0.1% of the whole cost, including what unmatched mass costs. `:absolute(gap)` sets it as a cost, and `:absolute(0)` asks for the cheapest plan.
- A sweep is one pass of the search, and `max_sweeps` is 100,000 by default. If the sweeps run out first, the plan is still real and the bounds are still true.

For costs that are floats, write `import vendor/sinkhorn/real`, which has its own `Problem`, `Options`, `solve`, `Blend` and `blend`. There is a longer program to start from in demo/main.stet.

## Unequal totals

`Problem(supply, demand, costs, Prices { unsent: 2, unreceived: 50 })` lets any unit go unmatched at that price, so the totals may differ. The plan lists those units in `unsent` and `unreceived`.

A unit stays unmatched whenever that is cheaper than moving it, even if the totals are equal. To leave only the surplus, set the two prices so that together they're a little over the dearest cost. Don't make float prices huge, since that [hides the costs](#float-costs). With routes they may have to be higher, since delivering one more unit can mean sending others a dearer way.

## Blending histograms

A blend is the histogram that is cheapest to reach from all of yours, by weight. It isn't their bin-by-bin mean, so two bumps blend into one bump between them.

```stet
import vendor/sinkhorn { costs_between }

fn main() {
  bins = [0, 1, 2, 3, 4]
  costs = costs_between(bins, bins, (a, b) => (a - b) * (a - b))

  blend = sinkhorn.blend([[4, 2, 0, 0, 0], [0, 0, 4, 2, 0]], [1.0, 1.0], costs)
  if blend.is_settled { Console.print("halfway is {blend.masses}") }
  for bounds in blend.bounds { Console.print("reaching it costs {bounds.lower} to {bounds.upper}") }
}
```
```text
halfway is [0, 4, 2, 0, 0]
reaching it costs 6 to 6
reaching it costs 6 to 6
```

- `blend(histograms, weights, costs, BlendOptions { smoothing, max_sweeps })` returns `masses`, `bounds`, `is_settled` and `sweeps`. The options may be left out.
- The histograms need the same bins and the same total. The weights needn't add up to 1, but they can't be negative, or all 0.
- A blend is sharp by default, however its bins are spaced, and so can be jagged where mass belongs between two bins. For a picture, set `smoothing` to about the cost between two neighboring bins.
- If `is_settled` is false, the sweeps ran out or the blend met one of the [limits](#limits). Its total and its bounds are still right, but the mass may be in the wrong bins.
- The `bounds` have a `lower` and an `upper` for each histogram, in order, even if its weight is 0. They bound the cheapest cost of reshaping that histogram into `masses`, by the costs that you gave, with no weight or smoothing. They're what `solve` gives with its default options, settled or not, and take as long to find.

## Routes

If only some pairs are joined, use `Problem.with_routes(supply, demand, routes)` in place of a table. It takes a list of `Route { from, to, cost, limit }` in any order, and may end with `Prices` too. A pair that isn't listed is never used, a route carries at most its `limit` if it has one, and a limit of 0 closes it. `real.Problem.with_routes` takes the same `Route` with float costs. Blends don't take routes.

```stet
import vendor/sinkhorn { Problem, Route }

fn main() {
  routes = [
    Route { from: 0, to: 0, cost: 1, limit: 3 },
    Route { from: 0, to: 1, cost: 4 },
    Route { from: 1, to: 1, cost: 2 },
  ]

  for demand in [[3, 7], [5, 5]] {
    problem = Problem.with_routes([5, 5], demand, routes) catch :impossible(shortfall) {
      Console.print("{shortfall}")
      Console.print("add a route from one of {shortfall.sources} to one of {shortfall.targets}")
      continue
    }

    solution = sinkhorn.solve(problem)
    for move in solution.plan.moves { Console.print("{move.amount} from {move.from} to {move.to}") }
    Console.print("the cheapest cost is from {solution.lower} to {solution.upper}")
  }
}
```
```text
3 from 0 to 0
2 from 0 to 1
5 from 1 to 1
the cheapest cost is from 21 to 21
the routes can't carry 2 units from 2 sources to 1 target
add a route from one of [0, 1] to one of [0]
```

List a pair as often as you like, such as once for each carrier. Each listing is a route with its own cost and limit, and `plan.loads` says what each one carries.

```stet
import vendor/sinkhorn { Problem, Route }

fn main() {
  routes = [
    Route { from: 0, to: 0, cost: 4 },
    Route { from: 0, to: 0, cost: 2, limit: 3 },
    Route { from: 0, to: 0, cost: 7 },
  ]

  solution = sinkhorn.solve(Problem.with_routes([5], [5], routes))
  for at, units in solution.plan.loads {
    if units > 0 { Console.print("route {at} carries {units} at {routes[at].cost} each") }
  }

  Console.print("that costs {solution.upper}")
}
```
```text
route 0 carries 2 at 4 each
route 1 carries 3 at 2 each
that costs 14
```

- `plan.loads` has an amount for every route, in the order of your list, whether or not a pair is repeated. It's 0 for a route that isn't used, and a table's plan has no loads. `plan.moves` has one move for a pair, with the total of its routes.
- Of a pair's routes, the cheapest that has room is always taken, even if the sweeps run out. Of two that cost the same, the one listed earlier is.
- `:bad_route(at)` names the first route, counting from 0, whose source or target doesn't exist, or whose limit is negative. A table's refusals come before it.
- `:impossible(shortfall)` means that there are no prices and the routes can't carry everything. A delivery is fullest if it moves as many units as the masses, routes and limits allow, and `units` is how many it leaves behind. `sources` has every source that some fullest delivery leaves with mass in hand, and `targets` every target that some fullest delivery leaves short, both in rising order. A new route or a higher limit between any two of those helps. With prices, what can't be carried is listed and paid for instead.
- `solve` takes the same options. With whole costs, it goes on to the cheapest plan whatever the tolerance. With floats it [may miss that plan](#float-costs). A sweep looks at as many routes as you listed, and a few hundred are usually enough, however many carriers a pair has. If `max_sweeps` runs out first, the plan still keeps to the routes, but the bounds may be far apart.
- A problem with routes has them in `problem.routes`, and its `costs` is empty.

## What's proved

These hold for every call that returns, with whole costs and with floats. A float counts at its exact value, so no rounding is left out.

- A plan sends and receives exactly each item's mass, apart from what it lists as unmatched. It has no negative amount, no move of 0 and at most one move for a pair. With a table, mass is only left unmatched if it has a price.
- With routes, a plan uses only those, and each carries from 0 to its own limit. A pair's loads add up to exactly what the plan moves between the two. The rules below count only such plans, and each unit pays for the route that it goes by.
- In the plan that's returned, a route carries something only if every cheaper route for its pair is full, and so is every earlier one that costs the same.
- A problem with a table is refused exactly when a mass is negative, the table of costs has the wrong shape, a number is outside [the limits](#sizes-of-numbers), or the totals differ and unmatched mass has no price.
- A problem with routes is always refused for such masses, numbers or totals, or for a bad route. The only other refusal is `:impossible`. A route that's named is the first bad one.
- No plan at all costs less than `lower`, and the plan that's returned costs no more than `upper`. With whole costs it costs exactly `upper`.
- The tolerance is reported as met exactly when the bounds are finite and that close, and then no other plan saves more than the tolerance.
- A blend is refused exactly when its input is bad. It needs a square table of costs within the limits, and histograms on those bins with no negative mass and one total that fits in an Int. Each needs a finite weight of 0 or more, and one of those has to be above 0.
- A blend has no negative bin, and the same bins and total as each of its histograms.
- A blend has bounds for each histogram, settled or not. No plan from that histogram to the blend costs less than `lower`, and there is one that costs no more than `upper`.
- With no smoothing, and where no move out of a bin is cheaper than staying in it, a histogram that is blended only with itself, or has all the weight, comes back unchanged.

Two more rules for routes are checked on every call. The checks are proved, but the searches behind them aren't. If a search broke one of these rules, the call would panic.

- A plan leaves mass unmatched only if that has a price.
- A problem is refused as impossible only if it has no prices and no plan exists. Every delivery then leaves at least `units` behind.

The compiler also checks that the package reads no clock, random number or anything else outside its arguments, so the same input gives the same answer.

## What's only tested

- That a call ends and doesn't panic, and how long it takes. Indexes and arithmetic that aren't proved safe are checked at run time.
- That the bounds get close, and that `max_sweeps` is kept to. The proofs allow bounds that are far apart, and for floats infinite ones, as when a total overflows. Solutions are compared with trying every plan, and with a minimum-cost flow. So are a blend's bounds.
- That every impossible problem is refused, that some delivery leaves only `units` behind, and which sources and targets are listed. Those are compared with trying every delivery.
- That routes with whole costs get the cheapest plan, and that reordering routes changes only their positions, and which of a pair's equally cheap routes is taken.
- Where any other blend puts its mass, and when it's settled. Sharp blends are compared with the cheapest on a line, and for two histograms anywhere. Smoothed ones are compared with the textbook iteration, and at very unequal weights with the exact blend of single peaks.
- That a smoothed blend doesn't depend on which huge cost forbids a move.
- That groups of bins keep their amounts in a settled blend, if they're far apart compared with their width and any smoothing, and every histogram has the same amount in each. That's also checked on every call, for groups as far apart as [the limits](#far-apart-groups) say.
- That a blend is right beside a negative cost within [the limit](#negative-costs-in-a-blend), and isn't settled beside one that's past it.
- Which `Refusal` a bad input gets, the order of a plan's moves, that a table's plan has no loads, and the table that `costs_between` makes.

## Limits

Most of these only matter if your costs or weights differ enormously in size.

### Sizes of numbers

A problem's masses, on both sides together, have to fit in an Int, and so does a blend's total. A whole cost or price has to be within ±10¹⁸, and a float has to be finite.

### Float costs

The bounds are always true, but the search rounds the costs, and so can miss small differences between them.

- The bounds are floats that are rounded outward, so `:absolute(0.0)` is seldom reported as met.
- At best, costs are told apart to about one part in 10¹⁷ of the dearest that the plan needs, or of the most negative cost or price even if it's unused. They're told apart less finely for many items. So a plan that's mostly of far cheaper moves can miss the tolerance.
- **A very dear route can lose the cheapest plan, even if it's never used.** That happens with one at 1e18 beside others near 1,000. The plan is still within the tolerance.
- **A huge price that has to be paid hides the costs, while the tolerance is still met.** With a price of 1e20 and costs from 1 to 9, the plan may make the dearest moves, since they're a tiny part of its whole cost. To leave only the surplus, keep the prices only a little over the dearest cost.

### How close a blend is

A blend of three or more histograms isn't always the very cheapest, and its `bounds` say only what it costs itself. This is how far above the best a settled one was on random inputs, with squared distances and no smoothing. They're measurements, and other inputs may do worse.

| Histograms | Typically | The worst seen |
|-|-|-|
| Two to four on a line, evenly spaced or not | The cheapest | The cheapest |
| Two, on any bins | The cheapest | The cheapest |
| Three to five in a plane, of 2 or 3 units | The cheapest | 5% |

- For three or more larger histograms in a plane, the best wasn't worked out.
- A blend that isn't the cheapest can cost more than one of its own histograms would.
- With three or more in a plane, a detail with less than one part in 10,000 of the mass can be rougher than the rest. In any sharp blend, so can one whose moves cost 10¹¹ times less than those needed elsewhere, as when a forbidden move can't be avoided.
- With a `smoothing`, the blend is softer and costs more. Each bin gets the amount that the iteration settled on, rounded up or down so that mass stays near where it belongs. That's nearly always within one part in 10,000 of the total from the exact amount, whatever the weights, and the worst seen was 1.5 parts. A smoothing far below the cost between neighboring bins may not settle.

### Forbidden moves in a blend

- **A blend of three or more may need a forbidden move, though another blend needs none.** It's still settled, since a huge cost is only a cost, so look for that cost in its `bounds`. Expect it of sparse pictures whose units have to go as far as is allowed. With three 24 by 24 pictures of 300 units, and every move beyond one pixel forbidden, it happened in ten tries out of ten.
- **A smoothed blend of just two can need a forbidden move too, for a few stray units.** It's still settled, and only its `bounds` show it.
- If every forbidden move can be avoided, a smoothed blend is the same to the precision above, and takes about as long, whichever huge cost forbids them. To be huge, a cost has to dwarf the others even when it's multiplied by the lightest histogram's share of the weight.
- With floats, a smoothed blend may be unsettled if it needs a move that costs over 2⁴⁸, or about 3 × 10¹⁴, times the smoothing.
- A float cost may count as forbidding its move, and not be told apart from a dearer one. For that it has to be over a million times the dearest move by which each histogram can meet the heaviest, and over 3 × 10¹³ times the smoothing, or with none, the cost between the closest bins. The table's very dearest cost may count so even if it's needed, so give every forbidden move the same one.

### Very unequal weights

**With a smoothing, weights can be too unequal to settle. The limit is about 100 to 1,** between any one histogram and all the others together. Past that, a blend may be unsettled if the light histogram pulls the rest, by having very far to come or by its forbidden moves. Of random blends like that, up to 4% were unsettled at a few thousand to 1, and up to half at 100,000 to 1 or more. Others settle at any weights. A weight of 0 has no say, and unsettles nothing.

### Negative costs in a blend

A negative cost is a rebate. A blend beside an ordinary rebate is settled like any other. A huge one isn't refused, but if it blurs the costs that decide the blend, `is_settled` is false. The total is then still right, but the mass may be anywhere.

- **The limit is 2⁴⁵, or about 3.5 × 10¹³, times the cost between the closest bins,** or times the smoothing if that's more. So with squared distances between bins that are 1 apart, -10¹³ is fine and -10¹⁴ isn't.
- Where bins almost coincide, the limit is higher. It's never under a million times the size of the dearest move by which each histogram can meet the heaviest, leaving out the table's very dearest cost and an offset that all the costs share. If every bin has a huge rebate, all the other moves count as needed.
- With floats, it applies with or without a smoothing, and whether or not the move is used. It doesn't apply to empty histograms, or to a sole one that comes back unchanged.
- With whole costs, it applies only with a smoothing, and to a move out of a bin that has some of the blended mass.

### Far-apart groups

If every histogram has the same amount in each of some groups of bins that are far apart, so does a settled blend. A rebate can move mass between such groups, even if it is within the limit above. Several rebates may pay for the trip, and with a smoothing one may mix a small group with a huge one. Such a blend isn't settled, even if it's the cheapest.

Groups count as far apart if every move between them costs over 16 times the dearest within any, plus from 8 to 52 times the smoothing, which is more for a larger total. Adding the same amount to every cost doesn't change that, even if it leaves no rebate negative, since costs are counted from what staying in a bin costs.

This check has one gap. If every bin has a rebate for staying, the added amount has to be told from the other costs, and a table with hardly any ordinary move inside a group may not show it. The blend can then be settled though mass has moved between groups.

## Speed

All these times are on one core. The scripts in test/ measure many of them.

### Tables

With a table, time and memory grow with the number of pairs. At the default tolerance, 1,000 items on each side typically take 0.3 s, and 3,000 take 3 s. The slowest inputs that were tried took 20 s and 500 MB at that size. 10 items against 80,000 take about a second, either way round. With prices they take 1 to 4 s, however high those are. A table that has prices, and over 32 times as many items on one side, goes to the simplex method after 50 sweeps.

### Lists of routes

Memory grows with the items and routes, and was under 100 MB for all of these. The times include `Problem.with_routes`. Apart from the first row and the last two, each has 20,000 items on each side and 200,000 routes.

| Problem | Time |
|-|-|
| 1,000 depots and 10,000 shops, with five routes to each shop | 0.2 s |
| Scattered points that are joined to their ten nearest, with uneven masses | 1.1 s |
| The same with floats | 1.0 s |
| The same with prices | 0.5 to 0.6 s |
| The same with a tight limit on every route | 2.4 s |
| The same with impossible masses, refused | 0.4 s |
| A ring with even masses and limits | 0.2 s |
| A ring with uneven masses | 0.8 to 1.5 s |
| Scattered points with two carriers to each of their five nearest, and tight limits | 1.4 to 2 s |
| Just one pair, with 200,000 carriers and tight limits | 0.2 s |
| A chain of 200 depots, with 500 carriers each way between neighbors | 1 s |

Some 600 other inputs of up to that size were tried, and most took under 3 s. The slowest had many equal costs and a tight limit on every route. They took 8 s, or 12 s with floats and a price of 10³⁰, since such a problem is solved twice.

### Blends

- Before their bounds, three pictures of 32 by 32 take 1 to 2 s.
- Three histograms on 1,000 scattered points take about 4 s, or up to 20 s if some points are far more crowded than the rest. On 3,000 points, three take about 45 s and 450 MB, and two take about 16 s and 700 MB.
- The bounds then add one `solve` for each histogram, which takes 0.3 to 0.8 s on 1,000 bins and about 5 s on 3,000.
- **Two histograms of 3,000 bins can take about two minutes by plain distance,** where a move from `a` to `b` costs `(a - b).abs()`.
- Time grows about in step with the number of histograms. On 20 bins, a sharp blend of 1,000 takes 3 s with its bounds, and one of 5,000 takes 18 s and 150 MB.

## How it works

Sinkhorn's iteration rescales rows and columns in logarithms, and halves its smoothing at each stage. The smoothed plan is rounded by shifting mass around its cycles until none is left, and its potentials give the lower bound. If the iteration stalls short of the tolerance, as it does between histograms that are almost the same, the network simplex method finishes from the rounded plan.

With routes, the iteration isn't used. A maximum flow says whether the problem is possible, and the network simplex method then finds the cheapest plan, whose potentials give the lower bound. Of a pair's routes, it looks only at the dearest full one and the next. Last, what each pair moves is put on its routes in order of cost.

A blend runs the table's iteration with a plan for each histogram, and is rounded along a tree that joins neighboring bins. A smoothed one keeps two floats for each potential where costs are huge, and starts over from a lower smoothing once it has stopped using forbidden moves. With no smoothing asked for, the stages go on until the most crowded bins are sharp. The simplex method then finds exact plans, and for two histograms the cheapest places to meet. Units are moved to any bin that makes those cheaper. Last, the units of the 128 dearest meetings change partners wherever that saves more, in each of the 64 heaviest histograms.

To follow a blend through the code, start at core/blending.stet. Its input is checked in core/blend_input.stet, a float blend's grid is chosen in core/blend_grid.stet, and core/settling.stet has every reason why one is unsettled.
