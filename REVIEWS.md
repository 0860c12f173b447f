# Reviews

## 2027-01-08, at 5943d52

Three bugs: two take minutes where seconds would do, and one breaks a promise in README.md. No bound that was compared with the exact cheapest cost was false, and the package never panicked.

### What was tried

Everything went through a separate program that imports the package, made by `stet build`. Times are on one core of a shared machine.

- 60,000 random tables and lists of routes, whole and float, against an independent minimum-cost flow in exact arithmetic. They had repeated pairs, ties, prices, few or no sweeps, masses up to 10¹⁶ and whole costs up to ±10¹⁸. Each list was also shuffled.
- 6,000 small lists of routes, possible or not, checking each shortfall by adding every missing route in turn.
- 42,000 random blends, checking sharp ones against the cheapest for two histograms and on a line, and that far-apart groups keep their amounts.
- Empty input, the largest masses and limits, and the largest and smallest floats.
- About 100 large inputs for time: many carriers for a pair, chains and rings, long thin tables either way round, and blends of up to 1,000 histograms.

### Bugs

**1. A chain of depots with many carriers for each pair takes four minutes.**

- Input: 200 sources and 200 targets of 1,000,000 units each, with 5,000 more at source 0 and at target 199. Each `a` has a route `a→a` at 0. It also has 500 routes to `a + 1` and 500 to `a - 1`, where those exist, which cost 1, 2, … 500. Each of those has a limit of 10, except the dearest, which has none. That's 199,200 routes, with whole costs, no prices and the default options.
- Right answer: 5,000 units pass along each of the 199 links, for 249,247,500, in seconds. README.md says that a few hundred sweeps are usually enough, and gives 12 s as the slowest at 200,000 routes. The same chain with 1,000 depots, 100 carriers and 1,000 extra units takes 4 s.
- What it did: gave that answer after **235 s** and 91,817 sweeps. With 50, 100, 150 or 300 depots and about as many routes, it took 165 to 250 s. With 200 depots, 600 carriers and 6,000 extra units, the default sweeps ran out after 295 s, with bounds of **0 to 358,797,000** and the tolerance not met.

**2. A long thin table takes minutes once unmatched mass has a price.**

- Input: 80,000 sources, where source `i` has `1 + i % 100` units at the point `(7919 * i % 1009, (31 * i * i + i) % 1013)`. There are 10 targets, where target `j` wants 405,000 units at `(383 * j % 1009, (211 * j * j + 97) % 1013)`. Costs are whole squared distances, with `Prices { unsent: 10_000_000, unreceived: 0 }` and the default options. That's how NOTES.md says to leave only the surplus.
- Right answer: bounds around 147,026,968,028, in seconds. README.md says "10 items against 80,000 take under a second, either way round". With sources and targets swapped, it takes 4 s, and with all its pairs listed as routes, 6 s. With no prices and targets of 404,000, it takes 1.5 s.
- What it did: gave the right answer after **98 s**. With either price at 10⁹ and the other at 0, it took 150 to 185 s. With both at 10⁹ it took 129 s, and with the sides then swapped it was stopped unfinished at 250 s.

**3. With floats, listing a very dear route that's never used loses the cheapest plan.**

- Input: supply [1,1] and demand [1,1], with 0→0 at 1000.0, 0→1 at 1000.5, 1→0 at 1000.5, 1→1 at 1000.0 and a second 0→0 at 1e18. The options are the default.
- Right answer: routes 0 and 3, for 2000, as it gives without the last route. README.md says that with routes, `solve` "goes on to the cheapest plan whatever the tolerance, as far as floats can be told apart", and that they're told apart to one part in 10¹⁷ of the dearest that the plan needs. Here that's 1000.
- What it did: took routes 1 and 2, for **2001**. With costs of 1.0, 9.0, 9.0, 1.0 and 1e30, and `:absolute(20.0)`, it pays **18 in place of 2**. The bounds are true and the plan is within the tolerance, so this is the least of the three. NOTES.md makes the promise only for whole costs.

### Known gaps that could hurt, for the owner to decide

- **A settled blend of three can need a forbidden move, even with three units.** Take a 4 by 4 picture whose bin is `4 * x + y`, where staying costs 0, a step of one pixel 1, and any other move 10⁹. Blend units in bins {6, 8, 8}, {0, 8, 9} and {0, 4, 13} with equal weights. It gives {0, 8, 9}, settled, which costs the first histogram 1,000,000,001. The blend {4, 5, 12} costs each of them 3. Only `bounds` shows it. Should such a blend count as settled?
- **A huge float price that has to be paid hides every route's cost, and the tolerance is still met.** Take supply [1,1,1] and demand [1,1], with 0→0 and 1→1 at 1.0, and 0→1 and 1→0 at 9.0. With both prices at 1e9, the moves cost 2. At 1e30 they cost 18. Someone who picks a huge price just to leave the surplus gets no warning.
- **A huge float rebate does the same even if nothing can earn it.** In that problem, make the supply [1,1,0], drop the prices and add 2→0 at -1e30. The moves cost 18, though here the tolerance is reported as not met.

## 2027-01-08, at 7fbb3d8

Three more bugs, all in blends: one gives a wrong blend and calls it settled, and two take minutes where seconds would do. The code hasn't changed since the review above, so its bugs still stand. This one looked mostly at smoothed blends, and at costs other than squared distances. The package never panicked.

### What was tried

Everything went through a separate program that imports the package, made by `stet build`. Times are on one core of a shared machine.

- Small smoothed blends against the textbook iteration, with uneven, one-way and negative costs, and very unequal weights. 3,000 more were each run with eight sizes of forbidding cost, which shouldn't matter.
- 40,000 small blends with odd costs, such as dot products, cosines, logarithms and offsets, and with extreme weights, smoothings and totals. Sharp, settled blends of two were compared with the exact cheapest. Eight missed it, all with costs of wildly different sizes, and weights at least 10¹⁰ times apart.
- 1,200 sharp blends of three to eight histograms on a line, against the exact cheapest. With squared distances all were the cheapest. With plain distances 63 weren't, by up to 6%, as README.md allows.
- 20,000 tables and lists of routes with forbidding costs, prices and tolerances down to one part in 10⁹. Each met its tolerance, unless its total overflowed.
- About 140 large inputs for time, and README.md's three examples, which print what it says.

### Bugs

**1. With a smoothing, forbidding a move by the whole cost 10¹⁸ gives a wrong blend, which is called settled.**

- Input: blend [3000, 0, 0, 0] and [0, 0, 2000, 1000], with equal weights and a smoothing of 1.0. Costs are whole squared distances, except that 0→3 and 3→0 cost 10¹⁸.
- Right answer: [508, 1577, 915, 0]. The textbook iteration gives that, and so does the package if those moves cost 10⁴, 10⁹, 10¹⁷ or the float 1e18. No unit needs them. README.md allows 10¹⁸, says to forbid a move by a huge cost, and expects each bin within one part in 10,000 of the total.
- What it did: gave **[798, 886, 1316, 0], settled**, so 23% of the mass is in the wrong bin. Of the 3,000 random blends, all of which could avoid every forbidden move, about 15% were settled with a bin over 1% of the total out, and the worst was 41% out.
- A picture goes wrong at 10¹⁷ too, and takes minutes at 10¹⁸. Take 32 by 32 bins, numbered `32 * x + y`, where staying costs 0, a step of one pixel 1, and any other move is forbidden. For each `i` in `0..256`, let `c = 32 * (1 + (31 * i * i + i) % 1013 % 30) + 1 + 7919 * i % 1009 % 30`. With `steps = [-32, -1, 1, 32]`, add 1,000 units to the first picture at `c + steps[i % 4]`, and to the second at `c + steps[i / 4 % 4]`. Use equal weights and a smoothing of 1.0. Forbidding by 10⁹ settles in 1 s. By 10¹⁷ it's settled too, with **5%** of the mass somewhere else. By 10¹⁸ it takes **121 s**, and isn't settled.

**2. A sharp blend of 5,000 histograms on only 20 bins takes two and a half minutes.**

- Input: histogram `a`, for `a` in `0..5000`, has `(31 * a * a + a * (j + 1)³ + 7 * j) % 1013` units in each bin `j` below 19. Bin 19 brings its total up to 20,000. The weights are equal, the costs are whole squared distances, and the options are the default.
- Right answer: a blend in seconds, since each histogram's table has only 400 pairs. With a smoothing of 1.0, it takes 12 s, bounds and all. Averaging a whole data set is an ordinary use, and README.md gives no warning about the number of histograms.
- What it did: gave a settled blend after **147 s**, in 400 MB. The first 1,000 take 15 s and the first 2,000 take 35 s, in about the same number of sweeps, so the time grows faster than the input.

**3. Blending two histograms of 3,000 bins by plain distance takes over two minutes.**

- Input: bin `i` has `(31 * i * i + i) % 1013` units, and the second histogram is the first reversed. The cost is the whole number `|a - b|`, which is the usual earth mover's distance. The weights are equal, and the options are the default.
- Right answer: a blend in well under a minute. README.md gives about 16 s for two on 3,000 points, and about 5 s for each one's bounds. With squared distances, this input takes 43 s.
- What it did: gave a settled blend after **139 s**. With a third histogram, which is the first rotated left by 1,000 bins, it took 175 s. This is the least of the three.

### Known gaps that could hurt, for the owner to decide

- **A smoothed blend of just two can need a forbidden move.** Blend [0, 0, 200000] and [0, 200000, 0] with equal weights and a smoothing of 1.0, where staying costs 0, a step 1, and two steps 10⁹. It gives [1, 100000, 99999], settled, and the first histogram's bounds are 1,000,100,000. The exact smoothed blend is [0, 100000, 100000], which costs it 100,000. One stray unit is within README.md's one part in 10,000, but README.md and NOTES.md warn of forbidden moves only for three or more. The picture in bug 1 needs them too, even at 10⁹. Should such a blend count as settled?
- **A smoothed blend can ignore a very light histogram, and still be settled.** Put bins at 0, 1, … 10 and 400,000, with whole squared distances. Blend 1,000 units at 0 with 1,000 at 400,000, with weights of 99,999 and 1 and a smoothing of 1.0. The exact blend is centered on 4, as [0, 0, 10, 208, 564, 208, 10, …], and the sharp one is all at 4. It gives [721, 266, 13, 0, …], so 99% of the mass is misplaced. That fits what NOTES.md calls settled, but the worst that README.md reports for very unequal weights is 0.2%.
