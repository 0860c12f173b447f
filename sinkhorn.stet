// Finds a cheap way to reshape one distribution of whole-number masses into another.

pub module

import ./core/plan
import ./core/problem

pub type Move = plan.Move
pub type Plan = plan.Plan
pub type Problem = problem.Problem
pub type Prices<Amount> = problem.Prices<Amount>
pub type Refusal = problem.Refusal

// Makes the table of costs between two lists of items, such as points or the middles of bins.
pub fn costs_between<Source: Any, Target: Any, Amount: Owned>(
  sources: [Source],
  targets: [Target],
  cost: fn(Source, Target) -> Amount,
) -> List<List<Amount>> {
  sources.map(source => targets.map(target => cost(source, target)))
}
