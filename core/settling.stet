// Says why a blend is unsettled. Every reason is here, and a blend that has none is settled.

import ./barycenter { Barycenter }
import ./blend_grid { BlendGrid }
import ./blend_input { BlendInput }
import ./blurring { are_floats_blurred, are_whole_costs_blurred }
import ./groups { keeps_groups }

pub type Doubt =
  // The sweeps ran out before the iteration had finished.
  | out_of_sweeps
  // The blend has moved mass between groups of bins that are far apart.
  | moved_between_groups
  // It makes a move whose float cost may have been capped, to keep the grid fine for the smoothing.
  | made_capped_move
  // A huge rebate hides the costs that decide it.
  | blurred_by_rebate

// An iteration that has ended, and the masses that were made of it.
pub data Attempt { barycenter: read Barycenter, is_finished: Bool, masses: [Int] }

// Where a blend's whole costs came from, if the user gave floats.
pub data Rounding { floats: read BlendInput<F64>, grid: BlendGrid }

// Returns the first reason that applies. There is no attempt if nothing had to be worked out.
pub fn find_doubt(input: BlendInput<Int>, rounding: Rounding?, attempt: Attempt?) -> Doubt? {
  if attempt is some(made) {
    if not made.is_finished { return :out_of_sweeps }
    if not keeps_groups(made.masses, input) { return :moved_between_groups }

    // Every cost that was capped has become the table's dearest.
    may_be_capped = rounding is some(rounded) and rounded.grid.may_cap_needed_move
    if may_be_capped and made.barycenter.uses_dearest_cost() { return :made_capped_move }
  }

  is_blurred = if rounding is some(rounded) {
    are_floats_blurred(rounded.floats)
  } else {
    are_whole_costs_blurred(input)
  }

  if is_blurred { :blurred_by_rebate } else { none }
}
