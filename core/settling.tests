import ./blend_input { BlendOptions }
import ./blending { place }

const ends: List<List<Int>> = [[6, 0, 0], [0, 0, 6]]
const steps: List<List<Int>> = [[0, 1, 4], [1, 0, 1], [4, 1, 0]]
const equal = [1.0, 1.0]
const smoothed = BlendOptions { smoothing: 1.0 }

fn doubt_of(histograms: [List<Int>], costs: [List<Int>], options: BlendOptions) -> Doubt? {
  place(BlendInput(histograms, equal, costs, options, _ => true)).doubt
}

test "an ordinary blend is in doubt only if its sweeps run out" {
  options = each(BlendOptions {}, smoothed)
  expect doubt_of(ends, steps, options) is none
  expect doubt_of(ends, steps, BlendOptions { ..options, max_sweeps: 0 }) is some(:out_of_sweeps)
}

test "a blend is in doubt if rebates draw a far group's mass" {
  costs: List<List<Int>> = [[0, -5000, 900], [-5000, 0, 900], [900, 900, 0]]
  expect doubt_of([[1, 0, 1], [0, 1, 1]], costs, BlendOptions {}) is some(:moved_between_groups)
}

test "a smoothed blend is in doubt if it earns a huge rebate" {
  var costs = copy steps
  costs[0][1] = -(10.pow(15))
  expect doubt_of(ends, costs, smoothed) is some(:blurred_by_rebate)
}

test "the dearest move puts a blend in doubt only if the grid may have capped it" {
  floats = steps.map(row => row.map(cost => F64(cost)))
  grid = BlendGrid { reach: 4.0, may_cap_needed_move: each(false, true) }
  given = BlendInput(ends, equal, floats, smoothed, _ => true)
  doubt = place(given.restated(steps, 1.0), Rounding { floats: given, grid }).doubt
  expect doubt == if grid.may_cap_needed_move { :made_capped_move } else { none }
}
