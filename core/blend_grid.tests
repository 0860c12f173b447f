import ./blend_input { BlendOptions }

// On a row of bins, where a move of more than 8 bins is forbidden.
fn needed_between(first: Size, second: Size, offset: F64) -> F64 {
  costs = List.filled_by(20, from => {
    List.filled_by(20, to => if (from - to).abs() > 8 {
      1e300
    } else {
      offset + F64(from - to).powi(2)
    })
  })

  peaks = [first, second].map(peak => List.filled_by(20, bin => Int(bin == peak)))
  weights = [1.0, 2.0]
  needed_cost(BlendInput(peaks, weights, costs, BlendOptions {}, _ => true), offset, 0.5)
}

test "two peaks need the move to the bin that's halfway" {
  offset = each(0.0, 1e12)
  expect needed_between(3, 3, offset) == 0.5
  expect needed_between(0, 2, offset) == 2.0
  expect needed_between(0, 10, offset) == 32.0
}

test "peaks that can't meet need every move but the forbidden ones" {
  expect needed_between(0, 19, 0.0) == 128.0
}

// For two peaks in the end bins, which have to meet in the middle one.
fn grid_for(costs: [List<F64>], smoothing: F64?) -> BlendGrid {
  var options = BlendOptions {}
  if smoothing is some(amount) { options.smoothing = amount }
  (peaks, weights) = (List<List<Int>>.filled_by(2, at => [1 - at, 0, at]), [1.0, 1.0])
  BlendGrid(BlendInput(peaks, weights, costs, options, _ => true))
}

test "a grid reaches ordinary costs and every rebate, and caps a forbidding cost" {
  (corner, reach) = each((4.0, 4.0), (-1e30, 1e30), (1e300, resolving(1.0)))
  grid = grid_for([[0.0, 1.0, corner], [1.0, 0.0, 1.0], [4.0, 1.0, 0.0]], none)
  expect grid == BlendGrid { reach, may_cap_needed_move: false }
}

test "a smoothing shortens the reach only if the other costs would be rounded" {
  (step, is_shortened) = each((0.1, true), (64.0, false))
  far = 1.0.ldexp(60)
  costs: List<List<F64>> = [[0.0, step, 2.0 * far], [step, 0.0, far], [2.0 * far, far, 0.0]]
  reach = if is_shortened { smooth_stretch * resolving(1.0) } else { 2.0 * far }
  expect grid_for(costs, 1.0) == BlendGrid { reach, may_cap_needed_move: is_shortened }
}
