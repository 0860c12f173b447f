import ./blend_input { BlendOptions }

// On a row of bins, where a move of more than 8 bins is forbidden.
fn needed_between(first: Size, second: Size, offset: F64) -> F64 {
  costs = List.filled_by(20, from => {
    List.filled_by(20, to => if (from - to).abs() > 8 {
      1e300
    } else {
      offset + F64(from - to).powi(2)
    })
  })

  peaks = [first, second].map(peak => List.filled_by(20, bin => Int(bin == peak)))
  weights = [1.0, 2.0]
  needed_cost(BlendInput(peaks, weights, costs, BlendOptions {}, _ => true), offset, 0.5)
}

test "two peaks need the move to the bin that's halfway" {
  offset = each(0.0, 1e12)
  expect needed_between(3, 3, offset) == 0.5
  expect needed_between(0, 2, offset) == 2.0
  expect needed_between(0, 10, offset) == 32.0
}

test "peaks that can't meet need every move but the forbidden ones" {
  expect needed_between(0, 19, 0.0) == 128.0
}
