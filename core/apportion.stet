// Rounds a histogram of floats to whole units, with an exact total.

import ./problem { are_masses }

// Gives each bin its whole part, and the units that are left to the largest fractions. The shares
// should add up to about the total, but the result adds up to it whatever they are.
pub fn apportion(shares: [F64], total: Int) -> List<Int> {
  require total >= 0, shares.size > 0
  claim result.size == shares.size and are_masses(result) and result.sum() == total

  var masses = List<Int>(), left = total
  for at, share in shares {
    invariant masses.size == at
      and are_masses(masses)
      and left >= 0
      and masses.sum() + left == total

    mass = share.floor().to_int_clamped(0, left)
    masses.push(mass)
    left -= mass
  }

  bins = List.filled_by(shares.size, bin => bin)
  for bin in bins.sorted_by(bin => F64(masses[bin]) - shares[bin]) {
    invariant left >= 0 and masses.sum() + left == total

    if left == 0 or shares[bin] <= F64(masses[bin]) { break }
    masses[bin] += 1
    left -= 1
  }

  // A float can't count the units of a huge total, so some may remain. They matter least here.
  largest = masses.find_max_by(mass => mass) else panic("there is a bin")
  masses[largest] += left
  masses
}
