// Divides and rounds money so that none is made or lost.
import ./units { ExactYen, Yen, exact_units_per_yen, is_rounded_down, round_down }

// Whether `share` is `total * weight / whole`, rounded one way or the other.
pub spec fn is_proportional(share: Int, total: Int, weight: Int, whole: Int) -> Bool {
  (share - 1) * whole < total * weight < (share + 1) * whole
}

// Whether `rounded` is less than a yen from `exact`.
pub spec fn is_within_a_yen(rounded: Int, exact: Int) -> Bool {
  (rounded - 1) * exact_units_per_yen < exact < (rounded + 1) * exact_units_per_yen
}

// Divides `total` in proportion to the weights. They may all be 0 if there's nothing to divide.
pub fn divide(total: ExactYen, weights: [Int]) -> List<ExactYen> {
  proved require total >= 0 and every weight in weights { weight >= 0 }
  proved require total == 0 or weights.sum() > 0
  claim result.size == weights.size and result.sum() == total
  claim every i, share in result {
    share >= 0 and if weights[i] == 0 { share == 0 }
  }

  claim every i, share in result {
    total == 0 or is_proportional(share.units, total.units, weights[i], weights.sum())
  }

  if total == 0 { return List.filled(weights.size, ExactYen(0)) }
  total.split_by_weights(weights) else panic("some weight is positive, and none is negative")
}

// Rounds each amount to a whole yen, so that they add up to their exact total rounded down. The
// largest fractions are the ones that round up, and of two equal fractions, the earlier.
pub fn round_together(amounts: [ExactYen]) -> List<Yen> {
  claim result.size == amounts.size
  claim is_rounded_down(result.sum().units, amounts.sum().units)
  claim every i, yen in result { is_within_a_yen(yen.units, amounts[i].units) }

  var rounded = List<Yen>(), fractions = List<Int>()
  for i, amount in amounts {
    invariant rounded.size == i and fractions.size == i
    invariant every j in 0..i {
      0 <= fractions[j] < exact_units_per_yen
        and rounded[j].units * exact_units_per_yen + fractions[j] == amounts[j].units
    }

    rounded.push(round_down(amount))
    fractions.push(amount.units.floor_mod(exact_units_per_yen))
  }

  spare = round_down(ExactYen.units(fractions.sum()))
  if spare == 0 { return rounded }

  extras = spare.split_by_weights(fractions) else panic("the fractions add up to a yen or more")
  prove every i, extra in extras { extra == 0 or (extra == 1 and fractions[i] > 0) }
  add_pairs(rounded, extras)
}

fn add_pairs(left: [Yen], right: [Yen]) -> List<Yen> {
  require left.size == right.size
  claim result.size == left.size and result.sum() == left.sum() + right.sum()
  claim every i, sum in result { sum == left[i] + right[i] }

  var sums = List<Yen>()
  for i, amount in left { sums.push(amount + right[i]) }

  sums
}
