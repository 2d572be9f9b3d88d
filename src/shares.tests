test "a total is divided in proportion, with nothing left over" {
  expect divide(30, [1, 0, 2]) == [10, 0, 20]
  expect divide(1, [1, 1, 1]) == [0.33334, 0.33333, 0.33333]
  expect divide(0, [0, 0]) == [0, 0]
}

test "the largest fractions round up, and the earlier of two that tie" {
  expect round_together([10.2, 20.9, 30.5, 40]) == [10, 21, 30, 40]
  expect round_together([0.5, 0.5, 0.5]) == [1, 0, 0]
  expect round_together([0.4, 0.5]) == [0, 0]
  expect round_together([-0.25, 3.5]) == [0, 3]
  expect round_together([]) == []
}

test "no amount rounds up while one with a larger fraction rounds down" (samples: List<i32>) {
  amounts = samples.map(sample => ExactYen.units(Int(sample) * 7919))
  rounded = round_together(amounts)
  expect rounded.sum() == round_down(amounts.sum())
  for i, first in amounts {
    for j, second in amounts {
      if rounded[i] > round_down(first) and rounded[j] == round_down(second) {
        expect first.units.floor_mod(100_000) >= second.units.floor_mod(100_000)
      }
    }
  }
}
