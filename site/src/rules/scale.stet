// The round number to put between a chart's grid lines, so that four of them reach `highest`.
pub fn grid_step(highest: Size) -> Int {
  claim result > 0 and result * 4 >= highest

  var power = 1
  loop {
    for digit in [1, 2, 3, 4, 5, 6, 8] {
      if digit * power * 4 >= highest { return digit * power }
    }

    power *= 10
  }
}

expect [0, 4, 5, 7100, 113_000].map(highest => grid_step(highest)) == [1, 1, 2, 2000, 30_000]
