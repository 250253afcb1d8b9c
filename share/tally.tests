fn figures(portions: Size, started: Size) -> (Int, Int, Int, Int) {
  tally = Tally { portions, batch_size: 20, started }
  (tally.still_needed(), tally.surplus(), tally.surplus_batches(), tally.spare())
}

test "portions are rounded up to whole batches" {
  expect figures(0, 0) == (0, 0, 0, 0)
  expect figures(1, 0) == (1, 0, 0, 19)
  expect figures(40, 0) == (2, 0, 0, 0)
  expect figures(41, 0) == (3, 0, 0, 19)
}

test "started batches come off what's needed, and beyond that are surplus" {
  expect figures(50, 2) == (1, 0, 0, 10)
  expect figures(50, 3) == (0, 10, 0, 10)
  expect figures(35, 3) == (0, 25, 1, 25)
  expect figures(0, 3) == (0, 60, 3, 60)
}

test "the sums agree with a cook who ladles out one portion at a time" {
  for batch_size in 1..=6 {
    for started in 0..=4 {
      var in_the_pot = started * batch_size, more_batches = 0
      for portions in 0..=30 {
        tally = Tally { portions, batch_size, started }
        expect tally.still_needed() == more_batches and tally.spare() == in_the_pot
        expect tally.surplus() == if more_batches == 0 { in_the_pot } else { 0 }

        if in_the_pot == 0 { (in_the_pot, more_batches) = (batch_size, more_batches + 1) }
        in_the_pot -= 1
      }
    }
  }
}
