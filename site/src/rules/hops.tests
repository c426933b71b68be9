expect hops_for(-16) == [:down_ten, :down_three, :down_three]
expect hops_for(7) == [:up_ten, :down_three]
expect hops_for(-1) == [:down_ten, :up_three, :up_three, :up_three]
expect hops_for(0).is_empty()
expect hops_for(98).size == max_hops

test "no mix of tens and threes is shorter than the worked one" {
  for change in -100..=100 {
    for threes in -20..=20 {
      rest = change - 3 * threes
      if rest % 10 == 0 {
        expect hops_for(change).size <= threes.abs() + (rest / 10).abs()
      }
    }
  }
}
