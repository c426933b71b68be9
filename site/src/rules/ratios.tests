expect taught_ratio(-16) == Fraction { top: 1, bottom: 40 }
expect taught_ratio(7).to_float() == 5.0
expect taught_ratio(1).to_float() == 1.25
expect ratio_of([:up_three, :down_ten, :down_three]).to_float() == 0.1

test "every worked ratio is within 1.5% of what a calculator gives" {
  for change in -100..=100 {
    exact = 10.0.pow(F64(change) / 10.0)
    expect (taught_ratio(change).to_float() / exact).is_near(1.0, 0.015)
  }
}

test "a worked ratio never passes for another change's" {
  for change in -100..=100 {
    for other in -100..=100 {
      expect taught_ratio(other).is_about(taught_ratio(change)) == (other == change)
    }
  }
}

test "about forty is from 38 to 42" {
  near = [379, 380, 420, 421, -400].filter(top => Fraction { top, bottom: 10 }.is_about(Fraction {
    top: 40,
  }))

  expect near == [380, 420]
}

test "the table gives a calculator's ratio for every change, to four figures" {
  for change in -100..=100 {
    exact = 10.0.pow(F64(change) / 10.0)
    expect (true_ratio(change).to_float() / exact).is_near(1.0, 0.0002)
  }
}
