import ./examples { level, said }

fn fits_for(answer: Str) -> List<Fit> {
  Fit.all.filter(fit => lands_on(:after_stage(level(-80), -6), said(answer), -2.5, fit))
}

expect fits_for("-82.5 dBm") == Fit.all
expect fits_for(each("-82.46 dBm", "-82.54 dBm")) == [:within_a_tenth, :to_the_nearest_tenth]
expect fits_for(each("-82.4 dBm", "-82.45 dBm", "-82.55 dBm", "-82.6 dBm")) == [:within_a_tenth]
expect fits_for(each("-82.39 dBm", "-82.61 dBm", "-82.5 dB", "-2.5 dBm")).is_empty()

test "hops get no leeway, and a number of times lands nowhere" {
  fit = each(Fit.all)
  expect lands_on(:to_ratio(6), :hopped([:up_three]), 3, fit)
  expect not lands_on(:to_ratio(6), :hopped([:up_three]), 3.01, fit)
  expect not lands_on(:to_ratio(6), said("3x"), 3, fit)
}
