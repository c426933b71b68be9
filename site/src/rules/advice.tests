import ./examples { level, said }
import ./slips

expect quote(said("-1200.50 dBm")) == "−1,200.5 dBm"
expect quote(said("1/40x")) == "0.025 times"
expect quote(:hopped([:up_ten, :down_three])) == "10 − 3 = +7 dB"
expect quote(:hopped([:up_ten])) == "a hop of +10 dB"
expect explain(:added_factors, :to_ratio(16)).ends_with("multiply: ×10 ×2 ×2.")
expect explain(:miscounted_threes, :to_ratio(-7)).ends_with("It takes −10 + 3 dB.")
expect explain(:wrong_way, :to_ratio(-7)).ends_with("weaker, so the power is ÷5, and not ×5.")
expect explain(:wrong_way, :to_decibels(-7)).contains("weaker, so the change is minus")
expect explain(:wrong_way, :to_decibels(7)).contains("stronger, so the change is plus")

expect explain(:added_levels, :together(level(-80), :four))
  .ends_with("four times the power of one, which is just +6 dB.")

test "any slip can be explained" (question: Question, error: i8) {
  for tenths in 0..10 {
    attempt = said("{question.answer_in_decibels() + error}.{tenths} {question.unit().symbol}")
    slip = slips.slip_in(question, attempt) else continue
    expect explain(slip, question).ends_with(".")
  }
}
