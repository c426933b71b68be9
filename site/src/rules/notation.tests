expect [dbm(-96), dbm(-100)] == ["−96 dBm", "−100 dBm"]
expect [db(-16), db(0), db(3)] == ["−16 dB", "0 dB", "+3 dB"]
expect Hop.all.map(hop_factor) == ["÷10", "÷2", "×2", "×10"]
expect factor(taught_ratio(-8)) == "÷6.25"
expect factor(taught_ratio(0)) == "×1"
expect meaning(-16) == "40 times weaker"
expect meaning(20) == "100 times stronger"
expect meaning(43) == "20,000 times stronger"
expect meaning(0) == "the same power"
expect [exact_times(-16), exact_times(7), exact_times(33)] == ["39.81", "5.012", "1,995"]

expect [Decibels(-92.4), -92, -100].map(level => dbm(level)) == ["−92.4 dBm", "−92 dBm", "−100 dBm"]
expect [Decibels(-0.4), 0, 0.1].map(change => db(change)) == ["−0.4 dB", "0 dB", "+0.1 dB"]
expect as_sum([-0.4, 3.6, -2.5, 10]) == "−0.4 + 3.6 − 2.5 + 10"
expect in_tenths(10_005) == "1,000.5"
