fn pair(even: Int, richest: Int, whole: Int) -> Pair {
  Pair { even: Ratio { part: even, whole }, richest: Ratio { part: richest, whole } }
}

test "more recovery wins, less dilution wins, and a tie is nobody's" {
  recoveries = [pair(5, 4, 10), pair(7, 7, 10), pair(3, 1, 10)]
  dilutions = [pair(2, 1, 10), pair(3, 6, 20), pair(5, 4, 20)]
  expect summary(recoveries, dilutions).lines() == [
    "Over 3 seeds                  Even         Richest",
    "Recovery, overall            50.0%           40.0%",
    "Recovery, range     30.0% to 70.0%  10.0% to 70.0%",
    "Recovery, runs won               2               0",
    "Dilution, overall            20.0%           22.0%",
    "Dilution, range     15.0% to 25.0%  10.0% to 30.0%",
    "Dilution, runs won               1               2",
  ]
}
