// How well a game was won.

// They go from best to worst.
pub table Grade | title: Str {
  a             | "A"
  b             | "B"
  c             | "C"
  pass          | "Pass"
}

pub fn Grade.of(leaps: Int, par: Int, had_hint: Bool) -> Grade {
  claim (result == :pass) == had_hint
  claim if not had_hint and 0 <= par <= leaps {
    (result == :a) == (leaps == par) and (result == :c) == (2 * leaps > 3 * par)
  }

  if had_hint { return :pass }
  if leaps <= par { :a } else if leaps <= par + par / 2 { :b } else { :c }
}

expect [15, 16, 22, 23].map(leaps => Grade.of(leaps, 15, false)) == [:a, :b, :b, :c]
expect [30, 31].map(leaps => Grade.of(leaps, 20, false)) == [:b, :c]
expect [15, 99].map(leaps => Grade.of(leaps, 15, true)) == [:pass, :pass]
