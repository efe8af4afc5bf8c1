// Whether ten million fragments with no Ns fit.
fn fit(length: Int, budget: Budget) -> Bool {
  Load { count: 10_000_000, words: 10_000_000 * words_for(length, false) }.fits(budget)
}

test fit {
  100, 0   => false
  100, 56  => false
  100, 57  => true
  100, 999 => true
  150, 64  => false
  150, 65  => true
  416, 128 => false
  384, 128 => true
}

test "no fragments, and a few long ones, fit any budget" {
  expect Load {}.fits(0)
  expect Load { count: 100, words: 100 * words_for(65_535, true) }.fits(0)
}

test "the largest load fits the largest budget" {
  expect Load { count: max_words, words: max_words }.fits(u32.max_value())
}
