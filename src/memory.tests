// Whether ten million fragments with no Ns fit.
fn fit(length: Int, budget: Budget) -> Bool {
  Load { count: 10_000_000, words: 10_000_000 * words_for(length, false) }.fits(budget)
}

test fit {
  100, 0   => false
  100, 56  => false
  100, 57  => true
  100, 999 => true
  150, 64  => false
  150, 65  => true
  416, 128 => false
  384, 128 => true
}

test "no fragments, and a few long ones, fit any budget" {
  expect Load {}.fits(0)
  expect Load { count: 100, words: 100 * words_for(65_535, true) }.fits(0)
}

test "the largest load fits the largest budget" {
  expect Load { count: max_words, words: max_words }.fits(u32.max_value())
}

test "what lasts is kept to what the fragments so far count for, however large the budget" {
  load = Load { count: 1_000_000, words: 2_000_000 }
  limits = load.limits_so_far(each(33, 128, 100_000))
  expect limits.lasting == 32_250_000 + (4 << 20)
}

test "annotations count against the budget, and leave the fragments a little less than the rest" {
  plain = Load {}.with_more(10_000_000, 10_000_000 * words_for(150, false), 0)
  annotated = Load {}.with_more(plain.count, plain.words, 100)
  expect annotated.fits(165) and not annotated.fits(164)
  budget = each(65, 128, 1000)
  (limits, without) = (annotated.limits_so_far(u32(budget + 100)), plain.limits_so_far(u32(budget)))
  expect limits.lasting == without.lasting
  expect 18 << 20 <= without.usable - limits.usable <= 24 << 20
}
