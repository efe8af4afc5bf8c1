// The plan for ten million fragments with no Ns.
fn plan_for(length: Int, budget: Budget) -> PerEnd? {
  plan(Load { count: 10_000_000, words: u32(10_000_000 * (1 + length.ceil_div(32))) }, budget)
}

test plan_for {
  100, 0   => none
  100, 56  => none
  100, 57  => 1
  100, 72  => 1
  100, 73  => 2
  100, 999 => 2
  150, 64  => none
  150, 65  => 1
  416, 128 => none
  384, 128 => 1
}

test "no fragments, and a few long ones, fit any budget" {
  expect plan(Load { count: 0, words: 0 }, 0) is not none
  expect plan(Load { count: 100, words: 100 * 4097 }, 0) is not none
}

test "the index never has more entries than a bucket can point to" {
  expect plan(Load { count: 1_100_000_000, words: 4_000_000_000 }, 999) == 1
}
