test "the drafts grow by what's chained at first, and level off at the genome's size" {
  expect 990_000 < Trend {}.after(1_000_000) <= 1_000_000
  half_done = Trend { drafted: 50_000_000, drafted_before: 50_000_000, new_share: 0.5 }
  expect 99_000_000 < half_done.after(1 << 40) < 101_000_000
}

test "an index waits for memory, or at the end makes do with fewer seeds" {
  trend = Trend { fragment_length: 150 }
  expect trend.shape_for_more(1 << 20, 1 << 20) is none
  expect trend.shape_for_more(1 << 20, 1 << 30) is some(shape) and shape.holds(1 << 20)
  expect trend.last_shape(1 << 20, 1 << 22, 1 << 30, 1 << 30).rarity == 3
  expect trend.last_shape(1 << 20, 1 << 22, 1 << 20, 1 << 21).rarity == 4

  deep = Trend { ..trend, drafted: 1 << 22, drafted_before: 1 << 22, new_share: 0.5 }
  expect deep.last_shape(1 << 20, 1 << 28, 1 << 20, 1 << 21).rarity == 5
}

test "an index takes still fewer seeds once the drafts are starved, and never more again" {
  trend = Trend { fragment_length: 150 }
  expect trend.last_shape(1 << 20, 1 << 22, 1 << 20, 1 << 21, is_starved: true).rarity == 5
  expect trend.last_shape(1 << 20, 1 << 22, 1 << 30, 1 << 30, least_rarity: 5).rarity == 5
}

test "an index is planned for long fragments on the largest budget" {
  trend = Trend { fragment_length: 60_000 }
  expect trend.last_shape(1 << 21, 1 << 24, 1 << 56, 1 << 56).holds(1 << 21)
}
