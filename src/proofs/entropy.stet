part of entropy

proof fn slots_rise(weights: [u16], low: Int, high: Int) {
  require low <= high
  claim format.first_slot(weights, low) <= format.first_slot(weights, high)
}

proof fn first_slot_is_a_sum(weights: [u16], symbol: Int) {
  require symbol >= 0
  claim format.first_slot(weights, symbol) == weights[..min(symbol, weights.size)].sum()
}

proof fn slots_are_shared_out(weights: [u16]) {
  require format.are_weights(weights)
  claim format.first_slot(weights, 256) == total_weight

  first_slot_is_a_sum(weights, 256)
}

proof fn slots_are_within_total(weights: [u16], symbol: Int) {
  require format.are_weights(weights), symbol <= 256
  claim format.first_slot(weights, symbol) <= total_weight

  slots_rise(weights, symbol, 256)
  slots_are_shared_out(weights)
}

proof fn owner_is(weights: [u16], slot: Int, symbol: Int, highest: Int) {
  require 0 <= symbol <= highest
  require format.first_slot(weights, symbol) <= slot < format.first_slot(weights, symbol + 1)
  claim format.owner(weights, slot, highest) == symbol

  if symbol < highest {
    slots_rise(weights, symbol + 1, highest)
    owner_is(weights, slot, symbol, highest - 1)
  }
}

// If the code stands for anything, the first `done` symbols are right and the rest will follow.
spec fn is_on_course(
  whole: List<u8>?,
  weights: [u16],
  states: [u64],
  code: [u8],
  at: Int,
  symbols: [u8],
  done: Int,
) -> Bool {
  opaque

  expected = whole else return true
  0 <= at <= code.size
    and 0 <= done <= symbols.size
    and expected.size == symbols.size
    and symbols[..done] == expected[..done]
    and format.read_symbols(weights, states, code[at..], done, symbols.size) == expected[done..]
}

proof fn owner_has_slot(weights: [u16], slot: Int, highest: Int) {
  require 0 <= highest, 0 <= slot < format.first_slot(weights, highest + 1)

  spec symbol = format.owner(weights, slot, highest)
  claim format.first_slot(weights, symbol) <= slot < format.first_slot(weights, symbol + 1)
}

proof fn stays_on_course(
  whole: List<u8>?,
  weights: [u16],
  states: [u64],
  code: [u8],
  at: Int,
  symbols: [u8],
  done: Int,
  lane: Int,
) {
  require is_on_course(whole, weights, states, code, at, symbols, done)
  require 0 <= done < symbols.size, states.size > 0, lane == done % states.size

  spec state = states[lane]
  spec next_at = at + format.refill_size(weights, state)
  claim if whole is not none { 0 <= at and next_at <= code.size }
  claim every next: u64 {
    if whole is none or next == format.next_state(weights, state, code[at..]) {
      is_on_course(
        whole,
        weights,
        states.with_item_at(lane, next),
        code,
        next_at,
        symbols.with_item_at(done, format.symbol_in(weights, state)),
        done + 1,
      )
    }
  }
}

proof fn course_ends(
  whole: List<u8>?,
  weights: [u16],
  states: [u64],
  code: [u8],
  at: Int,
  symbols: [u8],
) {
  require is_on_course(whole, weights, states, code, at, symbols, symbols.size)
  claim if whole is some(expected) {
    symbols == expected and at == code.size and every state in states { state == lowest_state }
  }
}

// ## The weights

spec fn are_counts_of(counts: [[Int; 256]; lanes], symbols: [u8]) -> Bool {
  every value in 0..256 {
    counts[0][value] + counts[1][value] + counts[2][value] + counts[3][value]
      == symbols.count_of(u8(value))
  }
}

proof fn counts_add_up(counts: [Int], symbols: [u8]) {
  require counts.size == 256, every value, count in counts { count == symbols.count_of(u8(value)) }
  claim counts.sum() == symbols.size

  prove every end in 0..257 { counts[..end].sum() == symbols.count(symbol => symbol < end) }
}

proof fn sorting_keeps_values(values: [Int], counts: [Int], size: Int) {
  require 0 <= size <= counts.size, is_permutation(values, range_list(0, size))
  require every value in size..counts.size { counts[value] == 0 }
  claim values.size == size
  claim every value in values { 0 <= value < size }
  claim every value in 0..size { values.has(value) }
  claim every j in 0..size {
    every i in 0..j { values[i] != values[j] }
  }

  claim values.sum(value => counts.get(value) else 0) == counts.sum()

  permutation_sum(values, range_list(0, size), value => counts.get(value) else 0)
  prove every end in 0..size + 1 {
    range_list(0, end).sum(value => counts.get(value) else 0) == counts[..end].sum()
  }
}

proof fn least_is_below_average(values: [Int], counts: [Int], least: Int) {
  require every value in values { (counts.get(value) else 0) >= least }
  claim values.sum(value => counts.get(value) else 0) >= least * values.size
}

// The rarest of `value_count` values leaves some weight for each of the others.
proof fn share_leaves_enough(count: Int, size: Int, weight: Int, value_count: Int) {
  require count > 0, 1 <= value_count <= weight, size >= count * value_count
  claim (count * weight + size / 2) / size <= weight - value_count + 1
  claim if size == count { (count * weight + size / 2) / size == weight }

  prove weight <= value_count * (weight - value_count + 1)
  prove count * weight <= count * value_count * (weight - value_count + 1)
  prove count * weight <= size * (weight - value_count + 1)
}
