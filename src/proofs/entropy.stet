// Why the entropy coder follows the format in entropy_format.stet.
part of entropy

// ## Decoding

proof fn first_slot_is_a_sum(weights: [u16], symbol: Int) {
  require symbol >= 0
  claim format.first_slot(weights, symbol) == weights[..min(symbol, weights.size)].sum()
}

proof fn slots_are_shared_out(weights: [u16]) {
  require format.are_weights(weights)
  claim format.first_slot(weights, 256) == total_weight

  first_slot_is_a_sum(weights, 256)
}

proof fn slots_are_within_total(weights: [u16], symbol: Int) {
  require format.are_weights(weights), symbol <= 256
  claim format.first_slot(weights, symbol) <= total_weight

  slots_are_shared_out(weights)
}

proof fn owner_is(weights: [u16], slot: Int, symbol: Int, highest: Int) {
  require 0 <= symbol <= highest
  require format.first_slot(weights, symbol) <= slot < format.first_slot(weights, symbol + 1)
  claim format.owner(weights, slot, highest) == symbol

  if symbol < highest { owner_is(weights, slot, symbol, highest - 1) }
}

// If the code stands for anything, the first `done` symbols are right and the rest will follow.
spec fn is_on_course(
  whole: List<u8>?,
  weights: [u16],
  states: [u64],
  code: [u8],
  at: Int,
  symbols: [u8],
  done: Int,
) -> Bool {
  opaque

  expected = whole else return true
  0 <= at <= code.size
    and 0 <= done <= symbols.size
    and expected.size == symbols.size
    and symbols[..done] == expected[..done]
    and format.read_symbols(weights, states, code[at..], done, symbols.size) == expected[done..]
}

proof fn owner_has_slot(weights: [u16], slot: Int, highest: Int) {
  require 0 <= highest, 0 <= slot < format.first_slot(weights, highest + 1)

  spec symbol = format.owner(weights, slot, highest)
  claim format.first_slot(weights, symbol) <= slot < format.first_slot(weights, symbol + 1)
}

proof fn stays_on_course(
  whole: List<u8>?,
  weights: [u16],
  states: [u64],
  code: [u8],
  at: Int,
  symbols: [u8],
  done: Int,
  lane: Int,
) {
  require is_on_course(whole, weights, states, code, at, symbols, done)
  require 0 <= done < symbols.size, states.size > 0, lane == done % states.size

  spec state = states[lane]
  spec next_at = at + format.refill_size(weights, state)
  claim if whole is not none { 0 <= at and next_at <= code.size }
  claim every next: u64 {
    if whole is none or next == format.next_state(weights, state, code[at..]) {
      is_on_course(
        whole,
        weights,
        states.with_item_at(lane, next),
        code,
        next_at,
        symbols.with_item_at(done, format.symbol_in(weights, state)),
        done + 1,
      )
    }
  }
}

// ## The weights

spec fn are_counts_of(counts: [[Int; 256]; lanes], symbols: [u8]) -> Bool {
  every value in 0..256 {
    counts[0][value] + counts[1][value] + counts[2][value] + counts[3][value]
      == symbols.count_of(u8(value))
  }
}

proof fn counts_add_up(counts: [Int], symbols: [u8]) {
  require counts.size == 256, every value, count in counts { count == symbols.count_of(u8(value)) }
  claim counts.sum() == symbols.size

  prove every end in 0..257 { counts[..end].sum() == symbols.count(symbol => symbol < end) }
}

proof fn sorting_keeps_values(values: [Int], counts: [Int], size: Int) {
  require 0 <= size <= counts.size, is_permutation(values, range_list(0, size))
  require every value in size..counts.size { counts[value] == 0 }
  claim values.size == size
  claim every value in values { 0 <= value < size }
  claim every value in 0..size { values.has(value) }
  claim every j in 0..size {
    every i in 0..j { values[i] != values[j] }
  }

  claim values.sum(value => counts.get(value) else 0) == counts.sum()

  prove every end in 0..size + 1 {
    range_list(0, end).sum(value => counts.get(value) else 0) == counts[..end].sum()
  }
}

proof fn least_is_below_average(values: [Int], counts: [Int], least: Int) {
  require every value in values { (counts.get(value) else 0) >= least }
  claim values.sum(value => counts.get(value) else 0) >= least * values.size
}

// The rarest of `value_count` values leaves some weight for each of the others.
proof fn share_leaves_enough(count: Int, size: Int, weight: Int, value_count: Int) {
  require count > 0, 1 <= value_count <= weight, size >= count * value_count
  claim (count * weight + size / 2) / size <= weight - value_count + 1
  claim if size == count { (count * weight + size / 2) / size == weight }
}

// ## Encoding

proof fn reciprocal_divides(state: Int, weight: Int, reciprocal: Int, power: Int) {
  require 0 <= state < 1 << 63, weight > 0, 0 <= reciprocal * weight - (1 << 63) * power < power
  claim state * reciprocal / ((1 << 63) * power) == state / weight

  spec (scale, quotient) = ((1 << 63) * power, state / weight)
  spec excess = reciprocal * weight - scale
  prove 0 <= state * excess < scale
  prove quotient * weight * scale <= state * scale
  prove (state + 1) * scale <= (quotient + 1) * weight * scale
}

proof fn divides_in_steps(number: Int, power: Int) {
  require number >= 0, power > 0
  claim number / (1 << 63) / power == number / ((1 << 63) * power)
}

spec fn is_state(state: Int) -> Bool { lowest_state <= state < 1 << 63 }

proof fn symbol_comes_off(weights: [u16], symbol: u8, rest: Int, next: Int) {
  spec (weight, start) = (format.weight_of(weights, symbol), format.first_slot(weights, symbol))

  require format.are_weights(weights), weight > 0, weight * (1 << 17) <= rest < weight * (1 << 49)
  require next == rest + start + rest / weight * (total_weight - weight)

  claim is_state(next)
  claim format.symbol_in(weights, next) == symbol and format.without_symbol(weights, next) == rest

  slots_are_within_total(weights, symbol + 1)
  owner_is(weights, start + rest % weight, symbol, 255)
}

// From `next` and its refills, the decoder gets the symbol, and is back at `state` and its refills.
spec fn is_pushed(
  weights: [u16],
  state: u64,
  refills: [u8],
  symbol: u8,
  next: u64,
  next_refills: [u8],
) -> Bool {
  used = format.refill_size(weights, next)
  is_state(next)
    and format.symbol_in(weights, next) == symbol
    and used <= next_refills.size
    and next_refills[used..] == refills
    and format.next_state(weights, next, next_refills) == state
}

spec fn stands_for(weights: [u16], states: [u64], refills: [u8], symbols: [u8], from: Int) -> Bool {
  opaque

  0 <= from <= symbols.size
    and format.read_symbols(weights, states, refills, from, symbols.size) == symbols[from..]
}

spec fn has_coded(
  weights: [u16],
  states: [u64],
  code: [u8],
  at: Int,
  symbols: [u8],
  from: Int,
) -> Bool {
  0 <= at <= code.size
    and (every state in states { is_state(state) })
    and stands_for(weights, states, code[at..], symbols, from)
}

proof fn codes_one_more(
  weights: [u16],
  states: [u64],
  refills: [u8],
  next: u64,
  next_refills: [u8],
  symbols: [u8],
  index: Int,
  lane: Int,
) {
  require 0 <= index < symbols.size,
    states.size > 0,
    lane == index % states.size,
    is_state(states[lane])
  require stands_for(weights, states, refills, symbols, index + 1)
  require is_pushed(weights, states[lane], refills, symbols[index], next, next_refills)
  claim stands_for(weights, states.with_item_at(lane, next), next_refills, symbols, index)
}

spec fn weight_bytes(weights: [u16]) -> List<u8> {
  last = weights.last() else return []
  weight_bytes(weights[..weights.size - 1]) + leb128.encoding(last)
}

proof fn weights_are_read(weights: [u16], rest: [u8]) {
  decreases weights.size
  claim format.read_weights(weight_bytes(weights) + rest, weights.size)
    == format.Weights { weights, rest }

  if weights.last() is some(last) {
    spec earlier = weights[..weights.size - 1]
    weights_are_read(earlier, leb128.encoding(last) + rest)
  }
}

spec fn is_weighted(body: [u8], lane_count: Int, symbols: [u8]) -> Bool {
  opaque

  every later: format.Later {
    format.read_weighted(body + later.bytes, lane_count, symbols.size)
      == format.Reading { symbols, rest: later.bytes }
  }
}

proof fn weighted_has_parts(
  body: [u8],
  weights: [u16],
  code: [u8],
  lane_count: Int,
  symbols: [u8],
) {
  require format.are_weights(weights), code.size <= u64.max_value()
  require format.read_code(weights, code, lane_count, symbols.size) == symbols
  require body
    == [u8.wrap(weights.size - 1)] + weight_bytes(weights) + leb128.encoding(code.size) + code
  claim is_weighted(body, lane_count, symbols)

  prove every later: format.Later {
    format.read_weighted(body + later.bytes, lane_count, symbols.size)
      == format.Reading { symbols, rest: later.bytes }
  } by {
    spec after_table = leb128.encoding(code.size) + (code + later.bytes)
    weights_are_read(weights, after_table)
  }
}

// What may follow the count of some symbols.
spec fn is_body(body: [u8], symbols: [u8]) -> Bool {
  method = body.first() else return symbols.is_empty()
  not symbols.is_empty() and match method {
    0 => body[1..] == symbols
    1 => body.size == 2 and symbols == repeated_byte(body[1], symbols.size)
    2 => is_weighted(body[1..], 1, symbols)
    3 => is_weighted(body[1..], 4, symbols)
    else => false
  }
}

proof fn code_has_parts(code: [u8], symbols: [u8]) {
  spec count = leb128.encoding(symbols.size)

  require symbols.size <= u64.max_value(),
    code.starts_with(count),
    is_body(code[count.size..], symbols)

  claim format.is_code(code, symbols)
}
