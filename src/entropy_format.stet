// What an entropy code stands for, read a symbol at a time. This is only for claims. It has its own
// numbers, so a change to the coder's that would make old archives unreadable isn't proved.
import leb128

// What was read from the front of some bytes, and the bytes that are left.
pub spec data Number { value: Int, rest: List<u8> }
pub spec data Weights { weights: List<u16>, rest: List<u8> }
pub spec data Reading { symbols: List<u8>, rest: List<u8> }

pub spec fn read_number(bytes: [u8]) -> Number? {
  claim if result is some(number) { number.value >= 0 and number.rest.size < bytes.size }

  end = leb128.end(bytes, 0)
  if end == 0 {
    none
  } else {
    Number { value: Int(leb128.first(bytes)), rest: bytes[end..] }
  }
}

pub spec fn read_weights(bytes: [u8], count: Int) -> Weights? {
  claim if result is some(found) { found.weights.size == max(count, 0) }

  if count <= 0 { return Weights { weights: [], rest: bytes } }
  before = try read_weights(bytes, count - 1)
  next = try read_number(before.rest)
  if next.value > 65_535 { return none }
  Weights { weights: before.weights + [u16(next.value)], rest: next.rest }
}

// The weights share out 16,384 slots, in order.
pub spec fn first_slot(weights: [u16], symbol: Int) -> Int {
  claim result >= 0

  if symbol <= 0 {
    0
  } else {
    first_slot(weights, symbol - 1) + weight_of(weights, symbol - 1)
  }
}

pub spec fn weight_of(weights: [u16], symbol: Int) -> Int {
  if 0 <= symbol < weights.size { Int(weights[symbol]) } else { 0 }
}

pub spec fn are_weights(weights: [u16]) -> Bool {
  1 <= weights.size <= 256 and weights.sum() == 16_384
}

// The last symbol, up to `highest`, whose slots start at or before this one.
pub spec fn owner(weights: [u16], slot: Int, highest: Int) -> Int {
  claim 0 <= result <= max(highest, 0)

  if highest <= 0 { return 0 }
  if first_slot(weights, highest) <= slot { highest } else { owner(weights, slot, highest - 1) }
}

// A state's low bits are a slot, and the slot's owner is its next symbol.
pub spec fn symbol_in(weights: [u16], state: Int) -> u8 {
  u8.wrap(owner(weights, state % 16_384, 255))
}

pub spec fn without_symbol(weights: [u16], state: Int) -> Int {
  symbol = symbol_in(weights, state)
  weight_of(weights, symbol) * (state / 16_384) + state % 16_384 - first_slot(weights, symbol)
}

// A state that falls below 2^31 is refilled.
pub spec fn refill_size(weights: [u16], state: Int) -> Int {
  if without_symbol(weights, state) < 1 << 31 { 4 } else { 0 }
}

pub spec fn next_state(weights: [u16], state: Int, refills: [u8]) -> Int {
  left = without_symbol(weights, state)
  if left < 1 << 31 and refills.size >= 4 {
    left * (1 << 32) + little_endian(refills[..4])
  } else {
    left
  }
}

// The symbols from index `from` to `count`. The states take turns. All have to end at 2^31, with no
// refill left over.
pub spec fn read_symbols(
  weights: [u16],
  states: [u64],
  refills: [u8],
  from: Int,
  count: Int,
) -> List<u8>? {
  decreases count - from
  claim if result is some(symbols) { symbols.size == max(count - from, 0) }

  if states.is_empty() or from < 0 { return none }
  if from >= count {
    return if refills.is_empty() and (every state in states { state == 1 << 31 }) {
      []
    } else {
      none
    }
  }

  lane = from % states.size
  used = refill_size(weights, states[lane])
  if used > refills.size { return none }
  next = next_state(weights, states[lane], refills)
  if not (0 <= next < 1 << 63) { return none }
  later = try read_symbols(
    weights,
    states.with_item_at(lane, u64(next)),
    refills[used..],
    from + 1,
    count,
  )
  [symbol_in(weights, states[lane])] + later
}

pub spec fn states_in(code: [u8], lanes: Int) -> List<u64> {
  claim result.size == max(lanes, 0)
  claim every lane in 0..lanes {
    if 8 * lanes <= code.size { result[lane] == little_endian(code[8 * lane..8 * lane + 8]) }
  }

  if lanes <= 0 { return [] }
  state = if 8 * lanes <= code.size { little_endian(code[8 * lanes - 8..8 * lanes]) } else { 0 }
  states_in(code, lanes - 1) + [u64(state)]
}

// A code is its states, and then its refills.
pub spec fn read_code(weights: [u16], code: [u8], lanes: Int, count: Int) -> List<u8>? {
  if not (0 < 8 * lanes <= code.size) { return none }
  states = states_in(code, lanes)
  if any state in states { state >= 1 << 63 } { return none }
  read_symbols(weights, states, code[8 * lanes..], 0, count)
}

pub spec fn read_table(bytes: [u8]) -> Weights? {
  highest = try bytes.first()
  found = try read_weights(bytes[1..], highest + 1)
  if are_weights(found.weights) { found } else { none }
}

pub spec fn read_weighted(bytes: [u8], lanes: Int, count: Int) -> Reading? {
  table = try read_table(bytes)
  size = try read_number(table.rest)
  if size.value > size.rest.size { return none }
  symbols = try read_code(table.weights, size.rest[..size.value], lanes, count)
  Reading { symbols, rest: size.rest[size.value..] }
}

// Reads the code at the front of some bytes, if there's one.
pub spec fn read(bytes: [u8]) -> Reading? {
  opaque

  claim if result is some(found) {
    read_number(bytes) is some(count) and found.symbols.size == count.value
  }

  count = try read_number(bytes)
  if count.value == 0 { return Reading { symbols: [], rest: count.rest } }
  method = try count.rest.first()
  body = count.rest[1..]
  match method {
    0 if count.value <= body.size => Reading {
      symbols: body[..count.value],
      rest: body[count.value..],
    }
    1 if body.size > 0 => Reading { symbols: repeated_byte(body[0], count.value), rest: body[1..] }
    2 => read_weighted(body, 1, count.value)
    3 => read_weighted(body, 4, count.value)
    else => none
  }
}

// Any bytes at all.
pub spec data Later { bytes: List<u8> }

// The code stands for these symbols, and a reader stops at its end.
pub spec fn is_code(code: [u8], symbols: [u8]) -> Bool {
  opaque

  every later: Later {
    read(code + later.bytes) == Reading { symbols, rest: later.bytes }
  }
}

pub proof fn code_is_read(code: [u8], symbols: [u8], rest: [u8]) {
  require is_code(code, symbols)
  claim read(code + rest) == Reading { symbols, rest }

  spec later = Later { bytes: rest }
  prove read(code + later.bytes) == Reading { symbols, rest: later.bytes }
}
