// Codes a string of bytes by how often each value occurs in it, with rANS (asymmetric numeral
// systems). The encoding starts with the string's size as a varint. Unless that's 0, a method
// follows:
//
//   0  plain        the bytes as they are
//   1  constant     the one value that they all have
//   2  serial       weights, and a code with one state
//   3  interleaved  weights, and a code with four states, which take turns
//
// Weights are the highest value, and then a varint for each value up to it. A code is a varint for
// its size, its 64-bit states, and then 32-bit refills.
part proofs/entropy

import cursor
import leb128
import ./damage { Damage }
import ./entropy_format as format

const plain = 0
const constant = 1
const serial = 2
const interleaved = 3

const weight_bits = 14
const total_weight = 1 << weight_bits

// Each step of a state waits for the one before, so several states keep the processor busy. They
// take some bytes, which a short string is spared.
const lanes = 4
const min_interleaved_size = 1 << 13

// A state stays between this and 2^32 times as much. It starts and ends at this value.
const lowest_state: u64 = 1 << 31

// The part of the total weight that stands for one value.
data Share { start: u16, weight: u16 }

pub fn encode(symbols: [u8], edit out: List<u8>) {
  claim out.starts_with(old out) and format.is_code(out[old out.size..], symbols) by {
    code_has_parts(out[old out.size..], symbols)
  }

  leb128.put(edit out, u64(symbols.size))
  first = symbols.first() else return
  if symbols[1..] == symbols[..symbols.size - 1] {
    prove every i in 0..symbols.size { symbols[i] == first }
    out.extend([constant, first])
    return
  }

  counts = count_values(symbols)
  proof counts_add_up(counts, symbols)
  weights = weights_for(counts, symbols.size)
  if estimate_size(counts, weights) >= F64(symbols.size) {
    out.push(plain)
    out.extend(symbols)
  } else if symbols.size < min_interleaved_size {
    out.push(serial)
    encode_weighted<1>(symbols, weights, edit out)
  } else {
    out.push(interleaved)
    encode_weighted<lanes>(symbols, weights, edit out)
  }
}

fn count_values(symbols: [u8]) -> List<Int> {
  claim result.size == 256 and every value, count in result { count == symbols.count_of(u8(value)) }

  // With one table, a run of one value would wait on its own count.
  var counts = [[0; 256]; lanes]
  for turn in 0..symbols.size / lanes {
    for lane in 0..lanes { counts[lane][symbols[turn * lanes + lane]] += 1 }
  }

  for at in symbols.size / lanes * lanes..symbols.size {
    invariant are_counts_of(counts, symbols[..at])

    counts[0][symbols[at]] += 1
  }

  List.filled_by(256, value => counts.sum(lane => lane[value]))
}

// Scales the counts so that they add up to the total weight, and none that occurs gets 0.
fn weights_for(counts: [Int], size: Size) -> List<u16> {
  proved require counts.size == 256, counts.sum() == size, every count in counts { count >= 0 }
  claim format.are_weights(result)
  claim every value, count in counts { count == 0 or format.weight_of(result, value) > 0 }

  highest = counts.find_last_where(count => count > 0) else panic("there are symbols")
  var weights = List.filled(highest + 1, u16(0)), weight_left = total_weight, size_left = Int(size)

  // The rarest go first, so that what they get above their share comes out of all the others.
  values = List.filled_by(highest + 1, i => i).sorted_by(i => counts[i])
  proof sorting_keeps_values(values, counts, highest + 1)
  for done, value in values {
    invariant weights.size == highest + 1 and weights.sum() + weight_left == total_weight
    invariant size_left == values[done..].sum(later => counts.get(later) else 0)
    invariant if done < values.size { weight_left >= values.size - done } else { weight_left == 0 }
    invariant every i, other in values { (weights[other] > 0) == (i < done and counts[other] > 0) }

    if counts[value] == 0 { continue }
    proof least_is_below_average(values[done..], counts, counts[value])
    proof share_leaves_enough(counts[value], size_left, weight_left, values.size - done)
    weights[value] = u16(max(1, (counts[value] * weight_left + size_left / 2) / size_left))
    weight_left -= weights[value]
    size_left -= counts[value]
  }

  weights
}

fn estimate_size(counts: [Int], weights: [u16]) -> F64 {
  var bits = 0.0
  for value, weight in weights {
    if weight > 0 {
      bits += F64(counts[value]) * (F64(weight_bits) - F64(weight).log2())
    }
  }

  bits / 8.0 + F64(weights.size + 10)
}

spec fn Share.is_for(self, weights: [u16], symbol: Int) -> Bool {
  @weight == format.weight_of(weights, symbol)
    and @start == (if symbol < weights.size { format.first_slot(weights, symbol) } else { 0 })
}

fn shares_for(weights: [u16]) -> [Share; 256] {
  proved require format.are_weights(weights)
  claim never panics
  claim every symbol in 0..256 { result[symbol].is_for(weights, symbol) }

  var shares = [Share { start: 0, weight: 0 }; 256], start = u16(0)
  for symbol, weight in weights {
    invariant start == format.first_slot(weights, symbol)

    proof slots_are_within_total(weights, symbol + 1)
    shares[symbol] = Share { start, weight }
    start += weight
  }

  shares
}

// Divides any state by a weight, exactly, with a multiplication.
data Divider { reciprocal: u64, shift: u8 where it < 64 }

// The reciprocal is rounded up by too little to change any quotient.
spec fn Divider.is_for(self, weight: Int) -> Bool {
  weight > 0 and 0 <= @reciprocal * weight - (1 << 63) * (1 << @shift) < 1 << @shift
}

fn Divider.new(weight: u16) -> Divider {
  require weight > 0
  claim result.is_for(weight)

  shift = u64(weight - 1).bit_width()
  Divider { reciprocal: u64(((i128(1) << (63 + shift)) + weight - 1) / weight), shift: u8(shift) }
}

fn Divider.quotient(self, state: u64) -> u64 {
  claim every weight: u16 {
    if @is_for(weight) { weight > 0 and result == state / weight }
  }

  prove every weight: u16 {
    if @is_for(weight) and state < 1 << 63 {
      weight > 0 and state * @reciprocal / ((1 << 63) * (1 << @shift)) == state / weight
    }
  } by {
    reciprocal_divides(state, weight, @reciprocal, 1 << @shift)
  }

  proof divides_in_steps(state * @reciprocal, 1 << @shift)

  (2 * state).mul_high(@reciprocal) >> @shift
}

// `n` is the number of states.
fn encode_weighted<n>(symbols: [u8], weights: [u16], edit out: List<u8>) {
  proved require format.are_weights(weights)
  proved require every symbol in symbols { format.weight_of(weights, symbol) > 0 }
  claim out.starts_with(old out) and is_weighted(out[old out.size..], n, symbols)

  shares = shares_for(weights)
  var dividers = [Divider(1); 256]
  for symbol, weight in weights {
    invariant every done in 0..symbol { weights[done] == 0 or dividers[done].is_for(weights[done]) }

    if weight > 0 { dividers[symbol] = Divider(weight) }
  }

  // The decoder undoes the last step first, so the symbols and the code both go backward. A symbol
  // takes less than two bytes.
  var code = List.filled(2 * symbols.size + 8 * n, u8(0)), at = Int(code.size)
  var states = [lowest_state; n]
  turns = symbols.size / n
  for lane in reverse 0..n {
    invariant has_coded(weights, states, code, at, symbols, min(turns * n + lane, symbols.size))

    if symbols.get(turns * n + lane) is some(symbol) {
      states[lane] =
        push_symbol(states[lane], symbol, shares, dividers, edit code, edit at, proof_only(weights))
    }
  }

  for turn in reverse 0..turns {
    invariant has_coded(weights, states, code, at, symbols, turn * n)

    for lane in reverse 0..n {
      symbol = symbols[turn * n + lane]
      spec (states_before, refills) = (states, code[at..])
      states[lane] =
        push_symbol(states[lane], symbol, shares, dividers, edit code, edit at, proof_only(weights))
      proof codes_one_more(
        weights,
        states_before,
        refills,
        states[lane],
        code[at..],
        symbols,
        turn * n + lane,
        lane,
      )
    }
  }

  at -= 8 * n
  put_states(states, edit code[at..])
  prove format.states_in(code[at..], n) == states[..]
  put_weights(weights, edit out)
  cursor.put_length_prefixed(edit out, code[at..])
  proof weighted_has_parts(out[old out.size..], weights, code[at..], n, symbols)
}

inline fn put_states(states: [u64], edit code: [u8]) {
  claim 8 * states.size <= code.size and code[8 * states.size..] == (old code)[8 * states.size..]
  claim every lane, state in states { little_endian(code[8 * lane..8 * lane + 8]) == state }

  for lane, state in states { code.store_le64(8 * lane, state) }
}

fn put_weights(weights: [u16], edit out: List<u8>) {
  claim out == old out + [u8.wrap(weights.size - 1)] + weight_bytes(weights)

  out.push(u8(weights.size - 1))
  for weight in weights { leb128.put(edit out, weight) }
}

// Whether a refill is needed can't be predicted, so one is always stored, and kept only if it is.
inline fn push_symbol(
  state: u64,
  symbol: u8,
  shares: [Share; 256],
  dividers: [Divider; 256],
  edit code: [u8],
  edit at: Int,
  weights: ProofOnly<List<u16>>,
) -> u64 {
  proved require format.are_weights(weights), is_state(state), at <= code.size
  proved require shares[symbol].is_for(weights, symbol),
    dividers[symbol].is_for(shares[symbol].weight)
  claim 0 <= at <= code.size
    and is_pushed(weights, state, (old code)[old at..], symbol, result, code[at..])

  (share, divider) = (shares[symbol], dividers[symbol])
  refills = Int(state >= u64(share.weight) << (63 - weight_bits))
  code.store_le32(at - 4, u32.wrap(state))
  at -= 4 * refills
  rest = state >> (32 * refills)
  quotient = divider.quotient(rest)
  next = rest + share.start + quotient * (total_weight - share.weight)
  proof symbol_comes_off(weights, symbol, rest, next)

  next
}

// Decoding undoes encoding, whatever follows the code.
pub fn reads_back(symbols: [u8], later: [u8]) -> Bool {
  claim succeeds and result

  var bytes = List<u8>()
  encode(symbols, edit bytes)
  proof format.code_is_read(bytes, symbols, later)
  bytes.extend(later)
  var input = cursor.new(bytes)
  decode(edit input, symbols.size) == symbols and input.rest == later
}

// A few bytes can stand for any number of symbols, so the caller says how many it will accept.
pub fn decode(edit input: cursor.Cursor, max_size: Size) -> List<u8> {
  require max_size <= u32.max_value()
  claim never panics
  claim if succeeds { result.size <= max_size }
  claim if format.read(old input.rest) is some(found) and found.symbols.size <= max_size {
    succeeds and result == found.symbols and input.rest == found.rest
  }

  size = input.varint_size()
  if size > max_size { fail Damage.malformed }
  if size == 0 { return [] }
  match input.u8() {
    entropy.plain => input.bytes(size).list()
    entropy.constant => List.filled(size, input.u8())
    entropy.serial => {
      weights = read_weights(edit input)
      decode_weighted<1>(input.length_prefixed(), weights, size)
    }
    entropy.interleaved => {
      weights = read_weights(edit input)
      decode_weighted<lanes>(input.length_prefixed(), weights, size)
    }
    else => fail Damage.malformed
  }
}

fn read_weights(edit input: cursor.Cursor) -> List<u16> {
  claim if succeeds { format.are_weights(result) }
  claim if format.read_table(old input.rest) is some(found) {
    succeeds and result == found.weights and input.rest == found.rest
  }

  count = Int(input.u8()) + 1
  spec listed = input.rest
  var weights = List<u16>()
  for i in 0..count {
    invariant format.read_weights(listed, i) == format.Weights { weights, rest: input.rest }

    prove if format.read_weights(listed, count) is not none {
      format.read_weights(listed, i + 1) is not none
    }

    weights.push(u16.of(input.varint()) else fail Damage.malformed)
  }

  if weights.sum(weight => Int(weight)) != total_weight { fail Damage.malformed }
  weights
}

// `n` is the number of states.
simd fn decode_weighted<n>(code: [u8], weights: [u16], size: Size) -> List<u8> {
  proved require format.are_weights(weights), size <= u32.max_value()
  claim never panics
  claim if succeeds { result.size == size }
  claim if format.read_code(weights, code, n, size) is some(symbols) {
    succeeds and result == symbols
  }

  shares = shares_for(weights)
  var owners = [u8(0); total_weight]
  for symbol, share in shares {
    invariant every slot in 0..min(format.first_slot(weights, symbol), total_weight) {
      owners[slot] == format.owner(weights, slot, 255)
    }

    prove every slot in format.first_slot(weights, symbol)..format.first_slot(weights, symbol + 1) {
      format.owner(weights, slot, 255) == symbol
    } by {
      owner_is(weights, slot, symbol, 255)
    }

    proof slots_are_within_total(weights, symbol + 1)
    owners[share.start..share.start + share.weight].fill(u8(symbol))
  }

  proof slots_are_shared_out(weights)
  var states = [u64(0); n]
  for lane in 0..n {
    invariant 8 * lane <= code.size and every done in 0..lane {
      states[done] == little_endian(code[8 * done..8 * done + 8]) and states[done] < 1 << 63
    }

    states[lane] = code.le64(8 * lane) else fail Damage.malformed
    if states[lane] >> 63 != 0 { fail Damage.malformed }
  }

  var symbols = List.filled(size, u8(0)), at = 8 * n
  spec whole = format.read_code(weights, code, n, size)
  prove states[..] == format.states_in(code, n)
  turns = size / n
  for turn in 0..turns {
    invariant is_on_course(whole, weights, states, code, at, symbols, turn * n)
    invariant 0 <= at <= 8 * n + 4 * turn * n

    for lane in 0..n {
      invariant 0 <= at <= 8 * n + 4 * (turn * n + lane)

      proof stays_on_course(whole, weights, states, code, at, symbols, turn * n + lane, lane)
      (symbols[turn * n + lane], states[lane]) =
        pop_symbol(states[lane], owners, shares, code, edit at, proof_only(weights))
    }
  }

  for lane in 0..n {
    invariant is_on_course(whole, weights, states, code, at, symbols, min(turns * n + lane, size))
    invariant 0 <= at <= 8 * n + 4 * (turns * n + lane)

    if turns * n + lane < size {
      (symbols[turns * n + lane], states[lane]) =
        pop_symbol(states[lane], owners, shares, code, edit at, proof_only(weights))
    }
  }

  if at != code.size or states.any(state => state != lowest_state) { fail Damage.malformed }
  symbols
}

// A refill is always read, and used only if it's needed. If one is used that the code doesn't have,
// `at` ends up past the end.
inline fn pop_symbol(
  state: u64,
  owners: [u8; total_weight],
  shares: [Share; 256],
  code: [u8],
  edit at: Int,
  weights: ProofOnly<List<u16>>,
) -> (u8, u64) {
  proved require every slot in 0..total_weight { owners[slot] == format.owner(weights, slot, 255) }
  proved require every symbol in 0..256 { shares[symbol].is_for(weights, symbol) }
  proved require format.are_weights(weights), 0 <= at < 1 << 40
  claim never panics
  claim result.0 == format.symbol_in(weights, state)
  claim at == old at + format.refill_size(weights, state)
  claim if 0 <= old at and at <= code.size {
    result.1 == format.next_state(weights, state, code[old at..])
  }

  slot = state & (total_weight - 1)
  symbol = owners[Int(slot)]
  share = shares[symbol]
  proof owner_has_slot(weights, slot, 255)
  rest = u64(share.weight) * (state >> weight_bits) + (slot - u64(share.start))
  prove rest == format.without_symbol(weights, state)
  refilled = (rest <<% 32) | u64(code.le32(at) else 0)
  at += 4 * Int(rest < lowest_state)
  (symbol, if rest < lowest_state { refilled } else { rest })
}
