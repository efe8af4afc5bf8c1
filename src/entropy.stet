// Codes a string of bytes by how often each value occurs in it, with rANS (asymmetric numeral
// systems). The encoding starts with the string's size as a varint. Unless that's 0, a method
// follows:
//
//   0  plain     the bytes as they are
//   1  constant  the one value that they all have
//   2  weighted  the highest value, a varint for the weight of each value up to it, a varint for the
//                size of the code, and the code: the 64-bit state and then 32-bit refills
import cursor
import leb128
import ./damage { Damage }

const plain = 0
const constant = 1
const weighted = 2

const weight_bits = 14
const total_weight = 1 << weight_bits

// The state stays between this and 2^32 times as much. It starts and ends at this value.
const lowest_state: u64 = 1 << 31

// The part of the total weight that stands for one value.
data Share { start: u16, weight: u16 }

pub fn encode(symbols: [u8], edit out: List<u8>) {
  leb128.put(edit out, u64(symbols.size))
  first = symbols.first() else return

  var counts = [0; 256]
  for symbol in symbols { counts[symbol] += 1 }
  if counts[first] == symbols.size {
    out.extend([constant, first])
    return
  }

  start = out.size
  out.push(weighted)
  encode_weighted(symbols, weights_for(counts, symbols.size), edit out)
  if out.size - start > symbols.size {
    out.truncate(start)
    out.push(plain)
    out.extend(symbols)
  }
}

// Scales the counts so that they add up to the total weight, and none that occurs gets 0.
fn weights_for(counts: [Int; 256], size: Size) -> List<u16> {
  highest = counts.find_last_where(count => count > 0) else panic("there are symbols")
  spare = total_weight - counts.count(count => count > 0)
  var weights = counts[..highest + 1].map(count => {
    if count == 0 { u16(0) } else { u16(1 + count * spare / size) }
  })

  commonest = counts.find_max_by(count => count) else panic("there are counts")
  weights[commonest] += u16(total_weight - weights.sum(weight => Int(weight)))
  weights
}

fn shares_for(weights: [u16]) -> [Share; 256] {
  var shares = [Share { start: 0, weight: 0 }; 256], start = u16(0)
  for symbol, weight in weights {
    shares[symbol] = Share { start, weight }
    start += weight
  }

  shares
}

fn encode_weighted(symbols: [u8], weights: [u16], edit out: List<u8>) {
  // The decoder undoes the last step first, so the symbols and the refills both go backward.
  shares = shares_for(weights)
  var state = lowest_state, refills = List<u32>()
  for symbol in reverse symbols {
    weight = u64(shares[symbol].weight)
    if state >= weight << (63 - weight_bits) {
      refills.push(u32.wrap(state))
      state >>= 32
    }

    state = ((state / weight) << weight_bits) + state % weight + u64(shares[symbol].start)
  }

  out.push(u8(weights.size - 1))
  for weight in weights { leb128.put(edit out, weight) }
  leb128.put(edit out, u64(8 + 4 * refills.size))
  out.put_le64(state)
  for refill in reverse refills { out.put_le32(refill) }
}

// A few bytes can stand for any number of symbols, so the caller says how many it will accept.
pub fn decode(edit input: cursor.Cursor, max_size: Size) -> List<u8> {
  claim if succeeds { result.size <= max_size }

  size = input.varint_size()
  if size > max_size { fail Damage.malformed }
  if size == 0 { return [] }
  match input.u8() {
    entropy.plain => input.bytes(size).list()
    entropy.constant => List.filled(size, input.u8())
    entropy.weighted => {
      weights = read_weights(edit input)
      decode_weighted(input.length_prefixed(), weights, size)
    }
    else => fail Damage.malformed
  }
}

fn read_weights(edit input: cursor.Cursor) -> List<u16> {
  highest = input.u8()
  weights = List.filled_by(Int(highest) + 1, _ => u16.of(input.varint()) else fail Damage.malformed)
  if weights.sum(weight => Int(weight)) != total_weight { fail Damage.malformed }
  weights
}

fn decode_weighted(code: [u8], weights: [u16], size: Size) -> List<u8> {
  claim if succeeds { result.size == size }

  shares = shares_for(weights)
  var owners = [u8(0); total_weight]
  for symbol, share in shares {
    owners[share.start..share.start + share.weight].fill(u8(symbol))
  }

  var state = code.le64(0) else fail Damage.malformed
  if state >> 63 != 0 { fail Damage.malformed }

  var symbols = List.filled(size, u8(0)), at = 8
  for edit symbol in symbols {
    slot = state & (total_weight - 1)
    symbol = owners[Int(slot)]
    share = shares[symbol]
    state = u64(share.weight) * (state >> weight_bits) + (slot - u64(share.start))
    if state < lowest_state {
      state = (state << 32) | u64(code.le32(at) else fail Damage.malformed)
      at += 4
    }
  }

  if state != lowest_state or at != code.size { fail Damage.malformed }
  symbols
}
