// A block is some chains and some loners, which are fragments that joined no chain. It's coded as
// one entropy-coded string of packed letters, and then a column for each `Field`, in order.
//
// The letters are each chain's consensus and then each loner, all starting on a whole byte.
import cursor
import ./bases
import ./chain { Chain, Change }
import ./column
import ./damage { Damage }
import ./entropy
import ./fragments { Fragment, Handle, Store }

// These keep the memory for one block fixed, both in packing and in unpacking.
pub const max_fragments = 65_535
pub const max_letters = 1 << 22

// A loner's letters can also be in the consensus of a chain that it was dropped from.
const max_letter_bytes = 2 * (max_letters / 4 + max_fragments)

pub data Block { chains: List<Chain> = [], loners: List<Handle> = [] }

// What applies to all the blocks of an archive.
pub data Settings { mismatch_limit: u8, is_ordered: Bool }

table Field      | max_count: Size       | max_number: u32 {
  // The numbers of chains and of loners, and then each chain's span and number of members.
  layout         | 2 + 2 * max_fragments | chain.max_span
  length         | max_fragments         | fragments.max_length
  // How far a member starts after the one before it.
  shift          | max_fragments         | chain.max_span
  strand         | max_fragments         | 1
  mismatch_count | max_fragments         | 255
  // How many Ns a loner has.
  unknown_count  | max_fragments         | fragments.max_length
  // How many letters lie between a mismatch, or a loner's N, and the one before it.
  gap            | max_letters           | fragments.max_length
  change         | max_letters           | 3
  // If the order is kept, how far a fragment's number is past the one before it, going around from
  // the archive's last to its first. That costs nothing for input that's already in chain order,
  // and no more than the number itself for input that's shuffled.
  step           | max_fragments         | 0xffff_ffff
}

type Encoder {
  settings: Settings,
  // The number of fragments in the whole archive.
  total: Size,
  letters: List<u8> = [],
  columns: List<column.Writer>,
  last_number: Size = 0,
}

pub fn encode(block: Block, store: Store, settings: Settings) -> List<u8> {
  var encoder = Encoder {
    settings,
    total: store.count,
    columns: Field.all.map(_ => column.Writer.new()),
  }

  encoder.put(:layout, block.chains.size)
  encoder.put(:layout, block.loners.size)
  for linked in block.chains { encoder.put_chain(linked, store) }
  for handle in block.loners { encoder.put_loner(store.get(handle)) }

  var out = List<u8>()
  entropy.encode(encoder.letters, edit out)
  for writer in encoder.columns { writer.encode(edit out) }
  out
}

inline fn Encoder.put(edit self, field: Field, number: Int) { @columns[Int(field)].put(number) }

fn Encoder.put_length_and_number(edit self, fragment: Fragment) {
  @put(:length, fragment.length)
  if @settings.is_ordered {
    @put(:step, (fragment.number - @last_number).floor_mod(@total))
    @last_number = fragment.number
  }
}

fn Encoder.put_letters(edit self, words: [u64], length: Size) {
  end = @letters.size + length.ceil_div(4)
  for word in words { @letters.put_le64(word) }
  @letters.truncate(end)
}

fn Encoder.put_chain(edit self, linked: Chain, store: Store) {
  @put(:layout, linked.span)
  @put(:layout, linked.members.size)
  @put_letters(linked.consensus, linked.span)

  var previous = u32(0)
  for i, member in linked.members {
    if linked.members.get(i + 16) is some(later) { store.prefetch(later.handle) }
    fragment = store.get(member.handle)
    @put_length_and_number(fragment)
    @put(:shift, member.position - previous)
    @put(:strand, Int(member.is_reversed))
    previous = member.position

    var count = 0, done = 0
    chain.each_mismatch(
      fragment,
      linked.consensus,
      member.position,
      member.is_reversed,
      (offset, change) => {
        @put(:gap, offset - done)
        @put(:change, change)
        done = offset + 1
        count += 1
      },
    )

    @put(:mismatch_count, count)
  }
}

fn Encoder.put_loner(edit self, fragment: Fragment) {
  @put_length_and_number(fragment)
  @put_letters(fragment.letters, fragment.length)

  var count = 0, done = 0
  fragment.each_unknown(offset => {
    @put(:gap, offset - done)
    done = offset + 1
    count += 1
  })

  @put(:unknown_count, count)
}

// The decoder works on text, and shares none of the encoder's work on words and strands.
type Decoder {
  settings: Settings,
  total: Size,
  last_number: Size = 0,
  letters: List<u8>,
  letters_used: Size = 0,
  columns: List<column.Reader>,
  fragments_left: Size = max_fragments,
  letters_left: Size = max_letters,
  // The fragment that's being decoded.
  text: List<u8> = [],
}

// Calls `emit` with each fragment, and its number if the order is kept. `total` is the number of
// fragments in the whole archive. It refuses a block in which a member is over the mismatch limit.
pub fn decode<E>(bytes: [u8], settings: Settings, total: Size, emit: fn([u8], Size?) fails E) {
  var decoder = Decoder.new(bytes, settings, total) catch cursor.Error(_) { fail Damage.malformed }
  chain_count = decoder.next(:layout, max_fragments)
  loner_count = decoder.next(:layout, max_fragments)
  for _ in 0..chain_count { decoder.read_chain(emit) }
  for _ in 0..loner_count {
    decoder.read_loner()
    number = decoder.next_number()
    emit(decoder.text, number)
  }

  is_finished = decoder.letters_used == decoder.letters.size
    and decoder.columns.all(reader => reader.is_finished())
  if not is_finished { fail Damage.malformed }
}

fn Decoder.new(bytes: [u8], settings: Settings, total: Size) -> Decoder {
  var input = cursor.new(bytes)
  letters = entropy.decode(edit input, max_letter_bytes)
  columns =
    Field.all.map(field => column.Reader.decode(edit input, field.max_count, field.max_number))
  if not input.is_at_end() { fail Damage.malformed }
  Decoder { settings, total, letters, columns }
}

inline fn Decoder.next(edit self, field: Field, limit: Int) -> Size {
  @columns[Int(field)].next(limit)
}

fn Decoder.next_length(edit self, limit: Int) -> Size {
  if @fragments_left == 0 { fail Damage.malformed }
  length = @next(:length, min(limit, min(fragments.max_length, @letters_left)))
  @fragments_left -= 1
  @letters_left -= length
  length
}

fn Decoder.next_number(edit self) -> Size? {
  if not @settings.is_ordered { return none }
  step = @next(:step, @total - 1)
  @last_number = (@last_number + step) % @total
  @last_number
}

fn Decoder.read_letters(edit self, length: Size) {
  packed =
    @letters.slice(@letters_used, @letters_used + length.ceil_div(4)) else fail Damage.malformed
  bases.spell(length, edit @text, i => packed[i])
  @letters_used += packed.size
}

fn Decoder.read_chain<E>(edit self, emit: fn([u8], Size?) fails E) {
  span = @next(:layout, chain.max_span)
  member_count = @next(:layout, max_fragments)
  @read_letters(span)
  strands = [copy @text, List.filled_by(span, i => complement(@text[span - 1 - i]))]

  var position = 0
  for _ in 0..member_count {
    position += @next(:shift, span - position)
    length = @next_length(span - position)
    strand = @next(:strand, 1)
    start = if strand == 1 { span - position - length } else { position }
    @text.clear()
    @text.extend(strands[strand][start..start + length])

    var done = 0
    for _ in 0..@next(:mismatch_count, @settings.mismatch_limit) {
      offset = done + @next(:gap, length - done - 1)
      change = u8(@next(:change, 3))
      @text[offset] = changed(@text[offset], change)
      done = offset + 1
    }

    number = @next_number()
    emit(@text, number)
  }
}

fn Decoder.read_loner(edit self) {
  length = @next_length(fragments.max_length)
  @read_letters(length)

  var done = 0
  for _ in 0..@next(:unknown_count, length) {
    offset = done + @next(:gap, length - done - 1)
    @text[offset] = 'N'
    done = offset + 1
  }
}

fn changed(letter: u8, change: Change) -> u8 {
  if change == chain.to_unknown { 'N' } else { bases.alphabet[bases.code_of(letter) ^ change] }
}

fn complement(letter: u8) -> u8 { bases.alphabet[3 - bases.code_of(letter)] }
