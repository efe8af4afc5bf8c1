// Test data, and plain versions of the work on letters. Nothing here calls the program's code.
import random

pub fn random_letters(edit rng: random.Rng, length: Int, alphabet: Str = "ACGT") -> List<u8> {
  List.filled_by(length, _ => alphabet[rng.below(alphabet.size)])
}

pub fn other_strand(text: [u8]) -> List<u8> {
  text.reversed().map(letter => match letter {
    'A' => 'T'
    'C' => 'G'
    'G' => 'C'
    'T' => 'A'
    else => letter
  })
}

// Four letters to a byte, as an archive has them. An N becomes an A.
pub fn plain_packed(text: [u8]) -> List<u8> {
  var packed = List.filled(text.size.ceil_div(4), u8(0))
  for i, letter in text {
    packed[i / 4] |= u8("ACGT".find(letter) else 0) << (2 * (i % 4))
  }

  packed
}

// The offsets in a fragment at which it differs from a consensus, which has no N.
pub fn plain_mismatches(
  text: [u8],
  consensus: [u8],
  position: Int,
  is_reversed: Bool,
) -> List<Int> {
  covered = consensus[position..position + text.size]
  expected = if is_reversed { other_strand(covered) } else { covered.list() }
  List.filled_by(text.size, i => i).filter(i => text[i] != expected[i])
}

// Copies some of a genome as a sequencer would. `errors` letters are misread, some perhaps as N.
pub fn misread(edit rng: random.Rng, letters: [u8], is_reversed: Bool, errors: Int) -> List<u8> {
  var text = if is_reversed { other_strand(letters) } else { letters.list() }
  for _ in 0..min(errors, text.size) { text[rng.below(text.size)] = "ACGTN"[rng.below(5)] }
  text
}

// The fragments of a sequencing run, from both strands, with up to `max_errors` errors in each.
pub fn sequence(
  edit rng: random.Rng,
  genome: [u8],
  count: Int,
  shortest: Int,
  longest: Int,
  max_errors: Int,
) -> List<List<u8>> {
  List.filled_by(count, _ => {
    length = shortest + rng.below(longest - shortest + 1)
    start = rng.below(genome.size - length + 1)
    is_reversed = rng.chance(0.5)
    errors = rng.below(max_errors + 1)
    misread(edit rng, genome[start..start + length], is_reversed, errors)
  })
}

// A run with what makes chaining hard: repeats, a stretch that's its own reverse complement, a run
// of one letter, duplicates, and fragments that are empty, shorter than a seed or full of errors.
pub fn awkward_run(seed: Int, count: Int) -> List<List<u8>> {
  var rng = random.new(seed)
  repeat = random_letters(edit rng, 40)
  between = random_letters(edit rng, 60)
  genome = concat([repeat, between, repeat, other_strand(repeat), "A".repeat(40), "CA".repeat(20)])
  var texts = sequence(edit rng, genome, count / 2, 0, 120, 12)
  texts.append(sequence(edit rng, genome, count - count / 2, 60, 66, 2))
  texts.append(texts.first_items(count / 8).list())
  rng.shuffle(edit texts)
  texts
}

// A FASTQ record for each fragment, as its four lines. Names and third lines are of every kind.
pub fn fastq_lines(seed: Int, fragments: [List<u8>]) -> List<List<u8>> {
  var rng = random.new(seed), lines = List<List<u8>>()
  for i, letters in fragments {
    name = match rng.below(4) {
      0 => random_letters(edit rng, rng.below(9), "@+ \t\u{0}\u{e9}0019")
      1 => []
      else => copy "run7:{1000 + 37 * i} 1:N:0".bytes
    }

    lines.push(concat(["@", name]))
    lines.push(letters)
    lines.push(concat(["+", name[..name.size * rng.below(2)]]))
    lines.push(random_letters(edit rng, letters.size, "FFFF:@+!~"))
  }

  lines
}

pub fn text_of(lines: [List<u8>]) -> List<u8> { lines.flat_map(line => line + ['\n']) }
