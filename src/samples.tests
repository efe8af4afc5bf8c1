// Test data, and plain versions of the work on letters. Nothing here calls the program's code.
import random

pub fn random_letters(edit rng: random.Rng, length: Int, alphabet: Str = "ACGT") -> List<u8> {
  List.filled_by(length, _ => alphabet[rng.below(alphabet.size)])
}

pub fn other_strand(text: [u8]) -> List<u8> {
  text.reversed().map(letter => match letter {
    'A' => 'T'
    'C' => 'G'
    'G' => 'C'
    'T' => 'A'
    else => letter
  })
}

// The offsets in a fragment at which it differs from a consensus, which has no N.
pub fn plain_mismatches(
  text: [u8],
  consensus: [u8],
  position: Int,
  is_reversed: Bool,
) -> List<Int> {
  covered = consensus[position..position + text.size]
  expected = if is_reversed { other_strand(covered) } else { covered.list() }
  List.filled_by(text.size, i => i).filter(i => text[i] != expected[i])
}

// Copies some of a genome as a sequencer would. `errors` letters are misread, some perhaps as N.
pub fn misread(edit rng: random.Rng, letters: [u8], is_reversed: Bool, errors: Int) -> List<u8> {
  var text = if is_reversed { other_strand(letters) } else { letters.list() }
  for _ in 0..min(errors, text.size) { text[rng.below(text.size)] = "ACGTN"[rng.below(5)] }
  text
}
