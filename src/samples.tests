// Test data, and plain versions of the work on letters. Nothing here calls the program's code.
import random

pub fn random_letters(edit rng: random.Rng, length: Int, alphabet: Str = "ACGT") -> List<u8> {
  List.filled_by(length, _ => alphabet[rng.below(alphabet.size)])
}

pub fn other_strand(text: [u8]) -> List<u8> {
  text.reversed().map(letter => match letter {
    'A' => 'T'
    'C' => 'G'
    'G' => 'C'
    'T' => 'A'
    else => letter
  })
}
