import random
import ./samples { random_letters }

test "the store gives back what was added, in order" (seed: u32, shapes: List<(u8, Bool)>) {
  var rng = random.new(seed), store = Store.new(), added = List<(Handle, Int, List<u8>)>()
  for number, (length, has_unknowns) in shapes {
    text = random_letters(edit rng, length, if has_unknowns { "ACGTN" } else { "ACGT" })
    added.push((store.add(text, number), number, text))
  }

  var found = List<(Handle, Int, List<u8>)>()
  store.each((handle, fragment) => {
    var text = List<u8>()
    fragment.spell(edit text)
    found.push((handle, fragment.number, text))
  })

  expect found == added and store.count == shapes.size
}

test "every byte but the five letters is refused, and changes nothing" {
  for byte in 0..256 {
    if "ACGTN".has(u8(byte)) { continue }
    var store = Store.new()
    expect store.add(['A', 'N', u8(byte), 'T'], 0) fails :bad_letter(3)
    expect store.count == 0 and store.size_in_words() == 0
  }
}

test "the longest fragment" {
  var store = Store.new()
  expect store.add("A".repeat(65_536), 0) fails :too_long
  handle = store.add("N".repeat(65_535), 0)
  expect store.get(handle).length == 65_535 and store.size_in_words() == 1 + 2 * 2048
}
