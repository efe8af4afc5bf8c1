import random
import ./helpers { batch_of, texts_in }
import ./samples { other_strand, random_letters }

test "a shelf gives back the fragments that were chosen" (seed: u32, shapes: List<(u8, Bool)>) {
  var rng = random.new(seed)
  texts = shapes.map(((length, has_unknowns)) => {
    random_letters(edit rng, length, if has_unknowns { "ACGTN" } else { "ACGT" })
  })

  source = batch_of(texts)
  var chosen = source.fragments.filter(_ => rng.chance(0.7))
  if rng.chance(0.3) { rng.shuffle(edit chosen) }
  var shelf = Shelf(source, chosen)
  shelf.label.first_number = 100
  back = shelf.batch()
  expect texts_in(back) == chosen.map(fragment => texts[fragment.number])
  expect texts_in(back, is_reversed: true) == texts_in(back).map(text => other_strand(text))
  expect back.fragments.map(fragment => fragment.number)
    == chosen.map(fragment => fragment.number + 100)
}

test "fragments of one length take one byte besides their letters, unless they're far apart" {
  source = batch_of(List.filled(200, copy "ACGTACGT".bytes))
  chosen = [1, 2, 65, 129, 130].map(i => source.fragments[i])
  shelf = Shelf(source, chosen)
  expect shelf.batch().fragments.map(fragment => fragment.number) == [1, 2, 65, 129, 130]
  expect shelf.bytes.size == 5 * (1 + 2) + 2 + 4 + 8
}
