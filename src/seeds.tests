import random
import ./samples { awkward_run, other_strand, random_letters }

fn key_of(text: [u8], position: Int = 0) -> Key {
  var words = List<u64>()
  bases.pack(text, edit words)
  key_at(words, position)
}

fn store_of(texts: [List<u8>]) -> Store {
  var store = Store.new()
  for number, text in texts { store.add(text, number) }
  store
}

// Returns the handles that a search offers. It uses up those that `is_used` chooses.
fn offered(edit index: Index, key: Key, is_used: fn(Handle) -> Bool) -> List<Handle> {
  var handles = List<Handle>()
  index.search(key, hit => {
    handles.push(hit.handle)
    is_used(hit.handle)
  })

  handles
}

test count_in {
  20, 2  => 0
  21, 2  => 2
  42, 2  => 2
  43, 2  => 4
  100, 1 => 2
  100, 2 => 4
}

test "each seed finds its fragment's place and strand" (
  seed: u32,
  size: u8,
  per_end: PerEnd,
  is_reversed: Bool,
) {
  var rng = random.new(seed)
  genome = random_letters(edit rng, 300)
  covered = genome[17..17 + Int(size)]
  var index =
    Index(store_of([if is_reversed { other_strand(covered) } else { covered.list() }]), per_end)

  // Other letters can share a seed's fingerprint by chance, so there may be wrong places too.
  var places = List<(Int, Bool)>()
  for at in 0..=genome.size - length {
    index.search(key_of(genome, at), hit => {
      places.push((hit.position(at, size), hit.is_reversed))
      false
    })
  }

  expect places.count(place => place == (17, is_reversed)) == count_in(size, per_end)
}

test "an entry that's used up isn't offered again, and the others are" {
  var rng = random.new(1)
  text = random_letters(edit rng, 30)
  var index = Index(store_of(List.filled(4, text)), 1)
  expect offered(edit index, key_of(text), handle => handle == 2 or handle == 6) == [0, 2, 4, 6]
  expect offered(edit index, key_of(text), _ => false).sorted() == [0, 4]
}

test "a search gives up only on entries that it can't use" {
  var index = Index(store_of(List.filled(500, copy "A".repeat(30).bytes)), 1)
  expect offered(edit index, key_of("T".repeat(21)), _ => false).size == patience
  expect offered(edit index, key_of("T".repeat(21)), _ => true).size == 1000
}

test "the filter and the preview hide nothing that a search offers" (seed: u32, count: u8) {
  texts = awkward_run(seed, count % 64).filter(text => text.size >= length)
  var index = Index(store_of(texts), 2)
  for text in texts {
    key = key_of(text)
    var previewed = List<Handle>()
    may_be_more = index.preview(key, handle => previewed.push(handle))
    handles = offered(edit index, key, _ => false)
    expect index.may_have(key)
    expect if may_be_more { handles.starts_with(previewed) } else { handles == previewed }
  }
}
