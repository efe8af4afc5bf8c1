// Sorts the fragments into chains, a block at a time.
//
// The first fragment that's still free starts a chain. The chainer then walks along the consensus
// in both directions, and looks up the letters at each position as a seed. The fragments that it
// finds and that join make the consensus longer, so the walk goes on until the overlaps run out.
import bitset { BitSet }
import ./block { Block }
import ./fragments { Fragment, Handle, Store }
import ./pileup { Pileup }
import ./seeds { Hit, Index, Key }

// How many positions are looked up together. With more, they'd run ahead to where few have voted.
const stride = 48

// How much more a block can hold.
pub data Room { fragments: Size = block.max_fragments, letters: Size = block.max_letters }
  where fragments <= block.max_fragments and letters <= block.max_letters

fn Room.has_space_for(self, fragment: Fragment) -> Bool {
  @fragments > 0 and fragment.length <= @letters
}

// Keeps each fragment from being placed twice, and each block within its limits.
type Ledger { taken: BitSet, room: Room = Room {} }

fn Ledger.take_fragment(edit self, handle: Handle, fragment: Fragment) {
  is_new = @taken.add(handle)
  if not is_new { panic("a fragment was placed twice") }
  @room.fragments -= 1
  @room.letters -= fragment.length
}

// A position of the consensus that's being looked up. It's promising if it may find a free
// fragment.
data Probe { position: Int, key: Key, is_promising: Bool }

// Every fragment before `next_start` has been taken.
pub type Chainer {
  index: Index,
  pileup: Pileup,
  ledger: Ledger,
  next_start: Handle?,
  // Scratch space for `gather`. A lead is the index of a probe and a fragment that it may find.
  probes: List<Probe> = [],
  leads: List<(Int, Handle)> = [],
}

// The other methods have to be given the same store.
pub fn Chainer.new(store: Store, mismatch_limit: u8, per_end: seeds.PerEnd) -> Chainer {
  Chainer {
    index: Index(store, per_end),
    pileup: Pileup(mismatch_limit),
    ledger: Ledger { taken: BitSet.of_words(List.filled(store.size_in_words().ceil_div(64), 0)) },
    next_start: store.first(),
  }
}

// Returns none once every fragment has been in a block. `room` has to hold the longest fragment.
pub fn Chainer.next_block(edit self, store: Store, room: Room = Room {}) -> Block? {
  var made = Block {}
  @ledger.room = room
  while @next_start is some(handle) {
    if not @ledger.taken.has(handle) {
      if not @ledger.room.has_space_for(store.get(handle)) { break }
      @add_chain_from(handle, store, edit made)
    }

    @next_start = store.after(handle)
  }

  if @ledger.room != room { return made }
  if @next_start is not none { panic("an empty block has room for any fragment") }
  none
}

fn Chainer.add_chain_from(edit self, handle: Handle, store: Store, edit made: Block) {
  fragment = store.get(handle)
  @ledger.take_fragment(handle, fragment)
  if not @pileup.join(handle, fragment, pileup.origin, false) {
    made.loners.push(handle)  // Its Ns alone are over the limit.
    return
  }

  // The positions from `low` to `high` have been looked up. A walk in one direction can lengthen
  // the consensus in the other too.
  var low = pileup.origin, high = pileup.origin
  loop {
    while high + seeds.length <= @pileup.end {
      next = min(high + stride, @pileup.end - seeds.length + 1)
      @gather(high, next, store)
      high = next
    }

    if low == @pileup.start { break }
    while low > @pileup.start {
      next = max(low - stride, @pileup.start)
      @gather(next, low, store)
      low = next
    }
  }

  if @pileup.finish(store, edit made.loners) is some(linked) { made.chains.push(linked) }
}

// Offers the chain every free fragment that has a seed at one of these positions of the consensus.
//
// A lookup is four cache misses, each of which needs the one before. So each step is done for all
// of the positions before the next is, and it prefetches what the next will read.
fn Chainer.gather(edit self, low: Int, high: Int, store: Store) {
  @probes.clear()
  for position in low..high {
    key = seeds.key_at(@pileup.letters, position)
    @index.prefetch_bucket(key)
    @probes.push(Probe { position, key, is_promising: false })
  }

  @probes.retain(probe => @index.may_have(probe.key))
  for probe in @probes { @index.prefetch_entries(probe.key) }

  @leads.clear()
  for i, edit probe in @probes {
    probe.is_promising = @index.preview(probe.key, handle => {
      @ledger.taken.key().prefetch(handle / 64)
      @leads.push((i, handle))
    })
  }

  for (i, handle) in @leads {
    if not @ledger.taken.has(handle) {
      store.prefetch(handle)
      @probes[i].is_promising = true
    }
  }

  for probe in @probes {
    if not probe.is_promising { continue }
    @index.search(probe.key, hit => {
      @ledger.taken.has(hit.handle) or offer(hit, probe.position, store, edit @pileup, edit @ledger)
    })
  }
}

fn offer(
  hit: Hit,
  seed_position: Int,
  store: Store,
  edit pile: Pileup,
  edit ledger: Ledger,
) -> Bool {
  fragment = store.get(hit.handle)
  position = hit.position(seed_position, fragment.length)
  has_joined = ledger.room.has_space_for(fragment)
    and pile.join(hit.handle, fragment, position, hit.is_reversed)
  if has_joined { ledger.take_fragment(hit.handle, fragment) }
  has_joined
}
