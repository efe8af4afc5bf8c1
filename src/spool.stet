// Bytes that are kept for long, in pages of one size.
//
// A shorter list is rounded up by as much as a quarter, and is put among the lists that come and
// go, where it leaves gaps that can't be used. A page is so large that the allocator maps it by
// itself.

// With the allocator's header, this fills what it maps.
const page_size = (17 << 16) - 4096

// An address counts from the first byte that was ever added.
pub type Spool {
  pages: Deque<List<u8>> = Deque(),
  released_pages: Size = 0,
  pub readonly end: Size = 0,
  pub readonly added: ProofOnly<List<u8>> = proof_only([]),
}
  claim @added.size == @end and @released_pages * page_size <= @end
  claim hold(@pages.items(), @released_pages, @added)

spec fn hold(pages: [List<u8>], released: Int, added: [u8]) -> Bool {
  released >= 0
    and released + pages.size == added.size.ceil_div(page_size)
    and every i, page in pages {
      page == added[(released + i) * page_size..min((released + i + 1) * page_size, added.size)]
    }
}

pub fn Spool.new() -> Spool { Spool {} }

// The end of the last page takes no memory until it's written.
pub fn Spool.size_in_bytes(self) -> Size { @end - @released_pages * page_size + 4096 * @pages.size }

pub fn Spool.add(edit self, bytes: [u8]) {
  claim @added == old @added + bytes and @released_pages == old @released_pages

  var rest = bytes
  while not rest.is_empty() {
    invariant @added + rest == old @added + bytes and @added.size == @end >= old @end
    invariant hold(@pages.items(), @released_pages, @added)

    if @end % page_size == 0 {
      var page = List<u8>()
      page.reserve_exact(page_size)
      @pages.push_back(page)
    }

    fitting = rest.first_items(page_size - @end % page_size)
    @pages[@pages.size - 1].extend(fitting)
    @end += fitting.size
    @added = proof_only(@added + fitting)
    rest = rest[fitting.size..]
  }
}

// Appends the bytes from `start` to `end` to `out`.
pub fn Spool.read(self, start: Size, end: Size, edit out: List<u8>) {
  claim if start <= end <= @end { out == old out + @added[start..end] }

  var at = start
  while at < end {
    part = @pages[at / page_size - @released_pages][at % page_size..].first_items(end - at)
    out.extend(part)
    at += part.size
  }
}

pub fn Spool.prefetch(self, address: Size) {
  if @pages.get(address / page_size - @released_pages) is some(page) {
    page.prefetch(address % page_size)
  }
}

// Frees the pages that lie wholly before an address.
pub fn Spool.release(edit self, address: Size) {
  require address <= @end
  claim @added == old @added

  while @released_pages < address / page_size {
    @pages.pop_front()
    @released_pages += 1
  }
}

data Parcel<T: Plain> { label: T, start: Size, end: Size }

// Strings of bytes with a label each, which leave in the order in which they came.
pub type Queue<T: Plain> { bytes: Spool = Spool {}, parcels: Deque<Parcel<T>> = Deque() }
  claim every parcel in @parcels.items() { parcel.start <= parcel.end <= @bytes.end }

pub spec data Item<T: Exact> { label: T, bytes: List<u8> }

// What's in a queue, from its first parcel to its last.
pub spec fn Queue.items(self) -> List<Item<T>> {
  opaque

  claim result.size == @parcels.size
  claim every i in 0..result.size {
    identical(result[i], Item {
      label: @parcels[i].label,
      bytes: @bytes.added[@parcels[i].start..@parcels[i].end],
    })
  }

  @parcels.items()
    .map(parcel => Item { label: parcel.label, bytes: @bytes.added[parcel.start..parcel.end] })
}

pub fn Queue.new<T: Plain>() -> Queue<T> {
  claim result.items().is_empty()

  Queue<T> {}
}

pub fn Queue.count(self) -> Size { @parcels.size }
pub fn Queue.label(self, index: Size) -> T { @parcels[index].label }
pub fn Queue.size_of(self, index: Size) -> Size { @parcels[index].end - @parcels[index].start }

// A parcel has its label in a list with room to grow.
pub fn Queue.size_in_bytes(self) -> Size { @bytes.size_in_bytes() + 128 * @parcels.size }

pub fn Queue.push(edit self, label: T, bytes: [u8]) {
  claim identical(@items(), (old self).items() + [Item { label, bytes }])

  start = @bytes.end
  @bytes.add(bytes)
  @parcels.push_back(Parcel { label, start, end: @bytes.end })
}

pub fn Queue.bytes_of(self, index: Size) -> List<u8> {
  claim index < @items().size and result == @items()[index].bytes

  parcel = @parcels[index]
  var out = List<u8>()
  out.reserve_exact(parcel.end - parcel.start)
  @bytes.read(parcel.start, parcel.end, edit out)
  out
}

// Returns the end of the fewest parcels from `first` on that have `size` bytes, or of them all.
pub fn Queue.end_of_run(self, first: Size, size: Size) -> Size {
  var end = first + 1
  while end < @count() and @parcels[end].start < @parcels[first].start + size { end += 1 }
  end
}

pub fn Queue.discard_first(edit self, count: Size) {
  require count <= @count()
  claim identical(@items(), (old self).items()[count..])

  for _ in 0..count { @parcels.pop_front() }
  @bytes.release(@parcels.first()?.start else @bytes.end)
}

// Moves all of another queue to the end of this one, with never a second copy of much of it.
pub fn Queue.append(edit self, take other: Queue<T>) {
  claim identical(@items(), (old self).items() + (old other).items())

  while other.count() > 0 {
    invariant identical(@items() + other.items(), (old self).items() + (old other).items())

    @push(other.label(0), other.bytes_of(0))
    other.discard_first(1)
  }
}
