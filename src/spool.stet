// Bytes that are kept for long, in pages of one size.
//
// A shorter list is rounded up by as much as a quarter, and is put among the lists that come and
// go, where it leaves gaps that can't be used. A page is so large that the allocator maps it by
// itself.

// With the allocator's header, this fills what it maps.
const page_size = (17 << 16) - 4096

// An address counts from the first byte that was ever added.
pub type Spool {
  pages: Deque<List<u8>> = Deque(),
  released_pages: Size = 0,
  pub readonly end: Size = 0,
}

pub fn Spool.new() -> Spool { Spool {} }

// The end of the last page takes no memory until it's written.
pub fn Spool.size_in_bytes(self) -> Size { @end - @released_pages * page_size + 4096 * @pages.size }

pub fn Spool.add(edit self, bytes: [u8]) {
  var rest = bytes
  while not rest.is_empty() {
    if @end % page_size == 0 {
      var page = List<u8>()
      page.reserve_exact(page_size)
      @pages.push_back(page)
    }

    fitting = rest.first_items(page_size - @end % page_size)
    @pages[@pages.size - 1].extend(fitting)
    @end += fitting.size
    rest = rest[fitting.size..]
  }
}

// Appends the bytes from `start` to `end` to `out`.
pub fn Spool.read(self, start: Size, end: Size, edit out: List<u8>) {
  var at = start
  while at < end {
    part = @pages[at / page_size - @released_pages][at % page_size..].first_items(end - at)
    out.extend(part)
    at += part.size
  }
}

pub fn Spool.prefetch(self, address: Size) {
  if @pages.get(address / page_size - @released_pages) is some(page) {
    page.prefetch(address % page_size)
  }
}

// Frees the pages that lie wholly before an address.
pub fn Spool.release(edit self, address: Size) {
  while @released_pages < address / page_size {
    @pages.pop_front()
    @released_pages += 1
  }
}

data Parcel<T: Plain> { label: T, start: Size, end: Size }

// Strings of bytes with a label each, which leave in the order in which they came.
pub type Queue<T: Plain> { bytes: Spool = Spool {}, parcels: Deque<Parcel<T>> = Deque() }

pub fn Queue.new<T: Plain>() -> Queue<T> { Queue<T> {} }

pub fn Queue.count(self) -> Size { @parcels.size }
pub fn Queue.label(self, index: Size) -> T { @parcels[index].label }
pub fn Queue.size_of(self, index: Size) -> Size { @parcels[index].end - @parcels[index].start }

// A parcel has its label in a list with room to grow.
pub fn Queue.size_in_bytes(self) -> Size { @bytes.size_in_bytes() + 128 * @parcels.size }

pub fn Queue.push(edit self, label: T, bytes: [u8]) {
  @parcels.push_back(Parcel { label, start: @bytes.end, end: @bytes.end + bytes.size })
  @bytes.add(bytes)
}

pub fn Queue.bytes_of(self, index: Size) -> List<u8> {
  parcel = @parcels[index]
  var out = List<u8>()
  out.reserve_exact(parcel.end - parcel.start)
  @bytes.read(parcel.start, parcel.end, edit out)
  out
}

// Returns the end of the fewest parcels from `first` on that have `size` bytes, or of them all.
pub fn Queue.end_of_run(self, first: Size, size: Size) -> Size {
  var end = first + 1
  while end < @count() and @parcels[end].start < @parcels[first].start + size { end += 1 }
  end
}

pub fn Queue.discard_first(edit self, count: Size) {
  require count <= @count()

  for _ in 0..count { @parcels.pop_front() }
  @bytes.release(@parcels.first()?.start else @bytes.end)
}

// Moves all of another queue to the end of this one, with never a second copy of much of it.
pub fn Queue.append(edit self, take other: Queue<T>) {
  while other.count() > 0 {
    @push(other.label(0), other.bytes_of(0))
    other.discard_first(1)
  }
}
