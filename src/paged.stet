// A list that grows a page at a time. An ordinary one takes up to three times its size as it grows.

const page_items = 1 << 12

pub type Paged<T> { pages: List<List<T>> = [], pub readonly size: Size = 0 }

pub fn Paged.new<T>() -> Paged<T> { Paged<T> {} }

pub inline fn Paged.at(self, index: Size) -> edit T {
  @pages[index / page_items][index % page_items]
}

pub inline fn Paged.prefetch(self, index: Size) {
  if @pages.get(index / page_items) is some(page) { page.prefetch(index % page_items) }
}

pub inline fn Paged.push(edit self, take item: T) {
  if @size % page_items == 0 {
    var page = List<T>()
    page.reserve_exact(page_items)
    @pages.push(page)
  }

  @pages[@size / page_items].push(item)
  @size += 1
}
