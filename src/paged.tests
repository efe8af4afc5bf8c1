test "a paged list holds what was pushed, across its pages" {
  count = each(0, 1, page_items, 2 * page_items + 1)
  var items = Paged<Size>.new(), drained = List<Size>()
  for i in 0..count { items.push(i) }
  for i in 0..items.size { items.at(i) *= 3 }
  items.drain(item => drained.push(item))
  expect drained == List.filled_by(count, i => 3 * i) and items.size == 0
}
