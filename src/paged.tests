test "a paged list holds what was pushed, across its pages" {
  count = each(0, 1, page_items, 2 * page_items + 1)
  var items = Paged<Size>.new()
  for i in 0..count { items.push(i) }
  for i in 0..items.size { items.at(i) *= 3 }
  expect List.filled_by(items.size, i => items.at(i)) == List.filled_by(count, i => 3 * i)
}
