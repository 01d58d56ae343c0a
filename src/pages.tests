test "any part of a dump reads back, on either side of a page's edge" {
  size = 2 * page_bytes + each(0, 1, 100)
  bytes = List.filled_by(size, i => u8(i % 251))
  var pages: Pages = store.Table()
  save(edit pages, "T1", 1, bytes)
  save(edit pages, "T1", 2, "another dump")

  edges = [0, 1, page_bytes - 1, page_bytes, page_bytes + 1, 2 * page_bytes, size]
  for start in edges {
    for end in edges {
      if start <= end { expect read(pages, "T1", 1, start, end) == bytes[start..end] }
    }
  }
}

test "a dump isn't whole if any one page is missing or short" {
  size = 2 * page_bytes + each(1, page_bytes)
  var pages: Pages = store.Table()
  save(edit pages, "T1", 1, List.filled(size, u8(7)))
  expect is_whole(pages, "T1", 1, size)

  index = each(0..3)
  expect pages.update(("T1", 1, index), page => page.truncate(page.size - 1))
  expect not is_whole(pages, "T1", 1, size)
  pages.remove(("T1", 1, index))
  expect not is_whole(pages, "T1", 1, size)
}
