test "any part of a dump reads back, on either side of a page's edge" {
  size = 2 * page_bytes + each(0, 1, 100)
  bytes = List.filled_by(size, i => u8(i % 251))
  var pages: Pages = store.Table()
  save(edit pages, "T1", 1, bytes)
  save(edit pages, "T1", 2, "another dump")

  edges = [0, 1, page_bytes - 1, page_bytes, page_bytes + 1, 2 * page_bytes, size]
  for start in edges {
    for end in edges {
      if start <= end { expect read(pages, "T1", 1, start, end) == bytes[start..end] }
    }
  }
}
