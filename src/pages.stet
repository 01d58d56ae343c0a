// Keeps each dump's original bytes in pages, so that a part of it can be read without the rest.
import server/store

const page_bytes = 64 << 10

// The key is the truck, the dump's number and the page's index.
pub type Pages = store.Table<(Text, Int, Int), List<u8>, store.OnDisk>

pub fn save(edit pages: Pages, truck: Str, dump: Int, bytes: [u8]) {
  for index in 0..bytes.size.ceil_div(page_bytes) {
    start = index * page_bytes
    pages.insert((truck, dump, index), copy bytes[start..min(start + page_bytes, bytes.size)])
  }
}

// Returns the bytes from `start` up to `end`, which have to be inside the dump.
pub fn read(pages: Pages, truck: Str, dump: Int, start: Int, end: Int) -> List<u8> {
  var bytes = List<u8>(), at = start
  bytes.reserve(end - start)
  while at < end {
    page = pages.get((truck, dump, at / page_bytes)) else panic("a dump has all its pages")
    skipped = at % page_bytes
    count = min(end - at, page_bytes - skipped)
    bytes.extend(page[skipped..skipped + count])
    at += count
  }

  bytes
}
