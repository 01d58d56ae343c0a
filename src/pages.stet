// Keeps each dump's original bytes in pages, so that a part of it can be read without the rest.
import server/store

pub const page_bytes = 64 << 10

// The key is the truck, the dump's number and the page's index.
pub type Pages = store.Table<(Text, Int, Int), List<u8>, store.OnDisk>

// The byte that's stored for a position in a dump, if there is one.
pub spec fn byte_at(pages: Pages, truck: Str, dump: Int, position: Int) -> u8? {
  page = try pages.row((truck, dump, position / page_bytes))
  page.get(position % page_bytes)
}

// Whether the pages of a dump of `size` bytes are all there, and each is the right size.
pub fn is_whole(pages: Pages, truck: Str, dump: Int, size: Size) -> Bool {
  claim result == has_all(pages, truck, dump, size)

  for index in 0..size.ceil_div(page_bytes) {
    found = pages.read((truck, dump, index), page => Int(page.size))
    if found != some(min(page_bytes, size - index * page_bytes)) { return false }
  }

  true
}

pub spec fn has_all(pages: Pages, truck: Str, dump: Int, size: Size) -> Bool {
  every index in 0..size.ceil_div(page_bytes) {
    pages.row((truck, dump, index)) is some(page)
      and index * page_bytes + page.size == min((index + 1) * page_bytes, size)
  }
}

// Whether a dump of `size` bytes has a page with this index.
pub fn is_inside(index: Int, size: Size) -> Bool { 0 <= index < size.ceil_div(page_bytes) }

pub spec fn differ_only_in(a: Pages, b: Pages, truck: Str, dump: Int) -> Bool {
  every key: (Text, Int, Int) {
    (key.0 == truck and key.1 == dump) or identical(a.row(key), b.row(key))
  }
}

pub fn save(edit pages: Pages, truck: Str, dump: Int, bytes: [u8]) {
  claim every position, byte in bytes { byte_at(pages, truck, dump, position) == byte }
  claim has_all(pages, truck, dump, bytes.size)
  claim differ_only_in(pages, old pages, truck, dump)

  for index in 0..bytes.size.ceil_div(page_bytes) {
    // No other dump's pages are touched.
    invariant differ_only_in(pages, old pages, truck, dump)

    // Each page so far has its part of the bytes.
    invariant every i in 0..index {
      pages.row((truck, dump, i)) is some(page)
        and page == bytes[i * page_bytes..min((i + 1) * page_bytes, bytes.size)]
    }

    start = index * page_bytes
    pages.insert((truck, dump, index), copy bytes[start..min(start + page_bytes, bytes.size)])
  }
}

// Returns the bytes from `start` up to `end`, which have to be inside the dump.
pub fn read(pages: Pages, truck: Str, dump: Int, start: Int, end: Int) -> List<u8> {
  require 0 <= start <= end
  claim result.size == end - start
  claim every i, byte in result { byte_at(pages, truck, dump, start + i) == byte }

  var bytes = List<u8>(), at = start
  bytes.reserve(end - start)
  while at < end {
    page = pages.get((truck, dump, at / page_bytes)) else panic("a dump has all its pages")
    skipped = at % page_bytes
    count = min(end - at, page_bytes - skipped)
    bytes.extend(page[skipped..skipped + count])
    at += count
  }

  bytes
}
