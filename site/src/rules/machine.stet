// An invented machine, and how records fill its memory pages.
import json { Json }
import ./limits { max_copies }

pub type LineSize = Int where it is 16 | 32 | 64 | 128 | 256

// The smallest page is a multiple of every alignment and line size, so a record that starts a page
// is aligned, and starts a cache line.
pub type PageSize = Int where it is 4096 | 8192 | 16_384 | 32_768 | 65_536

// How many times the record exists in memory.
pub type Copies = Int where 1 <= it <= max_copies

pub data Machine is Json { name: Text, line_size: LineSize, page_size: PageSize }

// Records lie end to end in a slab, and none is split between two. A slab is one page, unless the
// record is too large for that. Then it's the fewest pages that hold one record.
pub data Slab { pages: Int, records: Int, spare: Int } where pages >= 1 and records >= 1

pub fn slab_for(record_size: Int, page_size: PageSize) -> Slab {
  require record_size >= 1

  // The records fit, and one more wouldn't.
  claim result.records * record_size + result.spare == result.pages * page_size
  claim 0 <= result.spare < record_size
  claim if record_size <= page_size { result.pages == 1 } else { result.records == 1 }

  // No page is taken for nothing.
  claim result.spare < page_size

  if record_size <= page_size {
    return Slab { pages: 1, records: page_size / record_size, spare: page_size % record_size }
  }

  pages = record_size.ceil_div(page_size)
  Slab { pages, records: 1, spare: pages * page_size - record_size }
}

// How many records this many pages can hold.
spec fn room_in(pages: Int, record_size: Int, page_size: PageSize) -> Int {
  require record_size >= 1

  if record_size <= page_size {
    pages * (page_size / record_size)
  } else {
    pages / record_size.ceil_div(page_size)
  }
}

// The bytes of all the pages that this many records need.
pub fn memory_for(copies: Copies, record_size: Int, page_size: PageSize) -> Int {
  require record_size >= 0

  // Nobody is promised less memory than the records themselves take.
  claim result >= copies * record_size

  // It's whole pages. They hold every copy, and one fewer wouldn't.
  claim result % page_size == 0
  claim if record_size == 0 {
    result == 0
  } else {
    room_in(result / page_size - 1, record_size, page_size)
      < copies
      <= room_in(result / page_size, record_size, page_size)
  }

  if record_size == 0 { return 0 }
  slab = slab_for(record_size, page_size)
  copies.ceil_div(slab.records) * slab.pages * page_size
}

// So what a tighter order frees, and what a new field costs, is never negative.
pub proof fn smaller_never_takes_more(
  copies: Copies,
  smaller: Size,
  larger: Size,
  page_size: PageSize,
) {
  require smaller <= larger
  claim memory_for(copies, smaller, page_size) <= memory_for(copies, larger, page_size)

  if smaller > 0 {
    spec fewer = memory_for(copies, smaller, page_size) / page_size - 1
    spec enough = memory_for(copies, larger, page_size) / page_size
    if enough <= fewer { more_room(enough, fewer, larger, smaller, page_size) }
  }
}

// More pages hold at least as many records, all the more if the records are smaller.
proof fn more_room(few: Int, many: Int, larger: Int, smaller: Int, page_size: PageSize) {
  require 0 <= few <= many and 1 <= smaller <= larger
  claim room_in(few, larger, page_size) <= room_in(many, smaller, page_size)

  if larger <= page_size {
    larger_quotient(page_size, page_size, larger, smaller)
  } else if smaller > page_size {
    larger_quotient(few, many, larger.ceil_div(page_size), smaller.ceil_div(page_size))
  }
}

proof fn larger_quotient(few: Int, many: Int, larger: Int, smaller: Int) {
  require 0 <= few <= many and 1 <= smaller <= larger
  claim few / larger <= many / smaller
}
