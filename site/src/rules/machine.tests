expect slab_for(104, 4096) == Slab { pages: 1, records: 39, spare: 40 }
expect slab_for(4096, 4096) == Slab { pages: 1, records: 1, spare: 0 }
expect slab_for(4097, 4096) == Slab { pages: 2, records: 1, spare: 4095 }

test "memory is taken in whole pages" {
  expect memory_for(39, 104, 4096) == 4096
  expect memory_for(40, 104, 4096) == 8192
  expect memory_for(1_000_000, 104, 4096) == 25_642 * 4096
  expect memory_for(3, 5000, 4096) == 6 * 4096
  expect memory_for(3, 0, 4096) == 0
}
