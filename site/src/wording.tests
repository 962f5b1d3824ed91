import ./rules/machine { Copies }
import ./rules/samples { Sample }

// Wren's pages are 4,096 bytes.
fn on_wren(smaller: Int, larger: Int, copies: Copies) -> Text {
  memory_between(smaller, larger, Record { ..Sample.blank.record(), copies }, :right)
}

test "of the reasons for no more memory, the first that's true is given" {
  expect on_wren(804, 808, 1) == "0 B (still 5 per page)"
  expect on_wren(2049, 4096, 7) == "0 B (still 1 per page)"
  expect on_wren(4097, 8192, 7) == "0 B (still 2 pages each)"

  // Seven records take two pages, whether five fit in one or four.
  expect on_wren(808, 1000, 7) == "0 B (still 2 pages in all)"
}

test "no reason is given where there's more memory" {
  expect on_wren(4096, 4097, 1) == "4.0 KiB"
  expect on_wren(0, 1, 1) == "4.0 KiB"
}
