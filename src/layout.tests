fn one_row(cell: Str) -> Text { tabulate([Row { cells: [cell], entries: ["a", "b c"] }], []) }

test "a row may take all 80 columns" {
  cell = "x".repeat(73)
  expect one_row(cell) == "{cell}  a b c"
}

test "an entry that would end in column 81 goes on whole, under the first" {
  cell = "x".repeat(74)
  expect one_row(cell) == "{cell}  a\n{" ".repeat(74)}  b c"
}
