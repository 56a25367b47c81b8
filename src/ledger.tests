import ./fixtures { page_of }

test "pages earn coins, and a fine can leave a debt" {
  var ledger = Ledger.new()
  ledger.record_page(:you, page_of([:king, :sky]))
  ledger.record_jam(:daldam)
  expect Printer.all.map(printer => ledger.account(printer).coins()) == [3, 0, -3]
  expect ledger.pages_printed() == 1 and ledger.leaders() == [:you]
}

test "printers with equal coins share the lead" {
  var ledger = Ledger.new()
  ledger.record_jam(:seokchan)
  expect ledger.leaders() == [:you, :daldam]
}

test "blocking is counted in one direction" {
  var ledger = Ledger.new()
  ledger.record_blocked(:you, [:seokchan, :daldam])
  ledger.record_blocked(:you, [:daldam])
  expect Printer.all.map(holder => ledger.times_blocked(holder, :you)) == [0, 1, 2]
  expect ledger.times_blocked(:you, :daldam) == 0
}
