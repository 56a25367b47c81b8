import ./fixtures { page_of }
import ./font { Character }

test "pages earn coins, and a fine can leave a debt" {
  var ledger = Ledger.new()
  ledger.record_page(:you, page_of([:king, :sky]))
  ledger.record_jam(:daldam)
  expect Printer.all.map(printer => ledger.account(printer).coins()) == [3, 0, -3]
  expect ledger.pages_printed() == 1 and ledger.leaders() == [:you]
}

test "a sale moves its price from the buyer to the seller, even into debt" {
  var ledger = Ledger.new()
  ledger.record_sale(:you, Sale {
    character: each(Character.king, Character.bell),
    seller: :daldam,
  })

  ledger.record_sale(:seokchan, Sale { character: each(Character.all[..4]), seller: :daldam })
  expect Printer.all.map(printer => ledger.account(printer).coins()) == [-2, -1, 3]
  expect ledger.leaders() == [:daldam]
}

test "printers with equal coins share the lead" {
  var ledger = Ledger.new()
  ledger.record_jam(:seokchan)
  expect ledger.leaders() == [:you, :daldam]
}

test "blocking is counted in one direction" {
  var ledger = Ledger.new()
  ledger.record_blocked(:you, [:seokchan, :daldam])
  ledger.record_blocked(:you, [:daldam])
  expect Printer.all.map(holder => ledger.times_blocked(holder, :you)) == [0, 1, 2]
  expect ledger.times_blocked(:you, :daldam) == 0
}
