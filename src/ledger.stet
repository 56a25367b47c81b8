// The record of pages, sales, fines and who blocked whom.
import ./pages { Page }
import ./shop { Effect, Printer, Sale }

pub const fine = 3

// `trade` is the coins from sales, less those spent. `blocked_by` counts the turns that each
// printer, by seat, left this one with no safe pick.
pub data Account {
  pages: Int = 0,
  earned: Int = 0,
  trade: Int = 0,
  jams: Int = 0,
  blocked_by: [Int; 3] = [0; 3],
}

pub type Ledger { accounts: [Account; 3] }
  // Trade makes no coins and loses none.
  claim @account(:you).trade + @account(:seokchan).trade + @account(:daldam).trade == 0

// What a printer has made by printing and by trade, less 3 coins for each jam.
pub spec fn purse(account: Account) -> Int { account.earned + account.trade - 3 * account.jams }

// This is wider than the counts, so that a rival can compare purses with no risk of overflow.
pub fn Account.coins(self) -> i128 {
  claim result == purse(self)

  i128(@earned) + @trade - i128(@jams) * fine
}

pub fn Ledger.new() -> Ledger { Ledger { accounts: [Account {}; 3] } }

pub fn Ledger.account(self, printer: Printer) -> Account { @accounts[Int(printer)] }

pub fn Ledger.record_page(edit self, printer: Printer, page: Page) {
  edit account = @accounts[Int(printer)]
  account.pages += 1
  account.earned += page.pay()
}

pub fn Ledger.record_jam(edit self, printer: Printer) { @accounts[Int(printer)].jams += 1 }

pub fn Ledger.record_sale(edit self, buyer: Printer, sale: Sale) {
  claim every printer: Printer {
    before = (old self).account(printer)
    paid = if printer == buyer { sale.character.price } else { 0 }
    received = if printer == sale.seller { sale.character.price } else { 0 }
    @account(printer).trade == before.trade + received - paid
      and @account(printer) == Account { ..before, trade: @account(printer).trade }
  }

  @accounts[Int(buyer)].trade -= sale.character.price
  @accounts[Int(sale.seller)].trade += sale.character.price
}

pub fn Ledger.record_effect(edit self, printer: Printer, effect: Effect) {
  spec before = (old self).account(printer)
  claim @account(printer).pages == before.pages + (if effect is :printed(_) { 1 } else { 0 })
  claim @account(printer).earned
    == before.earned + (if effect is :printed(page) { page.pay() } else { 0 })
  claim @account(printer).jams == before.jams + (if effect is :jammed(_) { 1 } else { 0 })
  claim @account(printer).trade == before.trade
    and @account(printer).blocked_by == before.blocked_by
  claim every other: Printer {
    other == printer or @account(other) == (old self).account(other)
  }

  match effect {
    :set => {}
    :printed(page) => @record_page(printer, page)
    :jammed(_) => @record_jam(printer)
  }
}

pub fn Ledger.record_blocked(edit self, printer: Printer, blockers: [Printer]) {
  spec before = (old self).account(printer)
  claim every holder: Printer {
    @times_blocked(holder, printer)
      == before.blocked_by[Int(holder)] + (if blockers.has(holder) { 1 } else { 0 })
  }

  claim @account(printer) == Account { ..before, blocked_by: @account(printer).blocked_by }
  claim every other: Printer {
    other == printer or @account(other) == (old self).account(other)
  }

  for holder in Printer.all {
    if blockers.has(holder) { @accounts[Int(printer)].blocked_by[Int(holder)] += 1 }
  }
}

pub fn Ledger.times_blocked(self, holder: Printer, printer: Printer) -> Int {
  @account(printer).blocked_by[Int(holder)]
}

pub fn Ledger.pages_printed(self) -> Int {
  claim result == @account(:you).pages + @account(:seokchan).pages + @account(:daldam).pages

  @accounts.sum(account => account.pages)
}

// The printers with the most coins.
pub fn Ledger.leaders(self) -> List<Printer> {
  claim not result.is_empty()
  claim every printer: Printer {
    result.has(printer)
      == every other: Printer { purse(@account(other)) <= purse(@account(printer)) }
  }

  Printer.all.filter(printer => @accounts.all(other => other.coins() <= @account(printer).coins()))
}
