// Where every piece of type is. Only this module can move one.
import ./font { Character }
import ./pages { Page }

// The printers, in the order of their turns.
pub type Printer = you | seokchan | daldam

pub fn Printer.next(self) -> Printer {
  match self {
    :you => :seokchan
    :seokchan => :daldam
    :daldam => :you
  }
}

// The one purchase that goes with each page. It's `returned` once a jam or a swap has sent the
// piece back.
pub type Purchase = unused | held(Character) | returned

// A page that has been claimed, and the pieces that are set in it so far.
pub data OpenPage { page: Page, pieces: List<Character> = [], purchase: Purchase = :unused }

// Another page, holding those of this one's pieces that it has a place for. Of two like pieces, a
// bought one moves over first.
pub fn OpenPage.moved_to(self, page: Page) -> OpenPage {
  claim every c: Character {
    c.count_in(result.pieces) == min(c.count_in(@pieces), c.count_in(page.text))
  }

  pieces = font.pieces_by(c => min(c.count_in(@pieces), c.count_in(page.text)))
  loses_bought = @purchase is :held(bought) and bought.count_in(page.text) == 0
  OpenPage { page, pieces, purchase: if loses_bought { :returned } else { @purchase } }
}

// The pieces that another page has no place for.
pub fn OpenPage.left_out_of(self, page: Page) -> List<Character> {
  claim every c: Character {
    c.count_in(result) == max(c.count_in(@pieces) - c.count_in(page.text), 0)
  }

  font.pieces_by(c => max(c.count_in(@pieces) - c.count_in(page.text), 0))
}

pub data Sale { character: Character, seller: Printer }

pub type Shop { pub readonly case: List<Character>, benches: [OpenPage?; 3] }
  // Every piece of type is in the case or in exactly one page.
  claim every character: Character {
    @in_case(character)
        + @held(:you, character)
        + @held(:seokchan, character)
        + @held(:daldam, character)
      == character.cast
  }

  // Nobody holds a piece that their page has no place for.
  claim every printer: Printer, character: Character { @lacks(printer, character) >= 0 }

  // A piece that's marked as bought is still in its buyer's page.
  claim every printer: Printer, character: Character { @for_sale(printer, character) >= 0 }

// `stuck` are the printers who could never have finished, and `returned` is the culprit's type.
pub data Jam { stuck: List<Printer>, returned: List<Character> }

// What comes of setting type in a page, whether by a pick, a purchase or a swap.
pub type Effect = set | printed(Page) | jammed(Jam)

pub fn Shop.new() -> Shop {
  Shop { case: font.every_piece(), benches: [none, none, none] }
}

pub fn Shop.bench(self, printer: Printer) -> read OpenPage? { @benches[Int(printer)] }

pub fn Shop.has_page(self, printer: Printer) -> Bool { @bench(printer) is not none }

pub fn Shop.in_case(self, character: Character) -> Size { character.count_in(@case) }

pub fn Shop.held(self, printer: Printer, character: Character) -> Size {
  open = @bench(printer) else return 0
  character.count_in(open.pieces)
}

// How many more pieces of the character the printer's page needs.
pub fn Shop.lacks(self, printer: Printer, character: Character) -> Int {
  open = @bench(printer) else return 0
  character.count_in(open.page.text) - character.count_in(open.pieces)
}

pub fn Shop.needs_type(self, printer: Printer) -> Bool {
  // A page is finished exactly when it holds a piece for every character of its text.
  claim result
    == (@bench(printer) is some(open) and not is_permutation(open.pieces, open.page.text))

  Character.all.any(character => @lacks(printer, character) > 0)
}

// Whether one piece of this character is all that the printer's page still needs.
pub fn Shop.is_last_piece(self, printer: Printer, character: Character) -> Bool {
  Character.all.all(c => @lacks(printer, c) == (if c == character { 1 } else { 0 }))
}

pub fn Shop.can_pick(self, printer: Printer, character: Character) -> Bool {
  @lacks(printer, character) > 0 and @in_case(character) > 0
}

// Whether the case has any piece, safe or not, for the printer's page.
pub fn Shop.has_pick(self, printer: Printer) -> Bool {
  claim result == any c: Character { @lacks(printer, c) > 0 and @in_case(c) > 0 }

  Character.all.any(character => @can_pick(printer, character))
}

pub fn Shop.purchase(self, printer: Printer) -> Purchase { @bench(printer)?.purchase else :unused }

pub fn Shop.has_bought(self, printer: Printer) -> Bool { @purchase(printer) != :unused }

// Every piece in a page is for sale, unless it was bought.
pub fn Shop.for_sale(self, printer: Printer, character: Character) -> Int {
  @held(printer, character) - (if @purchase(printer) == :held(character) { 1 } else { 0 })
}

pub fn Shop.can_buy(self, buyer: Printer, sale: Sale) -> Bool {
  // It takes an unused purchase, a piece in brackets, and another page's piece that wasn't bought.
  spec c = sale.character
  claim result
    == (sale.seller != buyer
      and @bench(buyer) is some(own)
      and own.purchase is :unused
      and c.count_in(own.pieces) + c.count_in(@case) < c.count_in(own.page.text)
      and @bench(sale.seller) is some(theirs)
      and c.count_in(theirs.pieces) >= (if theirs.purchase == :held(c) { 2 } else { 1 }))

  not @has_bought(buyer)
    and @lacks(buyer, sale.character) > @in_case(sale.character)
    and sale.seller != buyer
    and @for_sale(sale.seller, sale.character) > 0
}

// Every purchase that the printer may make, safe or not.
pub fn Shop.sales(self, buyer: Printer) -> List<Sale> {
  claim every sale: Sale { result.has(sale) == @can_buy(buyer, sale) }

  possible =
    Character.all.flat_map(character => Printer.all.map(seller => Sale { character, seller }))

  // No purchase is left out before the filter.
  prove every sale: Sale { possible.has(sale) }
  possible.filter(sale => @can_buy(buyer, sale))
}

// Whether the pages can be finished in this order, each from the case and the type that the earlier
// ones give back. A printer with no page needs nothing and gives nothing back.
pub spec fn Shop.order_works(self, first: Printer, second: Printer, third: Printer) -> Bool {
  opaque
  every c: Character {
    @lacks(first, c) <= @in_case(c)
      and @lacks(second, c) <= @in_case(c) + @held(first, c)
      and @lacks(third, c) <= @in_case(c) + @held(first, c) + @held(second, c)
  }
}

pub spec fn Shop.some_order_works(self) -> Bool {
  @order_works(:you, :seokchan, :daldam)
    or @order_works(:you, :daldam, :seokchan)
    or @order_works(:seokchan, :you, :daldam)
    or @order_works(:seokchan, :daldam, :you)
    or @order_works(:daldam, :you, :seokchan)
    or @order_works(:daldam, :seokchan, :you)
}

// Tries finishing the pages in this order, and returns who is left when one can't be finished.
fn Shop.left_over(self, first: Printer, second: Printer, third: Printer) -> List<Printer> {
  require first != second and first != third and second != third
  claim result.is_empty() == @order_works(first, second, third)

  if Character.all.any(c => @lacks(first, c) > @in_case(c)) { return [first, second, third] }
  if Character.all.any(c => @lacks(second, c) > @in_case(c) + @held(first, c)) {
    return [second, third]
  }

  proof last_can_finish(self, first, second, third)
  []
}

// The printers who are left over by the order that gets furthest.
fn Shop.stuck_printers(self) -> List<Printer> {
  claim result.is_empty() == @some_order_works()

  attempts = [
    @left_over(:you, :seokchan, :daldam),
    @left_over(:you, :daldam, :seokchan),
    @left_over(:seokchan, :you, :daldam),
    @left_over(:seokchan, :daldam, :you),
    @left_over(:daldam, :you, :seokchan),
    @left_over(:daldam, :seokchan, :you),
  ]
  attempts.min_by(printers => printers.size) else panic("there are six orders")
}

// The shop just after a piece has moved to the printer's page, before any printing or jam.
pub fn Shop.with_piece_set(self, printer: Printer, character: Character) -> Shop {
  require @can_pick(printer, character)
  claim every other: Printer, c: Character {
    moved = if other == printer and c == character { 1 } else { 0 }
    result.held(other, c) == @held(other, c) + moved
      and result.lacks(other, c) == @lacks(other, c) - moved
  }

  claim every c: Character {
    result.in_case(c) == @in_case(c) - (if c == character { 1 } else { 0 })
  }

  claim every other: Printer { other == printer or result.bench(other) == @bench(other) }
  claim result.purchase(printer) == @purchase(printer)

  var case = copy @case, benches = copy @benches
  at = case.find(character) else panic("a piece that can be picked is in the case")
  edit open = benches[Int(printer)] else panic("a printer who can pick has a page")
  open.pieces.push(case.remove(at))
  Shop { case, benches }
}

pub fn Shop.is_safe_pick(self, printer: Printer, character: Character) -> Bool {
  claim result
    == (@can_pick(printer, character) and @with_piece_set(printer, character).some_order_works())

  @can_pick(printer, character) and @with_piece_set(printer, character).stuck_printers().is_empty()
}

// The shop just after a piece has moved from the seller's page to the buyer's, before any printing
// or jam.
pub fn Shop.with_piece_sold(self, buyer: Printer, sale: Sale) -> Shop {
  require @can_buy(buyer, sale)

  // Just that piece moves, and the seller needs it again.
  claim result.case == @case
  claim every printer: Printer, c: Character {
    gained = if printer == buyer and c == sale.character { 1 } else { 0 }
    lost = if printer == sale.seller and c == sale.character { 1 } else { 0 }
    result.held(printer, c) == @held(printer, c) + gained - lost
      and result.lacks(printer, c) == @lacks(printer, c) - gained + lost
  }

  claim every printer: Printer { result.bench(printer)?.page == @bench(printer)?.page }
  claim every other: Printer {
    other == buyer or other == sale.seller or result.bench(other) == @bench(other)
  }

  claim result.purchase(buyer) == :held(sale.character)
  claim result.purchase(sale.seller) == @purchase(sale.seller)

  var benches = copy @benches
  edit selling = benches[Int(sale.seller)] else panic("a printer who holds type has a page")
  at = selling.pieces.find(sale.character) else panic("a piece that's for sale is in the page")
  piece = selling.pieces.remove(at)

  edit buying = benches[Int(buyer)] else panic("a printer who can buy has a page")
  buying.pieces.push(piece)
  buying.purchase = :held(piece)
  Shop { case: copy @case, benches }
}

pub fn Shop.is_safe_purchase(self, buyer: Printer, sale: Sale) -> Bool {
  claim result == (@can_buy(buyer, sale) and @with_piece_sold(buyer, sale).some_order_works())

  @can_buy(buyer, sale) and @with_piece_sold(buyer, sale).stuck_printers().is_empty()
}

// The shop just after the printer has given up their page for this one, before any printing or jam.
pub fn Shop.with_page_swapped(self, printer: Printer, page: Page) -> Shop {
  require @has_page(printer)

  // As many pieces move over as have a place, and the rest go to the case.
  claim result.bench(printer)?.page == page
  claim every c: Character {
    kept = min(@held(printer, c), c.count_in(page.text))
    result.held(printer, c) == kept and result.in_case(c) == @in_case(c) + @held(printer, c) - kept
  }

  claim every other: Printer { other == printer or result.bench(other) == @bench(other) }

  // The purchase stays used or unused, and a bought piece stays if any of its character does.
  claim result.has_bought(printer) == @has_bought(printer)
  claim every c: Character {
    (result.purchase(printer) == :held(c))
      == (@purchase(printer) == :held(c) and result.held(printer, c) > 0)
  }

  given_up = @bench(printer) else panic("a printer who swaps has a page")
  var benches = copy @benches
  benches[Int(printer)] = given_up.moved_to(page)
  Shop { case: copy @case + given_up.left_out_of(page), benches }
}

pub fn Shop.open_page(edit self, printer: Printer, take page: Page) {
  require not @has_page(printer)
  claim @bench(printer) == OpenPage { page: old page } and @needs_type(printer)
  claim only_emptied(old self, self, printer)

  // Claiming a page can't jam the shop, since that page can be finished last.
  claim if (old self).some_order_works() { @some_order_works() }

  @benches[Int(printer)] = OpenPage { page }
  proof an_empty_page_jams_nobody(old self, self, printer)
}

// Moves a piece from the case to the printer's page, which may then print or jam.
pub fn Shop.pick(edit self, printer: Printer, character: Character) -> Effect {
  proved require @can_pick(printer, character)
  claim is_settled((old self).with_piece_set(printer, character), self, printer, result)
  claim proof_hints(old self, self, printer, result, (old self).bench(printer)?.page, none)

  @settle(printer, @with_piece_set(printer, character))
}

// Moves a piece from the seller's page to the buyer's, which may then print or jam.
pub fn Shop.buy(edit self, buyer: Printer, sale: Sale) -> Effect {
  proved require @can_buy(buyer, sale)
  claim is_settled((old self).with_piece_sold(buyer, sale), self, buyer, result)
  claim proof_hints(old self, self, buyer, result, (old self).bench(buyer)?.page, sale.seller)

  @settle(buyer, @with_piece_sold(buyer, sale))
}

// Moves the printer's type over to another page, which may then print or jam.
pub fn Shop.swap_page(edit self, printer: Printer, page: Page) -> Effect {
  proved require @has_page(printer)
  claim is_settled((old self).with_page_swapped(printer, page), self, printer, result)
  claim proof_hints(old self, self, printer, result, page, none)

  @settle(printer, @with_page_swapped(printer, page))
}

// Ends a pick, a purchase or a swap. `unsettled` is the shop just after the type has moved.
fn Shop.settle(edit self, printer: Printer, take unsettled: Shop) -> Effect {
  proved require others_gained_nothing(self, unsettled, printer)
  claim is_settled(old unsettled, self, printer, result)

  // Returning the culprit's type is always enough to clear a jam, even if a seller is now a piece
  // short, or the page is a new one.
  claim if (old self).some_order_works() or result is not :jammed(_) { @some_order_works() }

  self = unsettled
  stuck = @stuck_printers()
  if not stuck.is_empty() {
    purchase = if @has_bought(printer) { Purchase.returned } else { Purchase.unused }
    open = @close_page(printer)
    @benches[Int(printer)] = OpenPage { page: open.page, purchase }
    proof an_empty_page_jams_nobody(old self, self, printer)
    return :jammed(Jam { stuck, returned: open.pieces })
  }

  if @needs_type(printer) { :set } else { :printed(@close_page(printer).page) }
}

// What follows once type has been set in the printer's page, by a pick, a purchase or a swap. A
// jam is declared exactly when no order of finishing the open pages works. Otherwise the page is
// printed if that was its last piece. Either way, nobody else's page is touched.
pub spec fn is_settled(unsettled: Shop, after: Shop, printer: Printer, effect: Effect) -> Bool {
  (effect is :jammed(_)) == not unsettled.some_order_works() and match effect {
    :set => after == unsettled and unsettled.needs_type(printer)
    :printed(page) => page == unsettled.bench(printer)?.page
      and not unsettled.needs_type(printer)
      and only_emptied(unsettled, after, printer)
      and not after.has_page(printer)
    :jammed(jam) => jam.returned == unsettled.bench(printer)?.pieces
      and only_emptied(unsettled, after, printer)
      and after.bench(printer)?.page == unsettled.bench(printer)?.page
      and after.needs_type(printer)
      and after.has_bought(printer) == unsettled.has_bought(printer)
  }
}

// These aren't rules. They follow from `is_settled`, and are spelled out only to help prove
// `Game.play`. `page` is the one that the type went into, and `seller` is none unless it was
// bought.
spec fn proof_hints(
  before: Shop,
  after: Shop,
  printer: Printer,
  effect: Effect,
  page: Page?,
  seller: Printer?,
) -> Bool {
  keeps_or_prints = if effect is :printed(printed) {
    printed == page and not after.has_page(printer)
  } else {
    after.bench(printer)?.page == page
      and after.needs_type(printer)
      and after.has_bought(printer) == (before.has_bought(printer) or seller is not none)
  }

  buyer_loses_nothing = every c: Character {
    seller is none or effect is not :set or after.held(printer, c) >= before.held(printer, c)
  }

  leaves_the_others = every other: Printer {
    if other == seller {
      after.bench(other)?.page == before.bench(other)?.page
        and after.purchase(other) == before.purchase(other)
        and after.needs_type(other)
    } else {
      other == printer or after.bench(other) == before.bench(other)
    }
  }

  keeps_or_prints
    and buyer_loses_nothing
    and leaves_the_others
    and (after.some_order_works() or not before.some_order_works())
}

// Takes the printer's page off their bench, and returns its type to the case.
fn Shop.close_page(edit self, printer: Printer) -> OpenPage {
  claim result == (old self).bench(printer) and not @has_page(printer)
  claim only_emptied(old self, self, printer)
  claim if (old self).some_order_works() { @some_order_works() }

  open = @benches[Int(printer)].take() else panic("only an open page is closed")
  @case.extend(open.pieces)
  proof an_empty_page_jams_nobody(old self, self, printer)
  open
}

// The printer now holds nothing, and the other benches are as they were.
spec fn only_emptied(before: Shop, after: Shop, printer: Printer) -> Bool {
  (every c: Character { after.held(printer, c) == 0 }) and every other: Printer {
    other == printer or after.bench(other) == before.bench(other)
  }
}

// The others have the same pages, with no more type in them.
spec fn others_gained_nothing(before: Shop, after: Shop, printer: Printer) -> Bool {
  every other: Printer, c: Character {
    given_back = before.held(other, c) - after.held(other, c)
    other == printer
      or (given_back >= 0 and after.lacks(other, c) == before.lacks(other, c) + given_back)
  }
}

// The same, and the printer now holds nothing.
spec fn only_gave_back(before: Shop, after: Shop, printer: Printer) -> Bool {
  others_gained_nothing(before, after, printer)
    and every c: Character { after.held(printer, c) == 0 }
}

// A purchase finishes the buyer's page exactly when `is_last_piece` says that it will.
pub proof fn the_last_piece_finishes_a_page(shop: Shop, buyer: Printer, sale: Sale) {
  require shop.can_buy(buyer, sale)
  claim shop.is_last_piece(buyer, sale.character)
    == not shop.with_piece_sold(buyer, sale).needs_type(buyer)
}

// Whoever goes last has all of the shop's type to draw on.
pub proof fn last_can_finish(shop: Shop, first: Printer, second: Printer, last: Printer) {
  require first != second and first != last and second != last
  claim every c: Character {
    shop.lacks(last, c) <= shop.in_case(c) + shop.held(first, c) + shop.held(second, c)
  }
}

proof fn all_type_is_somewhere(shop: Shop, first: Printer, second: Printer, third: Printer) {
  require first != second and first != third and second != third
  claim every c: Character {
    shop.in_case(c) + shop.held(first, c) + shop.held(second, c) + shop.held(third, c) == c.cast
  }
}

// A printer who holds nothing can go last, while the other two keep their order.
proof fn an_empty_page_jams_nobody(before: Shop, after: Shop, printer: Printer) {
  require only_gave_back(before, after, printer)
  claim if before.some_order_works() { after.some_order_works() }

  // Either of the other two may have been ahead.
  can_go_last(before, after, printer.next(), printer.next().next(), printer)
  can_go_last(before, after, printer.next().next(), printer.next(), printer)
}

proof fn can_go_last(before: Shop, after: Shop, a: Printer, b: Printer, last: Printer) {
  require a != b and a != last and b != last
  require only_gave_back(before, after, last)
  claim if before.order_works(last, a, b)
      or before.order_works(a, last, b)
      or before.order_works(a, b, last) {
    after.order_works(a, b, last)
  }

  all_type_is_somewhere(before, a, b, last)
  last_can_finish(after, a, b, last)
}
