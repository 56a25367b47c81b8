// Who can go on, and who is in whose way.
import ./font { Character }
import ./shop { Printer, Shop, last_can_finish }

pub fn safe_picks(shop: Shop, printer: Printer) -> List<Character> {
  Character.all.filter(character => shop.is_safe_pick(printer, character))
}

pub fn has_safe_pick(shop: Shop, printer: Printer) -> Bool {
  claim result == any c: Character {
    shop.lacks(printer, c) > 0
      and shop.in_case(c) > 0
      and shop.with_piece_set(printer, c).some_order_works()
  }

  Character.all.any(character => shop.is_safe_pick(printer, character))
}

// The characters that `holder` has, and that the case has too few of for the printer's page.
pub fn withheld(shop: Shop, holder: Printer, printer: Printer) -> List<Character> {
  Character.all.filter(c => shop.held(holder, c) > 0 and shop.lacks(printer, c) > shop.in_case(c))
}

// The characters that the printer's page can't be finished without taking from these others, even
// once all the rest of the type is back in the case.
pub fn needed_from(shop: Shop, holders: [Printer], printer: Printer) -> List<Character> {
  Character.all.filter(c => {
    elsewhere = c.cast - holders.sum(holder => shop.held(holder, c))
    shop.held(printer, c) + shop.lacks(printer, c) > elsewhere
  })
}

// The printers to blame if this one has no safe pick.
pub fn blockers(shop: Shop, printer: Printer) -> List<Printer> {
  claim every holder: Printer {
    result.has(holder)
      == (holder != printer and not has_safe_pick(shop, printer) and any c: Character {
        shop.held(holder, c) > 0 and shop.lacks(printer, c) > shop.in_case(c)
      })
  }

  if has_safe_pick(shop, printer) { return [] }
  Printer.all.filter(holder => holder != printer and not withheld(shop, holder, printer).is_empty())
}

// Unless the shop is jammed, the first printer in a working order can pick whatever they need.
pub proof fn somebody_can_go_on(shop: Shop) {
  require shop.some_order_works()
  require every printer: Printer { shop.has_page(printer) == shop.needs_type(printer) }
  require any printer: Printer { shop.has_page(printer) }
  claim has_safe_pick(shop, :you) or has_safe_pick(shop, :seokchan) or has_safe_pick(shop, :daldam)

  // The working order is one of these six.
  first_can_go_on(shop, :you, :seokchan, :daldam)
  first_can_go_on(shop, :you, :daldam, :seokchan)
  first_can_go_on(shop, :seokchan, :you, :daldam)
  first_can_go_on(shop, :seokchan, :daldam, :you)
  first_can_go_on(shop, :daldam, :you, :seokchan)
  first_can_go_on(shop, :daldam, :seokchan, :you)
}

// A printer whose page the case could finish can go first, so one with no safe pick is short of a
// character, and the rest of that character is in the other pages.
pub proof fn somebody_is_to_blame(shop: Shop, printer: Printer) {
  require shop.some_order_works() and shop.needs_type(printer)
  claim has_safe_pick(shop, printer)
    or blockers(shop, printer).has(printer.next())
    or blockers(shop, printer).has(printer.next().next())

  a = printer.next()
  b = a.next()
  last_can_finish(shop, a, b, printer)
  if (every c: Character { shop.lacks(printer, c) <= shop.in_case(c) })
      and Character.all.first_where(each => shop.lacks(printer, each) > 0) is some(needed) {
    can_go_first(shop, printer, a, b)
    can_go_first(shop, printer, b, a)
    prove shop.order_works(printer, a, b) or shop.order_works(printer, b, a)
    prove if shop.order_works(printer, a, b) {
      shop.with_piece_set(printer, needed).order_works(printer, a, b)
    }

    prove if shop.order_works(printer, b, a) {
      shop.with_piece_set(printer, needed).order_works(printer, b, a)
    }
  }
}

proof fn can_go_first(shop: Shop, first: Printer, a: Printer, b: Printer) {
  require a != b and a != first and b != first
  require every c: Character { shop.lacks(first, c) <= shop.in_case(c) }
  claim if shop.order_works(a, first, b) or shop.order_works(a, b, first) {
    shop.order_works(first, a, b)
  }
}

proof fn first_can_go_on(shop: Shop, a: Printer, b: Printer, c: Printer) {
  require a != b and a != c and b != c
  require every printer: Printer { shop.has_page(printer) == shop.needs_type(printer) }
  require any printer: Printer { shop.has_page(printer) }
  claim if shop.order_works(a, b, c) {
    has_safe_pick(shop, :you) or has_safe_pick(shop, :seokchan) or has_safe_pick(shop, :daldam)
  }

  first = if shop.has_page(a) { a } else if shop.has_page(b) { b } else { c }
  if shop.order_works(a, b, c)
      and Character.all.first_where(each => shop.lacks(first, each) > 0) is some(needed) {
    prove shop.with_piece_set(first, needed).order_works(a, b, c)
  }
}
