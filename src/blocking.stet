// Who can go on, and who is in whose way.
import ./font { Character }
import ./shop { Printer, Shop }

pub fn safe_picks(shop: Shop, printer: Printer) -> List<Character> {
  Character.all.filter(character => shop.is_safe_pick(printer, character))
}

pub fn has_safe_pick(shop: Shop, printer: Printer) -> Bool {
  claim result == any c: Character {
    shop.lacks(printer, c) > 0
      and shop.in_case(c) > 0
      and shop.with_piece_set(printer, c).some_order_works()
  }

  Character.all.any(character => shop.is_safe_pick(printer, character))
}

// The characters that `holder` has, and that the case has too few of for the printer's page.
pub fn withheld(shop: Shop, holder: Printer, printer: Printer) -> List<Character> {
  Character.all.filter(c => shop.held(holder, c) > 0 and shop.lacks(printer, c) > shop.in_case(c))
}

// The printers to blame if this one has no safe pick.
pub fn blockers(shop: Shop, printer: Printer) -> List<Printer> {
  claim every holder: Printer {
    result.has(holder)
      == (holder != printer and not has_safe_pick(shop, printer) and any c: Character {
        shop.held(holder, c) > 0 and shop.lacks(printer, c) > shop.in_case(c)
      })
  }

  if has_safe_pick(shop, printer) { return [] }
  Printer.all.filter(holder => holder != printer and not withheld(shop, holder, printer).is_empty())
}

// Unless the shop is jammed, the first printer in a working order can pick whatever they need.
pub proof fn somebody_can_go_on(shop: Shop) {
  require shop.some_order_works()
  require every printer: Printer { shop.has_page(printer) == shop.needs_type(printer) }
  require any printer: Printer { shop.has_page(printer) }
  claim has_safe_pick(shop, :you) or has_safe_pick(shop, :seokchan) or has_safe_pick(shop, :daldam)

  // The working order is one of these six.
  first_can_go_on(shop, :you, :seokchan, :daldam)
  first_can_go_on(shop, :you, :daldam, :seokchan)
  first_can_go_on(shop, :seokchan, :you, :daldam)
  first_can_go_on(shop, :seokchan, :daldam, :you)
  first_can_go_on(shop, :daldam, :you, :seokchan)
  first_can_go_on(shop, :daldam, :seokchan, :you)
}

proof fn first_can_go_on(shop: Shop, a: Printer, b: Printer, c: Printer) {
  require a != b and a != c and b != c
  require every printer: Printer { shop.has_page(printer) == shop.needs_type(printer) }
  require any printer: Printer { shop.has_page(printer) }
  claim if shop.order_works(a, b, c) {
    has_safe_pick(shop, :you) or has_safe_pick(shop, :seokchan) or has_safe_pick(shop, :daldam)
  }

  first = if shop.has_page(a) { a } else if shop.has_page(b) { b } else { c }
  if shop.order_works(a, b, c)
      and Character.all.first_where(each => shop.lacks(first, each) > 0) is some(needed) {
    prove shop.with_piece_set(first, needed).order_works(a, b, c)
  }
}
