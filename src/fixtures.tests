import ./font { Character }
import ./pages { Page }
import ./shop { Printer, Shop }

pub fn page_of(text: [Character]) -> Page { Page { title: "A Test", text } }

// A shop where the first few printers have opened these pages, and picked nothing yet.
pub fn shop_with(texts: [List<Character>]) -> Shop {
  var opened = Shop.new()
  for seat, text in texts { opened.open_page(Printer.all[seat], page_of(text)) }
  opened
}
