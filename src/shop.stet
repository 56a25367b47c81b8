// Where every piece of type is. Only this module can move one.
import ./font { Character }
import ./pages { Page }

// The printers, in the order of their turns.
pub type Printer = you | seokchan | daldam

// A page that has been claimed, and the pieces that are set in it so far.
pub data OpenPage { page: Page, pieces: List<Character> = [] }

pub type Shop { pub readonly case: List<Character>, benches: [OpenPage?; 3] }
  // Every piece of type is in the case or in exactly one page.
  claim every character: Character {
    @in_case(character)
        + @held(:you, character)
        + @held(:seokchan, character)
        + @held(:daldam, character)
      == character.cast
  }

  // Nobody holds a piece that their page has no place for.
  claim every printer: Printer, character: Character { @lacks(printer, character) >= 0 }

pub type PickResult = set | printed(Page)

pub fn Shop.new() -> Shop {
  Shop { case: font.every_piece(), benches: [none, none, none] }
}

pub fn Shop.bench(self, printer: Printer) -> read OpenPage? { @benches[Int(printer)] }

pub fn Shop.has_page(self, printer: Printer) -> Bool { @bench(printer) is not none }

pub fn Shop.in_case(self, character: Character) -> Size { character.count_in(@case) }

pub fn Shop.held(self, printer: Printer, character: Character) -> Size {
  open = @bench(printer) else return 0
  character.count_in(open.pieces)
}

// How many more pieces of the character the printer's page needs.
pub fn Shop.lacks(self, printer: Printer, character: Character) -> Int {
  open = @bench(printer) else return 0
  character.count_in(open.page.text) - character.count_in(open.pieces)
}

pub fn Shop.can_pick(self, printer: Printer, character: Character) -> Bool {
  @lacks(printer, character) > 0 and @in_case(character) > 0
}

pub fn Shop.open_page(edit self, printer: Printer, take page: Page) {
  require not @has_page(printer)

  @benches[Int(printer)] = OpenPage { page }
}

// Moves a piece from the case to the printer's page, and prints the page if that completes it.
pub fn Shop.pick(edit self, printer: Printer, character: Character) -> PickResult {
  require @can_pick(printer, character)

  at = @case.find(character) else panic("a piece that can be picked is in the case")
  var open = @benches[Int(printer)].take() else panic("a printer who can pick has a page")
  open.pieces.push(@case.remove(at))
  if open.is_complete() {
    @case.extend(open.pieces)
    return :printed(open.page)
  }

  @benches[Int(printer)] = open
  :set
}

fn OpenPage.is_complete(self) -> Bool {
  Character.all.all(character => character.count_in(@pieces) == character.count_in(@page.text))
}
