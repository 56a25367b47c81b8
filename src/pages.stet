// The pages that printers compete for.
import ./font { Character }

pub data Page { title: Text, text: List<Character> } where is_printable(text)

// A printer who has the case to themselves can finish any page.
fn is_printable(text: [Character]) -> Bool {
  text.size > 0 and Character.all.all(character => character.count_in(text) <= character.cast)
}

// A page pays a coin for each piece, and one more for each piece that's the only one of its kind.
pub fn Page.pay(self) -> Int {
  claim result == @text.size + Character.king.count_in(@text) + Character.bell.count_in(@text)

  // Printing never costs a printer anything.
  claim result > 0

  @text.size + @text.count(character => character.cast == 1)
}

pub const manuscript: List<Page> = [
  Page { title: "Moon on Two Rivers", text: [:moon, :river, :river] },
  Page { title: "The Evening Bell", text: [:sky, :pine, :bell] },
  Page { title: "A Path of Pines", text: [:pine, :sky, :pine] },
  Page { title: "Moon and Reflection", text: [:moon, :sky, :river, :moon] },
  Page { title: "The Hermit's Hut", text: [:pine, :river, :pine, :moon] },
  Page { title: "The King's Crossing", text: [:river, :king, :river, :sky] },
  Page { title: "The King's Bell", text: [:king, :bell, :sky, :pine] },
  Page { title: "A Temple by Night", text: [:moon, :pine, :pine, :bell] },
  Page { title: "Heaven's Mandate", text: [:sky, :sky, :moon, :king] },
  Page { title: "The Ferry Bell", text: [:river, :bell, :river, :moon] },
  Page { title: "Five Peaks", text: [:sky, :moon, :pine, :river, :king] },
  Page { title: "Rain on the Han", text: [:sky, :sky, :river, :river, :pine] },
  Page { title: "Curfew", text: [:bell, :moon, :moon, :sky, :sky] },
  Page { title: "The King in Exile", text: [:king, :river, :moon, :moon, :pine] },
  Page { title: "A Royal Pilgrimage", text: [:king, :pine, :river, :pine, :bell] },
  Page { title: "Harvest Night", text: [:moon, :pine, :sky, :pine, :moon] },
  Page { title: "The Long Way Home", text: [:river, :pine, :sky, :river, :pine, :moon] },
  Page { title: "The Lantern Feast", text: [:king, :bell, :moon, :river, :moon, :sky] },
  Page { title: "Winter Retreat", text: [:sky, :pine, :sky, :pine, :bell, :river] },
  Page { title: "The Royal Barge", text: [:king, :river, :river, :bell, :sky, :sky] },
]

expect Page { title: "", text: [:sky, :sky, :moon] }.pay() == 3
expect Page { title: "", text: [:king, :bell, :sky] }.pay() == 5
expect not is_printable([]) and not is_printable([:king, :king])

test "no two pages share a title" {
  expect Set.of(manuscript.map(page => page.title)).size == manuscript.size
}
