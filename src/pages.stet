// The pages that printers compete for.
import ./font { Character }

pub data Page { title: Text, text: List<Character> } where is_printable(text)

// A printer who has the case to themselves can finish any page.
fn is_printable(text: [Character]) -> Bool {
  text.size > 0 and Character.all.all(character => character.count_in(text) <= character.cast)
}

// A page pays a coin for each piece, and one more for each piece that's the only one of its kind.
pub fn Page.pay(self) -> Int { @text.size + @text.count(character => character.cast == 1) }

pub const manuscript: List<Page> = [
  Page { title: "Moon on Two Rivers", text: [:moon, :river, :river] },
  Page { title: "The Evening Bell", text: [:sky, :cloud, :bell] },
  Page { title: "A Path of Pines", text: [:pine, :pine, :gate] },
  Page { title: "The King's Crossing", text: [:king, :river, :gate] },
  Page { title: "Clouded Moon", text: [:cloud, :moon, :cloud, :sky] },
  Page { title: "The Gateless Gate", text: [:gate, :sky, :pine, :gate] },
  Page { title: "Moon and Reflection", text: [:moon, :sky, :river, :moon] },
  Page { title: "The King's Bell", text: [:king, :bell, :sky, :pine] },
  Page { title: "A Temple by Night", text: [:moon, :pine, :gate, :bell] },
  Page { title: "Heaven's Mandate", text: [:sky, :sky, :cloud, :king] },
  Page { title: "The Ferry Bell", text: [:river, :bell, :river, :cloud] },
  Page { title: "The Hermit's Hut", text: [:pine, :cloud, :pine, :river] },
  Page { title: "Five Peaks", text: [:sky, :moon, :pine, :river, :king] },
  Page { title: "Rain on the Han", text: [:cloud, :cloud, :sky, :river, :river] },
  Page { title: "Curfew", text: [:bell, :gate, :gate, :moon, :sky] },
  Page { title: "The King in Exile", text: [:king, :river, :moon, :moon, :pine] },
  Page { title: "A Royal Pilgrimage", text: [:king, :pine, :cloud, :gate, :bell] },
  Page { title: "The Long Way Home", text: [:gate, :river, :pine, :cloud, :sky, :moon] },
  Page { title: "The Lantern Feast", text: [:king, :gate, :bell, :moon, :river, :sky] },
  Page { title: "Winter Retreat", text: [:sky, :cloud, :pine, :pine, :bell, :moon] },
]

expect Page { title: "", text: [:sky, :sky, :moon] }.pay() == 3
expect Page { title: "", text: [:king, :bell, :sky] }.pay() == 5
expect not is_printable([]) and not is_printable([:king, :king])

test "no two pages share a title" {
  expect Set.of(manuscript.map(page => page.title)).size == manuscript.size
}
