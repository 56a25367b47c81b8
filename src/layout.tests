import random
import ./fixtures { wide_lines }

fn one_row(cell: Str) -> Text { tabulate([Row { cells: [cell], entries: ["a", "b c"] }], []) }

test "a row may take all 80 columns" {
  cell = "x".repeat(73)
  expect one_row(cell) == "{cell}  a b c"
}

test "an entry that would end in column 81 goes on whole, under the first" {
  cell = "x".repeat(74)
  expect one_row(cell) == "{cell}  a\n{" ".repeat(74)}  b c"
}

test "a line may take all 80 columns, of which a hanja takes two" {
  start = "x".repeat(74)
  expect wrap("{start}. 天松") == "{start}. 天松"
  expect wrap("{start}x. 天松") == "{start}x.\n天松"
}

test "text that fits keeps its blank lines and its spaces" {
  expect wrap("\n  a.  b\n\nc\n") == "\n  a.  b\n\nc\n"
}

test "a line keeps as many whole sentences as fit, but JAM! goes with what follows" {
  (first, second) = each(
    ("You wait, blocked. Seokchan holds river and pine and king.", "Daldam holds river and pine."),
    ("You buy river from Seokchan for 1 coin.", "JAM! No order of finishing the pages works."),
  )
  expect wrap("{first} {second}") == "{first}\n{second}"
}

test "a sentence that's too long for a line breaks between words" {
  start = `You swap "The King's Crossing" for "The Long Way Home": sky river river pine`
  expect wrap("{start} pine moon.") == "{start}\npine moon."
}

test "wrapping makes any text fit, only by turning spaces into line breaks" (seed: Int) {
  words = ["a", "river", "Seokchan", "coins.", "JAM!", "王鐘月江月天"]
  var rng = random.new(seed)
  text = List.filled_by(rng.below(60), _ => words[rng.below(words.size)]).join(" ")
  wrapped = wrap(text)
  expect wide_lines(wrapped) == [] and wrapped.replace("\n", " ") == text
}
