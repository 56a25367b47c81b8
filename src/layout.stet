// Fits what's printed to the terminal, by adding lines and never by leaving anything out.
import unicode { Align, display_width }

const screen_columns = 80

// `entries` are the last column, which can go on to more lines. `cells` are the others.
pub data Row { cells: List<Text>, entries: List<Text> = [] }

// Puts as many entries on each line as fit, with a space between them, and never splits one.
fn fill(entries: [Text], columns: Int) -> List<Text> {
  var lines = List<Text>()
  for entry in entries {
    if edit lines.last() is some(line) and display_width("{line} {entry}") <= columns {
      line.add(" {entry}")
    } else {
      lines.push(entry)
    }
  }

  lines
}

// Lines the rows up under the first, which has the headings.
pub fn tabulate(rows: [Row], alignments: [Align]) -> Text {
  room = room_for_entries(rows)
  var lines = List<List<Text>>()
  for row in rows {
    if row.entries.is_empty() { lines.push(row.cells) }
    for at, line in fill(row.entries, room) {
      lines.push(row.cells.map(cell => if at == 0 { cell } else { "" }) + [line])
    }
  }

  unicode.format_table(lines, alignments).trim_end()
}

// Each of the other columns takes its widest cell, and two spaces.
fn room_for_entries(rows: [Row]) -> Int {
  var widths = List.filled(rows[0].cells.size, 0)
  for row in rows {
    for at, cell in row.cells { widths[at] = max(widths[at], display_width(cell)) }
  }

  screen_columns - widths.sum(width => width + 2)
}

// Breaks each line that's too wide between sentences where that's enough, and else between words.
pub fn wrap(text: Str) -> Text { text.split('\n').map(line => wrap_line(line)).join("\n") }

fn wrap_line(line: Str) -> Text {
  if display_width(line) <= screen_columns { return line }
  fill(sentences(line), screen_columns)
    .flat_map(part => fill(part.split(' ').map(word => "{word}"), screen_columns))
    .join("\n")
}

// Only a full stop ends one, so that "JAM!" stays with the sentence that explains it.
fn sentences(line: Str) -> List<Text> {
  line.replace(". ", ".\n").lines().map(sentence => "{sentence}")
}
