// Wraps text and sets it in columns. All of a file's text is printed through here.
import printf
import unicode
import unicode/wrapping

pub data Paragraph {
  lead: Text = "",     // goes in front of the first line
  hanging: Text = "",  // goes in front of the others, and is as wide as `lead`
  text: Text,
}

pub type Cell = List<Paragraph>

// With many vendors, the table grows wider than was asked for, so that it stays readable.
const narrowest_column = 24
const divider = " │ "

// Replaces what could control the terminal, or pass for the edge of a column.
fn harmless(text: Str) -> Text { printf.replace_control_chars(text).replace("│", "|") }

// Breaks at spaces, and inside any word that's too wide for a line.
fn wrap(text: Str, width: Int) -> List<Text> {
  var rows = List<Text>()
  for line in wrapping.at_spaces(text, F64(width), word => F64(unicode.display_width(word))) {
    var row = "", used = 0
    for character in unicode.graphemes(line) {
      needed = unicode.display_width(character)
      if used > 0 and used + needed > width {
        rows.push(replace(edit row, ""))
        used = 0
      }

      row.add(character)
      used += needed
    }

    rows.push(row)
  }

  if rows.is_empty() { [""] } else { rows }
}

fn cell_lines(cell: [Paragraph], width: Int) -> List<Text> {
  var lines = List<Text>()
  for paragraph in cell {
    for at, row in wrap(harmless(paragraph.text), width - unicode.display_width(paragraph.lead)) {
      lines.push("{if at == 0 { paragraph.lead } else { paragraph.hanging }}{row}")
    }
  }

  lines
}

pub fn paragraphs(cell: [Paragraph], width: Int) -> Text {
  cell_lines(cell, width).map(line => "{line.trim_end()}\n").join("")
}

// Returns the width of each column, when `count` of them share a page.
pub fn column_width(page_width: Int, count: Int) -> Int {
  max((page_width - (count - 1) * divider.char_count()) / count, narrowest_column)
}

// Sets the cells side by side, with a rule below them.
pub fn row(cells: [Cell], width: Int) -> Text {
  columns = cells.map(cell => cell_lines(cell, width))
  var text = ""
  for at in 0..(columns.map(lines => lines.size).max() else 0) {
    pieces = columns.map(lines => unicode.pad_end(lines.get(at) else "", width))
    text.add("{pieces.join(divider).trim_end()}\n")
  }

  text + cells.map(_ => "─".repeat(width)).join("─┼─") + "\n"
}
