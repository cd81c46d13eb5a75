// Writes CSV that's safe to open in a spreadsheet. The csv library's writer has other rules: it
// leaves some cells unquoted, and some signs unmarked.
import unicode
import ./layout

// A cell's lines.
pub type Lines = List<Text>

const byte_order_mark = "\u{feff}"

// A spreadsheet shows a longer number with an exponent.
const longest_number = 11

fn is_plain_number(text: Str) -> Bool {
  text.size <= longest_number
    and text.bytes.all(byte => byte.is_digit())
    and (text == "0" or not text.starts_with("0"))
}

// Says whether a spreadsheet might turn the text into another number, or a date.
fn may_be_converted(text: Str) -> Bool {
  not text.chars.any(c => unicode.is_letter(c))
    and text.chars.any(c => unicode.is_digit(c))
    and not is_plain_number(text)
}

// Puts a `'` before each sign that could start a formula. A spreadsheet that's set to another
// separator may start a cell after any comma, semicolon or line break.
fn without_formulas(text: Str) -> Text {
  var safe = "", may_start_cell = true
  for c in text.chars {
    if may_start_cell and c is '=' | '+' | '-' | '@' { safe.push('\'') }
    safe.push_char(c)
    may_start_cell = c is ',' | ';' | '\n'
  }

  safe
}

// What a spreadsheet finds in the cell.
fn value(lines: [Text]) -> Text {
  text = lines.map(line => layout.harmless(line)).join("\n")
  without_formulas(if may_be_converted(text) { "'" + text } else { text })
}

fn quoted(text: Str) -> Text { `"` + text.replace(`"`, `""`) + `"` }

fn row_text(cells: [Lines]) -> Text { cells.map(lines => quoted(value(lines))).join(",") + "\n" }

pub fn file(rows: [List<Lines>]) -> Text {
  var text = copy byte_order_mark
  for cells in rows { text.add(row_text(cells)) }
  text
}
