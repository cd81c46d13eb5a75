// Writes CSV that's safe to open in a spreadsheet. The csv library's writer has other rules: it
// leaves some cells unquoted, and some signs unmarked.
import unicode
import ./layout

// A cell's lines.
pub type Lines = List<Text>

const byte_order_mark = "\u{feff}"

// A spreadsheet shows a longer number with an exponent.
const longest_number = 11

fn is_plain_number(text: Str) -> Bool {
  text.size <= longest_number
    and text.bytes.all(byte => byte.is_digit())
    and (text == "0" or not text.starts_with("0"))
}

// Says whether a spreadsheet might turn the text into another number, or a date.
fn may_be_converted(text: Str) -> Bool {
  not text.chars.any(c => unicode.is_letter(c))
    and text.chars.any(c => unicode.is_digit(c))
    and not is_plain_number(text)
}

// What follows the text could start a cell, once a spreadsheet has dropped the quotes.
spec fn leads_to_cell(text: [u8]) -> Bool {
  text.filter(byte => byte != '"').last() is none | some(',' | ';' | '\n')
}

spec fn has_formula_at(text: [u8], at: Int) -> Bool {
  0 <= at < text.size and text[at] is '=' | '+' | '-' | '@' and leads_to_cell(text[..at])
}

spec fn without_apostrophes(text: [u8]) -> [u8] { text.filter(byte => byte != '\'') }

// Puts a `'` before each sign that could start a formula. A spreadsheet that's set to another
// separator may start a cell after any comma, semicolon or line break, and drop the quotes there.
fn without_formulas(text: Str) -> Text {
  claim every at in 0..result.size { not has_formula_at(result, at) }
  claim without_apostrophes(result) == without_apostrophes(text)

  var safe = "", may_start_cell = true
  for c in text.chars {
    invariant every at in 0..safe.size { not has_formula_at(safe, at) }
    invariant if leads_to_cell(safe) { may_start_cell }
    invariant without_apostrophes(safe) + without_apostrophes(_rest) == without_apostrophes(text)

    if may_start_cell and c is '=' | '+' | '-' | '@' { safe.push('\'') }
    safe.push_char(c)
    if c != '"' { may_start_cell = c is ',' | ';' | '\n' }
  }

  safe
}

proof fn apostrophe_starts_no_formula(text: [u8], at: Int) {
  claim if has_formula_at("'" + text, at) { has_formula_at(text, at - 1) }

  if 0 < at <= text.size { prove ("'" + text)[..at] == "'" + text[..at - 1] }
}

fn joined(lines: [Text]) -> Text { lines.map(line => layout.harmless(line)).join("\n") }

// What a spreadsheet finds in the cell.
fn value(lines: [Text]) -> Text {
  claim every at in 0..result.size { not has_formula_at(result, at) }
  claim without_apostrophes(result) == without_apostrophes(joined(lines))

  text = joined(lines)
  safe = without_formulas(text)
  prove every at in 0..=safe.size { not has_formula_at("'" + safe, at) } by {
    apostrophe_starts_no_formula(safe, at)
  }

  starts_with_sign = text.get(0) is some('=' | '+' | '-' | '@')
  if may_be_converted(text) and not starts_with_sign { "'" + safe } else { safe }
}

spec fn doubled(text: [u8]) -> [u8] {
  text.flat_map(byte => if byte == '"' { [byte, byte] } else { [byte] })
}

// Reads on from a cell's opening quote, as RFC 4180 says. Returns the cell, and what follows it.
spec fn read_cell(text: [u8]) -> ([u8], [u8]) {
  first = text.first() else return ([], [])
  if first == '"' and text.get(1) != '"' { return ([], text[1..]) }
  (cell, rest) = read_cell(text[if first == '"' { 2 } else { 1 }..])
  ([first] + cell, rest)
}

// Whatever a cell holds, a reader gets just that, and stops at the cell's own closing quote.
pub proof fn stays_in_cell(text: [u8], rest: [u8]) {
  require rest.first() != '"'
  claim read_cell(doubled(text) + `"` + rest) == (text, rest)

  if text.size > 0 { stays_in_cell(text[1..], rest) }
}

proof fn replacing_doubles(text: [u8]) {
  claim text.replace(`"`, `""`) == doubled(text)

  if text.size > 0 { replacing_doubles(text[1..]) }
}

fn quoted(text: Str) -> Text {
  claim result.bytes == `"` + doubled(text) + `"`

  proof replacing_doubles(text)
  `"` + text.replace(`"`, `""`) + `"`
}

fn row_text(cells: [Lines]) -> Text {
  claim result == cells.map(lines => quoted(value(lines))).join(",") + "\n"

  cells.map(lines => quoted(value(lines))).join(",") + "\n"
}

pub fn file(rows: [List<Lines>]) -> Text {
  claim result.bytes == "\u{feff}" + rows.flat_map(cells => row_text(cells).bytes)

  var text = copy byte_order_mark
  for cells in rows { text.add(row_text(cells)) }
  text
}
