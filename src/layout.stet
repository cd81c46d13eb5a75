// Wraps text and sets it in columns. All of a file's text is printed through here.
import unicode

pub data Paragraph {
  lead: Text = "",     // goes in front of the first line
  hanging: Text = "",  // goes in front of the others, and is as wide as `lead`
  text: Text,
}

pub type Cell = List<Paragraph>

// With many vendors, the table grows wider than was asked for, so that it stays readable.
const narrowest_column = 24
const divider = " │ "

// What's left of a text if spaces are ignored, since wrapping and padding change those.
spec fn ink(text: [u8]) -> [u8] { text.filter(byte => byte != ' ') }

spec fn as_printed(c: Char) -> Char {
  claim not result.is_unsafe_to_print() and result != '│'

  if c.is_unsafe_to_print() { '\u{fffd}' } else if c == '│' { '|' } else { c }
}

// Replaces what could control the terminal, or pass for the edge of a column.
pub fn harmless(text: Str) -> Text {
  claim result.chars.remaining() == text.chars.remaining().map(c => as_printed(c))

  var safe = ""
  for c in text.chars {
    invariant safe.chars.remaining() + _rest.chars.remaining().map(next => as_printed(next))
      == text.chars.remaining().map(next => as_printed(next))

    safe.push_char(match c {
      '│' => '|'
      _ if c.is_unsafe_to_print() => '\u{fffd}'
      else => c
    })
  }

  safe
}

// Finds where each row but the first starts: after a space, or inside a word that's too wide.
fn breaks(text: Str, width: Int) -> List<Size> {
  var found = List<Size>(), at = 0, used = -1
  for word in text.split(' ') {
    needed = unicode.display_width(word)
    used += 1 + needed
    if used > width and at > 0 and not word.is_empty() {
      found.push(at)
      used = needed
    }

    if needed > width { found.append(breaks_in_word(word, at, width)) }
    at += word.size + 1
  }

  found
}

fn breaks_in_word(word: Str, start: Size, width: Int) -> List<Size> {
  var found = List<Size>(), at = start, used = 0
  for character in unicode.graphemes(word) {
    needed = unicode.display_width(character)
    if used > 0 and used + needed > width {
      found.push(at)
      used = 0
    }

    used += needed
    at += character.size
  }

  found
}

fn trimmed(text: Str) -> Str {
  claim ink(result) == ink(text)

  text.trim_end_chars(" ")
}

fn wrap(text: Str, width: Int) -> List<Text> {
  claim result.size > 0 and result.flat_map(line => ink(line)) == ink(text)

  var rows = List<Text>(), start: Size = 0
  for end in breaks(text, width) {
    invariant start <= text.size and rows.flat_map(line => ink(line)) == ink(text.bytes[..start])

    rows.push(trimmed(text[start..end]))
    start = end
  }

  rows.push(trimmed(text[start..]))
  rows
}

spec fn ink_after(line: [u8], lead: [u8]) -> [u8] { ink(line.strip_prefix(lead) else line) }

fn led(lead: Str, text: Str) -> Text {
  claim result.starts_with(lead) and ink_after(result, lead) == ink(text)

  lead + text
}

fn Paragraph.lines(self, width: Int) -> List<Text> {
  // No line starts with the paragraph's own text, unless it has no lead.
  claim result.size > 0 and result[0].starts_with(@lead)
  claim every line in result[1..] { line.starts_with(@hanging) }

  // After the leads comes all of the text, once and in order.
  claim ink_after(result[0], @lead) + result[1..].flat_map(line => ink_after(line, @hanging))
    == ink(harmless(@text))

  rows = wrap(harmless(@text), width - unicode.display_width(@lead))
  first = led(@lead, rows[0])
  var others = List<Text>()
  for at in 1..rows.size {
    invariant ink(rows[0]) + others.flat_map(line => ink_after(line, @hanging))
      == rows[..at].flat_map(line => ink(line))

    others.push(led(@hanging, rows[at]))
  }

  [first] + others
}

// The paragraph on one line. Its characters still have to be made harmless.
pub fn Paragraph.unwrapped(self) -> Text {
  claim ink(result) == ink(@lead) + ink(@text)

  trimmed(@lead + @text)
}

fn cell_lines(cell: [Paragraph], width: Int) -> List<Text> {
  claim result == cell.flat_map(paragraph => paragraph.lines(width))

  var lines = List<Text>()
  for paragraph in cell { lines.append(paragraph.lines(width)) }
  lines
}

pub fn paragraphs(cell: [Paragraph], width: Int) -> Text {
  claim ink(result) == cell_lines(cell, width).flat_map(line => ink(line) + "\n")

  var text = ""
  for line in cell_lines(cell, width) { text.add("{trimmed(line)}\n") }
  text
}

// Returns the width of each column, when `count` of them share a page.
pub fn column_width(page_width: Int, count: Int) -> Int {
  max((page_width - (count - 1) * divider.char_count()) / count, narrowest_column)
}

fn padded(text: Str, width: Int) -> Text {
  claim ink(result) == ink(text)

  var line = copy text
  for _ in unicode.display_width(text)..width { line.push(' ') }
  line
}

// Each column's line at `at`, if it has one, with a divider between each column and the next.
spec fn ink_across(columns: [List<Text>], at: Int) -> [u8] {
  columns.map(lines => if 0 <= at < lines.size { ink(lines[at]) } else { [] }).join("│")
}

fn line_across(columns: [List<Text>], at: Size, width: Int) -> Text {
  claim ink(result) == ink_across(columns, at)

  var line = ""
  for column, lines in columns {
    invariant ink(line) == ink_across(columns[..column], at)

    if column > 0 { line.add(divider) }
    line.add(padded(lines.get(at) else "", width))
  }

  trimmed(line)
}

fn height(columns: [List<Text>]) -> Size {
  claim every lines in columns { lines.size <= result }

  columns.map(lines => lines.size).max() else 0
}

fn rule(count: Size, width: Int) -> Text {
  List.filled(count, "─".repeat(width)).join("─┼─") + "\n"
}

// Sets the cells side by side, with a rule below them.
pub fn row(cells: [Cell], width: Int) -> Text {
  // Each line of each cell is printed once, in order, between that cell's dividers.
  spec wanted = cells.map(cell => cell_lines(cell, width))
  claim ink(result)
    == range_list(0, height(wanted)).flat_map(at => ink_across(wanted, at) + "\n")
      + ink(rule(cells.size, width))

  columns = cells.map(cell => cell_lines(cell, width))
  var text = ""
  for at in 0..height(columns) {
    invariant ink(text) == range_list(0, at).flat_map(done => ink_across(columns, done) + "\n")

    text.add("{line_across(columns, at, width)}\n")
  }

  text + rule(cells.size, width)
}
