import unicode/wrapping

test "sets cells side by side, with wide characters lined up" {
  left: Cell = [Paragraph { lead: "1. ", hanging: "   ", text: "是否 encrypted" }]
  right: Cell = [Paragraph { text: "Yes" }, Paragraph { lead: "> ", text: "" }]
  expect row([left, right], 10) == """
    1. 是否    │ Yes
       encrypt │ >
       ed      │
    ───────────┼───────────

    """
}

test "a file can't send control codes or draw a divider" {
  expect paragraphs([Paragraph { text: "a\u{1b}[2J\u{202e}b │ c" }], 40)
    == "a\u{fffd}[2J\u{fffd}b | c\n"
}

test "columns share the page, down to a readable width" {
  expect column_width(120, 3) == 38 and column_width(120, 30) == 24
}

type Width = Int where 2 <= it <= 30

test "wrapping keeps every character in order, and fits the width" (text: Text, width: Width) {
  spaced = harmless(unicode.words(text).join(" "))
  rows = wrap(spaced, width)
  expect rows.join("").replace(" ", "") == spaced.replace(" ", "")
  expect rows.all(line => unicode.display_width(line) <= width or unicode.grapheme_count(line) == 1)
}

table Word | text: Str {
  short    | "a"
  middling | "four"
  long     | "subcontractors"
  wide     | "是否加密"
  accented | "cafe\u{301}"
}

// The library's wrapping, with each row then cut where it's too wide.
fn plainly_wrapped(text: Str, width: Int) -> List<Text> {
  var rows = List<Text>()
  for line in wrapping.at_spaces(text, F64(width), word => F64(unicode.display_width(word))) {
    rows.push("")
    for character in unicode.graphemes(line) {
      if unicode.display_width(rows[rows.size - 1] + character) > width { rows.push("") }
      rows[rows.size - 1].add(character)
    }
  }

  rows
}

test "rows are filled as the library fills them" (words: List<Word>, width: Width) {
  text = words.map(word => word.text).join(" ")
  expect wrap(text, width) == plainly_wrapped(text, width)
}
