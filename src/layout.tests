test "sets cells side by side, with wide characters lined up" {
  left: Cell = [Paragraph { lead: "1. ", hanging: "   ", text: "是否 encrypted" }]
  right: Cell = [Paragraph { text: "Yes" }, Paragraph { lead: "> ", text: "" }]
  expect row([left, right], 10) == """
    1. 是否    │ Yes
       encrypt │ >
       ed      │
    ───────────┼───────────

    """
}

test "a file can't send control codes or draw a divider" {
  expect paragraphs([Paragraph { text: "a\u{1b}[2J\u{202e}b │ c" }], 40)
    == "a\u{fffd}[2J\u{fffd}b | c\n"
}

test "columns share the page, down to a readable width" {
  expect column_width(120, 3) == 38 and column_width(120, 30) == 24
}

type Width = Int where 2 <= it <= 30

test "wrapping keeps every character in order, and fits the width" (text: Text, width: Width) {
  spaced = harmless(unicode.words(text).join(" "))
  rows = wrap(spaced, width)
  expect rows.join("").replace(" ", "") == spaced.replace(" ", "")
  expect rows.all(line => unicode.display_width(line) <= width or unicode.grapheme_count(line) == 1)
}
