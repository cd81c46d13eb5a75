import csv

test "every cell is quoted, and a line feed ends each row and separates a cell's lines" {
  expect file([[["a", "", "b"], []], [[`say "no"`], [`","`]]])
    == "\u{feff}" + `"a` + "\n\n" + `b",""` + "\n" + `"say ""no""",""","""` + "\n"
}

test "a sign is marked just where a cell could start" {
  sign = each("=", "+", "-", "@")
  expect value(["{sign}a", "{sign}{sign}b"]) == "'{sign}a\n'{sign}{sign}b"
  expect value(["a,{sign}b;{sign}"]) == "a,'{sign}b;'{sign}"
  expect value(["a{sign}b, {sign}c"]) == "a{sign}b, {sign}c"
}

test "a sign is marked behind quotes too, but not behind a space, and a wide one isn't" {
  sign = each("=", "+", "-", "@")
  quotes = each(`"`, `"""`)
  start = each("", "a,", "a;")
  line = "{start}{quotes}{sign}b"
  marked = "{start}{quotes}'{sign}b"
  expect value([line, line]) == "{marked}\n{marked}"
  for text in ["a{quotes}{sign}b", "{start}{quotes} {sign}b", "{start}{quotes}＝b"] {
    expect value([text]) == text
  }
}

test "a figure that a spreadsheet would change gets one mark at its start" {
  figure =
    each("01234567", "00", "123456789012", "1.10", "1,000", "-5", "+44 20", "5%", "'7", "１２")
  expect value([figure]) == "'{figure}"
  expect value(["12", "34"]) == "'12\n34"
  expect value(["-1,-2"]) == "'-1,'-2"
  expect value([`"-5"`]) == `'"'-5"`
}

test "a plain number, and text with a letter or no digit, stay as they are" {
  text = each("", "0", "7", "120", "12345678901", "1 March", "1E5", "5 дней", "３年", "...")
  expect value([text]) == text
}

test "the characters that the report replaces are replaced, even a line break inside a line" {
  expect value(["a│\u{1b}\u{202e}\r\n=b\t"]) == "a|\u{fffd}\u{fffd}\u{fffd}\u{fffd}=b\u{fffd}"
}

table Piece  | text: Str {
  letter     | "a"
  accented   | "é"
  zero       | "0"
  digits     | "12345"
  quote      | `"`
  apostrophe | "'"
  comma      | ","
  semicolon  | ";"
  equals     | "="
  plus       | "+"
  minus      | "-"
  at_sign    | "@"
  space      | " "
}

// README.md's rules for apostrophes, for text that's made of those pieces.
fn expected_value(lines: [Text]) -> Text {
  text = lines.join("\n")
  var marked = "\n{text}"
  for before in ["\n", ",", ";"] {
    for quotes in 0..=text.count(`"`) {
      lead = before + `"`.repeat(quotes)
      for sign in ["=", "+", "-", "@"] { marked = marked.replace(lead + sign, "{lead}'{sign}") }
    }
  }

  is_figure = (text.has('0') or text.has('1')) and not text.has('a') and not text.contains("é")
  is_plain = text.to_u64() is some(number) and number < 100_000_000_000 and "{number}" == text
  if is_figure and not is_plain and not "=+-@".bytes.has(text[0]) {
    "'{marked[1..]}"
  } else {
    marked[1..]
  }
}

test "whatever the cells hold, a CSV reader finds each in its place with just the marks that it needs" (
  drawn: List<[List<List<Piece>>; 2]>,
) {
  rows = drawn.map(cells => cells.map(lines => lines.map(line => line.map(p => p.text).join(""))))
  expect csv.rows(file(rows), ',') == rows.map(cells => cells.map(lines => expected_value(lines)))
}

test "wherever the file is split, and whichever quotes are dropped, no piece starts with a sign" (
  drawn: List<[List<List<Piece>>; 2]>,
) {
  rows = drawn.map(cells => cells.map(lines => lines.map(line => line.map(p => p.text).join(""))))
  for piece in file(rows).replace(`"`, "").split_in(ascii_set(",;\n")) {
    expect piece.get(0) is not some('=' | '+' | '-' | '@')
  }
}
