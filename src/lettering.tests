import ./test_helpers/parts { Form, Style, copy_levels, original_levels }

table Title  | pattern: Str | alphabet: Str {
  worded     | "Part #"     | "ABCDEFGHIJKLMNOPQRSTUVWXYZ"
  with_colon | "Section #:" | "ABCDEFGHIJKLMNOPQRSTUVWXYZ"
  capital    | "#."         | "ABCDEFGHIJKLMNOPQRSTUVWXYZ"
  small      | "(#)"        | "abcdefghijklmnopqrstuvwxyz"
}

fn Title.labels(self, start: Int, count: Size) -> List<Text> {
  List.filled_by(count, at => @pattern.replace("#", @alphabet[start + at..start + at + 1]))
}

test "a title is read the same way whichever letter it has" (title: Title, style: Style) {
  set_time_limit(120s)

  // A bare 8 below "(a) Suppliers" is a skip, and is joined to it (README.md).
  if title == :small and style.numbering == :bare { return }
  for start in 0..24 {
    for count in 2..=3 {
      labels = title.labels(start, count)

      // With none of its words, a "J." goes on with the answer's list "I. Fire" (README.md).
      is_renamed = labels.find("J.") is some(at) and style.changes[at] == :renamed
      if is_renamed and style.reply == :one_numeral { continue }

      // With no "H." above it, an "I." may be a numeral, and "II. Theft." the next section.
      if labels[0] == "I." and style.reply == :sentences { continue }
      Form { style, labels }.expect_read()
    }
  }
}

test "a softened part I is found in a copy that has lost or moved part H" {
  asked = "Part H Suppliers|8. Who?@|Part I Security|9. Are guards vetted?@"
  softened = "Part I {each("Security (UK only)", "Head office")}|9. Are guards vetted?@ Yes"
  expect copy_levels(asked, "8. Who?@ Us|{softened}") == "8. Part I >9."
  expect copy_levels(asked, "{softened}|Part H Suppliers|8. Who?@ Us") == "Part I >9. Part H >8."
}

test "a vendor may add a part I" {
  word = each("", "Part ")
  asked = "{word}H. Suppliers|8. Who?@"
  expect copy_levels(asked, "{asked}{each("", " Us.")}|{word}I. Extras|9. Pens?@ Blue")
    == "{word}H. >8. {word}I. >9."
}

test "a vendor's lone I. stays in its answer if the title is somewhere else" {
  asked = "H. Suppliers|8. Who?@|I. Security|9. Are guards vetted?@"
  expect copy_levels(asked, asked.replace("@", "@ Ask our agent.|I. Smith")) == "H. >8. I. >9."
}

test "Roman options are a hint in parts H and I" {
  hint = each("|I. Gold|II. Silver", "|Part I: ____|Part II: ____", "|I. ____")
  expect original_levels("H. Suppliers|8. Who?@{hint}|I. Security|9. Why?@{hint}")
    == "H. >8. I. >9."
}

test "Roman sections keep their level beside lettered ones" {
  expect original_levels(
    "H. Cover|  I. Fire|    8. Who?@|  II. Theft|    9. Why?@|I. Staff|  10. When?@"
  ) == "H. >I. >>8. >II. >>9. I. >10."
  expect original_levels("IV. Cover|  U. Fire|    8. Who?@|V. Staff|  9. When?@")
    == "IV. >U. >>8. V. >9."
}

test "a title is found below options, whichever letter it has" (style: Style) {
  set_time_limit(120s)
  for title in [Title.worded, Title.with_colon] {
    for hint in ["\nA. Gold", "\nA. Gold\nB. Silver", "\nA) Gold\nB) Silver\nC) Bronze"] {
      for start in 0..4 {
        Form { style, labels: title.labels(start, 3), hint }.expect_read()
      }
    }
  }
}

test "a C. below the options A. and B. is a title only if something shows that" {
  start = "B. Cover|2. Tier?@"
  expect original_levels("{start}|  A. Gold|  B. Silver|C. Staff|3. Who?@") == "B. >2. C. >3."
  expect original_levels("{start}|A. Gold|B. Silver||C. Staff|3. Who?@") == "B. >2. C. >3."
  expect original_levels("{start}|A. Gold|B. Silver|C. Staff|1. Who?@|D. Law|1. Why?@")
    == "B. >2. C. >1. D. >1."

  options = "{start}|A. Gold|B. Silver|C. Bronze|3. Who?@".replace("|", each("|", "||"))
  expect original_levels(options) == "B. >2. >3."
  expect original_levels("{options}|C. Staff|4. When?@|D. Law|5. Why?@")
    == "B. >2. >3. C. >4. D. >5."
}
