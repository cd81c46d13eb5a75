import ./test_helpers/parts { Form, Style, copy_levels, original_levels }

table Series | labels: Str {
  letters    | "Part A|Part B|Part C"
  numerals   | "Part I|Part II|Part III"
  digits     | "Section 1|Section 2|Section 3"
  capitals   | "SECTION A:|SECTION B:"
  late       | "Part H|Part I"
}

table Hint | text: Str {
  empty    | ""
  prose    | "\nAttach proof"
  options  | "\nA. Gold\nB. Silver"
  blanks   | "\nPart A: ____\nPart B: ____"
}

test "titles hold their own questions, whatever questions come before them" (
  style: Style,
  hint: Hint,
  has_two: Bool,
) {
  var lead: List<Text> = ["What is your name?"]
  if has_two { lead.push("Give your address.") }
  for series in Series.all {
    labels = series.labels.split('|').map(label => copy label)
    Form { style, labels, lead, hint: hint.text }.expect_read()
  }
}

test "a line that lacks one of a first title's three signs is a hint" {
  below = each(
    "A. Security|2. Who?@|B. Finance|3. Why?@",
    "Part A Security|2. Guards|2.1 Who?@|Part B Finance|3. Why?@",
    "Part A Security|[SEC-1] Who?@|Part B Finance|3. Why?@",
    "Part A: ____|Part B: ____|2. Who?@|Part A: ____|Part B: ____|3. Why?@",
    "Part A Security|2. Who?@",
    "Part A Security|2. Who?@|{each("Part C", "Section B")} Finance|3. Why?@",
    "Part A Security|2. Who?@|Part A: ____|Part B: ____|3. Why?@",
  )

  expect not original_levels("1. Name?@|{below}").has('A')
}

test "a blank with a first title's number is a hint, above or below that title" {
  form = "1. Cost?@|2. Name?@|Part A Security|3. Who?@|4. Why?@|Part B Finance|5. When?@".replace(
    "@",
    "@|Part A: ____",
  )
  expect original_levels(form.replace("|Part A: ____|Part B", "|Part B"))
    == "1. 2. Part A >3. >4. Part B >5."
}

test "parts stay inside a section or a question whose numbering goes on" {
  (form, expected) = each(
    (
      "1. Name?@|Section 1 Sites|2. Where?@|Part A Fire|3. Who?@|Part B Theft|4. Why?@|"
        + "Section 2 Law|5. Sued?@|Part A Fines|6. How much?@|Part B Bans|7. When?@",
      "1. Section 1 >2. >Part A >>3. >Part B >>4. Section 2 >5. >Part A >>6. >Part B >>7.",
    ),
    (
      "1. Cover|1.1 Name?@|Part A Fire|1.2 Who?@|Part B Theft|1.3 Why?@",
      "1. >1.1 >Part A >>1.2 >Part B >>1.3",
    ),
    (
      "1. Name?@|Part A Fire|(a) Who?@|Part B Theft|(a) Why?@|2. When?@",
      "1. >Part A >>(a) >Part B >>(a) 2.",
    ),
  )

  asked = form.replace("@", each("@", ""))
  expect original_levels(asked) == expected
  expect copy_levels(asked, form.replace("@", "@ Yes").replace("Fire", "Fire (UK only)"))
    == expected
}

test "numbers may start again under a first title" {
  (first, second) = each(("1.", "1."), ("1.1", "2.1"), ("(a)", "(a)"), ("Q1", "Q2"))
  form = "1. Name?@|Section 1 Security|{first} Who?@|Section 2 Finance|{second} Why?@"
  expect original_levels(form.replace("@", each("@", "")))
    == "1. Section 1 >{first} Section 2 >{second}"
}

test "a softened first title is found whatever else the vendor changed" {
  asked = "1. Name?@|Part A Security|2. Are guards vetted?@|Part B Finance|3. Insured?@"
  given = asked.replace("@", "@ Yes").replace("Security", "Security (UK only)")
  (from, to, expected) = each(
    ("|Part B Finance|3. Insured?@ Yes", "", "1. Part A >2."),
    ("|2. Are guards vetted?@ Yes", "", "1. Part A Part B >3."),
    ("|Part A", "|7. Pens?@ Blue|Part A", "1. 7. Part A >2. Part B >3."),
    ("|Part A", "|Part A Register|Part A", "1. Part A >2. Part B >3."),
    ("|Part A", "|Part A Security policy|Part B Finance policy|Part A", "1. Part A >2. Part B >3."),
    ("Part", "Section", "1. Section A >2. Section B >3."),
  )

  expect copy_levels(asked, given.replace(from, to)) == expected
}

test "a first title that's just a number is known by its first question" {
  asked = "1. Name?@|Part A|2. Are guards vetted?@|Part B Finance|3. Insured?@"
  given = asked.replace("@", "@ Yes").replace("Part A", each("Part A", "Part A UK only"))
  expect copy_levels(asked, given) == "1. Part A >2. Part B >3."
}
