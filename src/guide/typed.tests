import ../test_helpers/reading { Original }
import ../test_helpers/sketches

const form = """
  1. Company
  1.1 Are you insured?
  Answer:
  1.2 Do you test the plan? How often?
  Answer: (at least yearly)
  1.3 Do you encrypt data? Name the cipher.
  Answer:
  1.4 List your data centres.
  Answer:
  2. Who works for you?
  2.1 [HR-1] Will you report a breach within 24 hours?
  Answer:
  """

// Shows the items of a copy, without their parents.
fn items_in(copy_text: Str, asked: Str = form) -> List<Text> {
  sketches.of(Original(asked).read_copy(copy_text))[1..].map(item => copy item[2..])
}

test "an intact question keeps its own sentences, and the rest of its line is the answer" {
  asked = each(
    "Are you insured?",
    "Are\n\nyou insured?",
    "Do you test the plan? How often?",
    "Do you test the plan? How\noften?",
    "Do you encrypt data?\nName the cipher.",
  )
  answer = each("Yes", "-", "Who isn't?", "1.2 million", "Company", "List your data centres.")
  marker = each("", "\nAnswer:", "\n\nResponse:\n\n")
  wording = asked.replace("\n\n", " ").replace("\n", " ")
  expect items_in("7.1 {asked} {answer}{marker}") == ["7.1|{wording} <{answer}>"]
  expect items_in("7.1 {asked}{marker}") == ["7.1|{wording} <>"]
}

test "an answer needs no space before it, but punctuation alone is no answer" {
  expect items_in("1.1 Are you insured?£5m") == ["1.1|Are you insured? <£5m>"]
  expect items_in("1.1 Are you insured??") == ["1.1|Are you insured?? <>"]
}

test "a hint that's left in its block is part of the typed answer" {
  expect items_in("1.2 Do you test the plan? How often? Monthly\nAnswer: (at\nleast yearly)")
    == ["1.2|Do you test the plan? How often? <Monthly/(at/least yearly)>"]
}

test "words after the question mark are a rewording if the marker has an answer" {
  answer = each(" Yes", "\n\nYes", "\n1. Fire\n2. Theft", " (at least yearly)")
  expect items_in("1.1 Are you insured? If{each(" ", "\n")}practical.\nAnswer:{answer}")
    == ["1.1|Are you insured? If practical. <{answer.trim().replace("\n", "/")}>"]
}

test "a second marker under a typed answer still starts a leftover" {
  expect items_in("1.1 Are you insured? Yes\nAnswer:\nAnswer: No")
    == ["1.1|Are you insured? <Yes>", "| <No>"]
}

test "the marker of an unnumbered question below doesn't undo a typed answer" {
  expect items_in("1.1 Are you insured? Yes\nList your data centres.\nAnswer: Leeds")
    == ["1.1|Are you insured? <Yes>", "|List your data centres. <Leeds>"]
}

test "no answer is typed without a number or a question mark, before a marker, or after a title" {
  expect items_in("[HR-1] Are you insured? Yes\nAnswer:") == ["[HR-1]|Are you insured? Yes <>"]
  expect items_in("Are you insured? Yes\nAnswer:") == ["|Are you insured? Yes <>"]
  expect items_in("1.4 List your data centres. Leeds") == ["1.4|List your data centres. Leeds <>"]
  expect items_in("1.1 Are you insured? Yes Answer:") == ["1.1|Are you insured? Yes <>"]
  expect items_in("2. Who works for you? UK only") == ["2.|Who works for you? UK only"]
}

test "the original's own words after a question mark are its wording" {
  file = "1. Are you insured? Yes\nAnswer:"
  expect items_in(file, file) == ["1.|Are you insured? Yes <>"]
}

test "an answer's list may quote a question with its answer" {
  expect items_in(
    "1.1 Are you insured? No\n1.4 List your data centres.\nAnswer: We ask each:\n1. Are you insured? Yes"
  )
    == [
      "1.1|Are you insured? <No>",
      "1.4|List your data centres. <We ask each:/1. Are you insured? Yes>",
    ]
}

test "a question that starts like a shorter one isn't cut where that one ends" {
  longer = "Are you insured? State the limit and excess."
  asked = "1. Are you insured?\nAnswer:\n2. {longer}\nAnswer:"
  expect items_in("1. Are you insured? Yes\n2. Are you insured? State the limit.\n5m", asked)
    == ["1.|Are you insured? <Yes>", "2.|Are you insured? State the limit. <5m>"]
  expect items_in("1. Are you insured? See limit and excess\n2. {longer} 5m", asked)
    == ["1.|Are you insured? <See limit and excess>", "2.|{longer} <5m>"]
}

test "a condition or a further question is a rewording if the real answer follows it" {
  (added, answer) = each(
    ("Where practical.\n", "Yes"),
    ("(UK only)\n\n", "no, not yet"),
    ("No later than May.\n", "N/A"),
    ("Or will you be?\n", "With Aviva"),
    ("Or will you be? ", "Yes we will"),
  )
  asked = "Will you report a breach within 24 hours?"
  expect items_in("2.1 {asked} {added}{answer}")
    == ["2.1|{asked} {added.trim().replace("\n", " ")} <{answer}>"]
}

test "a wrapped condition is a rewording as far as the line that fits best, like any other" {
  asked = "Will you report a breach within 24 hours?"
  expect items_in("2.1 {asked} No later than\nnext May.\nN/A")
    == ["2.1|{asked} No later than <next May./N/A>"]
  expect items_in("2.1 {asked} Or will\nyou be?\nWith Aviva")
    == ["2.1|{asked} Or will <you be?/With Aviva>"]
}

test "a typed answer may run on below, and have question marks of its own" {
  answer = each(
    "Yes.\nNo, not for floods.",
    "With Aviva, for\nten years.",
    "With Aviva.\n\nNo claims so far.",
    "In Paris:\nYes\nIn Rome:\nNo",
    "Yes, do you need proof?\nWe can send it.",
    "With Aviva. For floods? No.",
    "See example.com/?page=2",
  )
  expect items_in("1.1 Are you insured? {answer}{each("", "\nAnswer:")}")
    == ["1.1|Are you insured? <{answer.replace("\n", "/")}>"]
}

test "a reworded or added question ends at its question mark too" {
  asked = each(
    "Will you report a breach within 72 hours?",
    "Will you report a\nbreach?",
    "In the UK:\nAre you insured?",
    "Do you ever test the plan? How often?",
    "Do you encrypt data?",
    "Do you sell pens?",
    "Do you sell\npens?",
    "Do you sell {"very ".repeat(30)}long pens?",
  )
  answer = each("Yes", "Blue", "Within 24 hours, unless our lawyers happen to advise us otherwise.")
  expect items_in("7.1 {asked} {answer}{each("", "\nAnswer:")}")
    == ["7.1|{asked.replace("\n", " ")} <{answer}>"]
}

test "a reworded or added question's later sentences aren't its answer" {
  asked = each(
    "Do you encrypt data? Name any cipher.",
    "Do you ever encrypt data? Name the\ncipher.",
    "Do you test the plan? Say how often.",
    "Do you sell pens? Which colours?",
    "Do you sell pens? Which\ncolours?",
  )
  (below, answer) = each(("\nAnswer:", ""), ("\nOften", "Often"))
  expect items_in("7.1 {asked}{below}") == ["7.1|{asked.replace("\n", " ")} <{answer}>"]
}

test "an added question with a typed answer is found below another" {
  expect items_in("1.1 Are you insured? Yes\n1.2 Pens? Blue\n2. Extras\n2.1 Ink? Red")
    == ["1.1|Are you insured? <Yes>", "1.2|Pens? <Blue>", "2.|Extras", "2.1|Ink? <Red>"]
}

test "an answer's own questions and answers stay whole in it" {
  answer = each(
    "1. Is it safe? Yes\n2. Is it fast? No",
    "(a) Is it safe? Yes",
    "4. FAQ\n4.1 Is it safe? Yes",
  )
  start = each(" ", "\n", "\nAnswer: ")
  expect items_in("1.1 Are you insured?{start}See:\n{answer}")
    == ["1.1|Are you insured? <See:/{answer.replace("\n", "/")}>"]
}

test "a typed answer's list may end just above its empty marker" {
  listed = each("For:\n1. Fire\n2. Theft", "For:\n(a) Fire", "1. Fire\n2. Theft")
  expect items_in("1.1 Are you insured? {listed}\nAnswer:")
    == ["1.1|Are you insured? <{listed.replace("\n", "/")}>"]
}

test "a list of exceptions above a marked answer is still a rewording" {
  listed = each("1. Fire\n2. Theft", "(a) Fire")
  expect items_in("1.1 Are you insured? Except for:\n{listed}\nAnswer: Yes")[0]
    == "1.1|Are you insured? Except for: <{if listed == "(a) Fire" { "" } else { "1. Fire" }}>"
}

test "a hint that starts with Yes isn't the real answer" {
  expect items_in(
    "1. Insured? Partly\n{each("", "Answer: ")}Yes / No",
    "1. Insured?\nAnswer: Yes / No",
  ) == ["1.|Insured? <Partly/Yes / No>"]
}

test "an intact question may end in a quote, a bracket or a footnote's mark" {
  asked = each(`Do you ask "Why?"`, "Insured? [Y/N]", "Insured?*")
  expect items_in("1. {asked} Y", "1. {asked}\nAnswer:") == ["1.|{asked} <Y>"]
}

test "a question may have the words of its title" {
  expect items_in("3. Insured? UK\n3.1 Insured? Yes", "1. Insured?\n1.1 Insured?\nAnswer:")
    == ["3.|Insured? UK", "3.1|Insured? <Yes>"]
}

test "under its own number, a question's answer may have the words of a longer question" {
  asked = "1. Are you insured?\nAnswer:\n2. Are you insured? State the limit.\nAnswer:"
  expect items_in("1. Are you insured? To the limit", asked)
    == ["1.|Are you insured? <To the limit>"]
}

test "a line that has a short marker isn't cut again" {
  expect items_in("Answer:\n7.1 Pens. A: Which do you mean? Blue\nAnswer:")
    == ["7.1|Pens. A: Which do you mean? Blue <>"]
}

test "a reworded question's typed answer may be above its hint, or an unnumbered question" {
  asked = "Do you ever test the plan? How often?"
  expect items_in("1.2 {asked} Daily\nAnswer:{each(" ", "\n")}(at\nleast yearly)")
    == ["1.2|{asked} <Daily/(at/least yearly)>"]
  expect items_in(
    "1.2 {asked} Daily\n{each("", "Answer:\n")}List your data centres.\nAnswer: Leeds"
  ) == ["1.2|{asked} <Daily>", "|List your data centres. <Leeds>"]
}
