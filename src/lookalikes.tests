// Questions that are wrapped at every word, so that some of their lines look like other headings.
import ./reconcile { Reconciled }
import ./test_helpers/reading { Original }
import ./test_helpers/sketches
import ./test_helpers/writing { wrappings }

const titles: List<Text> = ["Subcontractors", "Information Security"]

// Each of these starts or ends like a title, or like one of the short questions.
const long_questions: List<Text> = [
  "Will you obtain the bank's written consent before adding any subcontractor?",
  "Do you audit the premises and records of each Subcontractor?",
  "Name the director who answers to the board for Information Security",
  "Subcontractors must sign the same confidentiality terms. Do they?",
  "If a flood closes the main office for a month, are you insured?",
  "Describe how you last tested the recovery plan. Give the date.",
  "Are you insured? State the limit and excess for cyber losses.",
]

const short_questions: List<Text> = ["Are you insured?", "Give the date."]

fn headings(question: Str) -> List<Text> {
  [titles[0], short_questions[0], question, titles[1], short_questions[1]]
}

// `above` is the answer that comes just before the long question.
fn file_text(question: Str, above: Str, is_numbered: Bool) -> Text {
  labels = ["1. ", "1.1 ", "1.2 ", "2. ", "2.1 "]
  answers: List<Text> = ["", "Answer: {above}\n", "Answer: Always\n", "", "Answer: May\n"]
  var file = ""
  for at, heading in headings(question) {
    file.add("{if is_numbered { labels[at] } else { "" }}{heading}\n{answers[at]}")
  }

  file
}

test "a question keeps all of its lines, though one looks like another heading" {
  asked = long_questions[each(0..long_questions.size)]
  is_numbered = each(false, true)
  above = each("Yes", "Yes\n", "\nYes", "\nYes, fully.", "\n1. Fire\n2. Theft")
  original = Original(file_text(asked, "", is_numbered: true))
  asked_words = asked.words().list()
  for softened_at in 0..asked_words.size {
    var words = copy asked_words
    if softened_at > 0 { words.insert(softened_at, "material") }
    for wrapped in wrappings(words.join(" ")) {
      file = file_text(wrapped, above, is_numbered)
      Reconciled { returned, outcomes, .. } = original.reconciled(file)
      expect (file, returned[1..].map(item => item.wording)) == (file, headings(words.join(" ")))
      :found(reply) = outcomes[3] else panic("not found in:\n{file}")
      expect reply.answer == ["Always"]
      expect (reply.rewording?.contains(`{+material+}`) == true) == (softened_at > 0)
    }
  }
}

// Shows the items of a copy, without their parents.
fn sketch(question: Str, copy_text: Str) -> List<Text> {
  original = Original(file_text(question, "", is_numbered: true))
  sketches.of(original.read_copy(copy_text))[1..].map(item => copy item[3..])
}

test "a condition that runs on into an unnumbered question is part of it" {
  asked = long_questions[0].lower_ascii()
  expect sketch(
    long_questions[0],
    "Are you insured?\nAnswer: Yes\nWhere practical,\n{asked}\nAnswer: No",
  ) == ["Are you insured? <Yes>", "Where practical, {asked} <No>"]
}

test "a question keeps a last line that was changed to look like a title" {
  start = "Will you obtain the bank's written consent before adding any"
  end = each("information security?", "Information Security?", "Information Security")
  expect sketch(long_questions[0], "Are you insured?\nAnswer: Yes\n{start}\n{end}\nAnswer: No")
    == ["Are you insured? <Yes>", "{start} {end} <No>"]
}

test "an answer that echoes its question isn't joined to the short question below" {
  echo = "We obtain the bank's written consent before adding any subcontractor{each("", ".")}"
  below = each("Are you insured?", "Are you fully insured?", "are you insured?")
  expect sketch(long_questions[0], "{long_questions[0]}\nAnswer:\n{echo}\n{below}\nAnswer: No")
    == ["{long_questions[0]} <{echo}>", "{below} <No>"]
}

test "a title isn't joined to a question that used to start with its words" {
  asked = "Suppliers must sign the same confidentiality terms. Do they?"
  expect sketch(long_questions[3], "Subcontractors\n{asked}\nAnswer: Yes")
    == ["Subcontractors", "{asked} <Yes>"]
}

test "a question that goes on in lower case starts where its sentence does" {
  asked = long_questions[each(0, 1, 4)]
  above = each(" Yes", " Yes.", "\nYes, fully.", "\nYes\n")
  condition = each(
    "Where practical",
    "In the UK:",
    "Only so far as our directors think it wise\nand while the cost to us stays small,\nand not otherwise",
  )

  reworded = "{condition}\n{asked.lower_ascii()}"
  expect sketch(asked, "Are you insured?\nAnswer:{above}\n{reworded}\nAnswer: No")
    == ["Are you insured? <{above.trim()}>", "{reworded.replace("\n", " ")} <No>"]
}
