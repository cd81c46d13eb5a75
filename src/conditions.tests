// Copies in which a vendor puts a condition after a question, and answers it with no marker.
import csv
import ./sheet
import ./test_helpers/reading { Original }
import ./test_helpers/writing { wrappings }

const questions: List<Text> = [
  "May the bank audit you on site?",
  "Confirm that you report a breach within 24 hours",
  "Do you encrypt all customer data at rest?",
  "Do you encrypt all customer data in transit?",
  "Do you test the recovery plan? Give the last date.",
]

// Returns the status, the remarks and the answer of the question at `at`, which came back as
// `text`.
fn cells(at: Size, text: Str, marker: Str) -> List<Text> {
  var form = "", file = ""
  for index, question in questions {
    form.add("1.{index + 1} {question}\n{marker}\n")
    file.add("1.{index + 1} {if index == at { text } else { "{question}\nNo" }}\n")
  }

  original = Original(form)
  rows = csv.rows(sheet.text(original.items, [original.vendor("v", file)]), ',')
  copy rows[at + 1][5..]
}

test "a row with a condition is never plainly answered, wherever the line breaks" {
  at = each(0..questions.size)
  condition = each("where practical", "(UK data only)", "no later than May", "à Paris only")
  marker = each("", "Answer:")
  for text in wrappings("{questions[at]} {condition}") {
    expect (text, cells(at, "{text}\nYes", marker)[0]) == (text, "check")
  }
}

test "wrapping a question doesn't change what's shown of a condition on its last line" {
  at = each(0..questions.size)
  asked = questions[at].replace_first(" ", each(" ", " now "))
  condition = each("UK only.", "where practical")
  marker = each("", "Answer:")
  unwrapped = cells(at, "{asked} {condition}\nYes", marker)
  expect unwrapped[1].contains("\{+{condition}+}") and unwrapped[2] == "Yes"
  for text in wrappings(asked) {
    expect (text, cells(at, "{text} {condition}\nYes", marker)) == (text, unwrapped)
  }
}

test "with no markers, an answer is only flagged if it starts like a condition" {
  (answer, is_flagged) = each(
    ("yes", false),
    ("no", false),
    ("n/a", false),
    ("n/A", false),
    ("Where practical", false),
    ("24 hours", false),
    ("- monthly", false),
    ("yes, mostly", true),
    ("yes\nin the UK", true),
    ("none", true),
    ("(a) Leeds", true),
  )

  expect cells(0, "{questions[0]}\n{answer}", "")[..2]
    == if is_flagged { ["check", "! not marked as an answer"] } else { ["answered", ""] }
  expect cells(0, "{questions[0]}\nAnswer: {answer}", "")[..2] == ["answered", ""]
}
