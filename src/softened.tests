// Headings and questions that have lost or gained many words, below answers that end in every way.
import ./reconcile { Reconciled }
import ./test_helpers/reading { Original }
import ./test_helpers/writing { Ending }

// The labels of a title, its question, the changed item, and a question that's inside or after it.
table Scheme | asked: Str                      | given: Str {
  parts      | "Part A|1.|Part B|2."           | ""
  dotted     | "1.|1.1|2.|2.1"                 | ""
  lettered   | "1.|1.1|1.2|(a)"                | ""
  zeros      | "1.0|1.1|2.0|2.1"               | ""
  bare       | "1|1.1|2|2.1"                   | ""
  skipping   | "1.|1.1|1.5|(a)"                | ""
  worded     | "Section 1:|Q1:|Section 2:|Q2:" | ""
  tagged     | "1.|[T-1]|2.|[T-2]"             | ""
  running    | "1.|Q1:|2.|Q2:"                 | ""
  counted    | "1.|(1)|2.|(1)"                 | ""
  clauses    | "1.|(a)|(b)|(i)"                | ""
  shifted    | "1.|1.1|1.2|(a)"                | "4.|4.1|4.2|(a)"
  new_gaps   | "1.|1.1|2.|2.1"                 | "3.|3.2|7.|7.4"
  relettered | "Part A|1.|Part B|2."           | "Part C|7.|Part D|8."
  new_zeros  | "1.0|1.1|2.0|2.1"               | "3.0|3.1|4.0|4.1"
}

const endings: List<Ending> = [
  :nothing,
  :word,
  :sentence,
  :blank_line,
  :long_line,
  :address,
  :one_item,
  :two_items,
]

fn file_text(labels: Str, texts: [Text]) -> Text {
  all_labels = labels.split('|').list()
  List.filled_by(texts.size, at => "{all_labels[at]} {texts[at]}\n").join("")
}

// Expects the third item to be found, with its change, and the answer above it to be whole.
fn expect_found(asked: Str, given: Str, is_question: Bool) {
  scheme = each(Scheme.all)
  ending = endings[each(0..endings.size)]

  // With none of its words and no 2.1 below it, a "2." goes on with the answer's list (README.md).
  is_undotted = scheme is :tagged | :running | :counted
  if given == "Head office" and ending == :one_item and is_undotted { return }
  (hint, marker) = each(("\nAnswer:", "\nAnswer:\n"), ("\nAnswer:", "\n"), ("", "\n"))
  indent = each("", "    ")
  own_hint = if is_question { hint } else { "" }
  original = Original(file_text(scheme.asked, [
    "Cover",
    "Are you insured?{hint}",
    "{asked}{own_hint}",
    "Who are the guards?{hint}",
  ]))

  labels = if scheme.given.is_empty() { scheme.asked } else { scheme.given }
  label = labels.split('|').list()[2]
  file = file_text(labels, [
    "Cover",
    "Are you insured?{marker}{ending.text}",
    given,
    "Who are the guards?{marker}Us",
  ]).replace("\n{label} {given}", "\n{indent}{label} {given}")
  Reconciled { returned, outcomes, .. } = original.reconciled(file)
  expect (file, returned[1..].map(item => item.wording))
    == (file, ["Cover", "Are you insured?", copy given.replace("\n", " "), "Who are the guards?"])
  expect returned[2].answer_lines().join("\n") == ending.text.trim()
  expect (file, returned[4].parent) == (file, original.items[4].parent)
  expect (file, outcomes[3] is :found(reply) and reply.rewording is not none) == (file, true)
}

test "a softened title is found however the answer above it ends" {
  (asked, given) = each(
    ("Security", "Security (UK only)"),
    ("Security", "Physical security of the London head office"),
    ("Security at all sites", "Security at\nhead office"),
    ("All sites", "Head office"),
  )

  expect_found(asked, given, is_question: false)
}

test "a softened question is found however the answer above it ends" {
  (asked, given) = each(
    ("Confirm that you are licensed.", "Confirm that you intend to seek approval."),
    ("Are all sites guarded?", "Are there plans to protect some sites one day?"),
  )

  expect_found(asked, given, is_question: true)
}

test "an answer's line isn't taken for a question just because it has its number" {
  original = Original("1.1 Who?\nAnswer:\n1.2 Describe your security policy.\nAnswer:")
  (answer, below) = each(
    ("We use TLS\n1.2 Suite B", ""),
    ("We spend GBP\n1.2 million on security", ""),
    ("See our\n1.2 Security handbook", "1.2 Describe your main security policy.\nAnswer: Strict"),
    ("See our\n1.2 Security handbook", "1.2 Sell pens?\nAnswer: Blue"),
    ("These:\n1. Security guards\n2. Policy staff", ""),
  )

  returned = original.read_copy("1.1 Who?\nAnswer: {answer}\n{below}")
  expect returned[1].answer_lines().join("\n") == answer
}

test "a softened title that has lost its questions is found in the copy's own numbering" {
  original = Original("Part A Cover\n1. Who?\nAnswer:\nPart B Audit rights\n2. When?\nAnswer:")
  (first, second) = each(("1", "2"), ("3.", "7."))
  file = "{first} Cover\n(a) Who?\nAnswer: {each("Us", "Us.")}\n{second} Limited audit rights"
  expect original.read_copy(file).last()?.wording == "Limited audit rights"
}
