// Questions whose wordings have figures that look like an outline's numbers.
import ./originals
import ./reconcile { Reconciled }
import ./test_helpers/reading { Original }
import ./test_helpers/writing { wrapped }

// Each has a `#` for the bank's figure and then the vendor's.
table Requirement | text: Str                                         | asked: Str   | given: Str {
  date            | "Confirm that you can deliver by: # March 2027"   | "14"         | "31"
  early_date      | "Can you deliver all of it by: # March 2027?"     | "21"         | "2"
  first_date      | "Confirm that you can start work on: # May"       | "1"          | "30"
  dotted_date     | "Confirm that you can deliver by: #"              | "14.03.2027" | "31.03.2027"
  year            | "Confirm that you will be certified by: #"        | "2027."      | "2030."
  memory          | "Confirm that each server has: # GB of memory"    | "64"         | "16"
  speed           | "Confirm that each server runs at # GHz"          | "3.5"        | "2.4"
  cover           | "Confirm your cover. # million pounds"            | "5.0"        | "0.5"
  near_cover      | "Confirm your cover. # million pounds is needed." | "2.5"        | "1.5"
  short_cover     | "Do you have this much cover? # GBP a claim"      | "5m"         | "3m"
  days            | "Confirm that you report within: # working days"  | "(12)"       | "(30)"
  uptime          | "Confirm the level. # Percent uptime is required." | "99.9"      | "95.0"
  count           | "Confirm that you report within: # Working days"  | "(12)"       | "(30)"
  support         | "# Hour support is provided."                     | "24"         | "8"
}

// The labels of a title and its three questions.
table Scheme | labels: Str {
  dotted     | "1.|1.1|1.2|1.3"
  straight   | "Part A|1.|2.|3."
  skipping   | "4.|4.2|4.5|4.9"
  bare       | "Section A|1|2|3"
  lettered   | "1.|(a)|(b)|(c)"
  worded     | "Section 1:|Q1:|Q2:|Q3:"
  tagged     | "[SLA-0]|[SLA-1]|[SLA-2]|[SLA-3]"
  both       | "1.|1.1 [SLA-1]|1.2 [SLA-2]|1.3 [SLA-3]"
}

fn wordings(question: Str) -> List<Text> {
  ["Service", "Who owns the company?", question, "Are you insured?"]
}

fn file_text(scheme: Scheme, question: Str, block: Str) -> Text {
  var file = ""
  for at, label in scheme.labels.split('|').list() {
    file.add("{label} {wordings(question)[at]}\n{if at == 0 { "" } else { block }}\n")
  }

  file
}

test "a changed figure is the only change that's shown, wherever either file is wrapped" {
  requirement = each(Requirement.all)
  scheme = each(Scheme.all)

  // A bare number is only a number before a capital.
  if scheme == :bare and requirement == :support { return }
  (hint, block) = each(("Answer:", "Answer: Yes"), ("Answer:", "Yes"), ("", "Yes"))
  gap = each("\n", "\n\n")
  asked = requirement.text.replace("#", requirement.asked)
  given = requirement.text.replace("#", requirement.given)
  change = requirement.text.replace("#", "[-{requirement.asked}-] \{+{requirement.given}+}")
  size = asked.words().count()
  for asked_at in 1..=size {
    form = file_text(scheme, wrapped(asked, asked_at, gap), hint)
    expect (form, originals.read(form)[1..].map(item => item.wording)) == (form, wordings(asked))
  }

  original = Original(file_text(scheme, asked, hint))
  for given_at in 1..=size {
    file = file_text(scheme, wrapped(given, given_at, gap), block)
    Reconciled { returned, outcomes, .. } = original.reconciled(file)
    expect (file, returned[1..].map(item => item.wording)) == (file, wordings(given))
    :found(reply) = outcomes[3] else panic("{file}")
    expect (file, reply.rewording, reply.answer) == (file, change, ["Yes"])
  }
}

test "a figure that a vendor adds above the marker is part of the wording" {
  scheme = each(Scheme.all)
  added = each("31 March 2027", "16 GB", "0.5 million pounds", "31.03.2027")
  asked = each("Confirm that you can deliver.", "Can you deliver?", "Confirm the following:")
  original = Original(file_text(scheme, asked, "Answer:"))
  file = file_text(scheme, "{asked}\n{added}", "Answer: Yes")
  expect (file, original.read_copy(file)[1..].map(item => item.wording))
    == (file, wordings("{asked} {added}"))
}

test "a question that has no number may start with a figure, or have one on its last line" {
  (asked, given) = each(
    ("24 Hour support is provided.", "8 Hour support is provided."),
    ("Confirm your cover.\n5.0 million pounds", "Confirm your cover.\n0.5 million pounds"),
  )

  number = each("", "2. ")
  original = Original("1. Who?\nAnswer:\n\n{number}{asked}\nAnswer:")
  returned = original.read_copy("1. Who?\nAnswer: Us\n\n{given}\nAnswer: Yes")
  expect returned[1..].map(item => item.wording) == ["Who?", given.replace("\n", " ")]
}

test "a wording may have several figures in a row, and the introduction may have one" {
  (above, below) = each(
    ("1. Each server has:", "3 Disks\nAnswer:"),
    ("1. Confirm the stock.", "Do you agree?\nAnswer:"),
    ("Each server has:", "\n1. Who?\nAnswer:"),
  )

  expect originals.read("{above}\n2 CPUs\n{below}").size == 2
}

test "an original's numbers may skip" {
  labels = each(
    "1.|5.|9.|20.",
    "1|5|9|20",
    "10|20|30|40",
    "1.|1.3|1.7|4.",
    "1.1|1.5|4.1|4.3",
    "1.0|1.2|5.0|5.4",
    "Section A|10|20|30",
    "Part A|1.1|Part B|5.2",
    "1.|2|3.|7.",
    "[T-1] 1|[T-2] 2|[T-3] 9|[T-4] 20",
    "[T-1] 3.2|[T-2] 3.7|[T-3] 5.1|[T-4] 5.4",
  )
    .split('|')
    .list()
  ending = each("?", ".", ":")
  block = each("", "\n", "Answer:\n")
  texts = ["Name", "Your address", "Main sites", "Staff"].map(text => "{text}{ending}")
  file = List.filled_by(4, at => "{labels[at]} {texts[at]}\n{block}").join("")
  expect (file, originals.read(file)[1..].map(item => item.wording)) == (file, texts)
}

test "an item whose number fits the outline is never joined to the line above" {
  labels = each(
    "Section A|1|2|Section B|3|4",
    "Section A|1|2|Section B|1|2",
    "Part 1|1|2|Part 2|7|8",
    "A.|1|2|B.|3|4",
    "1|2|3|4|5|6",
    "1|5|6|7|15|20",
    "1.|1|2|2.|1|2",
    "1|1.1|1.2|2|2.1|2.2",
    "1.0|1.1|1.2|2.0|2.1|2.2",
    "1|(a)|(b)|2|(a)|(b)",
    "1.|(1)|(2)|2.|(1)|(2)",
  )
    .split('|')
    .list()
  title = each("Staff", "Staff and contractors who have access to the premises of the bank")
  first = each(
    "Are they vetted?",
    "Do you vet (a) guards and (b) drivers?",
    "Do you vet (1) guards and (2) drivers?",
  )
  last =
    each("Who pays?", "List your sites", "List all the sites at which you keep records of the bank")
  texts = ["Cover", "Are you insured?", last, title, first, "Why not?"]
  (hint, block) = each(("Answer:\n", "Answer: Yes\n"), ("", "Yes\n"))
  var form = "", file = ""
  for at, label in labels {
    form.add("{label} {texts[at]}\n{if at % 3 == 0 { "" } else { hint }}")
    file.add("{label} {texts[at]}\n{if at % 3 == 0 { "" } else { block }}")
  }

  original = Original(form)
  expect (form, original.items[1..].map(item => item.wording[..])) == (form, texts[..])
  returned = original.read_copy(file)
  expect (file, returned[1..].map(item => item.wording[..])) == (file, texts[..])
}

test "a bare figure that could come next is wording if the outline has that number anyway" {
  next = each("2 Who?", "1.1 Who?")
  original = Original("1 Do you hold a SOC\n2 Type II report?\nAnswer:\n{next}\nAnswer:")
  expect original.items[1..].map(item => item.wording)
    == ["Do you hold a SOC 2 Type II report?", "Who?"]
}

// Lists a title and two questions, and then a question with nothing inside it, and one more.
const outlines: List<Text> = [
  "1.|1.1|1.2|2.|3.",
  "1.|(a)|(b)|2.|3.",
  "Section 1:|Q1:|Q2:|Q3:|Q4:",
  "Part 1|1)|2)|3)|4)",
  "1|1.1|1.2|2|3",
]

const details: List<Text> = [
  "Security",
  "What is your address?",
  "Are you insured?",
  "When was your last audit?",
  "Who did it?",
]

// Returns the wordings and answers of a copy in which the question at `at` is followed by `block`.
fn read_with(labels: Str, at: Size, block: Str) -> List<(Text, Text)> {
  var form = "", file = ""
  for index, label in labels.split('|').list() {
    heading = "{label} {details[index]}"
    form.add("{heading}\n{if index == 0 { "" } else { "Answer:" }}\n")
    given = if index == at { block } else if index == 0 { "\n" } else { "\nAnswer: Yes" }
    file.add("{heading}{given}\n")
  }

  returned = Original(form).read_copy(file)
  returned[1..].map(item => (item.wording, item.answer_lines().join("\n")))
}

fn details_with(at: Size, answer: Str) -> List<(Text, Text)> {
  List.filled_by(details.size, index => {
    (details[index], if index == at { copy answer } else if index == 0 { "" } else { "Yes" })
  })
}

test "an answer is whole, whatever figures start its lines" {
  labels = outlines[each(0..outlines.size)]
  at = each(1, 3)
  opening = each("\nAnswer: ", "\nAnswer:\n", "\n", " ")
  above = each("", "Acme Ltd.\n", "Acme Ltd\n", "It's:\n\n")
  shape =
    each("# High Street\nLeeds", "# March 2026", "# Security House", "#.3.2026", "#.5 Million")
  for figure in 1..=5 {
    answer = above + shape.replace("#", "{figure}")
    expect (answer, read_with(labels, at, opening + answer)) == (answer, details_with(at, answer))
  }
}

test "an added question is found below an answer, however it's numbered" {
  (added, wording) = each(
    ("3 May we invoice monthly?\nPlease", "May we invoice monthly?"),
    ("3 May we invoice\nmonthly?\nPlease", "May we invoice monthly?"),
    ("3 May we invoice monthly? Please", "May we invoice monthly?"),
    ("3 Monthly invoices\nAnswer: Please", "Monthly invoices"),
    ("3 Extras\n3.1 Pens?\nAnswer: Blue", "Extras"),
    ("3. Monthly invoices", "Monthly invoices"),
    ("2.1 Monthly invoices", "Monthly invoices"),
  )

  // A bare 3 would go on with the answer's own bare 2, but a "3." wouldn't.
  answer = if added.starts_with("3 ") { "In May." } else { each("In May.", "On:\n2 May 2026.") }
  found = read_with("1.|1.1|1.2|2.|4.", 3, "\n{each("", "Answer: ")}{answer}\n{added}")
  expect found[3].1 == answer and found[4].0 == wording
}

test "a figure among bare numbers is wording if the outline doesn't need it" {
  file = each(
    "2 Audit\n2.1 Do you hold a SOC\n2 Type II report?\nAnswer:\n3 Staff",
    "Section A Audit\n1 Do you hold a SOC\n2 Type II report?\nAnswer:\nSection B Staff\n2 Who?",
    "Section A Dates\n1 Confirm delivery by:\n14 March 2027\nSection B Staff\n2 Who?",
    "Section A Dates\n1 Confirm delivery by:\n14 March 2027",
  )

  expect originals.read(file)[2].wording == file.lines()[1..3].join(" ").cut(' ').1
}

test "a section numbered 5.0 may follow a 1.1, though nothing after it says so" {
  file = "1.0 Cover\n1.1 Who?\n5.0 Staff\n{each("5.4", "(a)")} Head count"
  expect originals.read(file)[1..].map(item => item.wording)
    == ["Cover", "Who?", "Staff", "Head count"]
}

test "a skip is kept before a phrase, if the items around it show that it's one" {
  file = each(
    "1.0 Security:\n1.2 Head count\nAnswer:",
    "[S-1] 5 Security\n[T-1] 5.5 Head count",
    "1 Details\n1.1 Address:\n7 Staff\n7.2 Head count",
    "1 Details\n(a) Address:\n7 Staff\n(a) Head count",
    "1.1 Name\n2.5 Head count\n2.6 Sites",
    "1. Security:\n1.3 Head count\n2. Staff\n2.1 Sites",
  )

  items = originals.read(file)
  expect items[1..].all(item => item.number is not none)
  expect items.size - 1 == file.lines().count(line => line != "Answer:")
}

test "a figure isn't a first sub-question's number in an outline that has none like it" {
  answer = each("2.1 Million", "2.1.2026", "Acme Ltd.\n2a High Street")
  expect read_with("Part A|1.|2.|3.|4.", 2, "\nAnswer:\n{answer}") == details_with(2, answer)
}

test "a figure isn't a sub-question just because it could be inside the question above" {
  file = each(
    "2. Each server runs at:\n2.5 GHz",
    "1. Confirm your cover.\n1.5 Million pounds",
    "A. Can you deliver by:\n14 March 2027?",
  )

  expect originals.read("{file}{each("", "\nAnswer:")}").size == 2
}
