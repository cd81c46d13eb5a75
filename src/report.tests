// Generated copies, checked against what was done to them by reading the printed report.
import ./test_helpers/labels { Labeling, label }
import ./test_helpers/printouts
import ./test_helpers/reading { Original }

fn printed(original_text: Str, copy_text: Str) -> Text {
  original = Original(original_text)
  text(original.items, [original.vendor("copy", copy_text)], 400)
}

// Each section has two questions.
const sections: List<Text> = ["Security", "Continuity", "Staff"]

const questions: List<Text> = [
  "Do you encrypt all customer data at rest?",
  "Do you encrypt all customer data in transit?",
  "Describe how you test the recovery plan every year.",
  "Will you report each outage within 24 hours?",
  "Are all new employees screened before they start?",
  "List the subcontractors who handle customer data.",
]

type Edit = keep | soften | remove | repeat
type Numbers = Labeling where it is :dotted | :shifted_by_one | :straight | :lettered | :lost
type Shape = one_line | below | paragraphs | list

data Treatment { edit_made: Edit, shape: Shape, indent: u8, is_wrapped: Bool }

fn original_text() -> Text {
  var file = ""
  for at, question in questions {
    if at % 2 == 0 { file.add("{at / 2 + 1}. {sections[at / 2]}\n") }
    file.add("  {at / 2 + 1}.{at % 2 + 1} {question}\n    Answer:\n")
  }

  file
}

fn answer_text(shape: Shape, token: Str) -> Text {
  match shape {
    :one_line => "Answer: {token}x {token}y"
    :below => "Answer:\n{token}x\n{token}y"
    :paragraphs => "Response: {token}x\n\n{token}y\n"
    :list => "Answer:\n1. {token}x\n2. {token}y"
  }
}

fn copy_text(numbers: Numbers, treatments: [Treatment]) -> Text {
  var file = "", count = 0, place = 0
  for at, treatment in treatments {
    indent = " ".repeat(treatment.indent % 9)
    if at % 2 == 0 {
      file.add("{indent}{label(numbers, [at / 2], count)}{sections[at / 2]}\n")
      count += 1
      place = 0
    }

    var words = copy questions[at]
    if treatment.edit_made == :soften { words = words.replace_first(" ", " normally ") }
    if treatment.is_wrapped { words = words.replace_first(" ", "\n{indent}") }
    copies = match treatment.edit_made {
      :remove => 0
      :repeat => 2
      :keep | :soften => 1
    }

    for which in 0..copies {
      file.add("{indent}{label(numbers, [at / 2, place], count)}{words}\n")
      file.add("{answer_text(treatment.shape, "reply{at}{which}")}\n")
    }

    if copies > 0 {
      count += 1
      place += 1
    }
  }

  file
}

test "each edit is reported, and each answer is printed once in the right place" (
  numbers: Numbers,
  treatments: [Treatment; 6],
) {
  report = printed(original_text(), copy_text(numbers, treatments))
  rows = report.split_text("─\n")
  for at, treatment in treatments {
    row = rows.first_where(each_row => each_row.contains(".{at % 2 + 1} {questions[at]}"))
      else panic("no row")
    is_found = treatment.edit_made is :keep | :soften
    expect row.contains("reply{at}0x") == is_found and row.contains("reply{at}0y") == is_found
    expect row.contains(`{+normally+}`) == (treatment.edit_made == :soften)
    expect row.contains("REWORDED") == (treatment.edit_made == :soften)
    expect not row.contains("! MOVED")
    if treatment.edit_made == :repeat { expect row.contains("TO PLACE") }

    // The twin of a removed question may be a choice for it, if that one has to be placed.
    if treatment.edit_made == :remove {
      expect row.contains("REMOVED") or treatments[at ^ 1].edit_made == :repeat
    }

    for part in ["x", "y"] {
      expect report.count("reply{at}0{part}") == if treatment.edit_made == :remove { 0 } else { 1 }
      expect report.count("reply{at}1{part}") == if treatment.edit_made == :repeat { 1 } else { 0 }
    }
  }
}

// Lines that are hard to tell apart. A `#` is replaced by a word that no other line has.
table Scrap  | text: Str {
  blank      | ""
  title      | "1. Security"
  second     | "2. Other #"
  question   | "1.1 Do you encrypt all customer data at rest?"
  reworded   | "  1.2 Do you encrypt # customer data?"
  unnumbered | "Do you encrypt all customer data in transit?"
  letter     | "    (a) #"
  tagged     | "[T-1] #?"
  prose      | "#"
  asking     | "Why #?"
  empty      | "  Answer:"
  answer     | "Answer: #"
  typed      | "1.1 Do you encrypt all customer data at rest? #"
  typed_item | "1. Why? #"
}

fn scrap_text(scraps: [Scrap]) -> Text {
  List.filled_by(scraps.size, at => scraps[at].text.replace("#", "w{at}z")).join("\n")
}

test "however garbled a copy is, none of its text is lost and no answer is doubled" (
  scraps: List<Scrap>,
) {
  report = printed(original_text(), scrap_text(scraps))
  for at, scrap in scraps {
    if scrap.text.has('#') { expect report.contains("w{at}z") }
    if scrap == :answer { expect report.count("w{at}z") == 1 }
  }
}

test "a file that comes back untouched has no changes" (scraps: List<Scrap>) {
  file = scrap_text(scraps)
  expect printed(file, file).contains("0 reworded, 0 moved, 0 removed, 0 to place, 0 left over")
}

test "an untouched copy has the same lettered heading as its original" {
  file = scrap_text([
    :empty,
    :unnumbered,
    :answer,
    :unnumbered,
    :empty,
    :letter,
    :title,
    :answer,
    :unnumbered,
  ])
  expect printed(file, file).contains("0 reworded, 0 moved, 0 removed, 0 to place, 0 left over")
}

test "a hint that was left as it stood isn't an answer" {
  file = "1. Insured?\nAnswer: (yes or no)"
  report = printed(file, file)
  expect report.starts_with("copy: 0 of 1 answered") and report.contains("! no answer")
}

test "an intact question isn't called removed, however much is added around it" {
  added =
    "This covers only those offices in Wales that our parent company opened since last spring."
  asked = each(
    "{added}\n{questions[5]}\n",
    "{added}\n{questions[5]}\nAnswer:",
    "{questions[5]}\n{added}\n{added}\nAnswer:",
  )
  report = printed(original_text(), "1. Security\n1.1 {questions[0]}\nYes\n1.2 {asked} None")
  row = report.split_text("─\n").first_where(each_row => each_row.contains("3.2 "))
    else panic("no row")
  expect row.contains("REWORDED") and row.contains("> None") and report.contains("0 left over")
}

test "however garbled a copy is, a question that's intact in it isn't called removed" (
  before: List<Scrap>,
  after: List<Scrap>,
  which: u8,
) {
  at = which % 6
  report = printed(original_text(), "{scrap_text(before)}\n{questions[at]}\n{scrap_text(after)}")
  row = report.split_text("─\n")
      .first_where(each_row => each_row.contains(".{at % 2 + 1} {questions[at]}"))
    else panic("no row")
  expect not row.contains("REMOVED")
}

test "an intact question isn't taken for the title that was above it" {
  expect printed("1. Staff\n1.1 Who?\n1.2 List your sites.", "1.2 UK only.\nList your sites.\nWho?")
    .contains(`REWORDED: {+UK only.+} List your sites.`)
}

table Trick        | text: Str {
  word             | " customer data "
  remark           | " ! REMOVED "
  answer           | " > Yes "
  divider          | " │ "
  rule             | " ───┼─── "
  marks            | ` +} {+ -] [- `
  escape           | "\u{1b}[2J"
  eight_bit_escape | "\u{9b}2J"
  backspace        | "\u{8}\u{8}"
  direction        | "\u{202e}"
  separator        | "\u{2028}\u{b}"
  wide             | "是否"
}

test "nothing that a vendor writes, in any place, becomes a remark or reaches the terminal" (
  tricks: List<Trick>,
  extra_width: u8,
) {
  original = Original(original_text())
  template = "Form #\n1. Security\n1.1 [T-1] {questions[0]}\nIf #\nAnswer: a #\n7. Pens #\n7.1 {questions[1]}\nAnswer: b\n7.2 Ink #?\nAnswer: c\nOr #"
  hostile = template.replace("#", tricks.map(trick => trick.text).join(""))
  reconciled = original.reconciled(hostile)
  report = text(
    original.items,
    [Vendor { name: "a", reconciled }, Vendor { name: "b\u{1b}", reconciled }],
    20 + Int(extra_width),
  )
  expect report.chars.all(c => c == '\n' or not c.is_unsafe_to_print())
  printout = printouts.read(report)
  expect printout.rows.size == original.items.size + 1
  for row, outcome in reconciled.outcomes {
    cell = printout.rows[row + 1][1]
    expect cell == printout.rows[row + 1][2] and cell.plain == ""
    expect cell.count("REMOVED") == Int(outcome is :removed)
    expect (cell.answer != "") == (outcome is :found(reply) and reply.answer.size > 0)
  }

  leftovers = printout.leftovers.get("a") else []
  expect leftovers.size == reconciled.leftovers.size
    and leftovers.all(cell => cell.count("REMOVED") == 0)
}

table Invisible    | text: Str {
  zero_width_space | "\u{200b}"
  left_to_right    | "\u{200e}"
  right_to_left    | "\u{200f}"
  word_joiner      | "\u{2060}"
  byte_order_mark  | "\u{feff}"
}

test "the invisible characters that pasting leaves make no difference, wherever they are" (
  numbers: Numbers,
  treatments: [Treatment; 6],
  pasted: List<(u16, Invisible)>,
) {
  file = copy_text(numbers, treatments)
  var pieces = file.char_list().map(c => "{c}")
  for (place, invisible) in pasted { pieces.insert(Int(place) % pieces.size, invisible.text) }
  expect printed(original_text(), pieces.join("")) == printed(original_text(), file)
}

test "an added question or a quoted clause changes nothing else, wherever it's put" {
  numbers = Numbers.of(each(Labeling.all)) else return
  plain = Treatment { edit_made: :keep, shape: :one_line, indent: 0, is_wrapped: false }
  (added, leftovers) = each(
    ("\nWant pens?\nAnswer: Blue", 1),
    ("  14. Cover\n  14.1 Fire is covered.\n  14.2 Cyber is excluded.", 0),
    ("14. Cover\n14.1 Fire is covered.", 0),
    ("  1. Fire\n  1.1 Stock\n  2. Cyber\n  2.1 Ransom\n  3. Theft\n  3.4 Cash", 0),
  )

  end = "reply{each(0..6)}0y\n"
  file = copy_text(numbers, [plain; 6]).replace(end, "{end}{added}\n")
  expect (file, printed(original_text(), file).lines()[0])
    == (
      file,
      "copy: 6 of 6 answered, 0 reworded, 0 moved, 0 removed, 0 to place, {leftovers} left over",
    )
}

test "a hint that was only rewrapped isn't an answer" {
  expect printed("1. Insured?\nAnswer: (yes\nor no)", "1. Insured?\nAnswer: (yes or no)")
    .starts_with("copy: 0 of 1 answered")
}

test "a block is answered just if its words differ from the hint's, however they're spaced" {
  added = each("", " Yes")
  hint = "(yes{each(" ", "\n", "\n\n")}or{each(" ", "\n")}no)"
  block = "(yes{each(" ", "\n", "\n\n")}or{each(" ", "\n")}no){added}"
  report = printed("1. Insured?\nAnswer: {hint}", "1. Insured?\nAnswer: {block}")
  expect report.contains("! no answer") == added.is_empty()
}

test "an unanswered question with no marker keeps what's inside it" {
  file = "{each("1.2", "2.", "(b)")} Which?\n  {each("1.", "(a)", "Section 2")} Fire cover"
  expect printed(file, file).contains("0 reworded, 0 moved, 0 removed, 0 to place, 0 left over")
}

test "an original's empty slots and lists stay hints in an untouched copy" {
  file = each(
    "1. Referees?\nAnswer:\n1.1\n1.2\n2. Why?\nAnswer:",
    "1. Referees?\nAnswer:\n[name1]\n[name2]\n2. Why?\nAnswer:",
    "Answer:\n1. Security\n2. Other\nWhy?\nAnswer:\n1. Security\nAnswer:",
  )
  expect printed(file, file).contains("0 reworded, 0 moved, 0 removed, 0 to place, 0 left over")
}

test "an untouched copy has no changes where a hint has a figure, or seems to" {
  file = each(
    scrap_text([:second, :answer, :unnumbered, :typed, :unnumbered, :empty]),
    scrap_text([:typed_item, :empty, :title, :second, :asking, :reworded]),
    "1. Who?\nAnswer: (above GBP\n2.5 million)\nConfirm that you report breaches.\nAnswer:",
  )
  expect printed(file, file).contains("0 reworded, 0 moved, 0 removed, 0 to place, 0 left over")
}
