// Generated copies that may have lost their markers or numbers. Each question has to come back with
// just the wording and the answer that the vendor gave it, so no line can cross to a neighbor.
import ./reconcile { Reconciled }
import ./test_helpers/labels { Labeling, label }
import ./test_helpers/reading { Original }
import ./test_helpers/writing { Ending, wrapped }

// Each section has three questions.
const sections: List<Text> = ["Security", "Staff"]

const questions: List<Text> = [
  "Are you insured?",
  "Confirm that you report all breaches within 24 hours.",
  "Attach your latest SOC 2 Type II audit report.",
  "List your data centres",
  "Are all new employees screened before they start?",
  "Describe how you test the recovery plan. Give the last date.",
]

type Numbers = Labeling
  where it is :dotted | :shifted | :scattered | :straight | :bare | :lettered | :titles_only | :lost

type Numbered = Numbers where it is not :titles_only | :lost
type Edit = keep | unnumber | soften | condition | lower_case | remove
type DrawnEnding = Ending where it != :address

data Treatment {
  edit_made: Edit,
  ending: DrawnEnding,
  has_marker: Bool,
  indent: u8,
  wrap_after: u8,
}

fn wording(numbers: Numbers, at: Size, edit_made: Edit) -> Text {
  // A changed question with no number can't be told from an answer.
  if numbers is :titles_only | :lost { return questions[at] }
  match edit_made {
    :keep | :unnumber | :remove => questions[at]
    :condition => "UK only. {questions[at]}"
    // A bare number is only a number before a capital.
    :lower_case if numbers != :bare => questions[at].lower_ascii()
    :soften | :lower_case => questions[at].replace_first(" ", " normally ")
  }
}

fn file_text(numbers: Numbers, treatments: [Treatment]) -> Text {
  var file = "", count = 0, place = 0
  for at, treatment in treatments {
    if at % 3 == 0 {
      file.add("{label(numbers, [at / 3], count)}{sections[at / 3]}\n")
      count += 1
      place = 0
    }

    if treatment.edit_made == :remove { continue }
    words = wrapped(wording(numbers, at, treatment.edit_made), treatment.wrap_after % 9)
    number = if treatment.edit_made == :unnumber {
      ""
    } else {
      label(numbers, [at / 3, place], count)
    }

    file.add("{" ".repeat(treatment.indent % 9)}{number}{words}\n")
    answer = "{if treatment.has_marker { "Answer:\n" } else { "" }}{treatment.ending.text}"
    if not answer.is_empty() { file.add("{answer}\n") }
    count += 1
    place += 1
  }

  file
}

// Leaves out the two cases that no reader could settle, which README.md gives as limits.
fn decidable(numbers: Numbers, drawn: [Treatment]) -> List<Treatment> {
  var treatments: List<Treatment> = copy drawn, above: Size? = none
  for at, treatment in drawn {
    if treatment.edit_made == :remove { continue }
    previous = replace(edit above, at) else continue

    // Under an unnumbered question, "(b)" and changed words may just as well go on with a list.
    if numbers is :straight | :bare | :lettered
        and treatments[previous].edit_made == :unnumber
        and treatments[previous].ending is :one_item | :two_items | :letters | :deep_list
        and treatment.edit_made != :unnumber {
      treatments[at].edit_made = :keep
    }

    // "1.2 million" may be the number of the question below, with a condition in front of it.
    if numbers is not :titles_only | :lost
        and treatments[previous].edit_made != :unnumber
        and treatments[previous].ending is :wrapped | :figure
        and treatment.edit_made == :unnumber {
      treatments[at].has_marker = false
    }
  }

  treatments
}

test "each question keeps its own wording and answer, however the answer above it ends" (
  original_numbers: Numbered,
  has_markers: Bool,
  numbers: Numbers,
  drawn: [Treatment; 6],
) {
  treatments = decidable(numbers, drawn)
  blank = Treatment {
    edit_made: :keep,
    ending: :nothing,
    has_marker: has_markers,
    indent: 2,
    wrap_after: 0,
  }

  original = Original(file_text(original_numbers, [blank; 6]))
  file = file_text(numbers, treatments)
  Reconciled { returned, outcomes, .. } = original.reconciled(file)
  for at, treatment in treatments {
    if treatment.edit_made == :remove { continue }
    :found(reply) = outcomes[at + at / 3 + 2] else panic("question {at} isn't found in:\n{file}")
    answer = treatment.ending.text.lines().map(line => copy line.trim())
    if returned[reply.source].wording != wording(numbers, at, treatment.edit_made)
        or reply.answer != answer {
      panic("question {at} is read as {returned[reply.source].wording} {reply.answer} in:\n{file}")
    }
  }

  kept = treatments.count(treatment => treatment.edit_made != :remove)
  expect (file, returned.size) == (file, 1 + sections.size + kept)
}

type Lead = sentence | wrapped_sentence | condition

test "text above an unnumbered question stays in the answer if it ends in a full stop" (
  leads: List<Lead>,
  has_marker: Bool,
  is_repeat: Bool,
  which: u8,
  wrap_after: u8,
) {
  asked = (questions + ["Insurance cover"])[which % 7]
  original = Original("1. Why not?\nAnswer:\n2. {asked}\nAnswer:")
  var answer: List<Text> = ["Yes.", ""]
  for lead in leads.first_items(3) {
    match lead {
      :sentence => answer.push("Mostly.")
      :wrapped_sentence => answer.append(["Losses are", "excluded."])
      :condition => answer.append(["In the UK:", "Never."])
    }
  }

  above = if is_repeat { "2. {asked}\nAnswer: No\n" } else { "" }
  marker = if has_marker { "Answer:\n" } else { "" }
  file =
    "{above}Why not?\n{marker}{answer.join("\n")}\n{wrapped(asked, wrap_after % 9)}\nAnswer: Us"

  // A repeat is only looked for if it has a question mark, and lies between two markers.
  if is_repeat and not (has_marker and asked.ends_with("?")) { return }
  [first, second] = original.read_copy(file).last_items(2) else panic("too few")
  expect first.answer_lines().join("\n") == answer.join("\n").trim()
  expect second.wording == asked and second.answer_lines() == ["Us"]
}
