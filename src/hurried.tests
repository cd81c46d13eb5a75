// Generated copies from vendors who type some of their answers on the questions' own lines.
import ./report
import ./test_helpers/labels { Labeling, label }
import ./test_helpers/printouts { squeezed }
import ./test_helpers/reading { Original }
import ./test_helpers/writing { wrapped }

// Each section has three questions.
const sections: List<Text> = ["Security", "Staff"]

const questions: List<Text> = [
  "Are you insured?",
  "Do you require TLS 1.3 on every connection?",
  "Why not?",
  "Are you insured? For how much?",
  "Describe the recovery plan. Is it tested?",
  "Do you hold a SOC 2 Type II report? Give its date.",
]

type Numbers = Labeling where it is :dotted | :shifted | :straight | :lettered | :restarted

// What the vendor does with the question's answer block.
type Block = deleted | emptied | untouched | filled | filled_and_softened

table Hint | text: Str {
  nothing  | ""
  prompt   | "Yes / No"
  rule     | "(be exact)"
}

table Answer | text: Str {
  word       | "Yes"
  sentence   | "No, within 72."
  question   | "Who isn't?"
  figure     | "2.5 million"
  item       | "1. Paris"
  title      | "Staff"
  long_line  | "We have done so at each of our offices for more than ten years now"
  wrapped    | "Yes, for up to GBP\n1.2 million a claim"
  paragraphs | "Mostly.\n\nLosses are excluded."
  listed     | "These:\n1. Paris\n2. Rome"
}

data Treatment { has_tag: Bool, hint: Hint, block: Block, answer: Answer, wrap_after: u8 }

fn file_text(numbers: Numbers, treatments: [Treatment], body: fn(Str, Treatment) -> Text) -> Text {
  var file = ""
  for at, treatment in treatments {
    (section, place) = (at / 3, at % 3)
    if place == 0 {
      file.add("{label(numbers, [section], at + section)}{sections[section]}\n")
    }

    tag = if treatment.has_tag { "[T-{at}] " } else { "" }
    number = label(numbers, [section, place], at + section + 1)
    file.add("{number}{tag}{body(questions[at], treatment)}\n")
  }

  file
}

fn answered(question: Str, treatment: Treatment) -> Text {
  asked = wrapped(question, treatment.wrap_after % question.words().count())
  answer = treatment.answer.text
  match treatment.block {
    :deleted => "{asked} {answer}"
    :emptied => "{asked} {answer}\nAnswer:"
    :untouched => "{asked} {answer}\nAnswer:\n{treatment.hint.text}"
    :filled => "{asked}\nAnswer: {answer}"
    :filled_and_softened => "{asked} Roughly.\nAnswer: {answer}"
  }
}

test "an intact question with a typed answer is never reworded or unanswered, and a softened one is shown" (
  original_numbers: Numbers,
  numbers: Numbers,
  treatments: [Treatment; 6],
) {
  original = Original(
    file_text(original_numbers, treatments, (asked, drawn) => "{asked}\nAnswer: {drawn.hint.text}")
  )
  file = file_text(numbers, treatments, answered)
  printout = printouts.read(report.text(original.items, [original.vendor("v", file)], 200))
  softened = treatments.count(treatment => treatment.block == :filled_and_softened)
  expect (file, printout.summary.starts_with("v:6of6answered,{softened}reworded")) == (file, true)
  for at, Treatment { hint, block, answer, .. } in treatments {
    cell = printout.rows[at + at / 3 + 2][1]
    expected = answer.text + if block == :untouched { hint.text } else { "" }
    expect (file, cell.answer) == (file, squeezed(expected))
    expect cell.says("not marked as an answer") == (block is :deleted | :emptied | :untouched)
    expect cell.says("REWORDED: {questions[at]} \{+Roughly.+}") == (block == :filled_and_softened)
    expect cell.says("HINT NOT KEPT: {hint.text}") == (hint == :rule and block != :untouched)
  }
}
