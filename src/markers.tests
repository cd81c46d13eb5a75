// Which word marks the answers, and whether it starts a line, makes no difference to what's read.
import ./test_helpers/reading { Original }

const questions: List<Text> = [
  "Are you insured?",
  "Describe each incident.",
  "Incident response: who leads it?",
]

table Marker | text: Str {
  answer     | "Answer:"
  capitals   | "ANSWER:"
  response   | "Response:"
  reply      | "Reply :"
  vendor     | "Vendor Answer:"
  short      | "A:"
}

// A `#` is replaced by a marker of another kind.
table Shape | text: Str {
  word      | "Yes"
  stages    | "Detection: alarms\n# on call"
  one_item  | "These:\n1. Phishing\n# reset"
  two_items | "These:\n1. Phishing\n# reset\n2. Malware\n# wipe"
}

data Treatment { shape: Shape, is_inline: Bool }

test "each answer is whole and under its own question, with any marker" (
  marker: Marker,
  treatments: [Treatment; 3],
) {
  other = if marker == :response { "Reply:" } else { "Response:" }
  var asked = "1. Security\n", file = "1. Security\n", expected = List<(Text, Text)>()
  for at, treatment in treatments {
    answer = treatment.shape.text.replace("#", other)
    gap = if treatment.is_inline { " " } else { "\n" }
    asked.add("1.{at + 1} {questions[at]}\n{marker.text}\n")
    file.add("1.{at + 1} {questions[at]}{gap}{marker.text} {answer}\n")
    expected.push((questions[at], answer))
  }

  returned = Original(asked).read_copy(file)
  found = returned[2..].map(item => (item.wording, item.answer_lines().join("\n")))
  expect (file, found) == (file, expected)
}
