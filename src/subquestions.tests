// However sub-questions are numbered and indented, they're inside the heading above them, so that
// their answers show a change to it.
import ./reconcile { Reconciled }
import ./test_helpers/reading { Original }

// Each item's parent and wording. The ones at the third level are the sub-questions.
const items: List<(Int, Text)> = [
  (0, "Security"),
  (1, "Are all offices guarded?"),
  (2, "Who employs the guards?"),
  (2, "When do they patrol?"),
  (1, "Are all warehouses insured?"),
  (5, "Give the limit."),
  (5, "Name the insurer."),
  (0, "Staff"),
  (8, "Are all drivers vetted?"),
  (9, "Which agency does that?"),
]

table Outer | labels: Str {
  dotted    | "1.|1.1|1.2|2.|2.1"
  bare      | "1|1.1|1.2|2|2.1"
  zeros     | "1.0|1.1|1.2|2.0|2.1"
  worded    | "Section 1|1.1|1.2|Section 2|2.1"
  lettered  | "A.|A.1|A.2|B.|B.1"
  straight  | "Part A|1.|2.|Part B|3."
  deep      | "1.1|1.1.1|1.1.2|1.2|1.2.1"
}

table Inner | labels: Str {
  letters   | "(a)|(b)|(a)|(b)|(a)"
  digits    | "(1)|(2)|(1)|(2)|(1)"
  running   | "(1)|(2)|(3)|(4)|(5)"
  closed    | "1)|2)|1)|2)|1)"
  short     | "Q1:|Q2:|Q1:|Q2:|Q1:"
  short_on  | "Q1|Q2|Q3|Q4|Q5"
  worded    | "Question 1:|Question 2:|Question 3:|Question 4:|Question 5:"
}

data Form { outer: Outer, inner: Inner, has_markers: Bool, are_headings_asked: Bool }

fn is_subquestion(at: Int) -> Bool { at is 2 | 3 | 5 | 6 | 9 }

fn Form.written(self, indents: [u8], softened: Str, block: Str) -> Text {
  var outer = @outer.labels.split('|').list().reversed()
  var inner = @inner.labels.split('|').list().reversed(), file = ""
  for at, (parent, wording) in items {
    label = (if is_subquestion(at) { inner.pop() } else { outer.pop() }) else panic("too few")
    text = if @are_headings_asked or is_subquestion(at) {
      wording[..]
    } else {
      wording.trim_suffix("?")
    }

    file.add("{" ".repeat(indents[at] % 9)}{label} {text.replace("all", softened)}\n")
    if is_subquestion(at) or parent > 0 and @are_headings_asked { file.add("{block}\n") }
  }

  file
}

test "a sub-question is inside its heading in both files, whatever its number and indentation" (
  form: Form,
  is_indented: Bool,
  indents: [u8; 10],
  keeps_markers: Bool,
) {
  tidy: List<u8> = if is_indented { [0, 2, 4, 4, 2, 4, 4, 0, 2, 4] } else { List.filled(10, u8(0)) }
  asked = form.written(tidy, "all", if form.has_markers { "Answer:" } else { "" })
  original = Original(asked)
  parents = items.map(item => item.0)
  expect (asked, original.items[1..].map(item => Int(item.parent))) == (asked, parents)

  file = form.written(indents, "most", if keeps_markers { "Answer: Yes" } else { "Yes" })
  Reconciled { returned, outcomes, .. } = original.reconciled(file)
  expect (file, returned[1..].map(item => Int(item.parent))) == (file, parents)
  expect outcomes.all(outcome => outcome is :found(reply) and reply.move is none)
}
