// Originals in many house styles. Whatever is misread in the original is never compared, so each
// one has to give just the outline that was written, and to show a change to any of its items.
import ./test_helpers/reading { Original }
import ./test_helpers/writing { broken }

// Each item's parent, its wording, and whether it has an answer block. A vendor softens the "all".
const items: List<(Int, Text, Bool)> = [
  (0, "Security of all premises", false),
  (1, "Are all buildings insured?", true),
  (2, "For all policies held, state:", false),
  (3, "Who underwrites all of them?", true),
  (1, "You must report all breaches promptly.", false),
  (1, "Confirm at all entrances that:", false),
  (6, "Guards log all visitors.", true),
  (0, "Vetting of all staff", false),
  (8, "List all agencies used.", true),
]

table Style | labels: Str {
  dotted    | "1.|1.1|1.1.1|1.1.1.1|1.2|1.3|1.3.1|2.|2.1"
  lettered  | "1.|1.1|(a)|(i)|1.2|1.3|(a)|2.|2.1"
  gaps      | "1.|1.1|(a)|(i)|1.4|1.7|(a)|5.|5.1"
  zeros     | "1.0|1.1|1.1.1|(a)|1.2|1.3|1.3.1|2.0|2.1"
  worded    | "Section 1:|Q1:|(a)|(i)|Q2:|Q3:|(a)|Section 2:|Q4:"
  parts     | "Part A|1.|(a)|(i)|2.|3.|(a)|Part B|4."
}

table Hint | text: Str {
  nothing  | ""
  blank    | " ________"
  choice   | " Yes / No"
  wrapped  | " (state any limit above GBP\n2.5 million)"
  slots    | "\n1. ____\n2. ____"
  fields   | "\n1. Name:\n2. Address:"
  stages   | "\nDetection:\nResponse:"
}

data Form { style: Style, hint: Hint, indent: u8, marker_indent: u8, is_spaced: Bool }

fn Form.written(self, wordings: [Text], block: Str) -> Text {
  var file = ""
  for at, label in @style.labels.split('|').list() {
    file.add("{" ".repeat(@indent % 5)}{label} {wordings[at]}\n")
    if items[at].2 { file.add("{" ".repeat(@marker_indent % 5)}Answer:{block}\n") }
    if @is_spaced { file.add("\n") }
  }

  file
}

test "each item of an original is compared, whatever its answer blocks hold" (
  form: Form,
  is_softened: [Bool; 9],
) {
  file = form.written(items.map(item => item.1), form.hint.text)
  original = Original(file)
  found = original.items[1..].map(item => (Int(item.parent), item.wording, item.answer is not none))
  expect (file, found) == (file, items)

  wordings = List.filled_by(items.size, at => {
    items[at].1.replace(" all ", if is_softened[at] { " most " } else { " all " })
  })

  returned = form.written(wordings, " Yes")
  outcomes = original.reconciled(returned).outcomes
  for at, item in items {
    :found(reply) = outcomes[at + 1] else panic("{item.1} isn't found in:\n{returned}")
    expect reply.rewording
      == if is_softened[at] { item.1.replace(" all ", ` [-all-] {+most+} `) } else { none }
    expect reply.answer.join("\n") == (if item.2 { "Yes" } else { "" }) and reply.move is none
  }
}

test "an unnumbered question of the original is whole, however it ends and is wrapped" {
  asked = "Confirm that you report all breaches{each("", ".", ":", "?")}"
  wrapped_at = each(1..=6)
  hint = each(Hint.all)
  above = "Answer:{hint.text}{each("\n", "\n\n")}"
  file = "7. Who?\n{above}{broken(asked, wrapped_at)}\nAnswer:"
  expect read(file)[1..].map(item => item.wording) == ["Who?", asked]
}

// Each has a `#` for the bank's figure and then the vendor's.
const with_figures: List<(Text, Text, Text)> = [
  ("Do you require at least TLS # on every connection?", "1.3", "1.0"),
  ("Confirm that you meet this level: # percent uptime.", "99.9", "95.0"),
  ("Will you report breaches within a few # working days?", "(2)", "(5)"),
  ("Will you rehearse outages every # year?", "(1)", "(3)"),
  ("Confirm that you will be certified by #", "2027.", "2030."),
  ("Will you be ready by # March?", "15", "30"),
  ("Do you encrypt # data on (a) disks and (b) tapes?", "all", "some"),
  ("Confirm that you accept each of the terms that are in Annex # Say why not.", "B.", "D."),
]

test "a question is one item wherever either file wraps it, whatever figures it has" {
  (text, figure, softened) = with_figures[each(0..with_figures.size)]
  (first, second) = each(("1.", "2."), ("3.1", "3.2"), ("Q1:", "Q2:"), ("[T-1]", "[T-2]"))
  template = "{first} @\nAnswer: Yes\n{second} Who?\nAnswer: Us"
  size = text.words().count()
  for asked_at in 1..=size {
    asked = template.replace("@", broken(text.replace("#", figure), asked_at))
    original = Original(asked)
    expect (asked, original.items[1..].map(item => item.wording))
      == (asked, [text.replace("#", figure), "Who?"])
    for returned_at in 1..=size {
      file = template.replace("@", broken(text.replace("#", softened), returned_at))
      expect (file, original.read_copy(file)[1..].map(item => item.wording))
        == (file, [text.replace("#", softened), "Who?"])
    }
  }
}

test "with no markers, each question keeps its answer at any depth" (
  style: Style,
  is_answered: [Bool; 9],
) {
  var asked = "", file = "", expected = List<(Text, Text)>()
  for at, label in style.labels.split('|').list() {
    wording = items[at].1
    answer = if items[at].2 and is_answered[at] { "Yes" } else { "" }
    asked.add("{label} {wording}\n")
    file.add("{label} {wording}\n{answer}\n")
    expected.push((wording, answer))
  }

  returned = Original(asked).read_copy(file)
  expect (file, returned[1..].map(item => (item.wording, item.answer_lines().join("\n"))))
    == (file, expected)
}

test "a question with a figure is whole below an answer, though it has lost its number" {
  (text, figure, softened) = with_figures[each(0..with_figures.size)]
  original = Original("1. Who?\nAnswer:\n2. {text.replace("#", figure)}\nAnswer:")
  changed = text.replace("#", softened)
  file = "Who?\nAnswer: Us{each("", ".", ".\n")}\n{broken(changed, each(1..=text.words().count()))}\nAnswer: Yes"
  expect (file, original.read_copy(file)[1..].map(item => item.wording))
    == (file, ["Who?", changed])
}
