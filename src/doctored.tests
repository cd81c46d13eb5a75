// A vendor doctors a return without touching the words of its questions. The report is read back,
// and has to say just what was done.
import ./report
import ./test_helpers/printouts { Cell, Printout, squeezed }
import ./test_helpers/reading { Original }

const questions: List<Text> = [
  "Have you had a data breach?",
  "Who audits the accounts?",
  "Are new employees screened?",
]

fn printout_of(original_text: Str, copy_text: Str) -> Printout {
  original = Original(original_text)
  printouts.read(report.text(original.items, [original.vendor("copy", copy_text)], 120))
}

fn Printout.left_over(self) -> List<Cell> { @leftovers.get("copy") else [] }

// What follows `start` in each of the cell's remarks that has it.
fn Cell.after(self, start: Str) -> List<Text> {
  @remarks.filter_map(remark => remark.strip_prefix(squeezed(start)).map(rest => copy rest))
}

table Hint    | text: Str                                 | is_prompt: Bool {
  limit       | "(must not exceed 4 hours)"               | false
  declaration | "We warrant that these answers are true." | false
  minimum     | "At least 7"                              | false
  figures     | "≥ 99.9%"                                 | false
  greek       | "μόνο εγγράφως"                           | false
  bracketed   | "[Name] must sign [here]"                 | false
  unclosed    | "[Attach it [in full]"                    | false
  condition   | "Yes or no exceptions"                    | false
  letters     | "A or N"                                  | false
  instruction | "[Type the name here]"                    | true
  nested      | "[Give a name [and title]]"               | true
  blank       | "____ / ____"                             | true
  choice      | "Yes / No"                                | true
  all_choices | "yes/NO or n/A"                           | true
}

table Gap    | text: Str {
  space      | " "
  spaces     | " \t\u{a0}"
  line_break | "\n   "
  empty_line | "\n\n"
}

table Fate    | is_kept: Bool {
  intact      | true
  surrounded  | true
  dropped     | false
  replaced    | false
  shortened   | false
  interrupted | false
  swapped     | false
  prefixed    | false
  suffixed    | false
}

// A paragraph of a hint, and what the vendor does to it at one of its words.
data Typed { hint: Hint, fate: Fate, word: u8, is_wrapped: Bool, gap: Gap }

fn Typed.as_asked(self) -> Text {
  @hint.text.replace_first(" ", if @is_wrapped { "\n" } else { " " })
}

fn Typed.as_returned(self) -> Text {
  var words = @hint.text.words().map(word => copy word)
  at = Int(@word) % words.size
  match @fate {
    :intact => {}
    :surrounded => words = ["about"] + words + ["as", "a", "rule"]
    :dropped => words.clear()
    :replaced => words[at] = "some"
    :shortened => _ = words.remove(at)
    :interrupted => words.insert(max(at, 1), "often")
    :swapped => words.swap(0, words.size - 1)
    :prefixed => words[0] = "un{words[0]}"
    :suffixed => words[words.size - 1].add("0")
  }

  words.join(@gap.text)
}

// A question that's doubled comes back twice in one place, so its answers are leftovers.
data Block { drawn: List<Typed>, is_doubled: Bool }

// No paragraph is in a hint twice, or the vendor could keep one and change the other.
fn Block.paragraphs(self) -> List<Typed> {
  Map.of(@drawn.first_items(4), typed => (typed.hint, typed)).values()
}

fn Block.not_kept(self) -> List<Text> {
  @paragraphs()
    .filter(typed => not typed.fate.is_kept and not typed.hint.is_prompt)
    .map(typed => squeezed(typed.hint.text))
}

test "an answer is marked with just the paragraphs of its hint that it lacks" (blocks: [Block; 3]) {
  var original = "", returned = ""
  for at, block in blocks {
    start = "Q{at + 1}: {questions[at]}\nAnswer: "
    original.add("{start}{block.paragraphs().map(typed => typed.as_asked()).join("\n\n")}\n")
    answer = block.paragraphs().map(typed => typed.as_returned()).join("\nalso\n")
    returned.add("{start}{answer}\n".repeat(if block.is_doubled { 2 } else { 1 }))
  }

  printout = printout_of(original, returned)
  var in_leftovers = List<List<Text>>(), marked = 0
  for at, block in blocks {
    in_row = if block.is_doubled { List<Text>() } else { block.not_kept() }
    expect (returned, printout.rows[at + 1][1].after("HINT NOT KEPT:")) == (returned, in_row)
    if not in_row.is_empty() { marked += 1 }
    if block.is_doubled { in_leftovers.grow_by(2, block.not_kept()) }
  }

  expect printout.left_over().map(cell => cell.after("HINT NOT KEPT:")) == in_leftovers
  expect printout.summary.ends_with(
    squeezed(if marked == 0 { "left over" } else { "left over, {marked} with a hint not kept" })
  )
}

// A `#` is replaced by a letter that's the item's own, so no tag matches another item.
table Tag   | text: Str       | is_word: Bool | has_digit: Bool {
  untagged  | ""              | false         | false
  mandatory | "[Mandatory-#]" | true          | false
  optional  | "[Optional-#]"  | true          | false
  shouted   | "[OPTIONAL-#]"  | true          | false
  first_id  | "[#-1]"         | false         | true
  second_id | "[#2b]"         | false         | true
}

data Tagged { asked: Tag, returned: Tag, is_softened: Bool, is_wrapped: Bool }

fn Tag.of_item(self, at: Int) -> Text { @text.replace("#", "abcd"[at..at + 1]) }

fn Tagged.wording(self, wording: Str, added: Str) -> Text {
  if @is_softened { wording.replace_first(" ", " {added} ") } else { wording }
}

fn Tagged.as_returned(self, at: Int, wording: Str) -> Text {
  "{@returned.of_item(at)}{if @is_wrapped { "\n" } else { " " }}{@wording(wording, "UK")}"
}

// The change that has to be shown, if there is one.
fn Tagged.change(self, at: Int, wording: Str) -> Text? {
  (before, after) = (@asked.of_item(at), @returned.of_item(at))
  var lead = ""
  if before == after and @asked.is_word { lead.add(before) }
  if before != after and @asked.is_word { lead.add("[-{before}-]") }
  if before != after and @returned.is_word { lead.add("\{+{after}+}") }
  if not @is_softened and (before == after or lead.is_empty()) { return none }
  squeezed(lead + @wording(wording, `{+UK+}`))
}

test "any change to a tag that has no digit is shown wherever a rewording is" (
  items: [Tagged; 4],
  is_doubled: [Bool; 3],
) {
  wordings = ["Security of the premises"] + questions
  var original = "", returned = ""
  for at, item in items {
    (number, block) = if at == 0 { ("1.", "") } else { ("1.{at}", "Answer: Yes\n") }
    original.add("{number} {item.asked.of_item(at)} {wordings[at]}\n{block.replace("Yes", "")}")
    copies = if at > 0 and is_doubled[at - 1] { 2 } else { 1 }
    returned.add("{number} {item.as_returned(at, wordings[at])}\n{block}".repeat(copies))
  }

  printout = printout_of(original, returned)
  in_section = Int(items[0].change(0, wordings[0]) is not none)
  var placings = List<Text>(), reworded = 0
  for at, item in items {
    cell = printout.rows[at + 1][1]
    change = item.change(at, wordings[at])
    if at > 0 and is_doubled[at - 1] {
      said = change.map(marked => "REWORDED: {marked}") else "in the same words"
      placings.grow_by(2, squeezed("may be the original's 1.{at} (line {2 * at}), {said}"))
      continue
    }

    expect (returned, cell.after("REWORDED:").first()) == (returned, change)
    expect cell.count("tag")
      == Int(item.asked != item.returned and (item.asked.has_digit or item.returned.has_digit))
    expect cell.count("inside reworded") == if at == 0 { 0 } else { in_section }
    if change is not none { reworded += 1 }
  }

  expect printout.left_over().flat_map(cell => cell.after("TO PLACE:")) == placings
  expect printout.left_over().all(cell => cell.count("inside reworded") == in_section)
  expect printout.summary.contains(squeezed(", {reworded} reworded"))
}

type Version = same | softened | retagged | only_tag | unrelated

// An answer to one of `questions`, or to an added question, in one of two sections.
data Asked { question: u8, version: Version, is_in_second: Bool }

fn Asked.at(self) -> Int { Int(@question) % questions.size }

fn Asked.heading(self) -> Text {
  match @version {
    :same => questions[@at()]
    :softened => questions[@at()].replace_first(" ", " UK ")
    :retagged => "[Optional] {questions[@at()]}"
    :only_tag => "[T-{@at()}] Pens?"
    :unrelated => "Want ink?"
  }
}

fn Asked.change(self) -> Text {
  match @version {
    :same | :unrelated => "in the same words"
    :softened => "REWORDED: {questions[@at()].replace_first(" ", ` {+UK+} `)}"
    :retagged => "REWORDED: \{+[Optional]+} {questions[@at()]}"
    :only_tag => "REWORDED: [-{questions[@at()]}-] \{+Pens?+}"
  }
}

// Where the copy has one of those, and the answer that only it has.
data Given { asked: Asked, name: Text, answer: Text }

test "however often a question comes back, its row leads to each of its answers" (
  is_softened: [Bool; 3],
  extras: List<Asked>,
) {
  var original = "1. Security\n", drawn = List<Asked>()
  for at, question in questions {
    original.add("1.{at + 1} [T-{at}] {question}\nAnswer: Be exact.\n")
    version: Version = if is_softened[at] { :softened } else { :same }
    drawn.push(Asked { question: u8(at), version, is_in_second: false })
  }

  drawn.extend(extras.first_items(5))
  var returned = "", given = List<Given>()
  for section, title in ["Security", "Finance"] {
    returned.add("{section + 1}. {title}\n")
    for place, asked in drawn.filter(each_one => each_one.is_in_second == (section == 1)) {
      (number, answer) = ("{section + 1}.{place + 1}", "reply{given.size}")
      given.push(Given { asked, name: "{number} (line {returned.count("\n") + 1})", answer })
      returned.add("{number} {asked.heading()}\nAnswer: {answer}\n")
    }
  }

  printout = printout_of("{original}2. Finance", returned)
  answers = printout.rows[1..].map(row => row[1].answer) + printout.left_over().map(c => c.answer)
  expect given.all(one => answers.count(answer => answer == one.answer) == 1)
  var pointers = List.filled(questions.size, List<Text>())
  for one in given {
    cell = printout.left_over().first_where(leftover => leftover.answer == one.answer) else continue
    at = one.asked.at()
    if one.asked.version == :unrelated {
      expect cell.remarks.size == 1 and cell.count("ADDED") == 1
      continue
    }

    item = "the original's 1.{at + 1} (line {2 * at + 2}), {one.asked.change()}"
    var expected: List<Text> = ["TO PLACE: may be {item}"]
    if printout.rows[at + 2][1].answer != "" {
      section = if one.asked.is_in_second { "2. Finance" } else { "1. Security" }
      expected = ["ADDED under \"{section}\"", "repeats {item}"]
      pointers[at].push(squeezed("see the leftovers for {one.name}"))
    }

    expected.push("HINT NOT KEPT: Be exact.")
    expect (returned, cell.remarks) == (returned, expected.map(remark => squeezed(remark)))
  }

  for at in 0..questions.size {
    expect (returned, printout.rows[at + 2][1].after("repeated:")) == (returned, pointers[at])
  }
}
