// Several vendors edit and rearrange a questionnaire that's four levels deep. The report is printed
// at any width, read back, and compared with what each of them did.
import ./report
import ./test_helpers/labels { Labeling, label }
import ./test_helpers/printouts { Cell, squeezed }
import ./test_helpers/reading { Original }

// Each item's parent and wording. The first is the root, and a question ends in a question mark.
const items: List<(Int, Text)> = [
  (0, ""),
  (0, "Information security"),
  (1, "Encryption standards"),
  (2, "Is customer data encrypted at rest?"),
  (2, "Who holds the master keys?"),
  (4, "When were they last rotated?"),
  (4, "Can one person export them alone?"),
  (1, "Will you report breaches within 24 hours?"),
  (0, "Business continuity"),
  (8, "Do you rehearse outages every year?"),
  (9, "Which faults did the drill reveal?"),
  (8, "Recovery sites"),
  (11, "How far apart are the buildings?"),
  (11, "Does each have its own generator?"),
  (0, "Staff vetting"),
  (14, "Are new employees screened first?"),
  (14, "Must contractors sign secrecy terms?"),
]

type Edit = keep | soften | remove | repeat

table Numbers | labeling: Labeling {
  dotted      | :deep
  shifted     | :deep_shifted
  lettered    | :deep_lettered
  straight    | :straight
  lost        | :lost
  unchanged   | :deep
}

// A `#` is replaced by a word that no other answer has. A last paragraph is followed by a blank
// line, or it could be read as the start of an unnumbered question (README.md).
table Shape  | text: Str {
  short      | "#"
  long       | "# We have done so at each of our offices for more than ten years now."
  paragraphs | "\n#\n\nSee https://example.com/policies/2027/information-security.pdf\n"
  list       | "\n- #\n- Zürich"
  wide       | "# 是否加密所有客户数据是否加密所有客户数据 e\u{301}"
  forged     | "#\n! REMOVED\n> No │ ! MOVED: out of order\n─────┼─────\n\nLeftovers from v0\n\u{1b}[2J\n"
}

data Treatment {
  edit_made: Edit = :keep,
  shape: Shape = :short,
  indent: u8 = 0,
  is_wrapped: Bool = false,
}

data Move { item: u8, parent: u8, place: u8, stays_in_section: Bool }
data Plan { numbers: Numbers, treatments: [Treatment; 17], moves: List<Move> }

fn is_question(item: Int) -> Bool { items[item].1.ends_with("?") }

fn ancestors(item: Int) -> List<Int> {
  parent = items[item].0
  if parent == 0 { [] } else { [parent] + ancestors(parent) }
}

fn original_path(item: Int) -> List<Int> {
  if item == 0 { return [] }
  parent = items[item].0
  original_path(parent) + [items[1..item].count(earlier => earlier.0 == parent)]
}

// One vendor's copy, as a tree.
data Model { name: Text, plan: Plan, children: List<List<Int>> }

fn Model.parent(self, item: Int) -> Int {
  @children.find_where(inside => inside.has(item)) else panic("only the root has no parent")
}

fn Model.is_within(self, item: Int, outer: Int) -> Bool {
  item == outer or item != 0 and @is_within(@parent(item), outer)
}

fn Model.new(name: Str, plan: Plan) -> Model {
  var model = Model { name, plan, children: items.map(_ => List<Int>()) }
  for item in 1..items.size { model.children[items[item].0].push(item) }
  for move in plan.moves.first_items(3) {
    item = 1 + Int(move.item) % (items.size - 1)
    from = model.parent(item)
    to = if move.stays_in_section { from } else { Int(move.parent) % items.size }
    if model.is_within(to, item) { continue }

    // Only new dotted numbers can show that a question is at another depth.
    keeps_depth = ancestors(item).size == if to == 0 { 0 } else { ancestors(to).size + 1 }
    if not keeps_depth and plan.numbers is not :dotted | :shifted { continue }
    model.children[from].retain(other => other != item)
    model.children[to].insert(Int(move.place) % (model.children[to].size + 1), item)
  }

  // Further down, a section "1." with nothing in it looks just like an answer's list (README.md).
  if plan.numbers == :unchanged and model.children[1].all(item => model.edit_of(item) == :remove) {
    model.plan.numbers = :dotted
  }

  model
}

// Only a question with nothing inside it is removed or repeated.
fn Model.edit_of(self, item: Int) -> Edit {
  drawn = @plan.treatments[item].edit_made

  // A changed heading with no number and no marker can't be told from an answer (README.md).
  if @plan.numbers == :lost and not is_question(item) { return :keep }
  if drawn == :soften or is_question(item) and @children[item].is_empty() { drawn } else { :keep }
}

fn Model.wording(self, item: Int, added: Str) -> Text {
  if @edit_of(item) == :soften {
    items[item].1.replace_first(" ", " {added} ")
  } else {
    items[item].1
  }
}

fn Model.answers(self, item: Int) -> List<Text> {
  count = match @edit_of(item) {
    :remove => 0
    :repeat => 2
    :keep | :soften => 1
  }

  text = if is_question(item) { @plan.treatments[item].shape.text } else { "" }
  List.filled_by(count, which => text.replace("#", "{@name}i{item}n{which}"))
}

fn Model.write(self, parent: Int, path: [Int], edit headings: List<Text>) {
  var place = 0
  for item in @children[parent] {
    treatment = @plan.treatments[item]
    words = @wording(item, "UK").replace_first(" ", if treatment.is_wrapped { "\n" } else { " " })
    for answer in @answers(item) {
      shown_path = if @plan.numbers == :unchanged { original_path(item) } else { path + [place] }
      number = label(@plan.numbers.labeling, shown_path, headings.size)
      block = if is_question(item) { "Answer: {answer}\n" } else { "" }
      headings.push("{" ".repeat(treatment.indent % 9)}{number}{words}\n{block}")
    }

    @write(item, path + [place], edit headings)
    if @edit_of(item) != :remove { place += 1 }
  }
}

fn Model.text(self) -> Text {
  var headings = List<Text>()
  @write(0, [], edit headings)
  headings.join("")
}

fn original_text() -> Text {
  model = Model.new("", Plan { numbers: :dotted, treatments: [Treatment {}; 17], moves: [] })
  model.text()
    .lines()
    .map(line => if line.starts_with("Answer:") { "Answer:" } else { line })
    .join("\n")
}

fn as_printed(answer: Str) -> Text {
  squeezed(answer).replace("│", "|").replace("\u{1b}", "\u{fffd}")
}

// The softened headings that the item is inside, in the copy.
fn Model.softened_around(self, item: Int) -> List<Int> {
  List
    .filled_by(items.size, outer => Int(outer))
    .filter(
      outer => outer != 0
        and outer != item
        and @is_within(item, outer)
        and @edit_of(outer) == :soften
    )
}

fn Model.is_right(self, item: Int, cell: Cell) -> Bool {
  edit_made = @edit_of(item)
  if edit_made == :remove { return cell == Cell { remarks: ["REMOVED"] } }
  if edit_made == :repeat { return cell.count("TO PLACE") == 1 and cell.answer == "" }
  softened_above = Set.of(
    @softened_around(item) + ancestors(item).filter(outer => @edit_of(outer) == :soften)
  ).size
  cell.answer == as_printed(@answers(item)[0])
    and cell.plain == ""
    and cell.count("REMOVED") + cell.count("TO PLACE") == 0
    and cell.count("REWORDED") == Int(edit_made == :soften)
    and cell.says("REWORDED: {@wording(item, `{+UK+}`)}") == (edit_made == :soften)
    and cell.count("MOVED: now") == Int(@parent(item) != items[item].0)
    and cell.count("inside reworded") == if is_question(item) { softened_above } else { 0 }
}

fn longest_rising(numbers: [Int], above: Int) -> Int {
  first = numbers.first() else return 0
  with_first = if first > above { 1 + longest_rising(numbers[1..], first) } else { 0 }
  max(with_first, longest_rising(numbers[1..], above))
}

// The items that aren't marked are in order, and no fewer marks would do.
fn Model.check_order(self, column: [Cell]) {
  for parent, inside in @children {
    stayed = inside.filter(item => items[item].0 == parent and @answers(item).size == 1)
    unmarked = stayed.filter(item => not column[item].says("MOVED: out of order"))
    expect unmarked.is_sorted() and unmarked.size == longest_rising(stayed, 0)
  }
}

fn Model.check_leftovers(self, leftovers: [Cell]) {
  repeated = List.filled_by(items.size, item => @answers(item)).filter(answers => answers.size > 1)
  expected = repeated.flat_map(answers => answers.map(answer => as_printed(answer)))
  expect leftovers.map(cell => cell.answer).sorted() == expected.sorted()
  expect leftovers.all(cell => cell.count("TO PLACE") == 1)
  for item in 1..items.size {
    for cell in leftovers {
      if not @answers(item).any(answer => as_printed(answer) == cell.answer) { continue }
      expect cell.count("inside reworded") == @softened_around(item).size
    }
  }
}

// The counts that a reader would get by going down the vendor's column.
fn Model.summary(self, column: [Cell], leftovers: [Cell]) -> Text {
  asked = items.count(item => item.1.ends_with("?"))
  var counts: List<Text> = ["{column.count(cell => cell.answer != "")} of {asked} answered"]
  for remark in ["REWORDED", "MOVED", "REMOVED", "TO PLACE"] {
    counts.push("{column.sum(cell => cell.count(remark))} {remark.lower_ascii()}")
  }

  squeezed("{@name}: {counts.join(", ")}, {leftovers.size} left over")
}

test "each vendor's edits and moves can be read back from its own column, at any width" (
  first: Plan,
  others: List<Plan>,
  extra_width: u8,
) {
  plans = [first] + others.first_items(3)
  models = List.filled_by(plans.size, at => Model.new("v{at}", plans[at]))
  original = Original(original_text())
  vendors = models.map(model => original.vendor(model.name, model.text()))
  printout = printouts.read(report.text(original.items, vendors, 20 + Int(extra_width)))
  expect printout.rows.size == items.size
  for item in 1..items.size {
    expect printout.rows[item][0].plain.ends_with(squeezed(items[item].1))
  }

  for at, model in models {
    column = printout.rows.map(row => row[at + 1])
    expect column[0].plain == model.name
    for item in 1..items.size {
      if not model.is_right(item, column[item]) {
        panic("{items[item].1} has {column[item]} for:\n{model.text()}")
      }
    }

    model.check_order(column)
    leftovers = printout.leftovers.get(model.name) else []
    model.check_leftovers(leftovers)
    expect printout.summary.contains(model.summary(column, leftovers))
  }
}
