// What the report says about one item. A remark starts with `!` and a line of an answer with `>`,
// so a vendor's text can't pass for a remark.
import unicode
import ./layout { Cell, Paragraph }
import ./matching
import ./outline { Item, Outline }
import ./reconcile { Leftover, Reconciled, Reply }
import ./changes

// A question can tie with hundreds of identical ones, so only this many are named.
const choices_named = 5
const title_width = 40

fn remark(text: Str) -> Paragraph { Paragraph { lead: "! ", hanging: "  ", text } }

pub fn quoted(answer: [Text]) -> Cell {
  answer.map(text => Paragraph { lead: "> ", hanging: "> ", text })
}

// Names an item so that it can be found in its file, as in `1.2 (line 14)`.
fn name(item: Item) -> Text {
  label = item.number?.name() else item.tag.map(tag => "[{tag}]") else return "line {item.line}"
  "{label} (line {item.line})"
}

pub fn title(item: Item) -> Text { "{item.label()} {item.wording}".trim() }

fn whereabouts(item: Item, items: Outline) -> Text {
  if item.parent == 0 { return "at the top level" }
  shortened = unicode.truncate(title(items[item.parent]), title_width)

  // What followed a vendor's own quotation mark would read as part of the remark.
  escaped = changes.escape_marks(shortened.replace(`\`, `\\`).replace(`"`, `\"`))
  "under \"{escaped}\""
}

fn label_changes(asked: Item, returned: Item) -> Cell {
  var cell = Cell()
  if not matching.has_same_number(asked, returned) {
    cell.push(
      remark(returned.number.map(number => "renumbered {number.name()}") else "number removed")
    )
  }

  if asked.tag != returned.tag {
    cell.push(remark(returned.tag.map(tag => "tag is now [{tag}]") else "tag removed"))
  }

  cell
}

// Softening a heading softens all that's inside it, so each answer there points to the change.
fn reworded_headings(original: Outline, vendor: Reconciled, row: Size) -> Cell {
  var cell = Cell(), outer = original[row].parent
  while outer > 0 {
    if vendor.outcomes[outer] is :found(reply) and reply.rewording is not none {
      cell.push(remark("inside reworded {name(original[outer])}"))
    }

    outer = original[outer].parent
  }

  cell
}

// A block that still holds only the original's hint hasn't been answered.
pub fn is_answered(asked: Item, reply: Reply) -> Bool {
  not reply.answer.is_empty() and reply.answer != asked.answer_lines()
}

fn reply_cell(
  original: Outline,
  vendor: Reconciled,
  row: Size,
  reply: Reply,
  is_question: Bool,
) -> Cell {
  returned = vendor.returned[reply.source]
  var cell = label_changes(original[row], returned)
  match reply.move {
    some(:to_other_section) =>
      cell.push(remark("MOVED: now {whereabouts(returned, vendor.returned)}"))
    some(:within_section) => cell.push(remark("MOVED: out of order"))
    none => {}
  }

  if reply.rewording is some(change) { cell.push(remark("REWORDED: {change}")) }
  if is_answered(original[row], reply) {
    cell.append(reworded_headings(original, vendor, row))

    // Without its marker, the answer's first lines could be an addition to the question.
    if returned.is_unmarked and original[row].answer is not none {
      cell.push(remark("not marked as an answer"))
    }
  } else if is_question {
    cell.push(remark("no answer"))
  }

  cell.append(quoted(reply.answer))
  if vendor.returned.get(reply.source + 1) is some(next)
      and next.is_stray_answer()
      and vendor.leftovers.any(leftover => leftover.source == reply.source + 1) {
    cell.push(remark("another answer follows: see the leftovers for {name(next)}"))
  }

  cell
}

fn unnamed_choices(choices: [Size]) -> Cell {
  if choices.size <= choices_named { return [] }
  [remark("or {choices.size - choices_named} more")]
}

// What one vendor made of the original's item at `row`.
pub fn outcome_cell(original: Outline, vendor: Reconciled, row: Size, is_question: Bool) -> Cell {
  match vendor.outcomes[row] {
    :found(reply) => reply_cell(original, vendor, row, reply, is_question)
    :removed => [remark("REMOVED")]
    :undecided(choices) => {
      names = choices.first_items(choices_named).map(at => name(vendor.returned[at]))
      [remark("TO PLACE: see the leftovers for {names.join(" or ")}")] + unnamed_choices(choices)
    }
  }
}

pub fn leftover_cell(original: Outline, vendor: Reconciled, leftover: Leftover) -> Cell {
  item = vendor.returned[leftover.source]
  heading = "line {item.line}: {changes.escape_marks(title(item))}"
  var cell: Cell = [Paragraph { lead: "* ", hanging: "  ", text: heading }]
  place = whereabouts(item, vendor.returned)
  for row in leftover.choices.first_items(choices_named) {
    asked = original[row]
    change = if asked.wording == item.wording {
      "in the same words"
    } else {
      "REWORDED: {changes.marked_changes(asked.wording, item.wording)}"
    }

    cell.push(remark("TO PLACE: may be the original's {name(asked)}, {change}"))
  }

  if leftover.choices.is_empty() {
    cell.push(
      remark(
        if item.is_stray_answer() { "an answer with no question, {place}" } else { "ADDED {place}" }
      )
    )
  }

  cell + unnamed_choices(leftover.choices) + quoted(leftover.answer)
}
