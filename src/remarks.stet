// What the report says about one item. A remark starts with `!` and a line of an answer with `>`,
// so a vendor's text can't pass for a remark.
import unicode
import ./hints
import ./layout { Cell, Paragraph }
import ./matching
import ./outline { Item, Outline }
import ./reconcile { Leftover, Outcome, Reconciled, Reply }
import ./changes

// A question can tie with hundreds of identical ones, so only this many are named.
const choices_named = 5
const title_width = 40

// What the remarks are printed in.
pub type Medium = report | sheet

// The lines that a cell prints as an answer.
pub spec fn answer_in(cell: [Paragraph]) -> [Text] {
  cell.flat_map(paragraph => if paragraph.lead == "> " { [paragraph.text] } else { [] })
}

spec fn is_remark(paragraph: Paragraph) -> Bool {
  paragraph.lead == "! " and paragraph.hanging == "  "
}

spec fn is_quoted(paragraph: Paragraph) -> Bool {
  paragraph.lead == "> " and paragraph.hanging == "> "
}

pub spec fn has_remark(cell: [Paragraph], start: [u8], end: [u8]) -> Bool {
  any paragraph in cell {
    is_remark(paragraph)
      and paragraph.text.bytes.starts_with(start)
      and paragraph.text.bytes.ends_with(end)
  }
}

spec fn shows_hints(cell: [Paragraph], not_kept: [Text]) -> Bool {
  every paragraph in not_kept { has_remark(cell, "HINT NOT KEPT: ", paragraph) }
}

// The cell has the change of each reworded heading around the copy's item at `source`, or around
// the original's at `asked_at`.
pub spec fn shows_headings(
  cell: [Paragraph],
  original: Outline,
  vendor: Reconciled,
  source: Size,
  asked_at: Size?,
) -> Bool {
  every row, outcome in vendor.outcomes {
    if outcome is :found(reply)
        and reply.rewording is some(change)
        and (asked_at is some(at) and outline.is_inside(original, at, row)
          or outline.is_inside(vendor.returned, source, reply.source)) {
      has_remark(cell, "inside reworded ", change)
    }
  }
}

// The cell has the whole answer and no other, along with what was done to its question and hint.
pub spec fn shows_outcome(cell: [Paragraph], outcome: Outcome) -> Bool {
  (every paragraph in cell { is_remark(paragraph) or is_quoted(paragraph) }) and match outcome {
    :found(reply) => answer_in(cell) == reply.answer
      and (if reply.rewording is some(change) { has_remark(cell, "REWORDED: ", change) })
      and (reply.move is none or has_remark(cell, "MOVED: ", ""))
      and shows_hints(cell, reply.hints_not_kept)
    :removed => answer_in(cell).size == 0 and has_remark(cell, "REMOVED", "")
    :undecided(_) => answer_in(cell).size == 0 and has_remark(cell, "TO PLACE: ", "")
  }
}

// The cell has the leftover's answer, and how its wording differs from each of its matches, or
// from the item that it repeats.
pub spec fn shows_leftover(
  cell: [Paragraph],
  leftover: Leftover,
  original: [Item],
  returned: [Item],
) -> Bool {
  answer_in(cell) == leftover.answer
    and (every at in 1..cell.size { is_remark(cell[at]) or is_quoted(cell[at]) })
    and every row in leftover.choices {
      shows_choice(cell, "TO PLACE: ", original.get(row), returned.get(leftover.source))
    }
    and shows_repeat(cell, leftover, original, returned)
    and shows_hints(cell, leftover.hints_not_kept)
}

spec fn shows_repeat(
  cell: [Paragraph],
  leftover: Leftover,
  original: [Item],
  returned: [Item],
) -> Bool {
  if leftover.choices.size == 0 and leftover.repeats is some(row) {
    shows_choice(cell, "repeats ", original.get(row), returned.get(leftover.source))
  }
}

spec fn shows_choice(cell: [Paragraph], start: [u8], choice: Item?, leftover: Item?) -> Bool {
  choice is some(asked)
    and leftover is some(item)
    and has_remark(
      cell,
      start,
      changes.between(asked.full_wording(), item.full_wording()) else "in the same words",
    )
}

fn remark(text: Str) -> Paragraph { Paragraph { lead: "! ", hanging: "  ", text } }

pub fn quoted(answer: [Text]) -> Cell {
  claim answer_in(result) == answer and every paragraph in result { is_quoted(paragraph) }

  answer.map(text => Paragraph { lead: "> ", hanging: "> ", text })
}

// The lines of a cell's answer, without their `>`.
pub fn answer_lines(cell: [Paragraph]) -> List<Text> {
  claim result == answer_in(cell)

  cell.filter(paragraph => paragraph.lead == "> ").map(paragraph => paragraph.text)
}

proof fn answer_or_remark(cell: [Paragraph]) {
  claim cell.filter(paragraph => paragraph.lead != "> ").size + answer_in(cell).size == cell.size

  if cell.size > 0 { answer_or_remark(cell[..cell.size - 1]) }
}

// The rest of the cell, with a line for each remark, and for a leftover's heading.
pub fn remark_lines(cell: [Paragraph]) -> List<Text> {
  claim every paragraph in cell { paragraph.lead == "> " or result.has(paragraph.unwrapped()) }
  claim result.size + answer_in(cell).size == cell.size

  proof answer_or_remark(cell)
  cell.filter(paragraph => paragraph.lead != "> ").map(paragraph => paragraph.unwrapped())
}

// Names an item so that it can be found in its file, as in `1.2 (line 14)`.
fn name(item: Item) -> Text {
  label = item.number?.name() else item.tag.map(tag => "[{tag}]") else return "line {item.line}"
  "{label} (line {item.line})"
}

pub fn title(item: Item) -> Text {
  claim result.ends_with(item.wording)

  label = item.label()
  if label.is_empty() or item.wording.is_empty() {
    label + item.wording
  } else {
    "{label} {item.wording}"
  }
}

fn whereabouts(item: Item, items: Outline) -> Text {
  if item.parent == 0 { return "at the top level" }
  shortened = unicode.truncate(title(items[item.parent]), title_width)

  // What followed a vendor's own quotation mark would read as part of the remark.
  escaped = changes.escape_marks(shortened.replace(`\`, `\\`).replace(`"`, `\"`))
  "under \"{escaped}\""
}

fn label_changes(asked: Item, returned: Item) -> Cell {
  claim every paragraph in result { is_remark(paragraph) }

  var cell = Cell()
  if not matching.has_same_number(asked, returned) {
    cell.push(
      remark(returned.number.map(number => "renumbered {number.name()}") else "number removed")
    )
  }

  if asked.tag != returned.tag
      and (outline.is_identifier(asked.tag) or outline.is_identifier(returned.tag)) {
    cell.push(remark(returned.tag.map(tag => "tag is now [{tag}]") else "tag removed"))
  }

  cell
}

// In a sheet, a filter may hide the heading's own row, so the remark has the change too.
fn heading_remark(heading: Item, change: Str, medium: Medium) -> Paragraph {
  match medium {
    :report => remark("inside reworded {name(heading)}")
    :sheet => remark("inside reworded {name(heading)}: {change}")
  }
}

// Softening a heading softens all that's inside it, so each answer there points to the change.
// That's the headings around the copy's item at `source`, and the original's at `asked_at`.
fn reworded_headings(
  original: Outline,
  vendor: Reconciled,
  source: Size,
  asked_at: Size?,
  medium: Medium,
) -> Cell {
  claim every paragraph in result { is_remark(paragraph) }
  claim if medium == :sheet { shows_headings(result, original, vendor, source, asked_at) }

  asked_under = asked_at.map(row => outline.headings_around(original, row)) else Set<Size>()
  given_under = outline.headings_around(vendor.returned, source)
  var cell = Cell()
  for row, outcome in reverse vendor.outcomes {
    if outcome is :found(reply)
        and reply.rewording is some(change)
        and (asked_under.has(row) or given_under.has(reply.source)) {
      cell.push(heading_remark(original[row], change, medium))
    }
  }

  cell
}

fn hint_remarks(not_kept: [Text]) -> Cell {
  claim shows_hints(result, not_kept) and every paragraph in result { is_remark(paragraph) }

  not_kept.map(paragraph => remark("HINT NOT KEPT: {paragraph}"))
}

// A block that still holds only the original's hint hasn't been answered.
pub fn is_answered(asked: Item, reply: Reply) -> Bool {
  not reply.answer.is_empty()
    and hints.unwrapped(reply.answer) != hints.unwrapped(asked.answer_lines())
}

fn starts_like_condition(answer: [Text]) -> Bool {
  text = hints.unwrapped(answer)
  text.chars.first() is some(c)
    and (c == '(' or unicode.is_lower(c))
    and text.lower_ascii() is not "yes" | "no" | "n/a"
}

// Without its marker, an answer's first lines could be an addition to the question. If the original
// has no markers, that's so of every answer, so it's only said of the likely ones.
fn may_be_addition(original: Outline, row: Size, returned: Item) -> Bool {
  match returned.opening {
    :marked => false
    :typed => true
    :unmarked => original[row].answer is not none
      or starts_like_condition(returned.answer_lines())
        and original.all(item => item.answer is none)
  }
}

// Points to the leftovers that may answer the item at `row` too.
fn other_answers(vendor: Reconciled, row: Size, reply: Reply) -> Cell {
  claim every paragraph in result { is_remark(paragraph) }

  var cell = Cell()
  if vendor.returned.get(reply.source + 1) is some(next)
      and next.is_stray_answer()
      and vendor.leftovers.any(leftover => leftover.source == reply.source + 1) {
    cell.push(remark("another answer follows: see the leftovers for {name(next)}"))
  }

  for leftover in vendor.leftovers {
    if leftover.repeats != row { continue }
    cell.push(remark("repeated: see the leftovers for {name(vendor.returned[leftover.source])}"))
  }

  cell
}

fn reply_cell(
  original: Outline,
  vendor: Reconciled,
  row: Size,
  reply: Reply,
  is_question: Bool,
  medium: Medium,
) -> Cell {
  claim shows_outcome(result, :found(reply))
  claim if medium == :sheet and is_answered(original[row], reply) {
    shows_headings(result, original, vendor, reply.source, row)
  }

  returned = vendor.returned[reply.source]
  var cell = label_changes(original[row], returned)
  match reply.move {
    some(:to_other_section) =>
      cell.push(remark("MOVED: now {whereabouts(returned, vendor.returned)}"))
    some(:within_section) => cell.push(remark("MOVED: out of order"))
    none => {}
  }

  if reply.rewording is some(change) { cell.push(remark("REWORDED: {change}")) }
  cell.append(hint_remarks(reply.hints_not_kept))
  if is_answered(original[row], reply) {
    cell.append(reworded_headings(original, vendor, reply.source, row, medium))
    if may_be_addition(original, row, returned) { cell.push(remark("not marked as an answer")) }
  } else if is_question {
    cell.push(remark("no answer"))
  }

  others = other_answers(vendor, row, reply)
  prove answer_in(cell).size == 0 and answer_in(others).size == 0
  cell + quoted(reply.answer) + others
}

fn unnamed_choices(count: Int) -> Cell {
  if count == 0 { [] } else { [remark("or {count} more")] }
}

// What one vendor made of the original's item at `row`.
pub fn outcome_cell(
  original: Outline,
  vendor: Reconciled,
  row: Size,
  is_question: Bool,
  medium: Medium = :report,
) -> Cell {
  claim row < vendor.outcomes.size and shows_outcome(result, vendor.outcomes[row])
  claim if medium == :sheet
      and vendor.outcomes[row] is :found(reply)
      and is_answered(original[row], reply) {
    shows_headings(result, original, vendor, reply.source, row)
  }

  match vendor.outcomes[row] {
    :found(reply) => reply_cell(original, vendor, row, reply, is_question, medium)
    :removed => [remark("REMOVED")]
    :undecided(choices) => {
      names = choices.first_items(choices_named).map(at => name(vendor.returned[at]))
      [remark("TO PLACE: see the leftovers for {names.join(" or ")}")]
        + unnamed_choices(choices.size - names.size)
    }
  }
}

// Names an item of the original, and says how a leftover's wording differs from it.
fn compared_with(asked: Item, item: Item) -> Text {
  change =
    changes.between(asked.full_wording(), item.full_wording()).map(marked => "REWORDED: {marked}")
  "the original's {name(asked)}, {change else "in the same words"}"
}

fn choice_remark(asked: Item, item: Item) -> Paragraph {
  claim is_remark(result) and shows_choice([result], "TO PLACE: ", asked, item)

  remark("TO PLACE: may be {compared_with(asked, item)}")
}

// A choice is only left out if another has the same wording, and so shows the same change.
fn choices_to_show(original: Outline, choices: [Size]) -> List<Size> {
  claim every row in choices { has_wording_of(original, result, row) }

  var named = List<Size>(), wordings = Set<Text>()
  for row in choices {
    invariant every wording in wordings {
      any other in named {
        other < original.size and original[other].full_wording() == wording
      }
    }

    is_new = wordings.add(original[row].full_wording())
    if is_new or named.size < choices_named { named.push(row) }
  }

  named
}

spec fn has_wording_of(original: [Item], rows: [Size], row: Size) -> Bool {
  row < original.size and any other in rows {
    other < original.size and original[other].full_wording() == original[row].full_wording()
  }
}

fn leftover_remarks(original: Outline, returned: Outline, leftover: Leftover) -> Cell {
  claim every paragraph in result { is_remark(paragraph) }
  claim every row in leftover.choices {
    shows_choice(result, "TO PLACE: ", original.get(row), returned.get(leftover.source))
  }

  claim shows_repeat(result, leftover, original, returned)

  item = returned[leftover.source]
  if leftover.choices.is_empty() {
    place = whereabouts(item, returned)
    kind = if item.is_stray_answer() { "an answer with no question," } else { "ADDED" }
    row = leftover.repeats else return [remark("{kind} {place}")]
    return [remark("{kind} {place}"), remark("repeats {compared_with(original[row], item)}")]
  }

  named = choices_to_show(original, leftover.choices)
  var cell = Cell()
  for row in named { cell.push(choice_remark(original[row], item)) }

  // The proof is slow without this. Each choice that isn't named has the wording of one that is.
  prove every row in named { shows_choice(cell, "TO PLACE: ", original.get(row), item) }

  cell + unnamed_choices(leftover.choices.size - named.size)
}

pub fn leftover_cell(
  original: Outline,
  vendor: Reconciled,
  leftover: Leftover,
  medium: Medium = :report,
) -> Cell {
  claim shows_leftover(result, leftover, original, vendor.returned)
  claim if medium == :sheet {
    shows_headings(result, original, vendor, leftover.source, none)
  }

  item = vendor.returned[leftover.source]
  heading = Paragraph {
    lead: "* ",
    hanging: "  ",
    text: "line {item.line}: {changes.escape_marks(title(item))}",
  }

  said = leftover_remarks(original, vendor.returned, leftover)
    + hint_remarks(leftover.hints_not_kept)
    + reworded_headings(original, vendor, leftover.source, none, medium)
  prove answer_in([heading] + said).size == 0
  [heading] + said + quoted(leftover.answer)
}
