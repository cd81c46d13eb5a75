// Puts the report together: a summary, the outline with the answers beside it, and the leftovers.
import ./layout { Cell, Paragraph }
import ./outline { Item, Outline }
import ./reconcile { Outcome, Reconciled }
import ./remarks

pub data Vendor { name: Text, reconciled: Reconciled }

fn summary(original: Outline, vendor: Vendor, is_question: [Bool]) -> Paragraph {
  Reconciled { outcomes, leftovers, .. } = vendor.reconciled
  var answered = 0
  for row, outcome in outcomes {
    if is_question[row] and outcome is :found(reply) and remarks.is_answered(original[row], reply) {
      answered += 1
    }
  }

  counts = [
    "{answered} of {is_question.count(is_so => is_so)} answered",
    "{outcomes.count(outcome => outcome is :found(reply) and reply.rewording is not none)} reworded",
    "{outcomes.count(outcome => outcome is :found(reply) and reply.move is not none)} moved",
    "{outcomes.count(outcome => outcome is :removed)} removed",
    "{outcomes.count(outcome => outcome is :undecided(_))} to place",
    "{leftovers.size} left over",
  ]
  Paragraph { text: "{vendor.name}: {counts.join(", ")}" }
}

// The original's item, with anything that its own answer block holds, such as a hint.
fn question_cell(item: Item, width: Int) -> Cell {
  indent = " ".repeat(min(2 * max(item.depth - 1, 0), width / 3))
  question = Paragraph { lead: indent, hanging: indent, text: remarks.title(item) }
  [question] + remarks.quoted(item.answer_lines())
}

fn table_text(original: Outline, vendors: [Vendor], is_question: [Bool], page_width: Int) -> Text {
  width = layout.column_width(page_width, vendors.size + 1)
  names = ["Original"] + vendors.map(vendor => vendor.name)
  var text = layout.row(names.map(name => [Paragraph { text: name }]), width)
  for row, item in original {
    replies = vendors.map(
      vendor => remarks.outcome_cell(original, vendor.reconciled, row, is_question[row])
    )
    is_empty_root = row == 0
      and item.wording.is_empty()
      and item.answer is none
      and replies.all(cell => cell.is_empty())
    if not is_empty_root {
      text.add(layout.row([question_cell(item, width)] + replies, width))
    }
  }

  text
}

fn leftovers_text(original: Outline, vendor: Vendor, page_width: Int) -> Text {
  if vendor.reconciled.leftovers.is_empty() { return "" }
  var text =
    "\n" + layout.paragraphs([Paragraph { text: "Leftovers from {vendor.name}" }], page_width)
  for leftover in vendor.reconciled.leftovers {
    cell = remarks.leftover_cell(original, vendor.reconciled, leftover)
    text.add("\n{layout.paragraphs(cell, page_width)}")
  }

  text
}

pub fn text(original: Outline, vendors: [Vendor], page_width: Int) -> Text {
  is_question = outline.which_are_questions(original)
  summaries =
    layout.paragraphs(vendors.map(vendor => summary(original, vendor, is_question)), page_width)
  leftovers = vendors.map(vendor => leftovers_text(original, vendor, page_width)).join("")
  "{summaries}\n{table_text(original, vendors, is_question, page_width)}{leftovers}"
}
