// Puts the report together: a summary, the outline with the answers beside it, and the leftovers.
import ./layout { Cell, Paragraph }
import ./outline { Item, Outline }
import ./reconcile { Outcome, Reconciled }
import ./remarks

pub data Vendor { name: Text, reconciled: Reconciled }

fn summary(original: Outline, vendor: Vendor, is_question: [Bool]) -> Paragraph {
  Reconciled { outcomes, leftovers, .. } = vendor.reconciled
  var answered = 0
  for row, outcome in outcomes {
    if is_question[row] and outcome is :found(reply) and remarks.is_answered(original[row], reply) {
      answered += 1
    }
  }

  var counts: List<Text> = [
    "{answered} of {is_question.count(is_so => is_so)} answered",
    "{outcomes.count(outcome => outcome is :found(reply) and reply.rewording is not none)} reworded",
    "{outcomes.count(outcome => outcome is :found(reply) and reply.move is not none)} moved",
    "{outcomes.count(outcome => outcome is :removed)} removed",
    "{outcomes.count(outcome => outcome is :undecided(_))} to place",
    "{leftovers.size} left over",
  ]
  lacking = outcomes.count(outcome => outcome is :found(reply) and reply.hints_not_kept.size > 0)
  if lacking > 0 { counts.push("{lacking} with a hint not kept") }
  Paragraph { text: "{vendor.name}: {counts.join(", ")}" }
}

// The summary by itself, with one line for each vendor.
pub fn summary_lines(original: Outline, vendors: [Vendor]) -> List<Text> {
  is_question = outline.which_are_questions(original)
  vendors.map(vendor => layout.harmless(summary(original, vendor, is_question).text))
}

// The original's item, with anything that its own answer block holds, such as a hint.
fn question_cell(item: Item, width: Int) -> Cell {
  claim shows_question(result, item)

  indent = " ".repeat(min(2 * max(item.depth - 1, 0), width / 3))
  question = Paragraph { lead: indent, hanging: indent, text: remarks.title(item) }
  [question] + remarks.quoted(item.answer_lines())
}

spec fn shows_question(cell: [Paragraph], item: Item) -> Bool {
  cell.size > 0 and cell[0].text == remarks.title(item)
}

// The row has the original's item, and then a cell for each vendor.
spec fn shows_row(cells: [Cell], item: Item, vendors: [Vendor], row: Int) -> Bool {
  cells.size == vendors.size + 1
    and shows_question(cells[0], item)
    and every at, vendor in vendors {
      vendor.reconciled.outcomes.get(row) is some(outcome)
        and remarks.shows_outcome(cells[at + 1], outcome)
    }
}

fn row_cells(
  original: Outline,
  vendors: [Vendor],
  row: Size,
  is_question: Bool,
  width: Int,
) -> List<Cell> {
  claim row < original.size and shows_row(result, original[row], vendors, row)

  var cells: List<Cell> = [question_cell(original[row], width)]
  for vendor in vendors {
    cells.push(remarks.outcome_cell(original, vendor.reconciled, row, is_question))
  }

  cells
}

spec fn shows_leftovers(cells: [Cell], original: [Item], vendor: Reconciled) -> Bool {
  cells.size == vendor.leftovers.size and every at, leftover in vendor.leftovers {
    remarks.shows_leftover(cells[at], leftover, original, vendor.returned)
  }
}

fn leftover_cells(original: Outline, vendor: Reconciled) -> List<Cell> {
  claim shows_leftovers(result, original, vendor)

  vendor.leftovers.map(leftover => remarks.leftover_cell(original, vendor, leftover))
}

data Leftovers { vendor: Text, cells: List<Cell> }

// All that the report says, before it's wrapped.
data Contents {
  summary: Cell,
  names: List<Cell>,
  rows: List<List<Cell>>,
  leftovers: List<Leftovers>,
}

fn contents(original: Outline, vendors: [Vendor], page_width: Int) -> Contents {
  // Each item of the original has a row, in order, with what each vendor made of it under its name.
  claim result.rows.size == original.size
  claim every row, item in original {
    row < result.rows.size and shows_row(result.rows[row], item, vendors, row)
  }

  claim every at, vendor in vendors {
    result.names.get(at + 1) is some([name]) and name.text == vendor.name
  }

  // Each leftover is listed once, under its vendor's name.
  claim result.leftovers.size == vendors.size
  claim every at, vendor in vendors {
    result.leftovers.get(at) is some(listed)
      and listed.vendor == vendor.name
      and shows_leftovers(listed.cells, original, vendor.reconciled)
  }

  is_question = outline.which_are_questions(original)
  width = layout.column_width(page_width, vendors.size + 1)
  names = ["Original"] + vendors.map(vendor => vendor.name)
  Contents {
    summary: vendors.map(vendor => summary(original, vendor, is_question)),
    names: names.map(name => [Paragraph { text: name }]),
    rows: List.filled_by(
      original.size,
      row => row_cells(original, vendors, row, is_question[row], width),
    ),
    leftovers: vendors.map(vendor => Leftovers {
      vendor: vendor.name,
      cells: leftover_cells(original, vendor.reconciled),
    }),
  }
}

// Leaves out the first row, which is for the text above the first heading, if there's nothing in
// it.
fn rows_to_print(rows: [List<Cell>]) -> [List<Cell>] {
  claim result == rows
    or rows.size > 0 and result == rows[1..] and every cell in rows[0] {
      every paragraph in cell { paragraph.text.size == 0 }
    }

  if rows[0].all(cell => cell.all(paragraph => paragraph.text.is_empty())) {
    rows[1..]
  } else {
    rows
  }
}

fn Leftovers.heading(self, page_width: Int) -> Text {
  if @cells.is_empty() { return "" }
  "\n" + layout.paragraphs([Paragraph { text: "Leftovers from {@vendor}" }], page_width)
}

fn Leftovers.laid_out(self, page_width: Int) -> Text {
  claim result.bytes
    == @heading(page_width).bytes
      + @cells.flat_map(cell => "\n" + layout.paragraphs(cell, page_width).bytes)

  var text = @heading(page_width)
  for cell in @cells { text.add("\n{layout.paragraphs(cell, page_width)}") }
  text
}

fn table_text(page: Contents, width: Int) -> Text {
  claim result.bytes
    == layout.row(page.names, width).bytes
      + rows_to_print(page.rows).flat_map(cells => layout.row(cells, width).bytes)

  var text = layout.row(page.names, width)
  for cells in rows_to_print(page.rows) { text.add(layout.row(cells, width)) }
  text
}

fn leftovers_text(page: Contents, page_width: Int) -> Text {
  claim result.bytes == page.leftovers.flat_map(listed => listed.laid_out(page_width).bytes)

  var text = ""
  for listed in page.leftovers { text.add(listed.laid_out(page_width)) }
  text
}

pub fn text(original: Outline, vendors: [Vendor], page_width: Int) -> Text {
  // Each part of the contents is printed once, in order, and nothing else is.
  spec wanted = contents(original, vendors, page_width)
  claim result.bytes
    == layout.paragraphs(wanted.summary, page_width).bytes
      + "\n"
      + table_text(wanted, layout.column_width(page_width, vendors.size + 1))
      + leftovers_text(wanted, page_width)

  page = contents(original, vendors, page_width)
  rows = table_text(page, layout.column_width(page_width, vendors.size + 1))
  "{layout.paragraphs(page.summary, page_width)}\n{rows}{leftovers_text(page, page_width)}"
}
