// Puts the scoring sheet together. It says all that the report does, in rows that each stand alone.
import ./layout { Cell, Paragraph }
import ./outline { Outline }
import ./reconcile { Leftover, Reconciled }
import ./remarks
import ./report { Vendor }
import ./spreadsheet { Lines }

table Status | text: Str   | needs_review: Bool {
  leftover   | "leftover"  | true
  removed    | "removed"   | true
  to_place   | "to place"  | true
  check      | "check"     | true
  no_answer  | "no answer" | true
  answered   | "answered"  | false
  blank      | ""          | false
}

// What a row says of one vendor. `cell` has the remarks and the answer, as in the report.
data Entry { status: Status = :blank, cell: Cell = [] }

data Row {
  item: Size?,  // the original's item that it shows, or that its leftover repeats
  question: Text = "",
  hint: Lines = [],
  entries: List<Entry>,  // one for each vendor
}

// Any other remark has to be checked, even one that's added to the report later.
fn is_routine(remark: Str) -> Bool {
  remark.starts_with("renumbered ") or remark is "number removed" | "no answer"
}

fn reply_status(cell: [Paragraph]) -> Status {
  claim if remarks.has_remark(cell, "REWORDED: ", "")
      or remarks.has_remark(cell, "inside reworded ", "") {
    result == :check
  }

  said = cell.filter(paragraph => paragraph.lead == "! ")
  if not said.all(remark => is_routine(remark.text)) { return :check }
  if said.any(remark => remark.text == "no answer") { return :no_answer }
  if remarks.answer_lines(cell).is_empty() { :blank } else { :answered }
}

fn outcome_entry(original: Outline, vendor: Reconciled, item: Size, is_question: Bool) -> Entry {
  claim item < vendor.outcomes.size and remarks.shows_outcome(result.cell, vendor.outcomes[item])
  claim if vendor.outcomes[item] is :found(reply) and remarks.is_answered(original[item], reply) {
    remarks.shows_headings(result.cell, original, vendor, reply.source, item)
  }

  // Nobody who filters by status takes an answer to a softened question for a plain one.
  claim if vendor.outcomes[item] is :found(reply)
      and (reply.rewording is not none or remarks.has_remark(result.cell, "inside reworded ", "")) {
    result.status == :check
  }

  cell = remarks.outcome_cell(original, vendor, item, is_question, :sheet)
  status: Status = match vendor.outcomes[item] {
    :found(_) => reply_status(cell)
    :removed => :removed
    :undecided(_) => :to_place
  }

  Entry { status, cell }
}

fn item_row(original: Outline, vendors: [Vendor], item: Size, is_question: Bool) -> Row {
  claim result.item == item and result.question == remarks.title(original[item])
  claim result.entries.size == vendors.size and every at, vendor in vendors {
    result.entries[at] == outcome_entry(original, vendor.reconciled, item, is_question)
  }

  Row {
    item,
    question: remarks.title(original[item]),
    hint: original[item].answer_lines(),
    entries: vendors.map(vendor => outcome_entry(original, vendor.reconciled, item, is_question)),
  }
}

fn item_rows(original: Outline, vendors: [Vendor]) -> List<Row> {
  claim result.size == original.size and every item, row in result {
    row == item_row(original, vendors, item, outline.which_are_questions(original)[item])
  }

  is_question = outline.which_are_questions(original)
  List.filled_by(original.size, item => item_row(original, vendors, item, is_question[item]))
}

fn leftover_row(original: Outline, vendors: [Vendor], owner: Size, leftover: Leftover) -> Row {
  claim result.entries.size == vendors.size and every at, entry in result.entries {
    if at == owner {
      entry.status == :leftover
        and remarks.shows_leftover(entry.cell, leftover, original, vendors[at].reconciled.returned)
        and remarks.shows_headings(
          entry.cell,
          original,
          vendors[at].reconciled,
          leftover.source,
          none,
        )
    } else {
      entry.cell.size == 0
    }
  }

  cell = remarks.leftover_cell(original, vendors[owner].reconciled, leftover, :sheet)
  var entries = List.filled(vendors.size, Entry {})
  entries[owner] = Entry { status: :leftover, cell }
  Row { item: leftover.repeats, entries }
}

fn leftover_rows(original: Outline, vendors: [Vendor], owner: Size) -> List<Row> {
  claim result.size == vendors[owner].reconciled.leftovers.size
  claim every at, leftover in vendors[owner].reconciled.leftovers {
    result.get(at) == leftover_row(original, vendors, owner, leftover)
  }

  leftovers = vendors[owner].reconciled.leftovers
  leftovers.map(leftover => leftover_row(original, vendors, owner, leftover))
}

fn all_rows(original: Outline, vendors: [Vendor]) -> List<Row> {
  // Each item and each leftover has exactly one row.
  claim is_permutation(
    result,
    item_rows(original, vendors)
      + range_list(0, vendors.size).flat_map(owner => leftover_rows(original, vendors, owner)),
  )

  var rows = item_rows(original, vendors)
  for owner in 0..vendors.size { rows.append(leftover_rows(original, vendors, owner)) }

  // The sort is stable, so an item comes before its repeats, and leftovers keep their order.
  rows.sort_by(row => row.item else original.size)
  rows
}

fn Row.is_empty(self) -> Bool {
  @question.is_empty() and @hint.is_empty() and @entries.all(entry => entry == Entry {})
}

// As in the report, an empty introduction has no row.
fn rows_to_print(rows: [Row]) -> [Row] {
  claim result == rows
    or rows.size > 0
      and result == rows[1..]
      and rows[0].question.size == 0
      and every entry in rows[0].entries { entry.cell.size == 0 }

  if rows[0].is_empty() { rows[1..] } else { rows }
}

fn column_names(vendors: [Vendor]) -> List<Lines> {
  claim result.size == 5 + 3 * vendors.size and every at, vendor in vendors {
    every column in 5 + 3 * at..8 + 3 * at {
      result[column] is [name] and name.starts_with(vendor.name)
    }
  }

  var names: List<Lines> = [["Line"], ["Section"], ["Question"], ["Hint"], ["To review"]]
  for vendor in vendors {
    names.append([["{vendor.name} status"], ["{vendor.name} remarks"], ["{vendor.name} answer"]])
  }

  names
}

fn Row.line_and_section(self, original: Outline) -> (Text, Text) {
  item = @item else return ("", "Leftovers")
  section = outline.section_of(original, item).map(at => remarks.title(original[at]))
  ("{original[item].line}", section else "")
}

fn Row.cells(self, original: Outline) -> List<Lines> {
  claim result.size == 5 + 3 * @entries.size and result[2] == [@question]
  claim every at, entry in @entries {
    result[5 + 3 * at] is [status]
      and status == entry.status.text
      and result[6 + 3 * at] == remarks.remark_lines(entry.cell)
      and result[7 + 3 * at] == remarks.answer_in(entry.cell)
  }

  (line, section) = @line_and_section(original)
  to_review = @entries.count(entry => entry.status.needs_review)
  var cells: List<Lines> = [[line], [section], [@question], @hint, ["{to_review}"]]
  for entry in @entries {
    cells.append([
      [entry.status.text],
      remarks.remark_lines(entry.cell),
      remarks.answer_lines(entry.cell),
    ])
  }

  cells
}

fn contents(original: Outline, vendors: [Vendor]) -> List<List<Lines>> {
  spec wanted = rows_to_print(all_rows(original, vendors))
  claim result.size == 1 + wanted.size and result[0] == column_names(vendors)
  claim every at, row in wanted { result.get(1 + at) == row.cells(original) }

  rows = all_rows(original, vendors)
  [column_names(vendors)] + rows_to_print(rows).map(row => row.cells(original))
}

pub fn text(original: Outline, vendors: [Vendor]) -> Text {
  claim result == spreadsheet.file(contents(original, vendors))

  spreadsheet.file(contents(original, vendors))
}
