// Puts the scoring sheet together. It says all that the report does, in rows that each stand alone.
import ./outline { Outline }
import ./reconcile { Leftover, Reconciled }
import ./remarks
import ./report { Vendor }
import ./spreadsheet { Lines }

table Status | text: Str   | needs_review: Bool {
  leftover   | "leftover"  | true
  removed    | "removed"   | true
  to_place   | "to place"  | true
  check      | "check"     | true
  no_answer  | "no answer" | true
  answered   | "answered"  | false
  blank      | ""          | false
}

// One vendor's three cells in a row.
data Entry { status: Status = :blank, remarks: Lines = [], answer: Lines = [] }

data Row {
  item: Size?,  // the original's item that it shows, or that its leftover repeats
  question: Text = "",
  hint: Lines = [],
  entries: List<Entry>,  // one for each vendor
}

// Any other remark has to be checked, even one that's added to the report later.
fn is_routine(remark: Str) -> Bool {
  remark.starts_with("! renumbered ") or remark is "! number removed" | "! no answer"
}

fn reply_status(said: [Text], answer: [Text]) -> Status {
  if not said.all(remark => is_routine(remark)) { return :check }
  if said.has("! no answer") { return :no_answer }
  if answer.is_empty() { :blank } else { :answered }
}

fn outcome_entry(original: Outline, vendor: Reconciled, item: Size, is_question: Bool) -> Entry {
  cell = remarks.outcome_cell(original, vendor, item, is_question, :sheet)
  (said, answer) = (remarks.remark_lines(cell), remarks.answer_lines(cell))
  status: Status = match vendor.outcomes[item] {
    :found(_) => reply_status(said, answer)
    :removed => :removed
    :undecided(_) => :to_place
  }

  Entry { status, remarks: said, answer }
}

fn item_row(original: Outline, vendors: [Vendor], item: Size, is_question: Bool) -> Row {
  Row {
    item,
    question: remarks.title(original[item]),
    hint: original[item].answer_lines(),
    entries: vendors.map(vendor => outcome_entry(original, vendor.reconciled, item, is_question)),
  }
}

fn Row.is_empty(self) -> Bool {
  @question.is_empty() and @hint.is_empty() and @entries.all(entry => entry == Entry {})
}

fn item_rows(original: Outline, vendors: [Vendor]) -> List<Row> {
  is_question = outline.which_are_questions(original)
  var rows =
    List.filled_by(original.size, item => item_row(original, vendors, item, is_question[item]))

  // As in the report, an empty introduction has no row.
  if rows[0].is_empty() { _ = rows.remove(0) }
  rows
}

fn leftover_row(original: Outline, vendors: [Vendor], owner: Size, leftover: Leftover) -> Row {
  cell = remarks.leftover_cell(original, vendors[owner].reconciled, leftover, :sheet)
  var entries = List.filled(vendors.size, Entry {})
  entries[owner] = Entry {
    status: :leftover,
    remarks: remarks.remark_lines(cell),
    answer: remarks.answer_lines(cell),
  }

  Row { item: leftover.repeats, entries }
}

fn leftover_rows(original: Outline, vendors: [Vendor], owner: Size) -> List<Row> {
  leftovers = vendors[owner].reconciled.leftovers
  leftovers.map(leftover => leftover_row(original, vendors, owner, leftover))
}

fn all_rows(original: Outline, vendors: [Vendor]) -> List<Row> {
  var rows = item_rows(original, vendors)
  for owner in 0..vendors.size { rows.append(leftover_rows(original, vendors, owner)) }

  // The sort is stable, so an item comes before its repeats, and leftovers keep their order.
  rows.sort_by(row => row.item else original.size)
  rows
}

fn column_names(vendors: [Vendor]) -> List<Lines> {
  var names: List<Lines> = [["Line"], ["Section"], ["Question"], ["Hint"], ["To review"]]
  for vendor in vendors {
    names.append([["{vendor.name} status"], ["{vendor.name} remarks"], ["{vendor.name} answer"]])
  }

  names
}

fn Row.line_and_section(self, original: Outline) -> (Text, Text) {
  item = @item else return ("", "Leftovers")
  section = outline.section_of(original, item).map(at => remarks.title(original[at]))
  ("{original[item].line}", section else "")
}

fn Row.cells(self, original: Outline) -> List<Lines> {
  (line, section) = @line_and_section(original)
  to_review = @entries.count(entry => entry.status.needs_review)
  var cells: List<Lines> = [[line], [section], [@question], @hint, ["{to_review}"]]
  for entry in @entries {
    cells.append([[entry.status.text], entry.remarks, entry.answer])
  }

  cells
}

pub fn text(original: Outline, vendors: [Vendor]) -> Text {
  spreadsheet.file(
    [column_names(vendors)] + all_rows(original, vendors).map(row => row.cells(original))
  )
}
