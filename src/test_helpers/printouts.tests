// Reads a printed report back, using none of the code that wrote it. A narrow column may split a
// word, so all text is compared without its spaces.
import unicode

pub data Cell { plain: Text = "", remarks: List<Text> = [], answer: Text = "" }

pub data Printout {
  summary: Text,
  rows: List<List<Cell>>,            // the first has the names of the columns
  leftovers: Map<Text, List<Cell>>,  // by vendor
}

pub fn squeezed(text: Str) -> Text { unicode.words(text).join("") }

pub fn Cell.says(self, remark: Str) -> Bool { @remarks.has(squeezed(remark)) }

pub fn Cell.count(self, start: Str) -> Int {
  @remarks.count(remark => remark.starts_with(squeezed(start)))
}

fn read_cell(lines: [Str]) -> Cell {
  var cell = Cell {}
  for line in lines {
    if line.strip_prefix(">") is some(text) {
      cell.answer.add(squeezed(text))
    } else if line.strip_prefix("!") is some(text) {
      cell.remarks.push(squeezed(text))
    } else if cell.remarks.is_empty() {
      cell.plain.add(squeezed(line))
    } else {
      cell.remarks[cell.remarks.size - 1].add(squeezed(line))
    }
  }

  cell
}

// Also checks that each divider is right above its crossing in the rule.
fn read_row(lines: [Str], rule: Str) -> List<Cell> {
  widths = rule.split_text("─┼─").map(part => part.char_count())
  var columns = widths.map(_ => List<Str>())
  for line in lines {
    pieces = line.split_text(" │").list()
    expect pieces.size == widths.size
    for at, padded in pieces {
      piece = if at == 0 { padded } else { padded.trim_prefix(" ") }
      width = unicode.display_width(piece)
      expect width == widths[at] or at == widths.size - 1 and width < widths[at]
      columns[at].push(piece)
    }
  }

  columns.map(column => read_cell(column))
}

pub fn read(report: Str) -> Printout {
  blocks = report.split_text("\n\n").list()
  var printout = Printout { summary: squeezed(blocks[0]), rows: [], leftovers: Map() }
  var pending = List<Str>(), vendor = ""
  for line in blocks[1].lines() {
    if line.starts_with("─") {
      printout.rows.push(read_row(replace(edit pending, []), line))
    } else {
      pending.push(line)
    }
  }

  expect pending.is_empty()
  for block in blocks[2..] {
    if squeezed(block).strip_prefix("Leftoversfrom") is some(name) {
      vendor = name
    } else {
      printout.leftovers.get_or_insert(vendor, []).push(read_cell(block.lines()))
    }
  }

  printout
}
