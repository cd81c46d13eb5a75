import csv
import ./test_helpers/printouts { squeezed }
import ./test_helpers/reading { Original }

fn vendors_of(original: Original, copies: [Text]) -> List<Vendor> {
  List.filled_by(copies.size, at => original.vendor("v{at}", copies[at]))
}

// The sheet's rows below the first, each with a `|` between its cells.
fn printed(original_text: Str, copies: [Text]) -> List<Text> {
  original = Original(original_text)
  csv.rows(text(original.items, vendors_of(original, copies)), ',')[1..]
    .map(cells => cells.join("|"))
}

test "a status is the first that fits, and all but `answered` are to review" {
  (returned, expected) = each(
    ("1. [T-1] Insured?\nAnswer: Yes", "0|answered||Yes"),
    ("7. [T-1] Insured?\nAnswer: Yes", "0|answered|! renumbered 7|Yes"),
    ("[T-1] Insured?\nAnswer: Yes", "0|answered|! number removed|Yes"),
    ("1. [T-1] Insured?\nAnswer: ! no answer", "0|answered||! no answer"),
    ("7. [T-1] Insured?\nAnswer:", "1|no answer|! renumbered 7\n! no answer|"),
    ("1. Insured?\nAnswer:", "1|check|! tag removed\n! no answer|"),
    ("1. [T-2] Insured?\nAnswer: Yes", "1|check|! tag is now [T-2]|Yes"),
    ("", "1|removed|! REMOVED|"),
    (
      "1. Insured?\nAnswer: Yes\n1. Insured?\nAnswer: No",
      "1|to place|! TO PLACE: see the leftovers for 1 (line 1) or 1 (line 3)|",
    ),
  )

  expect printed("1. [T-1] Insured?\nAnswer:", [returned])[0]
    == "1|1. [T-1] Insured?|1. [T-1] Insured?||{expected}"
}

test "a renumbered title has no status, and each item is in its top-level section" {
  asked = "\n1. Data\n1.1 Keys\n1.1.1 Rotated?\nAnswer: [How]\n\n[When]"
  expect printed(asked, ["2. Data\n2.1 Keys\n2.1.1 Rotated?\nAnswer: > Yes\n\nDaily"]) == [
    "2|1. Data|1. Data||0||! renumbered 2|",
    "3|1. Data|1.1 Keys||0||! renumbered 2.1|",
    "4|1. Data|1.1.1 Rotated?|[How]\n\n[When]|0|answered|! renumbered 2.1.1|> Yes\n\nDaily",
  ]
}

test "the introduction is line 1 and has no section, and has a row if any file has one" {
  asked = "1. Insured?\nAnswer:"
  expect printed(asked, [asked]).size == 1
  expect printed("\n\nForm\n{asked}", ["Form\n{asked}"])[0] == "1||Form||0|||"
  expect printed(asked, [asked, "Draft\n{asked}"])[0] == `1||||1||||check|! REWORDED: {+Draft+}|`
}

test "repeats go below their item and other leftovers last, by vendor and then as in the copy" {
  asked = "1. Have you had a breach?\nAnswer:\n2. Who audits the accounts?\nAnswer:\n"
  extras = """
    3. Pens?
    Answer: #1
    4. Who audits the UK accounts?
    Answer: #2
    5. Have you had a minor breach?
    Answer: #3
    6. Ink?
    Answer: #4
    7. Have you had a major breach?
    Answer: #5
    """
  rows = printed("Form\n{asked}", ["a", "b"].map(name => asked + extras.replace("#", name)))
  expect rows.map(row => {
    cells = row.split('|').list()
    [0, 1, 2, 7, 10].map(at => cells[at].first_bytes(4)).join("|")
  })
    == [
      "1||Form||",
      "2|1. H|1. H||", "2|1. H||a3|", "2|1. H||a5|", "2|1. H|||b3", "2|1. H|||b5",
      "4|2. W|2. W||", "4|2. W||a2|", "4|2. W|||b2",
      "|Left||a1|", "|Left||a4|", "|Left|||b1", "|Left|||b4",
    ]
}

test "an answer with no question has its own row, and the answer above it is to check" {
  expect printed("1. Insured?\nAnswer:", ["1. Insured?\nAnswer: Yes\nAnswer: No"]) == [
    "1|1. Insured?|1. Insured?||1|check|! another answer follows: see the leftovers for line 3|Yes",
    "|Leftovers|||1|leftover|* line 3:\n! an answer with no question, at the top level|No",
  ]
}

// The original's items, each with its line, its section and any answer block.
const items: List<(Text, Int, Int, Text)> = [
  ("Supplier form", 1, 0, ""),
  ("1. [Must] Information security", 2, 1, ""),
  ("1.1 Encryption of all data", 3, 1, ""),
  ("1.1.1 [K-1] Who holds the master keys?", 4, 1, "Answer:\n"),
  ("1.1.2 When were they last rotated?", 6, 1, "Answer: Be exact.\n"),
  ("2. Do you rehearse outages every year?", 8, 5, "Answer: [Yes]\n"),
  ("2.1 Which faults did the drill reveal?", 10, 5, "Answer:\n"),
]

type Edit =
  | keep
  | soften
  | renumber
  | remove
  | double
  | repeat
  | move
  | skip
  | unmark
  | answer_twice

table Trick | text: Str {
  formula   | "=1+1"
  signs     | ",-a;+b,@c"
  quotes    | `","answered",`
  remark    | "! no answer"
  marks     | `+} [-`
  control   | "\u{1b}\u{202e}│"
  separator | "\t\u{2028}\u{85}"
}

data Treatment { edit_made: Edit, trick: Trick }

fn copy_text(name: Str, treatments: [Treatment]) -> Text {
  var file = "", end = ""
  for at, Treatment { edit_made, trick } in treatments {
    (heading, _, _, block) = items[at]
    softened = "{heading} {trick.text}UK"
    answer = if block.is_empty() {
      ""
    } else {
      "Answer: {trick.text}{name}i{at}\n\n{trick.text}.\n"
    }

    other = answer.replace(name, "other{name}")
    match edit_made {
      :keep => file.add("{heading}\n{answer}")
      :soften => file.add("{softened}\n{answer}")
      :renumber => file.add("3{heading}\n{answer}")
      :remove => {}
      :double => file.add("{softened}\n{answer}{softened}\n{other}")
      :repeat => {
        file.add("{heading}\n{answer}")
        end.insert(0, "{softened}\n{other}")
      }
      :move => end.add("{heading}\n{answer}")
      :skip => file.add("{heading}\n{block}")
      :unmark => file.add("{heading}\n{answer.trim_prefix("Answer:")}")
      :answer_twice => file.add("{heading}\n{answer}{other}")
    }
  }

  file + end
}

// What README.md makes of a cell of the report, as a status, remarks and an answer with no spaces.
// `column` has the vendor's cell for each item.
fn expected_entry(cell: printouts.Cell, column: [printouts.Cell]) -> List<Text> {
  var said = copy cell.plain
  for remark in cell.remarks {
    said.add("!{remark}")
    if not remark.starts_with("insidereworded") { continue }
    heading = items.find_where(item => remark.ends_with("(line{item.1})")) else panic("no heading")
    change = column[heading].remarks.first_where(other => other.starts_with("REWORDED"))
      else panic("no change")
    said.add(change.trim_prefix("REWORDED"))
  }

  routine = cell.count("renumbered") + cell.count("number removed") + cell.count("no answer")
  statuses: List<(Text, Bool)> = [
    ("leftover", cell.plain != ""),
    ("removed", cell.says("REMOVED")),
    ("to place", cell.count("TO PLACE") > 0),
    ("check", cell.remarks.size > routine),
    ("no answer", cell.says("no answer")),
    ("answered", cell.answer != ""),
  ]
  [statuses.first_where(status => status.1)?.0 else "", said, cell.answer]
}

fn expected_row(start: [Text], entries: [List<Text>]) -> List<Text> {
  to_review = entries.count(entry => entry[0] is not "" | "answered")
  start + ["{to_review}"] + entries.flat_map(entry => entry)
}

// The rows for the leftovers that repeat the item on `line`, or that repeat none if it's empty.
fn expected_leftovers(printout: printouts.Printout, line: Str, section: Str) -> List<List<Text>> {
  var rows = List<List<Text>>()
  names = printout.rows[0][1..].map(cell => cell.plain)
  for owner, name in names {
    for cell in printout.leftovers.get(name) else [] {
      repeats = cell.remarks.first_where(remark => remark.starts_with("repeats")) else ""
      if (repeats.cut_text("(line").1 else "").cut(')').0 != line { continue }
      var entries: List<List<Text>> = List.filled(names.size, ["", "", ""])
      entries[owner] = expected_entry(cell, printout.rows[1..].map(row => row[owner + 1]))
      rows.push(expected_row([line, section, "", ""], entries))
    }
  }

  rows
}

fn expected_rows(printout: printouts.Printout) -> List<List<Text>> {
  var rows = List<List<Text>>()
  columns = List.filled_by(printout.rows[0].size, at => printout.rows[1..].map(row => row[at]))
  for at, asked in columns[0] {
    line = "{items[at].1}"
    section = if at == 0 { "" } else { items[items[at].2].0 }
    entries = columns[1..].map(column => expected_entry(column[at], column))
    rows.push(expected_row([line, section, asked.plain, asked.answer], entries))
    rows.append(expected_leftovers(printout, line, section))
  }

  rows + expected_leftovers(printout, "", "Leftovers")
}

fn without_spaces_or_marks(rows: [List<Text>]) -> List<List<Text>> {
  rows.map(cells => cells.map(cell => squeezed(cell).replace("'", "")))
}

test "whatever vendors do or write, the sheet says just what the report does, and has no formula" (
  first: [Treatment; 7],
  others: List<[Treatment; 7]>,
) {
  plans = [first] + others.first_items(2)
  original = Original(items.map(item => "{item.0}\n{item.3}").join(""))
  vendors = vendors_of(original, List.filled_by(plans.size, at => copy_text("v{at}", plans[at])))
  sheet = text(original.items, vendors)
  expected = expected_rows(printouts.read(report.text(original.items, vendors, 200)))
  expect without_spaces_or_marks(csv.rows(sheet, ',')[1..]) == without_spaces_or_marks(expected)
  expect sheet.chars.all(c => c == '\n' or not c.is_unsafe_to_print())
  for cell in csv.rows(sheet, ',').flat_map(cells => cells) {
    expect cell.split_in(ascii_set(",;\n"))
      .all(piece => piece.get(0) is not some('=' | '+' | '-' | '@'))
  }
}

test "a copy's name is made safe like any other text, and its counts stay on one line" {
  original = Original("1. Insured?\nAnswer:").items
  vendors = [Vendor { name: "=a\"\nb", reconciled: reconcile.reconcile(original, original) }]
  expect csv.rows(text(original, vendors), ',')[0][5] == "'=a\"\u{fffd}b status"
  expect report.summary_lines(original, vendors)[0].starts_with("=a\"\u{fffd}b: 0 of 1 answered")
}
