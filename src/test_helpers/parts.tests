// Writes forms whose question numbers run on through their parts, and checks how they're read.
import ../originals
import ../outline
import ../reconcile { Reconciled }
import ./reading { Original }
import ./writing { expanded }

pub table Numbering | pattern: Str {
  plain             | "#."
  bare              | "#"
  dotted            | "#.1"
  counted           | "Q#:"
  bracketed         | "(#)"
}

// What a vendor writes after a marker.
pub table Reply | text: Str {
  word          | " Yes"
  nothing       | ""
  sentence      | " Yes."
  blank_line    | " Yes\n"
  long_line     | " We have done so at each of our offices for more than ten years now"
  numerals      | " These:\nI. Fire\nII. Theft"
  sentences     | " I. Fire.\nII. Theft."
  one_numeral   | " Just this:\nI. Fire"
}

// What a vendor makes of a title.
pub table Change | pattern: Str {
  narrowed       | "# (UK only)"
  intact         | "#"
  buried         | "# of the London head office, where that is practical"
  renamed        | "Head office"
}

pub data Style {
  numbering: Numbering,
  has_markers: Bool,
  is_indented: Bool,
  keeps_markers: Bool,
  indents_titles: Bool,  // in the copy
  reply: Reply,
  changes: [Change; 3],
}

// `lead` has the questions above the first title, and `hint` goes in every answer block.
pub data Form { style: Style, labels: List<Text>, lead: List<Text> = [], hint: Text = "" }

data Row { parent: Int, label: Text, wording: Text, change: Change? = none }

const parts: List<(Text, Text)> = [
  ("Suppliers", "Do you subcontract?"),
  ("Security", "Describe how guards are vetted."),
  ("Audit rights", "May we visit?"),
]

fn Form.rows(self) -> List<Row> {
  var rows = List<Row>(), count = if @lead.is_empty() { 7 } else { 0 }
  for wording in @lead {
    count += 1
    rows.push(Row { parent: 0, label: @style.numbering.pattern.replace("#", "{count}"), wording })
  }

  for at, label in @labels {
    (title, wording) = parts[at]
    rows.push(Row { parent: 0, label, wording: title, change: @style.changes[at] })
    count += 1
    rows.push(Row {
      parent: rows.size,
      label: @style.numbering.pattern.replace("#", "{count}"),
      wording,
    })
  }

  rows
}

fn Row.given(self) -> Text { (@change?.pattern else "#").replace("#", @wording) }

fn shape(items: outline.Outline) -> List<(Int, Text, Text)> {
  items[1..].map(item => (Int(item.parent), item.wording, item.answer_lines().join("\n")))
}

// Expects both files to have each question inside its own title, with its whole hint or answer.
// Just the changed titles have to be reworded, and nothing moved.
pub fn Form.expect_read(self) {
  rows = @rows()
  hint = if @style.has_markers { @hint[..] } else { "" }
  answer = "{@style.reply.text}{hint}"
  var asked = "", given = ""
  for row in rows {
    if row.change is not none {
      asked.add("{row.label} {row.wording}\n")
      given.add("{if @style.indents_titles { "    " } else { "" }}{row.label} {row.given()}\n")
      continue
    }

    indent = if @style.is_indented and row.parent > 0 { "  " } else { "" }
    asked.add("{indent}{row.label} {row.wording}\n")
    if @style.has_markers { asked.add("{indent}Answer:{hint}\n") }
    given.add(
      "{row.label} {row.wording}\n{if @style.keeps_markers { "Answer:" } else { "" }}{answer}\n"
    )
  }

  original = Original(asked)
  expect (asked, shape(original.items))
    == (
      asked,
      rows.map(row => {
        (row.parent, row.wording, copy if row.change is none { hint.trim() } else { "" })
      }),
    )

  Reconciled { returned, outcomes, .. } = original.reconciled(given)
  expect (given, shape(returned))
    == (
      given,
      rows.map(row => {
        (row.parent, row.given(), copy if row.change is none { answer.trim() } else { "" })
      }),
    )

  for at, row in rows {
    is_right = outcomes[at + 1] is :found(reply)
      and reply.move is none
      and (reply.rewording is none) == (row.given() == row.wording)
    expect (given, row.label, is_right) == (given, row.label, true)
  }
}

// Lists the items' numbers, each after a `>` for every heading that it's inside.
fn levels(items: outline.Outline) -> Text {
  items[1..].map(item => "{">".repeat(item.depth - 1)}{item.label()}").join(" ")
}

pub fn original_levels(short: Str) -> Text { levels(originals.read(expanded(short))) }

pub fn copy_levels(asked: Str, given: Str) -> Text {
  levels(Original(expanded(asked)).read_copy(expanded(given)))
}
