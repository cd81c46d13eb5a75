// Runs the real main on a simulated machine, and checks what it prints.
import server/scenarios { CommandResult, run_command }
import ../main

pub fn with_files(files: [(Str, [u8])], scene: fn()) {
  scenarios.run(main.main, autostart: false, files: files, scene)
}

// Runs the command on all of the files, each of which is a name and its text.
pub fn run(files: [(Str, Str)], options: Str) -> CommandResult {
  var printed = CommandResult {}
  with_files(files.map(file => (file.0, file.1.bytes)), () => {
    printed = run_command("{files.map(file => file.0).join(" ")} {options}")
  })

  printed
}

fn run_report(original: Str, returned: Str, width: Int) -> CommandResult {
  run([("original.txt", original), ("copy.txt", returned)], "--width {width}")
}

// Puts the padding and the rules into a report of two columns that's written without them. A row
// starts at each line that has anything but a hint on the left.
fn laid_out(report: Str, width: Int) -> Text {
  column = (width - 3) / 2
  rule = "{"─".repeat(column + 1)}┼{"─".repeat(column + 1)}\n"
  var page = "", is_in_table = false
  for line in report.lines() {
    (left, right) = line.cut_text("│")
    continues_row = right is not none and (left.is_empty() or left.starts_with(">"))
    if is_in_table and not continues_row { page.add(rule) }
    page.add(if right is some(cell) { "{left.pad_end(column + 1)}│{cell}\n" } else { "{line}\n" })
    is_in_table = right is not none
  }

  if is_in_table { page.add(rule) }
  page
}

// Expects exactly this report, which is written without the table's padding and rules.
pub fn expect_report(original: Str, returned: Str, expected: Str, width: Int = 183) {
  expect run_report(original, returned, width)
    == CommandResult { stdout: laid_out(expected, width) }
}

// Expects each of the pieces somewhere in a report that's too wide to wrap them.
pub fn expect_in_report(original: Str, returned: Str, pieces: [Str]) {
  printed = run_report(original, returned, 300).stdout
  for piece in pieces { expect printed.contains(piece) }
}

// Expects the whole sheet for an original and one or two copies.
pub fn expect_sheet(texts: [Text], expected: Str) {
  names = ["original.txt", "acme.txt", "globex.txt"]
  printed = run(List.filled_by(texts.size, at => (names[at][..], texts[at][..])), "--csv")
  expect printed.exit_code == 0 and printed.stdout == "\u{feff}{expected}\n"
}
