test "marks the words that changed" {
  expect marked_changes("You must report within 24 hours.", "You should report within 24 hours.")
    == `You [-must-] {+should+} report within 24 hours.`
  expect marked_changes("", "New text") == `{+New text+}`
}

test "a vendor's own brackets can't end a mark or start one" {
  expect marked_changes("Will you report all?", `Will you report +} if convenient {+ all?`)
    == `Will you report {++\} if convenient {\++} all?`
  expect marked_changes("Report all", `Report } if able { all`) == `Report {+\} if able {\+} all`
  expect marked_changes("Report all", "Report [-some-] all") == `Report {+[\-some-\]+} all`
  expect marked_changes("Rate [-5 to 5-] it", "Rate [-5 to 5-]") == `Rate [\-5 to 5-\] [-it-]`
}

test "nor can a mark in disguise" {
  expect escape_marks("+\u{200b}} \{\u{2060}\u{200d}+") == "+\u{200b}\\} \{\u{2060}\u{200d}\\+"
  expect escape_marks("+\u{ff5d} \u{2774}\u{ff0b} [\u{2013} \u{2212}\u{ff3d}")
    == "+\\\u{ff5d} \u{2774}\\\u{ff0b} [\\\u{2013} \u{2212}\\\u{ff3d}"
}

test "ordinary brackets and signs are left alone" {
  expect marked_changes("Use [name]", `Use [name] {C++ or [été]} -5`)
    == `Use [name] {+{C++ or [été]} -5+}`
}

type Word = must | may | report

// Removes the stretches between one pair of brackets, and the other pair's brackets.
fn one_side(marked: Str, dropped: (Str, Str), kept: (Str, Str)) -> Text {
  var words = List<Str>(), is_dropping = false
  for word in marked.words() {
    if word.starts_with(dropped.0) { is_dropping = true }
    if not is_dropping { words.push(word.trim_prefix(kept.0).trim_suffix(kept.1)) }
    if word.ends_with(dropped.1) { is_dropping = false }
  }

  words.join(" ")
}

test "both wordings can be read back from the marked text" (a: List<Word>, b: List<Word>) {
  before = a.map(word => word.name).join(" ")
  after = b.map(word => word.name).join(" ")
  marked = marked_changes(before, after)
  expect one_side(marked, (`{+`, `+}`), ("[-", "-]")) == before
  expect one_side(marked, ("[-", "-]"), (`{+`, `+}`)) == after
}

table Fragment  | text: Str {
  letter        | "a"
  space         | " "
  plus          | "+"
  minus         | "-"
  open_brace    | `{`
  close_brace   | `}`
  open_bracket  | "["
  close_bracket | "]"
  invisible     | "\u{200b}"
}

// Reads a marked text as a person would, who sees a mark wherever its two characters meet.
fn read_marks(shown: Str) -> (Text, Text) {
  var before = "", after = "", open: Text = ""
  for at in 0..shown.size {
    ahead = shown[at..].first_bytes(2)
    behind = shown[..at + 1].last_bytes(2)
    if ahead is "[-" | `{+` {
      expect open == ""
      open = ahead
    } else if ahead is "-]" | `+}` {
      expect open == if ahead == "-]" { "[-" } else { `{+` }
      open = ""
    } else if behind is not "[-" | "-]" | `{+` | `+}` {
      if open != `{+` { before.add(shown[at..at + 1]) }
      if open != "[-" { after.add(shown[at..at + 1]) }
    }
  }

  expect open == ""
  (as_seen(before.replace(`\`, "")), as_seen(after.replace(`\`, "")))
}

fn as_seen(text: Str) -> Text { text.replace("\u{200b}", "").words().list().join(" ") }

test "both wordings can be read back, whatever brackets they have" (
  a: List<Fragment>,
  b: List<Fragment>,
  common: List<Fragment>,
) {
  before = (common + a).map(fragment => fragment.text).join("")
  after = (common + b).map(fragment => fragment.text).join("")
  expect read_marks(as_seen(marked_changes(before, after))) == (as_seen(before), as_seen(after))
}
