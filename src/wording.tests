fn alike(a: Str, b: Str) -> Int { likeness(profile(a), profile(b)) }

test "a softened question is much more alike than another question" {
  question = "Do you encrypt all customer data at rest?"
  expect alike(question, "Is customer data encrypted at rest, where practical?") >= 70
  expect alike(question, "Do you have a canteen at all?") <= 30
}

test "case, punctuation and order don't matter, and numbers do" {
  expect alike("Name the SITES.", "the site: name") == 100
  expect alike("limit 10000000", "limit 1000000") == 50
  expect alike("", "") == 0 and alike("?", "?") == 0
}

test "compares text that has no spaces" {
  expect alike("是否加密所有客户数据", "是否加密部分客户数据") == 80
}

test "likeness is the same both ways" (a: Text, b: Text) { expect alike(a, b) == alike(b, a) }

test "marks the words that changed" {
  expect marked_changes("You must report within 24 hours.", "You should report within 24 hours.")
    == `You [-must-] {+should+} report within 24 hours.`
  expect marked_changes("", "New text") == `{+New text+}`
}

type Word = must | may | report

// Removes the stretches between one pair of brackets, and the other pair's brackets.
fn one_side(marked: Str, dropped: (Str, Str), kept: (Str, Str)) -> Text {
  var words = List<Str>(), is_dropping = false
  for word in marked.words() {
    if word.starts_with(dropped.0) { is_dropping = true }
    if not is_dropping { words.push(word.trim_prefix(kept.0).trim_suffix(kept.1)) }
    if word.ends_with(dropped.1) { is_dropping = false }
  }

  words.join(" ")
}

test "both wordings can be read back from the marked text" (a: List<Word>, b: List<Word>) {
  before = a.map(word => word.name).join(" ")
  after = b.map(word => word.name).join(" ")
  marked = marked_changes(before, after)
  expect one_side(marked, (`{+`, `+}`), ("[-", "-]")) == before
  expect one_side(marked, ("[-", "-]"), (`{+`, `+}`)) == after
}
