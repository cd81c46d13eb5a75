// Writes the text of questionnaires.

// Expands a file that has `|` for a line break, and `@` for a marker on the next line.
pub fn expanded(short: Str) -> Text { short.replace("|", "\n").replace("@", "\nAnswer:") }

// The same, with a marker after every question mark.
pub fn with_markers(short: Str) -> Text { expanded(short.replace("?", "?@")) }

// Puts `gap` after this many words, even if that leaves none on one side of it.
pub fn broken(text: Str, after: Int, gap: Str = "\n") -> Text {
  words = text.words().list()
  first = words.first_items(after)
  "{first.join(" ")}{gap}{words[first.size..].join(" ")}"
}

// The same, but only between two words.
pub fn wrapped(text: Str, after: Int, gap: Str = "\n") -> Text { broken(text, after, gap).trim() }

// Lists each way to wrap the text once.
pub fn wrappings(text: Str) -> List<Text> {
  List.filled_by(text.words().count() - 1, at => wrapped(text, at + 1))
}
