// Writes the text of questionnaires.

// Answers that end in different ways.
pub table Ending | text: Str {
  nothing        | ""
  word           | "Yes"
  sentence       | "Yes."
  blank_line     | "Yes\n"
  paragraphs     | "Yes.\n\nLosses are excluded."
  long_line      | "We have done so at each of our offices for more than ten years now"
  wrapped        | "Yes, for up to GBP\n1.2 million a claim"
  figure         | "2.5 million"
  address        | "Acme Ltd.\n1 High Street"
  one_item       | "1. Paris"
  two_items      | "These:\n1. Paris\n2. Rome"
  letters        | "(a) Paris"
  deep_list      | "These:\n          1. Paris\n          (a) North\n          2. Rome"
}

// Expands a file that has `|` for a line break, and `@` for a marker on the next line.
pub fn expanded(short: Str) -> Text { short.replace("|", "\n").replace("@", "\nAnswer:") }

// The same, with a marker after every question mark.
pub fn with_markers(short: Str) -> Text { expanded(short.replace("?", "?@")) }

// Puts `gap` after this many words, even if that leaves none on one side of it.
pub fn broken(text: Str, after: Int, gap: Str = "\n") -> Text {
  words = text.words().list()
  first = words.first_items(after)
  "{first.join(" ")}{gap}{words[first.size..].join(" ")}"
}

// The same, but only between two words.
pub fn wrapped(text: Str, after: Int, gap: Str = "\n") -> Text { broken(text, after, gap).trim() }

// Lists each way to wrap the text once.
pub fn wrappings(text: Str) -> List<Text> {
  List.filled_by(text.words().count() - 1, at => wrapped(text, at + 1))
}
