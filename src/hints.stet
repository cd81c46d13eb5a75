// Finds the paragraphs of a hint that an answer hasn't kept. A file can't show whether one was
// softened or just typed over, so only a prompt may go missing.
import unicode

const choice_separators = ascii_set(" /")

// Says whether the text starts with a bracket that isn't closed until its end.
fn is_in_brackets(text: Str) -> Bool {
  if not text.starts_with("[") { return false }
  var depth = 0
  for at, byte in text.bytes {
    if byte == '[' { depth += 1 }
    if byte == ']' { depth -= 1 }
    if depth == 0 { return at == text.size - 1 }
  }

  false
}

fn is_blank_to_fill(text: Str) -> Bool {
  not text.chars.any(c => unicode.is_letter(c) or unicode.is_digit(c))
}

fn is_yes_or_no(text: Str) -> Bool {
  // The slash in "N/A" separates nothing.
  plain = text.lower_ascii().replace("n/a", "no")
  plain.split_in(choice_separators).all(word => word is "" | "yes" | "no" | "or")
}

// A prompt is there to be typed over.
fn is_prompt(paragraph: Str) -> Bool {
  is_in_brackets(paragraph) or is_blank_to_fill(paragraph) or is_yes_or_no(paragraph)
}

fn paragraphs(block: [Text]) -> List<Text> {
  block.split_where(line => line.is_empty()).map(lines => lines.join(" "))
}

// An answer block's words on one line.
pub fn unwrapped(block: [Text]) -> Text { block.filter(line => not line.is_empty()).join(" ") }

// The passage starts at `at` in the text, and neither of its ends is inside a word.
spec fn stands_at(passage: [u8], text: [u8], at: Int) -> Bool {
  end = at + passage.size
  0 <= at
    and end <= text.size
    and text[at..end] == passage
    and (at == 0 or text[at - 1] == ' ')
    and (end == text.size or text[end] == ' ')
}

spec fn stands_in(passage: [u8], text: [u8]) -> Bool {
  any at in 0..=text.size { stands_at(passage, text, at) }
}

fn has_words(text: Str, passage: Str) -> Bool {
  claim result == stands_in(passage, text)

  // With a space on each side, "at least 3" isn't found in "at least 30".
  " {text} ".contains(" {passage} ")
}

// Returns the paragraphs of the hint, apart from prompts, that the answer lacks.
pub fn not_kept(hint: [Text], answer: [Text]) -> List<Text> {
  claim every paragraph in paragraphs(hint) {
    result.has(paragraph) == not (is_prompt(paragraph) or stands_in(paragraph, unwrapped(answer)))
  }

  claim every paragraph in result { paragraphs(hint).has(paragraph) }

  // Most items have no hint, and a long answer may be a choice for hundreds of them.
  if hint.is_empty() { return [] }
  given = unwrapped(answer)
  paragraphs(hint).filter(paragraph => not is_prompt(paragraph) and not has_words(given, paragraph))
}
