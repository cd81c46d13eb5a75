// The numbers in front of sections and questions, such as `2.`, `3.1.4`, `(b)` and `Section IV:`.

pub type Style = digits | lower_roman | upper_roman | lower_letter | upper_letter

type Parts = List<Text> where it.size > 0

pub data Number {
  written: Text,            // as it stands in the file
  word: Text,               // "section" for `Section 2`, and otherwise empty
  parts: Parts,             // ["3", "1", "a"] for `3.1(a)`
  is_letter: Bool = false,  // whether it's an I, V or X that's known to be no Roman numeral
}

const number_words: List<Text> = ["section", "part", "question"]
const roman_units: List<Text> = ["", "i", "ii", "iii", "iv", "v", "vi", "vii", "viii", "ix"]

fn roman_value(part: Str) -> Int? {
  units = part.trim_start_chars("x")
  10 * (part.size - units.size) + try roman_units.find_where(unit => unit == units)
}

// Returns the place of `part` in a style's sequence, or none if it isn't written in that style.
fn value_in(style: Style, part: Str) -> Int? {
  first = try part.get(0)
  match style {
    :digits => Int(try u32.of(try part.parse_digits(10)))
    :lower_roman => roman_value(part)
    :upper_roman if part == part.upper_ascii() => roman_value(part.lower_ascii())
    :lower_letter if part.size == 1 and first is 'a'..='z' => Int(first - 'a') + 1
    :upper_letter if part.size == 1 and first is 'A'..='Z' => Int(first - 'A') + 1
    else => none
  }
}

fn style_of(part: Str) -> Style? {
  Style.all[try Style.all.find_where(style => value_in(style, part) is not none)]
}

fn is_digits(part: Str) -> Bool { style_of(part) == :digits }

// Splits at dots and wherever digits meet letters, so that `3.1a` has three parts.
fn split_parts(text: Str) -> List<Text> {
  var parts = List<Text>()
  for piece in text.split('.') {
    if piece.is_empty() { parts.push("") }
    for run in piece.bytes.chunks_by(byte => byte.is_digit()) { parts.push(run.utf8_lossy()) }
  }

  parts
}

// Letters may only come first, as in `A.1`, or last after digits, as in `3.1a`. That rules out
// `e.g.` and `24x7`.
fn is_well_formed(parts: Parts) -> Bool {
  for at, part in parts {
    style = style_of(part) else return false
    if at == 0 or style == :digits { continue }
    if at < parts.size - 1 or not is_digits(parts[at - 1]) or part != part.lower_ascii() {
      return false
    }
  }

  true
}

// Cuts off the first word. It also ends where the space was left out, as in `2.Continuity`.
fn first_word(text: Str) -> (Str, Str) {
  claim text.ends_with(result.1) and result.1.trim_start() == result.1

  end = text.bytes.find_or_end(' ')
  for at in 1..end - 1 {
    if text[at - 1] is '.' | ')' and text[at] is 'A'..='Z' and text[at + 1] is 'a'..='z' {
      return (text[..at], text[at..])
    }
  }

  (text[..end], text[end..].trim_start())
}

// Reads the number that starts a line, and returns it with the rest of the line. The line's words
// have single spaces between them.
pub fn split_number(line: Str) -> (Number, Str)? {
  claim if result is some((number, after)) {
    line.strip_prefix(number.written) is some(tail) and after == tail.trim_start()
  }

  (first, after_first) = first_word(line)
  has_word = number_words.has(first.lower_ascii())
  (token, rest) = if has_word { first_word(after_first) } else { (first, after_first) }
  core = token.trim_end_chars(ascii_set(".):"))
  parts = try Parts.of(split_parts(core.trim_prefix("(").replace("(", ".")))
  if not is_well_formed(parts) { return none }

  // Without punctuation, it takes more to tell a number from the start of "30 days" or "A list".
  has_digits = parts.any(part => is_digits(part))
  is_title = rest.get(0) is some('A'..='Z' | '[' | '-')
  is_number = match token.bytes.last() {
    some('.' | ')') => true
    some(':') => has_digits or has_word
    else => token.has('.') or (has_digits or has_word) and is_title or has_word and rest.is_empty()
  }

  if not is_number or token.starts_with("(") and not token.contains(")") { return none }

  word = if has_word { first.lower_ascii() } else { "" }
  (Number { written: line[..line.size - rest.size].trim_end(), word, parts }, rest)
}

fn Number.last(self) -> Str { @parts[@parts.size - 1] }

fn Number.style(self) -> Style? {
  Style.all.first_where(style => @value_of(@parts.size - 1, style) is not none)
}

fn Number.value_of(self, part: Size, style: Style) -> Int? {
  if @is_letter and style is :lower_roman | :upper_roman { return none }
  value_in(style, @parts[part])
}

pub fn Number.is_roman(self) -> Bool { @style() is some(:lower_roman | :upper_roman) }

pub fn Number.ends_in_digits(self) -> Bool { is_digits(@last()) }

// The number without its closing punctuation, for use in a sentence.
pub fn Number.name(self) -> Str { @written.trim_end_chars(ascii_set(".:")) }

// Says whether it's a bare count such as the 2 of "2 Type II", which prose can have as well.
pub fn Number.is_bare(self) -> Bool { is_digits(@written) }

pub fn Number.starts_with_digit(self) -> Bool { @written.get(0) is some('0'..='9') }

pub fn Number.starts_with_figure(self) -> Bool { starts_with_figure(@written) }

pub fn starts_with_figure(text: Str) -> Bool { text.trim_prefix("(").get(0) is some('0'..='9') }

// Says whether it has no punctuation around it, like the figures `14`, `5.0` and `5m`.
pub fn Number.is_plain(self) -> Bool { @starts_with_digit() and @written.ends_with(@last()) }

pub fn Number.names_part(self) -> Bool { @word is "section" | "part" }

// Says whether it's a kind that titles have, as `Part 2`, `B.` and `IV.` are.
pub fn Number.is_title(self) -> Bool {
  @names_part()
    or @word.is_empty()
      and @parts.size == 1
      and style_of(@last()) is some(:upper_letter | :upper_roman)
}

// Says whether it counts questions, as `Q2` and `Question 2` do, and so names no section.
pub fn Number.counts_questions(self) -> Bool {
  @word == "question" or @parts.size > 1 and @parts[0].equals_no_case_ascii("q")
}

// Says whether it's a count with a bracket, as `(2)` and `2)` are.
pub fn Number.is_bracketed_count(self) -> Bool {
  @is_numeric() and @parts.size == 1 and @written.ends_with(")")
}

// Says whether it can start a simple list, as `1.`, `(a)` and `i)` can.
pub fn Number.is_first(self) -> Bool { @parts.size == 1 and @ends_in_first() }

// Says whether it's the first at its depth, as `(a)`, `2.1` and `Q1` are.
pub fn Number.ends_in_first(self) -> Bool {
  Style.all.any(style => @value_of(@parts.size - 1, style) == 1)
}

// Says whether it's a section's own number, as 2.0 is.
pub fn Number.ends_in_zero(self) -> Bool { @last() == "0" }

// Says whether it's all digits, as a quantity such as `99.9` or `(5)` is.
pub fn Number.is_numeric(self) -> Bool { @word.is_empty() and @parts.all(part => is_digits(part)) }

pub fn Number.is_in_parentheses(self) -> Bool { @written.starts_with("(") }

// The ways in which two numbers can be of one kind. Each asks for more than the one above it.
pub type Kind =
  // They have the same word and depth, and end in the same sort of digits or letters, as `(b)` and
  // `f.` do. It suits numbers that a vendor may have punctuated anew.
  | style
  // Both or neither are bare. It keeps the 2 of "2 High Street" from passing for a `2.`.
  | form
  // One list could have both, which `1.` and `2)` couldn't, nor `Q1` and `1.1`. It tells the levels
  // of one file's outline apart.
  | series
  // Both or neither end in zero. Sections 1.0 and 2.0 are in series with their own questions, but
  // the step to 2.0 has to be judged from 1.0 too, and not just from 1.4.
  | rank

pub fn Number.has_same(self, kind: Kind, other: Number) -> Bool {
  match kind {
    // Two `I.` have one style, even if only one is known to be a letter.
    :style => @word == other.word
      and @parts.size == other.parts.size
      and (@last() == other.last() or @style() == other.style())
    :form => @has_same(:style, other) and @is_bare() == other.is_bare()
    :series => @has_same(:form, other)
      and @is_punctuated_like(other)
      and @counts_questions() == other.counts_questions()
    :rank => @has_same(:series, other) and @ends_in_zero() == other.ends_in_zero()
  }
}

// Says whether two numbers have the same word and brackets around them, as `2)` and `3.` don't.
// Unlike a kind, it leaves their styles to `follows`, since `(i)` may come after `(h)`.
pub fn Number.is_punctuated_like(self, other: Number) -> Bool {
  @word == other.word and @punctuation() == other.punctuation()
}

fn Number.punctuation(self) -> List<u8> { @written.bytes.filter(byte => byte is '(' | ')' | ':') }

// Says whether they're one and the same number, though it may be closed another way, as `2.` and
// `2:` are. A `(2)` is some other item's, and a bare 2 may be a figure.
pub fn Number.is_same_number(self, other: Number) -> Bool {
  @parts == other.parts
    and @has_same(:form, other)
    and @is_in_parentheses() == other.is_in_parentheses()
}

fn Number.values(self) -> List<u64> { @parts.filter_map(part => part.to_u64()) }

// Says whether its digits put it further down an outline than `earlier`.
pub fn Number.is_after(self, earlier: Number) -> Bool { @values() > earlier.values() }

// Says whether a list that leaves out numbers could go from `earlier` to it, as from 2.3 to 2.7 or
// to 4.1.
pub fn Number.could_skip_from(self, earlier: Number) -> Bool {
  is_sibling = @parts[..@parts.size - 1] == earlier.parts[..earlier.parts.size - 1]
  not earlier.is_after(self)
    and (is_sibling or @ends_in_first() or @ends_in_zero() and earlier.ends_in_zero())
}

// Says whether it comes next after `earlier` or one of its sections, as 2.4 and 3 do after 2.3.
pub fn Number.follows(self, earlier: Number) -> Bool {
  last = @parts.size - 1
  if last >= earlier.parts.size or @parts[..last] != earlier.parts[..last] { return false }
  Style.all.any(style => {
    earlier.value_of(last, style) is some(value) and value_in(style, @last()) == value + 1
  })
}

// Like `follows`, for an answer's own list. A `3.` doesn't go on from a bare 2, which is more
// likely a figure.
pub fn Number.is_next_item_after(self, listed: Number) -> Bool {
  @follows(listed) and (@is_bare() or not listed.is_bare())
}

// Says whether it has the next letter of the alphabet, as `Part I` has after `Part H`.
pub fn Number.is_letter_after(self, earlier: Number) -> Bool {
  (@names_part() and @word == earlier.word or @is_punctuated_like(earlier))
    and @follows(Number { ..earlier, is_letter: true })
}

// Says whether it extends `outer`, as 2.3 extends 2.
pub fn Number.is_inside(self, outer: Number) -> Bool {
  @parts.size > outer.parts.size and @parts[..outer.parts.size] == outer.parts[..]
}

// Says whether an outline could go straight on from `earlier` to it, as from 2.3 to 2.3.1, 2.4
// or 3.
pub fn Number.continues(self, earlier: Number) -> Bool {
  @is_in_parentheses() == earlier.is_in_parentheses()
    and (earlier.is_bare() or not @is_bare())
    and (@follows(earlier) or @is_inside(earlier) and @ends_in_first())
}
