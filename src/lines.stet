// Says what each line of a file looks like. Whether a numbered line really starts a question
// depends on the lines around it, and is left to the outline module.
import ./figures
import ./lettering
import ./nesting
import ./numbering { Number }

// The start of a section or a question, as in `2.1 [SEC-4] Do you encrypt backups?`.
pub data Heading { number: Number? = none, tag: Text? = none, wording: Text }

pub type Role =
  | blank
  | prose
  | heading(Heading)
  | marker(Text)  // opens an answer, and holds what follows `Answer:`
  | typed         // opens an answer, and was cut from the end of its question's line

// What the original says about a heading that it has, perhaps in other words.
pub data Known {
  is_exact: Bool,
  may_be_quoted: Bool,  // whether its words are the only sign of a heading
  depth: Int?,
}

pub type Line {
  pub number: Int,  // counted from 1
  pub indent: Int,
  pub readonly text: Text,  // with single spaces between its words
  pub readonly role: Role,
  // The guide module fills in these three, and only for a vendor's copy.
  pub known: Known? = none,
  pub intact: Text? = none,  // a wording of the original that the heading has word for word
  pub ends_wording: Bool = false,  // whether what follows is an answer, though it has no marker
  // These two are set by the first_titles module for an original, and by the guide for a copy.
  pub starts_item: Bool = false,  // whether it's a heading, whatever the answer above it looks like
  pub first_title: nesting.Place? = none,  // where it belongs, if it's the first title of a series
}
  // Whatever a line is taken for, it loses only its number and tag, a bullet or a marker.
  claim suits(@role, @text)

spec fn without_number(text: [u8], number: Number?) -> [u8] {
  written = number?.written else return text
  if text.strip_prefix(written) is some(rest) { rest.trim_start() } else { text }
}

spec fn without_tag(text: [u8], tag: Text?) -> [u8] {
  name = tag else return text
  if text.strip_prefix("[" + name + "]") is some(rest) { rest.trim_start() } else { text }
}

spec fn is_split_from(heading: Heading, text: [u8]) -> Bool {
  heading.wording == without_tag(without_number(text, heading.number), heading.tag)
    or heading.wording == without_number(without_tag(text, heading.tag), heading.number)
}

spec fn suits(role: Role, text: Str) -> Bool {
  match role {
    :blank | :prose | :typed => true
    :heading(heading) => is_split_from(heading, text) or heading.wording == without_bullet(text)
    :marker(answer) => text.cut(':') is (word, some(rest))
      and (word == "A" or markers.any(marker => marker == word.trim_end().lower_ascii()))
      and answer == rest.trim_start()
  }
}

pub fn without_bullet(text: Str) -> Str {
  text.strip_prefix("- ") else text.strip_prefix("* ") else text.strip_prefix("• ") else text
}

pub fn Line.heading_number(self) -> Number? {
  if @role is :heading(heading) { heading.number } else { none }
}

// Says whether a heading has its tag in front of any number.
pub fn Line.starts_with_tag(self) -> Bool { @text.starts_with("[") }

pub fn Line.make_prose(edit self) { @role = :prose }

// Gives a line that was taken for prose the role that it has by itself.
pub fn Line.restore_role(edit self) { @role = role_of(@text) }

pub fn Line.make_unnumbered_heading(edit self, drops_bullet: Bool = false) {
  @role = :heading(Heading { wording: if drops_bullet { without_bullet(@text) } else { @text } })
}

pub fn Line.read_as_letter(edit self) {
  if @role is :heading(heading) and heading.number is some(number) {
    @role = :heading(Heading { ..heading, number: Number { ..number, is_letter: true } })
  }
}

// Makes what was taken for a heading's number the first word of its wording.
pub fn Line.keep_figure(edit self) {
  @role = :heading(match split_tag(@text) {
    some((tag, wording)) => Heading { tag, wording }
    none => Heading { wording: @text }
  })
}

// The line's text without its number and tag, its bullet or its marker.
pub spec fn Line.after_lead(self) -> Text {
  match @role {
    :heading(heading) => heading.wording
    :marker(rest) => rest
    :blank | :prose | :typed => @text
  }
}

const tab_width = 8

// A line this long that stops in mid-sentence was probably wrapped.
pub const long_line = 50

const markers: List<Text> = ["answer", "response", "reply", "vendor answer", "vendor response"]
const longest_marker = "vendor response :".size
const tag_characters = ascii_set_where(c => c.is_letter() or c.is_digit() or c is '-' | '_' | '.')

fn indent_of(line: Str) -> Int {
  var indent = 0
  for c in line.chars {
    if not c.is_space() { break }
    indent += if c == '\t' { tab_width - indent % tab_width } else { 1 }
  }

  indent
}

// Returns what follows the marker, if the text starts with one.
pub fn after_marker(text: Str) -> Str? {
  (word, rest) = text.cut(':')
  if markers.has(word.trim_end().lower_ascii()) { (try rest).trim_start() } else { none }
}

fn split_tag(text: Str) -> (Str, Str)? {
  claim if result is some((name, after)) {
    text.bytes.strip_prefix("[" + name + "]") is some(tail) and after == tail.trim_start()
  }

  (tag, rest) = (try text.strip_prefix("[")).cut(']')
  if tag.size < 2 or not tag[0].is_letter() or tag.bytes.skip(0, tag_characters) < tag.size {
    return none
  }

  (tag, (try rest).trim_start())
}

pub fn read_heading(text: Str) -> Heading? {
  claim if result is some(heading) { is_split_from(heading, text) }

  if numbering.split_number(text) is some((number, rest)) {
    (tag, wording) = split_tag(rest) else return Heading { number, wording: rest }
    return Heading { number, tag, wording }
  }

  (tag, rest) = try split_tag(text)
  (number, wording) = numbering.split_number(rest) else return Heading { tag, wording: rest }

  // After a tag, the 99.9 of "99.9 percent" is part of the wording.
  if number.written == number.parts.join(".") and starts_in_lower_case(wording) {
    return Heading { tag, wording: rest }
  }

  Heading { number, tag, wording }
}

fn role_of(text: Str) -> Role {
  claim suits(result, text)

  if text.is_empty() { return :blank }
  if after_marker(text) is some(answer) { return :marker(answer) }
  if read_heading(text) is some(heading) { :heading(heading) } else { :prose }
}

// Finds the space in front of a marker that follows a question on its line.
fn find_inline_marker(text: Str) -> Size? {
  claim if result is some(at) { at < text.size and text[at] == ' ' }

  if not text.has(':') or after_marker(text) is not none { return none }
  wording_start = text.size - (read_heading(text)?.wording.size else 0)
  has_options = text.contains(" B:")
  answer_at = text.find_bytes(" Answer:")
  for at in 1..(answer_at else text.size) {
    if text[at] != ' ' or not (text[at - 1] == '?' or text[at - 1] == '.' and at > wording_start) {
      continue
    }

    rest = text[at + 1..].first_bytes(longest_marker)
    if after_marker(rest) is not none or rest.starts_with("A:") and not has_options { return at }
  }

  // This one is seldom anything else, so it needs less in front of it.
  at = try answer_at
  if ends_sentence(text[..at]) or read_heading(text[..at]) is not none { at } else { none }
}

// Splits a line such as "Do you encrypt? Answer: Yes" in two.
fn split_before_marker(text: Str) -> (Str, Str?) {
  claim characters(result.0) + characters(result.1 else "") == characters(text)

  at = find_inline_marker(text) else return (text, none)
  proof utf8_chars_around(text, at, code => is_printing(code))
  (text[..at], text[at + 1..])
}

pub fn ends_sentence(text: Str) -> Bool {
  text.bytes.last() is some('?' | '.' | ':' | ';' | '!' | ')')
}

// Finds the last line of the sentence that starts at `at`, as far as it plainly runs on.
pub fn sentence_end(file: [Line], at: Size) -> Size {
  var last = at
  while not ends_sentence(file[last].text)
      and file.get(last + 1) is some(next)
      and next.role is :prose
      and (starts_in_lower_case(next.text) or file[last].text.size >= long_line) {
    last += 1
  }

  last
}

pub fn starts_in_lower_case(text: Str) -> Bool { text.get(0) is some('a'..='z') }

pub fn Heading.starts_in_lower_case(self) -> Bool { starts_in_lower_case(@wording) }

// `A:` is too common inside answers to count as a marker, unless the file has no other kind, or
// starts with it and has no `B:` to make it an option.
fn accept_short_markers(edit lines: List<Line>) {
  claim has_same_text(lines, old lines)

  if lines.find_where(line => line.role is :marker(_)) is some(other) {
    comes_first = lines[..other].any(line => line.text.starts_with("A:"))
    if not comes_first or lines[..other].any(line => line.text.starts_with("B:")) { return }
  }

  for edit line in lines {
    if line.text.strip_prefix("A:") is some(rest) { line.role = :marker(rest.trim_start()) }
  }
}

// Finds the start of each paragraph that lies between two markers and ends with a question mark. If
// no blank line sets it apart from the answer above, it's just the last line.
pub fn asking_paragraphs(lines: [Line]) -> List<Size> {
  var found = List<Size>()
  var is_in_answer = false, start = 0, last: Size? = none
  for at in 0..lines.size {
    match lines[at].role {
      :blank => {}
      :prose => {
        is_set_apart = start > 0 and lines[start - 1].role is :blank
        if last != at - 1 or not is_set_apart { start = at }
        last = at
      }
      :heading(_) | :typed => {
        is_in_answer = false
        last = none
      }
      :marker(_) => {
        if is_in_answer and last is some(end) and lines[end].text.ends_with("?") {
          found.push(start)
        }

        is_in_answer = true
        last = none
      }
    }
  }

  found
}

spec fn is_printing(code: Int) -> Bool {
  code is not 9..=13 | 0x20 | 0x85 | 0xa0 | 0x1680 | 0x2000..=0x200a | 0x2028 | 0x2029 | 0x202f
    | 0x205f | 0x3000 | 0x200b | 0x200e | 0x200f | 0x2060 | 0xfeff
}

// All of a text's characters but white space and five invisible ones.
pub spec fn characters(text: [u8]) -> [Int] { utf8_chars(text).filter(code => is_printing(code)) }

pub spec fn characters_in(lines: [Line]) -> [Int] { lines.flat_map(line => characters(line.text)) }

pub spec fn has_same_text(a: [Line], b: [Line]) -> Bool {
  a.size == b.size and every at in 0..a.size { a[at].text == b[at].text }
}

proof fn same_text_same_characters(a: [Line], b: [Line]) {
  require has_same_text(a, b)
  claim characters_in(a) == characters_in(b)
}

fn single_spaced(raw: Str) -> Text {
  claim characters(result) == characters(raw)

  var spaced = "", is_apart = false
  for c in raw.chars {
    invariant characters(spaced) + characters(_rest) == characters(raw)

    if not c.is_space() {
      if is_apart and not spaced.is_empty() { spaced.push(' ') }
      spaced.push_char(c)
    }

    is_apart = c.is_space()
  }

  spaced
}

fn add_line(edit lines: List<Line>, number: Int, raw: Str) {
  claim characters_in(lines) == characters_in(old lines) + characters(raw)

  spaced = single_spaced(raw)
  (first, second) = split_before_marker(spaced)
  indent = indent_of(raw)
  lines.push(Line { number, indent, text: first, role: role_of(first) })
  if second is some(text) {
    lines.push(Line { number, indent, text, role: role_of(text) })
  }
}

// Drops what pasting leaves behind, since it would hide a number or a marker.
fn without_invisible(file: Str) -> Text {
  claim characters(result) == characters(file)

  var visible = ""
  for c in file.chars {
    invariant characters(visible) + characters(_rest) == characters(file)

    if c is not '\u{200b}' | '\u{200e}' | '\u{200f}' | '\u{2060}' | '\u{feff}' {
      visible.push_char(c)
    }
  }

  visible
}

fn with_plain_endings(file: Str) -> Text {
  claim characters(result) == characters(file)

  body = without_invisible(file)
  without_pairs = body.replace("\r\n", "\n")
  proof utf8_chars_replaced(body, "\r\n", "\n", code => is_printing(code))
  proof utf8_chars_replaced(without_pairs, "\r", "\n", code => is_printing(code))
  without_pairs.replace("\r", "\n")
}

pub fn read(file: Str, is_original: Bool = false) -> List<Line> {
  claim characters_in(result) == characters(file)

  plain = with_plain_endings(file)
  raw_lines = plain.lines()
  var lines = List<Line>()
  for at, raw in raw_lines {
    invariant characters_in(lines) == raw_lines[..at].flat_map(line => characters(line))

    add_line(edit lines, at + 1, raw)
  }

  proof utf8_chars_lines(plain, code => is_printing(code))
  spec split = lines
  accept_short_markers(edit lines)
  for at in lettering.find_letters(lines) { lines[at].read_as_letter() }
  figures.mark(edit lines, is_original)
  proof same_text_same_characters(lines, split)
  lines
}

// Cuts each line for which `offset_in` says where a typed answer starts.
pub fn with_cuts(file: [Line], offset_in: fn(Line) -> Size?) -> List<Line> {
  claim characters_in(result) == characters_in(file)

  var lines = List<Line>()
  for line in file {
    if offset_in(line) is some(offset) {
      add_halves(edit lines, line, offset)
    } else {
      lines.push(line)
    }
  }

  lines
}

fn add_halves(edit lines: List<Line>, line: Line, offset: Size) {
  claim characters_in(lines) == characters_in(old lines) + characters(line.text)

  Line { number, indent, text, .. } = line
  question = text[..offset]
  proof utf8_chars_cut(text, offset)
  role = if line.role is :prose { Role.prose } else { role_of(question) }
  lines.push(Line { number, indent, text: question, role })
  lines.push(Line { number, indent, text: single_spaced(text[offset..]), role: :typed })
}
