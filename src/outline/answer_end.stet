// Decides whether a line that looks like a heading ends the answer block above it, or is part of
// it.
part of outline

// What's known of the answer that is being read.
data OpenAnswer {
  marker: Text?,  // the word that opened it, in lower case
  indent: Int,
  is_numbered: Bool,               // whether its question is
  listed: Latest,                  // the numbers in the answer's own lists
  first_item: Number?,             // the number that it starts with, as in "Answer: I. Fire"
  has_other_marker: Bool = false,  // whether a line of it starts with a marker of another kind
  awaits_marker: Bool,             // whether it's a typed answer, whose marker may be yet to come
}

fn OpenAnswer.is_other_marker(self, line: Line) -> Bool {
  line.role is :marker(_) and @marker is some(word) and marker_word(line) != word
}

fn marker_word(line: Line) -> Text? {
  if line.role is :marker(_) { line.text.cut(':').0.trim_end().lower_ascii() } else { none }
}

fn OpenAnswer.is_ended_by(
  self,
  file: [Line],
  at: Size,
  heading: Heading,
  nest: nesting.Nest,
  is_original: Bool,
) -> Bool {
  if file[at].starts_item { return true }
  if is_original {
    ends_hint(file, at, heading, self, nest)
  } else {
    ends_answer(file, at, heading, self, nest)
  }
}

// The rules for an original. Its answer blocks only hold hints, whose changes aren't shown word by
// word, so a line in doubt is a heading.
fn ends_hint(
  file: [Line],
  at: Size,
  heading: Heading,
  open: OpenAnswer,
  nest: nesting.Nest,
) -> Bool {
  has_marker = nearby.has_marker(file, at)
  is_empty_slot = heading.wording.is_empty() and file.get(at + 1)?.role != :prose
  if is_empty_slot and not has_marker and not opens_section(file, at) { return false }

  // A hint such as "[Yes] [No]" has no digit.
  number = heading.number else return is_identifier(heading.tag) or has_marker
  line = Candidate { file, at, heading, number, open, around: nest.numbers(), is_original: true }
  if has_marker { return line.owns_marker() }
  if line.opens_new_section() { return true }
  if line.may_be_list_item() {
    return not nearby.has_typed_answer(file, at) and line.is_letter_above_marker()
  }

  line.continues_outline() or not figures.is_figure_in_hint(heading)
}

// The rules for a copy. An answer may have any text, so it takes evidence to end one.
fn ends_answer(
  file: [Line],
  at: Size,
  heading: Heading,
  open: OpenAnswer,
  nest: nesting.Nest,
) -> Bool {
  has_marker = nearby.has_marker(file, at)
  is_exact = file[at].known?.is_exact == true
  may_be_quoted = file[at].known?.may_be_quoted == true
  number = heading.number else return (has_marker or is_exact) and not may_be_quoted
  line = Candidate { file, at, heading, number, open, around: nest.numbers(), is_original: false }
  if has_marker {
    return if line.is_item_with_other_marker() {
      line.is_plainly_question()
    } else {
      line.owns_marker()
    }
  }

  if line.opens_new_section() and (line.is_known() or line.holds_question()) { return true }
  if line.may_be_list_item() { return is_exact and line.stands_out_from_list() }
  is_exact or line.stands_out_from_prose(nest)
}

// A numbered line in an answer block.
data Candidate {
  file: [Line],
  at: Size,
  heading: read Heading,
  number: read Number,
  open: read OpenAnswer,
  // the numbers of the answer's question and of the headings that it's inside
  around: List<Number>,
  is_original: Bool,
}

fn Candidate.is_known(self) -> Bool { @file[@at].known is not none }

fn Candidate.is_asking(self) -> Bool { @heading.wording.ends_with("?") }

fn Candidate.is_indented(self) -> Bool { @file[@at].indent > @open.indent }

fn Candidate.is_plainly_question(self) -> Bool {
  @is_asking() or @is_known() or @heading.tag is not none
}

fn Candidate.continues_outline(self) -> Bool {
  // After "Answer: I. Fire", a `II.` doesn't go on from `Part I` or `I.1`.
  is_second_item = @open.first_item is some(first) and @number.follows(first)
  follows_heading = @around.any(
    outer => @number.follows(outer) and (not is_second_item or @number.has_same(:style, outer))
  )
  follows_heading or @around.last() is some(question) and @number.is_inside(question)
}

fn Candidate.continues_list(self) -> Bool {
  @open.listed.any(listed => {
    @number.is_next_item_after(listed)
      and not lettering.is_title_below_list(@file, @at, listed, @around, @is_original)
  })
}

fn Candidate.may_be_list_item(self) -> Bool { @number.is_first() or @continues_list() }

// Says whether the marker below the line opens an answer to it.
fn Candidate.owns_marker(self) -> Bool {
  continues_list = @continues_list()

  // The marker below a list that's typed after a question is that question's.
  starts_list = @number.is_first() and @file[@at - 1].text.ends_with(":")
  if @open.awaits_marker and (starts_list or continues_list) { return @is_plainly_question() }
  not continues_list or @continues_outline() or @is_asking() or @is_known()
}

// In a list of incidents, each item may have its "Response:".
fn Candidate.is_item_with_other_marker(self) -> Bool {
  (@number.is_first() or @open.has_other_marker and @continues_list())
    and @file[@at + 1..].first_where(line => line.role is :marker(_)) is some(marker)
    and @open.is_other_marker(marker)
}

// Says whether the next heading is numbered inside this one, with no marker between them.
fn opens_section(file: [Line], at: Size) -> Bool {
  file[at].heading_number() is some(number)
    and nearby.number_below(file, at) is some(inner)
    and inner.is_inside(number)
    and not inner.ends_in_zero()
}

// The title of a new section is followed by its first question.
fn Candidate.opens_new_section(self) -> Bool {
  opens_section(@file, @at) and not @around.any(outer => {
    outer.is_inside(@number)
      or outer.parts == @number.parts and not @open.is_numbered and not @is_known()
  })
}

// Says whether a question is among the lines that are numbered inside this one. If not, they may be
// clauses that an answer quotes.
fn Candidate.holds_question(self) -> Bool {
  for below in @at + 1..@file.size {
    line = @file[below]
    if line.role is :marker(_) { return true }
    :heading(heading) = line.role else continue
    if heading.number?.is_inside(@number) != true { return false }
    is_asking = heading.wording.ends_with("?")
      and (@continues_outline() or not nearby.has_typed_answer(@file, below))
    if line.known is not none or heading.tag is not none or is_asking { return true }
  }

  false
}

// Says whether it's an item such as `(a)`, and the numbered lines below run on from it, or open
// lists inside it, until one of them has a marker. A title ends the run, since the marker is then
// its question's.
fn Candidate.is_letter_above_marker(self) -> Bool {
  if @number.starts_with_digit() { return false }
  var previous: Number = copy @number
  for below in @at + 1..@file.size {
    line = @file[below]
    if line.role is :marker(_) { return true }
    :heading(heading) = line.role else continue
    next = heading.number else return false
    if not next.is_first() and not next.follows(previous) { return false }
    if lettering.is_title_below_list(@file, below, previous, @around, @is_original) { return false }
    if line.starts_item and next.names_part() { return false }
    previous = next
  }

  false
}

// Judges a line that has one of the original's wordings exactly, but could be a list's item.
fn Candidate.stands_out_from_list(self) -> Bool {
  // A list may quote a question along with its answer. The guide takes a second look at those.
  if nearby.has_typed_answer(@file, @at) { return false }
  leads_on =
    nearby.number_below(@file, @at) is some(inner) and (inner.is_first() or inner.follows(@number))
  @is_asking()
    or not @is_indented()
    or @continues_outline() and leads_on
    or @is_letter_above_marker()
}

// Judges a line that may be a sentence of the answer, wrapped just before a number.
fn Candidate.stands_out_from_prose(self, nest: nesting.Nest) -> Bool {
  before = @file[@at - 1].text
  stands_apart = before.is_empty() or lines.ends_sentence(before) or @is_asking()
  if not stands_apart
      or @heading.starts_in_lower_case()
      or figures.is_figure_in_answer(@file, @at, @around, nest.has_had_series(@number)) {
    return false
  }

  if @is_known() { return true }
  is_next = @continues_outline()
  is_numeral = @number.is_letter and (not is_next or lettering.is_list_of_one(@file, @at, @number))
  not is_numeral and not @is_indented() and (is_next or not @number.word.is_empty())
}
