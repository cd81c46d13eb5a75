// Tells a question's number from one in an answer, such as a list's. Nothing here looks at the
// words or the punctuation that the answer ends with, which are the vendor's to choose.
part of guide

data Listed { number: Number, indent: Int }

// What comes before a line.
data Setting {
  heading: Size? = none,       // the line of the latest heading
  number: Number? = none,      // that heading's
  indent: Int = 0,             // that heading's
  outline: List<Number> = [],  // the latest number of each kind among the headings
  listed: List<Listed> = [],   // the latest of each kind in the answer's own lists
}

fn number_of(line: Line) -> Number? {
  if line.role is :heading(heading) { heading.number } else { none }
}

fn Setting.note_heading(edit self, file: [Line], at: Size) {
  self = Setting {
    heading: at,
    number: number_of(file[at]),
    indent: file[at].indent,
    outline: @outline,
  }

  number = number_of(file[at]) else return
  @outline.retain(earlier => not earlier.is_like(number))
  @outline.push(number)
}

fn Setting.note_listed(edit self, line: Line) {
  number = number_of(line) else return
  @listed.retain(earlier => not earlier.number.is_like(number))
  @listed.push(Listed { number, indent: line.indent })
}

fn Setting.listed_before(self, number: Number) -> Listed? {
  @listed.first_where(listed => number.follows(listed.number))
}

// What a heading's number says for its being the question that it fits.
data Signs {
  is_own: Bool,       // the original gives the question this number, or this tag
  is_like_own: Bool,  // it's written like the original's
  is_alike: Bool,     // it's written like the original's, or like the latest heading's
  is_expected: Bool,  // it's the question's own, or is alike and comes next in the copy's outline
}

fn Guide.signs(self, heading: Heading, fit: Fit, setting: Setting) -> Signs {
  rows = @entry(fit).rows
  has_own_tag = heading.tag is not none and rows.any(row => @original[row].tag == heading.tag)
  number = heading.number else return Signs {
    is_own: has_own_tag,
    is_like_own: false,
    is_alike: false,
    is_expected: has_own_tag,
  }

  like_own =
    rows.filter_map(row => @original[row].number).filter(own => own.is_written_like(number))
  is_own = has_own_tag or like_own.any(own => own.parts == number.parts)
  is_like_own = not like_own.is_empty()
  is_alike = is_like_own or setting.number?.is_written_like(number) == true
  is_next = setting.outline.any(outer => number.follows(outer) or number.is_inside(outer))
  Signs { is_own, is_like_own, is_alike, is_expected: is_own or is_alike and is_next }
}

fn starts_alike(heading: Heading, fit: Fit) -> Bool {
  heading.wording.cut(' ').0.equals_no_case_ascii(fit.original.cut(' ').0)
}

// Says whether a heading's own line is part of its fit, which could be all due to the lines below.
fn Guide.starts_at(self, file: [Line], at: Size, heading: Heading, fit: Fit) -> Bool {
  rest = wording.profile(joined(file, at, "", fit.last))
  starts_alike(heading, fit) or wording.likeness(rest, @entry(fit).profile) < fit.likeness
}

// Says whether the words after a number read like the middle of a sentence, as in "1.2 million".
fn reads_on(heading: Heading, fit: Fit) -> Bool {
  heading.starts_in_lower_case()
    and fit.original.get(0) is not some('a'..='z')
    and not starts_alike(heading, fit)
}

// Finds the next line that starts like a heading, or else the file's end.
fn next_numbered(file: [Line], at: Size) -> Size {
  for next in at + 1..file.size {
    if lines.read_heading(file[next].text) is not none { return next }
  }

  file.size
}

// Finds a heading's best fit. A changed wording may be wrapped before one number, since looking
// past more of them would be slow in a long table.
fn Guide.nearby_fit(self, file: [Line], at: Size, heading: Heading) -> Fit? {
  end = next_numbered(file, next_numbered(file, at))
  @exact_fit(file, at, heading.wording)
    else @best_fit(file, at, heading.wording, @possible_ends(file[..end], at))
}

// Says whether a numbered line that was taken for a wrapped one is a heading after all. Without the
// original, an answer with no marker and no full stop looks like the first half of a wording.
fn Guide.starts_numbered(
  self,
  file: [Line],
  at: Size,
  heading: Heading,
  setting: Setting,
  missing: Guide,
) -> Bool {
  fit = @nearby_fit(file, at, heading) else return false
  signs = @signs(heading, fit, setting)
  is_in_outline = signs.is_own or signs.is_alike and setting.number is not none
  is_likely = if @starts_at(file, at, heading, fit) {
    is_in_outline or missing.entries.has(fit.original) and setting.number is not none
  } else {
    is_in_outline
      and (fit.last < next_numbered(file, at) or signs.is_expected)
      and not reads_on(heading, fit)
  }

  if not is_likely { return false }

  // The wording above may really run on to here.
  above = setting.heading else return true
  :heading(outer) = file[above].role else panic("a setting names a heading's line")
  rival = @best_fit(file, above, outer.wording, @possible_ends(file, above)) else return true
  rival.last < at or rival.likeness <= fit.likeness
}

// Says whether a line in an answer is a list's item or a wrapped line, and starts no question.
fn Guide.is_answer_text(self, file: [Line], at: Size, heading: Heading, setting: Setting) -> Bool {
  number = heading.number else return false
  is_list_item = number.is_first() or setting.listed_before(number) is not none
  if not is_list_item and not heading.starts_in_lower_case() { return false }
  if is_list_item {
    question = setting.number else return true
    is_next = number.is_like(question) and number.follows(question)
    if not is_next and next_role(file, at) != :prose { return true }
  }

  fit = @nearby_fit(file, at, heading) else return true
  starts_here = @starts_at(file, at, heading, fit)
  if not is_list_item { return not starts_here }
  signs = @signs(heading, fit, setting)
  is_lettered = signs.is_like_own and not number.starts_with_digit()
  not (signs.is_expected or is_lettered) or not starts_here and fit.last >= next_numbered(file, at)
}

type Verdict =
  | answer
  | question
  | doubtful  // a question, unless the copy has that question somewhere else

// Judges a heading that was read into an answer, though it fits one of the original's wordings.
fn Guide.verdict(
  self,
  file: [Line],
  at: Size,
  heading: Heading,
  fit: Fit,
  setting: Setting,
  missing: Guide,
) -> Verdict {
  number = heading.number else return :doubtful
  signs = @signs(heading, fit, setting)
  is_question = @entry(fit).is_question
  next = next_role(file, fit.last)
  is_answered = next == :prose
  is_wanted = is_question or next is some(:heading(inner)) and inner.number?.is_first() == true
  is_possible = if setting.listed_before(number) is some(listed) {
    is_in_indented_list = file[at].indent == listed.indent and listed.indent > setting.indent
    is_wanted and signs.is_expected and not is_in_indented_list
  } else if number.is_first() {
    is_wanted
      and (signs.is_like_own and is_answered or signs.is_own and not number.starts_with_digit())
  } else if reads_on(heading, fit) {
    signs.is_expected and is_answered and @starts_at(file, at, heading, fit)
  } else {
    if signs.is_expected or signs.is_alike and missing.entries.has(fit.original) {
      return :question
    }

    is_question and @starts_at(file, at, heading, fit)
  }

  if is_possible { :doubtful } else { :answer }
}
