// Tells a question's number from one in an answer, such as a list's. A question's number is
// never refused for the words or the punctuation that the answer ends with.
part of guide

// What comes before a line.
data Setting {
  heading: Size? = none,                      // the line of the latest heading
  number: Number? = none,                     // that heading's
  indent: Int = 0,                            // that heading's
  outline: Latest = Latest.of_each(:series),  // the headings' numbers
  listed: Latest = Latest.of_each(:style),    // the numbers in the answer's own lists
}

fn Setting.note_heading(edit self, file: [Line], at: Size) {
  self = Setting {
    heading: at,
    number: file[at].heading_number(),
    indent: file[at].indent,
    outline: @outline,
  }

  number = file[at].heading_number() else return
  @outline.note(number, at)
}

fn Setting.note_listed(edit self, file: [Line], at: Size) {
  :heading(heading) = file[at].role else return
  number = heading.number else return

  // A figure such as "2.5 million" starts no list.
  if number.parts.size > 1 and heading.starts_in_lower_case() { return }
  @listed.note(number, at)
}

// Finds the line of the list's item that a number goes on from.
fn Setting.listed_before(self, number: Number) -> Size? {
  @listed.line_where(listed => {
    number.parts.size == listed.parts.size
      and number.is_next_item_after(listed)
      and number.is_punctuated_like(listed)
  })
}

fn Setting.is_list_item(self, number: Number) -> Bool {
  number.is_first() or @listed_before(number) is not none
}

// What a heading's number says for its being the question that it fits.
data Signs {
  is_own: Bool,               // the original gives the question this number, or this tag
  is_like_own: Bool = false,  // it's written like the original's
  is_alike: Bool,             // it's the question's own, or is written like the copy's others
  is_expected: Bool,          // it's the question's own, or comes next in the copy's outline
  is_next: Bool = false,      // it comes next in the copy's outline, at any depth
}

fn Guide.signs(self, heading: Heading, fit: Fit, setting: Setting) -> Signs {
  rows = @entry(fit).rows
  has_own_tag = heading.tag is not none and rows.any(row => @original[row].tag == heading.tag)
  number = heading.number
    else return Signs { is_own: has_own_tag, is_alike: has_own_tag, is_expected: has_own_tag }
  like_own =
    rows.filter_map(row => @original[row].number).filter(own => own.has_same(:form, number))
  is_own = has_own_tag or like_own.any(own => own.parts == number.parts)
  is_like_own = not like_own.is_empty()
  is_like_question = is_like_own or setting.number?.has_same(:form, number) == true

  // Under an unnumbered question most numbers are the answer's, so there it takes a whole sentence.
  suits_outline = not number.starts_with_digit()
    or setting.outline.any(outer => outer.has_same(:form, number) or number.is_inside(outer))
  is_alike = is_own
    or is_like_question and setting.number is not none
    or suits_outline and setting.number is none and lines.ends_sentence(heading.wording)
  is_next = setting.outline.any(outer => number.follows(outer) or number.is_inside(outer))
  Signs {
    is_own,
    is_like_own,
    is_alike,
    is_expected: is_own or is_like_question and is_next,
    is_next,
  }
}

fn starts_alike(heading: Heading, fit: Fit) -> Bool {
  has_same_start(heading.wording, fit.original)
}

// Says whether a heading's own line is part of its fit, which could be all due to the lines below.
fn Guide.starts_at(self, file: [Line], at: Size, heading: Heading, fit: Fit) -> Bool {
  rest = wording.profile(joined(file, at, "", fit.last))
  is_one_sentence = not heading.starts_in_lower_case()
    and not lines.starts_in_lower_case(fit.original)
    and file[at + 1..fit.last + 1].all(line => lines.starts_in_lower_case(line.text))
  is_one_sentence
    or starts_alike(heading, fit)
    or wording.likeness(rest, @entry(fit).profile) < fit.likeness()
}

// Says whether the words after a number read like the middle of a sentence, as in "1.2 million".
fn reads_on(heading: Heading, fit: Fit) -> Bool {
  heading.starts_in_lower_case()
    and not lines.starts_in_lower_case(fit.original)
    and not starts_alike(heading, fit)
}

// Says whether it leads into the line below, as "where practical," does.
fn introduces(heading: Heading) -> Bool { heading.wording.bytes.last() is some(',' | ':') }

// A changed wording may be wrapped before one number, since looking past more of them would be slow
// in a long table.
fn Guide.nearby_ends(self, file: [Line], at: Size) -> List<Size> {
  @possible_ends(file[..nearby.next_numbered(file, nearby.next_numbered(file, at))], at)
}

// Finds a heading's best fit.
fn Guide.nearby_fit(self, file: [Line], at: Size, heading: Heading) -> Fit? {
  @exact_fit(file, at, heading.wording)
    else @best_fit(file, at, heading.wording, @nearby_ends(file, at))
    else @intact_below(file, at)
}

// Says whether a numbered line that was taken for a wrapped one is a heading after all. Without the
// original, an answer with no marker and no full stop looks like the first half of a wording.
fn Guide.starts_numbered(
  self,
  file: [Line],
  at: Size,
  heading: Heading,
  setting: Setting,
  missing: Guide,
) -> Bool {
  fit = @nearby_fit(file, at, heading) else {
    faint = @faint_fit(file, at, heading, setting, missing) else return false
    return @is_past_wording(file, at, faint, setting)
  }

  signs = @signs(heading, fit, setting)
  is_likely = if @starts_at(file, at, heading, fit) {
    signs.is_alike
      or missing.entries.has(fit.original)
        and (not setting.outline.is_empty() or @entry(fit).is_question)
  } else {
    signs.is_alike
      and (fit.last < nearby.next_numbered(file, at) or signs.is_expected)
      and (not reads_on(heading, fit) or signs.is_expected and introduces(heading))
  }

  is_likely and @is_past_wording(file, at, fit, setting)
}

// The wording above a line may really run on to it, and then fits better than the line's own.
fn Guide.is_past_wording(self, file: [Line], at: Size, fit: Fit, setting: Setting) -> Bool {
  above = setting.heading else return true
  :heading(outer) = file[above].role else return true
  rival = @best_fit(file, above, outer.wording, @possible_ends(file, above)) else return true
  rival.last < at or rival.likeness() <= fit.likeness()
}

// Says whether a numbered line in an answer is part of it, and starts no question.
fn Guide.is_answer_text(self, file: [Line], at: Size, heading: Heading, setting: Setting) -> Bool {
  number = heading.number else return false
  if not setting.is_list_item(number) { return @is_wrapped_text(file, at, heading, setting) }

  question = setting.number else return true
  is_next = number.has_same(:style, question) and number.follows(question)

  // Looking for a fit is slow, and most items of a list have nothing below them to split off.
  may_run_on = nearby.role_below(file, at) == :prose
    and (not number.starts_with_digit()
      or nearby.has_marker(file, at)
      or @intact_below(file, at) is not none)
  if not is_next and not may_run_on { return true }
  fit = @nearby_fit(file, at, heading) else return true
  signs = @signs(heading, fit, setting)
  if not @starts_at(file, at, heading, fit)
      and (fit.last >= nearby.next_numbered(file, at) or not is_next and not signs.is_own) {
    return true
  }

  // Whatever its number, the first half of a marked question's sentence is no list's item.
  if fit.last > at
      and nearby.is_just_above_marker(file, fit.last)
      and not lines.ends_sentence(heading.wording)
      and @is_first_line(file, at, heading.wording, fit) {
    return false
  }

  not signs.is_expected and not (signs.is_like_own and not number.starts_with_digit())
}

// The same for a line that's no list's item, and so may be a sentence with a figure at its start.
fn Guide.is_wrapped_text(self, file: [Line], at: Size, heading: Heading, setting: Setting) -> Bool {
  is_numbered = setting.number is not none
  fit = @nearby_fit(file, at, heading) else return heading.starts_in_lower_case() or not is_numbered
  if @starts_at(file, at, heading, fit) { return false }
  if reads_on(heading, fit) and fit.last >= nearby.next_numbered(file, at) { return true }

  // It stands above a question's wording. If in doubt, it's shown as a change to that question.
  signs = @signs(heading, fit, setting)
  has_marker = nearby.is_just_above_marker(file, fit.last)
  is_sentence = (file[at - 1].text.is_empty() or lines.ends_sentence(file[at - 1].text))
    and (lines.ends_sentence(heading.wording) or introduces(heading))
  is_condition = if reads_on(heading, fit) {
    is_numbered and signs.is_expected and (has_marker or introduces(heading))
  } else {
    signs.is_alike or is_numbered and has_marker
  }

  not is_condition and not (has_marker and is_sentence)
}

type Verdict =
  | answer
  | question
  | doubtful  // a question, unless the copy has that question somewhere else

// Judges a heading that was read into an answer, though it fits one of the original's wordings.
fn Guide.verdict(
  self,
  file: [Line],
  at: Size,
  heading: Heading,
  fit: Fit,
  setting: Setting,
  missing: Guide,
) -> Verdict {
  number = heading.number else return :doubtful
  signs = @signs(heading, fit, setting)
  is_question = @entry(fit).is_question
  next = nearby.role_below(file, fit.last)
  is_answered = next is some(:prose | :typed)

  // An answer's list may well name a section, so a title needs its first question below it.
  is_wanted = is_question
    or next is some(:heading(inner)) and inner.number?.is_first() == true
    or @entry(fit).rows.any(row => @is_above_first_question(file, at, row))
  is_possible = if setting.listed_before(number) is some(listed) {
    is_in_indented_list =
      file[at].indent == file[listed].indent and file[listed].indent > setting.indent
    is_wanted and signs.is_expected and not is_in_indented_list
  } else if number.is_first() {
    is_moved_section = signs.is_own
      and next is some(:heading(Heading { number: some(below), .. }))
      and below.parts.size > 1
      and setting.outline.any(
        outer => outer.has_same(:style, number) and outer.parts != number.parts
      )
    is_moved_section
      or is_wanted
        and (signs.is_like_own and is_answered or signs.is_own and not number.starts_with_digit())
  } else if reads_on(heading, fit) {
    signs.is_expected and is_answered and @starts_at(file, at, heading, fit)
  } else {
    // An address such as "2 Security House" may have a title's words.
    if signs.is_expected and (is_wanted or not number.is_bare())
        or signs.is_alike and missing.entries.has(fit.original) {
      return :question
    }

    // A title that was moved to another depth has a number unlike its own.
    has_place = signs.is_next and not number.is_bare()
      or setting.outline.any(outer => number.has_same(:series, outer) and number.is_after(outer))
    (is_question or has_place) and @starts_at(file, at, heading, fit)
  }

  if is_possible or file[at].intact is not none { :doubtful } else { :answer }
}
