// Knows the original's titles in a copy, where their numbers could also start an answer's list.
part of guide

// Says whether a heading, whose words have this profile, keeps some of the words at `row`.
fn Guide.keeps_some_words(self, heading: Heading, profile: wording.Profile, row: Size) -> Bool {
  original = @original[row].wording
  entry = @entries.get(original) else return false
  has_same_start(heading.wording, original)
    or wording.kept(entry.profile, profile) >= faintly_recognizable
}

// The original's `Part I` is still lettered in a copy that has moved or lost `Part H`.
fn Guide.restore_letters(self, edit file: List<Line>) {
  claim lines.has_same_text(file, old file)

  for row, title in @original {
    own = title.number else continue
    if not own.is_letter { continue }
    for at in 0..file.size {
      heading = lines.read_heading(file[at].text) else continue
      number = heading.number else continue
      if file[at].role is :typed or not number.is_same_number(own) { continue }
      if @is_above_first_question(file, at, row)
          or @keeps_some_words(heading, wording.profile(heading.wording), row)
            and not lettering.goes_on_in_numerals(number, file[at + 1..]) {
        file[at].restore_role()
        file[at].read_as_letter()
      }
    }
  }
}

// What shows that a line is one of the original's first titles.
data TitleSigns { row: Size, has_words: Bool, has_first_question: Bool }

// Finds the first title that a line is most like. It takes a first title's number, or else both
// of the other signs.
fn Guide.first_title_signs(self, file: [Line], at: Size) -> TitleSigns? {
  :heading(heading) = file[at].role else return none
  number = try heading.number
  if not number.is_title() { return none }
  profile = wording.profile(heading.wording)
  starts_series = number.names_part() and number.is_first()
  found = @first_titles.filter_map(row => {
    has_number = starts_series or @original[row].number?.is_same_number(number) == true
    has_words = @keeps_some_words(heading, profile, row)
    has_first_question = (has_number or has_words) and @is_above_first_question(file, at, row)
    if not has_number and not has_first_question { return none }
    TitleSigns { row, has_words, has_first_question }
  })

  found.max_by(signs => {
    title = @original[signs.row]
    likeness = wording.likeness(wording.profile(title.wording), profile)
    (title.number?.word == number.word, signs.has_first_question, likeness)
  })
}

// Returns the place of the first title that a line may be, unless its words fit some other item.
fn Guide.first_title_place(self, file: [Line], at: Size, fit: Fit?) -> nesting.Place? {
  signs = try @first_title_signs(file, at)
  title = @original[signs.row]
  is_other = fit is some(found)
    and (found.is_exact() or not signs.has_first_question)
    and not @entry(found).rows.any(row => @original[row].is_first_title)
  if is_other { none } else { :at_depth(title.depth) }
}

// Returns the original's wording of the first title that a copy's item was taken for.
fn Guide.title_wording(self, file: [Line], item: outline.Item) -> Text? {
  if not item.is_first_title { return none }
  @original[(try @first_title_signs(file, item.span.start)).row].wording
}

// Judges a line of an answer that may be a first title.
fn Guide.judge_first_title(self, file: [Line], at: Size, review: Review) -> Finding? {
  if file[at].first_title is none { return none }
  signs = try @first_title_signs(file, at)
  number = try file[at].heading_number()
  next = nearby.number_below(file, at)
  title = @original[signs.row]
  is_wanted = if title.wording.is_empty() {
    signs.has_first_question
  } else {
    review.unfound.entries.has(title.wording)
  }

  if next?.is_same_number(number) == true or not is_wanted { return none }

  // Just above a `Part B`, it's most likely a list's first item.
  is_in_place = @original[signs.row - 1].wording == review.previous
  is_likely = if next is some(item) and item.has_same(:style, number) and item.follows(number) {
    signs.has_words and is_in_place
  } else {
    signs.has_words or signs.has_first_question or is_in_place
  }

  if not is_likely { return none }
  Finding {
    fit: Fit { last: at, original: title.wording, basis: :first_title },
    // A title with no words can't be matched by them somewhere else.
    verdict: if title.wording.is_empty() { :question } else { :doubtful },
    is_in_place: signs.has_first_question,
    joins_outline: false,
  }
}
