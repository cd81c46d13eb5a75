// Finds an answer that's typed on its question's own line, as in "1.1 Are you insured? Yes". The
// line is cut in two on trial, and the cut is undone unless the copy then reads that way.
part of guide

// A place in a line's text.
data Place { line: Size, offset: Size }

data Cut {
  place: Place,
  rows: List<Size>,  // where the original has the question
}

// Where a question's wording ends. One that the original doesn't know has no fit.
data Ending { place: Place, fit: Fit? }

fn line_end(file: [Line], line: Size) -> Place { Place { line, offset: file[line].text.size } }

fn text_after(file: [Line], place: Place) -> Str { file[place.line].text[place.offset..] }

// Returns the wording that starts with `first`, on the line at `at`, as far as `end`.
fn wording_to(file: [Line], at: Size, first: Str, end: Place) -> Text {
  joined(file, at, first, end.line).trim_suffix(text_after(file, end))
}

const closing_marks = ascii_set(`?!.,:;*)]"'`)

// Lists the places in the lines `among` where a wording could end, which is after punctuation or at
// a line's end.
fn Guide.stops(self, file: [Line], at: Size, first: Str, among: [Size]) -> List<Place> {
  var found = List<Place>()
  for line in among {
    text = file[line].text
    start = if line == at { text.size - first.size } else { 0 }
    for offset in start + 1..text.size {
      if text[offset - 1] == '?' or text[offset] == ' ' and closing_marks.has(text[offset - 1]) {
        found.push(Place { line, offset })

        // Past this, nothing fits a wording of the original.
        if offset - start > 2 * @longest { break }
      }
    }

    found.push(line_end(file, line))
  }

  found
}

// Like `exact_fit`, for a line that starts like a heading, but the wording may end in mid-line.
fn Guide.intact_ending(self, file: [Line], at: Size) -> Ending? {
  first = (try lines.read_heading(file[at].text)).wording
  var among = @exact_ends(file, at, first)
  next = if among.last() is some(last) { nearby.line_below(file, last) } else { at }
  if next is some(line) { among.push(line) }

  place = try @stops(file, at, first, among)
    .last_where(end => @entries.has(wording_to(file, at, first, end)))

  original = wording_to(file, at, first, place)
  Ending { place, fit: Fit { last: place.line, original, basis: :exact } }
}

// Closing marks alone are no answer, as in "Are you insured?*".
fn may_start_answer(file: [Line], place: Place) -> Bool {
  rest = text_after(file, place)

  // A line with a marker in it has been split already, and its halves have the same number.
  has_marker = [place.line - 1, place.line + 1].any(
    other => file.get(other)?.number == file[place.line].number
  ) or lines.after_marker(rest) is not none
  not has_marker and not rest.trim_chars(closing_marks).is_empty()
}

const plain_answers: List<Text> = ["yes", "no", "n/a"]

// Says whether a text starts as "No, never" does, and "No later than May" doesn't.
fn is_plain_answer(text: Str) -> Bool {
  lowered = text.trim_start().lower_ascii()
  plain_answers.any(word => {
    lowered.strip_prefix(word) is some(rest)
      and not lines.starts_in_lower_case(if word == "no" { rest.trim_start() } else { rest })
  })
}

// Moves on past a question that was added, as in "Are you insured? Or will you be? Yes".
fn past_added_question(file: [Line], place: Place) -> Place {
  (added, some(rest)) = text_after(file, place).cut('?') else return place
  if is_plain_answer(added) or added.contains(". ") or not is_plain_answer(rest) { return place }
  Place { ..place, offset: place.offset + added.size + 1 }
}

// With no intact wording to go by, text that ends in a question mark is all question.
fn past_last_question(file: [Line], place: Place) -> Place {
  rest = text_after(file, place)
  if rest.is_empty() or is_plain_answer(rest) { return place }
  var last = place.line
  while not lines.ends_sentence(file[last].text)
      and file.get(last + 1) is some(next)
      and next.role is :prose
      and lines.starts_in_lower_case(next.text) {
    last += 1
  }

  if file[last].text.ends_with("?") { line_end(file, last) } else { place }
}

// Says whether the place is outside a word such as "example.com/?page=2".
fn ends_word(file: [Line], place: Place) -> Bool {
  text_after(file, place).get(0) is none | some(' ' | 'A'..='Z')
}

// Says whether the heading has a marker of its own, followed by text that's no hint's.
fn Guide.is_above_answer(self, file: [Line], at: Size) -> Bool {
  gap = file[at + 1..nearby.next_numbered(file, at)].find_where(line => line.role is :marker(_))
    else return false
  marker = at + 1 + gap
  text = match (file[marker].role, file.get(marker + 1)?.role) {
    (:marker(rest), _) if not rest.is_empty() => rest
    (_, some(:prose)) if @intact_at(file, marker + 1) is none => file[marker + 1].text
    else => return false
  }

  @intact_below(file, at) is none and not @hints.any(hint => has_same_start(hint, text))
}

// Says whether an intact wording is only the start of a longer one, which was reworded.
fn Guide.starts_longer(self, file: [Line], at: Size, first: Str, fit: Fit, missing: Guide) -> Bool {
  if not missing.entries.any((original, _) => original.starts_with(fit.original)) { return false }
  whole = missing.best_fit(file, at, first, @nearby_ends(file, at)) else return false
  whole.original.starts_with(fit.original)
    and whole.likeness() > @likeness_to(fit, joined(file, at, first, whole.last))
}

// Finds the end of a question that was reworded or added, if it has a question mark in mid-line.
fn Guide.changed_ending(self, file: [Line], at: Size, first: Str) -> Ending? {
  var among = @nearby_ends(file, at)
  below = nearby.next_numbered(file, at)
  if among.has(below) and @intact_ending(file, below) is not none {
    among.retain(line => line < below)
  }

  stops = @stops(file, at, first, among)
  marks =
    stops.filter(end => file[end.line].text[..end.offset].ends_with("?") and ends_word(file, end))

  // Looking for a fit is slow.
  if marks.all(end => text_after(file, end).is_empty()) or @is_above_answer(file, at) {
    return none
  }

  fits = stops.map(end => @closest(end.line, wording_to(file, at, first, end)))
  best = try fits.find_min_by(fit => -(fit?.likeness() else 0))
  fit = fits[best] else return Ending { place: past_last_question(file, marks[0]), fit: none }

  // An answer makes the fit better if it has words that were taken out of the question.
  passed = marks.filter(end => stops[..best + 1].has(end))
  is_complete = fit.original.ends_with("?") and passed.size >= fit.original.count("?")
  if passed.last() is some(place) and (is_complete or place == stops[best]) {
    return Ending { place: past_last_question(file, place), fit }
  }

  Ending { place: line_end(file, fit.last), fit }
}

// Finds where a numbered line's wording ends. `intact` is the longest of the original's in it.
fn Guide.ending(
  self,
  file: [Line],
  at: Size,
  heading: Heading,
  intact: Ending?,
  missing: Guide,
) -> Ending? {
  fit = intact?.fit else return @changed_ending(file, at, heading.wording)
  if fit.original.has('?')
      and not @signs(heading, fit, Setting {}).is_own
      and @starts_longer(file, at, heading.wording, fit, missing) {
    missing.changed_ending(file, at, heading.wording)
  } else {
    intact
  }
}

// Where a title and a question have the same wording, the kind of number tells them apart.
fn Guide.asks_for_answer(self, fit: Fit, number: Number) -> Bool {
  entry = @entry(fit)
  if entry.is_question { return true }
  alike = entry.rows.filter(row => @original[row].number?.has_same(:style, number) == true)
  not alike.is_empty() and alike.all(row => @original[row].answer is not none)
}

// Returns the cuts that are worth a try, by the number of their line.
fn Guide.possible_cuts(self, file: [Line]) -> Map<Int, Cut> {
  intact = List.filled_by(file.size, at => @intact_ending(file, at))
  missing = @without(intact.filter_map(ending => ending?.fit?.original))
  var cuts = Map<Int, Cut>(), next = 0
  for at, line in file {
    heading = lines.read_heading(line.text) else continue
    number = heading.number else continue
    if at < next or @hints.has(line.text) { continue }
    Ending { place, fit } = @ending(file, at, heading, intact[at], missing) else continue
    if fit is not none { next = place.line + 1 }
    is_title = fit is some(found) and not @asks_for_answer(found, number)
    if is_title
        or not may_start_answer(file, place)
        or not wording_to(file, at, heading.wording, place).has('?') {
      continue
    }

    rows = fit.map(found => @entry(found).rows) else []
    cuts[file[place.line].number] = Cut { place: past_added_question(file, place), rows }
  }

  cuts
}

// If a question has an answer under its marker, what's typed beside it is a rewording.
fn Guide.has_other_answer(self, file: [Line], span: outline.Span, cut: Cut) -> Bool {
  marker = span.marker else return false
  :marker(first) = file[marker].role else panic("a span's marker is on a marker's line")
  block = joined(file, marker, first, span.end - 1)
  not block.is_empty()
    and cut.rows.all(row => hints.unwrapped(@original[row].answer_lines()) != block)
}

// Says whether a typed answer reads as a condition or a further question, and then the real answer.
fn Guide.starts_with_addition(self, file: [Line], span: outline.Span) -> Bool {
  below = file[span.answer_start + 1..(span.marker else span.end)].map(line => line.text)
  texts = [file[span.answer_start].text]
    + below.filter(text => not text.is_empty() and not @hints.has(text))
  last = texts[1..].find_where(
    text => is_plain_answer(text) or not lines.starts_in_lower_case(text)
  ) else return false
  not is_plain_answer(texts[0])
    and (texts[last].ends_with("?")
      or is_plain_answer(texts[last + 1]) and not texts[last].ends_with(":"))
}

// Returns the cuts that turned out to part a numbered question from its only answer.
fn Guide.confirmed(self, file: [Line], items: Outline, cuts: Map<Int, Cut>) -> Map<Int, Cut> {
  var kept = Map<Int, Cut>()
  for item in items {
    if item.opening != :typed or item.number is none { continue }
    number = file[item.span.answer_start].number
    cut = cuts.get(number) else panic("only a cut starts a typed answer")
    if @has_other_answer(file, item.span, cut) or @starts_with_addition(file, item.span) {
      continue
    }

    kept[number] = cut
  }

  kept
}
