// Finds an answer that's typed on its question's own line, as in "1.1 Are you insured? Yes". The
// line is cut in two on trial, and the cut is undone unless the copy then reads that way.
part of guide

// A place in a line's text.
data Place { line: Size, offset: Size }

data Cut {
  place: Place,
  rows: List<Size>,  // where the original has the question
}

// Says that a question's wording ends at a place.
data Ending { place: Place, fit: Fit }

fn text_after(file: [Line], place: Place) -> Str { file[place.line].text[place.offset..] }

// Returns the wording that starts with `first`, on the line at `at`, as far as `end`.
fn wording_to(file: [Line], at: Size, first: Str, end: Place) -> Text {
  joined(file, at, first, end.line).trim_suffix(text_after(file, end))
}

// Lists the ends of the lines in `among`, and of the sentences in them.
fn Guide.stops(self, file: [Line], at: Size, first: Str, among: [Size]) -> List<Place> {
  var found = List<Place>()
  for line in among {
    text = file[line].text
    start = if line == at { text.size - first.size } else { 0 }
    for offset in start + 1..min(text.size, start + 2 * @longest) {
      if text[offset - 1] == '?' or text[offset] == ' ' and lines.ends_sentence(text[..offset]) {
        found.push(Place { line, offset })
      }
    }

    found.push(Place { line, offset: text.size })
  }

  found
}

// Like `exact_fit`, for a line that starts like a heading, but the wording may end in mid-line.
fn Guide.intact_ending(self, file: [Line], at: Size) -> Ending? {
  first = (try lines.read_heading(file[at].text)).wording
  var among = @exact_ends(file, at, first)
  next = among.last().map(last => last + 1) else at
  if file[next..].find_where(line => line.role is not :blank) is some(gap) {
    among.push(next + gap)
  }

  place = try @stops(file, at, first, among)
    .last_where(end => { @entries.has(wording_to(file, at, first, end)) })

  original = wording_to(file, at, first, place)
  Ending { place, fit: Fit { last: place.line, original, likeness: 100, is_exact: true } }
}

// These belong to the question if they're all that follows it, as in "Are you insured?*".
const closing_marks = ascii_set(`?!.,:;*)]"'`)

fn may_start_answer(file: [Line], place: Place) -> Bool {
  rest = text_after(file, place)
  has_marker = file.get(place.line + 1)?.number == file[place.line].number
    or lines.after_marker(rest) is not none
  not has_marker and not rest.trim_chars(closing_marks).is_empty()
}

// Says whether an intact wording is only the start of a longer one, which was reworded.
fn Guide.starts_longer(self, file: [Line], at: Size, first: Str, fit: Fit, missing: Guide) -> Bool {
  if not missing.entries.any((original, _) => original.starts_with(fit.original)) { return false }
  whole = missing.best_fit(file, at, first, @nearby_ends(file, at)) else return false
  whole.original.starts_with(fit.original)
    and whole.likeness > @likeness_to(fit, joined(file, at, first, whole.last))
}

// Returns the cuts that are worth a try, by the number of their line.
fn Guide.possible_cuts(self, file: [Line]) -> Map<Int, Cut> {
  intact = List.filled_by(file.size, at => @intact_ending(file, at))
  missing = @without(intact.filter_map(ending => ending?.fit.original))
  var cuts = Map<Int, Cut>(), next = 0
  for at, line in file {
    heading = lines.read_heading(line.text) else continue
    if at < next or heading.number is none or @hints.has(line.text) { continue }
    Ending { place, fit } = intact[at] else continue
    next = place.line + 1
    if fit.original.has('?')
        and @entry(fit).is_question
        and may_start_answer(file, place)
        and not @starts_longer(file, at, heading.wording, fit, missing) {
      cuts[file[place.line].number] = Cut { place, rows: @entry(fit).rows }
    }
  }

  cuts
}

// If a question has an answer under its marker, what's typed beside it is a rewording.
fn Guide.has_other_answer(self, file: [Line], item: outline.Item, cut: Cut) -> Bool {
  marker = item.span.marker else return false
  :marker(first) = file[marker].role else panic("a span's marker is on a marker's line")
  block = joined(file, marker, first, item.span.end - 1)
  not block.is_empty()
    and cut.rows.all(row => hints.unwrapped(@original[row].answer_lines()) != block)
}

// Returns the cuts that turned out to part a numbered question from its only answer.
fn Guide.confirmed(self, file: [Line], items: Outline, cuts: Map<Int, Cut>) -> Map<Int, Cut> {
  var kept = Map<Int, Cut>()
  for item in items {
    if item.opening != :typed or item.number is none { continue }
    number = file[item.span.answer_start].number
    cut = cuts.get(number) else panic("only a cut starts a typed answer")
    if not @has_other_answer(file, item, cut) { kept[number] = cut }
  }

  kept
}
