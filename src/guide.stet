// Uses the original to read a copy whose layout has been damaged.
import ./lines { Known, Line }
import ./numbering { Number }
import ./outline { Outline }
import ./wording

// A wording at least this alike is taken for a version of the original's.
const recognizable = 60

data Entry {
  profile: wording.Profile,
  depth: Int?,        // none if the wording occurs at several depths
  is_question: Bool,  // whether it asks for an answer wherever it occurs
}

pub type Guide {
  entries: Map<Text, Entry>,  // by wording
  introduction: Text,
  hints: Set<Text>,  // the lines in the original's own answer blocks, which aren't headings
  longest: Int,      // the size of the longest wording
}

// Says that the lines from a heading's own to `last` are a version of one of the guide's wordings.
data Fit { last: Size, original: Text, likeness: Int, is_exact: Bool }

pub fn Guide.new(original: Outline) -> Guide {
  is_question = outline.which_are_questions(original)
  var entries = Map<Text, Entry>(), longest = 0
  for at, item in original {
    if at == 0 or item.wording.is_empty() { continue }
    edit entry = entries.get_or_insert(item.wording, Entry {
      profile: wording.profile(item.wording),
      depth: item.depth,
      is_question: is_question[at],
    })

    if entry.depth != item.depth { entry.depth = none }
    if not is_question[at] { entry.is_question = false }
    longest = max(longest, item.wording.size)
  }

  hints = Set.of(original.flat_map(item => item.answer_lines()))
  Guide { entries, introduction: original[0].wording, hints, longest }
}

// Lists the wordings that a heading at `at` could have: `first` alone, then with the next line of
// prose, and so on. Each comes with the index of its last line.
fn Guide.readings(self, file: [Line], at: Size, first: Str) -> List<(Size, Text)> {
  var found: List<(Size, Text)> = [(at, first)], text = copy first
  for next in at + 1..file.size {
    if file[next].role is :blank { continue }
    if file[next].role is not :prose or text.size > 2 * @longest { break }
    text = "{text} {file[next].text}".trim_start()
    found.push((next, text))
  }

  found
}

fn Guide.closest(self, last: Size, text: Str) -> Fit? {
  profile = wording.profile(text)
  var best: Fit? = none
  for original, entry in @entries {
    likeness = wording.likeness(profile, entry.profile)
    if likeness >= recognizable and likeness > (best?.likeness else 0) {
      best = Fit { last, original, likeness, is_exact: false }
    }
  }

  best
}

fn Guide.entry(self, fit: Fit) -> read Entry {
  @entries.get(fit.original) else panic("a fit names one of the guide's wordings")
}

// Finds the longest reading that is word for word in the original.
fn Guide.exact_fit(self, readings: [(Size, Text)]) -> Fit? {
  (last, original) = try readings.last_where(reading => @entries.has(reading.1))
  Fit { last, original, likeness: 100, is_exact: true }
}

fn Guide.best_fit(self, readings: [(Size, Text)]) -> Fit? {
  if @exact_fit(readings) is some(fit) { return fit }
  fits = readings.filter_map(((last, text)) => @closest(last, text))
  fits.max_by(fit => (fit.likeness, fit.last))
}

// Notes which numbered lines the original knows. Where a question has lost its `Answer:`, this also
// finds the end of its wording, so that the rest is read as its answer.
fn Guide.annotate(self, edit file: List<Line>) {
  for at in 0..file.size {
    :heading(heading) = file[at].role else continue
    if @hints.has(file[at].text) { continue }
    readings = @readings(file, at, heading.wording)
    has_marker = lines.next_landmark(file[at + 1..]) is some(:marker(_))
    fit = @best_fit(if has_marker { readings.last_items(1) } else { readings[..] })
    var last_line = readings.first_where(reading => reading.1.ends_with("?"))?.0
    if fit is some(found) {
      entry = @entry(found)
      file[at].known = Known { is_exact: found.is_exact, depth: entry.depth }
      last_line = if entry.is_question { found.last } else { none }
    }

    if not has_marker and last_line is some(last) { file[last].ends_wording = true }
  }
}

// The part of the guide that no numbered line of the file has word for word.
fn Guide.missing_from(self, file: [Line]) -> Guide {
  var present = Set<Text>()
  for at, line in file {
    :heading(heading) = line.role else continue
    if @exact_fit(@readings(file, at, heading.wording)) is some(fit) { present.add(fit.original) }
  }

  var entries = copy @entries
  entries.retain((original, _) => not present.has(original))
  Guide { ..self, entries }
}

fn is_before_marker(file: [Line], last: Size) -> Bool {
  file[last + 1..].first_where(line => line.role is not :blank)?.role is some(:marker(_))
}

fn without_bullet(text: Str) -> Str {
  text.strip_prefix("- ") else text.strip_prefix("* ") else text.strip_prefix("• ") else text
}

// Says how like one of the guide's wordings the rest of a paragraph is, if a marker comes next.
fn Guide.likeness_above_marker(self, file: [Line], at: Size) -> Int {
  if file[at].role is not :prose { return 0 }
  readings = @readings(file, at, file[at].text)
  (last, text) = readings[readings.size - 1]
  is_one_paragraph = readings.size == last - at + 1
  if not is_one_paragraph or not is_before_marker(file, last) { return 0 }
  @closest(last, text)?.likeness else 0
}

// Says whether the prose at `at` is a heading that has lost its number.
fn Guide.starts_heading(self, file: [Line], at: Size) -> Bool {
  is_hint = @hints.has(file[at].text)
  if @exact_fit(@readings(file, at, without_bullet(file[at].text))) is some(fit) {
    // A short question such as "Other" could well be an answer too.
    stands_alone = not @entry(fit).is_question or fit.original.has('?')
    if stands_alone and not is_hint or is_before_marker(file, fit.last) { return true }
  }

  if is_hint { return false }

  // If in doubt, start early. Words that are taken for part of the question get marked as a
  // change, while a condition that's left in the answer above would go unnoticed.
  likeness = @likeness_above_marker(file, at)
  starts_paragraph = at == 0 or file[at - 1].role is :blank
  likeness > 0 and (starts_paragraph or likeness >= @likeness_above_marker(file, at + 1))
}

// Returns how many of the file's first lines repeat the original's introduction.
fn Guide.introduction_end(self, file: [Line]) -> Int {
  var rest = @introduction[..]
  for at, line in file {
    if line.role is :heading(_) | :marker(_) { return at }
    rest = (rest.strip_prefix(line.text) else return at).trim_start()
  }

  file.size
}

// Finds headings that have no number, as when a word processor's numbering is lost in pasting. A
// wording that's been changed is never split, since that could hide the change.
fn Guide.find_unnumbered(self, edit file: List<Line>) {
  missing = @missing_from(file)
  var at = @introduction_end(file), may_start = true, is_in_answer = false, listed: Number? = none
  while at < file.size {
    if file[at].role is :prose and may_start and missing.starts_heading(file, at) {
      file[at].role = :heading(lines.Heading { wording: without_bullet(file[at].text) })
    }

    if file[at].role is :marker(_) {
      may_start = true
      is_in_answer = true
      listed = none
    } else if file[at].role is :heading(heading) {
      exact = @exact_fit(@readings(file, at, heading.wording))
      is_in_answer = is_in_answer and exact is none and is_next_in_list(heading.number, listed)
      listed = heading.number
      may_start = is_in_answer or exact is not none
      if exact is some(fit) { at = fit.last }
    }

    at += 1
  }
}

fn is_next_in_list(number: Number?, listed: Number?) -> Bool {
  some(next) = number else return false
  next.is_first() or listed is some(earlier) and next.follows(earlier)
}

pub fn read_original(text: Str) -> Outline {
  var file = lines.read(text)
  lines.find_asking_paragraphs(edit file)
  outline.read(file)
}

pub fn Guide.read_copy(self, text: Str) -> Outline {
  var file = lines.read(text)
  @find_unnumbered(edit file)
  lines.find_asking_paragraphs(edit file)
  @annotate(edit file)
  outline.read(file)
}
