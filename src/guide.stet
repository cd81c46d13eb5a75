// Uses the original to read a copy whose layout has been damaged.
import ./lines { Known, Line }
import ./outline { Outline }
import ./wording

// A wording at least this alike is taken for a version of the original's.
const recognizable = 60

data Entry {
  profile: wording.Profile,
  depth: Int?,  // none if the wording occurs at several depths
  is_question: Bool,
}

pub type Guide {
  entries: Map<Text, Entry>,  // by wording
  longest: Int,               // the size of the longest wording
}

// Says that the lines from a heading's own to `last` are a version of one of the guide's wordings.
data Fit { last: Size, original: Text, likeness: Int, is_exact: Bool }

pub fn Guide.new(original: Outline) -> Guide {
  is_question = outline.which_are_questions(original)
  var entries = Map<Text, Entry>(), longest = 0
  for at, item in original {
    if at == 0 or item.wording.is_empty() { continue }
    edit entry = entries.get_or_insert(item.wording, Entry {
      profile: wording.profile(item.wording),
      depth: item.depth,
      is_question: is_question[at],
    })

    if entry.depth != item.depth { entry.depth = none }
    longest = max(longest, item.wording.size)
  }

  Guide { entries, longest }
}

// Lists the wordings that a heading at `at` could have: `first` alone, then with the next line of
// prose, and so on. Each comes with the index of its last line.
fn Guide.readings(self, file: [Line], at: Size, first: Str) -> List<(Size, Text)> {
  var found: List<(Size, Text)> = [(at, first)], text = copy first
  for next in at + 1..file.size {
    if file[next].role is :blank { continue }
    if file[next].role is not :prose or text.size > 2 * @longest { break }
    text = "{text} {file[next].text}".trim_start()
    found.push((next, text))
  }

  found
}

fn Guide.closest(self, last: Size, text: Str) -> Fit? {
  profile = wording.profile(text)
  var best: Fit? = none
  for original, entry in @entries {
    likeness = wording.likeness(profile, entry.profile)
    if likeness >= recognizable and likeness > (best?.likeness else 0) {
      best = Fit { last, original, likeness, is_exact: false }
    }
  }

  best
}

fn Guide.entry(self, fit: Fit) -> read Entry {
  @entries.get(fit.original) else panic("a fit names one of the guide's wordings")
}

// Finds the longest reading that is word for word in the original.
fn Guide.exact_fit(self, readings: [(Size, Text)]) -> Fit? {
  (last, original) = try readings.last_where(reading => @entries.has(reading.1))
  Fit { last, original, likeness: 100, is_exact: true }
}

fn Guide.best_fit(self, readings: [(Size, Text)]) -> Fit? {
  if @exact_fit(readings) is some(fit) { return fit }
  fits = readings.filter_map(((last, text)) => @closest(last, text))
  fits.max_by(fit => (fit.likeness, fit.last))
}

// Notes which numbered lines the original knows. Where a question has lost its `Answer:`, this also
// finds the end of its wording, so that the rest is read as its answer.
pub fn Guide.annotate(self, edit file: List<Line>) {
  for at in 0..file.size {
    :heading(heading) = file[at].role else continue
    readings = @readings(file, at, heading.wording)
    has_marker = lines.next_landmark(file[at + 1..]) is some(:marker(_))
    fit = @best_fit(if has_marker { readings.last_items(1) } else { readings[..] })
    var last_line = readings.first_where(reading => reading.1.ends_with("?"))?.0
    if fit is some(found) {
      entry = @entry(found)
      file[at].known = Known { is_exact: found.is_exact, depth: entry.depth }
      last_line = if entry.is_question { found.last } else { none }
    }

    if not has_marker and last_line is some(last) { file[last].ends_wording = true }
  }
}

pub fn Guide.read_copy(self, text: Str) -> Outline {
  var file = lines.read(text)
  @annotate(edit file)
  outline.read(file)
}
