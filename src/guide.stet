// Uses the original to read a copy whose layout has been damaged.
part guide/faint
part guide/intact
part guide/known_figures
part guide/known_titles
part guide/lost_headings
part guide/overlooked
part guide/question_or_answer
part guide/typed
part guide/wrapped

import fnv
import ./hints
import ./latest { Latest }
import ./lettering
import ./lines { Heading, Known, Line }
import ./matching
import ./nearby
import ./nesting
import ./numbering { Number }
import ./originals
import ./outline { Outline }
import ./pairing
import ./wording

// A wording at least this alike is taken for a version of the original's.
const recognizable = 60

data Entry {
  profile: wording.Profile,
  masked: Text,           // without its digits, and with a space at each end
  depth: Int?,            // none if the wording occurs at several depths
  is_question: Bool,      // whether it asks for an answer wherever it occurs
  rows: List<Size> = [],  // where the original has it
}

pub type Guide {
  original: Outline,
  entries: Map<Text, Entry>,  // by wording
  beginnings: Set<u64>,  // the hash of each wording's first word, its first two, and so on
  figures: Set<Text>,  // each figure in a wording, with the words beside it
  hints: Set<Text>,  // the lines in the original's own answer blocks, which aren't headings
  first_titles: List<Size>,  // their rows
  longest: Int,  // the size of the longest wording
}

// How a fit was found.
type Basis =
  | exact                // its lines have just that wording
  | prefixed             // they have it intact, after text that was put in front of it
  | alike(percent: Int)  // they have some of its words
  | intact_below         // it's intact further down, and the first line may be no part of it
  | tag                  // by its tag, whatever the words
  | first_title          // by a first title's number, place or first question

// Says that the lines from a heading's own to `last` are a version of one of the guide's wordings.
data Fit { last: Size, original: Text, basis: Basis }

fn Fit.is_exact(self) -> Bool { @basis is :exact }

// Says how strongly the heading's own words speak for the fit, as a percentage. One that was found
// without them loses to any that wasn't.
fn Fit.likeness(self) -> Int {
  match @basis {
    :exact | :prefixed => 100
    :alike(percent) => percent
    :intact_below | :tag | :first_title => 0
  }
}

const no_words: u64 = fnv.hash_64("")

fn with_words(hash: u64, text: Str) -> u64 {
  if text.is_empty() { hash } else { fnv.hash_64(" ", fnv.hash_64(text, hash)) }
}

pub fn Guide.new(original: Outline) -> Guide {
  is_question = outline.which_are_questions(original)
  var entries = Map<Text, Entry>(), beginnings = Set<u64>(), longest = 0
  var title_rows = List<Size>()
  for at, item in original {
    if item.is_first_title { title_rows.push(at) }
    if at == 0 or item.wording.is_empty() { continue }
    edit entry = entries.get_or_insert(item.wording, Entry {
      profile: wording.profile(item.wording),
      masked: masked(" {item.wording} "),
      depth: item.depth,
      is_question: is_question[at],
    })

    entry.rows.push(at)
    if entry.depth != item.depth { entry.depth = none }
    if not is_question[at] { entry.is_question = false }
    longest = max(longest, item.wording.size)

    var hash = no_words
    for word in item.wording.words() {
      hash = with_words(hash, word)
      beginnings.add(hash)
    }
  }

  hints = Set.of(original.flat_map(item => item.answer_lines()))
  figures = Set.of(original.flat_map(item => figures_in(item.wording)))
  Guide { original, entries, beginnings, figures, hints, first_titles: title_rows, longest }
}

// Lists the lines at which a wording that starts at `at` could end.
fn Guide.possible_ends(self, file: [Line], at: Size) -> List<Size> {
  var ends: List<Size> = [at], size = 0
  for next in at + 1..file.size {
    if file[next].role is :blank { continue }
    if file[next].role is not :prose or size > 2 * @longest { break }
    size += file[next].text.size
    ends.push(next)
  }

  ends
}

// Returns the wording that's made of `first` and the lines after `at`, as far as `last`.
fn joined(file: [Line], at: Size, first: Str, last: Size) -> Text {
  pieces = [copy first] + file[at + 1..last + 1].map(line => line.text)
  pieces.filter(piece => not piece.is_empty()).join(" ")
}

fn Guide.closest(self, last: Size, text: Str) -> Fit? {
  profile = wording.profile(text)
  var best: Fit? = none
  for original, entry in @entries {
    likeness = wording.likeness(profile, entry.profile)
    if likeness >= recognizable and likeness > (best?.likeness() else 0) {
      best = Fit { last, original, basis: :alike(likeness) }
    }
  }

  best
}

fn Guide.entry(self, fit: Fit) -> read Entry {
  @entries.get(fit.original) else panic("a fit names one of the guide's wordings")
}

// Lists the lines at which an intact wording that starts with `first`, at `at`, could end. This is
// asked of nearly every line, so it stops as soon as no wording begins that way.
fn Guide.exact_ends(self, file: [Line], at: Size, first: Str) -> List<Size> {
  var ends: List<Size> = [at], hash = with_words(no_words, first)
  if not first.is_empty() and not @beginnings.has(hash) { return [] }
  for next in at + 1..file.size {
    if file[next].role is :blank { continue }
    hash = with_words(hash, file[next].text)
    if not @beginnings.has(hash) { break }
    ends.push(next)
  }

  ends
}

// Finds the longest wording of the original that starts with `first` and goes on below `at`.
fn Guide.exact_fit(self, file: [Line], at: Size, first: Str) -> Fit? {
  ends = @exact_ends(file, at, first)
  last = try ends.last_where(end => @entries.has(joined(file, at, first, end)))
  Fit { last, original: joined(file, at, first, last), basis: :exact }
}

// Finds the best fit for a wording that has to stop at one of `ends`.
fn Guide.best_fit(self, file: [Line], at: Size, first: Str, ends: [Size]) -> Fit? {
  if @exact_fit(file, at, first) is some(fit) and ends.has(fit.last) { return fit }
  fits = ends.filter_map(last => @closest(last, joined(file, at, first, last)))
  fits.max_by(fit => (fit.likeness(), fit.last))
}

// Says whether a changed wording is only wrapped between `text` and `next`, since the original has
// the words on both sides of the break in a row. `fit` may name a twin that ends another way.
fn Guide.runs_on(self, text: Str, next: Str, fit: Fit) -> Bool {
  last_word = text.words().last() else return false
  if @entry(fit).masked.ends_with(masked(" {last_word} ")) { return false }

  // An answer may well start with the same word as a sentence that was deleted.
  count = if lines.ends_sentence(text) and not numbering.starts_with_figure(next) { 3 } else { 1 }
  passage = masked(" {last_word} {next.words().list().first_items(count).join(" ")} ")
  @entries.any((original, entry) => {
    entry.masked.contains(passage)
      and (original == fit.original
        or wording.likeness(wording.profile(text), entry.profile) >= recognizable)
  })
}

// Finds the last line of a wording that has no marker below it. That may be past the line that fits
// best, since added words make a line fit worse.
fn Guide.wording_end(self, file: [Line], at: Size, first: Str, fit: Fit) -> Size {
  if fit.is_exact() { return fit.last }
  var last = fit.last
  for next in @possible_ends(file, last)[1..] {
    if not @runs_on(joined(file, at, first, last), file[next].text, fit) { break }
    last = next
  }

  last
}

// Says whether the original goes straight from this wording to the items inside it, so that a
// numbered line below it starts no answer.
fn Guide.is_unmarked_parent(self, entry: Entry) -> Bool {
  entry.rows.any(row => @original[row].answer is none and @original.get(row + 1)?.parent == row)
}

// Notes which numbered lines the original knows. Where a question has lost its `Answer:`, this also
// finds the end of its wording, so that the rest is read as its answer. Returns each line's fit.
fn Guide.annotate(self, edit file: List<Line>, intact: Map<Size, Fit>) -> List<Fit?> {
  claim lines.has_same_text(file, old file)

  var fits: List<Fit?> = List.filled(file.size, none)
  for at in 0..file.size {
    :heading(heading) = file[at].role else continue
    is_hint = @hints.has(file[at].text)
    if is_hint and not intact.has(at) { continue }
    ends = @possible_ends(file, at)
    has_marker = nearby.has_marker(file, at)
    fit = intact.get(at) else @best_fit(
      file,
      at,
      heading.wording,
      if has_marker { ends.last_items(1) } else { ends[..] },
    )
    var last_line = ends.first_where(end => file[end].text.ends_with("?"))
    if fit is some(found) {
      entry = @entry(found)
      file[at].known = Known {
        is_exact: found.is_exact(),
        may_be_quoted: intact.has(at) and (is_hint or not has_marker),
        depth: entry.depth,
      }

      is_answered = entry.is_question
        and (not @is_unmarked_parent(entry) or nearby.role_below(file, found.last) == :prose)
      last_line = if is_answered and not has_marker {
        @wording_end(file, at, heading.wording, found)
      } else {
        none
      }
    }

    has_opening = has_marker or nearby.has_typed_answer(file, at)
    if not has_opening and last_line is some(last) { file[last].ends_wording = true }
    fits[at] = fit
    file[at].first_title = @first_title_place(file, at, fit)
    if (intact.get(at) else @exact_fit(file, at, heading.wording)) is some(found)
        and is_distinctive(found) {
      file[at].intact = found.original
    }
  }

  fits
}

// The part of the guide that isn't among the wordings as often as the original has it.
fn Guide.without(self, wordings: [Text]) -> Guide {
  var present = Map<Text, Int>(), entries = copy @entries
  for text in wordings { present.increment(text) }
  entries.retain((original, entry) => (present.get(original) else 0) < entry.rows.size)
  Guide { ..self, entries }
}

// The part of the guide that the file's numbered lines don't have word for word.
fn Guide.missing_from(self, file: [Line]) -> Guide {
  var present = List<Text>()
  for at, line in file {
    :heading(heading) = line.role else continue
    fit = @exact_fit(file, at, heading.wording) else continue
    if not @is_lone_figure(file, at, Setting {}) { present.push(fit.original) }
  }

  @without(present)
}

// A bullet stays if it's part of one of the original's wordings.
fn Guide.drops_bullet(self, text: Str) -> Bool { not @beginnings.has(with_words(no_words, text)) }

fn Guide.without_bullet(self, text: Str) -> Str {
  if @drops_bullet(text) { lines.without_bullet(text) } else { text }
}

fn Guide.read_items(self, edit file: List<Line>) -> Outline {
  claim lines.has_same_text(file, old file) and outline.accounts_for(result, file, file.size)

  @restore_letters(edit file)
  @correct_figures(edit file)
  intact = @find_headings(edit file)
  for at in lines.asking_paragraphs(file) {
    start = @after_full_stop(file, at) else at
    file[start].make_unnumbered_heading()
  }

  // These come last, so that they don't hide an added question from the step above.
  for at, fit in intact {
    if not fit.is_exact() { continue }
    file[at].make_unnumbered_heading(@drops_bullet(file[at].text))
    _ = pass_wording(edit file, at, fit)
  }

  fits = @annotate(edit file, intact)

  // Each round settles at least one more line, and most copies need just the first.
  loop {
    items = outline.read(file)
    overlooked = @overlooked(file, fits, items)
    if overlooked.is_empty() { return items }
    for at in overlooked { file[at].starts_item = true }
  }
}

pub fn Guide.read_copy(self, text: Str) -> Outline {
  claim outline.has_all_of(result, text)

  whole = lines.read(text)
  var cuts = @possible_cuts(whole)

  // Each round but the last undoes at least one cut.
  loop {
    var file = lines.with_cuts(whole, line => cuts.get(line.number)?.place.offset)
    items = @read_items(edit file)
    confirmed = @confirmed(file, items, cuts)
    if confirmed.size == cuts.size { return items }
    cuts = confirmed
  }
}
