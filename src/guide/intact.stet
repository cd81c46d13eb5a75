// Finds the questions that stand word for word on lines of their own, with nothing else to show
// that they're questions.
part of guide

// A shorter wording, such as "Other", could well be an answer too.
const distinctive_words = 3

fn is_distinctive(fit: Fit) -> Bool { fit.original.words().count() >= distinctive_words }

fn Guide.intact_at(self, file: [Line], at: Size) -> Fit? {
  if file[at].role is :blank | :typed { return none }
  fit = try @exact_fit(file, at, @without_bullet(file[at].text))
  if is_distinctive(fit) { fit } else { none }
}

// The same, unless it only comes of joining a hint to the question that's asked below it.
fn Guide.standing_at(self, file: [Line], at: Size, asking: Set<Size>) -> Fit? {
  fit = try @intact_at(file, at)
  for next in at + 1..=fit.last {
    if asking.has(next) and @hints.has(file[at].text) { return none }
  }

  fit
}

// Finds an intact wording in the text under a heading, however much comes before it.
fn Guide.intact_below(self, file: [Line], at: Size) -> Fit? {
  for next in at + 1..nearby.next_numbered(file, at) {
    if file[next].role is :marker(_) { break }
    if @intact_at(file, next) is some(fit) { return Fit { ..fit, basis: :intact_below } }
  }

  none
}

// Finds where an intact question starts in the paragraph that goes on from `at`, if the text above
// it ends in a full stop. That text is the end of an answer, and not a change to the question.
fn Guide.after_full_stop(self, file: [Line], at: Size) -> Size? {
  if @exact_fit(file, at, file[at].text) is not none { return none }
  for next in at + 1..file.size {
    if file[next].role is not :prose { break }
    if not file[next - 1].text.ends_with(".") { continue }
    fit = @exact_fit(file, next, @without_bullet(file[next].text)) else continue
    if not @is_part_of_other(file, at, file[at].text, fit) { return next }
  }

  none
}

// Says whether the lines from `start` on are a version of a longer wording that has the fit's in
// it.
fn Guide.is_part_of_other(self, file: [Line], start: Size, first: Str, fit: Fit) -> Bool {
  whole = @best_fit(file, start, first, @possible_ends(file, start)) else return false
  whole.last >= fit.last
    and whole.original != fit.original
    and whole.original.contains(fit.original)
}

// What an intact wording is to a changed heading, if no marker or number comes between them.
type Relation =
  | separate
  | own_wording(heading: Size)  // the heading's earlier lines were put in front of it
  | part_of_other               // the heading is a longer question that has the same lines

fn Guide.relation(self, file: [Line], start: Size, at: Size, fit: Fit, missing: Guide) -> Relation {
  :heading(heading) = file[start].role else panic("a changed wording starts at a heading")
  if @hints.has(file[start].text) { return :separate }
  if @is_part_of_other(file, start, heading.wording, fit) { return :part_of_other }

  is_own = @signs(heading, fit, Setting {}).is_own
  if @best_fit(file, start, heading.wording, @possible_ends(file[..at], start)) is some(above) {
    if above.original == fit.original and nearby.has_marker(file, fit.last) {
      return :own_wording(start)
    }

    if not is_own or missing.entries.has(above.original) { return :separate }
  }

  is_title = not lines.ends_sentence(heading.wording) and @entry(fit).rows.any(row => {
    title = @original[@original[row].parent]
    heading.number is not none
      and heading.number == title.number
      and missing.entries.has(title.wording)
  })

  is_other = is_title or heading.tag is not none or is_asked_and_answered(file[start..at])
  if is_other and not is_own { :separate } else { :own_wording(start) }
}

// Says whether some lines read as a question and then its answer.
fn is_asked_and_answered(passage: [Line]) -> Bool {
  last = passage.find_last_where(line => line.role is not :blank) else return false
  is_fragment = not lines.ends_sentence(passage[last].text)
  passage[..last].any(line => line.text.ends_with("?") or is_fragment and line.text.ends_with("."))
}
