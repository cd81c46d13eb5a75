// Finds the headings that were read as prose, as when a word processor's numbering is lost in
// pasting.
part of guide

// What's known partway through the search.
data Search {
  missing: Guide,     // the wordings that no numbered line has word for word
  asking: Set<Size>,  // the lines that would start unnumbered questions in an original
  setting: Setting = Setting {},
  is_in_answer: Bool = false,
  // Only a marker, a heading or an intact question ends a changed wording, since splitting it could
  // hide the change.
  is_in_changed_wording: Bool = false,
  marker_owner: Size? = none,  // the line that a marker here would belong to, even a list's item
  intact: Map<Size, Fit> = Map(),  // the fits that rest on an intact wording alone
}

// Makes headings of the lines that it's sure of. Returns the fits that rest on an intact wording
// alone, by their first lines.
fn Guide.find_headings(self, edit file: List<Line>) -> Map<Size, Fit> {
  claim lines.has_same_text(file, old file)

  var search = Search {
    missing: @missing_from(file),
    asking: Set.of(originals.unnumbered_questions(file)),
  }

  var at = @introduction_end(file)
  while at < file.size {
    standing = search.missing.standing_at(file, at, search.asking)
    @settle_role(edit file, at, standing is not none, search)
    if @note_line(file, at, standing, edit search) is some(fit) {
      at = pass_wording(edit file, at, fit)
    }

    at += 1
  }

  search.intact
}

// Decides whether a line is a heading or prose. `is_intact` is whether a missing wording starts
// there word for word, so that what looks like its number is part of that.
fn Guide.settle_role(self, edit file: List<Line>, at: Size, is_intact: Bool, search: Search) {
  claim lines.has_same_text(file, old file)

  Search { missing, asking, setting, is_in_answer, .. } = search
  if is_intact or is_in_answer and @is_lone_figure(file, at, setting) { file[at].make_prose() }
  if file[at].role is not :prose { return }
  if lines.read_heading(file[at].text) is some(heading)
      and not is_intact
      and @figure_at(file, at) is none
      and @starts_numbered(file, at, heading, setting, missing) {
    file[at].restore_role()
  } else if not search.is_in_changed_wording
      and missing.starts_heading(file, at, asking.has(at), is_in_answer, setting) {
    file[at].make_unnumbered_heading(@drops_bullet(file[at].text))
  }
}

// Moves the search past a line whose role is settled. Returns any intact wording that starts there.
fn Guide.note_line(self, file: [Line], at: Size, standing: Fit?, edit search: Search) -> Fit? {
  match file[at].role {
    :marker(_) => {
      search.note_marker(file)
      none
    }
    :heading(heading) => @note_heading(file, at, heading, edit search)
    :blank | :prose | :typed => {
      if standing is some(fit) { @note_standing(file, at, fit, edit search) }
      standing
    }
  }
}

fn Search.note_marker(edit self, file: [Line]) {
  @is_in_changed_wording = false
  @is_in_answer = true
  if @marker_owner.take() is some(question) { @setting.note_heading(file, question) }
}

fn Guide.note_heading(self, file: [Line], at: Size, heading: Heading, edit search: Search) -> Fit? {
  search.marker_owner = at
  exact = @whole_exact_fit(file, at, heading.wording)
  if exact is none
      and search.is_in_answer
      and search.missing.is_answer_text(file, at, heading, search.setting) {
    search.setting.note_listed(file, at)
    return none
  }

  search.setting.note_heading(file, at)
  search.is_in_changed_wording = exact is none and not @hints.has(file[at].text)

  // What follows a question may be its answer, with or without a marker.
  search.is_in_answer = exact.map(fit => @entry(fit).is_question) else true
  exact
}

// Notes an intact wording in the prose. It's an item of its own, unless it belongs to the changed
// heading above it.
fn Guide.note_standing(self, file: [Line], at: Size, fit: Fit, edit search: Search) {
  relation = search.changed_heading().map(start => @relation(file, start, at, fit, search.missing))
  match relation else :separate {
    :part_of_other => {}
    :own_wording(start) => search.intact[start] = Fit { ..fit, basis: :prefixed }
    :separate => {
      search.intact[at] = fit
      search.marker_owner = none
      search.setting.note_heading(file, at)
    }
  }

  search.is_in_changed_wording = false
  search.is_in_answer = @entry(fit).is_question
}

// Returns the line of the heading whose changed wording may be running on, with no list since.
fn Search.changed_heading(self) -> Size? {
  if @is_in_changed_wording and @marker_owner == @setting.heading { @marker_owner } else { none }
}

// Says whether the prose at `at` is a heading that has lost its number. `is_asking` is whether the
// original would have read it as one.
fn Guide.starts_heading(
  self,
  file: [Line],
  at: Size,
  is_asking: Bool,
  is_in_answer: Bool,
  setting: Setting,
) -> Bool {
  if @hints.has(file[at].text) and not is_asking { return false }
  if @exact_fit(file, at, @without_bullet(file[at].text)) is some(fit) {
    // A short question such as "Other" could well be an answer too.
    is_title = not @entry(fit).is_question
    if is_title or fit.original.has('?') or nearby.is_just_above_marker(file, fit.last) {
      return true
    }
  }

  // If in doubt, start early. Words that are taken for part of the question get marked as a
  // change, while a condition that's left in the answer above would go unnoticed.
  if @leads_into_question(file, at) { return true }
  whole = @fit_above_marker(file, at, file[at].text) else return false
  starts_paragraph = at == 0 or file[at - 1].role is :blank
  (starts_paragraph or @is_first_line(file, at, file[at].text, whole))
    and not @is_echo(file, at, whole, setting)
    and not (is_in_answer and @after_full_stop(file, at) is not none)
}

// Returns how many of the file's first lines repeat the original's introduction.
fn Guide.introduction_end(self, file: [Line]) -> Int {
  var rest = @original[0].wording[..]
  for at, line in file {
    if line.role is :heading(_) | :marker(_) { return at }
    rest = (rest.strip_prefix(line.text) else return at).trim_start()
  }

  file.size
}

// Makes prose of the rest of a wording, whose lines may start like numbers. Returns its last line.
fn pass_wording(edit file: List<Line>, at: Size, fit: Fit) -> Size {
  claim lines.has_same_text(file, old file)

  for next in at + 1..=fit.last {
    if file[next].role is not :blank { file[next].make_prose() }
  }

  fit.last
}
