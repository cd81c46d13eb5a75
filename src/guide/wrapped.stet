// Keeps a reworded question in one piece, though some of its lines would pass for a heading by
// themselves. Cutting it would hide the change, or part the question from its answer.
part of guide

// Finds the fit for `first` and the rest of its paragraph, if a marker comes next.
fn Guide.fit_above_marker(self, file: [Line], at: Size, first: Str) -> Fit? {
  ends = @possible_ends(file, at)
  last = ends[ends.size - 1]
  is_one_paragraph = ends.size == last - at + 1
  if not is_one_paragraph or not nearby.is_just_above_marker(file, last) { return none }
  @closest(last, joined(file, at, first, last))
}

// Finds the fit that the lines of `whole` would have without their first, which is at `at`.
fn Guide.fit_of_rest(self, file: [Line], at: Size, whole: Fit) -> Fit? {
  if whole.last == at { none } else { @closest(whole.last, joined(file, at, "", whole.last)) }
}

fn Guide.likeness_to(self, fit: Fit, text: Str) -> Int {
  wording.likeness(wording.profile(text), @entry(fit).profile)
}

fn has_same_start(a: Str, b: Str) -> Bool { a.cut(' ').0.equals_no_case_ascii(b.cut(' ').0) }

// Says whether the wording that `whole` fits starts with `first`, and not on the line below.
fn Guide.is_first_line(self, file: [Line], at: Size, first: Str, whole: Fit) -> Bool {
  rival = @fit_of_rest(file, at, whole) else return true
  if whole.likeness() >= rival.likeness() { return true }

  rest = joined(file, at, "", whole.last)
  has_first_word =
    has_same_start(first, whole.original) and not has_same_start(rest, whole.original)
  runs_on = lines.starts_in_lower_case(rest) and not lines.starts_in_lower_case(rival.original)

  // Added words make a line fit worse, and they're just what has to be shown.
  if has_first_word and not lines.ends_sentence(first) and rival.original == whole.original {
    return true
  }

  if runs_on and first.ends_with(",") { return true }

  // A few words can fit a short heading perfectly, so a better fit alone says little.
  is_title = not @entry(rival).is_question
  if not is_title and rest == rival.original and not whole.original.contains(rest) { return false }
  first_likeness = @likeness_to(whole, first)
  rest_likeness = @likeness_to(whole, rest)
  if max(first_likeness, rest_likeness) < whole.likeness() {
    return is_title or runs_on or has_first_word or first_likeness >= recognizable
  }

  // The rest may have been added to narrow the question. A title would have no marker below it.
  first_likeness >= recognizable
    and not lines.ends_sentence(first)
    and (is_title or runs_on and not has_same_start(rest, rival.original))
}

// Says whether a sentence starts at `at`, after an answer's own, and runs on into a marked question
// that has lost its capital.
fn Guide.leads_into_question(self, file: [Line], at: Size) -> Bool {
  above = file.get(at - 1) else return false
  is_after_answer = match above.role {
    :blank => nearby.line_above(file, at).map(line => file[line].role) != :marker("")
    :marker(answer) => not answer.is_empty()
    :prose | :typed => above.text.ends_with(".")
    :heading(_) => false
  }

  if not is_after_answer or lines.starts_in_lower_case(file[at].text) { return false }
  for next in @possible_ends(file, at)[1..] {
    text = file[next].text
    if file[next - 1].role is :blank
        or file[next - 1].text.ends_with(".")
        or not lines.starts_in_lower_case(text) {
      break
    }

    fit = @fit_above_marker(file, next, text) else continue
    if has_same_start(text, fit.original) { return not lines.starts_in_lower_case(fit.original) }
  }

  false
}

// Says whether a line's number is the middle of a marked question that starts on the line above.
fn Guide.is_mid_question(self, file: [Line], at: Size) -> Bool {
  :heading(heading) = file[at].role else return false
  above = file.get(at - 1) else return false
  if above.role is not :prose or above.text.ends_with(".") or heading.tag is not none {
    return false
  }

  whole = @fit_above_marker(file, at, "{above.text} {file[at].text}") else return false
  has_same_start(above.text, whole.original)
    and not starts_alike(heading, whole)
    and @likeness_to(whole, joined(file, at, "{above.text} {heading.wording}", whole.last))
      >= @likeness_to(whole, above.text)
    and whole.likeness() > (@fit_above_marker(file, at, heading.wording)?.likeness() else 0)
}

// Says whether `whole` only fits because an answer repeats the words of its own question, and
// another question starts further down.
fn Guide.is_echo(self, file: [Line], at: Size, whole: Fit, setting: Setting) -> Bool {
  if whole.last == at { return false }
  above = setting.heading else return false
  :heading(heading) = file[above].role else return false
  if @fit_above_marker(file, above, heading.wording)?.original != whole.original { return false }
  for next in at + 1..=whole.last {
    rival = @fit_of_rest(file, next - 1, whole) else continue
    if rival.original != whole.original
        and has_same_start(file[next].text, rival.original)
        and @likeness_to(whole, joined(file, at, file[at].text, next - 1)) > whole.likeness() {
      return true
    }
  }

  false
}

// Like `exact_fit`, unless the words are only the start of a longer question that was reworded.
fn Guide.whole_exact_fit(self, file: [Line], at: Size, first: Str) -> Fit? {
  fit = try @exact_fit(file, at, first)
  if file.get(fit.last + 1)?.role != :prose { return fit }

  // A title often stands just above a question with the same words in it.
  if not @entry(fit).is_question and not lines.starts_in_lower_case(file[fit.last + 1].text) {
    return fit
  }

  whole = @fit_above_marker(file, at, first) else return fit
  is_longer = whole.original != fit.original and whole.original.starts_with(fit.original)
  if is_longer and whole.likeness() > (@fit_of_rest(file, fit.last, whole)?.likeness() else 0) {
    none
  } else {
    fit
  }
}
