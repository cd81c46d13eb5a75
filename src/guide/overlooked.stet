// Takes a second look at the lines that were read into an answer, though the original knows them.
// Each is either a question that lost its marker, or an answer that uses the question's words.
part of guide

// A line that's a question unless the copy has that question somewhere else.
data Doubt {
  at: Size,
  fit: Fit,
  is_in_place: Bool,  // whether it follows the heading that it follows in the original
}

// Returns which of the guide's wordings a doubtful line would be. A changed question may have come
// out more like a twin, which this part of the guide doesn't have.
fn Guide.wording_for(self, file: [Line], doubt: Doubt) -> Text? {
  if @entries.has(doubt.fit.original) { return doubt.fit.original }
  if file[doubt.at].intact is not none { return none }
  :heading(heading) = file[doubt.at].role else panic("a doubt is about a heading")
  @closest(doubt.fit.last, joined(file, doubt.at, heading.wording, doubt.fit.last))?.original
}

// The part of the guide that `items` has no match for. A match by position alone may be an added
// question, so it only counts if the doubtful line is in its own answer. A title has none.
fn Guide.unmatched(self, file: [Line], doubts: [Doubt], items: Outline) -> Guide {
  paired = pairing.settle(matching.scores(@original, items), items.size)
  var matched = List<Text>()
  for row in 1..@original.size {
    column = paired.column_of[row] else continue
    asked = @original[row]
    item = items[column]
    is_quoted = not asked.is_first_title
      and doubts.any(
        doubt => doubt.fit.original == asked.wording
          and item.answer_lines().has(file[doubt.at].text)
      )
    if is_quoted or matching.matches_by_text(@original, row, item) { matched.push(asked.wording) }
  }

  @without(matched)
}

// Returns the doubtful lines whose questions aren't found anywhere else. Where several could be the
// same question, it keeps all of the likeliest, so that matching can report a tie.
fn Guide.needed(self, file: [Line], doubts: [Doubt], items: Outline) -> List<Size> {
  // Matching is slow, and needn't be asked about a wording that's there word for word.
  changed = @without(items[1..].map(item => item.wording))
  if doubts.all(doubt => changed.wording_for(file, doubt) is none) { return [] }

  unmatched = @unmatched(file, doubts, items)
  var rivals = Map<Text, List<Doubt>>(), found = List<Size>()
  for doubt in doubts {
    original = unmatched.wording_for(file, doubt) else continue
    rivals.get_or_insert(original, []).push(doubt)
  }

  for _, group in rivals {
    ranks = group.map(doubt => (doubt.is_in_place, file[doubt.at].intact is not none))
    best = ranks.max()
    for index, doubt in group {
      if ranks[index] == best { found.push(doubt.at) }
    }
  }

  found
}

// A numbered line that has one of the original's tags is recognizable, whatever its words.
fn Guide.fit_by_tag(self, file: [Line], at: Size, heading: Heading) -> Fit? {
  if heading.number is none or heading.tag is none or @hints.has(file[at].text) { return none }
  item = try @original.first_where(item => item.tag == heading.tag and not item.wording.is_empty())
  Fit { last: at, original: item.wording, basis: :tag }
}

// Says whether a line repeats a doubtful one, number and all, and so has as good a place.
fn Doubt.is_repeated_by(self, file: [Line], at: Size, fit: Fit) -> Bool {
  (some(first), some(second)) =
    (file[@at].heading_number(), file[at].heading_number()) else return false
  @fit.original == fit.original and first.has_same(:style, second)
}

fn Guide.follows_in_original(self, fit: Fit, previous: Str) -> Bool {
  @entry(fit).rows.any(row => @original[row - 1].wording == previous)
}

// What's known partway through the second look.
data Review {
  missing: Guide,  // the wordings that no numbered line has word for word
  unfound: Guide,  // those that no item has any version of
  setting: Setting = Setting {},
  previous: Text,  // the original's wording for the latest line that fit one
  doubts: List<Doubt> = [],
}

// What's made of a line in an answer that fits one of the original's wordings.
data Finding {
  fit: Fit,
  verdict: Verdict,
  is_in_place: Bool,    // as for a `Doubt`
  joins_outline: Bool,  // whether the lines below take its number for a heading's, and not a list's
}

// Judges a line that's recognizable by its words or its tag.
fn Guide.judge_recognizable(
  self,
  file: [Line],
  at: Size,
  heading: Heading,
  fit: Fit,
  review: Review,
) -> Finding {
  verdict = @verdict(file, at, heading, fit, review.setting, review.missing)
  is_in_place = @follows_in_original(fit, review.previous)
    or review.doubts.last() is some(last)
      and last.is_in_place
      and last.is_repeated_by(file, at, fit)
  Finding { fit, verdict, is_in_place, joins_outline: verdict == :question }
}

// Judges a line that keeps few of its words. If it could be a list's item, it has to be in place.
fn Guide.judge_faint(self, file: [Line], at: Size, heading: Heading, review: Review) -> Finding? {
  Review { missing, unfound, setting, previous, .. } = review
  fit = try @faint_fit(file, at, heading, setting, unfound)
  is_in_place = @follows_in_original(fit, previous)
  is_listed = heading.number is some(number) and setting.is_list_item(number)
  if is_listed
      and (not is_in_place or @verdict(file, at, heading, fit, setting, missing) == :answer) {
    return none
  }

  Finding { fit, verdict: :doubtful, is_in_place, joins_outline: not is_listed }
}

// Returns the lines that are in the answers of `items`, but should start questions.
fn Guide.overlooked(self, file: [Line], fits: [Fit?], items: Outline) -> List<Size> {
  starts = Set.of(items[1..].filter(item => not item.is_stray_answer()).map(item => item.line))
  unfound = @without(
    items[1..].filter_map(item => fits[item.span.start]?.original else @title_wording(file, item))
  )
  var review = Review { missing: @missing_from(file), unfound, previous: @original[0].wording }
  var questions = List<Size>()
  for at, line in file {
    :heading(heading) = line.role else continue
    recognized = fits[at] else @fit_by_tag(file, at, heading)
    if line.starts_item or starts.has(line.number) {
      if recognized is some(fit) { review.previous = fit.original }
      review.setting.note_heading(file, at)
      continue
    }

    finding = @judge_first_title(file, at, review)
      else recognized.map(fit => @judge_recognizable(file, at, heading, fit, review))
      else @judge_faint(file, at, heading, review)
    if finding?.verdict == :question { questions.push(at) }
    review.note(file, at, finding)
  }

  // The sure ones go first, since they may settle the doubts.
  if questions.is_empty() { @needed(file, review.doubts, items) } else { questions }
}

fn Review.note(edit self, file: [Line], at: Size, finding: Finding?) {
  if finding?.joins_outline == true {
    @setting.note_heading(file, at)
  } else {
    @setting.note_listed(file, at)
  }

  Finding { fit, verdict, is_in_place, .. } = finding else return
  @previous = fit.original
  if verdict == :doubtful { @doubts.push(Doubt { at, fit, is_in_place }) }
}
