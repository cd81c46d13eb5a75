// Finds a heading that was changed too much to be known by its words alone. Its number has to be
// right too, and nothing here looks at how the line above it ends.
part of guide

// With the right number, it's enough to keep this much of the original's words.
const faintly_recognizable = 33

// Says whether a number comes next in the copy's outline, or opens the section that `next` is in.
fn Setting.expects(self, number: Number, next: Number?) -> Bool {
  @outline.any(outer => number.continues(outer))
    or next is some(inner)
      and (inner.is_inside(number) or number.ends_in_zero() and inner.follows(number))
}

// Says whether the line at `at` is followed by the first question of the original's item at `row`.
fn Guide.is_above_first_question(self, file: [Line], at: Size, row: Size) -> Bool {
  if @original.get(row + 1)?.parent != row or nearby.has_marker(file, at) { return false }
  below = nearby.next_numbered(file, at)
  heading = lines.read_heading(file.get(below)?.text else "") else return false

  // The line may have just the start of the question, or words that were added to it.
  (asked, given) = (wording.profile(@original[row + 1].wording), wording.profile(heading.wording))
  max(wording.kept(asked, given), wording.kept(given, asked)) >= recognizable
}

// Finds the wording among the `missing` ones that a numbered line is a version of.
fn Guide.faint_fit(
  self,
  file: [Line],
  at: Size,
  heading: Heading,
  setting: Setting,
  missing: Guide,
) -> Fit? {
  number = try heading.number
  next = lines.read_heading(file.get(nearby.next_numbered(file, at))?.text else "")?.number
  is_taken = setting.number?.is_same_number(number) == true or next?.is_same_number(number) == true
  if is_taken or missing.entries.is_empty() or @hints.has(file[at].text) { return none }

  is_expected = setting.expects(number, next)
  may_be_title = not setting.is_list_item(number) and not heading.starts_in_lower_case()
  last = lines.sentence_end(file, at)
  profile = wording.profile(joined(file, at, heading.wording, last))
  var best: Fit? = none, best_rank = (false, -1)
  for original, entry in missing.entries {
    is_own = entry.rows.any(row => @original[row].number?.is_same_number(number) == true)
    if not is_own and not is_expected { continue }
    kept: Int = wording.kept(entry.profile, profile)
    is_version = has_same_start(heading.wording, original)
      or kept >= faintly_recognizable
        and (lines.starts_in_lower_case(original) or not heading.starts_in_lower_case())
      or may_be_title and entry.rows.any(row => @is_above_first_question(file, at, row))
    if is_version and (is_own, kept) > best_rank {
      likeness = wording.likeness(entry.profile, profile)
      best = Fit { last, original, basis: :alike(likeness) }
      best_rank = (is_own, kept)
    }
  }

  best
}
