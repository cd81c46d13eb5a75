// Takes a second look at the lines that were read into an answer, though the original knows them.
// Each is either a question that lost its marker, or an answer that uses the question's words.
part of guide

// A line that's a question unless the copy has that question somewhere else.
data Doubt {
  at: Size,
  fit: Fit,
  is_in_place: Bool,  // whether it follows the heading that it follows in the original
}

// Returns which of the guide's wordings a doubtful line would be. A changed question may have come
// out more like a twin, which this part of the guide doesn't have.
fn Guide.wording_for(self, file: [Line], doubt: Doubt) -> Text? {
  if @entries.has(doubt.fit.original) { return doubt.fit.original }
  if file[doubt.at].intact is not none { return none }
  :heading(heading) = file[doubt.at].role else panic("a doubt is about a heading")
  @closest(doubt.fit.last, joined(file, doubt.at, heading.wording, doubt.fit.last))?.original
}

// The part of the guide that `items` has no match for. A match by position alone may be an added
// question, so it only counts if the doubtful line is in its own answer. A title has none.
fn Guide.unmatched(self, file: [Line], doubts: [Doubt], items: Outline) -> Guide {
  paired = pairing.settle(matching.scores(@original, items), items.size)
  var matched = List<Text>()
  for row in 1..@original.size {
    column = paired.column_of[row] else continue
    asked = @original[row]
    item = items[column]
    is_quoted = not asked.is_first_title
      and doubts.any(
        doubt => doubt.fit.original == asked.wording
          and item.answer_lines().has(file[doubt.at].text)
      )
    if is_quoted or matching.matches_by_text(@original, row, item) { matched.push(asked.wording) }
  }

  @without(matched)
}

// Returns the doubtful lines whose questions aren't found anywhere else. Where several could be the
// same question, it keeps all of the likeliest, so that matching can report a tie.
fn Guide.needed(self, file: [Line], doubts: [Doubt], items: Outline) -> List<Size> {
  // Matching is slow, and needn't be asked about a wording that's there word for word.
  changed = @without(items[1..].map(item => item.wording))
  if doubts.all(doubt => changed.wording_for(file, doubt) is none) { return [] }

  unmatched = @unmatched(file, doubts, items)
  var rivals = Map<Text, List<Doubt>>(), found = List<Size>()
  for doubt in doubts {
    original = unmatched.wording_for(file, doubt) else continue
    rivals.get_or_insert(original, []).push(doubt)
  }

  for _, group in rivals {
    ranks = group.map(doubt => (doubt.is_in_place, file[doubt.at].intact is not none))
    best = ranks.max()
    for index, doubt in group {
      if ranks[index] == best { found.push(doubt.at) }
    }
  }

  found
}

// A numbered line that has one of the original's tags is recognizable, whatever its words.
fn Guide.fit_by_tag(self, file: [Line], at: Size, heading: Heading) -> Fit? {
  if heading.number is none or heading.tag is none or @hints.has(file[at].text) { return none }
  item = try @original.first_where(item => item.tag == heading.tag and not item.wording.is_empty())
  Fit { last: at, original: item.wording, basis: :tag }
}

// Says whether a line repeats a doubtful one, number and all, and so has as good a place.
fn Doubt.is_repeated_by(self, file: [Line], at: Size, fit: Fit) -> Bool {
  (some(first), some(second)) =
    (file[@at].heading_number(), file[at].heading_number()) else return false
  @fit.original == fit.original and first.has_same(:style, second)
}

fn Guide.follows_in_original(self, fit: Fit, previous: Str) -> Bool {
  @entry(fit).rows.any(row => @original[row - 1].wording == previous)
}

// Returns the lines that are in the answers of `items`, but should start questions.
fn Guide.overlooked(self, file: [Line], fits: [Fit?], items: Outline) -> List<Size> {
  missing = @missing_from(file)
  starts = Set.of(items[1..].filter(item => not item.is_stray_answer()).map(item => item.line))
  unfound = @without(
    items[1..].filter_map(item => fits[item.span.start]?.original else @title_wording(file, item))
  )
  var questions = List<Size>(), doubts = List<Doubt>(), setting = Setting {}
  var previous = copy @original[0].wording
  for at, line in file {
    :heading(heading) = line.role else continue
    var is_heading = line.starts_item or starts.has(line.number)
    if not is_heading and @doubt_first_title(file, at, previous, unfound) is some(doubt) {
      // A title with no words can't be matched by them somewhere else.
      if doubt.fit.original.is_empty() { questions.push(at) } else { doubts.push(doubt) }
      previous = doubt.fit.original
    } else if (fits[at] else @fit_by_tag(file, at, heading)) is some(fit) {
      if not is_heading {
        match @verdict(file, at, heading, fit, setting, missing) {
          :answer => {}
          :doubtful => {
            is_in_place = @follows_in_original(fit, previous)
              or doubts.last() is some(last)
                and last.is_in_place
                and last.is_repeated_by(file, at, fit)
            doubts.push(Doubt { at, fit, is_in_place })
          }
          :question => {
            questions.push(at)
            is_heading = true
          }
        }
      }

      previous = fit.original
    } else if not is_heading and @faint_fit(file, at, heading, setting, unfound) is some(fit) {
      is_in_place = @follows_in_original(fit, previous)
      is_listed = heading.number is some(number) and setting.is_list_item(number)
      if not is_listed
          or is_in_place and @verdict(file, at, heading, fit, setting, missing) != :answer {
        doubts.push(Doubt { at, fit, is_in_place })
        previous = fit.original
        is_heading = not is_listed
      }
    }

    if is_heading { setting.note_heading(file, at) } else { setting.note_listed(file, at) }
  }

  if questions.is_empty() { @needed(file, doubts, items) } else { questions }
}
