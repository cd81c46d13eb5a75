// Takes a second look at the lines that were read into an answer, though the original knows them.
// Each is either a question that lost its marker, or an answer that uses the question's words.
part of guide

// Returns the original's wordings that `items` has no match for.
fn Guide.unmatched(self, items: Outline) -> Set<Text> {
  paired = pairing.settle(matching.scores(@original, items), items.size)
  var found = Set<Text>()
  for row, column in paired.column_of {
    if column is none { found.add(@original[row].wording) }
  }

  found
}

// A doubtful line, and the wording that it may be a version of.
data Doubt { at: Size, original: Text }

// Returns the doubtful lines whose questions aren't found anywhere else.
fn Guide.needed(self, doubts: [Doubt], items: Outline) -> List<Size> {
  // Matching is slow, and needn't be asked about a wording that's there word for word.
  changed = @without(items[1..].map(item => item.wording))
  if not doubts.any(doubt => changed.entries.has(doubt.original)) { return [] }

  unmatched = @unmatched(items)
  doubts.filter(doubt => unmatched.has(doubt.original)).map(doubt => doubt.at)
}

// Returns the lines that are in the answers of `items`, but should start questions.
fn Guide.overlooked(self, file: [Line], fits: [Fit?], items: Outline) -> List<Size> {
  missing = @missing_from(file)
  starts = Set.of(items[1..].filter(item => not item.is_stray_answer()).map(item => item.line))
  var questions = List<Size>(), doubts = List<Doubt>(), setting = Setting {}
  for at, line in file {
    :heading(heading) = line.role else continue
    var is_heading = line.starts_item or starts.has(line.number)
    if not is_heading and fits[at] is some(fit) {
      match @verdict(file, at, heading, fit, setting, missing) {
        :answer => {}
        :doubtful => doubts.push(Doubt { at, original: fit.original })
        :question => {
          questions.push(at)
          is_heading = true
        }
      }
    }

    if is_heading { setting.note_heading(file, at) } else { setting.note_listed(line) }
  }

  if questions.is_empty() { @needed(doubts, items) } else { questions }
}
