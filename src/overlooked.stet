// Takes a second look at the lines that were read into an answer, though the original knows them.
// Each is either a question that lost its marker, or an answer that uses the question's words.
part of guide

// Returns the original's wordings that `items` has no match for.
fn Guide.unmatched(self, items: Outline) -> Set<Text> {
  paired = pairing.settle(matching.scores(@original, items), items.size)
  var found = Set<Text>()
  for row, column in paired.column_of {
    if column is none { found.add(@original[row].wording) }
  }

  found
}

// A doubtful line, and the wording that it may be a version of.
data Doubt {
  at: Size,
  original: Text,
  is_in_place: Bool,  // whether it follows the heading that it follows in the original
  is_intact: Bool,
}

fn Doubt.rank(self) -> (Bool, Bool) { (@is_in_place, @is_intact) }

// Returns the doubtful lines whose questions aren't found anywhere else. Where several could be the
// same question, it keeps all of the likeliest, so that matching can report a tie.
fn Guide.needed(self, doubts: [Doubt], items: Outline) -> List<Size> {
  // Matching is slow, and needn't be asked about a wording that's there word for word.
  changed = @without(items[1..].map(item => item.wording))
  if not doubts.any(doubt => changed.entries.has(doubt.original)) { return [] }

  unmatched = @unmatched(items)
  var best = Map<Text, (Bool, Bool)>()
  for doubt in doubts {
    if not unmatched.has(doubt.original) { continue }
    edit rank = best.get_or_insert(doubt.original, doubt.rank())
    if doubt.rank() > rank { rank = doubt.rank() }
  }

  doubts.filter(doubt => best.get(doubt.original) == doubt.rank()).map(doubt => doubt.at)
}

// Returns the lines that are in the answers of `items`, but should start questions.
fn Guide.overlooked(self, file: [Line], fits: [Fit?], items: Outline) -> List<Size> {
  missing = @missing_from(file)
  starts = Set.of(items[1..].filter(item => not item.is_stray_answer()).map(item => item.line))
  var questions = List<Size>(), doubts = List<Doubt>(), setting = Setting {}
  var previous = @original[0].wording[..]
  for at, line in file {
    :heading(heading) = line.role else continue
    var is_heading = line.starts_item or starts.has(line.number)
    if not is_heading and fits[at] is some(fit) {
      match @verdict(file, at, heading, fit, setting, missing) {
        :answer => {}
        :doubtful => {
          // A numbered repeat has as good a claim as the line that it repeats.
          is_repeat = doubts.last() is some(doubt)
            and doubt.is_in_place
            and doubt.original == fit.original
            and heading.number is some(number)
            and number_of(file[doubt.at])?.is_like(number) == true
          is_in_place =
            is_repeat or @entry(fit).rows.any(row => @original[row - 1].wording == previous)
          doubts.push(Doubt {
            at,
            original: fit.original,
            is_in_place,
            is_intact: line.intact is not none,
          })
        }
        :question => {
          questions.push(at)
          is_heading = true
        }
      }
    }

    if fits[at] is some(fit) { previous = fit.original }
    if is_heading { setting.note_heading(file, at) } else { setting.note_listed(line) }
  }

  if questions.is_empty() { @needed(doubts, items) } else { questions }
}
