// Knows the original's titles in a copy, where their numbers could also start an answer's list.
part of guide

// Says whether a heading, whose words have this profile, keeps some of the words at `row`.
fn Guide.keeps_some_words(self, heading: Heading, profile: wording.Profile, row: Size) -> Bool {
  original = @original[row].wording
  entry = @entries.get(original) else return false
  has_same_start(heading.wording, original)
    or wording.kept(entry.profile, profile) >= faintly_recognizable
}

// The original's `Part I` is still lettered in a copy that has moved or lost `Part H`.
fn Guide.restore_letters(self, edit file: List<Line>) {
  claim lines.has_same_text(file, old file)

  for row, title in @original {
    own = title.number else continue
    if not own.is_letter { continue }
    for at in 0..file.size {
      heading = lines.read_heading(file[at].text) else continue
      number = heading.number else continue
      if file[at].role is :typed or not number.is_same_as(own) { continue }
      if @is_above_first_question(file, at, row)
          or @keeps_some_words(heading, wording.profile(heading.wording), row)
            and not lettering.goes_on_in_numerals(number, file[at + 1..]) {
        file[at].restore_role()
        file[at].read_as_letter()
      }
    }
  }
}
