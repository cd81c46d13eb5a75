// Finds what's above or below the line at `at`. None of these looks at that line itself.
import ./lines { Line, Role }
import ./numbering { Number }

// Finds the nearest line above that isn't blank.
pub fn line_above(file: [Line], at: Size) -> Size? {
  file[..at].find_last_where(line => line.role is not :blank)
}

// Finds the nearest line below that isn't blank.
pub fn line_below(file: [Line], at: Size) -> Size? {
  at + 1 + try file[at + 1..].find_where(line => line.role is not :blank)
}

pub fn role_below(file: [Line], at: Size) -> Role? { file[try line_below(file, at)].role }

// Says whether a marker comes before any other text.
pub fn is_just_above_marker(file: [Line], at: Size) -> Bool {
  role_below(file, at) is some(:marker(_))
}

fn next_heading_or_marker(file: [Line], at: Size) -> read Line? {
  file[at + 1..].first_where(line => line.role is :heading(_) | :marker(_))
}

// Says whether a marker comes before the next heading.
pub fn has_marker(file: [Line], at: Size) -> Bool {
  next_heading_or_marker(file, at) is some(line) and line.role is :marker(_)
}

// Says whether a typed answer comes before the next heading or marker.
pub fn has_typed_answer(file: [Line], at: Size) -> Bool {
  file[at + 1..].first_where(line => line.role is not :blank | :prose)?.role == :typed
}

// Finds the next heading, even past a marker.
pub fn next_heading(file: [Line], at: Size) -> read Line? {
  file[at + 1..].first_where(line => line.role is :heading(_))
}

// Returns the next heading's number, unless a marker comes first.
pub fn number_below(file: [Line], at: Size) -> Number? {
  next_heading_or_marker(file, at)?.heading_number()
}

// Finds the next line that starts like a heading, even if it was taken for prose, or else the
// file's end.
pub fn next_numbered(file: [Line], at: Size) -> Size {
  for next in at + 1..file.size {
    if lines.read_heading(file[next].text) is not none { return next }
  }

  file.size
}
