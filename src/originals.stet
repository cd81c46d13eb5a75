// Reads the original, which has only its own layout to go by. The guide module reads the copies.
import ./first_titles
import ./lines { Line }
import ./nearby
import ./outline { Outline }

// Finds the first line of an unnumbered question that goes on to `last`. That's the start of its
// paragraph if a blank line sets it apart, and otherwise the start of its sentence.
fn question_start(file: [Line], last: Size) -> Size {
  above = file[..last].find_last_where(line => line.role is not :prose) else return 0
  if file[above].role is :blank { return above + 1 }
  var start = last
  while start > above + 1 and lines.starts_in_lower_case(file[start].text) { start -= 1 }
  start
}

// Finds where the unnumbered questions start, if the file is an original. No question was deleted
// from that, so the text above a spare marker is one, even with no question mark.
pub fn unnumbered_questions(file: [Line]) -> List<Size> {
  var found = lines.asking_paragraphs(file)
  for item in outline.read(file, is_original: true) {
    if item.is_stray_answer()
        and nearby.line_above(file, item.span.start) is some(last)
        and file[last].role is :prose {
      found.push(last)
    }
  }

  found.map(at => question_start(file, at))
}

pub fn read(text: Str) -> Outline {
  claim outline.has_all_of(result, text)

  var file = lines.read(text, is_original: true)
  for at in unnumbered_questions(file) { file[at].make_unnumbered_heading() }
  first_titles.mark(edit file)
  outline.read(file, is_original: true)
}
