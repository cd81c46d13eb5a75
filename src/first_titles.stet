// Finds the first title of a series in an original, such as `Part A` before `Part B`. Below a
// question, its number alone would make it the start of a list.
import ./lines { Line }
import ./nearby
import ./nesting
import ./numbering { Number }
import ./outline { Item, Outline }

// Says whether two numbers could be those of titles at one level. Their word says most of that, so
// this asks less than any `Kind`: they may be punctuated apart, and `Part I` may be beside
// `Part J`.
fn are_fellow_titles(a: Number, b: Number) -> Bool {
  a.word == b.word and (a.has_same(:style, b) or a.follows(b) or b.follows(a))
}

fn is_other_fellow(item: Item, number: Number) -> Bool {
  item.number is some(other) and other.parts != number.parts and are_fellow_titles(other, number)
}

// Says whether a line that could start a list is worth reading as an item, to see if it's a title.
fn is_worth_trying(file: [Line], at: Size) -> Bool {
  file[at].heading_number() is some(number)
    and number.names_part()
    and number.is_first()
    and nearby.number_below(file, at)?.names_part() == false
}

// A question may leave the answers to its sub-questions, but then it isn't just a phrase. `asks`
// says which items ask for an answer.
fn is_above_question(items: Outline, asks: [Bool], at: Size) -> Bool {
  next = items.get(at + 1) else return false
  if items[at].answer is not none or next.number?.names_part() != false { return false }
  asks[at + 1]
    or next.wording.has('?')
    or next.wording.bytes.last() is some('.' | ':') and items.get(at + 2)?.parent == at + 1
}

// A first title, and what comes below it.
data FirstTitle { number: Number, question: Number, next_title: Size }

fn FirstTitle.at(items: Outline, asks: [Bool], at: Size) -> FirstTitle? {
  number = try items[at].number
  if not number.names_part() or not is_above_question(items, asks, at) { return none }
  previous = items[..at].find_last_where(item => is_other_fellow(item, number))
  next_title = at + try items[at..].find_where(item => is_other_fellow(item, number))
  next = try items[next_title].number
  if not next.follows(number) or previous is not none and not number.is_first() { return none }

  // A hint such as "Part A: ____" may have the title's number. The title is the first that's
  // punctuated like the next one, or else just the first.
  is_alike = number.is_punctuated_like(next)
  for other in (previous else 0)..next_title {
    rival = items[other].number else continue
    if rival.is_same_number(number)
        and (other < at or is_above_question(items, asks, other))
        and (rival.is_punctuated_like(next), other < at) > (is_alike, false) {
      return none
    }
  }

  FirstTitle { number, question: try items[at + 1].number, next_title }
}

// Says whether the title ends an item above it. `later` has the items from the next title on.
fn FirstTitle.ends(self, item: Item, is_question: Bool, later: [Item]) -> Bool {
  outer = item.number else return is_question
  runs_on = @question.is_punctuated_like(outer)
    and @question.starts_with_digit() == outer.starts_with_digit()
    and (@question.follows(outer) or outer.ends_in_digits() and @question.is_after(outer))
    and not @question.is_inside(outer)
    and not outer.ends_in_zero()
  if runs_on or are_fellow_titles(@number, outer) { return true }
  if not is_question { return false }

  // The parts are a question's own if they're numbered apart from it, and its numbering goes on.
  @question.has_same(:series, outer) or not later.any(other => {
    other.number is some(number) and number.word == outer.word and number.continues(outer)
  })
}

// Returns where each first title goes, by the index of its line. That's relative to the item above,
// whose own depth may be wrong until an earlier first title is in its place.
fn places(file: [Line]) -> Map<Size, nesting.Place> {
  items = outline.read(file, is_original: true)
  asks = outline.which_are_questions(items)
  has_markers = items.any(item => item.answer is not none)
  var found = Map<Size, nesting.Place>()
  for at, item in items {
    title = FirstTitle.at(items, asks, at) else continue
    var outer = at - 1, depth = item.depth
    while outer > 0 {
      above = items[outer]
      is_question = asks[outer] or not has_markers and above.wording.ends_with(".")
      is_indented = file[item.span.start].indent > file[above.span.start].indent + 1
      is_other_title = above.number is some(number)
        and number.names_part()
        and not are_fellow_titles(number, title.number)
      if not is_question and (is_indented or is_other_title) { break }
      if title.ends(above, is_question, items[title.next_title..]) {
        depth = min(depth, above.depth)
      }

      outer = above.parent
    }

    found[item.span.start] = :ending(items[at - 1].depth - max(depth - 1, items[outer].depth))
  }

  found
}

// Reads the file with each possible first title as an item, and keeps those that prove to be one.
pub fn mark(edit file: List<Line>) {
  claim lines.has_same_text(file, old file)

  if file.all(line => line.heading_number()?.names_part() != true) { return }
  for at in 0..file.size { file[at].starts_item = is_worth_trying(file, at) }
  found = places(file)
  for at in 0..file.size {
    file[at].starts_item = found.has(at)
    file[at].first_title = found.get(at)
  }
}
