// Works out how deep each heading is. Numbers count for more than indentation, which editing
// spoils.
import ./numbering { Number }

// Where the first title of a series goes, since it has no earlier one to go beside.
pub type Place =
  | ending(count: Int)  // in an original, it ends this many of the open headings
  | at_depth(Int)       // in a copy, it's as deep as in the original

// What there is to go by for one heading.
pub data Clues {
  item: Size,
  number: Number?,
  indent: Int,
  depth: Int? = none,  // that of the same heading in the original
  first_title: Place? = none,
  has_answer: Bool = false,
}

// In these functions, `open` is the chain of headings from a top-level section down to the latest
// one, and the result is how many of them the new heading is inside.

fn deepest(open: [Clues], fits: fn(Number) -> Bool) -> Size? {
  open.find_last_where(outer => outer.number is some(number) and fits(number))
}

// Of the open headings that fit, finds the one whose indentation is closest, or else the deepest.
fn closest(open: [Clues], indent: Int, fits: fn(Number) -> Bool) -> Size? {
  var best: Size? = none
  for at, outer in open {
    number = outer.number else continue
    if not fits(number) { continue }
    if best is some(other) and (open[other].indent - indent).abs() < (outer.indent - indent).abs() {
      continue
    }

    best = at
  }

  best
}

fn is_count(number: Number) -> Bool { number.counts_questions() or number.is_bracketed_count() }

// Says whether an open heading is numbered this way. `1.` and `(1)` aren't, nor are `1.1` and `Q1`.
fn has_open_series(open: [Clues], number: Number) -> Bool {
  deepest(open, outer => {
    if number.counts_questions() {
      outer.counts_questions()
    } else {
      number.has_same(:series, outer)
    }
  }) is not none
}

// Leaves out the `(1)` or `Q1` below a 1.1, since a 1.2 is neither inside it nor beside it.
fn above_counts(open: [Clues]) -> [Clues] {
  dotted = open.find_where(
    outer => outer.number is some(n) and n.parts.size > 1 and not is_count(n)
  ) else return open
  gap = open[dotted..].find_where(outer => outer.number is some(n) and is_count(n)) else return open
  open[..dotted + gap]
}

// For a number such as 2.3, which may have been left over from where the question used to be.
fn level_of_dotted(open: [Clues], number: Number) -> Int {
  if deepest(open, outer => number.is_inside(outer)) is some(at) {
    // A 2.1.1 that comes after 2.2 has been moved there.
    var level = at + 1
    while open.get(level)?.number is some(outer) and 1 < outer.parts.size < number.parts.size {
      level += 1
    }

    return level
  }

  // Where sections are numbered 1.0 and 2.0, a 2.1 goes inside one.
  if deepest(open, outer => number.has_same(:style, outer) and outer.ends_in_zero()) is some(at)
      and not (is_count(number) and has_open_series(open, number)) {
    return if number.ends_in_zero() { at } else { at + 1 }
  }

  if deepest(open, outer => number.has_same(:style, outer)) is some(at) { return at }
  open.find_where(outer => outer.number is some(n) and n.parts.size > number.parts.size)
    else open.size
}

// For a number such as 2 or (b), which doesn't say what it's inside.
fn level_of_simple(open: [Clues], number: Number, indent: Int, has_dotted: Bool) -> Int {
  latest = open.last() else return 0
  is_indented_under_title = not latest.has_answer and indent > latest.indent + 1
  if is_indented_under_title and not has_dotted { return open.size }

  // A `2.` only goes on from a `(1)` if no heading is written its own way.
  may_differ = not has_open_series(open, number)
  previous = closest(open, indent, outer => {
    outer.parts.size == 1
      and outer.word == number.word
      and number.follows(outer)
      and (may_differ or number.is_punctuated_like(outer))
  })

  if previous is some(at) { return at }
  if number.is_first() and not latest.has_answer { return open.size }
  alike = closest(open, indent, outer => {
    number.has_same(:style, outer) and (may_differ or number.is_punctuated_like(outer))
  })

  if alike is some(at) {
    return if number.is_first() and indent > latest.indent { open.size } else { at }
  }

  if number.is_first() or not number.starts_with_digit() and number.word.is_empty() {
    return open.size
  }

  open.find_where(outer => outer.has_answer or outer.number is some(n) and n.parts.size > 1)
    else open.size
}

// Says whether one of the original's sections is still at the top level, as "1." is after "3.2".
fn is_moved_section(open: [Clues], number: Number) -> Bool {
  open.first()?.number?.has_same(:style, number) == true
}

// For a heading with no number. At the same indentation, it's still inside a numbered title. If
// nothing shows what it's inside, it goes beside the questions above.
fn level_by_indent(open: [Clues], indent: Int) -> Int {
  at = open.find_last_where(outer => {
    outer.indent < indent
      or outer.indent == indent and outer.number is not none and not outer.has_answer
  }) else return open.find_where(outer => outer.has_answer) else 0

  at + 1
}

// The headings that are open at some point in a file.
pub type Nest {
  open: List<Clues> = [],
  series: List<Number> = [],      // the first number of each series that it has had
  has_dotted: Bool,               // whether the file has numbers such as 2.3
  has_counts: Bool = false,       // whether one such as Q1 or (1) has started a level
  has_inner_parts: Bool = false,  // whether a first title has gone inside another heading
}

pub fn Nest.new(has_dotted: Bool) -> Nest { Nest { has_dotted } }

// Says whether a number such as Q1 or (1) starts a level of its own, as (a) would. Such a count may
// also run on from an earlier section.
fn Nest.starts_level(self, number: Number, depth: Int?) -> Bool {
  latest = @open.last() else return false
  if not is_count(number) or has_open_series(@open, number) { return false }
  number.ends_in_first()
    or @has_counts
    or depth is some(known) and known > @open.size
    or number.counts_questions() and not latest.has_answer
}

fn Nest.is_below_title(self) -> Bool {
  @open.last() is some(latest) and not latest.has_answer and latest.number?.names_part() == true
}

// A 1.2 that would be directly inside section 1 is inside that section's open part, if it has
// parts.
fn Nest.past_part(self, level: Int, heading: Clues) -> Int {
  is_part = level > 0 and @open.get(level)?.number?.names_part() == true
  has_parts = @has_inner_parts or heading.depth is some(depth) and depth > level + 1
  if is_part and has_parts and heading.number?.names_part() == false { level + 1 } else { level }
}

// Opens a heading. Returns the item that it's inside, or 0 for none, and its depth, from 1.
pub fn Nest.enter(edit self, heading: Clues) -> (Size, Int) {
  starts_level = heading.number is some(own) and @starts_level(own, heading.depth)
  if starts_level { @has_counts = true }
  level = match (heading.number, heading.depth) {
    _ if heading.first_title is some(:ending(count)) => max(@open.size - count, 0)
    _ if heading.first_title is some(:at_depth(depth)) and not @is_below_title() => depth - 1
    (none, some(depth)) => depth - 1
    (none, none) => level_by_indent(@open, heading.indent)
    (some(number), _) if number.parts.size > 1 and not starts_level => @past_part(
      level_of_dotted(if is_count(number) { @open[..] } else { above_counts(@open) }, number),
      heading,
    )
    // A copy that's numbered 1, 2, 3 throughout says nothing about depth.
    (some(number), some(depth)) if number.starts_with_digit() and not @has_dotted => depth - 1
    (some(number), some(1)) if is_moved_section(@open, number) => 0
    _ if starts_level => @open.size
    (some(number), _) => level_of_simple(@open, number, heading.indent, @has_dotted)
  }

  // A question that's added after (a) with no number stands in for it, so that (b) comes beside it.
  number = heading.number else @open.get(level)?.number
  if number is some(own) and not @has_had_series(own) { @series.push(own) }
  if heading.first_title is not none and level > 0 { @has_inner_parts = true }
  @open.truncate(level)
  parent = @open.last()?.item else 0
  @open.push(Clues { ..heading, number })
  (parent, @open.size)
}

// Records that the latest heading has an answer, and so isn't just a title.
pub fn Nest.note_answer(edit self) {
  if not @open.is_empty() { @open[@open.size - 1].has_answer = true }
}

pub fn Nest.has_had_series(self, number: Number) -> Bool {
  @series.any(first => number.has_same(:series, first))
}

pub fn Nest.numbers(self) -> List<Number> { @open.filter_map(heading => heading.number) }
