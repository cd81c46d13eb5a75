// Tells a figure at the start of a line, as in "14 March 2027", from a number of the outline. A
// change to a number is only called renumbering, so it takes evidence for a line to have one.
//
// It's decided in three steps, and a later one overrules an earlier:
// 1. `mark` goes by the file's own numbering, as its lines are read.
// 2. For a copy, the guide then goes by the original's wordings, and may decide either way. That's
//    in guide/known_figures.stet.
// 3. As the outline is built, a number that's left in an answer block may still be a figure.
//    `is_figure_in_answer` and `is_figure_in_hint` are asked if nothing else makes it a heading.
part figures/context, figures/mid_sentence

import ./latest { Latest }
import ./lines { Heading, Line }
import ./nearby
import ./numbering { Number }

// What comes before a line.
data Above {
  heading: Heading? = none,  // the latest one
  numbers: Latest = Latest.of_each(:rank),  // the headings' numbers
  digits: Number? = none,  // the last of those to start with a digit, even if an `A.1` replaced it
  is_in_answer: Bool = false,  // whether there's a marker below that heading
}

// Makes wording of each number that's only a figure, as far as the file itself shows.
pub fn mark(edit file: List<Line>, is_original: Bool) {
  claim lines.has_same_text(file, old file)

  var above = Above {}
  for at in 0..file.size {
    if file[at].role is :marker(_) { above.is_in_answer = true }
    if is_figure(file, at, above, is_original) {
      if file[at].starts_with_tag() { file[at].keep_figure() } else { file[at].make_prose() }
    }

    :heading(heading) = file[at].role else continue
    above.is_in_answer = false
    above.heading = heading
    number = heading.number else continue
    if number.starts_with_digit() { above.digits = number }
    above.numbers.note(number, at)
  }
}

// The first of these rules that applies decides.
fn is_figure(file: [Line], at: Size, above: Above, is_original: Bool) -> Bool {
  if file[at].role is not :heading(_) { return false }

  // In a copy's answer, it's left to the later steps.
  is_after_tag = file[at].starts_with_tag()
  if above.is_in_answer and not is_original and not is_after_tag { return false }

  context = Context.of(file, at, above.heading, above.numbers.numbers()) else return false
  if is_after_tag { return context.is_figure_after_tag() }
  if above.is_in_answer { return context.starts_unnumbered_question() }
  if context.goes_on_with_wording(if is_original { :strict } else { :loose }) { return true }
  if context.fits_outline() { return false }
  at > 0 and file[at - 1].role is not :blank and context.is_mid_sentence(above.digits)
}

// Says whether a figure below one of the original's markers starts a question that has no number,
// as in "24 Hour support is provided." The marker has ended the wording above, so a sentence here
// is an item either way, and being out of order isn't enough to cost it its number.
fn Context.starts_unnumbered_question(self) -> Bool {
  @is_marked
    and not (@has_kin() or @comes_next() or @starts_series() or @heading.wording.has('?'))
    and @goes_on_with_wording(:loose)
}

// Says whether the line is a heading, even if the one above stops in mid-sentence, as a title does.
fn Context.fits_outline(self) -> Bool {
  if @heading.wording.is_empty()
      or @heading.starts_in_lower_case()
      or not @number.starts_with_digit() {
    return false
  }

  if @is_in_sequence() { return true }
  if @is_under_title() {
    return @is_in_order() or @starts_series() or @has_kin() and @comes_next()
  }

  @is_between_items()
}

// A colon may also end a title, or a field of a form that has no markers.
fn Context.is_item_after_colon(self) -> Bool {
  if @heading.wording.is_empty() { return false }
  is_in_title = @above?.number is some(outer)
    and (@number.is_inside(outer) or outer.ends_in_zero() and @number.parts[0] == outer.parts[0])
  has_items_below =
    @starts_series() or @next?.is_first() == true and @above?.number?.is_bare() == false
  is_in_title or not @is_marked and (has_items_below or not @number.is_bare())
}

// How far a file's numbers can be trusted to be in order. If they can, even a whole sentence is
// wording when its number is out of place. If not, it may be a question that was moved or added.
type Order = strict | loose

// Says whether the line goes on with the wording above it, whatever that ends with.
fn Context.goes_on_with_wording(self, order: Order) -> Bool {
  above = @above else return @is_in_introduction()
  is_plainly_item =
    @heading.tag is not none or not @number.starts_with_figure() or @is_in_sequence()
  if is_plainly_item { return false }

  // "5.0 million" and "(12) working days" are wording, unless the outline has items like them.
  if @heading.starts_in_lower_case() and (@number.is_plain() or @number.is_in_parentheses()) {
    return not (@has_kin() and (@is_asking or above.starts_in_lower_case()))
  }

  if not @number.is_plain() and not @heading.wording.is_empty() { return @is_punctuated_figure() }

  // What's left is a plain figure before a capital, as in "14 March", or one that's alone on its
  // line. The better its place in the outline, the more it takes to make it wording.
  if @is_under_title() { return false }
  if @is_in_order() { return @is_figure_despite_order() }
  if @has_kin() { @is_figure_despite_kin(order) } else { @is_figure_without_kin(order) }
}

// With a number's own punctuation, as in "(12) Working days", it's only wording if it's a phrase
// after a colon, and the numbers around it rule it out.
fn Context.is_punctuated_figure(self) -> Bool {
  is_lone_count =
    @number.is_in_parentheses() and not (@has_kin() or @number.is_first() or @starts_series())
  @is_led_into() and @is_fragment and (@is_passed_over() or is_lone_count)
}

// A number that the outline could skip to is only wording in a phrase, such as "2.5 GHz" below
// "2. Each server runs at:".
fn Context.is_figure_despite_order(self) -> Bool {
  is_stray = @is_alone and not @starts_series() and lines.ends_sentence(@before)
  @is_fragment and (is_stray or @is_led_into() and not @is_item_after_colon())
}

// Says whether it follows a whole sentence, and nothing but its look makes it a number.
fn Context.is_out_of_place(self, order: Order) -> Bool {
  order == :strict
    and not @is_asking
    and lines.ends_sentence(@before)
    and not @number.ends_in_first()
    and not @starts_series()
}

// Judges a number that's written like the outline's, but that the outline couldn't skip to, as in
// "99.9 Percent uptime is required." below 1.2.
fn Context.is_figure_despite_kin(self, order: Order) -> Bool {
  @is_fragment and (@is_marked or not @is_between_items())
    or @is_led_into() and @is_passed_over()
    or @is_out_of_place(order) and not @number.is_bare() and (@is_marked or @is_passed_over())
}

// Judges a number that's like none of the outline's so far.
fn Context.is_figure_without_kin(self, order: Order) -> Bool {
  // It may start a new level below a title.
  if @starts_series() and not lines.ends_sentence(@before) { return false }
  if not @number.is_bare() {
    return @is_fragment or @is_led_into() or @is_out_of_place(order)
  }

  // A bare one needs a question after it, which a vendor may number anyhow.
  @is_led_into() or not @is_asking or order == :strict and not @comes_next()
}

// Says whether it's part of the text above the first heading, which comes next.
fn Context.is_in_introduction(self) -> Bool {
  next = @next else return false
  is_first_next = next.ends_in_first() and (next.starts_with_digit() or next.is_title())
  is_first_next
    and not next.is_after(@number)
    and @number.is_plain()
    and not @number.ends_in_first()
    and @heading.tag is none
    and @is_fragment
    and not @is_marked
    and not @before.is_empty()
}

// Says whether what follows a tag is a figure, as in "[SLA-2] 24 Hour support is provided."
fn Context.is_figure_after_tag(self) -> Bool {
  if not @number.is_plain() or @is_in_sequence() or @is_in_order() { return false }

  // Failing that, it takes two signs of a number.
  is_dotted = @number.is_numeric() and not @number.is_bare()
  is_placed = @number.ends_in_first() or @starts_series()
  [is_dotted, @is_asking, is_placed].count(sign => sign) < 2
}

// Judges a line of a vendor's answer that has no marker or questions below it. `around` has the
// numbers of the headings that it's inside, and `is_usual` is whether any heading above is in
// series with it.
pub fn is_figure_in_answer(file: [Line], at: Size, around: [Number], is_usual: Bool) -> Bool {
  context = Context.of(file, at, none, around) else return false
  number = context.number
  if not number.is_plain() or context.heading.tag is not none or context.is_asking { return false }
  if file[at].known is not none and not number.is_bare() { return false }
  not is_usual or not around.any(other => number.continues(other)) or context.is_passed_over()
}

// The same for a line of one of the original's hints, such as "2.5 million)".
pub fn is_figure_in_hint(heading: Heading) -> Bool {
  heading.number is some(number)
    and (number.is_bare() or number.starts_with_digit() and heading.starts_in_lower_case())
}
