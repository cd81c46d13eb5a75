// Tells a figure at the start of a line, as in "14 March 2027", from a number of the outline. A
// change to a number is only called renumbering, so it takes evidence for a line to have one.
import ./lines { Heading, Line }
import ./nearby
import ./numbering { Number }

// A line that starts with a number or a figure, and what's around it.
pub type Context {
  number: Number,
  heading: Heading,
  is_asking: Bool,  // whether it starts a sentence that ends in a question mark
  is_fragment: Bool,  // whether it has no sentence, as a date or a title hasn't
  before: Text,  // the nearest line above that isn't blank
  above: Heading?,  // the latest heading
  earlier: List<Number>,  // the latest number of each kind among the headings
  next: Number?,  // that of the next line that looks like a heading
  is_marked: Bool,  // whether a marker comes before that line
  next_digits: Number?,  // the next number that starts with a digit, past any titles
  is_alone: Bool,  // whether it's inside the latest heading's, but no other heading has its kind
}

// Says whether it starts as "5.0 million pounds" does.
fn is_quantity(heading: Heading) -> Bool {
  heading.number?.is_plain() == true and heading.starts_in_lower_case()
}

// Only a line that's no quantity looks past those, or a long table of them would be slow.
fn next_with_digits(from: Heading, below: [Line]) -> Number? {
  for line in below {
    :heading(heading) = line.role else continue
    number = heading.number else continue
    if number.starts_with_digit() and (is_quantity(from) or not is_quantity(heading)) {
      return number
    }
  }

  none
}

// Says whether a line plainly starts an item with this kind of number, as "2.5 GHz" doesn't.
fn is_item_like(line: Line, number: Number) -> Bool {
  line.role is :heading(Heading { number: some(other), wording, .. })
    and other.has_same(:series, number)
    and (other.ends_in_first() or lines.ends_sentence(wording))
}

pub fn Context.of(file: [Line], at: Size, above: Heading?, take earlier: List<Number>) -> Context? {
  :heading(heading) = file[at].role else return none
  number = try heading.number
  end = file[lines.sentence_end(file, at)].text
  Context {
    number,
    heading,
    is_asking: end.ends_with("?"),
    is_fragment: heading.wording.is_empty() or not lines.ends_sentence(end),
    before: nearby.line_above(file, at).map(line => file[line].text) else "",
    above,
    earlier,
    next: nearby.next_heading(file, at)?.heading_number(),
    next_digits: if number.starts_with_digit() {
      next_with_digits(heading, file[at + 1..])
    } else {
      none
    },
    is_alone: above?.number is some(outer)
      and number.is_inside(outer)
      and not earlier.any(other => other.has_same(:series, number))
      and not file[at + 1..].any(line => is_item_like(line, number)),
    is_marked: nearby.has_marker(file, at),
  }
}

fn Context.is_led_into(self) -> Bool { @before.ends_with(":") }

// Says whether the outline has a number that's written like this one, or that it's inside.
fn Context.has_kin(self) -> Bool {
  @earlier.any(other => @number.has_same(:series, other) or @number.is_inside(other))
}

// Says whether it follows an earlier number, however the two are written.
fn Context.comes_next(self) -> Bool { @earlier.any(other => @number.follows(other)) }

fn Context.starts_series(self) -> Bool {
  (@next_digits else @next) is some(next)
    and next.has_same(:series, @number)
    and next.is_after(@number)
}

// Says whether it's between two numbers of its own kind, in order.
fn Context.is_between_items(self) -> Bool {
  @starts_series()
    and @earlier.any(other => @number.has_same(:series, other) and @number.is_after(other))
}

// Says whether the next number goes on from the earlier ones as if this one weren't there.
fn Context.is_passed_over(self) -> Bool {
  next = @next_digits else return false
  not next.is_after(@number) and @earlier.any(other => {
    @number.has_same(:series, other)
      and (next.has_same(:series, other) or next.is_inside(other))
      and next.is_after(other)
  })
}

// Says whether the next number only makes sense after this one.
fn Context.is_confirmed(self) -> Bool {
  next = @next else return false
  is_explained =
    @earlier.any(other => not other.is_title() and (next.continues(other) or next.is_inside(other)))
  if is_explained or not (next.continues(@number) or next.is_inside(@number)) { return false }

  // The lines of "Each server has:", "2 CPUs" and "3 Disks" are no list.
  is_specified = @is_led_into() and @is_fragment and not @is_marked and not @number.ends_in_first()
  next.is_inside(@number) and (@has_kin() or not @is_marked)
    or (@comes_next() or @starts_series()) and (@has_kin() or not is_specified)
}

fn Context.is_in_sequence(self) -> Bool {
  @earlier.any(other => @number.continues(other)) and not @is_passed_over() or @is_confirmed()
}

// Says whether the outline could have skipped to it, or have started again under a new heading.
fn Context.is_in_order(self) -> Bool {
  starts_again = @number.is_first() and @above?.number?.has_same(:series, @number) == false
  not @is_passed_over() and @earlier.any(other => {
    @number.is_inside(other) and (not @number.ends_in_zero() or @starts_series())
      or @number.has_same(:series, other) and (starts_again or @number.could_skip_from(other))
  })
}

// Says whether it could be the first number under a title such as `Section B Staff`.
fn Context.is_under_title(self) -> Bool {
  @above?.number?.is_title() == true
    and (@number.ends_in_first()
      or @has_kin()
      or not @is_fragment and (not @is_led_into() or @starts_series())
      or not lines.ends_sentence(@before))
}

// Says whether the line is a heading, even if the one above stops in mid-sentence, as a title does.
pub fn Context.fits_outline(self) -> Bool {
  if @heading.wording.is_empty()
      or @heading.starts_in_lower_case()
      or not @number.starts_with_digit() {
    return false
  }

  if @is_in_sequence() { return true }
  if @is_under_title() {
    return @is_in_order() or @starts_series() or @has_kin() and @comes_next()
  }

  @is_between_items()
}

// A colon may also end a title, or a field of a form that has no markers.
fn Context.is_item_after_colon(self) -> Bool {
  if @heading.wording.is_empty() { return false }
  is_in_title = @above?.number is some(outer)
    and (@number.is_inside(outer) or outer.ends_in_zero() and @number.parts[0] == outer.parts[0])
  has_items_below =
    @starts_series() or @next?.is_first() == true and @above?.number?.is_bare() == false
  is_in_title or not @is_marked and (has_items_below or not @number.is_bare())
}

// Says whether the line goes on with the wording above it, whatever that ends with.
fn Context.goes_on_with_wording(self, is_original: Bool) -> Bool {
  above = @above else return @is_in_introduction()
  if @heading.tag is not none or not @number.starts_with_figure() or @is_in_sequence() {
    return false
  }

  if @heading.starts_in_lower_case() and (@number.is_plain() or @number.is_in_parentheses()) {
    return not (@has_kin() and (@is_asking or above.starts_in_lower_case()))
  }

  has_words = not @heading.wording.is_empty()
  if has_words and not @number.is_plain() {
    is_lone_count =
      @number.is_in_parentheses() and not (@has_kin() or @number.is_first() or @starts_series())
    return @is_led_into() and @is_fragment and (@is_passed_over() or is_lone_count)
  }

  if @is_under_title() { return false }
  if @is_in_order() {
    is_stray = @is_alone and not @starts_series() and lines.ends_sentence(@before)
    return @is_fragment and (is_stray or @is_led_into() and not @is_item_after_colon())
  }

  // A copy's own sentence may be a question that was moved or added, and an original's can't.
  is_out_of_place = is_original
    and not @is_asking
    and lines.ends_sentence(@before)
    and not @number.ends_in_first()
    and not @starts_series()
  if @has_kin() {
    return @is_fragment and (@is_marked or not @is_between_items())
      or @is_led_into() and @is_passed_over()
      or is_out_of_place and not @number.is_bare() and (@is_marked or @is_passed_over())
  }

  if @starts_series() and not lines.ends_sentence(@before) { return false }
  if not @number.is_bare() { return @is_fragment or @is_led_into() or is_out_of_place }

  // A vendor may number an added question anyhow.
  @is_led_into() or not @is_asking or is_original and not @comes_next()
}

// Says whether it's part of the text above the first heading, which comes next.
fn Context.is_in_introduction(self) -> Bool {
  next = @next else return false
  is_first_next = next.ends_in_first() and (next.starts_with_digit() or next.is_title())
  is_first_next
    and not next.is_after(@number)
    and @number.is_plain()
    and not @number.ends_in_first()
    and @heading.tag is none
    and @is_fragment
    and not @is_marked
    and not @before.is_empty()
}

// Says whether a line with no tag in front starts with a figure, and so is no heading by itself.
pub fn Context.is_figure(self, is_in_answer: Bool, is_original: Bool) -> Bool {
  if not is_in_answer { return @goes_on_with_wording(is_original) }

  // It may start a question that has no number. In a copy, that's for the guide to say.
  is_original
    and @is_marked
    and not (@has_kin() or @comes_next() or @starts_series() or @heading.wording.has('?'))
    and @goes_on_with_wording(is_original: false)
}

// The same for a line of a vendor's answer that has no marker or questions below it. `is_known` is
// whether its words are like one of the original's wordings, and `is_usual` whether any heading
// above has its kind of number.
pub fn Context.is_figure_in_answer(self, is_known: Bool, is_usual: Bool) -> Bool {
  if not @number.is_plain() or @heading.tag is not none or @is_asking { return false }
  if is_known and not @number.is_bare() { return false }
  not is_usual or not @earlier.any(other => @number.continues(other)) or @is_passed_over()
}

// The same for what follows a tag, as in "[SLA-2] 24 Hour support is provided."
pub fn Context.is_figure_after_tag(self) -> Bool {
  if not @number.is_plain() or @is_in_sequence() or @is_in_order() { return false }

  // Failing that, it takes two signs of a number.
  is_dotted = @number.is_numeric() and not @number.is_bare()
  is_placed = @number.ends_in_first() or @starts_series()
  [is_dotted, @is_asking, is_placed].count(sign => sign) < 2
}
