// What the lines around a number say about it. The rest of the module weighs that.
part of figures

// A line that starts with a number or a figure, and what's around it.
type Context {
  number: Number,
  heading: Heading,
  is_asking: Bool,  // whether it starts a sentence that ends in a question mark
  is_fragment: Bool,  // whether it has no sentence, as a date or a title hasn't
  before: Text,  // the nearest line above that isn't blank
  above: Heading?,  // the latest heading
  earlier: List<Number>,  // the latest number of each kind among the headings
  next: Number?,  // that of the next line that looks like a heading
  is_marked: Bool,  // whether a marker comes before that line
  next_digits: Number?,  // the next number that starts with a digit, past any titles
  is_alone: Bool,  // whether it's inside the latest heading's, but no other heading has its kind
}

// Says whether it starts as "5.0 million pounds" does.
fn is_quantity(heading: Heading) -> Bool {
  heading.number?.is_plain() == true and heading.starts_in_lower_case()
}

// Only a line that's no quantity looks past those, or a long table of them would be slow.
fn next_with_digits(from: Heading, below: [Line]) -> Number? {
  for line in below {
    :heading(heading) = line.role else continue
    number = heading.number else continue
    if number.starts_with_digit() and (is_quantity(from) or not is_quantity(heading)) {
      return number
    }
  }

  none
}

// Says whether a line plainly starts an item with this kind of number, as "2.5 GHz" doesn't.
fn is_item_like(line: Line, number: Number) -> Bool {
  line.role is :heading(Heading { number: some(other), wording, .. })
    and other.has_same(:series, number)
    and (other.ends_in_first() or lines.ends_sentence(wording))
}

fn Context.of(file: [Line], at: Size, above: Heading?, take earlier: List<Number>) -> Context? {
  :heading(heading) = file[at].role else return none
  number = try heading.number
  end = file[lines.sentence_end(file, at)].text
  Context {
    number,
    heading,
    is_asking: end.ends_with("?"),
    is_fragment: heading.wording.is_empty() or not lines.ends_sentence(end),
    before: nearby.line_above(file, at).map(line => file[line].text) else "",
    above,
    earlier,
    next: nearby.next_heading(file, at)?.heading_number(),
    next_digits: if number.starts_with_digit() {
      next_with_digits(heading, file[at + 1..])
    } else {
      none
    },
    is_alone: above?.number is some(outer)
      and number.is_inside(outer)
      and not earlier.any(other => other.has_same(:series, number))
      and not file[at + 1..].any(line => is_item_like(line, number)),
    is_marked: nearby.has_marker(file, at),
  }
}

fn Context.is_led_into(self) -> Bool { @before.ends_with(":") }

// Says whether the outline has a number that's written like this one, or that it's inside.
fn Context.has_kin(self) -> Bool {
  @earlier.any(other => @number.has_same(:series, other) or @number.is_inside(other))
}

// Says whether it follows an earlier number, however the two are written.
fn Context.comes_next(self) -> Bool { @earlier.any(other => @number.follows(other)) }

fn Context.starts_series(self) -> Bool {
  (@next_digits else @next) is some(next)
    and next.has_same(:series, @number)
    and next.is_after(@number)
}

// Says whether it's between two numbers of its own kind, in order.
fn Context.is_between_items(self) -> Bool {
  @starts_series()
    and @earlier.any(other => @number.has_same(:series, other) and @number.is_after(other))
}

// Says whether the next number goes on from the earlier ones as if this one weren't there.
fn Context.is_passed_over(self) -> Bool {
  next = @next_digits else return false
  not next.is_after(@number) and @earlier.any(other => {
    @number.has_same(:series, other)
      and (next.has_same(:series, other) or next.is_inside(other))
      and next.is_after(other)
  })
}

// Says whether the next number only makes sense after this one.
fn Context.is_confirmed(self) -> Bool {
  next = @next else return false
  is_explained =
    @earlier.any(other => not other.is_title() and (next.continues(other) or next.is_inside(other)))
  if is_explained or not (next.continues(@number) or next.is_inside(@number)) { return false }

  // The lines of "Each server has:", "2 CPUs" and "3 Disks" are no list.
  is_specified = @is_led_into() and @is_fragment and not @is_marked and not @number.ends_in_first()
  next.is_inside(@number) and (@has_kin() or not @is_marked)
    or (@comes_next() or @starts_series()) and (@has_kin() or not is_specified)
}

fn Context.is_in_sequence(self) -> Bool {
  @earlier.any(other => @number.continues(other)) and not @is_passed_over() or @is_confirmed()
}

// Says whether the outline could have skipped to it, or have started again under a new heading.
fn Context.is_in_order(self) -> Bool {
  starts_again = @number.is_first() and @above?.number?.has_same(:series, @number) == false
  not @is_passed_over() and @earlier.any(other => {
    @number.is_inside(other) and (not @number.ends_in_zero() or @starts_series())
      or @number.has_same(:series, other) and (starts_again or @number.could_skip_from(other))
  })
}

// Says whether it could be the first number under a title such as `Section B Staff`.
fn Context.is_under_title(self) -> Bool {
  @above?.number?.is_title() == true
    and (@number.ends_in_first()
      or @has_kin()
      or not @is_fragment and (not @is_led_into() or @starts_series())
      or not lines.ends_sentence(@before))
}
