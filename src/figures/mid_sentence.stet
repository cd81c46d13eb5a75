// Finds a number of any sort that only starts a line because a sentence was wrapped there.
part of figures

fn Context.is_mid_sentence(self, latest_digits: Number?) -> Bool {
  @heading.tag is none
    and (latest_digits is some(latest) and @is_wrapped_figure(latest)
      or not @has_neighbor() and @reads_on())
}

// Says whether its digits go on with an unfinished sentence, as in "Do you hold a SOC" and then
// "2 Type II report?". `latest` is the number of the last heading that started with a digit.
fn Context.is_wrapped_figure(self, latest: Number) -> Bool {
  if lines.ends_sentence(@before) or not @number.starts_with_digit() { return false }
  is_list_item =
    @number.written != @number.parts.join(".") and (@number.is_first() or @number.follows(latest))
  if is_list_item or @number.is_inside(latest) { return false }
  @looks_like_prose() or @before.size >= lines.long_line and not @number.follows(latest)
}

fn Context.looks_like_prose(self) -> Bool {
  @number.is_bare() or @heading.starts_in_lower_case() or @heading.wording.is_empty()
}

// Says whether it goes on from an earlier number, or the next goes on from it.
fn Context.has_neighbor(self) -> Bool {
  @earlier.any(other => @number.continues(other))
    or @next is some(next) and next.parts.size >= @number.parts.size and next.continues(@number)
}

// Lists the numbers that stand inside a text, as in "on (a) disks and (b) tapes".
fn inline_numbers(text: Str) -> List<Number> {
  text.words()
    .filter_map(word => numbering.split_number(word)?.0)
    .filter(number => number.is_in_parentheses())
}

// Says whether the line reads like the rest of the one above, even if its number is a letter.
fn Context.reads_on(self) -> Bool {
  is_unfinished = not lines.ends_sentence(@before)

  // A sub-question may have a list of its own, as in "(a) Do you encrypt (a) disks and (b) tapes?".
  later = inline_numbers(@heading.wording)
  starts_own_list = later.any(other => other.parts == @number.parts)
  if inline_numbers(@before).any(earlier => @number.continues(earlier))
      or later.any(other => other.continues(@number)) and not starts_own_list {
    return is_unfinished
  }

  // A colon may lead into "99.9 percent" or "(2) days".
  is_decimal_or_count =
    @number.is_numeric() and (@number.parts.size > 1 or @number.is_in_parentheses())
  if is_decimal_or_count and @heading.starts_in_lower_case() {
    return is_unfinished or @is_led_into()
  }

  is_unfinished
    and not @number.ends_in_first()
    and (@looks_like_prose() or @before.size >= lines.long_line)
}
