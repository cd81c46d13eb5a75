// Tells the letters I, V and X from Roman numerals. As a numeral, the I of `Part I` would start a
// list, and be of another kind than the H and the J around it.
import ./lines { Line }
import ./nearby
import ./numbering { Number }

// A small letter such as `(h)` is seldom a title's, so it needs questions on both sides.
fn may_be_title(file: [Line], at: Size, number: Number, above: Number?) -> Bool {
  number.is_title()
    or nearby.number_below(file, at)?.ends_in_digits() == true
      and not (above is some(earlier) and number.follows(earlier))
}

fn is_same_or_next(line: Line, number: Number) -> Bool {
  line.heading_number() is some(other)
    and other.is_punctuated_like(number)
    and (other.parts == number.parts or other.follows(number))
}

// Says whether the next Roman numeral comes below it, before its own number or the next letter.
pub fn goes_on_in_numerals(number: Number, below: [Line]) -> Bool {
  for line in below {
    // Another list may start in mid-line, as in "Answer: I. Fire".
    if line.text.contains(" {number.written} ") { return false }

    // `H.` may have sections `I.` and `II.`, but in `Part H` a `Part II` can only be a list's.
    if line.role is :marker(_) and number.names_part() { return false }
    if is_same_or_next(line, number) and line.heading_number() is some(next) {
      return next.follows(number) and not next.is_letter_after(number)
    }
  }

  false
}

// Lists the titles whose I, V or X is a letter, since one above has the letter before it.
pub fn find_letters(file: [Line]) -> List<Size> {
  var found = List<Size>(), titles = List<Number>(), above: Number? = none
  for at, line in file {
    number = line.heading_number() else continue
    if not number.ends_in_digits() and may_be_title(file, at, number, above) {
      // A blank such as "I. ____" is an option.
      if number.is_roman()
          and not line.text.contains("__")
          and titles.any(title => number.is_letter_after(title))
          and not goes_on_in_numerals(number, file[at + 1..]) {
        found.push(at)
      }

      titles.push_unique(number)
    }

    above = number
  }

  found
}

// Says whether a vendor's own `I.` in part H is a list of one item, and no part that was added.
pub fn is_list_of_one(file: [Line], at: Size, number: Number) -> Bool {
  below = file[at + 1..]
  if below.first_where(line => line.heading_number()?.is_letter == true) is some(title)
      and title.heading_number()?.is_same_number(number) == true {
    return true
  }

  has_new_question = nearby.next_heading(file, at) is some(next) and next.known is none
  file[at - 1].text.ends_with(":") and not number.names_part() and not has_new_question
}

// Says whether a line is the next title, though its number also follows a list's, as `Part C` does
// after the options `A.` and `B.`. `around` has the numbers of the headings that the list is in.
pub fn is_title_below_list(
  file: [Line],
  at: Size,
  listed: Number,
  around: [Number],
  is_original: Bool,
) -> Bool {
  number = file[at].heading_number() else return false
  number.is_title()
    and around.any(outer => number.follows(outer) and number.has_same(:series, outer))
    and (not number.is_punctuated_like(listed) or is_original and is_past_options(file, at, number))
}

// A `C.` below `A.` and `B.` needs a question below it. It also has to be set apart from them, or
// be the last `C.` before `D.`.
fn is_past_options(file: [Line], at: Size, number: Number) -> Bool {
  below = file[at + 1..]
  if nearby.number_below(file, at)?.has_same(:style, number) != false { return false }
  option = file[..at].find_last_where(
    line => line.heading_number() is some(item) and number.follows(item)
  ) else return false
  next = below.first_where(line => is_same_or_next(line, number))?.heading_number()
  file[at].indent < file[option].indent
    or file[at - 1].role is :blank and option > 0 and file[option - 1].role is not :blank
    or next?.follows(number) == true
}
