// Takes headings such as " 1.1?", with their indentation, and with "?" if they have an answer.
fn depths_of(headings: Str) -> Text {
  var nest = Nest.new(has_dotted: headings.contains("1.1") or headings.contains("Q1"))
  var depths = List<Text>()
  for heading in headings.split('|') {
    number = numbering.split_number(heading.trim().trim_suffix("?")).map(found => found.0)
    indent = heading.size - heading.trim_start().size
    (_, depth) = nest.enter(Clues { item: depths.size + 1, number, indent })
    if heading.ends_with("?") { nest.note_answer() }
    depths.push("{depth}")
  }

  depths.join(" ")
}

test "dotted numbers give the depth, whatever the indentation" {
  expect depths_of("    1.|1.1|      1.1.1?|  1.2?|        2.|2.1?") == "1 2 3 2 1 2"
}

test "a question that kept its old number stays in its new section" {
  expect depths_of("1.|1.1?|2.4?|1.2?|2.|1.3?|2.1?") == "1 2 2 2 1 2 2"
  expect depths_of("2.|2.1|2.2|2.1.1?|2.2.1?|2.3") == "1 2 2 3 3 2"
}

test "letters and roman numerals nest by their style" {
  expect depths_of("1.|1.1|(a)|(i)?|(ii)?|(b)?|1.2?|2.") == "1 2 3 4 4 3 2 1"
  expect depths_of("1.|(g)?|(h)?|(i)?|(j)?") == "1 2 2 2 2"
  expect depths_of("Part A|1.?|2.?|Part B|3.?|(a)?|4.?") == "1 2 2 1 2 3 2"
}

test "plain numbers nest by restarting, and by indentation" {
  expect depths_of("1.|1.?|2.?|3.?|2.|1.?") == "1 2 2 2 1 2"
  expect depths_of("1.|  1.?|2.|  2.?|  3.?|3.") == "1 2 1 2 2 1"
  expect depths_of("1.|Q1.?|Q2.?|2.|Q3.?") == "1 2 2 1 2"
}

test "headings with no number nest by indentation" {
  expect depths_of("1.|x?|x?|  x?|2.|  x?") == "1 2 2 3 1 2"
}

test "a section may be numbered 1.0" { expect depths_of("1.0|1.1?|1.2?|2.0|2.1?") == "1 2 2 1 2" }

test "a count starts a level below any other kind of number, unless it's only a slip" {
  expect depths_of("1.|Q1?|(1)?|(2)?|Q2?|(1)?|2.") == "1 2 3 3 2 3 1"
  expect depths_of("1.?|2)?|3.?|4)?") == "1 1 1 1"
  expect depths_of("1.|1.1?|Q2?|1.3?") == "1 2 2 2"
}
