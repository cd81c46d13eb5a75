fn number(text: Str) -> Number { (split_number(text) else panic("not a number")).0 }

fn parts_and_rest(line: Str) -> Text {
  (found, rest) = split_number(line) else return "prose"
  "{found.parts.join("/")} {rest}"
}

test "reads the usual kinds of number" {
  expect parts_and_rest("2. Continuity") == "2 Continuity"
  expect parts_and_rest("2.Continuity") == "2 Continuity"
  expect parts_and_rest("2 Continuity") == "2 Continuity"
  expect parts_and_rest("3.1.4 Do you?") == "3/1/4 Do you?"
  expect parts_and_rest("3.1(a) at rest") == "3/1/a at rest"
  expect parts_and_rest("(iv) in transit") == "iv in transit"
  expect parts_and_rest("b) backups") == "b backups"
  expect parts_and_rest("A.1 Name") == "A/1 Name"
  expect parts_and_rest("Q12: Name") == "Q/12 Name"
  expect parts_and_rest("Section IV: Audit") == "IV Audit"
  expect parts_and_rest("1.2") == "1/2 "
  expect number("Section 2: Audit").name() == "Section 2"
}

test "prose isn't a number" {
  line = each(
    "",
    "30 days",
    "A list",
    "e.g. AES",
    "No. Never",
    "24x7 Support",
    "B: backup",
    "...",
    "(2 Sites",
    "Section 2 of the Act",
    "Part of it",
    "é. Non",
    "99999999999999999999. Many",
  )
  expect parts_and_rest(line) == "prose"
}

test "knows which number comes next" {
  expect number("2.4").follows(number("2.3")) and number("3.").follows(number("2.3"))
  expect not number("2.5").follows(number("2.3")) and not number("3.4").follows(number("2.3"))
  expect number("(i)").follows(number("(h)")) and number("(ii)").follows(number("(i)"))
  expect number("XX.").follows(number("XIX.")) and not number("B.").follows(number("a."))
  expect number("2.3").is_inside(number("2.")) and not number("2.").is_inside(number("2."))
  expect number("(a)").is_first() and number("i.").is_first() and not number("2.1").is_first()
  expect number("(b)").has_same(:style, number("f."))
    and not number("1.").has_same(:style, number("Section 1"))
}

fn shared_kinds(a: Str, b: Str) -> Text {
  Kind.all.filter(kind => number(a).has_same(kind, number(b))).map(kind => kind.name).join(" ")
}

test shared_kinds {
  "1.", "(a)"     => ""
  "1.", "2 March" => "style"
  "1.", "2)"      => "style form"
  "Q1.", "1.1"    => "style form"
  "1.0", "1.1"    => "style form series"
  "1.1", "2.3"    => "style form series rank"
}

test "the number and the rest make up the line" (start: u8, text: Text) {
  line = "{["", "1.", "(a) ", "Section 2"][start % 4]}{text}"
  if split_number(line) is some((found, rest)) {
    expect line.starts_with(found.written) and line.ends_with(rest)
    expect line[found.written.size..line.size - rest.size].is_blank()
  }
}
