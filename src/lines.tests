fn roles(file: Str) -> Text {
  read(file)
    .map(line => match line.role {
      :blank => "blank"
      :prose => "prose"
      :typed => "typed"
      :heading(heading) => "heading({heading.tag else ""}:{heading.wording})"
      :marker(answer) => "marker({answer})"
    })
    .join(" ")
}

test "tells headings, markers and prose apart" {
  expect roles("Title\n\n1. [SEC-1] Why?\n  ANSWER :  Just   so\n  [x] Yes")
    == "prose blank heading(SEC-1:Why?) marker(Just so) prose"
  expect roles("[SEC-1] 1. Why?\n[SEC-2] How?") == "heading(SEC-1:Why?) heading(SEC-2:How?)"
}

test "finds a marker on the question's own line" {
  expect roles("1. Why? Answer: Because") == "heading(:Why?) marker(Because)"
  expect roles("1.3 Answer: Yes") == "heading(:) marker(Yes)"
  expect roles("3. Response: who leads?") == "heading(:Response: who leads?)"
  expect roles("Which? A: Paris B: Rome") == "prose"
  expect roles("Write after the word Answer: below") == "prose"
  expect roles("Answer: No. Answer: 42") == "marker(No. Answer: 42)"
}

test "A: is a marker only in a file that has no other" {
  expect roles("Q1: Why?\nA: Because") == "heading(:Why?) marker(Because)"
  expect roles("Answer: Two sites\nA: London") == "marker(Two sites) prose"
}

test "a number in the middle of a wrapped question is prose" {
  file = each(
    "1.1 Do you hold a SOC\n2 Type II report?",
    "1.1 Do you use TLS\n1.2 or higher?",
    "1.1 Have all of your payment systems been assessed against PCI DSS\n4.0 Level 1?",
  )
  expect read(file)[1].role == :prose
}

test "a number after a title or an answer is a heading" {
  file = each("1. Audit\n1.1 who?", "1. Audit\n7.3 Who?", "1. Audit\nAnswer: no\n2 Staff")
  expect read(file).last()?.role is some(:heading(_))
}

test "copes with a byte-order mark, any line ending, tabs and no-break spaces" {
  found = read("\u{feff}1. A\r\n \t2.\u{a0}B\r\u{a0}c\n")
  expect found.map(line => "{line.number} {line.indent} {line.text}")
    == ["1 0 1. A", "2 8 2. B", "3 1 c"]
}

test "the next item of a list in lower case is not a wrapped line" {
  expect read("1. paris\n2. rome")[1].role is :heading(_)
}

test "a bare 2 in mid-sentence doesn't come next after Section 1" {
  expect read("Section 1: Audit\nQ1: Attach your SOC\n2 Type II report.")[2].role == :prose
}
