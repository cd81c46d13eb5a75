import csv
import ./guide

fn vendors_of(original: Outline, copies: [Text]) -> List<Vendor> {
  reader = guide.Guide.new(original)
  List.filled_by(copies.size, at => Vendor {
    name: "v{at}",
    reconciled: reconcile.reconcile(original, reader.read_copy(copies[at])),
  })
}

// The sheet's rows below the first, each with a `|` between its cells.
fn printed(original_text: Str, copies: [Text]) -> List<Text> {
  original = guide.read_original(original_text)
  csv.rows(text(original, vendors_of(original, copies)), ',')[1..].map(cells => cells.join("|"))
}

test "a status is the first that fits, and all but `answered` are to review" {
  (returned, expected) = each(
    ("1. [T-1] Insured?\nAnswer: Yes", "0|answered||Yes"),
    ("7. [T-1] Insured?\nAnswer: Yes", "0|answered|! renumbered 7|Yes"),
    ("[T-1] Insured?\nAnswer: Yes", "0|answered|! number removed|Yes"),
    ("1. [T-1] Insured?\nAnswer: ! no answer", "0|answered||! no answer"),
    ("7. [T-1] Insured?\nAnswer:", "1|no answer|! renumbered 7\n! no answer|"),
    ("1. Insured?\nAnswer:", "1|check|! tag removed\n! no answer|"),
    ("1. [T-2] Insured?\nAnswer: Yes", "1|check|! tag is now [T-2]|Yes"),
    ("", "1|removed|! REMOVED|"),
    (
      "1. Insured?\nAnswer: Yes\n1. Insured?\nAnswer: No",
      "1|to place|! TO PLACE: see the leftovers for 1 (line 1) or 1 (line 3)|",
    ),
  )

  expect printed("1. [T-1] Insured?\nAnswer:", [returned])[0]
    == "1|1. [T-1] Insured?|1. [T-1] Insured?||{expected}"
}

test "a renumbered title has no status, and each item is in its top-level section" {
  asked = "\n1. Data\n1.1 Keys\n1.1.1 Rotated?\nAnswer: [How]\n\n[When]"
  expect printed(asked, ["2. Data\n2.1 Keys\n2.1.1 Rotated?\nAnswer: > Yes\n\nDaily"]) == [
    "2|1. Data|1. Data||0||! renumbered 2|",
    "3|1. Data|1.1 Keys||0||! renumbered 2.1|",
    "4|1. Data|1.1.1 Rotated?|[How]\n\n[When]|0|answered|! renumbered 2.1.1|> Yes\n\nDaily",
  ]
}

test "the introduction is line 1 and has no section, and has a row if any file has one" {
  asked = "1. Insured?\nAnswer:"
  expect printed(asked, [asked]).size == 1
  expect printed("\n\nForm\n{asked}", ["Form\n{asked}"])[0] == "1||Form||0|||"
  expect printed(asked, [asked, "Draft\n{asked}"])[0] == `1||||1||||check|! REWORDED: {+Draft+}|`
}

test "repeats go below their item and other leftovers last, by vendor and then as in the copy" {
  asked = "1. Have you had a breach?\nAnswer:\n2. Who audits the accounts?\nAnswer:\n"
  extras = """
    3. Pens?
    Answer: #1
    4. Who audits the UK accounts?
    Answer: #2
    5. Have you had a minor breach?
    Answer: #3
    6. Ink?
    Answer: #4
    7. Have you had a major breach?
    Answer: #5
    """
  rows = printed("Form\n{asked}", ["a", "b"].map(name => asked + extras.replace("#", name)))
  expect rows.map(row => {
    cells = row.split('|').list()
    [0, 1, 2, 7, 10].map(at => cells[at].first_bytes(4)).join("|")
  })
    == [
      "1||Form||",
      "2|1. H|1. H||", "2|1. H||a3|", "2|1. H||a5|", "2|1. H|||b3", "2|1. H|||b5",
      "4|2. W|2. W||", "4|2. W||a2|", "4|2. W|||b2",
      "|Left||a1|", "|Left||a4|", "|Left|||b1", "|Left|||b4",
    ]
}

test "an answer with no question has its own row, and the answer above it is to check" {
  expect printed("1. Insured?\nAnswer:", ["1. Insured?\nAnswer: Yes\nAnswer: No"]) == [
    "1|1. Insured?|1. Insured?||1|check|! another answer follows: see the leftovers for line 3|Yes",
    "|Leftovers|||1|leftover|* line 3:\n! an answer with no question, at the top level|No",
  ]
}
