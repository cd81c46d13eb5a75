// A heading is found, and a change to it is shown with the answers inside it.
import server/scenarios
import ../test_helpers/command { expect_in_report, expect_report }

test "a softened heading is shown though the original has a blank to fill above it" with scenarios {
  original = "1. Insured?\nAnswer: ____\n2. At all sites:\n(a) Who guards them?\nAnswer:"
  returned = "1. Insured?\nAnswer: Yes\n2. At most sites:\n(a) Who guards them?\nAnswer: Us"
  expect_in_report(original, returned, [
    "2 of 2 answered, 1 reworded",
    `! REWORDED: At [-all-] {+most+} sites:`,
    "! inside reworded 2",
  ])
}

test "a softened heading is found below an answer with no full stop" with scenarios {
  original = """
    Part A Cover
    1. Are you insured?
    Answer:
    Part B Security
    2. Guards
    2.1 Are they vetted?
    Answer:
    """
  returned = """
    Part A Cover
    1. Are you insured?
    Answer: Yes
    Part B Security (UK only)
    2. Guards
    2.1 Are they vetted?
    Answer: Always
    """
  expected = """
    copy.txt: 2 of 2 answered, 1 reworded, 0 moved, 0 removed, 0 to place, 0 left over

    Original │ copy.txt
    Part A Cover │
      1. Are you insured? │ > Yes
    Part B Security │ ! REWORDED: Security \{+(UK only)+}
      2. Guards │
        2.1 Are they vetted? │ ! inside reworded Part B (line 4)
    │ > Always
    """
  expect_report(original, returned, expected)
}

test "a question isn't joined to the title above it" with scenarios {
  original = """
    Section A Cover
    1 Are you insured?
    Answer:
    2 Do you subcontract?
    Answer:
    Section B Staff
    3 Are they vetted?
    Answer:
    4 Storage
    (a) Do you encrypt (a) disks and (b) tapes?
    Answer:
    """
  returned = """
    Section A Cover
    1 Are you insured?
    Answer: Yes
    2 Do you subcontract?
    Answer: No
    Section B Staff
    3 Are they vetted?
    Answer: Always
    4 Storage
    (a) Do you encrypt (a) disks and (b) tapes?
    Answer: Both
    """
  expected = """
    copy.txt: 4 of 4 answered, 0 reworded, 0 moved, 0 removed, 0 to place, 0 left over

    Original │ copy.txt
    Section A Cover │
      1 Are you insured? │ > Yes
      2 Do you subcontract? │ > No
    Section B Staff │
      3 Are they vetted? │ > Always
      4 Storage │
        (a) Do you encrypt (a) disks and (b) tapes? │ > Both
    """
  expect_report(original, returned, expected)
}

test "a title and the question below it are two items" with scenarios {
  (title, question) = each(
    ("1 Security", "2 Are you insured?"),
    ("1. Security", "(a) Do you encrypt (a) disks and (b) tapes?"),
  )

  asked = "{title}\n{question}\nAnswer:"
  row = if question.starts_with("(") { "  {question}" } else { question }
  expected = """
    copy.txt: 1 of 1 answered, 0 reworded, 0 moved, 0 removed, 0 to place, 0 left over

    Original │ copy.txt
    {title} │
    {row} │ > Yes
    """
  expect_report(asked, "{asked} Yes", expected)
}

test "an answer numbered Q1 is inside the softened heading above it" with scenarios {
  original = """
    1. Security
      1.1 All sites
        Q1: Are guards present?
        Answer:
    """
  returned = """
    1. Security
      1.1 Some sites
        Q1: Are guards present?
        Answer: Yes
    """
  expected = """
    copy.txt: 1 of 1 answered, 1 reworded, 0 moved, 0 removed, 0 to place, 0 left over

    Original │ copy.txt
    1. Security │
      1.1 All sites │ ! REWORDED: [-All-] \{+Some+} sites
        Q1: Are guards present? │ ! inside reworded 1.1 (line 2)
    │ > Yes
    """
  expect_report(original, returned, expected)
}

test "an answer numbered (1) is inside the softened question above it" with scenarios {
  original = """
    1. Cover
      1.1 Are you insured?
      Answer:
        (1) Give the limit.
        Answer:
      1.2 Do you subcontract?
      Answer:
    """
  returned = """
    1. Cover
    1.1 Are you partly insured?
    Answer: Yes
    (1) Give the limit.
    Answer: 5m
    1.2 Do you subcontract?
    Answer: No
    """
  expected = """
    copy.txt: 3 of 3 answered, 1 reworded, 0 moved, 0 removed, 0 to place, 0 left over

    Original │ copy.txt
    1. Cover │
      1.1 Are you insured? │ ! REWORDED: Are you \{+partly+} insured?
    │ > Yes
        (1) Give the limit. │ ! inside reworded 1.1 (line 2)
    │ > 5m
      1.2 Do you subcontract? │ > No
    """
  expect_report(original, returned, expected)
}

test "a heading or question that keeps only some of its words is found below any answer"
    with scenarios {
  (original, returned, change) = each(
    (
      "1.1 Insured?\nAnswer:\n1.2 Security at all sites\n(a) Who guards them?\nAnswer:",
      "1.1 Insured?\nAnswer: #\n1.2 Security at head office\n(a) Who guards them?\nAnswer: Us",
      `Security at [-all sites-] {+head office+}`,
    ),
    (
      "1.0 Cover\n1.1 Insured?\nAnswer:\n2.0 Security\n2.1 Who guards it?\nAnswer:",
      "1.0 Cover\n1.1 Insured?\nAnswer: #\n2.0 Security (UK only)\n2.1 Who guards it?\nAnswer: Us",
      `Security {+(UK only)+}`,
    ),
    (
      "1. List your sites.\n2. Confirm that you are insured.",
      "1. List your sites.\n#\n2. Confirm that you intend to seek cover.",
      `Confirm that you [-are insured.-] {+intend to seek cover.+}`,
    ),
  )

  expect_in_report(original, returned.replace("#", each("Leeds", "Leeds.")), [
    "1 reworded, 0 moved, 0 removed, 0 to place, 0 left over",
    "! REWORDED: {change}",
  ])
}
