// A figure at the start of a line stays in its wording or its answer.
import server/scenarios
import ../test_helpers/command { expect_in_report, expect_report }

test "a changed figure at the start of a line is a rewording, not a new number" with scenarios {
  (asked, figure, softened) = each(
    ("Q1: Do you require at least TLS\n# on every connection?", "1.3", "1.0"),
    ("1. Confirm that you meet this level:\n# percent uptime.", "99.9", "95.0"),
    ("1. Will you report breaches within a few\n# days?", "(2)", "(5)"),
    ("[SLA-1] # percent uptime is required.", "99.9", "95.0"),
  )

  original = "{asked.replace("#", figure)}\nAnswer:"
  returned = "{asked.replace("#", softened)}\nAnswer: Yes"
  expect_in_report(original, returned, ["1 of 1 answered", "[-{figure}-] \{+{softened}+}"])
}

test "a changed figure after a tag is a rewording" with scenarios {
  asked = "[SLA-2] 24 Hour support is provided."
  returned = "[SLA-2] 8 Hour support is provided.\nAnswer: Yes"
  expected = """
    copy.txt: 1 of 1 answered, 1 reworded, 0 moved, 0 removed, 0 to place, 0 left over

    Original │ copy.txt
    {asked} │ ! REWORDED: [-24-] \{+8+} Hour support is provided.
    │ > Yes
    """
  expect_report("{asked}\nAnswer:", returned, expected)
}

test "a changed date or quantity on a line of its own is a rewording" with scenarios {
  original = """
    1. Confirm that you can deliver by:
    14 March 2027
    Answer:
    2. Confirm that each server has:
    64 GB of memory
    Answer:
    3. Confirm your cover.
    5.0 million pounds
    Answer:
    """
  returned = """
    1. Confirm that you can deliver by:
    31 March 2027
    Answer: Yes
    2. Confirm that each server has: 64 GB of memory
    Answer: Yes
    3. Confirm your cover.
    0.5 million pounds
    Answer: Yes
    """
  expected = """
    copy.txt: 3 of 3 answered, 2 reworded, 0 moved, 0 removed, 0 to place, 0 left over

    Original │ copy.txt
    1. Confirm that you can deliver by: 14 March 2027 │ ! REWORDED: Confirm that you can deliver by: [-14-] \{+31+} March 2027
    │ > Yes
    2. Confirm that each server has: 64 GB of memory │ > Yes
    3. Confirm your cover. 5.0 million pounds │ ! REWORDED: Confirm your cover. [-5.0-] \{+0.5+} million pounds
    │ > Yes
    """
  expect_report(original, returned, expected)
}

test "an address or a date stays in its answer" with scenarios {
  original = """
    1. Cover
    1.1 What is your address?
    Answer:
    1.2 Are you insured?
    Answer:
    2. When was your last audit?
    Answer:
    """
  returned = """
    1. Cover
    1.1 What is your address?
    Answer: Acme Ltd.
    2 High Street
    Leeds
    1.2 Are you insured?
    Answer: Yes
    2. When was your last audit?
    Answer:
    3 March 2026
    3. May we invoice monthly?
    Answer: We assume so
    """
  expected = """
    copy.txt: 3 of 3 answered, 0 reworded, 0 moved, 0 removed, 0 to place, 1 left over

    Original │ copy.txt
    1. Cover │
      1.1 What is your address? │ > Acme Ltd.
    │ > 2 High Street
    │ > Leeds
      1.2 Are you insured? │ > Yes
    2. When was your last audit? │ > 3 March 2026

    Leftovers from copy.txt

    * line 11: 3. May we invoice monthly?
    ! ADDED at the top level
    > We assume so
    """
  expect_report(original, returned, expected)
}
