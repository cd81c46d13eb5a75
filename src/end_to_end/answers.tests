// An answer is whole and beside its own question, with or without markers and numbers.
import server/scenarios
import ../test_helpers/command { expect_in_report, expect_report }
import ../test_helpers/questionnaires { breaches, insurance }

test "a line that's wrapped before the next question's number stays in its answer" with scenarios {
  returned = """
    1. Security
    1.1 Are you insured?
    Yes, for up to GBP
    1.2 million a claim
    1.2 {breaches}
    Confirmed
    """
  expected = """
    copy.txt: 2 of 2 answered, 0 reworded, 0 moved, 0 removed, 0 to place, 0 left over

    Original │ copy.txt
    1. Security │
      1.1 Are you insured? │ ! not marked as an answer
    │ > Yes, for up to GBP
    │ > 1.2 million a claim
      1.2 {breaches} │ ! not marked as an answer
    │ > Confirmed
    """
  expect_report(insurance, returned, expected)
}

test "an untouched question is found with no number, marker or question mark" with scenarios {
  returned = "Security\nAre you insured?\nYes\n{breaches}\nConfirmed\n"
  expected = """
    copy.txt: 2 of 2 answered, 0 reworded, 0 moved, 0 removed, 0 to place, 0 left over

    Original │ copy.txt
    1. Security │ ! number removed
      1.1 Are you insured? │ ! number removed
    │ ! not marked as an answer
    │ > Yes
      1.2 {breaches} │ ! number removed
    │ ! not marked as an answer
    │ > Confirmed
    """
  expect_report(insurance, returned, expected)
}

test "an answer keeps its last paragraph above an unnumbered question" with scenarios {
  returned = """
    Security
    Are you insured?
    Answer: Yes.

    Cyber losses are excluded.
    {breaches}
    Answer: Confirmed
    """
  expected = """
    copy.txt: 2 of 2 answered, 0 reworded, 0 moved, 0 removed, 0 to place, 0 left over

    Original │ copy.txt
    1. Security │ ! number removed
      1.1 Are you insured? │ ! number removed
    │ > Yes.
    │ >
    │ > Cyber losses are excluded.
      1.2 {breaches} │ ! number removed
    │ > Confirmed
    """
  expect_report(insurance, returned, expected)
}

test "any kind of marker may follow a question on its line" with scenarios {
  marker = each("Response:", "ANSWER:", "Vendor Answer:")
  expected = """
    copy.txt: 1 of 1 answered, 0 reworded, 0 moved, 0 removed, 0 to place, 0 left over

    Original │ copy.txt
    1. Insured? │ > Yes
    """
  expect_report("1. Insured?\n{marker}", "1. Insured? {marker} Yes", expected)
}

test "a Response: inside an answer doesn't cut it" with scenarios {
  marker = each("Answer:", "A:")
  original = "Q1: Incidents?\n{marker}\nQ2: Who?\n{marker}"
  returned = "Q1: Incidents?\n{marker}\n1. Phishing\nResponse: reset\nQ2: Who?\n{marker} Us"
  expected = """
    copy.txt: 2 of 2 answered, 0 reworded, 0 moved, 0 removed, 0 to place, 0 left over

    Original │ copy.txt
    Q1: Incidents? │ > 1. Phishing
    │ > Response: reset
    Q2: Who? │ > Us
    """
  expect_report(original, returned, expected)
}

test "an invisible character in front of its number doesn't hide a question" with scenarios {
  returned = insurance.replace("Answer:", "Answer: Yes").replace("24", "72")
  expect_in_report(
    insurance,
    returned.replace("1.2", "\u{200b}1.2").replace("  Answer", "\u{200b}Answer"),
    [
      "2 of 2 answered, 1 reworded, 0 moved, 0 removed",
      `! REWORDED: Confirm that you report all breaches within [-24-] {+72+} hours.`,
    ],
  )
}

test "a question with a follow-up has an answer, though the original has no markers"
    with scenarios {
  expected = """
    copy.txt: 2 of 2 answered, 0 reworded, 0 moved, 0 removed, 0 to place, 0 left over

    Original │ copy.txt
    1. Tested? │ > Yes
      (a) When? │ > May
    """
  expect_report("1. Tested?\n(a) When?", "1. Tested?\nYes\n(a) When?\nMay", expected)
}
