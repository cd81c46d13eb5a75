// Questions that a vendor moved, added, repeated or left for a person to place.
import server/scenarios
import ../test_helpers/command { expect_in_report, expect_report }
import ../test_helpers/questionnaires { breaches, insurance }

test "what a vendor adds doesn't move the questions below it" with scenarios {
  (returned, counts) = each(
    (
      "Security\nAre you insured?\nAnswer: Yes\n\nPens?\nAnswer: Blue\n{breaches}\nAnswer: Yes",
      "1 left over",
    ),
    (
      "1. Security\n1.1 Are you insured?\nAnswer: It says:\n  4. Cover\n  4.1 Cyber is excluded.\n1.2 {breaches}\nAnswer: Yes",
      "0 left over",
    ),
  )

  expect_in_report(insurance, returned, ["0 reworded, 0 moved, 0 removed, 0 to place, {counts}"])
}

test "a question's row and a second answer to it point to each other" with scenarios {
  original = """
    1. Security
    1.1 Have you had a data breach?
    Answer:
    1.2 Do you test backups?
    Answer:
    2. Finance
    2.1 Are you insured?
    Answer:
    """
  returned = """
    1. Security
    1.1 Have you had a data breach?
    Answer: No
    1.2 Do you test backups?
    Answer: Yes
    2. Finance
    2.1 Are you insured?
    Answer: Yes
    2.2 Have you had a data breach?
    Answer: Yes, in 2025
    """
  expected = """
    copy.txt: 3 of 3 answered, 0 reworded, 0 moved, 0 removed, 0 to place, 1 left over

    Original │ copy.txt
    1. Security │
      1.1 Have you had a data breach? │ > No
    │ ! repeated: see the leftovers for 2.2 (line 9)
      1.2 Do you test backups? │ > Yes
    2. Finance │
      2.1 Are you insured? │ > Yes

    Leftovers from copy.txt

    * line 9: 2.2 Have you had a data breach?
    ! ADDED under "2. Finance"
    ! repeats the original's 1.1 (line 2), in the same words
    > Yes, in 2025
    """
  expect_report(original, returned, expected)
}

test "a repeat that lost the row to a better match shows its change" with scenarios {
  original = """
    1. Security
    1.1 Have you had a data breach?
    Answer:
    1.2 Do you test backups?
    Answer:
    2. Finance
    2.1 Are you insured?
    Answer:
    """
  returned = """
    1. Security
    1.1 Have you had a major data breach?
    Answer: No
    1.2 Do you test backups?
    Answer: Yes
    2. Finance
    2.1 Are you insured?
    Answer: Yes
    2.2 Have you had a data breach?
    Answer: Yes, in 2025
    """
  expected = """
    copy.txt: 3 of 3 answered, 0 reworded, 1 moved, 0 removed, 0 to place, 1 left over

    Original │ copy.txt
    1. Security │
      1.1 Have you had a data breach? │ ! renumbered 2.2
    │ ! MOVED: now under "2. Finance"
    │ > Yes, in 2025
    │ ! repeated: see the leftovers for 1.1 (line 2)
      1.2 Do you test backups? │ > Yes
    2. Finance │
      2.1 Are you insured? │ > Yes

    Leftovers from copy.txt

    * line 2: 1.1 Have you had a major data breach?
    ! ADDED under "1. Security"
    ! repeats the original's 1.1 (line 2), REWORDED: Have you had a \{+major+} data breach?
    > No
    """
  expect_report(original, returned, expected)
}

test "a leftover that's as close to two items repeats neither" with scenarios {
  original = """
    1. Have you had a data breach?
    Answer:
    1.1 If yes, give details.
    Answer:
    2. Has a regulator fined you?
    Answer:
    2.1 If yes, give details.
    Answer:
    """
  returned = """
    1. Have you had a data breach?
    Answer: No
    1.1 If yes, give details.
    Answer: None
    2. Has a regulator fined you?
    Answer: No
    2.1 If yes, give details.
    Answer: Nothing
    3. Any awards won lately?
    Answer: Yes
    3.1 If yes, give details.
    Answer: Two for service
    """
  expected = """
    copy.txt: 4 of 4 answered, 0 reworded, 0 moved, 0 removed, 0 to place, 2 left over

    Original │ copy.txt
    1. Have you had a data breach? │ > No
      1.1 If yes, give details. │ > None
    2. Has a regulator fined you? │ > No
      2.1 If yes, give details. │ > Nothing

    Leftovers from copy.txt

    * line 9: 3. Any awards won lately?
    ! ADDED at the top level
    > Yes

    * line 11: 3.1 If yes, give details.
    ! ADDED under "3. Any awards won lately?"
    > Two for service
    """
  expect_report(original, returned, expected)
}
