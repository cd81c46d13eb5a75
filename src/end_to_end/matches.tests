// Questions that a vendor moved, added, repeated or left for a person to place.
import server/scenarios
import ../test_helpers/command { expect_in_report, expect_report }
import ../test_helpers/questionnaires { breaches, insurance }

test "what a vendor adds doesn't move the questions below it" with scenarios {
  (returned, counts) = each(
    (
      "Security\nAre you insured?\nAnswer: Yes\n\nPens?\nAnswer: Blue\n{breaches}\nAnswer: Yes",
      "1 left over",
    ),
    (
      "1. Security\n1.1 Are you insured?\nAnswer: It says:\n  4. Cover\n  4.1 Cyber is excluded.\n1.2 {breaches}\nAnswer: Yes",
      "0 left over",
    ),
  )

  expect_in_report(insurance, returned, ["0 reworded, 0 moved, 0 removed, 0 to place, {counts}"])
}

test "a question's row and a second answer to it point to each other" with scenarios {
  original = """
    1. Security
    1.1 Have you had a data breach?
    Answer:
    1.2 Do you test backups?
    Answer:
    2. Finance
    2.1 Are you insured?
    Answer:
    """
  returned = """
    1. Security
    1.1 Have you had a data breach?
    Answer: No
    1.2 Do you test backups?
    Answer: Yes
    2. Finance
    2.1 Are you insured?
    Answer: Yes
    2.2 Have you had a data breach?
    Answer: Yes, in 2025
    """
  expected = """
    copy.txt: 3 of 3 answered, 0 reworded, 0 moved, 0 removed, 0 to place, 1 left over

    Original │ copy.txt
    1. Security │
      1.1 Have you had a data breach? │ > No
    │ ! repeated: see the leftovers for 2.2 (line 9)
      1.2 Do you test backups? │ > Yes
    2. Finance │
      2.1 Are you insured? │ > Yes

    Leftovers from copy.txt

    * line 9: 2.2 Have you had a data breach?
    ! ADDED under "2. Finance"
    ! repeats the original's 1.1 (line 2), in the same words
    > Yes, in 2025
    """
  expect_report(original, returned, expected)
}

test "a repeat that lost the row to a better match shows its change" with scenarios {
  original = """
    1. Security
    1.1 Have you had a data breach?
    Answer:
    1.2 Do you test backups?
    Answer:
    2. Finance
    2.1 Are you insured?
    Answer:
    """
  returned = """
    1. Security
    1.1 Have you had a major data breach?
    Answer: No
    1.2 Do you test backups?
    Answer: Yes
    2. Finance
    2.1 Are you insured?
    Answer: Yes
    2.2 Have you had a data breach?
    Answer: Yes, in 2025
    """
  expected = """
    copy.txt: 3 of 3 answered, 0 reworded, 1 moved, 0 removed, 0 to place, 1 left over

    Original │ copy.txt
    1. Security │
      1.1 Have you had a data breach? │ ! renumbered 2.2
    │ ! MOVED: now under "2. Finance"
    │ > Yes, in 2025
    │ ! repeated: see the leftovers for 1.1 (line 2)
      1.2 Do you test backups? │ > Yes
    2. Finance │
      2.1 Are you insured? │ > Yes

    Leftovers from copy.txt

    * line 2: 1.1 Have you had a major data breach?
    ! ADDED under "1. Security"
    ! repeats the original's 1.1 (line 2), REWORDED: Have you had a \{+major+} data breach?
    > No
    """
  expect_report(original, returned, expected)
}

test "a leftover that's as close to two items repeats neither" with scenarios {
  original = """
    1. Have you had a data breach?
    Answer:
    1.1 If yes, give details.
    Answer:
    2. Has a regulator fined you?
    Answer:
    2.1 If yes, give details.
    Answer:
    """
  returned = """
    1. Have you had a data breach?
    Answer: No
    1.1 If yes, give details.
    Answer: None
    2. Has a regulator fined you?
    Answer: No
    2.1 If yes, give details.
    Answer: Nothing
    3. Any awards won lately?
    Answer: Yes
    3.1 If yes, give details.
    Answer: Two for service
    """
  expected = """
    copy.txt: 4 of 4 answered, 0 reworded, 0 moved, 0 removed, 0 to place, 2 left over

    Original │ copy.txt
    1. Have you had a data breach? │ > No
      1.1 If yes, give details. │ > None
    2. Has a regulator fined you? │ > No
      2.1 If yes, give details. │ > Nothing

    Leftovers from copy.txt

    * line 9: 3. Any awards won lately?
    ! ADDED at the top level
    > Yes

    * line 11: 3.1 If yes, give details.
    ! ADDED under "3. Any awards won lately?"
    > Two for service
    """
  expect_report(original, returned, expected)
}

test "of the questions that change places, only the one that explains it is moved" with scenarios {
  original = """
    1. Security
    1.1 [SEC-1] Is customer data encrypted?
    Answer:
    1.2 How often are backups tested?
    Answer:
    1.3 Who vets the guards?
    Answer:
    """
  returned = """
    1. Security
    1.1 Who vets the guards?
    Answer: An agency
    1.2 Is customer data encrypted?
    Answer: Yes
    1.3 How often are backups tested?
    Answer: Monthly
    """
  expected = """
    copy.txt: 3 of 3 answered, 0 reworded, 1 moved, 0 removed, 0 to place, 0 left over

    Original │ copy.txt
    1. Security │
      1.1 [SEC-1] Is customer data encrypted? │ ! renumbered 1.2
    │ ! tag removed
    │ > Yes
      1.2 How often are backups tested? │ ! renumbered 1.3
    │ > Monthly
      1.3 Who vets the guards? │ ! renumbered 1.1
    │ ! MOVED: out of order
    │ > An agency
    """
  expect_report(original, returned, expected, width: 123)
}

test "a question that leaves its section is now at the top level" with scenarios {
  original = """
    1. Security
    1.1 Is customer data encrypted?
    Answer:
    1.2 May the bank audit you?
    Answer:
    """
  returned = """
    1. Security
    1.1 Is customer data encrypted?
    Answer: Yes
    2. May the bank audit you?
    Answer: No
    """
  expected = """
    copy.txt: 2 of 2 answered, 0 reworded, 1 moved, 0 removed, 0 to place, 0 left over

    Original │ copy.txt
    1. Security │
      1.1 Is customer data encrypted? │ > Yes
      1.2 May the bank audit you? │ ! renumbered 2
    │ ! MOVED: now at the top level
    │ > No
    """
  expect_report(original, returned, expected, width: 123)
}

test "the answer of a deleted question is a leftover, which the row above points to"
    with scenarios {
  original = """
    1. Company
    1.1 Are you insured?
    Answer:
    1.2 Has a regulator ever fined you?
    Answer:
    """
  returned = """
    1. Company
    1.1 Are you insured?
    Answer: Yes
    Answer: Once, in 2024
    """
  expected = """
    copy.txt: 1 of 2 answered, 0 reworded, 0 moved, 1 removed, 0 to place, 1 left over

    Original │ copy.txt
    1. Company │
      1.1 Are you insured? │ > Yes
    │ ! another answer follows: see the leftovers for line 4
      1.2 Has a regulator ever fined you? │ ! REMOVED

    Leftovers from copy.txt

    * line 4:
    ! an answer with no question, under "1. Company"
    > Once, in 2024
    """
  expect_report(original, returned, expected, width: 123)
}

test "a leftover names five of its equally good matches, and counts the rest" with scenarios {
  original = List.filled_by(7, at => "{at + 1}. Name a referee.\nAnswer:\n").join("")
  returned = """
    9. Name a referee.
    Answer: Northern Bank
    """
  expected = """
    copy.txt: 0 of 7 answered, 0 reworded, 0 moved, 0 removed, 7 to place, 1 left over

    Original │ copy.txt
    1. Name a referee. │ ! TO PLACE: see the leftovers for 9 (line 1)
    2. Name a referee. │ ! TO PLACE: see the leftovers for 9 (line 1)
    3. Name a referee. │ ! TO PLACE: see the leftovers for 9 (line 1)
    4. Name a referee. │ ! TO PLACE: see the leftovers for 9 (line 1)
    5. Name a referee. │ ! TO PLACE: see the leftovers for 9 (line 1)
    6. Name a referee. │ ! TO PLACE: see the leftovers for 9 (line 1)
    7. Name a referee. │ ! TO PLACE: see the leftovers for 9 (line 1)

    Leftovers from copy.txt

    * line 1: 9. Name a referee.
    ! TO PLACE: may be the original's 1 (line 1), in the same words
    ! TO PLACE: may be the original's 2 (line 3), in the same words
    ! TO PLACE: may be the original's 3 (line 5), in the same words
    ! TO PLACE: may be the original's 4 (line 7), in the same words
    ! TO PLACE: may be the original's 5 (line 9), in the same words
    ! or 2 more
    > Northern Bank
    """
  expect_report(original, returned, expected, width: 123)
}
