// An answer has to keep the hint that the original has in its answer block.
import server/scenarios
import ../test_helpers/command { expect_report }

test "a softened hint or closing declaration is marked" with scenarios {
  original = """
    1. Recovery
    1.1 What is your recovery time objective?
    Answer: (must not exceed 4 hours)
    1.2 Are you insured?
    Answer: Yes / No

    We warrant that these answers are true.
    """
  returned = """
    1. Recovery
    1.1 What is your recovery time objective?
    Answer: (must not exceed 48 hours)
    Compliant.
    1.2 Are you insured?
    Answer: Yes

    We believe that most answers are true.
    """
  expected = """
    copy.txt: 2 of 2 answered, 0 reworded, 0 moved, 0 removed, 0 to place, 0 left over, 2 with a hint not kept

    Original │ copy.txt
    1. Recovery │
      1.1 What is your recovery time objective? │ ! HINT NOT KEPT: (must not exceed 4 hours)
    > (must not exceed 4 hours) │ > (must not exceed 48 hours)
    │ > Compliant.
      1.2 Are you insured? │ ! HINT NOT KEPT: We warrant that these answers are true.
    > Yes / No │ > Yes
    > │ >
    > We warrant that these answers are true. │ > We believe that most answers are true.
    """
  expect_report(original, returned, expected)
}

test "a prompt may be typed over, and a hint may be rewrapped" with scenarios {
  original = """
    1. Recovery
    1.1 What is your recovery time objective?
    Answer: (must not exceed 4 hours)
    1.2 Are you insured?
    Answer: YES/NO or N/A
    1.3 Who is your auditor?
    Answer: [Type the name here]
    1.4 Where is your head office?
    Answer: ________
    """
  returned = """
    1. Recovery
    1.1 What is your recovery time objective?
    Answer: Two hours (must not
       exceed   4 hours) as tested.
    1.2 Are you insured?
    Answer: Yes
    1.3 Who is your auditor?
    Answer: An outside firm
    1.4 Where is your head office?
    Answer: Leeds
    """
  expected = """
    copy.txt: 4 of 4 answered, 0 reworded, 0 moved, 0 removed, 0 to place, 0 left over

    Original │ copy.txt
    1. Recovery │
      1.1 What is your recovery time objective? │ > Two hours (must not
    > (must not exceed 4 hours) │ > exceed 4 hours) as tested.
      1.2 Are you insured? │ > Yes
    > YES/NO or N/A │
      1.3 Who is your auditor? │ > An outside firm
    > [Type the name here] │
      1.4 Where is your head office? │ > Leeds
    > ________ │
    """
  expect_report(original, returned, expected)
}

test "each paragraph of a hint has to be kept, in whole words" with scenarios {
  original = """
    1. Recovery
    1.1 Do you test all backups every month?
    Answer: Attach the last
    test report.

    A failed test must be declared.
    1.2 How many copies do you keep?
    Answer: At least 3
    """
  returned = """
    1. Recovery
    1.1 Do you test all backups every year?
    Answer:
    1.2 How many copies do you keep?
    Answer: At least 30
    """
  expected = """
    copy.txt: 1 of 2 answered, 1 reworded, 0 moved, 0 removed, 0 to place, 0 left over, 2 with a hint not kept

    Original │ copy.txt
    1. Recovery │
      1.1 Do you test all backups every month? │ ! REWORDED: Do you test all backups every [-month?-] \{+year?+}
    > Attach the last │ ! HINT NOT KEPT: Attach the last test report.
    > test report. │ ! HINT NOT KEPT: A failed test must be declared.
    > │ ! no answer
    > A failed test must be declared. │
      1.2 How many copies do you keep? │ ! HINT NOT KEPT: At least 3
    > At least 3 │ > At least 30
    """
  expect_report(original, returned, expected)
}

test "a leftover is checked against the hint of the item that it may be" with scenarios {
  original = """
    1. Security
    1.1 Have you had a data breach?
    Answer: Include those at subcontractors.
    1.2 Do you test backups?
    Answer:
    2. Finance
    2.1 Are you insured?
    Answer:
    """
  returned = """
    1. Security
    1.1 Have you had a data breach?
    Answer: No
    1.2 Have you had a data breach?
    Answer: Include those at subcontractors.
    Yes
    1.3 Do you test backups?
    Answer: Yes
    2. Finance
    2.1 Are you insured?
    Answer: Yes
    """
  expected = """
    copy.txt: 2 of 3 answered, 0 reworded, 0 moved, 0 removed, 1 to place, 2 left over

    Original │ copy.txt
    1. Security │
      1.1 Have you had a data breach? │ ! TO PLACE: see the leftovers for 1.1 (line 2) or 1.2 (line 4)
    > Include those at subcontractors. │
      1.2 Do you test backups? │ ! renumbered 1.3
    │ > Yes
    2. Finance │
      2.1 Are you insured? │ > Yes

    Leftovers from copy.txt

    * line 2: 1.1 Have you had a data breach?
    ! TO PLACE: may be the original's 1.1 (line 2), in the same words
    ! HINT NOT KEPT: Include those at subcontractors.
    > No

    * line 4: 1.2 Have you had a data breach?
    ! TO PLACE: may be the original's 1.1 (line 2), in the same words
    > Include those at subcontractors.
    > Yes
    """
  expect_report(original, returned, expected)
}

test "lettered options are still a hint" with scenarios {
  original = """
    1. Which tier do you offer?
    Answer:
    A. Gold
    B. Silver
    2. What does each part cost?
    Answer:
    Part A: ____
    Part B: ____
    3. Are you insured?
    Answer:
    """
  returned = """
    1. Which tier do you offer?
    Answer: The first
    A. Gold
    B. Silver
    2. What does each part cost?
    Answer: Nothing
    Part A: ____
    Part B: ____
    3. Are you insured?
    Answer: Yes
    """
  expected = """
    copy.txt: 3 of 3 answered, 0 reworded, 0 moved, 0 removed, 0 to place, 0 left over

    Original │ copy.txt
    1. Which tier do you offer? │ > The first
    > A. Gold │ > A. Gold
    > B. Silver │ > B. Silver
    2. What does each part cost? │ > Nothing
    > Part A: ____ │ > Part A: ____
    > Part B: ____ │ > Part B: ____
    3. Are you insured? │ > Yes
    """
  expect_report(original, returned, expected)
}
