// Lettered titles and first titles, whose numbers could also be those of a list.
import server/scenarios
import ../test_helpers/command { expect_in_report, expect_report }

test "part I has a row after part H" with scenarios {
  original = """
    Part H Suppliers
    8. Do you subcontract?
    Answer:
    Part I Security
    9. Are guards vetted?
    Answer:
    """
  returned = """
    Part H Suppliers
    8. Do you subcontract?
    Answer: Yes
    Part I Security
    9. Are guards vetted?
    Answer: Yes
    """
  expected = """
    copy.txt: 2 of 2 answered, 0 reworded, 0 moved, 0 removed, 0 to place, 0 left over

    Original │ copy.txt
    Part H Suppliers │
      8. Do you subcontract? │ > Yes
    Part I Security │
      9. Are guards vetted? │ > Yes
    """
  expect_report(original, returned, expected)
}

test "a change to part I is shown with the answer inside it" with scenarios {
  original = """
    Part H Suppliers
    8. Do you subcontract?
    Answer:
    Part I Security
    9. Are guards vetted?
    Answer:
    """
  returned = """
    Part H Suppliers
    8. Do you subcontract?
    Answer: Yes
    Part I Security (UK only)
    9. Are guards vetted?
    Answer: Yes
    """
  expected = """
    copy.txt: 2 of 2 answered, 1 reworded, 0 moved, 0 removed, 0 to place, 0 left over

    Original │ copy.txt
    Part H Suppliers │
      8. Do you subcontract? │ > Yes
    Part I Security │ ! REWORDED: Security \{+(UK only)+}
      9. Are guards vetted? │ ! inside reworded Part I (line 4)
    │ > Yes
    """
  expect_report(original, returned, expected)
}

test "a vendor's I. and II. stay in their answer in part H" with scenarios {
  original = """
    H. Insurance
    Q15: Which risks are covered?
    Answer:
    Q16: Who is your broker?
    Answer:
    I. Controls at all sites
    Q17: Are guards vetted?
    Answer:
    """
  returned = """
    H. Insurance
    Q15: Which risks are covered?
    Answer: These:
    I. Fire
    II. Theft
    Q16: Who is your broker?
    Answer: An outside firm
    I. Controls at some sites
    Q17: Are guards vetted?
    Answer: Always
    """
  expected = """
    copy.txt: 3 of 3 answered, 1 reworded, 0 moved, 0 removed, 0 to place, 0 left over

    Original │ copy.txt
    H. Insurance │
      Q15: Which risks are covered? │ > These:
    │ > I. Fire
    │ > II. Theft
      Q16: Who is your broker? │ > An outside firm
    I. Controls at all sites │ ! REWORDED: Controls at [-all-] \{+some+} sites
      Q17: Are guards vetted? │ ! inside reworded I (line 6)
    │ > Always
    """
  expect_report(original, returned, expected)
}

test "a change to Part C is shown below the options A. and B." with scenarios {
  original = """
    Part B Cover
    2. Which tier do you offer?
    Answer:
    A. Gold
    B. Silver
    Part C Security
    3. Are guards vetted?
    Answer:
    """
  returned = original.replace("Answer:", "Answer: Yes").replace("Security", "Security (UK only)")
  expect_in_report(original, returned, [
    `! REWORDED: Security {+(UK only)+}`,
    "! inside reworded Part C (line 6)",
  ])
}

test "a softened Part A is shown, though a question comes before it" with scenarios {
  original = """
    1. What is your name?
    Answer:
    Part A Security
    2. Are guards vetted?
    Answer:
    Part B Finance
    3. Are you insured?
    Answer:
    """
  returned = """
    1. What is your name?
    Answer: Acme
    Part A Security (UK only)
    2. Are guards vetted?
    Answer: Always
    Part B Finance
    3. Are you insured?
    Answer: Yes
    """
  expected = """
    copy.txt: 3 of 3 answered, 1 reworded, 0 moved, 0 removed, 0 to place, 0 left over

    Original │ copy.txt
    1. What is your name? │ > Acme
    Part A Security │ ! REWORDED: Security \{+(UK only)+}
      2. Are guards vetted? │ ! inside reworded Part A (line 3)
    │ > Always
    Part B Finance │
      3. Are you insured? │ > Yes
    """
  expect_report(original, returned, expected)
}

test "a softened Section 1 is shown, though a question comes before it" with scenarios {
  original = """
    1. What is your name?
    Answer:
    Section 1 Security
    2. Are guards vetted?
    Answer:
    Section 2 Finance
    3. Are you insured?
    Answer:
    """
  returned = """
    1. What is your name?
    Answer: Acme
    Section 1 Security (UK only)
    2. Are guards vetted?
    Answer: Always
    Section 2 Finance
    3. Are you insured?
    Answer: Yes
    """
  expected = """
    copy.txt: 3 of 3 answered, 1 reworded, 0 moved, 0 removed, 0 to place, 0 left over

    Original │ copy.txt
    1. What is your name? │ > Acme
    Section 1 Security │ ! REWORDED: Security \{+(UK only)+}
      2. Are guards vetted? │ ! inside reworded Section 1 (line 3)
    │ > Always
    Section 2 Finance │
      3. Are you insured? │ > Yes
    """
  expect_report(original, returned, expected)
}

test "titles below a question ask for no answer in an original with no markers" with scenarios {
  original = """
    1. What is your name?
    Part I Security
    2. Are guards vetted?
    Part II Finance
    3. Are you insured?
    """
  returned = """
    1. What is your name?
    Acme
    Part I Security
    2. Are guards vetted?
    Always
    Part II Finance
    3. Are you insured?
    Yes
    """
  expected = """
    copy.txt: 3 of 3 answered, 0 reworded, 0 moved, 0 removed, 0 to place, 0 left over

    Original │ copy.txt
    1. What is your name? │ > Acme
    Part I Security │
      2. Are guards vetted? │ > Always
    Part II Finance │
      3. Are you insured? │ > Yes
    """
  expect_report(original, returned, expected)
}

test "a change to part V is shown in a copy with CR LF and invisible characters" with scenarios {
  original = """
    Part U Suppliers
    8. Do you subcontract?
    Answer:
    Part V Security
    9. Are guards vetted?
    Answer:
    """
  returned = """
    \u{feff}Part U Suppliers\r
    8. Do you subcontract?\r
    Reply: No\r
    Part V Security (UK only)\r
    \u{200b}9. Are guards vetted?\r
    Reply: Yes\r

    """
  expected = """
    copy.txt: 2 of 2 answered, 1 reworded, 0 moved, 0 removed, 0 to place, 0 left over

    Original │ copy.txt
    Part U Suppliers │
      8. Do you subcontract? │ > No
    Part V Security │ ! REWORDED: Security \{+(UK only)+}
      9. Are guards vetted? │ ! inside reworded Part V (line 4)
    │ > Yes
    """
  expect_report(original, returned, expected, width: 123)
}
