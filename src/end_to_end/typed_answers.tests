// Answers that are typed on their questions' own lines.
import server/scenarios
import ../test_helpers/command { expect_report, expect_sheet }
import ../test_helpers/questionnaires { company }

test "an answer that's typed after its question is read as its answer" with scenarios {
  returned = """
    1. Company
    1.1 Are you insured? Yes
    1.2 Will you report a breach within 24 hours? No, within 72.
    """
  expected = """
    copy.txt: 2 of 2 answered, 0 reworded, 0 moved, 0 removed, 0 to place, 0 left over

    Original │ copy.txt
    1. Company │
      1.1 Are you insured? │ ! not marked as an answer
    │ > Yes
      1.2 Will you report a breach within 24 hours? │ ! not marked as an answer
    │ > No, within 72.
    """
  expect_report(company, returned, expected)
}

test "a typed answer's question may be renumbered or wrapped, above an empty marker"
    with scenarios {
  returned = """
    2. Company
    2.1 Are you insured? Yes
        Answer:
    2.2 Will you report a breach
        within 24 hours? N/A
        Answer:
    """
  expected = """
    copy.txt: 2 of 2 answered, 0 reworded, 0 moved, 0 removed, 0 to place, 0 left over

    Original │ copy.txt
    1. Company │ ! renumbered 2
      1.1 Are you insured? │ ! renumbered 2.1
    │ ! not marked as an answer
    │ > Yes
      1.2 Will you report a breach within 24 hours? │ ! renumbered 2.2
    │ ! not marked as an answer
    │ > N/A
    """
  expect_report(company, returned, expected)
}

test "a typed answer is checked against its hint" with scenarios {
  original = """
    1. [BC-1] What is your recovery time?
    Answer: (must not exceed 4 hours)
    2. [BC-2] Is the plan tested every year?
    Answer: [Yes or No]
    """
  returned = """
    1. [BC-1] What is your recovery time? 48 hours
    2. [BC-2] Is the plan tested every year? Yes
    """
  expected = """
    copy.txt: 2 of 2 answered, 0 reworded, 0 moved, 0 removed, 0 to place, 0 left over, 1 with a hint not kept

    Original │ copy.txt
    1. [BC-1] What is your recovery time? │ ! HINT NOT KEPT: (must not exceed 4 hours)
    > (must not exceed 4 hours) │ ! not marked as an answer
    │ > 48 hours
    2. [BC-2] Is the plan tested every year? │ ! not marked as an answer
    > [Yes or No] │ > Yes
    """
  expect_report(original, returned, expected)
}

test "a typed answer is in the sheet's answer cell, and is to check" with scenarios {
  acme = """
    1. Company
    1.1 Are you insured? Yes
    1.2 Will you report a breach within 24 hours?
    Answer: No
    """
  expected = """
    "Line","Section","Question","Hint","To review","acme.txt status","acme.txt remarks","acme.txt answer"
    "1","1. Company","1. Company","","0","","",""
    "2","1. Company","1.1 Are you insured?","","1","check","! not marked as an answer","Yes"
    "4","1. Company","1.2 Will you report a breach within 24 hours?","","0","answered","","No"
    """
  expect_sheet([company.replace("Answer:", each("Answer:", "")), acme], expected)
}

test "a marker on the question's line still marks its answer" with scenarios {
  returned = """
    1. Company
    1.1 Are you insured? Answer: Yes
    1.2 Will you report a breach within 24 hours?   No
    """
  expected = """
    copy.txt: 2 of 2 answered, 0 reworded, 0 moved, 0 removed, 0 to place, 0 left over

    Original │ copy.txt
    1. Company │
      1.1 Are you insured? │ > Yes
      1.2 Will you report a breach within 24 hours? │ ! not marked as an answer
    │ > No
    """
  expect_report(company, returned, expected)
}

test "a typed answer may have a spaced list below a lettered title on the file's first line"
    with scenarios {
  original = """
    A. Suppliers
    1. Which tiers do you offer?
    Answer:
    2. Are you insured?
    Answer:
    """
  returned = """
    A. Suppliers
    1. Which tiers do you offer? A. Gold

    B. Silver
    2. Are you insured? Yes
    """
  expected = """
    copy.txt: 2 of 2 answered, 0 reworded, 0 moved, 0 removed, 0 to place, 0 left over

    Original │ copy.txt
    A. Suppliers │
      1. Which tiers do you offer? │ ! not marked as an answer
    │ > A. Gold
    │ >
    │ > B. Silver
      2. Are you insured? │ ! not marked as an answer
    │ > Yes
    """
  expect_report(original, returned, expected)
}
