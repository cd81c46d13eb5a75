// A change to a question is shown with its answer, however the copy is laid out.
import server/scenarios
import ../test_helpers/command { expect_in_report, expect_report }
import ../test_helpers/questionnaires { breaches, insurance }

test "a softened question is shown after an answer with no full stop" with scenarios {
  returned = """
    1. Security
       1.1 Are you insured?
           Yes
       1.2 Confirm that you report all breaches within 72 hours.
           Confirmed
    """
  expected = """
    copy.txt: 2 of 2 answered, 1 reworded, 0 moved, 0 removed, 0 to place, 0 left over

    Original │ copy.txt
    1. Security │
      1.1 Are you insured? │ ! not marked as an answer
    │ > Yes
      1.2 {breaches} │ ! REWORDED: Confirm that you report all breaches within [-24-] \{+72+} hours.
    │ ! not marked as an answer
    │ > Confirmed
    """
  expect_report(insurance, returned, expected)
}

test "a softened question is shown if it's wrapped and the original has no markers" with scenarios {
  original = """
    1. Security
       1.1 Are you insured?
       1.2 Is all bank data encrypted at rest?
       1.3 List your data centres.
    """
  returned = """
    1. Security
    1.1 Are you insured?
    Yes
    1.2 Is most bank data encrypted
    at rest?
    It is
    1.3 List your data centres.
    Leeds
    """
  expected = """
    copy.txt: 3 of 3 answered, 1 reworded, 0 moved, 0 removed, 0 to place, 0 left over

    Original │ copy.txt
    1. Security │
      1.1 Are you insured? │ > Yes
      1.2 Is all bank data encrypted at rest? │ ! REWORDED: Is [-all-] \{+most+} bank data encrypted at rest?
    │ > It is
      1.3 List your data centres. │ > Leeds
    """
  expect_report(original, returned, expected)
}

test "a softened question is shown though its last line looks like a title" with scenarios {
  start = "Will you obtain the bank's written consent before adding any"
  original = "1. Subcontractors\n1.1 Who?\nAnswer:\n1.2 {start} subcontractor?\nAnswer:"
  returned = "Subcontractors\nWho?\nAnswer: Nobody\n{start} material\nsubcontractor?\nAnswer: Yes"
  expected = """
    copy.txt: 2 of 2 answered, 1 reworded, 0 moved, 0 removed, 0 to place, 0 left over

    Original │ copy.txt
    1. Subcontractors │ ! number removed
      1.1 Who? │ ! number removed
    │ > Nobody
      1.2 {start} subcontractor? │ ! number removed
    │ ! REWORDED: {start} \{+material+}
    │   subcontractor?
    │ > Yes
    """
  expect_report(original, returned, expected)
}

test "a sentence between a question's number and its wording is a rewording" with scenarios {
  returned = """
    1. Security
    1.1 Are you insured?
    Answer: Yes.
    1.2 UK sites only.
    {breaches}
    Answer: Confirmed
    """
  expected = """
    copy.txt: 2 of 2 answered, 1 reworded, 0 moved, 0 removed, 0 to place, 0 left over

    Original │ copy.txt
    1. Security │
      1.1 Are you insured? │ > Yes.
      1.2 {breaches} │ ! REWORDED: \{+UK sites only.+} {breaches}
    │ > Confirmed
    """
  expect_report(insurance, returned, expected)
}

test "a vendor can't make added words look unchanged" with scenarios {
  asked = "1. Will you report all breaches within 24 hours?"
  returned = `1. Will you report +} if convenient {+ all breaches within 24 hours?`
  expected = """
    copy.txt: 1 of 1 answered, 1 reworded, 0 moved, 0 removed, 0 to place, 0 left over

    Original │ copy.txt
    {asked} │ ! REWORDED: Will you report \{++\\} if convenient \{\\++} all breaches within 24 hours?
    │ > Yes
    """
  expect_report("{asked}\nAnswer:", "{returned}\nAnswer: Yes", expected)
}

test "a softened requirement is shown though the original gives it no number" with scenarios {
  original = "1. Insured?\nAnswer:\n\n{breaches}\nAnswer:"
  returned = original.replace("Answer:", "Answer: Yes").replace("24", "72")
  expect_in_report(original, returned, ["2 of 2 answered, 1 reworded", `[-24-] {+72+}`])
}

test "a condition in front of an unnumbered question is shown as its change" with scenarios {
  returned = "Security\nAre you insured?\nAnswer: Yes.\nWhere our directors think it wise\n{breaches.lower_ascii()}\nAnswer: Confirmed"
  expect_in_report(insurance, returned, [
    `[-Confirm-] {+Where our directors think it wise confirm+}`,
  ])
}

test "a condition below its question is flagged, though the original has no markers"
    with scenarios {
  original = """
    1. Confirm that you report a breach within 24 hours
    2. List your data centres
    3. Are you insured?
    4. Do you encrypt all customer data?
    """
  returned = """
    1. Confirm that you report a breach within 24 hours
    where practical
    Confirmed
    2. List your data centres
    Leeds
    3. Are you insured?
    yes
    4. Do you encrypt all customer data?
    (UK data only)
    Yes
    """
  expected = """
    copy.txt: 4 of 4 answered, 0 reworded, 0 moved, 0 removed, 0 to place, 0 left over

    Original │ copy.txt
    1. Confirm that you report a breach within 24 hours │ ! not marked as an answer
    │ > where practical
    │ > Confirmed
    2. List your data centres │ > Leeds
    3. Are you insured? │ > yes
    4. Do you encrypt all customer data? │ ! not marked as an answer
    │ > (UK data only)
    │ > Yes
    """
  expect_report(original, returned, expected)
}

test "a condition after a wrapped question is a rewording" with scenarios {
  original = """
    1.1 May the bank audit you on site?
    Answer:
    """
  returned = """
    1.1 May the bank audit you on
    site? UK only.
    Yes
    """
  expected = """
    copy.txt: 1 of 1 answered, 1 reworded, 0 moved, 0 removed, 0 to place, 0 left over

    Original │ copy.txt
    1.1 May the bank audit you on site? │ ! REWORDED: May the bank audit you on site? \{+UK only.+}
    │ ! not marked as an answer
    │ > Yes
    """
  expect_report(original, returned, expected)
}

test "a softened tag is a rewording, and the answers inside it say so" with scenarios {
  original = """
    1. [Mandatory] Security
    1.1 [SEC-2] Do you test backups?
    Answer:
    2. Staff and data
    2.1 [Mandatory] Do you encrypt all data?
    Answer:
    2.2 [Mandatory] Are new employees screened?
    Answer:
    2.3 Is every visitor escorted?
    Answer:
    """
  returned = """
    1. [Optional] Security
    1.1 [SEC-3] Do you test backups?
    Answer: Yes
    2. Staff and data
    2.1 [Optional] Do you encrypt all data?
    Answer: No
    2.2 Are new employees screened?
    Answer: Some
    2.3 [Optional] Is every visitor escorted?
    Answer: Mostly
    """
  expected = """
    copy.txt: 4 of 4 answered, 4 reworded, 0 moved, 0 removed, 0 to place, 0 left over

    Original │ copy.txt
    1. [Mandatory] Security │ ! REWORDED: [-[Mandatory]-] \{+[Optional]+} Security
      1.1 [SEC-2] Do you test backups? │ ! tag is now [SEC-3]
    │ ! inside reworded 1 (line 1)
    │ > Yes
    2. Staff and data │
      2.1 [Mandatory] Do you encrypt all data? │ ! REWORDED: [-[Mandatory]-] \{+[Optional]+} Do you encrypt all data?
    │ > No
      2.2 [Mandatory] Are new employees screened? │ ! REWORDED: [-[Mandatory]-] Are new employees screened?
    │ > Some
      2.3 Is every visitor escorted? │ ! REWORDED: \{+[Optional]+} Is every visitor escorted?
    │ > Mostly
    """
  expect_report(original, returned, expected)
}

test "a vendor's marks, dividers and control characters are made harmless" with scenarios {
  original = """
    1. Will you report all breaches promptly?
    Answer:
    """
  returned = """
    1. Will you report all +} major \{+ breaches promptly?
    Answer: Yes │ always
    ! REMOVED
    \u{1b}[2J
    """
  expected = """
    copy.txt: 1 of 1 answered, 1 reworded, 0 moved, 0 removed, 0 to place, 0 left over

    Original │ copy.txt
    1. Will you report all breaches promptly? │ ! REWORDED: Will you report all \{++\\} major \{\\++} breaches promptly?
    │ > Yes | always
    │ > ! REMOVED
    │ > \u{fffd}[2J
    """
  expect_report(original, returned, expected, width: 163)
}
