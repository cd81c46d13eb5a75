// These tests run the real main on a simulated machine.
import server/scenarios { CommandResult, run_command, start_command }
import ./test_helpers/command { expect_in_report, expect_report, expect_sheet }

const latin_1: [u8] = ['1', '.', '\n', 'c', 'a', 'f', 0xe9]

fn with_samples(scene: fn()) {
  files: List<(Str, [u8])> = [
    ("asked", "1. Data\n  1.1 Is all data encrypted?\n      Answer:\n".bytes),
    ("acme", "1. Data\n1.1 Is most data encrypted?\nAnswer: Yes\n1.2 Pens?\nAnswer: Blue\n".bytes),
    ("empty", "".bytes),
    ("latin", latin_1),
  ]
  command.with_files(files, scene)
}

test "prints the summary, the table and the leftovers" with scenarios {
  expected = """
    acme: 1 of 1 answered, 1 reworded, 0 moved, 0 removed, 0 to place, 1 left over
    empty: 0 of 1 answered, 0 reworded, 0 moved, 2 removed, 0 to place, 0 left over

    Original                 │ acme                     │ empty
    ─────────────────────────┼──────────────────────────┼─────────────────────────
    1. Data                  │                          │ ! REMOVED
    ─────────────────────────┼──────────────────────────┼─────────────────────────
      1.1 Is all data        │ ! REWORDED: Is [-all-]   │ ! REMOVED
      encrypted?             │   \{+most+} data          │
                             │   encrypted?             │
                             │ > Yes                    │
    ─────────────────────────┼──────────────────────────┼─────────────────────────

    Leftovers from acme

    * line 4: 1.2 Pens?
    ! ADDED under "1. Data"
    > Blue

    """
  with_samples(() => {
    expect run_command("asked acme empty -w 80") == CommandResult { stdout: expected }
  })
}

fn refusal(message: Str) -> CommandResult {
  CommandResult { exit_code: 2, stderr: "reconcile: {message}\n" }
}

test "input that can't be used is refused before anything is printed" with scenarios {
  with_samples(() => {
    expect run_command("asked acme gone") == refusal("gone: no such file or folder")
    expect run_command("asked latin")
      == refusal("latin: line 2 isn't UTF-8; save the file as UTF-8 text")
    expect run_command("empty acme")
      == refusal("empty: no numbered sections or questions were found")
    expect run_command("asked").exit_code == 2
    expect run_command("asked acme --width 19").exit_code == 2
    expect run_command("--help").stdout.contains("usage")
  })
}

test "a reader that goes away ends the tool with 141" with scenarios {
  with_samples(() => {
    process = start_command("asked acme")
    process.close_output()
    expect process.wait_for_exit(1m) == 141
  })
}

const breaches = "Confirm that you report all breaches within 24 hours."

const insurance = """
  1. Security
     1.1 Are you insured?
         Answer:
     1.2 {breaches}
         Answer:
  """

test "a softened question is shown after an answer with no full stop" with scenarios {
  returned = """
    1. Security
       1.1 Are you insured?
           Yes
       1.2 Confirm that you report all breaches within 72 hours.
           Confirmed
    """
  expected = """
    copy.txt: 2 of 2 answered, 1 reworded, 0 moved, 0 removed, 0 to place, 0 left over

    Original │ copy.txt
    1. Security │
      1.1 Are you insured? │ ! not marked as an answer
    │ > Yes
      1.2 {breaches} │ ! REWORDED: Confirm that you report all breaches within [-24-] \{+72+} hours.
    │ ! not marked as an answer
    │ > Confirmed
    """
  expect_report(insurance, returned, expected)
}

test "a softened question is shown if it's wrapped and the original has no markers" with scenarios {
  original = """
    1. Security
       1.1 Are you insured?
       1.2 Is all bank data encrypted at rest?
       1.3 List your data centres.
    """
  returned = """
    1. Security
    1.1 Are you insured?
    Yes
    1.2 Is most bank data encrypted
    at rest?
    It is
    1.3 List your data centres.
    Leeds
    """
  expected = """
    copy.txt: 3 of 3 answered, 1 reworded, 0 moved, 0 removed, 0 to place, 0 left over

    Original │ copy.txt
    1. Security │
      1.1 Are you insured? │ > Yes
      1.2 Is all bank data encrypted at rest? │ ! REWORDED: Is [-all-] \{+most+} bank data encrypted at rest?
    │ > It is
      1.3 List your data centres. │ > Leeds
    """
  expect_report(original, returned, expected)
}

test "a line that's wrapped before the next question's number stays in its answer" with scenarios {
  returned = """
    1. Security
    1.1 Are you insured?
    Yes, for up to GBP
    1.2 million a claim
    1.2 {breaches}
    Confirmed
    """
  expected = """
    copy.txt: 2 of 2 answered, 0 reworded, 0 moved, 0 removed, 0 to place, 0 left over

    Original │ copy.txt
    1. Security │
      1.1 Are you insured? │ ! not marked as an answer
    │ > Yes, for up to GBP
    │ > 1.2 million a claim
      1.2 {breaches} │ ! not marked as an answer
    │ > Confirmed
    """
  expect_report(insurance, returned, expected)
}

test "an untouched question is found with no number, marker or question mark" with scenarios {
  returned = "Security\nAre you insured?\nYes\n{breaches}\nConfirmed\n"
  expected = """
    copy.txt: 2 of 2 answered, 0 reworded, 0 moved, 0 removed, 0 to place, 0 left over

    Original │ copy.txt
    1. Security │ ! number removed
      1.1 Are you insured? │ ! number removed
    │ ! not marked as an answer
    │ > Yes
      1.2 {breaches} │ ! number removed
    │ ! not marked as an answer
    │ > Confirmed
    """
  expect_report(insurance, returned, expected)
}

test "an answer keeps its last paragraph above an unnumbered question" with scenarios {
  returned = """
    Security
    Are you insured?
    Answer: Yes.

    Cyber losses are excluded.
    {breaches}
    Answer: Confirmed
    """
  expected = """
    copy.txt: 2 of 2 answered, 0 reworded, 0 moved, 0 removed, 0 to place, 0 left over

    Original │ copy.txt
    1. Security │ ! number removed
      1.1 Are you insured? │ ! number removed
    │ > Yes.
    │ >
    │ > Cyber losses are excluded.
      1.2 {breaches} │ ! number removed
    │ > Confirmed
    """
  expect_report(insurance, returned, expected)
}

test "a sentence between a question's number and its wording is a rewording" with scenarios {
  returned = """
    1. Security
    1.1 Are you insured?
    Answer: Yes.
    1.2 UK sites only.
    {breaches}
    Answer: Confirmed
    """
  expected = """
    copy.txt: 2 of 2 answered, 1 reworded, 0 moved, 0 removed, 0 to place, 0 left over

    Original │ copy.txt
    1. Security │
      1.1 Are you insured? │ > Yes.
      1.2 {breaches} │ ! REWORDED: \{+UK sites only.+} {breaches}
    │ > Confirmed
    """
  expect_report(insurance, returned, expected)
}

test "a vendor can't make added words look unchanged" with scenarios {
  asked = "1. Will you report all breaches within 24 hours?"
  returned = `1. Will you report +} if convenient {+ all breaches within 24 hours?`
  expected = """
    copy.txt: 1 of 1 answered, 1 reworded, 0 moved, 0 removed, 0 to place, 0 left over

    Original │ copy.txt
    {asked} │ ! REWORDED: Will you report \{++\\} if convenient \{\\++} all breaches within 24 hours?
    │ > Yes
    """
  expect_report("{asked}\nAnswer:", "{returned}\nAnswer: Yes", expected)
}

test "a softened question is shown though its last line looks like a title" with scenarios {
  start = "Will you obtain the bank's written consent before adding any"
  original = "1. Subcontractors\n1.1 Who?\nAnswer:\n1.2 {start} subcontractor?\nAnswer:"
  returned = "Subcontractors\nWho?\nAnswer: Nobody\n{start} material\nsubcontractor?\nAnswer: Yes"
  expected = """
    copy.txt: 2 of 2 answered, 1 reworded, 0 moved, 0 removed, 0 to place, 0 left over

    Original │ copy.txt
    1. Subcontractors │ ! number removed
      1.1 Who? │ ! number removed
    │ > Nobody
      1.2 {start} subcontractor? │ ! number removed
    │ ! REWORDED: {start} \{+material+}
    │   subcontractor?
    │ > Yes
    """
  expect_report(original, returned, expected)
}

test "a softened heading is shown though the original has a blank to fill above it" with scenarios {
  original = "1. Insured?\nAnswer: ____\n2. At all sites:\n(a) Who guards them?\nAnswer:"
  returned = "1. Insured?\nAnswer: Yes\n2. At most sites:\n(a) Who guards them?\nAnswer: Us"
  expect_in_report(original, returned, [
    "2 of 2 answered, 1 reworded",
    `! REWORDED: At [-all-] {+most+} sites:`,
    "! inside reworded 2",
  ])
}

test "a softened requirement is shown though the original gives it no number" with scenarios {
  original = "1. Insured?\nAnswer:\n\n{breaches}\nAnswer:"
  returned = original.replace("Answer:", "Answer: Yes").replace("24", "72")
  expect_in_report(original, returned, ["2 of 2 answered, 1 reworded", `[-24-] {+72+}`])
}

test "a changed figure at the start of a line is a rewording, not a new number" with scenarios {
  (asked, figure, softened) = each(
    ("Q1: Do you require at least TLS\n# on every connection?", "1.3", "1.0"),
    ("1. Confirm that you meet this level:\n# percent uptime.", "99.9", "95.0"),
    ("1. Will you report breaches within a few\n# days?", "(2)", "(5)"),
    ("[SLA-1] # percent uptime is required.", "99.9", "95.0"),
  )

  original = "{asked.replace("#", figure)}\nAnswer:"
  returned = "{asked.replace("#", softened)}\nAnswer: Yes"
  expect_in_report(original, returned, ["1 of 1 answered", "[-{figure}-] \{+{softened}+}"])
}

test "any kind of marker may follow a question on its line" with scenarios {
  marker = each("Response:", "ANSWER:", "Vendor Answer:")
  expected = """
    copy.txt: 1 of 1 answered, 0 reworded, 0 moved, 0 removed, 0 to place, 0 left over

    Original │ copy.txt
    1. Insured? │ > Yes
    """
  expect_report("1. Insured?\n{marker}", "1. Insured? {marker} Yes", expected)
}

test "a Response: inside an answer doesn't cut it" with scenarios {
  marker = each("Answer:", "A:")
  original = "Q1: Incidents?\n{marker}\nQ2: Who?\n{marker}"
  returned = "Q1: Incidents?\n{marker}\n1. Phishing\nResponse: reset\nQ2: Who?\n{marker} Us"
  expected = """
    copy.txt: 2 of 2 answered, 0 reworded, 0 moved, 0 removed, 0 to place, 0 left over

    Original │ copy.txt
    Q1: Incidents? │ > 1. Phishing
    │ > Response: reset
    Q2: Who? │ > Us
    """
  expect_report(original, returned, expected)
}

test "an invisible character in front of its number doesn't hide a question" with scenarios {
  returned = insurance.replace("Answer:", "Answer: Yes").replace("24", "72")
  expect_in_report(
    insurance,
    returned.replace("1.2", "\u{200b}1.2").replace("  Answer", "\u{200b}Answer"),
    [
      "2 of 2 answered, 1 reworded, 0 moved, 0 removed",
      `! REWORDED: Confirm that you report all breaches within [-24-] {+72+} hours.`,
    ],
  )
}

test "what a vendor adds doesn't move the questions below it" with scenarios {
  (returned, counts) = each(
    (
      "Security\nAre you insured?\nAnswer: Yes\n\nPens?\nAnswer: Blue\n{breaches}\nAnswer: Yes",
      "1 left over",
    ),
    (
      "1. Security\n1.1 Are you insured?\nAnswer: It says:\n  4. Cover\n  4.1 Cyber is excluded.\n1.2 {breaches}\nAnswer: Yes",
      "0 left over",
    ),
  )

  expect_in_report(insurance, returned, ["0 reworded, 0 moved, 0 removed, 0 to place, {counts}"])
}

test "a condition in front of an unnumbered question is shown as its change" with scenarios {
  returned = "Security\nAre you insured?\nAnswer: Yes.\nWhere our directors think it wise\n{breaches.lower_ascii()}\nAnswer: Confirmed"
  expect_in_report(insurance, returned, [
    `[-Confirm-] {+Where our directors think it wise confirm+}`,
  ])
}

test "a question with a follow-up has an answer, though the original has no markers"
    with scenarios {
  expected = """
    copy.txt: 2 of 2 answered, 0 reworded, 0 moved, 0 removed, 0 to place, 0 left over

    Original │ copy.txt
    1. Tested? │ > Yes
      (a) When? │ > May
    """
  expect_report("1. Tested?\n(a) When?", "1. Tested?\nYes\n(a) When?\nMay", expected)
}

test "a softened hint or closing declaration is marked" with scenarios {
  original = """
    1. Recovery
    1.1 What is your recovery time objective?
    Answer: (must not exceed 4 hours)
    1.2 Are you insured?
    Answer: Yes / No

    We warrant that these answers are true.
    """
  returned = """
    1. Recovery
    1.1 What is your recovery time objective?
    Answer: (must not exceed 48 hours)
    Compliant.
    1.2 Are you insured?
    Answer: Yes

    We believe that most answers are true.
    """
  expected = """
    copy.txt: 2 of 2 answered, 0 reworded, 0 moved, 0 removed, 0 to place, 0 left over, 2 with a hint not kept

    Original │ copy.txt
    1. Recovery │
      1.1 What is your recovery time objective? │ ! HINT NOT KEPT: (must not exceed 4 hours)
    > (must not exceed 4 hours) │ > (must not exceed 48 hours)
    │ > Compliant.
      1.2 Are you insured? │ ! HINT NOT KEPT: We warrant that these answers are true.
    > Yes / No │ > Yes
    > │ >
    > We warrant that these answers are true. │ > We believe that most answers are true.
    """
  expect_report(original, returned, expected)
}

test "a prompt may be typed over, and a hint may be rewrapped" with scenarios {
  original = """
    1. Recovery
    1.1 What is your recovery time objective?
    Answer: (must not exceed 4 hours)
    1.2 Are you insured?
    Answer: YES/NO or N/A
    1.3 Who is your auditor?
    Answer: [Type the name here]
    1.4 Where is your head office?
    Answer: ________
    """
  returned = """
    1. Recovery
    1.1 What is your recovery time objective?
    Answer: Two hours (must not
       exceed   4 hours) as tested.
    1.2 Are you insured?
    Answer: Yes
    1.3 Who is your auditor?
    Answer: An outside firm
    1.4 Where is your head office?
    Answer: Leeds
    """
  expected = """
    copy.txt: 4 of 4 answered, 0 reworded, 0 moved, 0 removed, 0 to place, 0 left over

    Original │ copy.txt
    1. Recovery │
      1.1 What is your recovery time objective? │ > Two hours (must not
    > (must not exceed 4 hours) │ > exceed 4 hours) as tested.
      1.2 Are you insured? │ > Yes
    > YES/NO or N/A │
      1.3 Who is your auditor? │ > An outside firm
    > [Type the name here] │
      1.4 Where is your head office? │ > Leeds
    > ________ │
    """
  expect_report(original, returned, expected)
}

test "each paragraph of a hint has to be kept, in whole words" with scenarios {
  original = """
    1. Recovery
    1.1 Do you test all backups every month?
    Answer: Attach the last
    test report.

    A failed test must be declared.
    1.2 How many copies do you keep?
    Answer: At least 3
    """
  returned = """
    1. Recovery
    1.1 Do you test all backups every year?
    Answer:
    1.2 How many copies do you keep?
    Answer: At least 30
    """
  expected = """
    copy.txt: 1 of 2 answered, 1 reworded, 0 moved, 0 removed, 0 to place, 0 left over, 2 with a hint not kept

    Original │ copy.txt
    1. Recovery │
      1.1 Do you test all backups every month? │ ! REWORDED: Do you test all backups every [-month?-] \{+year?+}
    > Attach the last │ ! HINT NOT KEPT: Attach the last test report.
    > test report. │ ! HINT NOT KEPT: A failed test must be declared.
    > │ ! no answer
    > A failed test must be declared. │
      1.2 How many copies do you keep? │ ! HINT NOT KEPT: At least 3
    > At least 3 │ > At least 30
    """
  expect_report(original, returned, expected)
}

test "a leftover is checked against the hint of the item that it may be" with scenarios {
  original = """
    1. Security
    1.1 Have you had a data breach?
    Answer: Include those at subcontractors.
    1.2 Do you test backups?
    Answer:
    2. Finance
    2.1 Are you insured?
    Answer:
    """
  returned = """
    1. Security
    1.1 Have you had a data breach?
    Answer: No
    1.2 Have you had a data breach?
    Answer: Include those at subcontractors.
    Yes
    1.3 Do you test backups?
    Answer: Yes
    2. Finance
    2.1 Are you insured?
    Answer: Yes
    """
  expected = """
    copy.txt: 2 of 3 answered, 0 reworded, 0 moved, 0 removed, 1 to place, 2 left over

    Original │ copy.txt
    1. Security │
      1.1 Have you had a data breach? │ ! TO PLACE: see the leftovers for 1.1 (line 2) or 1.2 (line 4)
    > Include those at subcontractors. │
      1.2 Do you test backups? │ ! renumbered 1.3
    │ > Yes
    2. Finance │
      2.1 Are you insured? │ > Yes

    Leftovers from copy.txt

    * line 2: 1.1 Have you had a data breach?
    ! TO PLACE: may be the original's 1.1 (line 2), in the same words
    ! HINT NOT KEPT: Include those at subcontractors.
    > No

    * line 4: 1.2 Have you had a data breach?
    ! TO PLACE: may be the original's 1.1 (line 2), in the same words
    > Include those at subcontractors.
    > Yes
    """
  expect_report(original, returned, expected)
}

test "a softened tag is a rewording, and the answers inside it say so" with scenarios {
  original = """
    1. [Mandatory] Security
    1.1 [SEC-2] Do you test backups?
    Answer:
    2. Staff and data
    2.1 [Mandatory] Do you encrypt all data?
    Answer:
    2.2 [Mandatory] Are new employees screened?
    Answer:
    2.3 Is every visitor escorted?
    Answer:
    """
  returned = """
    1. [Optional] Security
    1.1 [SEC-3] Do you test backups?
    Answer: Yes
    2. Staff and data
    2.1 [Optional] Do you encrypt all data?
    Answer: No
    2.2 Are new employees screened?
    Answer: Some
    2.3 [Optional] Is every visitor escorted?
    Answer: Mostly
    """
  expected = """
    copy.txt: 4 of 4 answered, 4 reworded, 0 moved, 0 removed, 0 to place, 0 left over

    Original │ copy.txt
    1. [Mandatory] Security │ ! REWORDED: [-[Mandatory]-] \{+[Optional]+} Security
      1.1 [SEC-2] Do you test backups? │ ! tag is now [SEC-3]
    │ ! inside reworded 1 (line 1)
    │ > Yes
    2. Staff and data │
      2.1 [Mandatory] Do you encrypt all data? │ ! REWORDED: [-[Mandatory]-] \{+[Optional]+} Do you encrypt all data?
    │ > No
      2.2 [Mandatory] Are new employees screened? │ ! REWORDED: [-[Mandatory]-] Are new employees screened?
    │ > Some
      2.3 Is every visitor escorted? │ ! REWORDED: \{+[Optional]+} Is every visitor escorted?
    │ > Mostly
    """
  expect_report(original, returned, expected)
}

test "a question's row and a second answer to it point to each other" with scenarios {
  original = """
    1. Security
    1.1 Have you had a data breach?
    Answer:
    1.2 Do you test backups?
    Answer:
    2. Finance
    2.1 Are you insured?
    Answer:
    """
  returned = """
    1. Security
    1.1 Have you had a data breach?
    Answer: No
    1.2 Do you test backups?
    Answer: Yes
    2. Finance
    2.1 Are you insured?
    Answer: Yes
    2.2 Have you had a data breach?
    Answer: Yes, in 2025
    """
  expected = """
    copy.txt: 3 of 3 answered, 0 reworded, 0 moved, 0 removed, 0 to place, 1 left over

    Original │ copy.txt
    1. Security │
      1.1 Have you had a data breach? │ > No
    │ ! repeated: see the leftovers for 2.2 (line 9)
      1.2 Do you test backups? │ > Yes
    2. Finance │
      2.1 Are you insured? │ > Yes

    Leftovers from copy.txt

    * line 9: 2.2 Have you had a data breach?
    ! ADDED under "2. Finance"
    ! repeats the original's 1.1 (line 2), in the same words
    > Yes, in 2025
    """
  expect_report(original, returned, expected)
}

test "a repeat that lost the row to a better match shows its change" with scenarios {
  original = """
    1. Security
    1.1 Have you had a data breach?
    Answer:
    1.2 Do you test backups?
    Answer:
    2. Finance
    2.1 Are you insured?
    Answer:
    """
  returned = """
    1. Security
    1.1 Have you had a major data breach?
    Answer: No
    1.2 Do you test backups?
    Answer: Yes
    2. Finance
    2.1 Are you insured?
    Answer: Yes
    2.2 Have you had a data breach?
    Answer: Yes, in 2025
    """
  expected = """
    copy.txt: 3 of 3 answered, 0 reworded, 1 moved, 0 removed, 0 to place, 1 left over

    Original │ copy.txt
    1. Security │
      1.1 Have you had a data breach? │ ! renumbered 2.2
    │ ! MOVED: now under "2. Finance"
    │ > Yes, in 2025
    │ ! repeated: see the leftovers for 1.1 (line 2)
      1.2 Do you test backups? │ > Yes
    2. Finance │
      2.1 Are you insured? │ > Yes

    Leftovers from copy.txt

    * line 2: 1.1 Have you had a major data breach?
    ! ADDED under "1. Security"
    ! repeats the original's 1.1 (line 2), REWORDED: Have you had a \{+major+} data breach?
    > No
    """
  expect_report(original, returned, expected)
}

test "a leftover that's as close to two items repeats neither" with scenarios {
  original = """
    1. Have you had a data breach?
    Answer:
    1.1 If yes, give details.
    Answer:
    2. Has a regulator fined you?
    Answer:
    2.1 If yes, give details.
    Answer:
    """
  returned = """
    1. Have you had a data breach?
    Answer: No
    1.1 If yes, give details.
    Answer: None
    2. Has a regulator fined you?
    Answer: No
    2.1 If yes, give details.
    Answer: Nothing
    3. Any awards won lately?
    Answer: Yes
    3.1 If yes, give details.
    Answer: Two for service
    """
  expected = """
    copy.txt: 4 of 4 answered, 0 reworded, 0 moved, 0 removed, 0 to place, 2 left over

    Original │ copy.txt
    1. Have you had a data breach? │ > No
      1.1 If yes, give details. │ > None
    2. Has a regulator fined you? │ > No
      2.1 If yes, give details. │ > Nothing

    Leftovers from copy.txt

    * line 9: 3. Any awards won lately?
    ! ADDED at the top level
    > Yes

    * line 11: 3.1 If yes, give details.
    ! ADDED under "3. Any awards won lately?"
    > Two for service
    """
  expect_report(original, returned, expected)
}

test "with a sheet, the counts go to standard error, on one line for each vendor" with scenarios {
  with_samples(() => {
    expect run_command("asked acme empty --csv").stderr == """
      acme: 1 of 1 answered, 1 reworded, 0 moved, 0 removed, 0 to place, 1 left over
      empty: 0 of 1 answered, 0 reworded, 0 moved, 2 removed, 0 to place, 0 left over

      """
  })
}

test "a run that's refused prints no sheet" with scenarios {
  with_samples(() => {
    expect run_command("asked acme gone --csv") == refusal("gone: no such file or folder")
    for options in ["--csv --width 100", "-w 100 --csv"] {
      refused = run_command("asked acme {options}")
      expect refused.exit_code == 2 and refused.stdout == ""
      expect refused.stderr.contains("--width can't be used with --csv")
    }
  })
}

test "a sheet has a row for each item, and three columns for each vendor" with scenarios {
  original = """
    Supplier questionnaire

    1. Company
       1.1 Do you hold indemnity insurance?
           Answer:
       1.2 Where is your registered office?
           Answer: [Town]
    2. Security
       2.1 [SEC-1] Do you encrypt all customer data at rest?
           Answer:
    """
  acme = """
    Supplier questionnaire

    1. Company
       1.1 Do you hold indemnity insurance?
           Answer: Yes
       1.2 Where is your registered office?
           Answer: [Town]
    2. Security
       2.1 [SEC-1] Do you encrypt all customer data at rest?
           Answer: Always
    """
  globex = """
    Supplier questionnaire

    1. Company
       1.1 Where is your registered office?
           Answer: Leeds
    2. Security
       2.1 [SEC-1] Do you encrypt most customer data at rest?
           Answer: We do
    """
  expected = """
    "Line","Section","Question","Hint","To review","acme.txt status","acme.txt remarks","acme.txt answer","globex.txt status","globex.txt remarks","globex.txt answer"
    "1","","Supplier questionnaire","","0","","","","","",""
    "3","1. Company","1. Company","","0","","","","","",""
    "4","1. Company","1.1 Do you hold indemnity insurance?","","1","answered","","Yes","removed","! REMOVED",""
    "6","1. Company","1.2 Where is your registered office?","[Town]","1","no answer","! no answer","[Town]","answered","! renumbered 1.1","Leeds"
    "8","2. Security","2. Security","","0","","","","","",""
    "9","2. Security","2.1 [SEC-1] Do you encrypt all customer data at rest?","","1","answered","","Always","check","! REWORDED: Do you encrypt [-all-] \{+most+} customer data at rest?","We do"
    """
  expect_sheet([original, acme, globex], expected)
}

test "a row of the sheet has the change of each reworded heading around it" with scenarios {
  original = """
    1. [Mandatory] Security
       1.1 Controls that apply to all staff
           1.1.1 Are access rights reviewed every quarter?
                 Answer:
           1.1.2 Is screening done before hiring?
                 Answer:
    """
  acme = """
    1. [Optional] Security
       1.1 Controls that apply to senior staff
           1.1.1 Are access rights reviewed every quarter?
                 Answer: Yes
           1.1.2 Is screening done before hiring?
                 Answer:
           1.1.3 Would you like a demonstration?
                 Answer: Just ask
    """
  expected = """
    "Line","Section","Question","Hint","To review","acme.txt status","acme.txt remarks","acme.txt answer"
    "1","1. [Mandatory] Security","1. [Mandatory] Security","","1","check","! REWORDED: [-[Mandatory]-] \{+[Optional]+} Security",""
    "2","1. [Mandatory] Security","1.1 Controls that apply to all staff","","1","check","! REWORDED: Controls that apply to [-all-] \{+senior+} staff",""
    "3","1. [Mandatory] Security","1.1.1 Are access rights reviewed every quarter?","","1","check","! inside reworded 1.1 (line 2): Controls that apply to [-all-] \{+senior+} staff
    ! inside reworded 1 (line 1): [-[Mandatory]-] \{+[Optional]+} Security","Yes"
    "5","1. [Mandatory] Security","1.1.2 Is screening done before hiring?","","1","no answer","! no answer",""
    "","Leftovers","","","1","leftover","* line 7: 1.1.3 Would you like a demonstration?
    ! ADDED under ""1.1 Controls that apply to senior staff""
    ! inside reworded 1.1 (line 2): Controls that apply to [-all-] \{+senior+} staff
    ! inside reworded 1 (line 1): [-[Mandatory]-] \{+[Optional]+} Security","Just ask"
    """
  expect_sheet([original, acme], expected)
}

test "a sheet ends with the leftovers, by vendor" with scenarios {
  original = """
    1. Security
       1.1 Do you encrypt all backups?
           Answer:
    2. Staff
       2.1 Are new employees screened?
           Answer:
    """
  acme = """
    1. Security
       (a) Do you encrypt daily backups?
           Answer: Yes
       (b) Do you encrypt weekly backups?
           Answer: No
    2. Staff
       2.1 Are new employees screened?
           Answer: Always
    """
  globex = """
    1. Security
       1.1 Would you like a discount?
           Answer: Just ask
       1.2 Do you encrypt all backups?
           Answer: Every one
    2. Staff
       2.1 Are new employees screened?
           Most are.
    """
  expected = """
    "Line","Section","Question","Hint","To review","acme.txt status","acme.txt remarks","acme.txt answer","globex.txt status","globex.txt remarks","globex.txt answer"
    "1","1. Security","1. Security","","0","","","","","",""
    "2","1. Security","1.1 Do you encrypt all backups?","","1","to place","! TO PLACE: see the leftovers for (a) (line 2) or (b) (line 4)","","answered","! renumbered 1.2","Every one"
    "4","2. Staff","2. Staff","","0","","","","","",""
    "5","2. Staff","2.1 Are new employees screened?","","1","answered","","Always","check","! not marked as an answer","Most are."
    "","Leftovers","","","1","leftover","* line 2: (a) Do you encrypt daily backups?
    ! TO PLACE: may be the original's 1.1 (line 2), REWORDED: Do you encrypt [-all-] \{+daily+} backups?","Yes","","",""
    "","Leftovers","","","1","leftover","* line 4: (b) Do you encrypt weekly backups?
    ! TO PLACE: may be the original's 1.1 (line 2), REWORDED: Do you encrypt [-all-] \{+weekly+} backups?","No","","",""
    "","Leftovers","","","1","","","","leftover","* line 2: 1.1 Would you like a discount?
    ! ADDED under ""1. Security""\","Just ask"
    """
  expect_sheet([original, acme, globex], expected)
}

test "in a sheet, a repeat is directly below its item" with scenarios {
  original = """
    1. Security
       1.1 Have you had a data breach?
           Answer:
       1.2 What is your recovery time?
           Answer: (must not exceed 4 hours)
    2. Staff
       2.1 Are new employees screened?
           Answer:
    """
  acme = """
    1. Security
       1.1 Have you had a data breach?
           Answer: Never
       1.2 What is your recovery time?
           Answer: 48 hours
    2. Staff
       2.1 Are new employees screened?
           Answer: Always
    """
  globex = """
    1. Security
       1.1 Have you had a data breach?
           Answer: No
       1.2 What is your recovery time?
           Answer: (must not exceed 4 hours)
           Two hours
    2. Staff
       2.1 Are new employees screened?
           Answer: They are
       2.2 Have you had a minor data breach?
           Answer: Yes, in 2025
    """
  expected = """
    "Line","Section","Question","Hint","To review","acme.txt status","acme.txt remarks","acme.txt answer","globex.txt status","globex.txt remarks","globex.txt answer"
    "1","1. Security","1. Security","","0","","","","","",""
    "2","1. Security","1.1 Have you had a data breach?","","1","answered","","Never","check","! repeated: see the leftovers for 2.2 (line 10)","No"
    "2","1. Security","","","1","","","","leftover","* line 10: 2.2 Have you had a minor data breach?
    ! ADDED under ""2. Staff""
    ! repeats the original's 1.1 (line 2), REWORDED: Have you had a \{+minor+} data breach?","Yes, in 2025"
    "4","1. Security","1.2 What is your recovery time?","(must not exceed 4 hours)","1","check","! HINT NOT KEPT: (must not exceed 4 hours)","48 hours","answered","","(must not exceed 4 hours)
    Two hours"
    "6","2. Staff","2. Staff","","0","","","","","",""
    "7","2. Staff","2.1 Are new employees screened?","","0","answered","","Always","answered","","They are"
    """
  expect_sheet([original, acme, globex], expected)
}

test "a sheet marks formulas, and figures that a spreadsheet would change" with scenarios {
  original = """
    1. What is your company number?
       Answer:
    2. How many people do you employ?
       Answer:
    3. Which release do you ship?
       Answer:
    4. Who do we phone in an emergency?
       Answer:
    5. Are you insured?
       Answer:
    6. Which second factors are in use?
       Answer:
    7. Is there anything else to declare?
       Answer:
    """
  acme = """
    1. What is your company number?
       Answer: 01234567
    2. How many people do you employ?
       Answer: 120
    3. Which release do you ship?
       Answer: 1.10
    4. Who do we phone in an emergency?
       Answer: +44 20 7946 0000
    5. Are you insured?
       Answer: =IF(TODAY()>1,"Yes","No")
    6. Which second factors are in use?
       Answer: - Keys
          - Apps
    7. Is there anything else to declare?
       Answer: No;=1+1,@x or a-b
    """
  expected = """
    "Line","Section","Question","Hint","To review","acme.txt status","acme.txt remarks","acme.txt answer"
    "1","1. What is your company number?","1. What is your company number?","","0","answered","","'01234567"
    "3","2. How many people do you employ?","2. How many people do you employ?","","0","answered","","120"
    "5","3. Which release do you ship?","3. Which release do you ship?","","0","answered","","'1.10"
    "7","4. Who do we phone in an emergency?","4. Who do we phone in an emergency?","","0","answered","","'+44 20 7946 0000"
    "9","5. Are you insured?","5. Are you insured?","","0","answered","","'=IF(TODAY()>1,""Yes"",""No"")"
    "11","6. Which second factors are in use?","6. Which second factors are in use?","","0","answered","","'- Keys
    '- Apps"
    "13","7. Is there anything else to declare?","7. Is there anything else to declare?","","0","answered","","No;'=1+1,'@x or a-b"
    """
  expect_sheet([original, acme], expected)
}

test "an answer stays in its cell of the sheet, unwrapped" with scenarios {
  original = """
    1. Where is the data kept?
       Answer:
    2. Are you insured?
       Answer:
    3. Is there anything else to declare?
       Answer:
    """
  acme = """
    1. Where is the data kept?
       Answer: We keep all customer records in Zürich, with a second copy in Genève, and neither site has ever been out of service for longer than an hour.

          Both are audited.
    2. Are you insured?
       Answer: No","answered","Yes
    3. Is there anything else to declare?
       Answer: ! REMOVED │ \u{1b}[2J
    """
  expected = """
    "Line","Section","Question","Hint","To review","acme.txt status","acme.txt remarks","acme.txt answer"
    "1","1. Where is the data kept?","1. Where is the data kept?","","0","answered","","We keep all customer records in Zürich, with a second copy in Genève, and neither site has ever been out of service for longer than an hour.

    Both are audited."
    "3","2. Are you insured?","2. Are you insured?","","0","answered","","No"",""answered"",""Yes"
    "5","3. Is there anything else to declare?","3. Is there anything else to declare?","","0","answered","","! REMOVED | \u{fffd}[2J"
    """
  expect_sheet([original, acme], expected)
}

const company = """
  1. Company
  1.1 Are you insured?
  Answer:
  1.2 Will you report a breach within 24 hours?
  Answer:
  """

test "a sign that's behind quotes is marked in the sheet" with scenarios {
  acme = """
    1. Company
    1.1 Are you insured?
    Answer: Yes;"=1+1
    1.2 Will you report a breach within 24 hours?
    Answer: "@desk" will call, +44 20 7946 0000
    ""-x
    """
  expected = """
    "Line","Section","Question","Hint","To review","acme.txt status","acme.txt remarks","acme.txt answer"
    "1","1. Company","1. Company","","0","","",""
    "2","1. Company","1.1 Are you insured?","","0","answered","","Yes;""'=1+1"
    "4","1. Company","1.2 Will you report a breach within 24 hours?","","0","answered","",""\"'@desk"" will call, +44 20 7946 0000
    ""\""'-x"
    """
  expect_sheet([company, acme], expected)
}

test "an answer that's typed after its question is read as its answer" with scenarios {
  returned = """
    1. Company
    1.1 Are you insured? Yes
    1.2 Will you report a breach within 24 hours? No, within 72.
    """
  expected = """
    copy.txt: 2 of 2 answered, 0 reworded, 0 moved, 0 removed, 0 to place, 0 left over

    Original │ copy.txt
    1. Company │
      1.1 Are you insured? │ ! not marked as an answer
    │ > Yes
      1.2 Will you report a breach within 24 hours? │ ! not marked as an answer
    │ > No, within 72.
    """
  expect_report(company, returned, expected)
}

test "a typed answer's question may be renumbered or wrapped, above an empty marker"
    with scenarios {
  returned = """
    2. Company
    2.1 Are you insured? Yes
        Answer:
    2.2 Will you report a breach
        within 24 hours? N/A
        Answer:
    """
  expected = """
    copy.txt: 2 of 2 answered, 0 reworded, 0 moved, 0 removed, 0 to place, 0 left over

    Original │ copy.txt
    1. Company │ ! renumbered 2
      1.1 Are you insured? │ ! renumbered 2.1
    │ ! not marked as an answer
    │ > Yes
      1.2 Will you report a breach within 24 hours? │ ! renumbered 2.2
    │ ! not marked as an answer
    │ > N/A
    """
  expect_report(company, returned, expected)
}

test "a marker on the question's line still marks its answer" with scenarios {
  returned = """
    1. Company
    1.1 Are you insured? Answer: Yes
    1.2 Will you report a breach within 24 hours?   No
    """
  expected = """
    copy.txt: 2 of 2 answered, 0 reworded, 0 moved, 0 removed, 0 to place, 0 left over

    Original │ copy.txt
    1. Company │
      1.1 Are you insured? │ > Yes
      1.2 Will you report a breach within 24 hours? │ ! not marked as an answer
    │ > No
    """
  expect_report(company, returned, expected)
}

test "a typed answer is checked against its hint" with scenarios {
  original = """
    1. [BC-1] What is your recovery time?
    Answer: (must not exceed 4 hours)
    2. [BC-2] Is the plan tested every year?
    Answer: [Yes or No]
    """
  returned = """
    1. [BC-1] What is your recovery time? 48 hours
    2. [BC-2] Is the plan tested every year? Yes
    """
  expected = """
    copy.txt: 2 of 2 answered, 0 reworded, 0 moved, 0 removed, 0 to place, 0 left over, 1 with a hint not kept

    Original │ copy.txt
    1. [BC-1] What is your recovery time? │ ! HINT NOT KEPT: (must not exceed 4 hours)
    > (must not exceed 4 hours) │ ! not marked as an answer
    │ > 48 hours
    2. [BC-2] Is the plan tested every year? │ ! not marked as an answer
    > [Yes or No] │ > Yes
    """
  expect_report(original, returned, expected)
}

test "a typed answer is in the sheet's answer cell, and is to check" with scenarios {
  acme = """
    1. Company
    1.1 Are you insured? Yes
    1.2 Will you report a breach within 24 hours?
    Answer: No
    """
  expected = """
    "Line","Section","Question","Hint","To review","acme.txt status","acme.txt remarks","acme.txt answer"
    "1","1. Company","1. Company","","0","","",""
    "2","1. Company","1.1 Are you insured?","","1","check","! not marked as an answer","Yes"
    "4","1. Company","1.2 Will you report a breach within 24 hours?","","0","answered","","No"
    """
  expect_sheet([company.replace("Answer:", each("Answer:", "")), acme], expected)
}

test "a changed date or quantity on a line of its own is a rewording" with scenarios {
  original = """
    1. Confirm that you can deliver by:
    14 March 2027
    Answer:
    2. Confirm that each server has:
    64 GB of memory
    Answer:
    3. Confirm your cover.
    5.0 million pounds
    Answer:
    """
  returned = """
    1. Confirm that you can deliver by:
    31 March 2027
    Answer: Yes
    2. Confirm that each server has: 64 GB of memory
    Answer: Yes
    3. Confirm your cover.
    0.5 million pounds
    Answer: Yes
    """
  expected = """
    copy.txt: 3 of 3 answered, 2 reworded, 0 moved, 0 removed, 0 to place, 0 left over

    Original │ copy.txt
    1. Confirm that you can deliver by: 14 March 2027 │ ! REWORDED: Confirm that you can deliver by: [-14-] \{+31+} March 2027
    │ > Yes
    2. Confirm that each server has: 64 GB of memory │ > Yes
    3. Confirm your cover. 5.0 million pounds │ ! REWORDED: Confirm your cover. [-5.0-] \{+0.5+} million pounds
    │ > Yes
    """
  expect_report(original, returned, expected)
}

test "a changed figure after a tag is a rewording" with scenarios {
  asked = "[SLA-2] 24 Hour support is provided."
  returned = "[SLA-2] 8 Hour support is provided.\nAnswer: Yes"
  expected = """
    copy.txt: 1 of 1 answered, 1 reworded, 0 moved, 0 removed, 0 to place, 0 left over

    Original │ copy.txt
    {asked} │ ! REWORDED: [-24-] \{+8+} Hour support is provided.
    │ > Yes
    """
  expect_report("{asked}\nAnswer:", returned, expected)
}

test "a question isn't joined to the title above it" with scenarios {
  original = """
    Section A Cover
    1 Are you insured?
    Answer:
    2 Do you subcontract?
    Answer:
    Section B Staff
    3 Are they vetted?
    Answer:
    4 Storage
    (a) Do you encrypt (a) disks and (b) tapes?
    Answer:
    """
  returned = """
    Section A Cover
    1 Are you insured?
    Answer: Yes
    2 Do you subcontract?
    Answer: No
    Section B Staff
    3 Are they vetted?
    Answer: Always
    4 Storage
    (a) Do you encrypt (a) disks and (b) tapes?
    Answer: Both
    """
  expected = """
    copy.txt: 4 of 4 answered, 0 reworded, 0 moved, 0 removed, 0 to place, 0 left over

    Original │ copy.txt
    Section A Cover │
      1 Are you insured? │ > Yes
      2 Do you subcontract? │ > No
    Section B Staff │
      3 Are they vetted? │ > Always
      4 Storage │
        (a) Do you encrypt (a) disks and (b) tapes? │ > Both
    """
  expect_report(original, returned, expected)
}

test "a title and the question below it are two items" with scenarios {
  (title, question) = each(
    ("1 Security", "2 Are you insured?"),
    ("1. Security", "(a) Do you encrypt (a) disks and (b) tapes?"),
  )

  asked = "{title}\n{question}\nAnswer:"
  row = if question.starts_with("(") { "  {question}" } else { question }
  expected = """
    copy.txt: 1 of 1 answered, 0 reworded, 0 moved, 0 removed, 0 to place, 0 left over

    Original │ copy.txt
    {title} │
    {row} │ > Yes
    """
  expect_report(asked, "{asked} Yes", expected)
}

test "a condition below its question is flagged, though the original has no markers"
    with scenarios {
  original = """
    1. Confirm that you report a breach within 24 hours
    2. List your data centres
    3. Are you insured?
    4. Do you encrypt all customer data?
    """
  returned = """
    1. Confirm that you report a breach within 24 hours
    where practical
    Confirmed
    2. List your data centres
    Leeds
    3. Are you insured?
    yes
    4. Do you encrypt all customer data?
    (UK data only)
    Yes
    """
  expected = """
    copy.txt: 4 of 4 answered, 0 reworded, 0 moved, 0 removed, 0 to place, 0 left over

    Original │ copy.txt
    1. Confirm that you report a breach within 24 hours │ ! not marked as an answer
    │ > where practical
    │ > Confirmed
    2. List your data centres │ > Leeds
    3. Are you insured? │ > yes
    4. Do you encrypt all customer data? │ ! not marked as an answer
    │ > (UK data only)
    │ > Yes
    """
  expect_report(original, returned, expected)
}

test "a condition after a wrapped question is a rewording" with scenarios {
  original = """
    1.1 May the bank audit you on site?
    Answer:
    """
  returned = """
    1.1 May the bank audit you on
    site? UK only.
    Yes
    """
  expected = """
    copy.txt: 1 of 1 answered, 1 reworded, 0 moved, 0 removed, 0 to place, 0 left over

    Original │ copy.txt
    1.1 May the bank audit you on site? │ ! REWORDED: May the bank audit you on site? \{+UK only.+}
    │ ! not marked as an answer
    │ > Yes
    """
  expect_report(original, returned, expected)
}

test "an address or a date stays in its answer" with scenarios {
  original = """
    1. Cover
    1.1 What is your address?
    Answer:
    1.2 Are you insured?
    Answer:
    2. When was your last audit?
    Answer:
    """
  returned = """
    1. Cover
    1.1 What is your address?
    Answer: Acme Ltd.
    2 High Street
    Leeds
    1.2 Are you insured?
    Answer: Yes
    2. When was your last audit?
    Answer:
    3 March 2026
    3. May we invoice monthly?
    Answer: We assume so
    """
  expected = """
    copy.txt: 3 of 3 answered, 0 reworded, 0 moved, 0 removed, 0 to place, 1 left over

    Original │ copy.txt
    1. Cover │
      1.1 What is your address? │ > Acme Ltd.
    │ > 2 High Street
    │ > Leeds
      1.2 Are you insured? │ > Yes
    2. When was your last audit? │ > 3 March 2026

    Leftovers from copy.txt

    * line 11: 3. May we invoice monthly?
    ! ADDED at the top level
    > We assume so
    """
  expect_report(original, returned, expected)
}

test "an answer numbered Q1 is inside the softened heading above it" with scenarios {
  original = """
    1. Security
      1.1 All sites
        Q1: Are guards present?
        Answer:
    """
  returned = """
    1. Security
      1.1 Some sites
        Q1: Are guards present?
        Answer: Yes
    """
  expected = """
    copy.txt: 1 of 1 answered, 1 reworded, 0 moved, 0 removed, 0 to place, 0 left over

    Original │ copy.txt
    1. Security │
      1.1 All sites │ ! REWORDED: [-All-] \{+Some+} sites
        Q1: Are guards present? │ ! inside reworded 1.1 (line 2)
    │ > Yes
    """
  expect_report(original, returned, expected)
}

test "an answer numbered (1) is inside the softened question above it" with scenarios {
  original = """
    1. Cover
      1.1 Are you insured?
      Answer:
        (1) Give the limit.
        Answer:
      1.2 Do you subcontract?
      Answer:
    """
  returned = """
    1. Cover
    1.1 Are you partly insured?
    Answer: Yes
    (1) Give the limit.
    Answer: 5m
    1.2 Do you subcontract?
    Answer: No
    """
  expected = """
    copy.txt: 3 of 3 answered, 1 reworded, 0 moved, 0 removed, 0 to place, 0 left over

    Original │ copy.txt
    1. Cover │
      1.1 Are you insured? │ ! REWORDED: Are you \{+partly+} insured?
    │ > Yes
        (1) Give the limit. │ ! inside reworded 1.1 (line 2)
    │ > 5m
      1.2 Do you subcontract? │ > No
    """
  expect_report(original, returned, expected)
}

test "a softened heading is found below an answer with no full stop" with scenarios {
  original = """
    Part A Cover
    1. Are you insured?
    Answer:
    Part B Security
    2. Guards
    2.1 Are they vetted?
    Answer:
    """
  returned = """
    Part A Cover
    1. Are you insured?
    Answer: Yes
    Part B Security (UK only)
    2. Guards
    2.1 Are they vetted?
    Answer: Always
    """
  expected = """
    copy.txt: 2 of 2 answered, 1 reworded, 0 moved, 0 removed, 0 to place, 0 left over

    Original │ copy.txt
    Part A Cover │
      1. Are you insured? │ > Yes
    Part B Security │ ! REWORDED: Security \{+(UK only)+}
      2. Guards │
        2.1 Are they vetted? │ ! inside reworded Part B (line 4)
    │ > Always
    """
  expect_report(original, returned, expected)
}

test "a heading or question that keeps only some of its words is found below any answer"
    with scenarios {
  (original, returned, change) = each(
    (
      "1.1 Insured?\nAnswer:\n1.2 Security at all sites\n(a) Who guards them?\nAnswer:",
      "1.1 Insured?\nAnswer: #\n1.2 Security at head office\n(a) Who guards them?\nAnswer: Us",
      `Security at [-all sites-] {+head office+}`,
    ),
    (
      "1.0 Cover\n1.1 Insured?\nAnswer:\n2.0 Security\n2.1 Who guards it?\nAnswer:",
      "1.0 Cover\n1.1 Insured?\nAnswer: #\n2.0 Security (UK only)\n2.1 Who guards it?\nAnswer: Us",
      `Security {+(UK only)+}`,
    ),
    (
      "1. List your sites.\n2. Confirm that you are insured.",
      "1. List your sites.\n#\n2. Confirm that you intend to seek cover.",
      `Confirm that you [-are insured.-] {+intend to seek cover.+}`,
    ),
  )

  expect_in_report(original, returned.replace("#", each("Leeds", "Leeds.")), [
    "1 reworded, 0 moved, 0 removed, 0 to place, 0 left over",
    "! REWORDED: {change}",
  ])
}

test "part I has a row after part H" with scenarios {
  original = """
    Part H Suppliers
    8. Do you subcontract?
    Answer:
    Part I Security
    9. Are guards vetted?
    Answer:
    """
  returned = """
    Part H Suppliers
    8. Do you subcontract?
    Answer: Yes
    Part I Security
    9. Are guards vetted?
    Answer: Yes
    """
  expected = """
    copy.txt: 2 of 2 answered, 0 reworded, 0 moved, 0 removed, 0 to place, 0 left over

    Original │ copy.txt
    Part H Suppliers │
      8. Do you subcontract? │ > Yes
    Part I Security │
      9. Are guards vetted? │ > Yes
    """
  expect_report(original, returned, expected)
}

test "a change to part I is shown with the answer inside it" with scenarios {
  original = """
    Part H Suppliers
    8. Do you subcontract?
    Answer:
    Part I Security
    9. Are guards vetted?
    Answer:
    """
  returned = """
    Part H Suppliers
    8. Do you subcontract?
    Answer: Yes
    Part I Security (UK only)
    9. Are guards vetted?
    Answer: Yes
    """
  expected = """
    copy.txt: 2 of 2 answered, 1 reworded, 0 moved, 0 removed, 0 to place, 0 left over

    Original │ copy.txt
    Part H Suppliers │
      8. Do you subcontract? │ > Yes
    Part I Security │ ! REWORDED: Security \{+(UK only)+}
      9. Are guards vetted? │ ! inside reworded Part I (line 4)
    │ > Yes
    """
  expect_report(original, returned, expected)
}

test "a vendor's I. and II. stay in their answer in part H" with scenarios {
  original = """
    H. Insurance
    Q15: Which risks are covered?
    Answer:
    Q16: Who is your broker?
    Answer:
    I. Controls at all sites
    Q17: Are guards vetted?
    Answer:
    """
  returned = """
    H. Insurance
    Q15: Which risks are covered?
    Answer: These:
    I. Fire
    II. Theft
    Q16: Who is your broker?
    Answer: An outside firm
    I. Controls at some sites
    Q17: Are guards vetted?
    Answer: Always
    """
  expected = """
    copy.txt: 3 of 3 answered, 1 reworded, 0 moved, 0 removed, 0 to place, 0 left over

    Original │ copy.txt
    H. Insurance │
      Q15: Which risks are covered? │ > These:
    │ > I. Fire
    │ > II. Theft
      Q16: Who is your broker? │ > An outside firm
    I. Controls at all sites │ ! REWORDED: Controls at [-all-] \{+some+} sites
      Q17: Are guards vetted? │ ! inside reworded I (line 6)
    │ > Always
    """
  expect_report(original, returned, expected)
}

test "lettered options are still a hint" with scenarios {
  original = """
    1. Which tier do you offer?
    Answer:
    A. Gold
    B. Silver
    2. What does each part cost?
    Answer:
    Part A: ____
    Part B: ____
    3. Are you insured?
    Answer:
    """
  returned = """
    1. Which tier do you offer?
    Answer: The first
    A. Gold
    B. Silver
    2. What does each part cost?
    Answer: Nothing
    Part A: ____
    Part B: ____
    3. Are you insured?
    Answer: Yes
    """
  expected = """
    copy.txt: 3 of 3 answered, 0 reworded, 0 moved, 0 removed, 0 to place, 0 left over

    Original │ copy.txt
    1. Which tier do you offer? │ > The first
    > A. Gold │ > A. Gold
    > B. Silver │ > B. Silver
    2. What does each part cost? │ > Nothing
    > Part A: ____ │ > Part A: ____
    > Part B: ____ │ > Part B: ____
    3. Are you insured? │ > Yes
    """
  expect_report(original, returned, expected)
}

test "a change to Part C is shown below the options A. and B." with scenarios {
  original = """
    Part B Cover
    2. Which tier do you offer?
    Answer:
    A. Gold
    B. Silver
    Part C Security
    3. Are guards vetted?
    Answer:
    """
  returned = original.replace("Answer:", "Answer: Yes").replace("Security", "Security (UK only)")
  expect_in_report(original, returned, [
    `! REWORDED: Security {+(UK only)+}`,
    "! inside reworded Part C (line 6)",
  ])
}

test "a softened Part A is shown, though a question comes before it" with scenarios {
  original = """
    1. What is your name?
    Answer:
    Part A Security
    2. Are guards vetted?
    Answer:
    Part B Finance
    3. Are you insured?
    Answer:
    """
  returned = """
    1. What is your name?
    Answer: Acme
    Part A Security (UK only)
    2. Are guards vetted?
    Answer: Always
    Part B Finance
    3. Are you insured?
    Answer: Yes
    """
  expected = """
    copy.txt: 3 of 3 answered, 1 reworded, 0 moved, 0 removed, 0 to place, 0 left over

    Original │ copy.txt
    1. What is your name? │ > Acme
    Part A Security │ ! REWORDED: Security \{+(UK only)+}
      2. Are guards vetted? │ ! inside reworded Part A (line 3)
    │ > Always
    Part B Finance │
      3. Are you insured? │ > Yes
    """
  expect_report(original, returned, expected)
}

test "a softened Section 1 is shown, though a question comes before it" with scenarios {
  original = """
    1. What is your name?
    Answer:
    Section 1 Security
    2. Are guards vetted?
    Answer:
    Section 2 Finance
    3. Are you insured?
    Answer:
    """
  returned = """
    1. What is your name?
    Answer: Acme
    Section 1 Security (UK only)
    2. Are guards vetted?
    Answer: Always
    Section 2 Finance
    3. Are you insured?
    Answer: Yes
    """
  expected = """
    copy.txt: 3 of 3 answered, 1 reworded, 0 moved, 0 removed, 0 to place, 0 left over

    Original │ copy.txt
    1. What is your name? │ > Acme
    Section 1 Security │ ! REWORDED: Security \{+(UK only)+}
      2. Are guards vetted? │ ! inside reworded Section 1 (line 3)
    │ > Always
    Section 2 Finance │
      3. Are you insured? │ > Yes
    """
  expect_report(original, returned, expected)
}

test "titles below a question ask for no answer in an original with no markers" with scenarios {
  original = """
    1. What is your name?
    Part I Security
    2. Are guards vetted?
    Part II Finance
    3. Are you insured?
    """
  returned = """
    1. What is your name?
    Acme
    Part I Security
    2. Are guards vetted?
    Always
    Part II Finance
    3. Are you insured?
    Yes
    """
  expected = """
    copy.txt: 3 of 3 answered, 0 reworded, 0 moved, 0 removed, 0 to place, 0 left over

    Original │ copy.txt
    1. What is your name? │ > Acme
    Part I Security │
      2. Are guards vetted? │ > Always
    Part II Finance │
      3. Are you insured? │ > Yes
    """
  expect_report(original, returned, expected)
}
