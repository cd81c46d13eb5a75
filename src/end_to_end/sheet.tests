// The sheet that --csv prints.
import server/scenarios
import ../test_helpers/command { expect_sheet }
import ../test_helpers/questionnaires { company }

test "a sheet has a row for each item, and three columns for each vendor" with scenarios {
  original = """
    Supplier questionnaire

    1. Company
       1.1 Do you hold indemnity insurance?
           Answer:
       1.2 Where is your registered office?
           Answer: [Town]
    2. Security
       2.1 [SEC-1] Do you encrypt all customer data at rest?
           Answer:
    """
  acme = """
    Supplier questionnaire

    1. Company
       1.1 Do you hold indemnity insurance?
           Answer: Yes
       1.2 Where is your registered office?
           Answer: [Town]
    2. Security
       2.1 [SEC-1] Do you encrypt all customer data at rest?
           Answer: Always
    """
  globex = """
    Supplier questionnaire

    1. Company
       1.1 Where is your registered office?
           Answer: Leeds
    2. Security
       2.1 [SEC-1] Do you encrypt most customer data at rest?
           Answer: We do
    """
  expected = """
    "Line","Section","Question","Hint","To review","acme.txt status","acme.txt remarks","acme.txt answer","globex.txt status","globex.txt remarks","globex.txt answer"
    "1","","Supplier questionnaire","","0","","","","","",""
    "3","1. Company","1. Company","","0","","","","","",""
    "4","1. Company","1.1 Do you hold indemnity insurance?","","1","answered","","Yes","removed","! REMOVED",""
    "6","1. Company","1.2 Where is your registered office?","[Town]","1","no answer","! no answer","[Town]","answered","! renumbered 1.1","Leeds"
    "8","2. Security","2. Security","","0","","","","","",""
    "9","2. Security","2.1 [SEC-1] Do you encrypt all customer data at rest?","","1","answered","","Always","check","! REWORDED: Do you encrypt [-all-] \{+most+} customer data at rest?","We do"
    """
  expect_sheet([original, acme, globex], expected)
}

test "a sheet ends with the leftovers, by vendor" with scenarios {
  original = """
    1. Security
       1.1 Do you encrypt all backups?
           Answer:
    2. Staff
       2.1 Are new employees screened?
           Answer:
    """
  acme = """
    1. Security
       (a) Do you encrypt daily backups?
           Answer: Yes
       (b) Do you encrypt weekly backups?
           Answer: No
    2. Staff
       2.1 Are new employees screened?
           Answer: Always
    """
  globex = """
    1. Security
       1.1 Would you like a discount?
           Answer: Just ask
       1.2 Do you encrypt all backups?
           Answer: Every one
    2. Staff
       2.1 Are new employees screened?
           Most are.
    """
  expected = """
    "Line","Section","Question","Hint","To review","acme.txt status","acme.txt remarks","acme.txt answer","globex.txt status","globex.txt remarks","globex.txt answer"
    "1","1. Security","1. Security","","0","","","","","",""
    "2","1. Security","1.1 Do you encrypt all backups?","","1","to place","! TO PLACE: see the leftovers for (a) (line 2) or (b) (line 4)","","answered","! renumbered 1.2","Every one"
    "4","2. Staff","2. Staff","","0","","","","","",""
    "5","2. Staff","2.1 Are new employees screened?","","1","answered","","Always","check","! not marked as an answer","Most are."
    "","Leftovers","","","1","leftover","* line 2: (a) Do you encrypt daily backups?
    ! TO PLACE: may be the original's 1.1 (line 2), REWORDED: Do you encrypt [-all-] \{+daily+} backups?","Yes","","",""
    "","Leftovers","","","1","leftover","* line 4: (b) Do you encrypt weekly backups?
    ! TO PLACE: may be the original's 1.1 (line 2), REWORDED: Do you encrypt [-all-] \{+weekly+} backups?","No","","",""
    "","Leftovers","","","1","","","","leftover","* line 2: 1.1 Would you like a discount?
    ! ADDED under ""1. Security""\","Just ask"
    """
  expect_sheet([original, acme, globex], expected)
}

test "a sheet marks formulas, and figures that a spreadsheet would change" with scenarios {
  original = """
    1. What is your company number?
       Answer:
    2. How many people do you employ?
       Answer:
    3. Which release do you ship?
       Answer:
    4. Who do we phone in an emergency?
       Answer:
    5. Are you insured?
       Answer:
    6. Which second factors are in use?
       Answer:
    7. Is there anything else to declare?
       Answer:
    """
  acme = """
    1. What is your company number?
       Answer: 01234567
    2. How many people do you employ?
       Answer: 120
    3. Which release do you ship?
       Answer: 1.10
    4. Who do we phone in an emergency?
       Answer: +44 20 7946 0000
    5. Are you insured?
       Answer: =IF(TODAY()>1,"Yes","No")
    6. Which second factors are in use?
       Answer: - Keys
          - Apps
    7. Is there anything else to declare?
       Answer: No;=1+1,@x or a-b
    """
  expected = """
    "Line","Section","Question","Hint","To review","acme.txt status","acme.txt remarks","acme.txt answer"
    "1","1. What is your company number?","1. What is your company number?","","0","answered","","'01234567"
    "3","2. How many people do you employ?","2. How many people do you employ?","","0","answered","","120"
    "5","3. Which release do you ship?","3. Which release do you ship?","","0","answered","","'1.10"
    "7","4. Who do we phone in an emergency?","4. Who do we phone in an emergency?","","0","answered","","'+44 20 7946 0000"
    "9","5. Are you insured?","5. Are you insured?","","0","answered","","'=IF(TODAY()>1,""Yes"",""No"")"
    "11","6. Which second factors are in use?","6. Which second factors are in use?","","0","answered","","'- Keys
    '- Apps"
    "13","7. Is there anything else to declare?","7. Is there anything else to declare?","","0","answered","","No;'=1+1,'@x or a-b"
    """
  expect_sheet([original, acme], expected)
}

test "a row of the sheet has the change of each reworded heading around it" with scenarios {
  original = """
    1. [Mandatory] Security
       1.1 Controls that apply to all staff
           1.1.1 Are access rights reviewed every quarter?
                 Answer:
           1.1.2 Is screening done before hiring?
                 Answer:
    """
  acme = """
    1. [Optional] Security
       1.1 Controls that apply to senior staff
           1.1.1 Are access rights reviewed every quarter?
                 Answer: Yes
           1.1.2 Is screening done before hiring?
                 Answer:
           1.1.3 Would you like a demonstration?
                 Answer: Just ask
    """
  expected = """
    "Line","Section","Question","Hint","To review","acme.txt status","acme.txt remarks","acme.txt answer"
    "1","1. [Mandatory] Security","1. [Mandatory] Security","","1","check","! REWORDED: [-[Mandatory]-] \{+[Optional]+} Security",""
    "2","1. [Mandatory] Security","1.1 Controls that apply to all staff","","1","check","! REWORDED: Controls that apply to [-all-] \{+senior+} staff",""
    "3","1. [Mandatory] Security","1.1.1 Are access rights reviewed every quarter?","","1","check","! inside reworded 1.1 (line 2): Controls that apply to [-all-] \{+senior+} staff
    ! inside reworded 1 (line 1): [-[Mandatory]-] \{+[Optional]+} Security","Yes"
    "5","1. [Mandatory] Security","1.1.2 Is screening done before hiring?","","1","no answer","! no answer",""
    "","Leftovers","","","1","leftover","* line 7: 1.1.3 Would you like a demonstration?
    ! ADDED under ""1.1 Controls that apply to senior staff""
    ! inside reworded 1.1 (line 2): Controls that apply to [-all-] \{+senior+} staff
    ! inside reworded 1 (line 1): [-[Mandatory]-] \{+[Optional]+} Security","Just ask"
    """
  expect_sheet([original, acme], expected)
}

test "in a sheet, a repeat is directly below its item" with scenarios {
  original = """
    1. Security
       1.1 Have you had a data breach?
           Answer:
       1.2 What is your recovery time?
           Answer: (must not exceed 4 hours)
    2. Staff
       2.1 Are new employees screened?
           Answer:
    """
  acme = """
    1. Security
       1.1 Have you had a data breach?
           Answer: Never
       1.2 What is your recovery time?
           Answer: 48 hours
    2. Staff
       2.1 Are new employees screened?
           Answer: Always
    """
  globex = """
    1. Security
       1.1 Have you had a data breach?
           Answer: No
       1.2 What is your recovery time?
           Answer: (must not exceed 4 hours)
           Two hours
    2. Staff
       2.1 Are new employees screened?
           Answer: They are
       2.2 Have you had a minor data breach?
           Answer: Yes, in 2025
    """
  expected = """
    "Line","Section","Question","Hint","To review","acme.txt status","acme.txt remarks","acme.txt answer","globex.txt status","globex.txt remarks","globex.txt answer"
    "1","1. Security","1. Security","","0","","","","","",""
    "2","1. Security","1.1 Have you had a data breach?","","1","answered","","Never","check","! repeated: see the leftovers for 2.2 (line 10)","No"
    "2","1. Security","","","1","","","","leftover","* line 10: 2.2 Have you had a minor data breach?
    ! ADDED under ""2. Staff""
    ! repeats the original's 1.1 (line 2), REWORDED: Have you had a \{+minor+} data breach?","Yes, in 2025"
    "4","1. Security","1.2 What is your recovery time?","(must not exceed 4 hours)","1","check","! HINT NOT KEPT: (must not exceed 4 hours)","48 hours","answered","","(must not exceed 4 hours)
    Two hours"
    "6","2. Staff","2. Staff","","0","","","","","",""
    "7","2. Staff","2.1 Are new employees screened?","","0","answered","","Always","answered","","They are"
    """
  expect_sheet([original, acme, globex], expected)
}

test "an answer stays in its cell of the sheet, unwrapped" with scenarios {
  original = """
    1. Where is the data kept?
       Answer:
    2. Are you insured?
       Answer:
    3. Is there anything else to declare?
       Answer:
    """
  acme = """
    1. Where is the data kept?
       Answer: We keep all customer records in Zürich, with a second copy in Genève, and neither site has ever been out of service for longer than an hour.

          Both are audited.
    2. Are you insured?
       Answer: No","answered","Yes
    3. Is there anything else to declare?
       Answer: ! REMOVED │ \u{1b}[2J
    """
  expected = """
    "Line","Section","Question","Hint","To review","acme.txt status","acme.txt remarks","acme.txt answer"
    "1","1. Where is the data kept?","1. Where is the data kept?","","0","answered","","We keep all customer records in Zürich, with a second copy in Genève, and neither site has ever been out of service for longer than an hour.

    Both are audited."
    "3","2. Are you insured?","2. Are you insured?","","0","answered","","No"",""answered"",""Yes"
    "5","3. Is there anything else to declare?","3. Is there anything else to declare?","","0","answered","","! REMOVED | \u{fffd}[2J"
    """
  expect_sheet([original, acme], expected)
}

test "a sign that's behind quotes is marked in the sheet" with scenarios {
  acme = """
    1. Company
    1.1 Are you insured?
    Answer: Yes;"=1+1
    1.2 Will you report a breach within 24 hours?
    Answer: "@desk" will call, +44 20 7946 0000
    ""-x
    """
  expected = """
    "Line","Section","Question","Hint","To review","acme.txt status","acme.txt remarks","acme.txt answer"
    "1","1. Company","1. Company","","0","","",""
    "2","1. Company","1.1 Are you insured?","","0","answered","","Yes;""'=1+1"
    "4","1. Company","1.2 Will you report a breach within 24 hours?","","0","answered","",""\"'@desk"" will call, +44 20 7946 0000
    ""\""'-x"
    """
  expect_sheet([company, acme], expected)
}
