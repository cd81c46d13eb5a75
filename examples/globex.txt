Supplier Due Diligence Questionnaire

1. Information security
   1.1 [SEC-1] Is sensitive data protected?
       Answer: Always.
   1.2 Will you report a breach to the bank within 24 hours?
       Answer: Within 12.

2. Continuity
   2.1 List the data centres that hold our data.
       Answer: Leeds only.
   2.2 Do you test your recovery plan every year?
       Answer: No.
       (a) If yes, give the date of the last test.
           Answer:
   2.3 May the bank audit you on site?
       Answer: With a month's notice.

3. Staff
   3.2 Are new UK employees screened?
       Answer: Yes, all of them.
   3.3 Are new US employees screened?
       Answer: Only managers.
