Supplier Due Diligence Questionnaire

1. Information security
   1.1 [SEC-1] Do you encrypt all customer data
       at rest?
       Answer:
   1.2 Will you report a breach to the bank within 24 hours?
       Answer:
   1.3 List the data centres that hold our data.
       Answer:

2. Continuity
   2.1 Do you test your recovery plan every year?
       Answer:
       (a) If yes, give the date of the last test.
           Answer:
   2.2 May the bank audit you on site?
       Answer:

3. Staff
   3.1 Are new employees screened?
       Answer:
