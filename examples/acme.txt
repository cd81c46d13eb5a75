Supplier Due Diligence Questionnaire

1. Information security
1.1 [SEC-1] Do you encrypt all customer data at rest?
Answer: Yes, with AES-256.
      1.2 Will you report a material breach to the bank within 72 hours?
  Answer: Yes.
1.3 List the data centres that hold our data.
Answer:
1. Dublin
2. Frankfurt
2. Continuity
 2.1 Do you test your recovery plan every year?
Answer: Yes.
a) If yes, give the date of the last test.
Answer: 12 March
    3. Staff
3.1 Are new employees screened?
We use an outside agency.
