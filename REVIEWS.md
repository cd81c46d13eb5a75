# Reviews

## 2027-01-08, at 61ebf8f

Tried, through the built program:
- About 130 copies written by hand, mostly with typed answers, hints, lists and softened questions.
- 4,000 drawn copies with wrapping, five styles of number and prose answers. They led to bugs 2, 5, 7 and 8.
- 4,000 drawn copies with repeated sub-questions and short answers, typed or marked. All were right.
- About 300,000 garbled copies. None panicked, and no sign in a sheet lacked its `'`.
- A copy pasted twice, a quoted email, an empty or cut file, a link, a folder and a full disk. All were fine.
- Large copies of 500 questions. Most took about a second or less. The slowest took 15 s: all were
  reworded, with typed answers of 20 lines, and the original had a section of 300 lines of terms.

### Bugs, worst first
Each was run as `tmp/main original copy --csv`. In the inputs, `⏎` is a line break. No text was lost in
any of them, but 1, 2 and 3 give the status `answered` to a row that's wrong.

1. **A softened question passes as plainly answered, if the original has no markers.**
   - Original: `1. Confirm that you report a breach within 24 hours⏎2. List your data centres`
   - Copy: `1. Confirm that you report a breach within 24 hours⏎where practical⏎Confirmed⏎2. List your data centres⏎Leeds`
   - Right: `REWORDED` with `{+where practical+}`, as when those words are on the first line, or at least
     "not marked as an answer". SPEC.md always shows the change, and none of the exceptions to NOTES.md's
     rule 1 fits, since there's a number and no question mark.
   - Got: `0 reworded`, the status `answered`, no remark, and the answer `where practical⏎Confirmed`.

2. **An address or a date cuts a marked answer short, and the next question is called moved.**
   - Original: `1. Cover⏎1.1 What is your address?⏎Answer:⏎1.2 Are you insured?⏎Answer:`
   - Copy: the same, with `Answer: Acme Ltd.⏎2 High Street⏎Leeds` and `Answer: Yes`.
   - Right: the whole address under 1.1, and nothing moved. The vendor only filled in the form. NOTES.md
     lets a line with the outline's next number be a heading, but this `2` has no full stop as `1.` has,
     has nothing of its own inside it, and comes between 1.1 and 1.2.
   - Got: 1.1 is `answered` with just `Acme Ltd.` and no remark. `2 High Street Leeds` is an `ADDED`
     leftover, and 1.2 is `MOVED: now under "2 High Street Leeds"`.
   - Likewise, `2. When was your last audit?⏎Answer:⏎3 March 2026` gives `no answer`, and the date is `ADDED`.

3. **A question with no answer counts as answered once its prompt is deleted.**
   - Original: `1. Are you insured?⏎Answer: [Type here]⏎⏎Attach your certificate.`
   - Copy: `1. Are you insured?⏎Answer:⏎⏎Attach your certificate.`
   - Right: `no answer`, since the vendor wrote nothing, and the block has only words of the hint.
   - Got: `1 of 1 answered`, the status `answered` and no remark. The bank's own instruction is the answer.
   - Likewise if a blank `_____` comes back as `___`. And if the copy's first line is
     `1. Are you insured? Yes`, it's `REWORDED` with `{+Yes+}`, and the instruction is the answer.

4. **A typed answer is missed if the intact question doesn't end in punctuation.**
   - Original: `1. Are you insured? If so, name the insurer⏎Answer:`
   - Copy: `1. Are you insured? If so, name the insurer   Aviva`
   - Right: the answer `Aviva`, as when both files have a full stop after `insurer`. The ticket and rule 13
     say that it's never called reworded or unanswered, and NOTES.md that the answer follows the last sentence.
   - Got: `REWORDED` with `{+Aviva+}`, and `no answer`. Likewise for `Are you insured? Yes / No   Yes`.

5. **An intact question is called reworded and unanswered because of where its typed answer wraps.**
   - Original: `1. Are you insured?⏎Answer:`
   - Copy: `1. Are you insured? Through Aviva, policy⏎No. 12345`
   - Right: that answer and no rewording, as when it's on one line (rules 5 and 13).
   - Got: `REWORDED` with `{+Through Aviva, policy No. 12345+}`, and `no answer`.
   - `With Aviva.⏎No-claims bonus held.` gives `REWORDED` with `{+With Aviva.+}`.
   - If the line wraps just after the question mark, as in `1. Are you insured?⏎Yes⏎Answer:`, it's
     `REWORDED` with `{+Yes+}`, and `no answer`. That was the commonest failure in the drawn copies.

6. **A condition is shown as the answer, and the marked answer goes to the leftovers.**
   - Original: `1. Will you report a breach within 24 hours?⏎Answer:`
   - Copy: `1. Will you report a breach within 24 hours? This applies to⏎(a) major breaches only.⏎Answer: Yes`
   - Right: `REWORDED`. README.md says that the added words are a rewording if the marker has an answer.
   - Got: `0 reworded`, and the unmarked answer `This applies to`. The `Yes` is under an `ADDED` leftover
     that the row doesn't point to.

7. **A reworded question's typed answer is missed, or gets part of the question.**
   - Original: `1. Do you test your plan? Give the date.⏎Answer:`
   - Copy: `1. Do you ever test your plan? Give the date. 3 May`
   - Right: `{+ever+}` and the answer `3 May`. NOTES.md gives reworded questions typed answers too.
   - Got: `{+3 May+}` as part of the rewording, and `no answer`.
   - If `Are new employees screened before they start?` comes back as
     `1. Are new employees screened within⏎a year? No`, the change stops at `{+within+}`, and the answer is
     `a year? No`. NOTES.md says that it ends at a question mark.

8. **A typed answer's list above an empty marker becomes a section.**
   - Original: `1. Cover⏎1.1 Are you insured?⏎Answer:⏎1.2 Do you subcontract?⏎Answer:`
   - Copy: `1. Cover⏎1.1 Are you insured? Yes⏎1. Fire⏎Answer:⏎1.2 Do you subcontract? No⏎Answer:`
   - Right: the answer `Yes⏎1. Fire`, and nothing moved, since the empty marker is part of the same answer.
   - Got: the answer `Yes`, an `ADDED` leftover `1. Fire`, and 1.2 `MOVED: now under "1. Fire"`.

### Known gaps, for the owner to decide
README.md or NOTES.md allows each of these. All were seen.

A softened requirement can get past someone who filters the sheet by status:
- `1. Do you encrypt all customer data? (UK data only)` is read as that question's answer, even where the
  vendor's other answers are all on lines of their own. Its row is `check`, but the answers to its
  sub-questions are `answered`, with no `inside reworded`. Should they be flagged too?
- `1. Are you insured? Where practical.` above an empty marker counts as answered, and not as reworded.
  Its only remark is the one that every honest typed answer has (NOTES.md's first question).
- If the original has no markers, `(where practical)` on the line below a question mark is part of an
  `answered` answer, with no remark.
- `Where practical.` added below the hint `We will report within 24 hours.` is `answered`.
- If the introduction is changed from "All answers are binding" to "No answers are binding", or an
  option above the answer's own is softened, the answers stay `answered`.
- `In the UK:` directly above an unnumbered question stays in the answer before. Both rows are `answered`.

An honest vendor's typed answer is still shown as a rewording:
- If anything follows the last question's empty `Answer:`, such as `Kind regards,` or a filled-in
  `Signed:` line. That text is then shown as the answer.
- In `1. Are you insured? Yes⏎Answer: see policy attached`.
- After a question that has only sub-questions' answer blocks, or between a question's own sentences
  (NOTES.md's second and third questions).
- In `1. Are you insured? Yes, with Aviva. Response: within a day`, where `Response:` is taken for a marker.

And `; =1+1`, with a space, gets no `'` in the sheet, as the ticket asks. No spreadsheet was at hand to try it.
