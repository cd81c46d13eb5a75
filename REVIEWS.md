# Reviews

Each review describes the program as it was then. The first one's bugs 1 and 2, and the second's 1, 2, 3 and 5,
have since been mended. The owner chose to keep the rest as built, and README.md gives them as limits.

## 2027-01-08, at 61ebf8f

Tried, through the built program:
- About 130 copies written by hand, mostly with typed answers, hints, lists and softened questions.
- 4,000 drawn copies with wrapping, five styles of number and prose answers. They led to bugs 2, 5, 7 and 8.
- 4,000 drawn copies with repeated sub-questions and short answers, typed or marked. All were right.
- About 300,000 garbled copies. None panicked, and no sign in a sheet lacked its `'`.
- A copy pasted twice, a quoted email, an empty or cut file, a link, a folder and a full disk. All were fine.
- Large copies of 500 questions. Most took about a second or less. The slowest took 15 s: all were
  reworded, with typed answers of 20 lines, and the original had a section of 300 lines of terms.

### Bugs, worst first
Each was run as `tmp/main original copy --csv`. In the inputs, `⏎` is a line break. No text was lost in
any of them, but 1, 2 and 3 give the status `answered` to a row that's wrong.

1. **A softened question passes as plainly answered, if the original has no markers.**
   - Original: `1. Confirm that you report a breach within 24 hours⏎2. List your data centres`
   - Copy: `1. Confirm that you report a breach within 24 hours⏎where practical⏎Confirmed⏎2. List your data centres⏎Leeds`
   - Right: `REWORDED` with `{+where practical+}`, as when those words are on the first line, or at least
     "not marked as an answer". SPEC.md always shows the change, and none of the exceptions to NOTES.md's
     rule 1 fits, since there's a number and no question mark.
   - Got: `0 reworded`, the status `answered`, no remark, and the answer `where practical⏎Confirmed`.

2. **An address or a date cuts a marked answer short, and the next question is called moved.**
   - Original: `1. Cover⏎1.1 What is your address?⏎Answer:⏎1.2 Are you insured?⏎Answer:`
   - Copy: the same, with `Answer: Acme Ltd.⏎2 High Street⏎Leeds` and `Answer: Yes`.
   - Right: the whole address under 1.1, and nothing moved. The vendor only filled in the form. NOTES.md
     lets a line with the outline's next number be a heading, but this `2` has no full stop as `1.` has,
     has nothing of its own inside it, and comes between 1.1 and 1.2.
   - Got: 1.1 is `answered` with just `Acme Ltd.` and no remark. `2 High Street Leeds` is an `ADDED`
     leftover, and 1.2 is `MOVED: now under "2 High Street Leeds"`.
   - Likewise, `2. When was your last audit?⏎Answer:⏎3 March 2026` gives `no answer`, and the date is `ADDED`.

3. **A question with no answer counts as answered once its prompt is deleted.**
   - Original: `1. Are you insured?⏎Answer: [Type here]⏎⏎Attach your certificate.`
   - Copy: `1. Are you insured?⏎Answer:⏎⏎Attach your certificate.`
   - Right: `no answer`, since the vendor wrote nothing, and the block has only words of the hint.
   - Got: `1 of 1 answered`, the status `answered` and no remark. The bank's own instruction is the answer.
   - Likewise if a blank `_____` comes back as `___`. And if the copy's first line is
     `1. Are you insured? Yes`, it's `REWORDED` with `{+Yes+}`, and the instruction is the answer.

4. **A typed answer is missed if the intact question doesn't end in punctuation.**
   - Original: `1. Are you insured? If so, name the insurer⏎Answer:`
   - Copy: `1. Are you insured? If so, name the insurer   Aviva`
   - Right: the answer `Aviva`, as when both files have a full stop after `insurer`. The ticket and rule 13
     say that it's never called reworded or unanswered, and NOTES.md that the answer follows the last sentence.
   - Got: `REWORDED` with `{+Aviva+}`, and `no answer`. Likewise for `Are you insured? Yes / No   Yes`.

5. **An intact question is called reworded and unanswered because of where its typed answer wraps.**
   - Original: `1. Are you insured?⏎Answer:`
   - Copy: `1. Are you insured? Through Aviva, policy⏎No. 12345`
   - Right: that answer and no rewording, as when it's on one line (rules 5 and 13).
   - Got: `REWORDED` with `{+Through Aviva, policy No. 12345+}`, and `no answer`.
   - `With Aviva.⏎No-claims bonus held.` gives `REWORDED` with `{+With Aviva.+}`.
   - If the line wraps just after the question mark, as in `1. Are you insured?⏎Yes⏎Answer:`, it's
     `REWORDED` with `{+Yes+}`, and `no answer`. That was the commonest failure in the drawn copies.

6. **A condition is shown as the answer, and the marked answer goes to the leftovers.**
   - Original: `1. Will you report a breach within 24 hours?⏎Answer:`
   - Copy: `1. Will you report a breach within 24 hours? This applies to⏎(a) major breaches only.⏎Answer: Yes`
   - Right: `REWORDED`. README.md says that the added words are a rewording if the marker has an answer.
   - Got: `0 reworded`, and the unmarked answer `This applies to`. The `Yes` is under an `ADDED` leftover
     that the row doesn't point to.

7. **A reworded question's typed answer is missed, or gets part of the question.**
   - Original: `1. Do you test your plan? Give the date.⏎Answer:`
   - Copy: `1. Do you ever test your plan? Give the date. 3 May`
   - Right: `{+ever+}` and the answer `3 May`. NOTES.md gives reworded questions typed answers too.
   - Got: `{+3 May+}` as part of the rewording, and `no answer`.
   - If `Are new employees screened before they start?` comes back as
     `1. Are new employees screened within⏎a year? No`, the change stops at `{+within+}`, and the answer is
     `a year? No`. NOTES.md says that it ends at a question mark.

8. **A typed answer's list above an empty marker becomes a section.**
   - Original: `1. Cover⏎1.1 Are you insured?⏎Answer:⏎1.2 Do you subcontract?⏎Answer:`
   - Copy: `1. Cover⏎1.1 Are you insured? Yes⏎1. Fire⏎Answer:⏎1.2 Do you subcontract? No⏎Answer:`
   - Right: the answer `Yes⏎1. Fire`, and nothing moved, since the empty marker is part of the same answer.
   - Got: the answer `Yes`, an `ADDED` leftover `1. Fire`, and 1.2 `MOVED: now under "1. Fire"`.

### Known gaps, for the owner to decide
README.md or NOTES.md allows each of these. All were seen.

A softened requirement can get past someone who filters the sheet by status:
- `1. Do you encrypt all customer data? (UK data only)` is read as that question's answer, even where the
  vendor's other answers are all on lines of their own. Its row is `check`, but the answers to its
  sub-questions are `answered`, with no `inside reworded`. Should they be flagged too?
- `1. Are you insured? Where practical.` above an empty marker counts as answered, and not as reworded.
  Its only remark is the one that every honest typed answer has (NOTES.md's first question).
- If the original has no markers, `(where practical)` on the line below a question mark is part of an
  `answered` answer, with no remark.
- `Where practical.` added below the hint `We will report within 24 hours.` is `answered`.
- If the introduction is changed from "All answers are binding" to "No answers are binding", or an
  option above the answer's own is softened, the answers stay `answered`.
- `In the UK:` directly above an unnumbered question stays in the answer before. Both rows are `answered`.

An honest vendor's typed answer is still shown as a rewording:
- If anything follows the last question's empty `Answer:`, such as `Kind regards,` or a filled-in
  `Signed:` line. That text is then shown as the answer.
- In `1. Are you insured? Yes⏎Answer: see policy attached`.
- After a question that has only sub-questions' answer blocks, or between a question's own sentences
  (NOTES.md's second and third questions).
- In `1. Are you insured? Yes, with Aviva. Response: within a day`, where `Response:` is taken for a marker.

And `; =1+1`, with a space, gets no `'` in the sheet, as the ticket asks. No spreadsheet was at hand to try it.

## 2027-01-08, second review, at c1fa54b

The code is the same as above. This review left typed answers alone, and looked at how the original is
read, and at nesting, matching and moves. Tried, through the built program:
- About 120 pairs written by hand, with figures, tags, options, twin questions and other markers.
- 20,000 drawn outlines in 18 schemes of numbering. Each copy kept, lost or scrambled its indentation,
  and had at most one item reworded, removed or moved. They led to bugs 2, 3 and 5.
- 10,000 drawn copies with the same questions in several sections, and one or two edits. 35 had an answer
  in its twin's row, always after a move and a second edit. Three of those rows were `answered` (bug 4).
- Control characters, wide text, UTF-16 and three vendors on a narrow page. Nothing panicked.
- An answer of 20,000 lines, and a word of 5 MB, each in under a second. The slowest copy took 37 s: 200
  reworded questions with no markers and 150 lines of answer each, beside 300 lines of terms.

### Bugs, worst first
They were run and are written as above. Each of 1 to 4 gives the status `answered` to a row that's wrong.

1. **A changed date or quantity is only called "renumbered".**
   - Original: `1. Confirm that you can deliver by:⏎14 March 2027⏎Answer:`
   - Copy: `1. Confirm that you can deliver by:⏎31 March 2027⏎Answer: Yes`
   - Right: `REWORDED` with `[-14-] {+31+}` and the status `check`, as when the date is on the first line
     (rule 1). README.md lets a figure be taken for a number if it "could come next", but 14 can't after 1.
   - Got: `0 reworded`, and a row `14 March 2027` that's `answered`, with `renumbered 31` and `Yes`.
     Nothing is left to review, so the vendor seems to have agreed to the 14th.
   - Likewise for `64 GB of memory` changed to `16 GB`, `24 Hour support` to `8 Hour`, and, below a full
     stop, `5.0 million pounds` to `0.5 million`. And after a tag, as in `[SLA-2] 24 Hour support is provided.`
   - An honest copy that joins the two lines gets `REWORDED` and `REMOVED`, against rule 5.

2. **An answer under a softened heading has no remark, if it's numbered `Q1:` or `(1)`.**
   - Original: `1. Security⏎  1.1 All sites⏎    Q1: Are guards present?⏎    Answer:`
   - Copy: the same, with `1.1 Some sites` and `Answer: Yes`.
   - Right: `inside reworded 1.1` and `check`, as with `Question 1:`. The question is plainly inside 1.1.
   - Got: Q1 is `answered`, with no remark. The change is only in the heading's row.
   - Likewise if `1. Cover⏎1.1 Are you insured?⏎Answer:⏎(1) Give the limit.⏎Answer:` comes back answered,
     with `partly insured`. `(1)` is `answered` and is its own `Section`, while `(a)` there gets `check`.

3. **Whether a softened heading is found depends on a full stop in the answer above it.**
   - Original: `Part A Cover⏎1. Are you insured?⏎Answer:⏎Part B Security⏎2. Guards⏎2.1 Are they vetted?⏎Answer:`
   - Copy: the same, with `Part B Security (UK only)`, and `Answer: Yes` twice.
   - Right: Part B is `REWORDED` and 2.1 is `inside reworded`, as when the first answer is `Yes.` The
     heading has its own number and place and all of its words, so rule 7 should cover it.
   - Got: `0 reworded`, Part B `REMOVED`, and `2. Guards` `MOVED`. Question 1 is `answered` with
     `Yes⏎Part B Security (UK only)`, and 2.1 is `answered` with no remark.
   - Likewise for `1.2 Security at all sites`, above an `(a)`, changed to `1.2 Security at head office`.
     With sections `1.0` and `2.0`, `2.0 Security (UK only)` is missed even after `Yes.`
   - It happens to questions too. If `1. List your sites.⏎2. Confirm that you are insured.` comes back as
     `1. List your sites.⏎Leeds⏎2. Confirm that you intend to seek cover.⏎Yes`, then 2 is `REMOVED`, and
     its lines are in the answer to 1. After `Leeds.` it's found, though `Yes` is then part of the rewording.

4. **A follow-up's answer is given to another question's follow-up.**
   - Original: `1. UK⏎1.1 Any fines?⏎1.2 Any breaches?⏎1.3 If yes, give details.⏎2. US⏎2.1 Any fines?⏎2.2 If yes, give details.⏎2.3 Any claims?`
   - Copy: `1. UK⏎1.1 Any fines?⏎No⏎1.2 Any breaches?⏎No⏎2.1 Any fines?⏎Yes⏎2.2 If yes, give details.⏎Fined 2m⏎2. US⏎2.3 Any claims?⏎No`
   - Right: `Fined 2m` in the row of 2.2, which is `MOVED`, or else `TO PLACE`. It kept its number and
     words, and still follows 2.1, which the program does call moved.
   - Got: 1.3, on UK breaches, is `answered` with `Fined 2m` and just `renumbered 2.2`. 2.2 is `REMOVED`.
   - Likewise if `1. Production⏎1.1 Is data encrypted?⏎Answer:⏎2. Test⏎2.1 Is data encrypted?⏎Answer:`
     comes back as `1. Production⏎2.1 Is data encrypted?⏎Answer: No`. The number says Test and the place
     says Production, but Production's row is `answered`, and nobody is asked to place it.

5. **Losing the indentation makes questions look moved.**
   - Original: `1. Cover⏎  1.1 Are you insured?⏎  Answer:⏎    (1) Give the limit.⏎  Answer:`
   - Copy: the same with no indentation, and `Answer: Yes` twice.
   - Right: nothing moved. SPEC.md expects bad indentation, and README.md says that it alone shows no move.
   - Got: `(1)` is `MOVED: now at the top level`. A `(2)` and a `1.2` below it are called moved too.

6. **An honest question is called reworded if its unmarked answer has a list of `A:` and `B:`.**
   - Original: `1. List your sites.`
   - Copy: `1. List your sites.⏎We have two.⏎A: Leeds⏎B: York`
   - Right: the three lines as the answer, and no rewording, as without the letters. NOTES.md lets `A:` be a
     marker in a file with no other, but here the original has none, and `B:` is on the next line.
   - Got: `REWORDED` with `{+We have two.+}`, and the answer `Leeds⏎B: York`, without its `A:`.
   - Options `A: Gold⏎B: Silver` in an original with no markers stop its other questions from asking for
     answers. An answered one is `REWORDED` with `{+Yes+}`, and an unanswered one has an empty status.

### Further gaps, for the owner to decide
README.md or NOTES.md allows each of these, or says nothing of it. All were seen.
- A condition under a section's title isn't flagged if it has a marker. With
  `1. Security⏎Response: UK sites only.`, the title and the question inside it are both `answered`, with no
  remark. Without `Response:`, both are `check`. Should an answer to an item that asks for none be `check`?
- If a section's tag is changed from `[Tier1]` to `[Tier3]`, the answers inside it stay `answered`.
- An original's unnumbered title, such as `ALL SITES` or `## 2. Continuity`, is read as a hint of the
  question above. Changing it to `ALL SITES IN THE UK` gives no remark anywhere.
- An empty `Answer:` counts as `answered` if `Page 2 of 3`, or a bare `Response:`, is on the next line.
- If only the last question of the original has `Answer:`, the others ask for no answer. One that's left
  blank has an empty status, and the count is `1 of 1 answered`.
- A vertical tab, a form feed and U+2028, which word processors use as breaks, are read as spaces. A
  question that follows one with no newline is `REMOVED`, and is printed inside the answer above.
