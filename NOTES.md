# Notes

## Rules that must always hold
1. A change to a question or a title is shown in its own row, and with every answer to it or inside it.
   That goes for a changed figure or a tag like `[Mandatory]`, and for lettered titles and first titles.
   The exceptions are in README.md, under "A softened requirement can still pass".
2. A question with two equally good matches is left for a person to place. Position is part of a match,
   so a twin question that was moved can be given its twin's row.
3. Every answer's text appears exactly once, under its own vendor, either matched or in the leftovers.
   That goes for both the report and the sheet.
4. Every question of the original is printed, in its order, and one that a vendor moved or removed is
   marked. One of three words or more that comes back word for word, on lines of its own, is never called
   removed, unless it's given to its twin. README.md's "Limits" has the moves that go unseen, and the
   other items that can be called removed or printed as hints.
5. Renumbering, indenting or rewrapping a copy doesn't make a question look reworded, and typing its answer
   after an intact, numbered question's question mark doesn't make it look reworded or unanswered. The
   exceptions are in README.md, under "Typed answers".
6. Nothing that a vendor writes can pass for the program's own remarks, control the terminal, leave its
   cell in the sheet or run as a formula. No cell starts with `=`, `+`, `-` or `@`, even if the sheet is
   split at semicolons. The exceptions are in README.md, under "Marks and spreadsheets".
7. Whether a numbered, recognizable heading or question is found never depends on how the answer above it
   ends. "Reading" says what's recognizable, which takes more where the line could be the next item of
   that answer's list.
8. A lettered title is read the same way whichever letter it has, if the title with the letter before it
   is in the outline. The exception is a line that could just as well be a list's item, as README.md
   says under "Titles".
9. A matched answer that lacks a paragraph of its hint, other than a prompt, always says so.
10. The sheet has every question and remark of the report. An answer's row shows, by itself, each rewording
    that the report shows or points to beside that answer, and its status is then never `answered`. A
    repeat's own change is in the repeat's row.

## Other rules
Reading
- A question's wording runs from its number to its marker or the next heading. Any difference but
  white space is a rewording, even one of case or punctuation.
- "tag is now" and "tag removed" are only said if either tag has a digit.
- Zero-width spaces, word joiners, byte-order marks and the two plain direction marks are dropped.
- The text above the first heading is compared as if it were a question.
- Lettered options above a marker are read as questions, so the answer appears beside the last one.
- A numbered line inside an answer is a heading only with evidence: it has its own marker, a question
  inside it or a wording from the original, or it stands apart and has the outline's next number.
  A figure such as the `2` of `2 High Street` only has that if it's written like the outline's, and the
  next number doesn't go back, or else if its line asks a question.
- In the original's answer blocks, a numbered line is a heading unless it's a figure or in a list of
  options. So is a tag with a digit in it, and the text above a second marker.
- A number that has no neighbor in the outline, and reads on from the line above, is part of a wording.
  So is a bare number such as `2` after a line with no closing punctuation, unless it fits the outline. It
  can only skip there below a title such as `Section B Staff`, or if a higher one comes next.
- A figure that doesn't fit the outline is wording in a copy too, and even below a full stop or a blank line
  or in the introduction. A question that a vendor adds may still have any number.
- In a copy, a figure is also wording if the original has one between the same two words.
- In an original with no markers, an item asks for an answer if it has nothing inside it, or ends in
  a question mark.
- A line is recognizable if it's 60% like a wording of the original. If the copy otherwise lacks that
  wording, and the line has its number or the copy's next, it only needs a third of its words, its first
  word, or its first question below it. If it could be a list's item, it needs the words, and has to follow
  the same heading as in the original.
- A recognizable line that could also be an item of the answer's list, or the rest of a wrapped
  sentence, is a question only if its number suits one and nothing else in the copy matches that
  question. An item that lines up with its indented list stays there.
- An intact question with no number, marker or question mark is a quotation if something else in the
  copy matches that question by wording or tag, or if it's in the answer of any match. Of several, the
  one that follows the same heading as in the original is the question. If none does, they all count.
- A line such as "1.2 million" just above an unnumbered, marked question is shown as a rewording of
  it if that's the number to expect there, or if it stands as a sentence of its own.
- A reworded question above a marker keeps a first or last line that looks like another heading, if the
  lines fit it better together than apart. It also keeps a last line that looks like a title, if the
  line above stops in mid-sentence. A first line that's exactly a title is that title, unless the next
  line goes on in lower case.
- A line just above an unnumbered, reworded question is part of it if it starts with the question's
  missing first word, or if the question goes on from it in lower case. An answer's first line needs a
  comma for that.
- An answer that repeats its own question's words stays an answer if another question starts below it.
- A second marker of the same kind under one question starts a leftover, since it may belong to a
  deleted question. A marker of another kind is part of the answer.
- `A:` is a marker only in a file that has no other kind, or that starts with it and has no `B:`
  before the other kind.
- A marker may be on its question's line, after a question mark or a numbered line's full stop.
- If a copy's question has no marker, the lines after its wording are its answer, with the remark
  "not marked as an answer". Unmarked text on the question's own line counts as a rewording, unless
  it's a typed answer.
- If the original has no markers, such an answer only has that remark if it starts with a small letter of
  any script, or with `(`, and isn't just "yes", "no" or "n/a". So `yes.` and `(a) Leeds` have it.
- A changed wording goes on to the next line if the original has the words on both sides of the break in
  a row, whatever their digits. After a sentence's end that takes three words, or a figure.
- A hint's words end at white space, so a change of case, or a full stop added to the last, loses the
  paragraph. Its paragraphs may come back in any order.
- A prompt's brackets may have other pairs inside them. `[Yes] [No]`, `Y/N` and `N / A` aren't prompts.
- Where a copy has no dotted numbers, a question that's recognized keeps the original's depth.
- A section that's recognized stays at the top level if it's numbered like the others, as `1.` after `3.2`.
- `Q1`, `Question 1`, `(1)` and `1)` start a level below any other kind of number, as `(a)` does, even
  if their count runs on from an earlier section.
- A dotted number is under the shorter one above it even if they don't agree, as `2.1.1` is after `2.2`.
- A title's `I`, `V` or `X` is a letter below a title with `H`, `U` or `W`, unless the next Roman numeral
  comes before the next letter. In a copy it stays one if it keeps some of its words or its first question.
- A small letter such as `(h)` only counts as a title's if a question with digits is next below it.
- The item below a first title counts as a question if it asks for an answer, has a question mark, or ends
  in a full stop or a colon and has sub-questions.
- If two lines could be the same first title, it's the first that's punctuated like the next title, or else
  just the first.
- A first title goes beside the question above it. It stays inside that question if its own questions are
  numbered another way, as `(a)`, and that question's numbering goes on further down.
- In a copy, a line is a first title if it has a first title's number, and some of its words, its first
  question or its place. With any other title's number, it needs both the words and the question.
- One file that isn't UTF-8, or an original with no numbers or tags, stops the whole run.

Typed answers, which start on a numbered question's own line
- One starts after a `?`, and not a wide `？`. It runs on to the next heading, like any other.
- An intact question keeps all of its own sentences and question marks, so the answer follows the last,
  as in `Insured? Give the limit. 5m`. No space is needed before the answer, but punctuation alone, as in
  `Insured??`, is a rewording.
- A reworded question ends at the question mark that fits the original best, and an added one at its
  first. Either keeps a further question that ends its line. README.md gives two exceptions.
- A marker below it that's empty, or has just the question's hint, is part of the same answer, unless a
  list with no colon before it comes between them.
- Text that doesn't start with a plain "Yes", "No" or "N/A" is a rewording if the line after it does. A
  further question is a rewording if any answer is below it, or a plain one is after it.
- It's "not marked as an answer" even if the original has no markers, however it starts.
- An item of an answer's own list, such as `1. Is it safe? Yes`, stays whole in that answer, unless it's
  a question that the copy otherwise lacks.

Matching
- A tag that several items share only counts where the wordings are alike.
- An intact wording outweighs a tag, and a tag outweighs position. A number is a weak identifier, which
  counts only where the neighboring questions kept theirs.
- An intact question of three words or more matches however many lines are added around it.
- A wholly different question with the same number and place is shown as reworded.
- A renamed section is known by its first question, unless its title matches another item.
- Renumbering isn't a move. If questions change order, the fewest that explain it are marked.
- The questions under a heading that was removed count as moved.
- An item doesn't take its second-best match while its best one waits to be placed.
- Of two answers to one question, the clearly better match keeps the row. An `ADDED` leftover repeats
  the item that it would match best by wording and tag alone, even a section. If the best tie, or
  nearly tie, it repeats none. Repeats don't change the counts.

Printing
- Answers keep their line and paragraph breaks, but not their indentation or runs of spaces. A word
  that's wider than its column is split.
- Control characters and other direction marks are printed as U+FFFD, and `│` as `|`.
- In a rewording or a vendor's heading, text that looks like a mark gets a backslash inside it, as in
  `+\}`. So does a mark that's written with wide, small or ornamental forms or with dashes, or that has
  an invisible character in it.
- Where a remark quotes a heading, its `"` and `\` get a backslash in front. Answers aren't escaped.
- A column is at least 24 wide, so many vendors make the table wider than the page.
- At most five of an item's equally good matches are named, with a count of the rest. A leftover also
  names each further match that has another wording.
- `HINT NOT KEPT` comes after `MOVED` and `REWORDED`, and before `inside reworded`, "not marked as an
  answer" and "no answer". If any of a vendor's rows have it, the counts end with their number.
- A leftover has that remark, uncounted, below those that name the items that it may be or
  repeats. It covers all of their hints, named or not, and each different paragraph once.
- A repeated item's cell ends with a `repeated` remark for each repeat, in the copy's order. The
  leftover's `repeats` is directly below `ADDED`, and has its change or "in the same words".

The sheet
- The rules for `'` cover every cell, even the column names and the program's own marks, so a removed
  "all," is `[-all,'-]`. A `'` that the vendor wrote doesn't count as the added one.
- A figure with a sign behind its opening quote gets both marks, so `"-5"` is `'"'-5"`.
- Letters and digits are those of any script, but a plain whole number has only 0 to 9. `0` is one.
- A line break in a copy's name is replaced, as in the report.
- A repeat has its item's `Section`, wherever the vendor put it.
- The counts are the report's, unwrapped. They're printed after the sheet, and not if output was lost.
