# Notes

## Open questions about the spec
- **What do the files look like?** The spec gives no format. They're taken to be UTF-8 text with
  numbered lines, where `Answer:` opens an answer block.
- **What is a question's identifier?** Copies come back renumbered, so a number can't be trusted.
  An optional tag such as `[SEC-4]` is a strong identifier, and the number is a weak one.
- **When are two matches equally good?** A near tie counts as a tie, since a person's minute costs
  less than an answer under the wrong question.

## Rules that must always hold
1. An answer to a reworded question is always shown with that change.
2. A question with two equally good matches is left for a person to place.
3. Every answer's text appears exactly once, either matched or in the leftovers.
4. Every question of the original is printed, in its order, and one that a vendor moved or removed
   is marked.
5. Renumbering, indenting or rewrapping a copy doesn't make a question look reworded.
6. Nothing that a vendor writes can pass for the program's own remarks, or control the terminal.
