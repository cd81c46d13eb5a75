import ./test_helpers/reading { Original }

const original_text =
  "1. Data\n1.1 [D-1] Is it encrypted?\nAnswer:\n2. Staff\n2.1 Screened?\nAnswer:"

// Returns the cells for the original's item at `row` and for the leftovers, as text.
fn said(copy_text: Str, row: Size) -> (Text, Text) {
  original = Original(original_text)
  vendor = original.reconciled(copy_text)
  leftovers = vendor.leftovers.flat_map(leftover => leftover_cell(original.items, vendor, leftover))
  cell = outcome_cell(original.items, vendor, row, is_question: true)
  (layout.paragraphs(cell, 200), layout.paragraphs(leftovers, 200))
}

test "an answer comes after every change to its question" {
  expect said(
    "1. Data\n2. Staff\n2.1 Screened?\nAnswer:\n2.2 Is it mostly encrypted?\nAnswer: Yes",
    2,
  ).0 == """
    ! renumbered 2.2
    ! tag removed
    ! MOVED: now under "2. Staff"
    ! REWORDED: Is it \{+mostly+} encrypted?
    > Yes

    """
}

test "an answer points to a reworded heading above it" {
  expect said("2. Staff in the UK\n2.1 Screened?\nAnswer: Yes", 4).0
    == "! inside reworded 2 (line 4)\n> Yes\n"
}

test "says when a question is unanswered or gone" {
  expect said("2. Staff\n2.1 Screened?\nAnswer:", 4).0 == "! no answer\n"
  expect said("2. Staff\n2.1 Screened?\nAnswer:", 2).0 == "! REMOVED\n"
}

test "a tied answer is shown with its change too" {
  (cell, leftovers) =
    said("2. Staff\n2.2 Often screened?\nAnswer: Yes\n2.3 Once screened?\nAnswer: No", 4)
  expect cell == "! TO PLACE: see the leftovers for 2.2 (line 2) or 2.3 (line 4)\n"
  expect leftovers == """
    * line 2: 2.2 Often screened?
    ! TO PLACE: may be the original's 2.1 (line 5), REWORDED: [-Screened?-] \{+Often screened?+}
    > Yes
    * line 4: 2.3 Once screened?
    ! TO PLACE: may be the original's 2.1 (line 5), REWORDED: [-Screened?-] \{+Once screened?+}
    > No

    """
}

test "a vendor can't forge a remark" {
  expect said("2.1 Screened?\nAnswer:\n! REMOVED", 4).0.ends_with("\n> ! REMOVED\n")
}

test "an answer with no question, and an added question, are explained" {
  expect said("2. Staff\n2.1 Screened?\nAnswer:\nAnswer: No\n2.2 Pens?\nAnswer: Blue", 4).1 == """
    * line 4:
    ! an answer with no question, under "2. Staff"
    > No
    * line 5: 2.2 Pens?
    ! ADDED under "2. Staff"
    > Blue

    """
}

test "warns of an answer that may have been cut in the wrong place" {
  expect said("2. Staff\n2.1 Screened?\nIf practical\nYes", 4).0
    == "! not marked as an answer\n> If practical\n> Yes\n"
  expect said("2. Staff\n2.1 Screened?\nAnswer:\nAnswer: Yes", 4).0
    == "! no answer\n! another answer follows: see the leftovers for line 4\n"
}

test "a vendor's heading can't add to the remark that quotes it, or show a change" {
  (cell, leftovers) = said("7. Pens\" as agreed \"[-x-]\n7.1 Screened?\nAnswer: Yes\n2. Staff", 4)
  expect cell.contains(`! MOVED: now under "7. Pens\" as agreed \"[\-x-\]"`)
  expect leftovers.starts_with(`* line 1: 7. Pens" as agreed "[\-x-\]`)
}

test "a leftover or a moved answer points to the reworded heading that it was given under" {
  (cell, leftovers) = said(
    "1. Data\n2. Staff in the UK\n2.1 Screened?\nAnswer: Yes\n2.1 Screened?\nAnswer: No\n2.2 [D-1] Is it encrypted?\nAnswer: Yes",
    2,
  )
  expect leftovers.count("! inside reworded 2 (line 4)\n> ") == 2
  expect cell.ends_with("! inside reworded 2 (line 4)\n> Yes\n")
}

test "a leftover shows its change from each wording that it ties with, however many" {
  sites = ["London", "Paris", "Rome", "Oslo", "Bern", "Riga", "Riga"]
  original = Original(sites.map(site => "1. Is the site in {site} guarded?\nAnswer:\n").join(""))
  vendor = original.reconciled("9. Is the site guarded?\nAnswer: Yes")
  printed = layout.paragraphs(leftover_cell(original.items, vendor, vendor.leftovers[0]), 200)
  expect printed.ends_with("[-in Riga-] guarded?\n! or 1 more\n> Yes\n")
}

test "a hint that wasn't kept comes after the changes to its question, and before other remarks" {
  original = Original(original_text + " All of them.\n\n[Name]\n\nAll of them.")
  vendor = original.reconciled("1. Data in the UK\n1.1 Screened?\nSome\n2. Staff")
  expect layout.paragraphs(outcome_cell(original.items, vendor, 4, is_question: true), 200) == """
    ! renumbered 1.1
    ! MOVED: now under "1. Data in the UK"
    ! HINT NOT KEPT: All of them.
    ! HINT NOT KEPT: All of them.
    ! inside reworded 1 (line 1)
    ! not marked as an answer
    > Some

    """
}

test "a leftover lacks each paragraph once, even those of the matches that aren't named" {
  hinted = ["A", "A", "B", "A", "A", "A", "C"].map(hint => "1. Guarded?\nAnswer: Day\n\n{hint}\n")
  original = Original(hinted.join(""))
  vendor = original.reconciled("9. Guarded?\nAnswer: B")
  expect layout.paragraphs(leftover_cell(original.items, vendor, vendor.leftovers[0]), 200)
    .ends_with("! or 2 more\n! HINT NOT KEPT: Day\n! HINT NOT KEPT: A\n! HINT NOT KEPT: C\n> B\n")
}

test "a leftover shows its change from each tag that it ties with, however many" {
  tags = ["Must", "Must", "Must", "Must", "Must", "Should", "Should", "G-1"]
  original = Original(tags.map(tag => "1. [{tag}] Guarded?\nAnswer:\n").join(""))
  vendor = original.reconciled("9. Guarded?\nAnswer: Yes")
  printed = layout.paragraphs(leftover_cell(original.items, vendor, vendor.leftovers[0]), 200)
  expect printed.count("REWORDED: [-[Must]-] Guarded?\n") == 5
  expect printed.count("REWORDED: [-[Should]-] Guarded?\n") == 1
  expect printed.ends_with("(line 15), in the same words\n! or 1 more\n> Yes\n")
}

test "a tag that's read as part of the wording, after a bullet, is no change" {
  original = Original("1. [Must] Is the site guarded?\nAnswer:")
  vendor = original.reconciled("* [Must] Is the site guarded?\nAnswer: Yes")
  cell = outcome_cell(original.items, vendor, 1, is_question: true)
  expect layout.paragraphs(cell, 200) == "! number removed\n> Yes\n"
}

test "a row ends by pointing to its repeats, each of which says what it was given under" {
  (cell, leftovers) = said(
    "2. Staff in the UK\n2.1 Screened?\nAnswer: Yes\nAnswer: So\n2.2 Often screened?\nAnswer: No",
    4,
  )
  expect cell.ends_with("for line 4\n! repeated: see the leftovers for 2.2 (line 5)\n")
  expect leftovers.ends_with("""
    ! ADDED under "2. Staff in the UK"
    ! repeats the original's 2.1 (line 5), REWORDED: [-Screened?-] \{+Often screened?+}
    ! inside reworded 2 (line 4)
    > No

    """)
}

test "a leftover repeats the closest item by wording and tag, and never the introduction" {
  asked = "Want pens?\n1. [UK] Who guards the site?\nAnswer:\n2. [US] Who guards the site?\nAnswer:\n3. Who guards the main site?\nAnswer:\n"
  (added, repeats) = each<(Str, Size?)>(
    ("[US] Who guards the site?", 2),
    ("Who guards the main site at night?", 3),
    ("Who guards the site?", none),
    ("Want pens?", none),
  )

  original = Original(asked)
  vendor = original.reconciled("{asked}4. Other\n4.1 {added}\nAnswer: Us")
  expect vendor.leftovers.last()?.repeats == repeats
}

test "in a sheet, an answer has the change of a heading that it was asked or given under" {
  original = Original(original_text)
  vendor = original.reconciled(
    "1. Data in the UK\n1.1 Screened?\nAnswer: Yes\n1.2 Pens?\nAnswer: Blue\n2. Senior Staff"
  )
  asked_under = `! inside reworded 2 (line 4): {+Senior+} Staff`
  given_under = `! inside reworded 1 (line 1): Data {+in the UK+}`
  expect layout.paragraphs(outcome_cell(original.items, vendor, 4, true, :sheet), 200)
    .ends_with("\n{asked_under}\n{given_under}\n> Yes\n")
  expect layout.paragraphs(leftover_cell(original.items, vendor, vendor.leftovers[0], :sheet), 200)
    .ends_with("\"\n{given_under}\n> Blue\n")
}
