import ./test_helpers/reading { Original }
import ./test_helpers/writing { with_markers }

// Takes files with `|` between the lines, and an answer block after each question mark. Returns the
// label that each of the original's items has in the copy, or `-` if it wasn't paired.
fn matched(original_text: Str, copy_text: Str) -> Text {
  original = Original(with_markers(original_text))
  returned = original.read_copy(with_markers(copy_text))
  paired = pairing.settle(scores(original.items, returned), returned.size)
  paired.column_of[1..].map(partner => partner.map(at => returned[at].label()) else "-").join(" ")
}

test "wording counts for more than a number" {
  expect matched("1. Who audits you?|2. Where is data held?", "1. Where is your data held?")
    == "- 1."
}

test "a tag identifies a question that was rewritten and moved" {
  expect matched("1. [A-1] Who audits you?|2. Where?", "1. Where?|2. [A-1] Any reviews?")
    == "2. [A-1] 1."
}

test "an intact wording counts for more than a tag that was renumbered" {
  expect matched(
    "1. [A-1] Is data encrypted?|2. [A-2] Is backup data encrypted?",
    "1. [A-1] Is backup data encrypted?",
  ) == "- 1. [A-1]"
}

test "a rewritten question is known by its number and its neighbors" {
  expect matched("1. Who?|2. Is data encrypted?|3. Why?", "1. Who?|2. Got locks?|3. Why?")
    == "1. 2. 3."
}

test "a number says nothing where the neighbors were renumbered" {
  expect matched(
    "1. Who?|2. Is data encrypted?|3. Why?",
    "1. Who?|2. Got locks?|3. Got pens?|4. Why?",
  ) == "1. - 4."
}

test "a repeated question goes with the question before it" {
  expect matched("1. Audited?|2. When?|3. Insured?|4. When?", "1. Insured?|2. When?") == "- - 1. 2."
}

test "a repeated question goes with its section" {
  expect matched(
    "1. Europe|1.1 Where?|2. Asia|2.1 Where?",
    "1. Asia|1.1 Where?|2. Europe|2.1 Where?",
  ) == "2. 2.1 1. 1.1"
}

test "identical questions keep their order if none was added or removed" {
  expect matched("1. Referee?|2. Referee?", "7. Referee?|8. Referee?") == "7. 8."
}

test "a renamed and renumbered section is known by its questions" {
  expect matched("1. Money|1.1 Insured?|2. Staff|2.1 Screened?", "1. People|1.1 Screened?")
    == "- - 1. 1.1"
}

test "a question that comes back twice isn't paired" {
  expect matched("1. Who?|2. Insured?|3. Why?", "1. Who?|2. Insured?|3. Insured?|4. Why?")
    == "1. - 4."
  expect matched("1. Insured?", "1. Insured?|1. Insured?") == "-"
  expect matched("1. Insured?|2. Why?", "1. Insured?|1. Insured?") == "- -"
}

test "two questions that were merged into one aren't paired" {
  expect matched(
    "1. Encrypt disks?|2. Encrypt tapes?|3. Why?",
    "1. Encrypt disks and tapes?|2. Why?",
  ) == "- - 2."
}

test "a reworded title isn't taken for the one whose first question it was given" {
  expect matched(
    "1. Cover held|1.1 Insured?|2. Staff vetting|2.1 Screened?",
    "1. UK staff vetting|1.1 Insured?|1.2 Screened?|2. Cover usually held",
  ) == "2. 1.1 1. 1.2"
  expect matched(
    "1. Audited?|1.1 When?|2. Staff vetting|2.1 Screened?",
    "1. UK staff vetting|1.1 When?|1.2 Screened?",
  ) == "- 1.1 1. 1.2"
}

test "a tag that several questions have doesn't make an added question one of them" {
  expect matched(
    "1. [Must] May we audit you?|2. [Must] Insured?",
    "1. [Must] Insured?|2. [Must] Want pens?",
  ) == "- 1. [Must]"
}

data Labeled { is_uk: Bool, is_replaced: Bool }

test "shared tags tell equal wordings apart, and never match unlike ones" (drawn: [Labeled; 3]) {
  asked = ["Audited?", "Insured?", "Screened?"]
  added = ["Pens?", "Ink?", "Paper?"]
  var original = "1. [UK] Where?|2. [US] Where?", kept = "1. [US] Where?|2. [UK] Where?"
  var extra = "", expected = "2. [UK] 1. [US]"
  for at, question in drawn {
    label = "{at + 3}. [{if question.is_uk { "UK" } else { "US" }}]"
    original.add("|{label} {asked[at]}")
    if question.is_replaced {
      extra.add("|{label} {added[at]}")
    } else {
      kept.add("|{label} {asked[at]}")
    }

    expected.add(if question.is_replaced { " -" } else { " {label}" })
  }

  expect matched("{original}|9. Why?", "{kept}|9. Why?{extra}") == "{expected} 9."
}
