import ./test_helpers/reading { Original }
import ./test_helpers/writing { with_markers }

const original = "1. Data|1.1 Encrypted?|1.2 Backed up?|1.3 Deleted?|2. Staff|2.1 Screened?"

// Takes a copy with `|` between the lines, and an answer block after each question mark.
fn reconciled(copy_text: Str) -> Reconciled {
  Original(with_markers(original)).reconciled(with_markers(copy_text))
}

fn summary(copy_text: Str) -> Text {
  reconciled(copy_text).outcomes[1..]
    .map(outcome => match outcome {
      :found(reply) => reply.rewording else reply.move?.name else "same"
      :removed => "removed"
      :undecided(choices) => "{choices}"
    })
    .join(", ")
}

test "renumbering and removal don't move the other questions" {
  expect summary("4. Data|4.1 Backed up?|4.2 Deleted?|5. Staff|5.1 Screened?")
    == "same, removed, same, same, same, same"
}

test "only the question that moved is marked" {
  expect summary("1. Data|1.1 Deleted?|1.2 Encrypted?|1.3 Backed up?|2. Staff|2.1 Screened?")
    == "same, same, same, within_section, same, same"
  expect summary("1. Data|1.1 Backed up?|1.2 Deleted?|2. Staff|2.1 Encrypted?|2.2 Screened?")
    == "same, to_other_section, same, same, same, same"
}

test "a question that's put under a new heading has moved" {
  expect summary(
    "1. Data|1.1 Encrypted?|1.2 Backed up?|1.3 Deleted?|2. Staff|2.1 Optional|2.1.1 Screened?"
  ) == "same, same, same, same, same, to_other_section"
}

test "even a change of case is a rewording" {
  expect summary(original.replace("Backed up", "Backed UP"))
    == `same, same, Backed [-up?-] {+UP?+}, same, same, same`
}

test "both sides of a tie, and an added question, are left over with their answers" {
  file = "1. Data|1.1 Encrypted? Yes|1.1 Encrypted? No|1.2 Backed up?|2. Staff|2.1 Screened?|2.2 Pens? Blue"
  expect summary(file) == "same, [2, 3], same, removed, same, same"
  expect reconciled(file).leftovers == [
    Leftover { source: 2, answer: ["Yes"], choices: [2] },
    Leftover { source: 3, answer: ["No"], choices: [2] },
    Leftover { source: 7, answer: ["Blue"], choices: [] },
  ]
}

test "a section that's moved with its old number isn't put inside the question above" {
  expect summary("2. Staff|2.1 Screened?| 1. Data|1.1 Encrypted?|1.2 Backed up?|1.3 Deleted?")
      .split_text(", ")
      .list()
      .sorted()
    == ["same", "same", "same", "same", "same", "within_section"]
}
