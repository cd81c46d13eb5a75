import ./test_helpers/reading { Original }
import ./test_helpers/sketches

const original = """
  1. Security
     1.1 Do you encrypt customer data?
         Name the cipher.
         Answer:
     1.2 List your data centres.
         Answer:
  2. Staff
     2.1 Are new employees screened?
         Answer:
  """

fn sketch_against(asked: Str, copy_text: Str) -> List<Text> {
  copy sketches.of(Original(asked).read_copy(copy_text))[1..]
}

fn sketch(copy_text: Str) -> List<Text> { sketch_against(original, copy_text) }

test "finds the answer of a question that lost its marker" {
  file = """
    1.1 Do you encrypt customer data?
    Name the cipher.
    Yes, AES.
    1.2 List your main data centres.
    1. Paris
    2. Rome

    1.3 Do you sell pens?
    Blue ones.
    """
  expect sketch(file) == [
    "0|1.1|Do you encrypt customer data? Name the cipher. <Yes, AES.>",
    "0|1.2|List your main data centres. <1. Paris/2. Rome>",
    "0|1.3|Do you sell pens? <Blue ones.>",
  ]
}

test "text that's added above a marker, or under a title, is part of the wording" {
  expect sketch(
    "2. Staff\n\nUK only.\n2.1 Are new employees screened?\n\nIf practical.\nAnswer: Yes"
  ) == ["0|2.|Staff UK only.", "1|2.1|Are new employees screened? If practical. <Yes>"]
}

test "a copy that's numbered straight through gets the original's depths" {
  file = "1. Security\n2. List all data centres.\nAnswer: Rome\n3. Staff\n4. Are new employees screened?\nAnswer: No"
  expect sketch(file) == [
    "0|1.|Security",
    "1|2.|List all data centres. <Rome>",
    "0|3.|Staff",
    "3|4.|Are new employees screened? <No>",
  ]
}

test "an answer's indented list may name a section" {
  expect sketch("1.2 List your data centres.\nAnswer:\n  1. Security\n  2. Staff")
    == ["0|1.2|List your data centres. <1. Security/2. Staff>"]
}

test "finds headings that lost their numbers" {
  file = """
    Security
    - Do you encrypt customer data?
    Name the cipher.
    Answer: AES
    1. At rest
    List your main data centres.
    Answer: Paris
    and Rome
    Staff
    Are new employees screened?
    Answer: Yes

    Do you want
    a discount?
    Answer: Ten percent
    """
  expect sketch(file) == [
    "0||Security",
    "1||Do you encrypt customer data? Name the cipher. <AES/1. At rest>",
    "1||List your main data centres. <Paris/and Rome>",
    "0||Staff",
    "4||Are new employees screened? <Yes>",
    "4||Do you want a discount? <Ten percent>",
  ]
}

test "a condition in front of an intact question stays part of it" {
  expect sketch("2.1 In the UK only:\nAre new employees screened?\nAnswer: Yes")
    == ["0|2.1|In the UK only: Are new employees screened? <Yes>"]
  expect sketch("Answer: No\n\nIn the UK:\nAre new employees screened?\nAnswer: Yes")
    == ["0||In the UK: Are new employees screened? <Yes>"]
}

test "an answer may repeat its question" {
  expect sketch("2.1 Are new employees screened?\nAnswer:\nAre new employees screened?\nYes")
    == ["0|2.1|Are new employees screened? <Are new employees screened?/Yes>"]
}

test "a line from the original's own answer block isn't taken for a heading" {
  file = "1. Security\nAnswer: Tick one\n1. Security"
  expect Original(file).read_copy(file) == originals.read(file)
}

test "a title may have the same words as a heading" {
  file = "Why?\nAnswer:\nWhy?\nAnswer:"
  expect Original(file).read_copy(file) == originals.read(file)
}

test "a section whose number would continue an answer's list is still found" {
  file =
    "1. Security\n(a) List your data centres.\nAnswer:\n1. Rome\n  2. Staff\n(a) Who?\nAnswer: Us"
  expect sketch(file)[1..]
    == ["1|(a)|List your data centres. <1. Rome>", "0|2.|Staff", "3|(a)|Who? <Us>"]
}

test "a wording that's both a question and a title gets no answer of its own" {
  file = "1. Security\nAnswer:\n2. Security\n(a) Locks"
  expect Original(file).read_copy(file) == originals.read(file)
}

test "a question may start with a line that an answer block has too" {
  file = each(
    "Answer:\nIf so\n\nIf so\nwhich locks are used?\nAnswer:",
    "Answer:\n\nWhy?\nWhy?\nAnswer:\nWhy?\nWhy?\nAnswer:",
    "Answer:\nWhy?\nAnswer:\n1. Locks\n2. Keys\nWhy?\nAnswer:",
    "Answer:\n\nWhy?\n\nWhy?\nAnswer:\n\nWhy?\nWhy?\nAnswer:",
  )
  expect Original(file).read_copy(file) == originals.read(file)
}

test "a numbered question is found however it's changed, and however the answer above ends" {
  marker = each("", "Answer:\n")
  ending = each("Yes", "Yes.", "1. Paris", "(a) Paris", "GBP\n1.2 million")
  (first, second) = each(("1.2", "1.3"), ("1.2", "7.7"), ("1.", "2."), ("1", "2"), ("(a)", "(b)"))
  asked = each(
    "Are most new employees\nscreened?",
    "are\nnew employees screened",
    "Are normally\nnew employees screened?",
    "UK\nonly. Are new employees screened?",
  )

  // A bare number is only a number before a capital.
  if second == "2" and asked.starts_with("are") { return }
  answer = each("No", "Answer: No")
  expect sketch("{first} List your data centres.\n{marker}{ending}\n{second} {asked}\n{answer}")
      .map(item => copy (item.cut('|').1 else ""))
    == [
      "{first}|List your data centres. <{ending.replace("\n", "/")}>",
      "{second}|{asked.replace("\n", " ")} <No>",
    ]
}

test "an answer's list or wrapped line may use a question's words" {
  marker = each("", "Answer:\n")
  answer = each(
    "1. Paris\n2. New employees are screened there",
    "1. New employees are screened there\n2. Paris",
    "(a) Data centres in Paris",
    "We list\n3 Data centres",
    "About\n2.1 new employees are screened",
  )
  below = each("", "\n2. Staff\n2.1 Are new employees screened?\nYes")
  expect sketch("1.2 List your data centres.\n{marker}{answer}{below}")[0]
    == "0|1.2|List your data centres. <{answer.replace("\n", "/")}>"
}

test "an indented first sub-question isn't taken for the start of a list" {
  asked = each("If yes, give the date.", "If yes, give the rough date.")
  expect sketch_against(
    "1. Tested?\nAnswer:\n(a) If yes, give the date.\nAnswer:",
    "1. Tested?\n  Yes\n  (a) {asked}\n  May",
  ) == ["0|1.|Tested? <Yes>", "1|(a)|{asked} <May>"]
}

test "a list that reaches the next question's number stays a list if that question is there too" {
  expect sketch_against(
    "1. Where?\n2. List your data centres.",
    "1. Where?\n1. Paris\n2. Data centres\n2. List your main data centres.\nRome",
  ) == ["0|1.|Where? <1. Paris/2. Data centres>", "0|2.|List your main data centres. <Rome>"]
}

test "a changed question that's wrapped before a number stays whole" {
  ending = each("Yes", "1. Paris", "(a) Paris")
  expect sketch_against(
    "1. Where?\n2. Attach a SOC 2 Type II audit report.",
    "1. Where?\n{ending}\n2. Attach any SOC\n2 Type II audit report.\nDone",
  ) == ["0|1.|Where? <{ending}>", "0|2.|Attach any SOC 2 Type II audit report. <Done>"]
}

test "an intact question is found under any question and any answer" {
  above = each(
    "Are new employees screened?",
    "2.1 Are most new employees screened?",
    "7.1 Do you sell pens?",
    "[T-1] What is your cover?",
  )
  marker = each("", "Answer:\n")
  answer = each("Yes", "1. Paris\n(a) North\n2. Rome", "GBP\n9.5 million")
  reply = each("Leeds", "Answer: Leeds")
  found = sketch("{above}\n{marker}{answer}\n- List your\ndata centres.\n{reply}")
  expect found.size == 2 and found[0].ends_with("<{answer.replace("\n", "/")}>")
  expect found[1].ends_with("||List your data centres. <Leeds>")
}

test "an answer that's a figure isn't the number of the unnumbered question below" {
  answer = each("99.9", "25.", "3 Agencies", "1.2 million")
  expect sketch("Staff\nAre new employees screened?\n{answer}\nList your data centres.\nLeeds")[1..]
    == ["1||Are new employees screened? <{answer}>", "1||List your data centres. <Leeds>"]
}

test "an answer may quote a question that's found elsewhere" {
  asked = each(
    "List your data centres.",
    "1.2 List your data centres.",
    "1.2 List your main data centres.",
    "7.7 List your main data centres.",
  )
  marker = each("", "Answer:\n")
  found = sketch("{asked}\n{marker}You wrote\nList your data centres.\nLeeds")
  expect found.size == 1 and found[0].ends_with("<You wrote/List your data centres./Leeds>")
}

test "of a question and its quotation, the one in the question's place is taken" {
  expect sketch_against(
    "1. Who?\n2. Why?\n3. List your sites.",
    "Who?\nSee\nList your sites.\nWhy?\nLaw\nList your sites.\nLeeds",
  ) == ["0||Who? <See/List your sites.>", "0||Why? <Law>", "0||List your sites. <Leeds>"]
}

test "a question that the original asks twice is found twice" {
  expect sketch_against(
    "1. Give the date.\n2. Why?\n3. Give the date.",
    "1. Give the date.\nMay\nWhy?\nLaw\nGive the date.\nJune",
  ) == ["0|1.|Give the date. <May>", "0||Why? <Law>", "0||Give the date. <June>"]
}

test "a question of two words needs more than its words" {
  expect sketch_against("1. Who?\n2. Other sites", "Who?\nUs\nOther sites\nLeeds")
    == ["0||Who? <Us/Other sites/Leeds>"]
}

test "a changed question isn't split at a line that's another question too" {
  expect sketch_against(
    "1. Do you test your plan? Give the date.\nAnswer:\n2. Give the date.\nAnswer:",
    "1. Do you ever test your plan?\nGive the date.\n{each("May", "Answer: May")}",
  ) == ["0|1.|Do you ever test your plan? Give the date. <May>"]
}

test "an added question is still found under an unmarked one" {
  expect sketch("Who?\nAnswer: Us\nList your data centres.\nLeeds\n\nPens?\nAnswer: Blue")
    == ["0||List your data centres. <Leeds>", "0||Pens? <Blue>"]
}

test "a list under an unnumbered question doesn't open its own section again" {
  file = "2. Staff\nList your data centres.\n1. Paris\n2. Rome\n2.2 Are new employees screened?"
  expect sketch(file)[1] == "1||List your data centres. <1. Paris/2. Rome>"
}

test "a changed question may follow one that lost its number" {
  answer = each("Yes", "2.5 million")
  (title, number) = each(("1.", "3."), ("1", "3"), ("5.", "5.2"), ("1.", "(b)"))
  asked = each("UK only.\nAre new employees screened?", "UK\nonly. Are new employees screened?")
  found = sketch("{title} Security\nList your data centres.\n{answer}\n{number} {asked}\nNo")
  expect found[2].ends_with("|{number}|UK only. Are new employees screened? <No>")
}

test "a hint may have the words of a question" {
  file = each(
    "Answer:\nQ\nText\nAnswer:\nQ\nAnswer:",
    "Answer:\nQ\n\nQ\nQ\nAnswer:",
    "Answer:\n1.2 Why?\n2. Other\nQ\nAnswer:\nQ\nAnswer:",
  ).replace("Q", "Who are you?")
  expect sketch_against(file, file) == sketches.of(originals.read(file))[1..]
}

test "a sentence under a title is no answer's, so it's a change to the question below" {
  expect sketch("Staff\n\nUK only.\nAre new employees screened?\nAnswer: Yes")
    == ["0||Staff", "1||UK only. Are new employees screened? <Yes>"]
}

test "a changed question keeps its first sentence, though its second is a question too" {
  expect sketch_against(
    "1. Who?\nAnswer:\n2. Describe your recovery plan. Give the date.\nAnswer:\n3. Give the date.\nAnswer:",
    "Who?\nAnswer: Us\n\nDescribe any recovery plan.\nGive the date.\nAnswer: May",
  ) == ["0||Who? <Us>", "0||Describe any recovery plan. Give the date. <May>"]
}

test "a numbered question is recognized by its tag, however the answer above ends" {
  ending = each("Yes", "Yes.", "1. Paris")
  expect sketch_against(
    "1. Who?\nAnswer:\n2. [T-2] List your sites.\nAnswer:",
    "1. Who?\n{ending}\n2. [T-2] Where do\nyou work?\nLeeds",
  ) == ["0|1.|Who? <{ending}>", "0|2. [T-2]|Where do you work? <Leeds>"]
}

test "a changed question is found after a list, even if it's more like its twin" {
  first = each("Encrypt all data at rest.", "Encrypt most data at rest.")
  expect sketch_against(
    "1. Encrypt all data at rest.\n2. Encrypt all data in transit.",
    "1. {first}\n1. AES\n2. Encrypt all data.\nTLS",
  ) == ["0|1.|{first} <1. AES>", "0|2.|Encrypt all data. <TLS>"]
}

test "a rewritten title isn't joined to the unnumbered question below it" {
  expect sketch("2. People\nAre new employees screened?\n{each("Yes", "Answer: Yes")}")
    == ["0|2.|People", "1||Are new employees screened? <Yes>"]
  expect sketch("1. Staff\n2. UK only.\nAre new employees screened?\nYes")
    == ["0|1.|Staff", "1|2.|UK only. Are new employees screened? <Yes>"]
  expect sketch_against(
    "1 Who?\n\n3 Staff\n\n3.1 List your sites.",
    "1 Who?\nUs\n2 Staff\n3 UK only.\nList your sites.\nLeeds",
  )
      .last()
      ?.ends_with("|3|UK only. List your sites. <Leeds>")
    == true
}

test "an added question in its place doesn't make an intact question a quotation" {
  asked = "1. Who?\nAnswer:\n2. List your sites.\nAnswer:"
  expect sketch_against(asked, "1. Who?\nUs\nList your sites.\nLeeds\n2. Pens?\nAnswer: Blue")
    == ["0|1.|Who? <Us>", "0||List your sites. <Leeds>", "0|2.|Pens? <Blue>"]
  expect sketch_against(asked, "1. Who?\nUs\n2. Where?\nAnswer: You wrote\nList your sites.\nLeeds")
    == ["0|1.|Who? <Us>", "0|2.|Where? <You wrote/List your sites./Leeds>"]
}

test "a wrapped sub-question that was given a letter keeps its first line" {
  expect sketch_against(
    "1. Tested?\nAnswer:\n1.1 Which faults did the drill reveal?\nAnswer:",
    "1. Tested?\nAnswer: Yes\n(a) Which major\nfaults did the drill reveal?\nAnswer: None",
  ) == ["0|1.|Tested? <Yes>", "1|(a)|Which major faults did the drill reveal? <None>"]
}

test "a changed title is found at another depth, if its number comes next" {
  number = each("1.1.1", "1.2")
  expect sketch_against(
    "1. Who?\nAnswer:\n2. Staff vetting",
    "1.1 Who?\nAnswer: Us\n{number} UK staff vetting",
  ) == ["0|1.1|Who? <Us>", "{Int(number == "1.1.1")}|{number}|UK staff vetting"]
}

test "a first section is found further down, among questions that were moved" {
  (above, below) = each(("1.2", "1.1"), ("2.1", "2.2"))
  file = "2. Staff\n{above} Where?\nAnswer: Rome\n 1. Security\n{below} Why?\nAnswer: Law"
  expect sketch(file)[1..] == ["1|{above}|Where? <Rome>", "0|1.|Security", "3|{below}|Why? <Law>"]
}

test "a softened (3) isn't the next item of a list that ends with 2." {
  expect sketch(
    "(1) List your data centres.\n1. Paris\n2. Rome\n(3) Are most new employees screened?\nNo"
  ).size == 2
}

test "a question isn't an item of a list that's punctuated another way" {
  listed = each("#.", "#)", "(#)")
  asked = each("#.", "#)", "(#)", "#:", "Question #.")
  if listed == asked { return }
  answer = "{listed.replace("#", "1")} Paris\n{listed.replace("#", "2")} Rome"
  number = asked.replace("#", "3")
  found = sketch(
    "{asked.replace("#", each("1", "2"))} List your data centres.\n{answer}\n{number} Are most new employees screened?\nNo"
  )
  expect found.size == 2 and found[0].ends_with("<{answer.replace("\n", "/")}>")
  expect found[1].ends_with("|{number}|Are most new employees screened? <No>")
}

test "an unnumbered, softened question may be wrapped before a figure" {
  expect sketch_against(
    "1. Who?\nAnswer:\n2. Do you require TLS 1.3 on every connection?\nAnswer:",
    "Who?\nAnswer: Us\nDo you normally require TLS\n1.3 on every connection?\nAnswer: Yes",
  ) == ["0||Who? <Us>", "0||Do you normally require TLS 1.3 on every connection? <Yes>"]
}
