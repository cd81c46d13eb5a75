import ./test_helpers/sketches

fn sketch(file: Str) -> List<Text> { sketches.of(read(lines.read(file))) }

test "reads the title, wrapped questions and answers of several paragraphs" {
  file = """
    Due diligence
    2027

    1. Security
       1.1 [SEC-1] Do you encrypt
           backups?
           Answer:

             Yes.


             Always.

    1.2 Since when?
    Answer:
    """
  expect sketch(file) == [
    "0||Due diligence 2027",
    "0|1.|Security",
    "1|1.1 [SEC-1]|Do you encrypt backups? <Yes.//Always.>",
    "1|1.2|Since when? <>",
  ]
}

test "a numbered list stays in its answer, even when nothing is indented" {
  file =
    "1. Data\n1.1 Where?\nAnswer:\n1. Paris\n(a) north\n2. Rome\n2. Staff\n2.1 Who?\nAnswer: Us"
  expect sketch(file)[2..]
    == ["1|1.1|Where? <1. Paris/(a) north/2. Rome>", "0|2.|Staff", "3|2.1|Who? <Us>"]
}

test "an answer's line that starts with the next number stays in the answer" {
  expect sketch("1.1 Which?\nAnswer: We use TLS\n1.2 Suite B.\n1.2 Why?\nAnswer: Law")[1..]
    == ["0|1.1|Which? <We use TLS/1.2 Suite B.>", "0|1.2|Why? <Law>"]
}

test "a heading with no answer block still ends the answer above it" {
  expect sketch("1. Who?\nAnswer: Us\n2. Why?\n\n3. Sites\n(a) Main\nAnswer: Rome")[1..]
    == ["0|1.|Who? <Us>", "0|2.|Why?", "0|3.|Sites", "3|(a)|Main <Rome>"]
}

test "a second answer block isn't given to the question above it" {
  expect sketch("4. Data\n4.1 Where?\nAnswer:\n1. Paris\n2. Rome\nAnswer: No")[2..]
    == ["1|4.1|Where? <1. Paris/2. Rome>", "1|| <No>"]
}

test "an empty file has only a root" { expect sketch("") == ["0||"] }

test "a marker of another kind is part of the answer" {
  expect sketch("1. Incidents?\nAnswer:\nDetection: alarms\nResponse: on call")[1..]
    == ["0|1.|Incidents? <Detection: alarms/Response: on call>"]
}
