// Knows the original's figures by the words beside them, so that a changed one is still wording
// when a copy has it at the start of a line, even if it could be a number there. This overrules
// what the figures module made of the copy alone.
part of guide

// Puts a `#` for each run of digits, so that "by: 14 March" and "by: 31 March" are the same.
fn masked(text: Str) -> Text {
  runs = text.bytes.chunks_by(byte => byte.is_digit())
  runs.map(run => if run[0].is_digit() { "#" } else { run.utf8_lossy() }).join("")
}

fn figure_key(before: Str, figure: Str, after: Str) -> Text { masked("{before} {figure} {after}") }

fn figures_in(text: Str) -> List<Text> {
  words = " {text} ".split(' ').map(word => copy word)
  var keys = List<Text>()
  for at in 1..words.size - 1 {
    if numbering.starts_with_figure(words[at]) {
      keys.push(figure_key(words[at - 1], words[at], words[at + 1]))
    }
  }

  keys
}

type Figure = first_word | later_word

// Says which word of a wording the number at the start of a line is, if it's a figure after all.
fn Guide.figure_at(self, file: [Line], at: Size) -> Figure? {
  heading = try lines.read_heading(file[at].text)
  figure = (try heading.number).written
  after = heading.wording.cut(' ').0
  before = match nearby.line_above(file, at) {
    some(line) if file[line].role is :heading(above) => above.wording.words().last() else ""
    some(line) => file[line].text.words().last() else ""
    none => ""
  }

  // A line that's a hint in the original, such as "2.5 million)", has no number here either.
  if @hints.has(file[at].text)
      and heading.number?.is_plain() == true
      and @exact_fit(file, at, heading.wording) is none {
    return :later_word
  }

  found: Figure = if heading.tag is none
      and at > 0
      and @figures.has(figure_key(before, figure, after)) {
    :later_word
  } else if file[at].role is :heading(_)
      and (file[at].starts_with_tag() or heading.tag is none and nearby.has_marker(file, at))
      and @figures.has(figure_key("", figure, after)) {
    :first_word
  } else {
    return none
  }

  if @nearby_fit(file, at, heading) is some(fit) and starts_alike(heading, fit) {
    none
  } else {
    found
  }
}

// A copy may have too few numbers left to show that the one after a tag is no figure.
fn Guide.has_number_after_tag(self, line: Line) -> Bool {
  line.role is :heading(Heading { number: none, tag: some(tag), .. })
    and lines.read_heading(line.text)?.number is not none
    and @original.any(item => item.tag == tag and item.number is not none)
}

// Says whether a lone figure such as "99.9" is an answer, and not the next question's number.
fn Guide.is_lone_figure(self, file: [Line], at: Size, setting: Setting) -> Bool {
  :heading(heading) = file[at].role else return false
  if setting.number is not none or heading.tag is not none or not heading.wording.is_empty() {
    return false
  }

  @exact_fit(file, at, "") is some(fit) and not @signs(heading, fit, setting).is_own
}

// Makes wording of the numbers that the original shows to be figures. A figure that it shows to be
// a number is mostly left to `find_headings`, which knows the outline so far.
fn Guide.correct_figures(self, edit file: List<Line>) {
  claim lines.has_same_text(file, old file)

  for at in 0..file.size {
    if @has_number_after_tag(file[at]) { file[at].restore_role() }
    match @figure_at(file, at) {
      some(:first_word) => file[at].keep_figure()
      some(:later_word) => file[at].make_prose()
      none => if @is_mid_question(file, at) { file[at].make_prose() }
    }
  }
}
