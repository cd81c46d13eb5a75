// Recovers the tree of sections, questions and answers from a file's lines.
part outline/answer_end

import ./figures
import ./latest { Latest }
import ./lettering
import ./lines { Heading, Line }
import ./nearby
import ./nesting
import ./numbering { Number }

// The lines that an item was read from, as indexes. Its wording ends where its answer starts.
pub data Span { start: Size, answer_start: Size, end: Size, marker: Size? = none }

// Where an answer starts.
pub type Opening =
  | marked    // at its marker
  | unmarked  // on the line below its question
  | typed     // on its question's own line, though a marker may come further down

// A section or a question. An answer block with no question above it is an item with no wording.
pub data Item {
  line: Int,
  number: Number? = none,
  tag: Text? = none,
  wording: Text = "",          // on one line, with single spaces
  intact: Text? = none,        // a wording of the original that's intact in it, between added lines
  answer: List<Text>? = none,  // its lines, or none if the item has no answer block
  opening: Opening = :marked,
  is_first_title: Bool = false,  // as `Part A` is, above a question and `Part B`
  depth: Int = 0,
  parent: Size = 0,
  span: Span = Span { start: 0, answer_start: 0, end: 0 },
}

// The items in the file's order. The first is the root, whose wording is the text above the first
// heading, and which is its own parent.
pub type Outline = List<Item> where it.size > 0

pub fn Item.answer_lines(self) -> List<Text> { @answer else [] }

pub fn Item.is_stray_answer(self) -> Bool {
  @depth > 0 and @number is none and @tag is none and @wording.is_empty()
}

// The item's number and tag as they were written, such as `2.1 [SEC-4]`.
pub fn Item.label(self) -> Text {
  tag = @tag.map(tag => "[{tag}]") else ""
  "{@number?.written else ""} {tag}".trim()
}

// A tag such as `[SEC-4]` only names its item, while one such as `[Mandatory]` says what's asked.
pub fn is_identifier(tag: Text?) -> Bool {
  tag is some(name) and name.bytes.any(byte => byte.is_digit())
}

// The wording as it's compared for changes. A tag that's no identifier is its first word.
pub fn Item.full_wording(self) -> Text {
  claim result.ends_with(@wording)
  claim if @tag is some(name) and every byte in name.bytes { not byte.is_digit() } {
    result.starts_with("[" + name + "]")
      and result.size == name.size + 2 + min(@wording.size, 1) + @wording.size
  } else {
    result == @wording
  }

  tag = @tag else return @wording
  if is_identifier(@tag) { return @wording }
  if @wording.is_empty() { "[{tag}]" } else { "[{tag}] {@wording}" }
}

// The item at `at` is inside the one at `outer`, at any depth, and that isn't the root.
pub spec fn is_inside(items: [Item], at: Int, outer: Int) -> Bool {
  decreases at

  parent = items.get(at)?.parent else return false
  0 < parent < at and (parent == outer or is_inside(items, parent, outer))
}

// Returns the items that the one at `at` is inside, apart from the root.
pub fn headings_around(items: Outline, at: Size) -> Set<Size> {
  claim every heading: Size {
    if is_inside(items, at, heading) { result.has(heading) }
  }

  var around = Set<Size>(), outer = items[at].parent
  while outer > 0 {
    invariant every heading: Size {
      if is_inside(items, at, heading) {
        around.has(heading) or outer > 0 and (heading == outer or is_inside(items, outer, heading))
      }
    }

    around.add(outer)
    outer = items[outer].parent
  }

  around
}

// Returns the top-level item that the one at `at` is, or is inside. The root has none.
pub fn section_of(items: Outline, at: Size) -> Size? {
  if at == 0 { return none }
  var section = at
  while items[section].parent > 0 { section = items[section].parent }
  section
}

// Says for each item whether it asks for an answer. If there are no answer blocks at all, that's
// the items that have nothing inside them, or end in a question mark.
pub fn which_are_questions(items: Outline) -> List<Bool> {
  if items.any(item => item.answer is not none) {
    return items.map(item => item.answer is not none)
  }

  var is_leaf = List.filled(items.size, true)
  for item in items { is_leaf[item.parent] = false }
  List.filled_by(items.size, at => is_leaf[at] or at > 0 and items[at].wording.ends_with("?"))
}

// The texts of the lines from `start` to `end` that aren't blank. The one at `lead` goes without
// its number and tag, or its marker.
spec fn passage(file: [Line], start: Int, end: Int, lead: Size?) -> [Text] {
  decreases end

  if not (0 <= start < end <= file.size) { return [] }
  text = if lead is some(at) and at == end - 1 { file[at].after_lead() } else { file[end - 1].text }
  passage(file, start, end - 1, lead) + if text.size == 0 { [] } else { [text] }
}

proof fn later_lead_changes_nothing(file: [Line], start: Int, end: Int, lead: Size) {
  require end <= lead
  claim passage(file, start, end, lead) == passage(file, start, end, none)
  decreases end

  if 0 <= start < end { later_lead_changes_nothing(file, start, end - 1, lead) }
}

// The item has all the text of its span, in order, and no other.
spec fn Item.is_read_from(self, file: [Line], is_root: Bool) -> Bool {
  Span { start, answer_start, end, marker } = @span
  has_heading = not is_root and start < answer_start
  start <= answer_start <= end <= file.size
    and @wording == passage(file, start, answer_start, if is_root { none } else { start }).join(" ")
    and (@answer else []).filter(text => text.size > 0) == passage(file, answer_start, end, marker)
    and (@answer is not none or answer_start == end and (is_root or has_heading))
    and (not has_heading
      or file[start].role is :heading(heading)
        and heading.number == @number
        and heading.tag == @tag)
    and (if marker is some(at) { answer_start <= at < end and file[at].role is :marker(_) })
    and match @opening {
      :marked => @answer is none or marker == answer_start
      :unmarked => marker is none
      :typed => true
    }
}

// Each line before `end` is in exactly one of the items, which are in the file's order.
pub spec fn accounts_for(items: [Item], file: [Line], end: Int) -> Bool {
  (items.last()?.span.end else 0) == end and every at, item in items {
    item.span.start == (if at == 0 { 0 } else { items[at - 1].span.end })
      and item.is_read_from(file, at == 0)
  }
}

// The text can be cut into lines that have all of its characters, and that the items account for.
pub spec fn has_all_of(items: [Item], text: Str) -> Bool {
  any file: List<Line> {
    lines.characters_in(file) == lines.characters(text) and accounts_for(items, file, file.size)
  }
}

// Adds the next line's text.
fn Item.add(edit self, text: Str) {
  @span.end += 1
  if edit @answer is some(answer) {
    // Blank lines are kept only between paragraphs, and one is enough.
    if not text.is_empty() or answer.last() is some(last) and not last.is_empty() {
      answer.push(text)
    }
  } else {
    @span.answer_start = @span.end
    if not text.is_empty() and not @wording.is_empty() { @wording.push(' ') }
    @wording.add(text)
  }
}

// The outline as far as it has been read.
type Reader {
  finished: List<Item> = [],
  item: Item = Item { line: 1 },
  nest: nesting.Nest,
  answer: OpenAnswer? = none,
}

spec fn Reader.has_read(self, file: [Line], end: Int) -> Bool {
  accounts_for(@finished, file, @item.span.start)
    and @item.is_read_from(file, @finished.size == 0)
    and @item.span.end == end
    and (@answer is none) == (@item.answer is none)
}

fn Reader.add_line(edit self, file: [Line], at: Size) {
  proved require @has_read(file, at)
  claim @has_read(file, at + 1)

  @item.add(file[at].text)
}

// Finishes the item that's being read, and goes on with `next`.
fn Reader.finish_item(edit self, _file: [Line], take next: Item) {
  proved require @has_read(_file, @item.span.end)
  claim accounts_for(@finished, _file, old @item.span.end)
    and @finished.size > 0
    and @item == old next

  var item = replace(edit @item, next)
  if item.intact == item.wording { item.intact = none }
  if edit item.answer is some(answer) and answer.last() == "" { _ = answer.pop() }
  @finished.push(item)
}

fn Reader.start_item(edit self, file: [Line], at: Size, heading: Heading) {
  proved require @has_read(file, at), at < file.size and file[at].role == :heading(heading)
  claim @has_read(file, at + 1)

  line = file[at]
  Heading { number, tag, wording } = heading
  clues = nesting.Clues {
    item: @finished.size + 1,
    number,
    indent: line.indent,
    depth: line.known?.depth,
    first_title: line.first_title,
  }

  (parent, depth) = @nest.enter(clues)
  span = Span { start: at, answer_start: at + 1, end: at + 1 }
  @finish_item(file, Item {
    line: line.number,
    number,
    tag,
    wording,
    intact: line.intact,
    is_first_title: line.first_title is not none,
    parent,
    depth,
    span,
  })

  @answer = none
}

fn Reader.start_answer(edit self, file: [Line], at: Size, opening: Opening) {
  // The marker below a typed answer goes on with it.
  if @item.answer is none {
    @item.answer = []
    @item.opening = opening
  }

  @nest.note_answer()
  line = file[at]
  is_numbered = @item.number is not none
  start = match line.role {
    :marker(text) => lines.read_heading(text)?.number
    :typed => lines.read_heading(line.text)?.number
    else => none
  }

  first_item = if start?.is_first() == true { start } else { none }
  var listed = Latest.of_each(:style)
  if first_item is some(number) and opening == :typed { listed.note(number, at) }
  @answer = OpenAnswer {
    marker: marker_word(line),
    indent: line.indent,
    is_numbered,
    listed,
    first_item,
    awaits_marker: opening == :typed,
  }
}

fn Reader.add_marker(edit self, file: [Line], at: Size, text: Str) {
  proved require @has_read(file, at),
    at < file.size and file[at].role is :marker(rest) and rest == text
  claim @has_read(file, at + 1)

  // A second block may belong to a question that was deleted, so it's never joined to the first.
  if @answer is not none and (@item.opening != :typed or @item.span.marker is not none) {
    span = Span { start: at, answer_start: at, end: at }
    @finish_item(file, Item {
      line: file[at].number,
      parent: @item.parent,
      depth: max(@item.depth, 1),
      span,
    })
  }

  proof later_lead_changes_nothing(file, @item.span.answer_start, at, at)
  @start_answer(file, at, :marked)
  @item.span.marker = at

  // A bare marker is no paragraph break.
  if text.is_empty() { @item.span.end += 1 } else { @item.add(text) }
}

// An answer can have a line such as "99.9 percent", so only lines with answers of their own count.
fn has_dotted_questions(file: [Line]) -> Bool {
  has_markers = file.any(line => line.role is :marker(_))
  for at, line in file {
    :heading(Heading { number: some(number), .. }) = line.role else continue
    is_question = not has_markers or nearby.has_marker(file, at)
    if number.parts.size > 1 and is_question { return true }
  }

  false
}

pub fn read(file: [Line], is_original: Bool = false) -> Outline {
  claim accounts_for(result, file, file.size)

  var reader = Reader { nest: nesting.Nest.new(has_dotted_questions(file)) }
  for at, line in file {
    // The finished items and the open one have just the lines so far.
    invariant reader.has_read(file, at)

    match line.role {
      :blank | :prose => reader.add_line(file, at)
      :typed => {
        if reader.answer is none { reader.start_answer(file, at, :typed) }
        reader.add_line(file, at)
      }
      // An answer about incidents may well have a line that starts with "Response:".
      :marker(text) => {
        if edit reader.answer is some(open) and open.is_other_marker(line) {
          open.has_other_marker = true
          reader.add_line(file, at)
        } else {
          reader.add_marker(file, at, text)
        }
      }
      :heading(heading) => {
        if edit reader.answer is some(open)
            and not open.is_ended_by(file, at, heading, reader.nest, is_original) {
          if heading.number is some(number) { open.listed.note(number, at) }
          reader.add_line(file, at)
        } else {
          reader.start_item(file, at, heading)
        }
      }
    }

    if line.ends_wording and reader.answer is none { reader.start_answer(file, at, :unmarked) }
  }

  reader.finish_item(file, Item { line: 0 })
  reader.finished
}
