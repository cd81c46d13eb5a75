// Shows which words of a wording were removed or added.
import diff
import unicode

// Wide, small and ornamental forms, and dashes, could be mistaken for the characters of a mark.
table look(c: Char) -> Char {
  '\u{ff5b}' or '\u{fe5b}' or '\u{2774}' => '{'
  '\u{ff5d}' or '\u{fe5c}' or '\u{2775}' => '}'
  '\u{ff3b}'                             => '['
  '\u{ff3d}'                             => ']'
  '\u{ff0b}' or '\u{fe62}'               => '+'
  '\u{ff0d}' or '\u{fe63}' or '\u{2212}' or '\u{2010}'..='\u{2015}' => '-'
  else                                   => c
}

fn is_mark(first: Char, second: Char) -> Bool {
  (first, second) is ('[', '-') | ('-', ']') | ('{', '+') | ('+', '}')
}

// One of `[-`, `-]`, `{+` and `+}` starts at `at`.
pub spec fn has_mark_at(text: [u8], at: Int) -> Bool {
  0 <= at < text.size - 1
    and (text[at] == '[' and text[at + 1] == '-'
      or text[at] == '-' and text[at + 1] == ']'
      or text[at] == '{' and text[at + 1] == '+'
      or text[at] == '+' and text[at + 1] == '}')
}

pub spec fn without_backslashes(text: [u8]) -> [u8] { text.filter(byte => byte != '\\') }

// Puts a backslash inside anything that could pass for a mark, so that `+}` becomes `+\}`.
pub fn escape_marks(text: Str) -> Text {
  claim every at in 0..result.size { not has_mark_at(result, at) }
  claim without_backslashes(result) == without_backslashes(text)
  claim result.bytes.first() == text.bytes.first() and result.bytes.last() == text.bytes.last()

  var escaped = "", last_seen: Char = ' '
  for c in text.chars {
    invariant every at in 0..escaped.size { not has_mark_at(escaped, at) }
    invariant if escaped.bytes.last() is some(byte) and byte < 128 { Int(last_seen) == byte }
    invariant without_backslashes(escaped) + without_backslashes(_rest) == without_backslashes(text)
    invariant (escaped.bytes + _rest.bytes).first() == text.bytes.first()
    invariant (escaped.bytes + _rest.bytes).last() == text.bytes.last()
    invariant if escaped.is_empty() { last_seen == ' ' }

    if is_mark(last_seen, look(c)) { escaped.push('\\') }
    escaped.push_char(c)

    // An invisible character doesn't keep the halves of a mark apart.
    if Int(c) < 128 or unicode.char_width(c) > 0 { last_seen = look(c) }
  }

  escaped
}

pub type Fate = kept | removed | added

// Neighboring words that fared alike.
pub data Run { fate: Fate, words: [Str] }

// The words that are left if the runs of one kind are skipped.
pub spec fn words_without(runs: [Run], skipped: Fate) -> [Str] {
  runs.flat_map(run => if run.fate == skipped { [] } else { run.words })
}

fn add_run(edit runs: List<Run>, run: Run) {
  from run

  if not run.words.is_empty() { runs.push(run) }
}

pub fn runs_between(before: [Str], after: [Str]) -> List<Run> {
  // Skip what's marked as added, and you read the old wording. Skip what's removed, and it's the
  // new.
  claim words_without(result, :added) == before
  claim words_without(result, :removed) == after
  claim every run in result { run.words.size > 0 }

  // If any word differs, some word is marked.
  claim if before != after {
    any run in result { run.fate != :kept }
  }

  var runs = List<Run>(), old_done: Size = 0, new_done: Size = 0
  for chunk in diff.items(before, after).chunks_by(change => change is :same(_, _)) {
    invariant old_done <= before.size and words_without(runs, :added) == before[..old_done]
    invariant new_done <= after.size and words_without(runs, :removed) == after[..new_done]

    // The diff has no claims, so it only proposes words to keep.
    :same(old_at, new_at) = chunk[0] else continue
    kept = before[old_at..old_at + chunk.size]
    if kept != after[new_at..new_at + chunk.size] { continue }
    add_run(edit runs, Run { fate: :removed, words: before[old_done..old_at] })
    add_run(edit runs, Run { fate: :added, words: after[new_done..new_at] })
    add_run(edit runs, Run { fate: :kept, words: kept })
    (old_done, new_done) = (old_at + chunk.size, new_at + chunk.size)
  }

  add_run(edit runs, Run { fate: :removed, words: before[old_done..] })
  add_run(edit runs, Run { fate: :added, words: after[new_done..] })
  proof unmarked_reads_alike(runs)
  runs
}

proof fn unmarked_reads_alike(runs: [Run]) {
  claim if every run in runs { run.fate == :kept } {
    words_without(runs, :added) == words_without(runs, :removed)
  }
}

pub fn Run.marked(self) -> Text {
  spec words = without_backslashes(@words.join(" "))
  claim match @fate {
    :kept => without_backslashes(result) == words
    :removed => result.starts_with("[-")
      and result.ends_with("-]")
      and without_backslashes(result) == "[-" + words + "-]"
    :added => result.starts_with(`{+`)
      and result.ends_with(`+}`)
      and without_backslashes(result) == `{+` + words + `+}`
  }

  // Whatever the words are, they can't end a mark early or start another.
  claim every at in 0..result.size {
    if has_mark_at(result, at) { @fate != :kept and (at == 0 or at == result.size - 2) }
  }

  // The signs are escaped along with the words, since a brace beside one would make a mark too.
  text = @words.join(" ")
  match @fate {
    :kept => escape_marks(text)
    :removed => "[" + escape_marks("-{text}-") + "]"
    :added => "\{" + escape_marks("+{text}+") + "}"
  }
}

// Returns both wordings as one text, with `[-removed words-]` and `{+added words+}`.
pub fn marked_changes(before: Str, after: Str) -> Text {
  claim result
    == runs_between(before.words().list(), after.words().list()).map(run => run.marked()).join(" ")
  claim if before.word_list() != after.word_list() {
    result.contains("[-") or result.contains(`{+`)
  }

  runs_between(before.words().list(), after.words().list()).map(run => run.marked()).join(" ")
}

// The same, or none if the wording is unchanged.
pub fn between(before: Str, after: Str) -> Text? {
  claim if before == after { result is none } else { result == marked_changes(before, after) }

  if before == after { none } else { marked_changes(before, after) }
}
