// Shows which words of a wording were removed or added.
import diff
import unicode

// Wide, small and ornamental forms, and dashes, could be mistaken for the characters of a mark.
table look(c: Char) -> Char {
  '\u{ff5b}' or '\u{fe5b}' or '\u{2774}' => '{'
  '\u{ff5d}' or '\u{fe5c}' or '\u{2775}' => '}'
  '\u{ff3b}'                             => '['
  '\u{ff3d}'                             => ']'
  '\u{ff0b}' or '\u{fe62}'               => '+'
  '\u{ff0d}' or '\u{fe63}' or '\u{2212}' or '\u{2010}'..='\u{2015}' => '-'
  else                                   => c
}

fn is_mark(first: Char, second: Char) -> Bool {
  (first, second) is ('[', '-') | ('-', ']') | ('{', '+') | ('+', '}')
}

// Puts a backslash inside anything that could pass for a mark, so that `+}` becomes `+\}`.
pub fn escape_marks(text: Str) -> Text {
  var escaped = "", last_seen: Char = ' '
  for c in text.chars {
    if is_mark(last_seen, look(c)) { escaped.push('\\') }
    escaped.push_char(c)

    // An invisible character doesn't keep the halves of a mark apart.
    if Int(c) < 128 or unicode.char_width(c) > 0 { last_seen = look(c) }
  }

  escaped
}

type Fate = kept | removed | added

table fate_of(change: diff.ItemChange) -> Fate {
  :same(_, _) => :kept
  :removed(_) => :removed
  :added(_)   => :added
}

// The signs are escaped along with the words, since a brace beside one would make a mark too.
fn marked(fate: Fate, words: Str) -> Text {
  match fate {
    :kept => escape_marks(words)
    :removed => "[" + escape_marks("-{words}-") + "]"
    :added => "\{" + escape_marks("+{words}+") + "}"
  }
}

// Returns both wordings as one text, with `[-removed words-]` and `{+added words+}`.
pub fn marked_changes(before: Str, after: Str) -> Text {
  old_words = before.words().list()
  new_words = after.words().list()
  var pieces = List<Text>()
  for run in diff.items(old_words, new_words).chunks_by(change => fate_of(change)) {
    words = run.map(change => match change {
      :same(at, _) | :removed(at) => old_words[at]
      :added(at) => new_words[at]
    })

    pieces.push(marked(fate_of(run[0]), words.join(" ")))
  }

  pieces.join(" ")
}
