// Compares two wordings: how alike they are, and which words changed.
import diff
import fnv
import unicode

pub type Percent = Int where 0 <= it <= 100

// These count for little, or every question that starts with "Do you have" would look alike.
const filler: Set<Text> = Set.of([
  "a", "all", "an", "and", "any", "are", "as", "at", "be", "by", "describe", "do", "does", "for",
  "from", "has", "have", "how", "if", "in", "is", "it", "of", "on", "or", "please", "that", "the",
  "there", "this", "to", "what", "which", "with", "you", "your",
])

const filler_weight = 1
const word_weight = 4

// Words count as the same if they start alike, as "encrypt" and "encrypted" do.
const stem_length = 6

data Term { hash: u64, weight: u8 }

// A wording's words, in a form that's quick to compare.
pub type Profile {
  terms: List<Term>,  // sorted by hash
  weight: Int,
}

// Splits at anything but letters and digits. In scripts that have no spaces, such as Chinese, each
// character is a word.
fn plain_words(wording: Str) -> List<Text> {
  var spaced = ""
  for c in unicode.name_key(wording).chars {
    if not unicode.is_letter(c) and not unicode.is_digit(c) {
      spaced.push(' ')
    } else if unicode.char_width(c) == 2 {
      spaced.add(" {c} ")
    } else {
      spaced.push_char(c)
    }
  }

  spaced.words().map(word => copy word)
}

pub fn profile(wording: Str) -> Profile {
  var terms = plain_words(wording).map(word => {
    if filler.has(word) {
      return Term { hash: fnv.hash_64(word), weight: filler_weight }
    }

    stem = if word[0].is_digit() {
      word[..]
    } else {
      word.trim_suffix("s").first_chars(stem_length)
    }

    Term { hash: fnv.hash_64("{stem}-"), weight: word_weight }
  })

  terms.sort_by(term => term.hash)
  Profile { weight: terms.sum(term => Int(term.weight)), terms }
}

// Returns the share of the two wordings' words that they have in common, in any order.
pub fn likeness(a: Profile, b: Profile) -> Percent {
  var i = 0, j = 0, shared = 0
  while i < a.terms.size and j < b.terms.size {
    left = a.terms[i].hash
    right = b.terms[j].hash
    if left == right { shared += min(a.terms[i].weight, b.terms[j].weight) }
    if left <= right { i += 1 }
    if right <= left { j += 1 }
  }

  if shared == 0 { 0 } else { 200 * shared / (a.weight + b.weight) }
}

// Wide, small and ornamental forms, and dashes, could be mistaken for the characters of a mark.
table look(c: Char) -> Char {
  '\u{ff5b}' or '\u{fe5b}' or '\u{2774}' => '{'
  '\u{ff5d}' or '\u{fe5c}' or '\u{2775}' => '}'
  '\u{ff3b}'                             => '['
  '\u{ff3d}'                             => ']'
  '\u{ff0b}' or '\u{fe62}'               => '+'
  '\u{ff0d}' or '\u{fe63}' or '\u{2212}' or '\u{2010}'..='\u{2015}' => '-'
  else                                   => c
}

fn is_mark(first: Char, second: Char) -> Bool {
  (first, second) is ('[', '-') | ('-', ']') | ('{', '+') | ('+', '}')
}

// Puts a backslash inside anything that could pass for a mark, so that `+}` becomes `+\}`.
pub fn escape_marks(text: Str) -> Text {
  var escaped = "", last_seen: Char = ' '
  for c in text.chars {
    if is_mark(last_seen, look(c)) { escaped.push('\\') }
    escaped.push_char(c)

    // An invisible character doesn't keep the halves of a mark apart.
    if Int(c) < 128 or unicode.char_width(c) > 0 { last_seen = look(c) }
  }

  escaped
}

type Fate = kept | removed | added

table fate_of(change: diff.ItemChange) -> Fate {
  :same(_, _) => :kept
  :removed(_) => :removed
  :added(_)   => :added
}

// The signs are escaped along with the words, since a brace beside one would make a mark too.
fn marked(fate: Fate, words: Str) -> Text {
  match fate {
    :kept => escape_marks(words)
    :removed => "[" + escape_marks("-{words}-") + "]"
    :added => "\{" + escape_marks("+{words}+") + "}"
  }
}

// Returns both wordings as one text, with `[-removed words-]` and `{+added words+}`.
pub fn marked_changes(before: Str, after: Str) -> Text {
  old_words = before.words().list()
  new_words = after.words().list()
  var pieces = List<Text>()
  for run in diff.items(old_words, new_words).chunks_by(change => fate_of(change)) {
    words = run.map(change => match change {
      :same(at, _) | :removed(at) => old_words[at]
      :added(at) => new_words[at]
    })

    pieces.push(marked(fate_of(run[0]), words.join(" ")))
  }

  pieces.join(" ")
}
