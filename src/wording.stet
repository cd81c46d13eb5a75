// Says how alike two wordings are.
import fnv
import unicode

pub type Percent = Int where 0 <= it <= 100

// These count for little, or every question that starts with "Do you have" would look alike.
const filler: Set<Text> = Set.of([
  "a", "all", "an", "and", "any", "are", "as", "at", "be", "by", "describe", "do", "does", "for",
  "from", "has", "have", "how", "if", "in", "is", "it", "of", "on", "or", "please", "that", "the",
  "there", "this", "to", "what", "which", "with", "you", "your",
])

const filler_weight = 1
const word_weight = 4

// Words count as the same if they start alike, as "encrypt" and "encrypted" do.
const stem_length = 6

data Term { hash: u64, weight: u8 }

// A wording's words, in a form that's quick to compare.
pub type Profile {
  terms: List<Term>,  // sorted by hash
  weight: Int,
}

// Splits at anything but letters and digits. In scripts that have no spaces, such as Chinese, each
// character is a word.
fn plain_words(wording: Str) -> List<Text> {
  var spaced = ""
  for c in unicode.name_key(wording).chars {
    if not unicode.is_letter(c) and not unicode.is_digit(c) {
      spaced.push(' ')
    } else if unicode.char_width(c) == 2 {
      spaced.add(" {c} ")
    } else {
      spaced.push_char(c)
    }
  }

  spaced.words().map(word => copy word)
}

pub fn profile(wording: Str) -> Profile {
  var terms = plain_words(wording).map(word => {
    if filler.has(word) {
      return Term { hash: fnv.hash_64(word), weight: filler_weight }
    }

    stem = if word[0].is_digit() {
      word[..]
    } else {
      word.trim_suffix("s").first_chars(stem_length)
    }

    Term { hash: fnv.hash_64("{stem}-"), weight: word_weight }
  })

  terms.sort_by(term => term.hash)
  Profile { weight: terms.sum(term => Int(term.weight)), terms }
}

fn shared_weight(a: Profile, b: Profile) -> Int {
  var i = 0, j = 0, shared = 0
  while i < a.terms.size and j < b.terms.size {
    left = a.terms[i].hash
    right = b.terms[j].hash
    if left == right { shared += min(a.terms[i].weight, b.terms[j].weight) }
    if left <= right { i += 1 }
    if right <= left { j += 1 }
  }

  shared
}

// Returns the share of the two wordings' words that they have in common, in any order.
pub fn likeness(a: Profile, b: Profile) -> Percent {
  shared = shared_weight(a, b)
  if shared == 0 { 0 } else { 200 * shared / (a.weight + b.weight) }
}

// Returns the share of the original's words that `changed` still has, however many it adds.
pub fn kept(original: Profile, changed: Profile) -> Percent {
  shared = shared_weight(original, changed)
  if shared == 0 { 0 } else { 100 * shared / original.weight }
}
