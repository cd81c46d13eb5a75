// Decides which items go together, given a score for every possible match. A row stands for an item
// of the original, and a column for an item of the copy. How the scores come about doesn't matter
// here, so the rule about ties holds however they're tuned.

// Zero means that the two can't be the same item.
pub type Score = u16

// Matches whose scores are less than this far apart are equally good.
pub const margin = 5

pub type Pairing { pub readonly column_of: List<Size?>, pub readonly row_of: List<Size?> }
  // Nothing has two partners.
  claim every row, partner in @column_of {
    if partner is some(column) { column < @row_of.size and @row_of[column] == row }
  }
  claim every column, partner in @row_of {
    if partner is some(row) { row < @column_of.size and @column_of[row] == column }
  }

spec fn is_free(pairing: Pairing, row: Int, column: Int) -> Bool {
  pairing.column_of[row] is none and pairing.row_of[column] is none
}

// The row or the column has a partner that suits it clearly better than they suit each other.
spec fn is_beaten(scores: [List<Score>], pairing: Pairing, row: Int, column: Int) -> Bool {
  (pairing.column_of[row] is some(other) and scores[row][other] >= scores[row][column] + 5)
    or (pairing.row_of[column] is some(other) and scores[other][column] >= scores[row][column] + 5)
}

// Another match that's still possible for the row or the column is about as good, or better.
spec fn has_rival(scores: [List<Score>], pairing: Pairing, row: Int, column: Int) -> Bool {
  (any other in 0..pairing.row_of.size {
    other != column
      and pairing.row_of[other] is none
      and scores[row][other] > 0
      and scores[row][other] + 5 > scores[row][column]
  })
    or (any other in 0..pairing.column_of.size {
      other != row
        and pairing.column_of[other] is none
        and scores[other][column] > 0
        and scores[other][column] + 5 > scores[row][column]
    })
}

// Every pair is a possible match, and every possible match that a pair has ruled out was beaten.
spec fn is_fair(scores: [List<Score>], pairing: Pairing) -> Bool {
  every row in 0..pairing.column_of.size {
    every column in 0..pairing.row_of.size {
      if pairing.column_of[row] == column {
        scores[row][column] > 0
      } else {
        scores[row][column] == 0
          or is_free(pairing, row, column)
          or is_beaten(scores, pairing, row, column)
      }
    }
  }
}

fn rivals(score: Score, best: Score) -> Bool { score > 0 and Int(score) + margin > best }

// Returns the free column that suits a free row clearly best, if the row suits it clearly best too.
fn clear_match(scores: [List<Score>], pairing: Pairing, row: Size) -> Size? {
  require scores.size == pairing.column_of.size, row < scores.size
  require every line in scores { line.size == pairing.row_of.size }
  claim if result is some(column) {
    column < pairing.row_of.size
      and pairing.row_of[column] is none
      and scores[row][column] > 0
      and not has_rival(scores, pairing, row, column)
  }

  claim if result is none {
    every column in 0..pairing.row_of.size {
      if pairing.row_of[column] is none and scores[row][column] > 0 {
        has_rival(scores, pairing, row, column)
      }
    }
  }

  var best: Size? = none
  for column, score in scores[row] {
    invariant every done in 0..column {
      if pairing.row_of[done] is none and scores[row][done] > 0 {
        best is some(leader) and scores[row][done] <= scores[row][leader]
      }
    }

    if pairing.row_of[column] is not none or score == 0 { continue }
    if best is some(earlier) and scores[row][earlier] >= score { continue }
    best = column
  }

  column = try best
  top = scores[row][column]
  for other, score in scores[row] {
    if other != column and pairing.row_of[other] is none and rivals(score, top) { return none }
  }

  for other, line in scores {
    if other != row and pairing.column_of[other] is none and rivals(line[column], top) {
      return none
    }
  }

  column
}

// Pairs all that can be paired without choosing between two equally good matches.
pub fn settle(scores: [List<Score>], columns: Size) -> Pairing {
  require every line in scores { line.size == columns }
  claim result.column_of.size == scores.size and result.row_of.size == columns
  claim is_fair(scores, result)

  // A match is only left open if it has a rival.
  claim every row in 0..scores.size {
    every column in 0..columns {
      if is_free(result, row, column) and scores[row][column] > 0 {
        has_rival(scores, result, row, column)
      }
    }
  }

  var pairing = Pairing {
    column_of: List.filled(scores.size, none),
    row_of: List.filled(columns, none),
  }

  loop {
    // Each new pair takes rivals away from others, so go around until nothing changes.
    var is_settled = true
    for row in 0..scores.size {
      invariant if is_settled {
        every done in 0..row {
          every column in 0..columns {
            if is_free(pairing, done, column) and scores[done][column] > 0 {
              has_rival(scores, pairing, done, column)
            }
          }
        }
      }

      if pairing.column_of[row] is not none { continue }
      column = clear_match(scores, pairing, row) else continue
      pairing.column_of[row] = column
      pairing.row_of[column] = row
      is_settled = false
    }

    if is_settled { return pairing }
  }
}

// Returns the one match that's clearly better than every other, if there is one.
pub fn clear_best(scores: [Score]) -> Size? {
  claim every at, score in scores {
    (result == at)
      == (score > 0
        and every other, rival in scores { other == at or rival == 0 or rival + 5 <= score })
  }

  best = try scores.find_max_by(score => score)
  if scores.count(score => rivals(score, scores[best])) == 1 { best } else { none }
}

// Some candidate that could match the item has no partner.
pub spec fn has_open_match(scores: [Score], partners: [Size?]) -> Bool {
  any at, score in scores { score > 0 and at < partners.size and partners[at] is none }
}

// Lists the best matches that are still possible, given an item's scores and its candidates'
// partners.
pub fn open_choices(scores: [Score], partners: [Size?]) -> List<Size> {
  require scores.size == partners.size
  claim (result.size > 0) == has_open_match(scores, partners)

  var top: Score = 0, choices = List<Size>()
  for at, score in scores {
    invariant if top == 0 {
      every done in 0..at { scores[done] == 0 or partners[done] is not none }
    } else {
      any done in 0..at { scores[done] == top and partners[done] is none }
    }

    if partners[at] is none { top = max(top, score) }
  }

  for at, score in scores {
    invariant if choices.size == 0 and top > 0 {
      every done in 0..at { scores[done] != top or partners[done] is not none }
    }

    if partners[at] is none and rivals(score, top) { choices.push(at) }
  }

  choices
}
