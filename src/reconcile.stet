// Says what became of each item of the original in one vendor's copy, and what's left over.
import diff
import ./hints
import ./matching
import ./outline { Outline }
import ./pairing { Pairing }
import ./changes

pub type Move = to_other_section | within_section

// An item of the original, as it came back.
pub data Reply {
  source: Size,  // its index in the copy
  answer: List<Text>,
  rewording: Text?,  // both wordings, with the changes marked
  move: Move?,
  hints_not_kept: List<Text>,  // the paragraphs of its hint that the answer lacks
}

pub type Outcome =
  | found(Reply)
  | removed
  | undecided(choices: List<Size>)  // its best matches in the copy

// An item of the copy that wasn't paired.
pub data Leftover {
  source: Size,
  answer: List<Text>,
  choices: List<Size>,              // its best matches in the original, if it has any
  repeats: Size? = none,            // failing that, the matched item that it's another answer to
  hints_not_kept: List<Text> = [],  // the paragraphs of those items' hints that the answer lacks
}

pub data Reconciled {
  returned: Outline,
  outcomes: List<Outcome>,  // one for each item of the original
  leftovers: List<Leftover>,
}

spec fn has_other_parent(
  original: Outline,
  returned: Outline,
  paired: Pairing,
  row: Int,
  column: Int,
) -> Bool {
  original.get(row) is some(asked)
    and returned.get(column) is some(item)
    and item.parent < paired.row_of.size
    and paired.row_of[item.parent] != asked.parent
}

// Finds the items that are under another heading now, and the fewest that explain a new order.
fn moves(original: Outline, returned: Outline, paired: Pairing) -> List<Move?> {
  claim every row, partner in paired.column_of {
    if partner is some(column)
        and 0 < column < returned.size
        and has_other_parent(original, returned, paired, row, column) {
      row < result.size and result[row] is not none
    }
  }

  var found: List<Move?> = List.filled(original.size, none), stayed = Map<Size, List<Size>>()
  for column in 1..returned.size {
    row = paired.row_of[column] else continue
    if paired.row_of[returned[column].parent] == original[row].parent {
      stayed.get_or_insert(original[row].parent, []).push(row)
    } else {
      found[row] = :to_other_section
    }
  }

  for _, rows in stayed {
    for change in diff.items(rows.sorted(), rows) {
      if change is :added(at) { found[rows[at]] = :within_section }
    }
  }

  found
}

spec fn is_word(tag: Text?) -> Bool {
  tag is some(name) and every byte in name.bytes { not byte.is_digit() }
}

// All that differs is a tag such as `[Mandatory]`, which was changed, added or removed.
spec fn is_retagged(asked: outline.Item, item: outline.Item) -> Bool {
  asked.wording == item.wording
    and asked.tag != item.tag
    and (is_word(asked.tag) or is_word(item.tag))
}

// The reply has all of its item's answer, what that lacks of the hint, and the change if the
// wordings differ at all.
spec fn is_faithful(reply: Reply, asked: outline.Item, returned: [outline.Item]) -> Bool {
  reply.source < returned.size
    and reply.answer == (returned[reply.source].answer else [])
    and reply.hints_not_kept == hints.not_kept(asked.answer_lines(), reply.answer)
    and (reply.rewording is none) == (returned[reply.source].full_wording() == asked.full_wording())
    and reply.rewording
      == changes.between(asked.full_wording(), returned[reply.source].full_wording())
    and (if is_retagged(asked, returned[reply.source]) { reply.rewording is not none })
}

fn reply_to(asked: outline.Item, returned: Outline, source: Size, move: Move?) -> Reply {
  claim result.source == source and is_faithful(result, asked, returned)

  item = returned[source]
  rewording = changes.between(asked.full_wording(), item.full_wording())
  answer = item.answer_lines()
  hints_not_kept = hints.not_kept(asked.answer_lines(), answer)
  Reply { source, answer, rewording, move, hints_not_kept }
}

spec fn source_of(outcome: Outcome) -> Size? {
  if outcome is :found(reply) { reply.source } else { none }
}

fn outcomes_of(
  original: Outline,
  returned: Outline,
  scores: [List<pairing.Score>],
  paired: Pairing,
) -> List<Outcome> {
  claim result.size == original.size
  claim every row, outcome in result {
    row < paired.column_of.size and source_of(outcome) == paired.column_of[row]
  }

  claim every row, outcome in result {
    if outcome is :found(reply) { is_faithful(reply, original[row], returned) }
  }

  claim every row, outcome in result {
    if outcome is :found(reply)
        and reply.source > 0
        and has_other_parent(original, returned, paired, row, reply.source) {
      reply.move is not none
    }
  }

  claim every row, outcome in result {
    if source_of(outcome) is none {
      row < scores.size
        and (outcome is :undecided(_)) == pairing.has_open_match(scores[row], paired.row_of)
    }
  }

  moved = moves(original, returned, paired)
  var outcomes = List<Outcome>()
  for row, asked in original {
    if paired.column_of[row] is some(source) {
      outcomes.push(:found(reply_to(asked, returned, source, moved[row])))
    } else {
      choices = pairing.open_choices(scores[row], paired.row_of)
      outcomes.push(if choices.is_empty() { :removed } else { :undecided(choices) })
    }
  }

  outcomes
}

spec fn lists_not_kept(listed: [Text], item: outline.Item?, answer: [Text]) -> Bool {
  item is some(asked)
    and every paragraph in hints.not_kept(asked.answer_lines(), answer) { listed.has(paragraph) }
}

// The leftover lists all that it lacks of the hints of the items that it may be or repeats.
spec fn is_checked(leftover: Leftover, original: [outline.Item]) -> Bool {
  (every row in leftover.choices {
    lists_not_kept(leftover.hints_not_kept, original.get(row), leftover.answer)
  })
    and if leftover.repeats is some(row) {
      leftover.choices.size == 0
        and lists_not_kept(leftover.hints_not_kept, original.get(row), leftover.answer)
    }
}

// Several items may have the same paragraph in their hints, and it's only listed once.
fn not_kept_of_any(original: Outline, rows: [Size], answer: [Text]) -> List<Text> {
  claim every row in rows { lists_not_kept(result, original.get(row), answer) }

  Set.of(rows.flat_map(row => hints.not_kept(original[row].answer_lines(), answer))).keys()
}

fn leftovers_of(
  original: Outline,
  returned: Outline,
  scores: [List<pairing.Score>],
  paired: Pairing,
) -> List<Leftover> {
  require paired.row_of.size == returned.size
  claim every at in 0..returned.size {
    result.count(leftover => leftover.source == at) == if paired.row_of[at] is none { 1 } else { 0 }
  }

  claim every leftover in result {
    leftover.source < returned.size
      and leftover.answer == (returned[leftover.source].answer else [])
  }

  claim every leftover in result { is_checked(leftover, original) }

  features = matching.features_of(original)
  var leftovers = List<Leftover>()
  for source, item in returned {
    if paired.row_of[source] is not none { continue }
    choices = pairing.open_choices(scores.map(line => line[source]), paired.column_of)

    // If it has no choices, whatever its text would match is taken.
    repeats = if choices.is_empty() {
      pairing.clear_best(matching.scores_by_text(original, features, item))
    } else {
      none
    }

    answer = item.answer_lines()
    hints_not_kept =
      not_kept_of_any(original, if repeats is some(row) { [row] } else { choices }, answer)
    leftovers.push(Leftover { source, answer, choices, repeats, hints_not_kept })
  }

  leftovers
}

pub fn reconcile(original: Outline, returned: Outline) -> Reconciled {
  claim result.outcomes.size == original.size and result.returned == returned

  // Nothing is paired here but what `settle` pairs, so its rule about ties holds for the report.
  spec scored = matching.scores(original, returned)
  spec settled = pairing.settle(scored, returned.size)
  claim every row, outcome in result.outcomes { source_of(outcome) == settled.column_of[row] }

  // Each item of the copy is in exactly one place, with its whole answer.
  claim every at in 0..returned.size {
    result.outcomes.count(outcome => source_of(outcome) == at)
        + result.leftovers.count(leftover => leftover.source == at)
      == 1
  }

  claim every leftover in result.leftovers {
    leftover.source < returned.size
      and leftover.answer == (returned[leftover.source].answer else [])
  }

  claim every leftover in result.leftovers { is_checked(leftover, original) }
  claim every row, outcome in result.outcomes {
    if outcome is :found(reply) { is_faithful(reply, original[row], returned) }
  }

  // An item that's under another heading than before is marked as moved.
  claim every row, outcome in result.outcomes {
    if outcome is :found(reply)
        and reply.source > 0
        and has_other_parent(original, returned, settled, row, reply.source) {
      reply.move is not none
    }
  }

  // An unmatched item is left to place, and not called removed, if a leftover could match it.
  claim every row, outcome in result.outcomes {
    if source_of(outcome) is none {
      (outcome is :undecided(_)) == pairing.has_open_match(scored[row], settled.row_of)
    }
  }

  scores = matching.scores(original, returned)
  paired = pairing.settle(scores, returned.size)
  outcomes = outcomes_of(original, returned, scores, paired)
  Reconciled { returned, outcomes, leftovers: leftovers_of(original, returned, scores, paired) }
}
