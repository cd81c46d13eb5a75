// Scores each item of a copy against each item of the original, by identifier, wording and
// position.
import ./outline { Item, Outline }
import ./pairing { Pairing, Score }
import ./wording

// The evidence that two items are the same. Wordings that are alike add up to 100 more points.
table Evidence | points: Int {
  // An intact wording outweighs a tag, because tags can be renumbered too.
  same_wording | 70
  same_tag     | 60
  // The copy has no wording at all, but has the same number, or like the original has none.
  only_number  | 15
  same_section | 10
  same_before  | 15
  same_after   | 5
  // They're equally far from the same neighbors, on both sides.
  same_slot    | 15
  same_number  | 15
  // They're titles, with the same first question.
  same_content | 55
}

// With fewer points than this, two items aren't a possible match.
const enough = 60
const root_score = 1000

fn points_if(is_so: Bool, evidence: Evidence) -> Int {
  if is_so { evidence.points } else { 0 }
}

pub fn has_same_number(a: Item, b: Item) -> Bool {
  match (a.number, b.number) {
    (some(left), some(right)) => left.parts == right.parts
    (none, none) => true
    else => false
  }
}

// However many lines were added around an intact question, it's still that question, unless the
// original has a longer one with the same words in it.
fn is_ruled_out(original: Item, returned: Item) -> Bool {
  returned.intact is some(intact) and not original.wording.contains(intact)
}

// A tag that several items have, such as `[Mandatory]`, identifies none of them.
fn has_own_tag(original: Outline, row: Size) -> Bool {
  tag = original[row].tag else return false
  original.count(item => item.tag == tag) == 1
}

fn text_points(original: Item, returned: Item, likeness: wording.Percent, is_own_tag: Bool) -> Int {
  if is_ruled_out(original, returned) { return 0 }
  has_wording = not returned.wording.is_empty()
  is_same_tag = original.tag is not none and original.tag == returned.tag
  max(likeness, if returned.intact == original.wording { enough } else { 0 })
    + points_if(has_wording and original.wording == returned.wording, :same_wording)
    + points_if(is_same_tag and (is_own_tag or likeness >= enough), :same_tag)
    + points_if(not has_wording and has_same_number(original, returned), :only_number)
}

// Says whether two items would be a possible match wherever they stood.
pub fn matches_by_text(original: Outline, row: Size, returned: Item) -> Bool {
  asked = original[row]
  likeness = wording.likeness(wording.profile(asked.wording), wording.profile(returned.wording))
  text_points(asked, returned, likeness, has_own_tag(original, row)) >= enough
}

// What an item of the original is recognized by. It's slow to work out for every pair.
pub type Features { profile: wording.Profile, is_own_tag: Bool }

pub fn features_of(original: Outline) -> List<Features> {
  List.filled_by(original.size, row => Features {
    profile: wording.profile(original[row].wording),
    is_own_tag: has_own_tag(original, row),
  })
}

// Scores an item of a copy against each item of the original, by wording and tag alone.
pub fn scores_by_text(original: Outline, features: [Features], returned: Item) -> List<Score> {
  profile = wording.profile(returned.wording)
  List.filled_by(original.size, row => {
    if row == 0 { return Score(0) }
    likeness = wording.likeness(features[row].profile, profile)
    possible(text_points(original[row], returned, likeness, features[row].is_own_tag))
  })
}

fn text_scores(original: Outline, returned: Outline) -> List<List<Score>> {
  features = features_of(original)
  profiles = returned.map(item => wording.profile(item.wording))
  List.filled_by(original.size, row => {
    Features { profile, is_own_tag } = features[row]
    List.filled_by(returned.size, column => {
      if row == 0 or column == 0 {
        return Score(if row == column { root_score } else { 0 })
      }

      likeness = wording.likeness(profile, profiles[column])
      Score(text_points(original[row], returned[column], likeness, is_own_tag))
    })
  })
}

// Where an item stands among the anchors, which are the items that were paired by their text alone.
// An anchor is named by its index in the original, so that places in the two files can be compared.
data Place {
  section: Size = 0,
  before: Size = 0,
  after: Size? = none,
  steps_from_before: Int = 0,
  steps_to_after: Int = 0,
  holds_after: Bool = false,  // whether the next anchor is directly inside this item
}

fn places(items: Outline, anchors: [Size?]) -> List<Place> {
  var found = List.filled(items.size, Place {}), previous: Size = 0
  for at in 1..items.size {
    parent = items[at].parent
    found[at].section = anchors[parent] else found[parent].section
    found[at].before = anchors[previous] else panic("the roots are always anchors")
    found[at].steps_from_before = at - previous
    if anchors[at] is not none { previous = at }
  }

  var next: Size? = none
  for at in reverse 1..items.size {
    found[at].steps_to_after = (next else items.size) - at
    if next is some(anchor) {
      found[at].after = anchors[anchor]
      found[at].holds_after = items[anchor].parent == at
    }

    if anchors[at] is not none { next = at }
  }

  found
}

// Says for each item of the copy whether the vendor has repeated it. One of the repeats may fill
// the gap that another question left, so counting places mustn't choose between them.
fn surplus(original: Outline, returned: Outline) -> List<Bool> {
  var asked = Map<Text, Int>(), given = Map<Text, Int>()
  for item in original[1..] { asked.increment(item.wording) }
  for item in returned[1..] { given.increment(item.wording) }
  returned.map(item => (given.get(item.wording) else 0) > max(asked.get(item.wording) else 0, 1))
}

fn position_points(
  a: Place,
  b: Place,
  is_same_number: Bool,
  is_surplus: Bool,
  is_other: Bool,
) -> Int {
  is_same_gap = a.before == b.before and a.after == b.after
  is_same_distance =
    a.steps_from_before == b.steps_from_before and a.steps_to_after == b.steps_to_after
  points_if(a.section == b.section, :same_section)
    + points_if(a.before == b.before, :same_before)
    + points_if(a.after == b.after, :same_after)
    + points_if(is_same_gap and is_same_distance and not is_surplus, :same_slot)
    + points_if(a.section == b.section and is_same_number, :same_number)
    + points_if(
      a.after == b.after and a.holds_after and b.holds_after and not is_other,
      :same_content,
    )
}

fn possible(points: Int) -> Score {
  Score(if points >= enough { points } else { 0 })
}

// Returns a row for each item of the original, with a score for each item of the copy.
pub fn scores(original: Outline, returned: Outline) -> List<List<Score>> {
  var grid = text_scores(original, returned)
  anchors = pairing.settle(grid.map(row => row.map(score => possible(score))), returned.size)
  anchor_rows = List.filled_by(original.size, row => anchors.column_of[row].map(_ => Size(row)))
  original_places = places(original, anchor_rows)
  returned_places = places(returned, anchors.row_of)
  is_surplus = surplus(original, returned)
  for row in 1..original.size {
    place = original_places[row]

    // Where the neighbors were renumbered, an equal number is a coincidence.
    is_number_telling = original[row].number is not none
      and has_kept_number(original, returned, anchors, place.before)
      and has_kept_number(original, returned, anchors, place.after else 0)
    for column in 1..returned.size {
      if is_ruled_out(original[row], returned[column]) { continue }
      is_same_number = is_number_telling and has_same_number(original[row], returned[column])

      // If its text shows it to be another item, a first question in common has just moved.
      is_other = anchors.row_of[column] is some(partner) and partner != row
      edit score = grid[row][column]
      points = position_points(
        place,
        returned_places[column],
        is_same_number,
        is_surplus[column],
        is_other,
      )
      score = possible(score + points)
    }
  }

  grid
}

fn has_kept_number(original: Outline, returned: Outline, anchors: Pairing, anchor: Size) -> Bool {
  column = anchors.column_of[anchor] else panic("an anchor has a partner")
  has_same_number(original[anchor], returned[column])
}
