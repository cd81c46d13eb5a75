// The ways in which a vendor may number a copy. Each test draws from those that suit it.

pub type Labeling =
  | dotted          // 1. and 1.1
  | shifted         // 5. and 5.1
  | shifted_by_one  // 2. and 2.1
  | scattered       // 1. and 1.3, 1.6
  | lettered        // 1. and (a)
  | restarted       // 1. and 1)
  | straight        // 1., 2., 3. at every depth
  | bare            // 1, 2, 3 at every depth
  | titles_only     // 1. and no number
  | lost            // no number at all
  | deep            // 1., 1.1., 1.1.1. and so on
  | deep_shifted    // 5., 5.5., 5.5.5. and so on
  | deep_lettered   // 1., 1.1., (a) and (i)

// Returns a heading's number and the space after it. `path` has the heading's place at each depth,
// from 0, and `count` is the number of headings above it.
pub fn label(labeling: Labeling, path: [Int], count: Int) -> Text {
  place = path[path.size - 1]
  first = match labeling {
    :shifted | :deep_shifted => 5
    :shifted_by_one => 2
    else => 1
  }

  section = first + path[0]
  match labeling {
    :lost => ""
    :straight => "{count + 1}. "
    :bare => "{count + 1} "
    _ if path.size == 1 => "{section}. "
    :dotted | :shifted | :shifted_by_one => "{section}.{place + 1} "
    :scattered => "{section}.{3 * (place + 1)} "
    :lettered => letter(place)
    :restarted => "{place + 1}) "
    :titles_only => ""
    :deep_lettered if path.size == 3 => letter(place)
    :deep_lettered if path.size == 4 => "({["i", "ii"][place]}) "
    :deep | :deep_shifted | :deep_lettered => path.map(part => "{first + part}.").join("") + " "
  }
}

fn letter(place: Int) -> Text { "({"abcdefgh"[place..place + 1]}) " }
