// Keeps the latest number of each kind, to see what a later number could go on from.
import ./numbering { Kind, Number }

data Entry { number: Number, line: Size }

pub type Latest { kind: Kind, entries: List<Entry> = [] }

// Each number will replace the earlier ones that are of its kind, in this sense.
pub fn Latest.of_each(kind: Kind) -> Latest { Latest { kind } }

pub fn Latest.note(edit self, number: Number, line: Size) {
  kind = @kind
  @entries.retain(earlier => not earlier.number.has_same(kind, number))
  @entries.push(Entry { number, line })
}

pub fn Latest.is_empty(self) -> Bool { @entries.is_empty() }

pub fn Latest.any(self, fits: fn(Number) -> Bool) -> Bool { @line_where(fits) is not none }

// Returns the line of the oldest number that fits.
pub fn Latest.line_where(self, fits: fn(Number) -> Bool) -> Size? {
  @entries.first_where(entry => fits(entry.number))?.line
}

pub fn Latest.numbers(self) -> List<Number> { @entries.map(entry => entry.number) }
