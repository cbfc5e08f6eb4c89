// The column that --share adds: which of the survey's columns it counts, and what its cells say.
import unicode
import ./listing
import ./namesakes
import ./sheet
import ./survey { Table }

// `columns` are positions in the survey as it was read, before any merge.
pub data Share { heading: Text, columns: List<Int> }

pub data UnknownColumn { name: Text }

pub UnknownColumn is Shown {
  fn text(self) -> Text { "--share {@name}: the table has no such column of counts" }
}

// Returns none if there are no names.
pub fn Share.of(source: Table, names: [Text]) -> Share? {
  known = source.column_names.map(name => unicode.name_key(name))
  for name in names {
    key = unicode.name_key(name)
    if listing.is_total(key) or not known.has(key) { fail UnknownColumn { name } }
  }

  if names.is_empty() { return none }
  wanted = names.map(name => unicode.name_key(name))
  columns = List<Int>.filled_by(known.size, at => at).filter(at => wanted.has(known[at]))
  found = Share { heading: "{columns.map(at => source.column_names[at]).join(" + ")} %", columns }
  namesakes.check_share(found, source)
  found
}

// A row whose total is 0 has an `empty` cell.
pub type Percentage = tenths(Int) | empty | hidden

// It's the nearest tenth of a percent, and the higher of two that are as near. A hidden one may
// stand for anything.
pub spec fn Percentage.stands_for(self, part: Int, total: Int) -> Bool {
  match self {
    :tenths(tenths) =>
      total > 0 and (2 * tenths - 1) * total <= 2000 * part < (2 * tenths + 1) * total
    :empty => total == 0
    :hidden => true
  }
}

pub fn Percentage.of(part: Int, total: Int) -> Percentage {
  require 0 <= part <= total
  claim result is not :hidden and result.stands_for(part, total)

  if total == 0 { return :empty }
  :tenths(part.mul_div(1000, total, :half_up) else panic("a part is at most 1,000 tenths"))
}

// Whether a reader who sees this has to accept that it may stand for `part` out of `total`.
pub fn Percentage.allows(self, part: Int, total: Int) -> Bool {
  claim if result { @stands_for(part, total) }

  self is :hidden or (0 <= part <= total and self == Percentage.of(part, total))
}

pub fn Percentage.text(self) -> Text {
  match self {
    :tenths(tenths) => "{tenths / 10}.{tenths % 10}"
    :empty => ""
    :hidden => sheet.hidden_mark
  }
}
