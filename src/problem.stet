// Why the text of a survey's file is refused.
import csv
import ./survey { Axis }

const subtotal_advice = "If it's a subtotal, take them all out, and if not, pass --not-totals"

pub type Problem =
  | not_csv(csv.ParseError)
  | no_counts
  | wrong_width(line: Size)
  | blank_name(line: Size)
  | blank_district(line: Size)
  | counts_as_names(Axis)
  | counts_as_neighborhoods
  | not_a_count(line: Size, column: Text)
  | too_large
  | wrong_total(Axis)
  | wrong_subtotal(district: Text)
  | unnamed_total(Axis, name: Text)
  | named_subtotal(Axis, name: Text)
  | district_named_as_subtotal(Text)
  | unnamed_subtotal(Axis, name: Text)

pub Problem is Shown {
  fn text(self) -> Text {
    match self {
      :not_csv(error) => "{error}"
      :no_counts => "expected a row of column names, and then rows of a name and its counts"
      :wrong_width(line) => "line {line} doesn't have as many cells as the first row"
      :blank_name(line) => "line {line} has a category with no name"
      :blank_district(line) => "line {line} has no district"
      :counts_as_names(axis) => "the first {axis.other().name} looks like counts, and would be "
        + "published as names. If the {axis.name}s have no names, add them, and if these are their "
        + "names, pass --numbered-names"
      :counts_as_neighborhoods => "the second column looks like counts, and would be published as "
        + "names. If the table has no districts, leave out --districts, and if these are the "
        + "neighborhoods' names, pass --numbered-names"
      :not_a_count(line, column) => "line {line} needs a count under {column}, in digits alone"
      :too_large => "the counts are too large to add up"
      :wrong_total(axis) => "the {axis.name} of totals isn't the sum of the other {axis.name}s"
      :wrong_subtotal(district) => "the subtotal of {district} isn't the sum of its neighborhoods"
      :unnamed_total(axis, name) => "the {axis.name} {name} is the sum of the others. "
        + "If it holds totals, call it Total, and if not, pass --not-totals"
      :named_subtotal(axis, name) =>
        "the {axis.name} {name} is named like a subtotal. {subtotal_advice}"
      :district_named_as_subtotal(name) =>
        "the district {name} is named like a subtotal. {subtotal_advice}"
      :unnamed_subtotal(axis, name) =>
        "the {axis.name} {name} is the sum of the {axis.name}s beside it. {subtotal_advice}"
    }
  }
}
