// A table's rows as its file lists them, and how they're gathered into districts.
import unicode
import ./survey { Count, Districts, Table }

const total_names: [Str] = ["total", "totals", "grand total"]

pub fn is_total(name: Str) -> Bool { total_names.has(name.lower_ascii()) }

// `districts` has the name of each row's district, and is empty if the file has none.
pub data Listing { survey: Table, district_heading: Text = "", districts: List<Text> = [] }

// Just these rows, in this order.
pub fn Listing.only(self, rows: [Size]) -> Listing {
  Listing {
    survey: Table {
      heading: @survey.heading,
      row_names: rows.map(row => @survey.row_names[row]),
      column_names: @survey.column_names,
      counts: rows.map(row => @survey.counts[row]),
    },
    district_heading: @district_heading,
    districts: rows.map(row => @districts[row]),
  }
}

// With districts, the other rows hold subtotals or totals.
pub fn Listing.is_neighborhood(self, row: Size) -> Bool {
  not is_total(@districts[row]) and not is_total(@survey.row_names[row])
}

pub fn Listing.neighborhoods(self) -> List<Size> {
  @survey.rows().filter(row => @is_neighborhood(row))
}

// Each district's rows, in the order in which the districts first appear.
pub fn Listing.rows_by_district(self) -> List<List<Size>> {
  @survey.rows().group_by(row => unicode.name_key(@districts[row])).values()
}

pub fn Listing.sum_of(self, rows: [Size]) -> List<Count> {
  List.filled_by(@survey.width(), column => rows.sum(row => @survey.counts[row][column]))
}

pub data District { name: Text, rows: List<Size> }

// The table of these districts, with a row of subtotals after each.
pub fn Listing.with_subtotals(self, districts: [District]) -> Table {
  totals_row = districts.sum(district => district.rows.size + 1)
  var row_names = List<Text>(), counts = List<List<Count>>(), sum_rows = List<Size>()
  for district in districts {
    members = @only(district.rows).survey
    row_names.append(members.row_names + [district.name])
    counts.append(members.counts + [@sum_of(district.rows)])
    sum_rows.grow_by(district.rows.size, counts.size - 1)
    sum_rows.push(totals_row)
  }

  Table {
    ..@survey,
    row_names,
    counts,
    districts: Districts { heading: @district_heading, sum_rows },
  }
}
