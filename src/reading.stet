// Reads a survey table from CSV. The first row names the columns, and each later row is a name
// followed by its counts. With districts, the row's district comes before its name.
import csv
import unicode
import ./draft { Threshold, default_threshold }
import ./listing { District, Listing }
import ./problem { Problem }
import ./subtotals
import ./survey { Axis, Count, Line, Table }

// This leaves room in an Int for the sums that are worked out from a table.
const max_grand_total = 1_000_000_000_000_000_000
const total_names: [Str] = ["total", "totals", "grand total"]
const separators: [csv.Separator] = [',', ';', '\t', '|']

// These are the command line's options of the same names. `threshold` says which numbers would be
// small counts if they were taken for names.
pub data Options {
  districts: Bool = false,
  not_totals: Bool = false,
  numbered_names: Bool = false,
  threshold: Threshold = default_threshold,
}

// Totals mustn't be taken for a category, because a reader would know a sum that the review
// doesn't. So those that are named are checked and dropped, and a line that only looks like totals
// or subtotals is refused unless `not_totals` is set.
pub fn parse(text: Str, options: Options) -> Table {
  // Where the file's names are all numbers, none of them is a small count. With districts, that
  // goes for both columns of names, leaving out the rows of totals and subtotals.
  claim if succeeds and not options.numbered_names {
    any parse_cells(given, has_districts) returned listed {
      named = if options.districts { listed.only(neighborhood_rows(listed)) } else { listed }
      given == text
        and has_districts == options.districts
        and publishes_no_count(named.districts, options.threshold)
        and publishes_no_count(named.survey.row_names, options.threshold)
        and publishes_no_count(named.survey.column_names, options.threshold)
    }
  }

  var listed = parse_cells(text, options.districts)
  named = if options.districts { listed.only(neighborhood_rows(listed)) } else { listed }
  if named.survey.height() == 0 { fail Problem.no_counts }

  // This comes first, since counts often repeat, and that isn't what the planner needs to hear.
  if not options.numbered_names { refuse_counts_as_names(named, options) }
  for axis in Axis.all { check_distinct(named.survey.names(axis)) }

  var districts = List<District>()
  if options.districts {
    districts = checked_districts(listed)
  } else {
    drop_totals(edit listed.survey, :row)
  }

  drop_totals(edit listed.survey, :column)
  if not options.not_totals { subtotals.refuse_likely(listed, districts) }
  if options.districts { listed.with_subtotals(districts) } else { listed.survey }
}

pub fn is_total(name: Str) -> Bool { total_names.has(name.lower_ascii()) }

fn is_neighborhood(listed: Listing, row: Size) -> Bool {
  not is_total(listed.districts[row]) and not is_total(listed.survey.row_names[row])
}

fn neighborhood_rows(listed: Listing) -> List<Size> {
  listed.rows().filter(row => is_neighborhood(listed, row))
}

// Checks each row of subtotals or totals, and returns the districts that have neighborhoods.
fn checked_districts(listed: Listing) -> List<District> {
  var districts = List<District>()
  for rows in listed.rows_by_district() {
    name = listed.districts[rows[0]]
    if is_total(name) { continue }
    members = rows.filter(row => is_neighborhood(listed, row))
    subtotals = listed.sum_of(members)
    if rows.any(
      row => not is_neighborhood(listed, row) and listed.survey.counts[row] != subtotals
    ) {
      fail Problem.wrong_subtotal(name)
    }

    if not members.is_empty() { districts.push(District { name, rows: members }) }
  }

  totals = listed.sum_of(neighborhood_rows(listed))
  for row, name in listed.districts {
    if is_total(name) and listed.survey.counts[row] != totals { fail Problem.wrong_total(:row) }
  }

  districts
}

spec fn publishes_no_count(names: [Text], threshold: Int) -> Bool {
  if every name in names {
    every byte in name.bytes { '0' <= byte <= '9' }
  } {
    every name in names {
      not (name.parse_digits(10) is some(count) and 1 <= count < threshold)
    }
  }
}

fn refuse_counts_as_names(named: Listing, options: Options) {
  (survey, threshold) = (named.survey, options.threshold)
  if look_like_counts(survey.column_names, threshold) { fail Problem.counts_as_names(:column) }
  if look_like_counts(named.districts, threshold) { fail Problem.counts_as_names(:row) }
  if look_like_counts(survey.row_names, threshold) {
    if options.districts { fail Problem.counts_as_neighborhoods }
    fail Problem.counts_as_names(:row)
  }
}

// A number that's too long for an Int is still a number, though not a small one.
fn look_like_counts(names: [Text], threshold: Threshold) -> Bool {
  names.all(name => name.bytes.all(byte => byte.is_digit()))
    and names.any(name => name.parse_digits(10) is some(count) and 0 < count < threshold)
}

fn drop_totals(edit survey: Table, axis: Axis) {
  while survey.names(axis).find_where(is_total) is some(index) {
    // A lone one is all the data that there is, so it's published beside the export's own Total.
    if survey.names(axis) is [name] {
      if name.lower_ascii() == "total" { fail Problem.lone_total(axis, name) }
      return
    }

    line = Line { axis, index }
    if not survey.is_sum_of_others(line) { fail Problem.wrong_total(axis) }
    survey = survey.without(line)
  }
}

fn parse_cells(text: Str, has_districts: Bool) -> Listing {
  first_count = if has_districts { 2 } else { 1 }
  var reader = csv.reader(text, find_separator(text, first_count))
  if not next_row(edit reader) or reader.row.size <= first_count { fail Problem.no_counts }
  district_heading: Text = if has_districts { unicode.trim(reader.row[0]) } else { "" }
  heading: Text = unicode.trim(reader.row[first_count - 1])
  column_names = reader.row[first_count..].map(cell => parse_name(cell, reader.line))

  var districts = List<Text>(), row_names = List<Text>(), counts = List<List<Count>>()
  while next_row(edit reader) {
    if is_empty_row(reader.row) { continue }
    if reader.row.size != first_count + column_names.size { fail Problem.wrong_width(reader.line) }
    if has_districts {
      district = unicode.trim(reader.row[0])
      if district.is_empty() { fail Problem.blank_district(reader.line) }
      districts.push(district)

      // The row of totals needs no neighborhood.
      row_names.push(
        if is_total(district) { "Total" } else { parse_name(reader.row[1], reader.line) }
      )
    } else {
      row_names.push(parse_name(reader.row[0], reader.line))
    }

    counts.push(List.filled_by(column_names.size, column => {
      parse_count(reader.row[first_count + column])
        else fail Problem.not_a_count(reader.line, column_names[column])
    }))
  }

  if counts.is_empty() { fail Problem.no_counts }
  if counts.sum(row => row.sum(count => i128(count))) > max_grand_total { fail Problem.too_large }
  Listing {
    survey: Table { heading, row_names, column_names, counts },
    district_heading,
    districts,
  }
}

// The guess goes by how many cells the first rows have, so a separator in the names can mislead it.
// If none makes a table, the guess is likeliest to show what's wrong with the file.
fn find_separator(text: Str, first_count: Size) -> csv.Separator {
  guess = csv.guess_separator(text)
  if makes_table(text, guess, first_count) { return guess }
  separators.first_where(separator => makes_table(text, separator, first_count)) else guess
}

// Whether it gives rows of equal length, with counts in all but the first.
fn makes_table(text: Str, separator: csv.Separator, first_count: Size) -> Bool {
  var reader = csv.reader(text, separator), has_counts = false
  {
    if not reader.next() or reader.row.size <= first_count { return false }
    width = reader.row.size
    while reader.next() {
      if is_empty_row(reader.row) { continue }
      if reader.row.size != width { return false }
      if reader.row[first_count..].any(cell => parse_count(cell) is none) { return false }
      has_counts = true
    }
  } catch _ {
    return false
  }

  has_counts
}

// Spreadsheets write an empty row as a line of commas.
fn is_empty_row(cells: [Text]) -> Bool { cells.all(cell => cell.is_blank()) }

fn next_row(edit reader: csv.Reader) -> Bool {
  reader.next() catch error { fail Problem.not_csv(error) }
}

fn parse_name(cell: Str, line: Size) -> Text {
  name = unicode.trim(cell)
  if name.is_empty() { fail Problem.blank_name(line) }
  name
}

// A blank isn't read as 0, since it may be a count that someone has already withheld.
fn parse_count(cell: Str) -> Count? { Count.of(try cell.trim().parse_digits(10)) }

fn check_distinct(names: [Text]) {
  var seen = Set<Text>()
  for name in names {
    if not seen.add(unicode.name_key(name)) { fail Problem.repeated_name(name) }
  }
}
