// Cuts the survey's CSV text into names and counts. The first row names the columns, and each later
// row is a name followed by its counts. With districts, the row's district comes before its name.
import csv
import unicode
import ./listing { Listing, is_total }
import ./problem { Problem }
import ./survey { Count, Table }

// This leaves room in an Int for the sums that are worked out from a table.
const max_grand_total = 1_000_000_000_000_000_000
const separators: [csv.Separator] = [',', ';', '\t', '|']

// Every cell of the file's first row is a name.
type Row { line: Size, names: List<Text>, counts: List<Count> = [] }

// What one separator makes of the file. If that isn't rows of equal length with counts in them,
// `rows` stops at the `fault`. The names aren't judged yet, since they don't show which separator
// is right.
type Attempt { rows: List<Row>, fault: Problem? = none }

pub fn parse(text: Str, has_districts: Bool) -> Listing {
  first_count = if has_districts { 2 } else { 1 }
  Attempt { rows, fault } = best_attempt(text, first_count)

  // These rows come before any fault, so the earliest thing that's wrong is reported.
  for at, row in rows {
    if at == 0 {
      refuse_blanks(row.names[first_count..], row.line)
    } else if has_districts and row.names[0].is_empty() {
      fail Problem.blank_district(row.line)
    } else if not is_total(row.names[0]) {  // The row of totals needs no neighborhood.
      refuse_blanks(row.names, row.line)
    }
  }

  if fault is some(problem) { fail problem }
  (header, body) = (rows[0].names, rows[1..])
  if body.sum(row => row.counts.sum(count => i128(count))) > max_grand_total {
    fail Problem.too_large
  }

  survey = Table {
    heading: header[first_count - 1],
    row_names: body.map(row => row.names[first_count - 1]),
    column_names: header[first_count..],
    counts: body.map(row => row.counts),
  }

  if not has_districts { return Listing { survey } }
  Listing { survey, district_heading: header[0], districts: body.map(row => row.names[0]) }
}

fn refuse_blanks(names: [Text], line: Size) {
  if names.any(name => name.is_empty()) { fail Problem.blank_name(line) }
}

// The guess goes by how many cells the first rows have, so a separator in the names can mislead it.
// If none makes a table, the guess is likeliest to show what's wrong with the file.
fn best_attempt(text: Str, first_count: Size) -> Attempt {
  guess = csv.guess_separator(text)
  guessed = attempt(text, guess, first_count)
  if guessed.fault is none { return guessed }
  for separator in separators {
    if separator == guess { continue }
    other = attempt(text, separator, first_count)
    if other.fault is none { return other }
  }

  guessed
}

fn attempt(text: Str, separator: csv.Separator, first_count: Size) -> Attempt {
  var reader = csv.reader(text, separator), rows = List<Row>()
  add_rows(edit reader, first_count, edit rows) catch fault { return Attempt { rows, fault } }
  Attempt { rows }
}

fn add_rows(edit reader: csv.Reader, first_count: Size, edit rows: List<Row>) {
  if not next_row(edit reader) or reader.row.size <= first_count { fail Problem.no_counts }
  header = trimmed(reader.row)
  rows.push(Row { line: reader.line, names: header })
  while next_row(edit reader) {
    if is_empty_row(reader.row) { continue }
    if reader.row.size != header.size { fail Problem.wrong_width(reader.line) }

    // A row's names are kept even if one of its counts is a fault.
    rows.push(Row { line: reader.line, names: trimmed(reader.row[..first_count]) })
    rows[rows.size - 1].counts = List.filled_by(header.size - first_count, column => {
      at = first_count + column
      parse_count(reader.row[at]) else fail Problem.not_a_count(reader.line, header[at])
    })
  }

  if rows.size == 1 { fail Problem.no_counts }
}

fn trimmed(cells: [Text]) -> List<Text> { cells.map(cell => Text(unicode.trim(cell))) }

// Spreadsheets write an empty row as a line of commas.
fn is_empty_row(cells: [Text]) -> Bool { cells.all(cell => cell.is_blank()) }

fn next_row(edit reader: csv.Reader) -> Bool {
  reader.next() catch error { fail Problem.not_csv(error) }
}

// A blank isn't read as 0, since it may be a count that someone has already withheld.
fn parse_count(cell: Str) -> Count? { Count.of(try cell.trim().parse_digits(10)) }
