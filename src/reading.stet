// Reads the survey's table: checks its names, drops its totals and gathers its districts.
import ./cells
import ./draft { Threshold, default_threshold }
import ./listing { District, Listing, is_total }
import ./namesakes
import ./problem { Problem }
import ./subtotals
import ./survey { Axis, Line, Table }

// These are the command line's options of the same names. `threshold` says which numbers would be
// small counts if they were taken for names.
pub data Options {
  districts: Bool = false,
  not_totals: Bool = false,
  numbered_names: Bool = false,
  threshold: Threshold = default_threshold,
}

// Totals mustn't be taken for a category, because a reader would know a sum that the review
// doesn't. So those that are named are checked and dropped, and a line that only looks like totals
// or subtotals is refused unless `not_totals` is set.
pub fn parse(text: Str, options: Options) -> Table {
  // Where the file's names are all numbers, none of them is a small count. With districts, that
  // goes for both columns of names, leaving out the rows of totals and subtotals.
  claim if succeeds and not options.numbered_names {
    any cells.parse(given, has_districts) returned listed {
      named = if options.districts { listed.only(listed.neighborhoods()) } else { listed }
      given == text
        and has_districts == options.districts
        and publishes_no_count(named.districts, options.threshold)
        and publishes_no_count(named.survey.row_names, options.threshold)
        and publishes_no_count(named.survey.column_names, options.threshold)
    }
  }

  var listed = cells.parse(text, options.districts)
  named = if options.districts { listed.only(listed.neighborhoods()) } else { listed }
  if named.survey.height() == 0 { fail Problem.no_counts }

  // This comes first, since counts often repeat, and that isn't what the planner needs to hear.
  if not options.numbered_names { refuse_counts_as_names(named, options) }
  namesakes.check_survey(named.survey)

  var districts = List<District>()
  if options.districts {
    districts = checked_districts(listed)
  } else {
    drop_totals(edit listed.survey, :row)
  }

  drop_totals(edit listed.survey, :column)
  if not options.not_totals { subtotals.refuse_likely(listed, districts) }
  if options.districts { listed.with_subtotals(districts) } else { listed.survey }
}

// Checks each row of subtotals or totals, and returns the districts that have neighborhoods.
fn checked_districts(listed: Listing) -> List<District> {
  var districts = List<District>()
  for rows in listed.rows_by_district() {
    name = listed.districts[rows[0]]
    if is_total(name) { continue }
    members = rows.filter(row => listed.is_neighborhood(row))
    subtotals = listed.sum_of(members)
    if rows.any(row => not listed.is_neighborhood(row) and listed.survey.counts[row] != subtotals) {
      fail Problem.wrong_subtotal(name)
    }

    if not members.is_empty() { districts.push(District { name, rows: members }) }
  }

  totals = listed.sum_of(listed.neighborhoods())
  for row, name in listed.districts {
    if is_total(name) and listed.survey.counts[row] != totals { fail Problem.wrong_total(:row) }
  }

  districts
}

spec fn publishes_no_count(names: [Text], threshold: Int) -> Bool {
  if every name in names {
    every byte in name.bytes { '0' <= byte <= '9' }
  } {
    every name in names {
      not (name.parse_digits(10) is some(count) and 1 <= count < threshold)
    }
  }
}

fn refuse_counts_as_names(named: Listing, options: Options) {
  (survey, threshold) = (named.survey, options.threshold)
  if look_like_counts(survey.column_names, threshold) { fail Problem.counts_as_names(:column) }
  if look_like_counts(named.districts, threshold) { fail Problem.counts_as_names(:row) }
  if look_like_counts(survey.row_names, threshold) {
    if options.districts { fail Problem.counts_as_neighborhoods }
    fail Problem.counts_as_names(:row)
  }
}

// A number that's too long for an Int is still a number, though not a small one.
fn look_like_counts(names: [Text], threshold: Threshold) -> Bool {
  names.all(name => name.bytes.all(byte => byte.is_digit()))
    and names.any(name => name.parse_digits(10) is some(count) and 0 < count < threshold)
}

// A lone one is all the data that there is, so it's kept as a category.
fn drop_totals(edit survey: Table, axis: Axis) {
  while survey.names(axis).size > 1 and survey.names(axis).find_where(is_total) is some(index) {
    line = Line { axis, index }
    if not survey.is_sum_of_others(line) { fail Problem.wrong_total(axis) }
    survey = survey.without(line)
  }

  namesakes.check_totals(survey, axis)
}
