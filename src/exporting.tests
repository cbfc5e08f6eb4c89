import file_details
import system { FakeDisk }
import ./draft { Threshold }
import ./merging { Merge }
import ./model { random_districts, random_drafts, read_back }
import ./places { prepared_places }
import ./review { Action, Decision }
import ./share { Share }
import ./share_model { SharePuzzle, members_of, true_rows }
import ./store { Step, export_time, finished_review, resume, source, take_step }
import ./survey { Cell, Table }

with Fs, Disk, FileInfo, FileControl = FakeDisk.new()

test "an export saves the table, and a record of the reasons" {
  places = prepared_places()
  export(places, finished_review(), export_time)
  expect io.read_text("public.csv")
    == ",a,b,c,Total\r\nA & B,x,x,30,42\r\nC,x,x,50,120\r\nTotal,32,50,80,162\r\n"
  expect io.read_text("private/record.txt") == """
    ==== PRIVATE: this has the hidden counts. Don't publish it. ====
    Prepared for export at 2027-01-15 08:01:00 UTC, from a table of 3 by 3 that adds up to 162.
    Too few to publish: counts of 1 to 4.

    Decisions
      1. Merge the rows A and B.
         Reason: They're neighbors
         Decided at 2027-01-15 08:00:00 UTC.
      2. Hide A & B / b (10), C / a (30), C / b (40) to protect A & B / a (2).
         Reason: Column c matters most
         Decided at 2027-01-15 08:00:00 UTC.

    Small counts, and what a reader can tell
      A & B / a (2): 0 to 5 or more

    Cells hidden to protect them
      A & B / b (10)
      C / a (30)
      C / b (40)

    The table to be published
      ,a,b,c,Total
      A & B,x,x,30,42
      C,x,x,50,120
      Total,32,50,80,162


    """
}

test "a reason of several lines is in the record whole" {
  var explained = finished_review()
  action = Action.merge(Merge.between(:column, 1, 2))
  explained.decide(Decision {
    action,
    reason: "Both are rare.\r\nSee the minutes.",
    at: export_time,
  })

  expect record.describe_export(explained, "", export_time, [])
    .contains("\n     Reason: Both are rare.\n     See the minutes.\n")
}

test "a second export keeps the record of the first" {
  places = prepared_places()
  export(places, finished_review(), export_time)
  first = io.read_text(places.record())
  export(places, finished_review(), export_time + 1h)
  expect io.read_text(places.record()) == first + first.replace("08:01:00", "09:01:00")
}

test "a refused export writes nothing" {
  places = prepared_places()
  expect export(places, Review.new(source(), 5, none), export_time) fails sheet.Refusal.exposed(_)
  expect not io.exists(places.public_table) and not io.exists(places.record())
}

test "whenever the power fails, there's no table without its record" {
  places = prepared_places()
  Disk.power_loss_after = each(0..24)
  export(places, finished_review(), export_time) catch _ {}
  Disk.restart(each(0..6))
  if io.exists(places.public_table) {
    expect io.read_text(places.public_table).ends_with("Total,32,50,80,162\r\n")
    expect io.read_text(places.record()).contains("Column c matters most")
  }
}

test "whenever the power fails, what was saved earlier is still there" {
  places = prepared_places()
  earlier = finished_review()
  save_decisions(places, earlier)
  export(places, earlier, export_time)
  first_entry = io.read_text(places.record())
  var later = copy earlier
  later.decide(Decision {
    action: :merge(Merge.between(:column, 0, 1)),
    reason: "One mode",
    at: export_time,
  })

  var is_accepted = false
  Disk.power_loss_after = each(0..32)
  {
    save_decisions(places, later)
    is_accepted = true
    export(places, later, export_time)
  } catch _ {}

  Disk.restart(each(0..6))
  resumed = resume(places, source(), 5, none)
  expect resumed == later or (resumed == earlier and not is_accepted)
  expect io.read_text(places.record()).starts_with(first_entry)
  if io.read_text(places.public_table).contains("a & b") {
    expect io.read_text(places.record()).contains("One mode")
  }
}

test "a record that can't be read isn't replaced" {
  places = prepared_places()
  io.save_private(places.record(), "earlier")
  file_details.chmod(places.record(), 0o200)
  expect export(places, finished_review(), export_time) fails io.Error { reason: :denied, .. }
  file_details.chmod(places.record(), 0o600)
  expect io.read_text(places.record()) == "earlier" and not io.exists(places.public_table)
}

// Holds the public file against the survey as a reader would, by nothing but the names in it. Each
// of the survey's neighborhoods counts toward a line of the file if it is named there, along
// with its district if it has one.
fn expect_true_and_safe(text: Str, survey: Table, threshold: Int) {
  lines = text.lines().map(line => line.split(',').list())
  possible = read_back(text).possible_counts()
  names = if survey.has_districts() { 2 } else { 1 }
  neighborhoods = survey.cells().filter(cell => not survey.is_subtotal(cell.row))
  for row in 1..lines.size {
    for column in names..lines[0].size {
      count = neighborhoods.sum(cell => {
        is_part = (names == 1
            or is_named(survey.row_names[survey.sum_row(cell.row)], lines[row][0]))
          and is_named(survey.row_names[cell.row], lines[row][names - 1])
          and is_named(survey.column_names[cell.column], lines[0][column])
        if is_part { survey.count(cell) } else { 0 }
      })

      if 1 <= count < threshold {
        expect lines[row][column] == "x"
        expect possible[Cell { row: row - 1, column: column - names }].size > 1
      } else {
        expect lines[row][column] == "x" or lines[row][column] == "{count}"
      }
    }
  }
}

fn is_named(category: Str, heading: Str) -> Bool {
  heading == "Total" or heading.split_text(" & ").has(category)
}

fn export_after_each_step(survey: Table, threshold: Threshold, steps: [Step]) {
  places = prepared_places()
  var current = resume(places, survey, threshold, none)
  for step in steps.first_items(12) {
    take_step(edit current, step, places)
    export(places, current, export_time) catch sheet.Refusal(_) { continue }
    expect_true_and_safe(io.read_text(places.public_table), survey, threshold)
  }
}

test "after any decisions, undos and restarts, the public file is true to the survey" (
  seed: u64,
  steps: List<Step>,
) {
  export_after_each_step(random_drafts(seed, 1, side: 3)[0].survey, 2 + Int(seed % 3), steps)
}

test "after any decisions, undos and restarts, each subtotal is true to the survey" (
  seed: u64,
  steps: List<Step>,
) {
  survey = random_districts(seed, 1, height: 4, width: 2)[0].survey
  export_after_each_step(survey, 2 + Int(seed % 3), steps)
}

// As `expect_true_and_safe`, for the last column. The rest has to be the file without shares.
fn expect_shares_true_and_safe(text: Str, current: Review) {
  (source, names) = (current.source, if current.source.has_districts() { 2 } else { 1 })
  lines = text.lines().map(line => line.split(',').map(cell => Text(cell)))
  counts = lines.map(line => "{line[..line.size - 1].join(",")}\r\n").join("")
  expect counts == sheet.publish(current.draft, none).to_csv()

  shares = lines.map(line => line[line.size - 1])
  reader = SharePuzzle {
    puzzle: read_back(counts),
    members: lines[0][names..lines[0].size - 2].map(
      name => members_of(name, " & ", source.column_names)
    ),
    named: members_of(shares[0].trim_suffix(" %"), " + ", source.column_names),
    shares: shares[1..],
  }

  row_names = lines[1..lines.size - 1].map(line => if line[names - 1] == "Total" {
    line[0]
  } else {
    line[names - 1]
  })

  truth = true_rows(source, row_names)
  for row, share in reader.shares { expect share == "x" or share == reader.share_of(truth[row]) }
  expect reader.count_solved(truth, current.draft.threshold) == 0
}

test "after any decisions, undos and restarts, each share is true and gives nothing away" (
  seed: u64,
  has_districts: Bool,
  named: (u8, u8),
  steps: List<Step>,
) {
  places = prepared_places()
  drafts = if has_districts {
    random_districts(seed, 1, height: 3)
  } else {
    random_drafts(seed, 1, side: 3)
  }

  survey = drafts[0].survey
  names = [named.0, named.1].map(at => survey.column_names[Int(at) % survey.width()])
  var current = resume(places, survey, 2 + Int(seed % 3), Share.of(survey, names))
  for step in steps.first_items(12) {
    take_step(edit current, step, places)
    export(places, current, export_time) catch sheet.Refusal(_) {
      expect review.count_blockers(review.queue_of(current.draft)) > 0
      continue
    }

    expect_shares_true_and_safe(io.read_text(places.public_table), current)
  }
}
