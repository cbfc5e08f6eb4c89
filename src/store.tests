import system { FakeDisk }
import ./merging { Merge }
import ./model { districts_of, draft_of, random_districts, random_drafts, read_back }
import ./review { Action, Hiding }
import ./share_model { SharePuzzle, members_of, true_rows }
import ./survey { Axis, Cell }

with Fs, Disk, FileInfo, FileControl = FakeDisk.new()

fn prepared_places() -> Places {
  io.make_private_folders("private")
  Places {
    survey_file: "survey.csv",
    is_survey_piped: true,  // These surveys are made in memory.
    public_table: "public.csv",
    private_folder: "private",
    own_folder: io.stat("private") else panic("it was just made"),
  }
}

fn source() -> Table { draft_of([[1, 4, 10], [1, 6, 20], [30, 40, 50]]).survey }

// Merges A and B, and then protects the count that's still small.
fn finished_review() -> Review {
  var finished = Review.new(source(), 5)
  cells = [(0, 1), (1, 0), (1, 1)].map(((row, column)) => Cell { row, column })
  for (action, reason) in [
    (Action.merge(Merge.between(:row, 0, 1)), "They're neighbors"),
    (Action.hide(Hiding { protects: Cell { row: 0, column: 0 }, cells }), "Column c matters most"),
  ] {
    finished.decide(Decision { action, reason, at: Moment.from_ms(1_800_000_000_000) })
  }

  finished
}

test "a review carries on where it stopped" {
  places = prepared_places()
  expect resume(places, source(), 5) == Review.new(source(), 5)
  save_decisions(places, finished_review())
  expect resume(places, source(), 5) == finished_review()
}

test "decisions aren't applied to another table, or under another threshold" {
  places = prepared_places()
  save_decisions(places, finished_review())
  var corrected = source()
  match each(0..4) {
    0 => corrected.counts[2][2] = 51
    1 => corrected.counts.swap(0, 2)
    2 => corrected.row_names.swap(0, 2)
    else => corrected.column_names.swap(0, 2)
  }

  expect resume(places, corrected, 5) fails CantResume.other_table
  expect resume(places, source(), 10) fails CantResume.other_threshold(5)
}

test "a damaged file isn't taken for an empty one" {
  places = prepared_places()
  save_decisions(places, finished_review())
  (before, after) = each(
    (`{`, ""),
    (`"second": 1`, `"second": 3`),
    (`"second": 1`, `"second": 0`),
    (`"row": 1`, `"row": 2`),
    ("They're neighbors", " "),
  )
  io.save(places.decisions(), io.read_text(places.decisions()).replace(before, after))
  expect resume(places, source(), 5) fails CantResume.damaged
}

const export_time = Moment.from_ms(1_800_000_060_500)

test "an export saves the table, and a record of the reasons" {
  places = prepared_places()
  export(places, finished_review(), export_time)
  expect io.read_text("public.csv")
    == ",a,b,c,Total\r\nA & B,x,x,30,42\r\nC,x,x,50,120\r\nTotal,32,50,80,162\r\n"
  expect io.read_text("private/record.txt") == """
    ==== PRIVATE: this has the hidden counts. Don't publish it. ====
    Prepared for export at 2027-01-15 08:01:00 UTC, from a table of 3 by 3 that adds up to 162.
    Too few to publish: counts of 1 to 4.

    Decisions
      1. Merge the rows A and B.
         Reason: They're neighbors
         Decided at 2027-01-15 08:00:00 UTC.
      2. Hide A & B / b (10), C / a (30), C / b (40) to protect A & B / a (2).
         Reason: Column c matters most
         Decided at 2027-01-15 08:00:00 UTC.

    Small counts, and what a reader can tell
      A & B / a (2): 0 to 5 or more

    Cells hidden to protect them
      A & B / b (10)
      C / a (30)
      C / b (40)

    The table to be published
      ,a,b,c,Total
      A & B,x,x,30,42
      C,x,x,50,120
      Total,32,50,80,162


    """
}

test "a reason of several lines is in the record whole" {
  var explained = finished_review()
  action = Action.merge(Merge.between(:column, 1, 2))
  explained.decide(Decision {
    action,
    reason: "Both are rare.\r\nSee the minutes.",
    at: export_time,
  })

  expect record.describe_export(explained, "", export_time)
    .contains("\n     Reason: Both are rare.\n     See the minutes.\n")
}

test "a second export keeps the record of the first" {
  places = prepared_places()
  export(places, finished_review(), export_time)
  first = io.read_text(places.record())
  export(places, finished_review(), export_time + 1h)
  expect io.read_text(places.record()) == first + first.replace("08:01:00", "09:01:00")
}

test "a refused export writes nothing" {
  places = prepared_places()
  expect export(places, Review.new(source(), 5), export_time) fails sheet.Refusal.exposed(_)
  expect not io.exists(places.public_table) and not io.exists(places.record())
}

test "whenever the power fails, there's no table without its record" {
  places = prepared_places()
  Disk.power_loss_after = each(0..24)
  export(places, finished_review(), export_time) catch _ {}
  Disk.restart(each(0..6))
  if io.exists(places.public_table) {
    expect io.read_text(places.public_table).ends_with("Total,32,50,80,162\r\n")
    expect io.read_text(places.record()).contains("Column c matters most")
  }
}

test "whenever the power fails, what was saved earlier is still there" {
  places = prepared_places()
  earlier = finished_review()
  save_decisions(places, earlier)
  export(places, earlier, export_time)
  first_entry = io.read_text(places.record())
  var later = copy earlier
  later.decide(Decision {
    action: :merge(Merge.between(:column, 0, 1)),
    reason: "One mode",
    at: export_time,
  })

  var is_accepted = false
  Disk.power_loss_after = each(0..32)
  {
    save_decisions(places, later)
    is_accepted = true
    export(places, later, export_time)
  } catch _ {}

  Disk.restart(each(0..6))
  resumed = resume(places, source(), 5)
  expect resumed == later or (resumed == earlier and not is_accepted)
  expect io.read_text(places.record()).starts_with(first_entry)
  if io.read_text(places.public_table).contains("a & b") {
    expect io.read_text(places.record()).contains("One mode")
  }
}

test "a record that can't be read isn't replaced" {
  places = prepared_places()
  io.save_private(places.record(), "earlier")
  file_details.chmod(places.record(), 0o200)
  expect export(places, finished_review(), export_time) fails io.Error { reason: :denied, .. }
  file_details.chmod(places.record(), 0o600)
  expect io.read_text(places.record()) == "earlier" and not io.exists(places.public_table)
}

// Holds the public file against the survey as a reader would, by nothing but the names in it.
fn expect_true_and_safe(text: Str, survey: Table, threshold: Int) {
  lines = text.lines().map(line => line.split(',').list())
  possible = read_back(text).possible_counts()
  for row in 1..lines.size {
    for column in 1..lines[0].size {
      count = survey.cells().sum(cell => {
        is_part = is_named(survey.row_names[cell.row], lines[row][0])
          and is_named(survey.column_names[cell.column], lines[0][column])
        if is_part { survey.count(cell) } else { 0 }
      })

      if 1 <= count < threshold {
        expect lines[row][column] == "x"
        expect possible[Cell { row: row - 1, column: column - 1 }].size > 1
      } else {
        expect lines[row][column] == "x" or lines[row][column] == "{count}"
      }
    }
  }
}

fn is_named(category: Str, heading: Str) -> Bool {
  heading == "Total" or heading.split_text(" & ").has(category)
}

type Step = hide(u8) | merge(Axis, u8, u8) | undo | restart

// Takes the step and saves the review.
fn take_step(edit current: Review, step: Step, places: Places) {
  survey = copy current.draft.survey
  match step {
    :hide(count) => {
      hiding = Hiding { protects: survey.cells()[0], cells: survey.cells().first_items(Int(count)) }
      current.decide(Decision { action: :hide(hiding), reason: "why", at: export_time })
    }
    :merge(axis, one, other) => {
      own = Int(one) % survey.names(axis).size
      alike = if axis is :row {
        survey.rows_added_into(survey.sum_row(own))
      } else {
        List<Size>.filled_by(survey.width(), column => column)
      }

      partner = alike[Int(other) % alike.size]
      if partner == own { return }
      merge = Merge.between(axis, own, partner)
      current.decide(Decision { action: :merge(merge), reason: "why", at: export_time })
    }
    :undo => current.undo()
    :restart => {
      resumed = resume(places, current.source, current.draft.threshold, current.share)
      expect resumed == current
      current = resumed
    }
  }

  save_decisions(places, current)
}

test "after any decisions, undos and restarts, the public file is true to the survey" (
  seed: u64,
  steps: List<Step>,
) {
  places = prepared_places()
  survey = random_drafts(seed, 1, side: 3)[0].survey
  threshold = 2 + Int(seed % 3)
  var current = resume(places, survey, threshold)
  for step in steps.first_items(12) {
    take_step(edit current, step, places)
    export(places, current, export_time) catch sheet.Refusal(_) { continue }
    expect_true_and_safe(io.read_text(places.public_table), survey, threshold)
  }
}

// As `expect_true_and_safe`. Each of the survey's neighborhoods counts toward a line of the file if
// both it and its district are named there.
fn expect_districts_true_and_safe(text: Str, survey: Table, threshold: Int) {
  lines = text.lines().map(line => line.split(',').list())
  possible = read_back(text).possible_counts()
  neighborhoods = survey.cells().filter(cell => not survey.is_subtotal(cell.row))
  for row in 1..lines.size {
    for column in 2..lines[0].size {
      count = neighborhoods.sum(cell => {
        is_part = is_named(survey.row_names[survey.sum_row(cell.row)], lines[row][0])
          and is_named(survey.row_names[cell.row], lines[row][1])
          and is_named(survey.column_names[cell.column], lines[0][column])
        if is_part { survey.count(cell) } else { 0 }
      })

      if 1 <= count < threshold {
        expect lines[row][column] == "x"
        expect possible[Cell { row: row - 1, column: column - 2 }].size > 1
      } else {
        expect lines[row][column] == "x" or lines[row][column] == "{count}"
      }
    }
  }
}

test "after any decisions, undos and restarts, each subtotal is true to the survey" (
  seed: u64,
  steps: List<Step>,
) {
  places = prepared_places()
  survey = random_districts(seed, 1, height: 4, width: 2)[0].survey
  threshold = 2 + Int(seed % 3)
  var current = resume(places, survey, threshold)
  for step in steps.first_items(12) {
    take_step(edit current, step, places)
    export(places, current, export_time) catch sheet.Refusal(_) { continue }
    expect_districts_true_and_safe(io.read_text(places.public_table), survey, threshold)
  }
}

// As `expect_true_and_safe`, for the last column. The rest has to be the file without shares.
fn expect_shares_true_and_safe(text: Str, current: Review) {
  (source, names) = (current.source, if current.source.has_districts() { 2 } else { 1 })
  lines = text.lines().map(line => line.split(',').map(cell => Text(cell)))
  counts = lines.map(line => "{line[..line.size - 1].join(",")}\r\n").join("")
  expect counts == sheet.publish(current.draft).to_csv()

  shares = lines.map(line => line[line.size - 1])
  reader = SharePuzzle {
    puzzle: read_back(counts),
    members: lines[0][names..lines[0].size - 2].map(
      name => members_of(name, " & ", source.column_names)
    ),
    named: members_of(shares[0].trim_suffix(" %"), " + ", source.column_names),
    shares: shares[1..],
  }

  row_names = lines[1..lines.size - 1].map(line => if line[names - 1] == "Total" {
    line[0]
  } else {
    line[names - 1]
  })

  truth = true_rows(source, row_names)
  for row, share in reader.shares { expect share == "x" or share == reader.share_of(truth[row]) }
  expect reader.count_solved(truth, current.draft.threshold) == 0
}

test "after any decisions, undos and restarts, each share is true and gives nothing away" (
  seed: u64,
  has_districts: Bool,
  named: (u8, u8),
  steps: List<Step>,
) {
  places = prepared_places()
  drafts = if has_districts {
    random_districts(seed, 1, height: 3)
  } else {
    random_drafts(seed, 1, side: 3)
  }

  survey = drafts[0].survey
  names = [named.0, named.1].map(at => survey.column_names[Int(at) % survey.width()])
  var current = resume(places, survey, 2 + Int(seed % 3), Share.of(survey, names))
  for step in steps.first_items(12) {
    take_step(edit current, step, places)
    export(places, current, export_time) catch sheet.Refusal(_) {
      expect review.count_blockers(review.queue_of(current.draft)) > 0
      continue
    }

    expect_shares_true_and_safe(io.read_text(places.public_table), current)
  }
}

test "decisions aren't applied once a neighborhood is in another district" {
  places = prepared_places()
  survey = districts_of([[[10, 3], [20, 30]], [[8, 6], [9, 19]]]).survey
  var saved = Review.new(survey, 5)
  saved.decide(Decision {
    action: :merge(Merge.between(:row, 0, 1)),
    reason: "why",
    at: export_time,
  })

  save_decisions(places, saved)
  moved = districts_of([[[10, 3]], [[20, 30], [8, 6], [9, 19]]]).survey
  expect resume(places, moved, 5) fails CantResume.other_table

  // Nor can the file merge a neighborhood with its subtotals, or with one of another district.
  changed = io.read_text(places.decisions()).replace(`"second": 1`, "\"second\": {each(2, 3)}")
  io.save(places.decisions(), changed)
  expect resume(places, survey, 5) fails CantResume.damaged
}

type Link = symbolic | hard

fn Link.make(self, at: Path, to: Path) {
  match self {
    :symbolic => file_details.make_symlink(system.any_path("/here/{to.display()}"), at)
    :hard => file_details.make_hard_link(to, at)
  }
}

test "no file that a review writes may be a link to the survey, or the other way round" {
  places = prepared_places()
  (link, written) = (each(Link.all), each(places.public_table, places.decisions(), places.record()))
  (real, other): (Path, Path) = if each(true, false) {
    ("survey.csv", written)
  } else {
    (written, "survey.csv")
  }

  io.save(real, "the survey")
  link.make(other, real)
  expect check_places(places) fails BadPlace.overwrites_survey
  expect export(places, finished_review(), export_time) fails BadPlace.overwrites_survey
  expect io.read_text(real) == "the survey"
}

test "links can't lead the table into the private folder, whether or not its file is there yet" {
  places = prepared_places()
  if each(true, false) { io.save_private(places.record(), "earlier") }
  Link.symbolic.make("one", places.record())
  Link.symbolic.make("two", "one")
  Link.symbolic.make("site", places.private_folder)
  public_table: Path = each("one", "two", "site/record.txt")
  expect check_places(Places { ..places, public_table }) fails BadPlace.public_in_private
  linked_folder = Places { ..places, public_table: "private/table.csv", private_folder: "site" }
  expect check_places(linked_folder) fails BadPlace.public_in_private
}

test "an export parts a hard link between the table and the record" {
  places = prepared_places()
  io.save_private(places.record(), "earlier")
  Link.hard.make(places.public_table, places.record())
  export(places, finished_review(), export_time)
  expect io.read_text(places.record()).starts_with("earlier==== PRIVATE")
  expect io.read_text(places.public_table).starts_with(",a,b,c,Total")
}

test "a decision isn't saved over the survey" {
  places = prepared_places()
  io.save(places.survey_file, "the survey")
  each(Link.all).make(places.decisions(), places.survey_file)
  expect save_decisions(places, finished_review()) fails BadPlace.overwrites_survey
  expect io.read_text(places.survey_file) == "the survey"
}

// One run of the program, on one of two surveys.
data Visit { is_corrected: Bool, is_strict: Bool, ending: Ending }
type Ending = quit | merge | undo | export

test "a folder is kept for one table and threshold just when it has a decision or an export" (
  visits: List<Visit>,
) {
  places = prepared_places()
  var kept_for: (Table, Threshold)? = none, is_exported = false
  for visit in visits.first_items(10) {
    survey = draft_of([[6, 7], [8, if visit.is_corrected { 9 } else { 6 }]]).survey
    threshold: Threshold = if visit.is_strict { 10 } else { 5 }
    if kept_for is some(kept) and kept != (survey, threshold) {
      expect resume(places, survey, threshold) fails CantResume.other_table
        | CantResume.other_threshold(_)
      continue
    }

    var current = resume(places, survey, threshold)
    match visit.ending {
      :quit => {}
      :merge => if current.history.is_empty() {
        merge = Merge.between(:row, 0, 1)
        current.decide(Decision { action: :merge(merge), reason: "why", at: export_time })
        save_decisions(places, current)
      }
      :undo => if not current.history.is_empty() {
        current.undo()
        save_decisions(places, current)
      }
      :export => {
        export(places, current, export_time)
        is_exported = true
      }
    }

    if is_exported or not current.history.is_empty() {
      kept_for = (survey, threshold)
    } else {
      kept_for = none
    }
  }
}

table Spot   | written: Str {
  one        | "one"
  two        | "two"
  inner      | "one/inner"
  deep       | "two/inner/deep"
  with_slash | "two/"
  with_dot   | "two/."
  roundabout | "two/../one"
}

fn Spot.path(self) -> Path { system.any_path(@written) }

type Tampering = folder(Spot) | file(Spot) | link(at: Spot, to: Spot) | remove(Spot)

fn Tampering.apply(self) {
  match self {
    :folder(spot) => io.make_folders(spot.path())
    :file(spot) => io.save(spot.path(), "")
    :link(at, to) => Link.symbolic.make(at.path(), to.path())
    :remove(spot) => io.remove_tree(spot.path())
  }
}

test "wherever --out leads, the record has an entry for each table that's saved, and no other" (
  out: Spot,
  changes: List<Tampering>,
) {
  places = Places { ..prepared_places(), public_table: out.path() }
  var saved = 0
  for change in changes.first_items(10) {
    change.apply() catch _ {}
    {
      export(places, finished_review(), export_time)
      saved += 1
    } catch _ {
      // It was only refused because no file can be saved there.
      expect io.save(places.public_table, "") fails _
    }

    entries = if places.has_export() {
      io.read_text(places.record()).count("==== PRIVATE")
    } else {
      0
    }

    expect entries == saved
  }
}

test "a save that fails for another reason still has its entry" {
  places = Places { ..prepared_places(), public_table: each("site/public.csv", "link") }
  io.make_folders("site")
  Link.symbolic.make("link", "site/public.csv")
  file_details.chmod("site", 0o500)
  expect export(places, finished_review(), export_time) fails io.Error { reason: :denied, .. }
  expect places.has_export()
}

// What's done to the survey's file during a review. The first few leave its table as it was.
table Resave   | is_same: Bool | from: Str | to: Str {
  untouched    | true          | "Car"     | "Car"
  semicolons   | true          | ","       | ";"
  line_ends    | true          | "\n"      | "\r\n\r\n"
  spelling     | true          | "Hill,10" | "\"Hill\", 010"
  count        | false         | "20"      | "2"
  same_size    | false         | "10,20"   | "20,10"
  row_name     | false         | "Hill"    | "hill"
  column_order | false         | "Car,Bus" | "Bus,Car"
  heading      | false         | "Area"    | "Zone"
  cut_short    | false         | ",45\n"   | ""
  not_a_count  | false         | "45"      | "x"
}

test "whatever is saved in the survey's file, an export goes ahead just if it's the same table" (
  has_districts: Bool,
  changes: List<Resave?>,
) {
  places = Places { ..prepared_places(), is_survey_piped: false }
  text: Text = if has_districts {
    "District,Area,Car,Bus\nNorth,Hill,10,20\nNorth,Port,30,45\n"
  } else {
    "Area,Car,Bus\nHill,10,20\nPort,30,45\n"
  }

  // It's the survey that's compared, and not the table that a merge has made of it.
  survey = reading.parse(text, reading.Options { districts: has_districts })
  var current = Review.new(survey, 5)
  take_step(edit current, :merge(:column, 0, 1), places)
  var exports = 0
  for change in changes.first_items(10) {
    io.save(places.public_table, "earlier")
    io.remove(places.survey_file)
    if change is some(resave) {
      io.save(places.survey_file, text.replace(resave.from, resave.to))
    }

    if change?.is_same == true {
      export(places, current, export_time)
      exports += 1
    } else {
      expect export(places, current, export_time) fails _
      expect io.read_text(places.public_table) == "earlier"
    }

    entries = io.read_text(places.record()) catch io.Error { reason: :missing, .. } { "" }
    expect entries.count("==== PRIVATE") == exports
  }
}
