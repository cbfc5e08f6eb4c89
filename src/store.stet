// The files that a review writes.
import codec
import file_details
import io
import json { Json }
import sha256
import unix { FileInfo }
import ./draft { Threshold }
import ./reading
import ./record
import ./review { Decision, Review }
import ./share { Share }
import ./sheet
import ./split { Split }
import ./survey { Table }

// `own_folder` is the folder that `private_folder` led to when this run locked it.
pub data Places {
  survey_file: Path,
  is_survey_piped: Bool,
  public_table: Path,
  private_folder: Path,
  own_folder: io.Stat,
}

fn Places.decisions(self) -> Path { "{@private_folder}/decisions.json" }
pub fn Places.record(self) -> Path { "{@private_folder}/record.txt" }

// The table itself may have been moved since, or saved under another name.
pub fn Places.has_export(self) -> Bool { io.exists(@record()) }

// Why a file can't be saved where the command line says.
pub type BadPlace =
  | overwrites_survey
  | public_in_private
  | out_is_folder(Path)
  | out_has_no_folder(Path)
  | folder_moved

pub BadPlace is Shown {
  fn text(self) -> Text {
    match self {
      :overwrites_survey => "that would write over the survey's own file"
      :public_in_private =>
        "--out can't be in the private folder, or the two could be published together"
      :out_is_folder(out) => "--out is a folder: {out.display()}"
      :out_has_no_folder(out) => "--out is in a folder that doesn't exist: {out.display()}"
      :folder_moved => "the private folder was moved or replaced"
    }
  }
}

fn Places.spare_survey(self, written: Path) {
  if io.is_same_file(written, @survey_file) { fail BadPlace.overwrites_survey }
}

spec fn was_told_apart(written: Path, survey_file: Path) -> Bool {
  any io.is_same_file(one, other) returned false { one == written and other == survey_file }
}

// The lock stays with the folder, but files are saved by name. Once that leads elsewhere, it may be
// to another review.
fn Places.check_folder(self) {
  found = io.stat(@private_folder) else fail BadPlace.folder_moved
  if not found.is_same_file(@own_folder) { fail BadPlace.folder_moved }
}

// Whether the latest look at --private found the folder that this run locked.
spec fn was_just_found(places: Places) -> Bool {
  last io.stat(path) returned some(found)
    and path == places.private_folder
    and found.device == places.own_folder.device
    and found.inode == places.own_folder.inode
}

// The limits don't allow a `stat` of the folder that a listed file is in, but they do allow this.
pub fn lacks_parent(path: Path) -> Bool {
  FileInfo.open_parent(path, :read) is :failed(:missing | :not_folder)
}

pub fn check_out(out: Path) {
  if io.stat(out) is some(found) {
    if found.kind is :folder { fail BadPlace.out_is_folder(out) }
    return
  }

  // A link into a missing folder comes back as `denied`. The `stat` would have failed already if a
  // folder on the way were closed to us.
  target = file_details.resolve_link(out) catch e {
    if e.reason is :denied | :missing | :not_folder { fail BadPlace.out_has_no_folder(out) }
    fail e
  }

  names_folder = target.name() is none or target.display().ends_with("/")
  if names_folder or lacks_parent(target) { fail BadPlace.out_has_no_folder(out) }
}

// A review can stay open for hours, and links can be made meanwhile, so each export asks again.
pub fn check_places(places: Places) {
  places.spare_survey(places.public_table)
  places.spare_survey(places.decisions())
  places.spare_survey(places.record())
  check_out(places.public_table)

  // `is_within` doesn't follow a link to a file that isn't there yet, but a save does.
  for public in [places.public_table, file_details.resolve_link(places.public_table)] {
    if io.is_within(public, places.private_folder) { fail BadPlace.public_in_private }
  }
}

// Decisions name cells by position, so they only make sense for the table that they were made on.
data Saved { table_sha256: Text, threshold: Threshold, decisions: List<Decision> }

Saved is Json { is_saved = true }

pub type CantResume = damaged | other_table | other_threshold(Threshold) | named_as_share(Text)

pub CantResume is Shown {
  fn text(self) -> Text {
    match self {
      :damaged => "decisions.json in the private folder is damaged, or from a later version"
      :other_table => "the private folder has the review of a different table, so choose another"
      :other_threshold(saved) => "the review in the private folder needs --threshold {saved}"
      :named_as_share(name) =>
        "the merged column {name} has the name of the one that --share adds. "
          + "To rename it, resume without --share and take that merge back"
    }
  }
}

// This is of the table and not of its file, so saving that again in another way doesn't change it.
fn fingerprint(survey: Table) -> Text { codec.hex(sha256.sha256(json.encode(survey))) }

// Carries on from the saved decisions, if there are any.
pub fn resume(places: Places, survey: Table, threshold: Threshold, share: Share? = none) -> Review {
  claim if succeeds {
    result.source == survey and result.share == share and result.draft.threshold == threshold
  }

  // It has every decision that the file holds, in order. Only a missing file counts as empty.
  claim before io.read(path, _) { path == places.decisions() }
  claim if succeeds {
    (any io.read(_, _) returned bytes {
      json.decode_saved<Saved>(bytes) returns saved and saved.decisions == result.decisions()
    }) or (io.read failed io.Error { reason: :missing, .. } and result.history.is_empty())
  }

  var resumed = Review.new(survey, threshold, share)
  bytes = io.read(places.decisions()) catch io.Error { reason: :missing, .. } { return resumed }
  saved = json.decode_saved<Saved>(bytes) catch _ { fail CantResume.damaged }
  if saved.decisions.is_empty() and not places.has_export() { return resumed }
  if saved.table_sha256 != fingerprint(survey) { fail CantResume.other_table }
  if saved.threshold != threshold { fail CantResume.other_threshold(saved.threshold) }
  for done, decision in saved.decisions {
    invariant resumed.decisions() == saved.decisions[..done]

    resumed.decide(decision) catch _ { fail CantResume.damaged }

    // Each merge is checked, since an undo can bring back a column that a later one has absorbed.
    if decision.action is :merge(_)
        and share?.namesake(resumed.draft.survey.column_names) is some(name) {
      fail CantResume.named_as_share(name)
    }
  }

  resumed
}

pub fn save_decisions(places: Places, current: Review) {
  claim if succeeds { io.save_private returned _ }
  claim before io.save_private(path, _) { was_told_apart(path, places.survey_file) }
  claim before io.save_private(_, _) { was_just_found(places) }
  claim before io.save_private(path, bytes) {
    path == places.decisions() and any json.encode<Saved>(saved) returned text {
      bytes == json.pretty(text).bytes
        and saved.threshold == current.draft.threshold
        and saved.decisions == current.decisions()
    }
  }

  saved = Saved {
    table_sha256: fingerprint(current.source),
    threshold: current.draft.threshold,
    decisions: current.decisions(),
  }

  text = json.pretty(json.encode(saved))
  places.spare_survey(places.decisions())
  places.check_folder()
  io.save_private(places.decisions(), text)
}

// Why the survey's file doesn't vouch for the table under review.
pub type BadSurvey = changed | unreadable(io.Error)

pub BadSurvey is Shown {
  fn text(self) -> Text {
    match self {
      :changed => "the survey has changed since this review began. Put its file back, or review it "
        + "afresh with another --private"
      :unreadable(error) => "the survey can't be read: {error}"
    }
  }
}

fn check_survey(survey_file: Path, survey: Table) {
  claim if succeeds { was_found_in(survey_file, survey) }

  text = {
    // A pipe in the file's place could keep the read waiting forever.
    if io.stat(survey_file) is some(found) and found.kind is not :file {
      fail io.error(survey_file, :not_file)
    }

    io.read_text(survey_file)
  } catch e {
    fail BadSurvey.unreadable(e)
  }

  // The names passed their checks at the start, so it only matters whether they're the same.
  options = reading.Options {
    districts: survey.has_districts(),
    not_totals: true,
    numbered_names: true,
  }

  held = reading.parse(text, options) catch _ { fail BadSurvey.changed }
  if held != survey { fail BadSurvey.changed }
}

// Whether the survey's file was read, and had this table in it.
spec fn was_found_in(survey_file: Path, survey: Table) -> Bool {
  any io.read_text(path, _) returned text {
    options = reading.Options {
      districts: survey.has_districts(),
      not_totals: true,
      numbered_names: true,
    }

    path == survey_file and reading.parse(text, options) returns held and held == survey
  }
}

// Returns how many shares it had to hide.
pub fn export(places: Places, current: Review, now: Moment) -> ignorable Size {
  // What's saved is this review's draft with its shares, and it goes to the planner's file.
  claim before io.save(path, bytes) {
    path == places.public_table and any split: Split? {
      current.has_split(split) and sheet.is_publication_of(bytes, current.draft, split)
    }
  }

  claim if succeeds { io.save returned _ }

  // Nothing is saved unless the survey's file still holds the table under review.
  claim before io.save(_, _) {
    places.is_survey_piped or was_found_in(places.survey_file, current.source)
  }

  claim before io.save_private(_, _) {
    places.is_survey_piped or was_found_in(places.survey_file, current.source)
  }

  // It's saved only once this review's account of it is in the record.
  claim before io.save(_, bytes) {
    any record.describe_export(described, text, _, _) returned entry {
      identical(described, current)
        and text.bytes == bytes
        and any add_to_record(used, added) returned _ { used == places and added == entry }
    }
  }

  // Neither file is the survey's, and the table isn't in the private folder.
  claim before io.save(path, _) { was_told_apart(path, places.survey_file) }
  claim before io.save_private(path, _) { was_told_apart(path, places.survey_file) }
  claim before io.save(path, _) {
    any io.is_within(inner, folder) returned false {
      inner == path and folder == places.private_folder
    }
  }

  // Nothing is saved in a folder that has taken the place of this run's.
  claim before io.save_private(_, _) { was_just_found(places) }

  // The record is only added to, and a table that's refused leaves no trace in it.
  claim never uses io.save_private except [add_to_record, save_decisions]
  claim before add_to_record(_, _) { sheet.publish returned _ }

  // Nor does one that's refused for where --out leads.
  claim before add_to_record(_, _) {
    any check_out(out) returned _ { out == places.public_table }
  }

  claim if check_places failed _ { add_to_record never called }

  // The review is saved even if it has no decisions, so that a later run is held to its threshold.
  claim before add_to_record(_, _) {
    any save_decisions(used, saved) returned _ { used == places and identical(saved, current) }
  }

  claim before save_decisions(used, saved) { used == places and identical(saved, current) }

  // The folder comes first, since putting the survey back would be no use without it.
  places.check_folder()
  if not places.is_survey_piped { check_survey(places.survey_file, current.source) }
  safe = sheet.publish(current.draft, current.split())
  (published, hidden_shares) = (safe.to_csv(), safe.hidden_shares())
  save_decisions(places, current)
  check_places(places)
  add_to_record(places, record.describe_export(current, published, now, hidden_shares))
  io.save(places.public_table, published)
  hidden_shares.size
}

// The record is only added to, since an earlier table may have been published already.
fn add_to_record(places: Places, entry: Str) {
  claim if succeeds { io.save_private returned _ }
  claim before io.save_private(path, _) { path == places.record() }

  // The entry goes after all that was there. Only a missing record counts as empty.
  claim before io.read(path, _) { path == places.record() }
  claim before io.save_private(_, bytes) {
    (any io.read(_, _) returned earlier { bytes == earlier + entry.bytes })
      or (io.read failed io.Error { reason: :missing, .. } and bytes == entry.bytes)
  }

  earlier = io.read(places.record()) catch io.Error { reason: :missing, .. } { [] }
  places.check_folder()
  io.save_private(places.record(), earlier + entry.bytes)
}
