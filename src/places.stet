// Where a review's files are, and the checks that are made before one is saved.
import file_details
import io
import unix { FileInfo }

// `own_folder` is the folder that `private_folder` led to when this run locked it.
pub data Places {
  survey_file: Path,
  is_survey_piped: Bool,
  public_table: Path,
  private_folder: Path,
  own_folder: io.Stat,
}

pub fn Places.decisions(self) -> Path { "{@private_folder}/decisions.json" }
pub fn Places.record(self) -> Path { "{@private_folder}/record.txt" }

// The table itself may have been moved since, or saved under another name.
pub fn Places.has_export(self) -> Bool { io.exists(@record()) }

// Why a file can't be saved where the command line says.
pub type BadPlace =
  | overwrites_survey
  | public_in_private
  | out_is_folder(Path)
  | out_has_no_folder(Path)
  | folder_moved

pub BadPlace is Shown {
  fn text(self) -> Text {
    match self {
      :overwrites_survey => "that would write over the survey's own file"
      :public_in_private =>
        "--out can't be in the private folder, or the two could be published together"
      :out_is_folder(out) => "--out is a folder: {out.display()}"
      :out_has_no_folder(out) => "--out is in a folder that doesn't exist: {out.display()}"
      :folder_moved => "the private folder was moved or replaced"
    }
  }
}

pub fn Places.spare_survey(self, written: Path) {
  if io.is_same_file(written, @survey_file) { fail BadPlace.overwrites_survey }
}

pub spec fn was_told_apart(written: Path, survey_file: Path) -> Bool {
  any io.is_same_file(one, other) returned false { one == written and other == survey_file }
}

// The lock stays with the folder, but files are saved by name. Once that leads elsewhere, it may be
// to another review.
pub fn Places.check_folder(self) {
  found = io.stat(@private_folder) else fail BadPlace.folder_moved
  if not found.is_same_file(@own_folder) { fail BadPlace.folder_moved }
}

// Whether the latest look at --private found the folder that this run locked.
pub spec fn was_just_found(places: Places) -> Bool {
  last io.stat(path) returned some(found)
    and path == places.private_folder
    and found.device == places.own_folder.device
    and found.inode == places.own_folder.inode
}

// The limits don't allow a `stat` of the folder that a listed file is in, but they do allow this.
pub fn lacks_parent(path: Path) -> Bool {
  FileInfo.open_parent(path, :read) is :failed(:missing | :not_folder)
}

pub fn check_out(out: Path) {
  if io.stat(out) is some(found) {
    if found.kind is :folder { fail BadPlace.out_is_folder(out) }
    return
  }

  // A link into a missing folder comes back as `denied`. The `stat` would have failed already if a
  // folder on the way were closed to us.
  target = file_details.resolve_link(out) catch e {
    if e.reason is :denied | :missing | :not_folder { fail BadPlace.out_has_no_folder(out) }
    fail e
  }

  names_folder = target.name() is none or target.display().ends_with("/")
  if names_folder or lacks_parent(target) { fail BadPlace.out_has_no_folder(out) }
}

// A review can stay open for hours, and links can be made meanwhile, so each export asks again.
pub fn check_places(places: Places) {
  places.spare_survey(places.public_table)
  places.spare_survey(places.decisions())
  places.spare_survey(places.record())
  check_out(places.public_table)

  // `is_within` doesn't follow a link to a file that isn't there yet, but a save does.
  for public in [places.public_table, file_details.resolve_link(places.public_table)] {
    if io.is_within(public, places.private_folder) { fail BadPlace.public_in_private }
  }
}
