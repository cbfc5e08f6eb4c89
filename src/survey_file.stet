// Checks, before an export, that the survey's file still holds the table under review.
import io
import ./reading
import ./survey { Table }

// Why the survey's file doesn't vouch for the table under review.
pub type BadSurvey = changed | unreadable(io.Error)

pub BadSurvey is Shown {
  fn text(self) -> Text {
    match self {
      :changed => "the survey has changed since this review began. Put its file back, or review it "
        + "afresh with another --private"
      :unreadable(error) => "the survey can't be read: {error}"
    }
  }
}

// Only a plain file can be read a second time.
pub fn is_piped(path: Path) -> Bool { io.stat(path) is some(stat) and stat.kind is not :file }

pub fn check_unchanged(path: Path, survey: Table) {
  claim if succeeds { was_found_in(path, survey) }

  text = {
    // A pipe in the file's place could keep the read waiting forever.
    if io.stat(path) is some(found) and found.kind is not :file { fail io.error(path, :not_file) }
    io.read_text(path)
  } catch e {
    fail BadSurvey.unreadable(e)
  }

  // The names passed their checks at the start, so it only matters whether they're the same.
  options = reading.Options {
    districts: survey.has_districts(),
    not_totals: true,
    numbered_names: true,
  }

  held = reading.parse(text, options) catch _ { fail BadSurvey.changed }
  if held != survey { fail BadSurvey.changed }
}

// Whether the survey's file was read, and had this table in it.
pub spec fn was_found_in(path: Path, survey: Table) -> Bool {
  any io.read_text(read_path, _) returned text {
    options = reading.Options {
      districts: survey.has_districts(),
      not_totals: true,
      numbered_names: true,
    }

    read_path == path and reading.parse(text, options) returns held and held == survey
  }
}
