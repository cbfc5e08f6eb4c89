import system { FakeDisk }
import ./exporting { export }
import ./store { export_time, finished_review, save_decisions }

with Fs, Disk, FileInfo, FileControl = FakeDisk.new()

pub fn prepared_places() -> Places {
  io.make_private_folders("private")
  Places {
    survey_file: "survey.csv",
    is_survey_piped: true,  // These surveys are made in memory.
    public_table: "public.csv",
    private_folder: "private",
    own_folder: io.stat("private") else panic("it was just made"),
  }
}

type Link = symbolic | hard

fn Link.make(self, at: Path, to: Path) {
  match self {
    :symbolic => file_details.make_symlink(system.any_path("/here/{to.display()}"), at)
    :hard => file_details.make_hard_link(to, at)
  }
}

test "no file that a review writes may be a link to the survey, or the other way round" {
  places = prepared_places()
  (link, written) = (each(Link.all), each(places.public_table, places.decisions(), places.record()))
  (real, other): (Path, Path) = if each(true, false) {
    ("survey.csv", written)
  } else {
    (written, "survey.csv")
  }

  io.save(real, "the survey")
  link.make(other, real)
  expect check_places(places) fails BadPlace.overwrites_survey
  expect export(places, finished_review(), export_time) fails BadPlace.overwrites_survey
  expect io.read_text(real) == "the survey"
}

test "links can't lead the table into the private folder, whether or not its file is there yet" {
  places = prepared_places()
  if each(true, false) { io.save_private(places.record(), "earlier") }
  Link.symbolic.make("one", places.record())
  Link.symbolic.make("two", "one")
  Link.symbolic.make("site", places.private_folder)
  public_table: Path = each("one", "two", "site/record.txt")
  expect check_places(Places { ..places, public_table }) fails BadPlace.public_in_private
  linked_folder = Places { ..places, public_table: "private/table.csv", private_folder: "site" }
  expect check_places(linked_folder) fails BadPlace.public_in_private
}

test "an export parts a hard link between the table and the record" {
  places = prepared_places()
  io.save_private(places.record(), "earlier")
  Link.hard.make(places.public_table, places.record())
  export(places, finished_review(), export_time)
  expect io.read_text(places.record()).starts_with("earlier==== PRIVATE")
  expect io.read_text(places.public_table).starts_with(",a,b,c,Total")
}

test "a decision isn't saved over the survey" {
  places = prepared_places()
  io.save(places.survey_file, "the survey")
  each(Link.all).make(places.decisions(), places.survey_file)
  expect save_decisions(places, finished_review()) fails BadPlace.overwrites_survey
  expect io.read_text(places.survey_file) == "the survey"
}

table Spot   | written: Str {
  one        | "one"
  two        | "two"
  inner      | "one/inner"
  deep       | "two/inner/deep"
  with_slash | "two/"
  with_dot   | "two/."
  roundabout | "two/../one"
}

fn Spot.path(self) -> Path { system.any_path(@written) }

type Tampering = folder(Spot) | file(Spot) | link(at: Spot, to: Spot) | remove(Spot)

fn Tampering.apply(self) {
  match self {
    :folder(spot) => io.make_folders(spot.path())
    :file(spot) => io.save(spot.path(), "")
    :link(at, to) => Link.symbolic.make(at.path(), to.path())
    :remove(spot) => io.remove_tree(spot.path())
  }
}

test "wherever --out leads, the record has an entry for each table that's saved, and no other" (
  out: Spot,
  changes: List<Tampering>,
) {
  places = Places { ..prepared_places(), public_table: out.path() }
  var saved = 0
  for change in changes.first_items(10) {
    change.apply() catch _ {}
    {
      export(places, finished_review(), export_time)
      saved += 1
    } catch _ {
      // It was only refused because no file can be saved there.
      expect io.save(places.public_table, "") fails _
    }

    entries = if places.has_export() {
      io.read_text(places.record()).count("==== PRIVATE")
    } else {
      0
    }

    expect entries == saved
  }
}

test "a save that fails for another reason still has its entry" {
  places = Places { ..prepared_places(), public_table: each("site/public.csv", "link") }
  io.make_folders("site")
  Link.symbolic.make("link", "site/public.csv")
  file_details.chmod("site", 0o500)
  expect export(places, finished_review(), export_time) fails io.Error { reason: :denied, .. }
  expect places.has_export()
}
