// too-few TABLE --out FILE --private FOLDER
//
// Reviews a survey table on the terminal.
import cli
import file_details
import io
import screen_io { ScreenIo }
import system
import terminal
import unix { FileInfo }
import extra/term_ui as ui
import ./app { App }
import ./draft { Threshold, default_threshold }
import ./exporting
import ./places { Places, check_out, check_places, lacks_parent }
import ./reading
import ./review { Review }
import ./share { Share }
import ./store
import ./survey { Table }
import ./survey_file
import ./view

// Hides the small counts in a survey table, and helps you to hide enough other cells that
// subtraction can't reveal them.
data Options {
  survey: cli.File,   // a CSV file of counts, with names in its first row and first column
  out: cli.File,      // where to save the table that can be published
  private: cli.File,  // the folder for your decisions and reasons, which mustn't be published
  // hide the counts from 1 up to, but not including, this
  threshold: Threshold = default_threshold,
  districts: Bool,       // the first column names each row's district, which gets a subtotal
  not_totals: Bool,      // accept a category that only looks like a total or a subtotal
  numbered_names: Bool,  // accept row or column names that look like counts
  share: List<Text>,     // publish what percentage of each row is in the columns of these names
}

Options is cli.Cli {
  survey as "TABLE", out as "--out FILE", private as "--private FOLDER", share as "--share NAME"
}

// How long the program has to finish after a signal such as SIGTERM.
const time_to_stop = 5s

// Only `exporting.export` saves a file that isn't private, and its claims say what that file may
// hold.
claim never uses io.save except [exporting.export]
claim never uses io.save_private except [exporting.export, store.save_decisions]

// A proof can't follow the state through `ui.run`, so these say that there's no other review for it
// to be mixed up with.
claim never uses Review.new except [store.resume]
claim never uses store.resume except [run]
claim never uses exporting.export except [view.show]
claim never uses store.save_decisions except [view.show]

claim never uses files except [
  io.read,
  io.read_text,
  io.exists,
  io.stat,
  FileInfo.open_parent,
  io.is_same_file,
  io.is_within,
  file_details.resolve_link,
  io.Folder.open_to_edit,
  io.Folder.lock,
  io.Folder.stat,
  io.make_private_folders,
  io.save_private,
  io.save,
]

// A reason not to start that no other module gives.
type Failure { message: Text }

Failure is Shown {
  fn text(self) -> Text { @message }
}

fn read_survey(options: Options) -> Table {
  claim if succeeds {
    any io.read_text(path, _) returned text {
      path == options.survey.path()
        and reading.parse(text, reading.Options {
          districts: options.districts,
          not_totals: options.not_totals,
          numbered_names: options.numbered_names,
          threshold: options.threshold,
        }) returns survey
        and result == survey
    }
  }

  text = io.read_text(options.survey.path())
  Options { districts, not_totals, numbered_names, threshold, .. } = options
  reading.parse(text, reading.Options {
    districts,
    not_totals,
    numbered_names,
    threshold,
  }) catch problem {
    fail Failure { message: "{options.survey.text()}: {problem}" }
  }
}

// Two reviews in one folder would overwrite each other's decisions. The lock also keeps the folder
// open, so no other can come to have its identity, even if it's removed.
fn claim_folder(path: Path) -> (io.Lock, io.Stat) {
  io.make_private_folders(path)
  folder = io.Folder.open_to_edit(path)
  lock = folder.lock(0s) catch io.Error { reason: :busy, .. } {
    fail Failure { message: "another review is using the private folder" }
  }

  (lock, folder.stat() else panic("an open folder is there"))
}

fn claim_places(options: Options, is_survey_piped: Bool) -> (io.Lock, Places) {
  (public_table, private_folder) = (options.out.path(), options.private.path())

  // The folders above the private one are made with it, and --out's mustn't be among them.
  if lacks_parent(private_folder) { check_out(public_table) }
  (lock, own_folder) = claim_folder(private_folder)
  places = Places {
    survey_file: options.survey.path(),
    is_survey_piped,
    public_table,
    private_folder,
    own_folder,
  }

  // This comes second, since a link may lead nowhere until the folder has been made.
  check_places(places)
  (lock, places)
}

// Takes over the terminal, runs the view until it ends, and then puts the terminal back.
fn run_on_screen(edit state: App, places: Places) -> ui.Ending {
  claim before view.show(_, used) { used == places }

  (ending, received) = terminal.full_screen(time_to_stop, screen => with ScreenIo = screen.io() {
    ui.run(edit state, (edit current, edit provider) => with ui.View = edit provider {
      view.show(edit current, places)
    })
  }) catch e {
    fail Failure { message: "can't use the terminal: {e}" }
  }

  // If a signal stopped the program, it exits by that signal once main has returned.
  if received is some(signal) { Signals.exit_with_signal(signal) }
  ending
}

fn run(options: Options) -> ui.Ending {
  // The screen starts from the survey, threshold, share and files that the command line names.
  claim Review.new.calls.size <= 1
  claim before run_on_screen(state, places) {
    places.public_table == options.out.path()
      and places.private_folder == options.private.path()
      and places.survey_file == options.survey.path()
      and any survey_file.is_piped(path) returned answer {
        path == places.survey_file and answer == places.is_survey_piped
      }
      and any read_survey(given) returned survey {
        given == options
          and Share.of(survey, options.share) returns share
          and state.review.is_of(survey, options.threshold, share)
      }
  }

  // This comes first, since a named pipe may be removed as soon as it has been read.
  is_survey_piped = survey_file.is_piped(options.survey.path())
  survey = read_survey(options)
  share = Share.of(survey, options.share)
  (_lock, places) = claim_places(options, is_survey_piped)
  var state = App.new(store.resume(places, survey, options.threshold, share))
  run_on_screen(edit state, places)
}

fn main() -> u8 {
  options = cli.read<Options>("too-few") catch e { return cli.report(e) }
  ending = run(options) catch failure {
    return io.report(1, "too-few: {system.unquoted_line("{failure}")}")
  }

  match ending {
    :quit => 0
    :interrupted => 130  // as a shell reports Ctrl-C
  }
}
