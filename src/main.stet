// too-few TABLE
//
// Reviews a survey table on the terminal.
import cli
import io
import screen_io { ScreenIo }
import system
import terminal
import extra/term_ui as ui
import ./app { App }
import ./draft { Threshold }
import ./reading
import ./review { Review }
import ./survey { Table }
import ./view

// Hides the small counts in a survey table, and helps you to hide enough other cells that
// subtraction can't reveal them.
data Options {
  survey: cli.File,          // a CSV file of counts, with names in its first row and first column
  threshold: Threshold = 5,  // hide the counts from 1 up to, but not including, this
  not_totals: Bool,          // accept a category that happens to be the sum of the others
}

Options is cli.Cli { survey as "TABLE" }

// How long the program has to finish after a signal such as SIGTERM.
const time_to_stop = 5s

type Failure { message: Text }

fn read_survey(options: Options) -> Table {
  text = io.read_text(options.survey.path()) catch e { fail Failure { message: "{e}" } }
  reading.parse(text, trusts_names: options.not_totals) catch problem {
    fail Failure { message: "{options.survey.text()}: {problem.message()}" }
  }
}

// Takes over the terminal, runs the view until it ends, and then puts the terminal back.
fn run_on_screen(edit state: App) -> ui.Ending {
  (ending, received) = terminal.full_screen(time_to_stop, screen => with ScreenIo = screen.io() {
    ui.run(edit state, (edit current, edit provider) => with ui.View = edit provider {
      view.show(edit current)
    })
  }) catch e {
    fail Failure { message: "can't use the terminal: {e}" }
  }

  // If a signal stopped the program, it exits by that signal once main has returned.
  if received is some(signal) { Signals.exit_with_signal(signal) }
  ending
}

fn run(options: Options) -> ui.Ending {
  var state = App.new(Review.new(read_survey(options), options.threshold))
  run_on_screen(edit state)
}

fn main() -> u8 {
  options = cli.read<Options>("too-few") catch e { return cli.report(e) }
  ending = run(options) catch failure {
    return io.report(1, "too-few: {system.unquoted_line(failure.message)}")
  }

  match ending {
    :quit => 0
    :interrupted => 130  // as a shell reports Ctrl-C
  }
}
