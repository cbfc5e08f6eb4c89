// The helpers of the tests in runs/, which run the real main on a simulated machine.
import extra/tui
import server/scenarios {
  HostProcess, becomes_true, main_host, read_file, run_command, start_command, write_file,
}

pub const trips_example: Str = embed "../examples/trips.csv"
pub const shares_example: Str = embed "../examples/shares.csv"
pub const usual_files = "trips.csv --out public.csv --private private"
pub const bike_and_walk = "--share Bike --share Walk"
pub const folder_moved = "the private folder was moved or replaced"

// The survey is examples/trips.csv, until a test writes another.
pub fn with_machine(scene: fn()) {
  scenarios.run(main, autostart: false, files: [("trips.csv", trips_example.bytes)], scene)
}

// Replaces the survey's file. In `survey`, " / " separates the lines.
pub fn write_table(survey: Str) { write_file("trips.csv", survey.replace(" / ", "\n")) }

pub fn start(options: Str = "") -> HostProcess {
  program = start_command("{usual_files} {options}".trim(), has_terminal: true)
  press(program, "", "Too Few to Publish")
  program
}

// Returns what the program prints when it refuses to start.
pub fn refusal(options: Str = "", files: Str = usual_files) -> Text {
  outcome = run_command("{files} {options}".trim())
  expect outcome.exit_code == 1
  outcome.stderr
}

pub fn screen(program: HostProcess) -> Text {
  var pane = tui.Pane.new(80, 24, 0)
  _ = pane.push(program.terminal_output().bytes)
  pane.frame(0).text()
}

// Types the keys, and waits for the screen to show the text.
pub fn press(program: HostProcess, keys: Str, expected: Str) {
  program.type_text(keys)
  expect becomes_true(5s, () => screen(program).contains(expected))
}

pub fn quit(program: HostProcess) {
  program.type_text("q")
  expect program.wait_for_exit(5s) == 0
}

pub fn kill(program: HostProcess) {
  program.signal(:kill)
  _ = program.wait_for_exit(5s)
}

pub fn published() -> Text? { read_file("public.csv")?.replace("\r", "") }

// Exports, and expects these lines in the published file and in the record's copy of it.
pub fn expect_export(program: HostProcess, lines: [Text]) {
  press(program, "ey", "Exported")
  expect published() == "{lines.join("\n")}\n"
  expect read_file("private/record.txt")?.ends_with("  {lines.join("\n  ")}\n\n") == true
}

// The reasons of the decisions that are saved in this folder.
pub fn saved_reasons(folder: Str) -> List<Text> {
  lines = (read_file("{folder}/decisions.json") else "").lines()
  lines.filter_map(line => line.cut_text(`"reason": "`).1.map(rest => Text(rest.cut('"').0)))
}

pub fn rename(from: Path, to: Path) { main_host().run_function(() => io.rename(from, to)) }
