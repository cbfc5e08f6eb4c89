// The private account of one export.
import time
import ./draft { Draft }
import ./loops { Web }
import ./review { Entry, Review }
import ./wording

// `published` is the text of the public file. A later export replaces that file, so the record
// keeps its own copy.
pub fn describe_export(current: Review, published: Str, now: Moment) -> Text {
  source = current.source
  var text = "==== PRIVATE: this has the hidden counts. Don't publish it. ====\n"
  text.add("Prepared for export at {to_the_second(now)}, from a table of {source.height()} by ")
  text.add("{source.width()} that adds up to {source.grand_total()}.\n")
  text.add("Too few to publish: {wording.small_counts(current.draft)}.\n")
  text.add(section("Decisions", decision_lines(current.history)))
  text.add(section("Small counts, and what a reader can tell", small_count_lines(current.draft)))
  text.add(section("Cells hidden to protect them", chosen_lines(current.draft)))
  text.add(section("The table to be published", published.lines().map(line => Text(line))))
  text + "\n"
}

fn section(title: Str, lines: [Text]) -> Text {
  "\n{title}\n  {if lines.is_empty() { "None." } else { lines.join("\n  ") }}\n"
}

fn to_the_second(moment: Moment) -> Text {
  "{time.date(moment)} {time.time_of_day(Moment.from_seconds(moment.seconds()))} UTC"
}

pub fn decision_lines(history: [Entry]) -> List<Text> {
  var lines = List<Text>()
  for index, entry in history {
    lines.push("{index + 1}. {entry.summary}.")
    for line in "Reason: {entry.decision.reason}".lines() { lines.push("   {line}") }
    lines.push("   Decided at {to_the_second(entry.decision.at)}.")
  }

  lines
}

// Once a reader can't even be sure that a count is small, it doesn't matter how large it could be.
fn small_count_lines(draft: Draft) -> List<Text> {
  cells = draft.sensitive_cells()
  ranges = Web.of(draft).ranges(cells, draft.threshold)
  List.filled_by(cells.size, at => {
    range = ranges[at]
    high = if range.high < draft.threshold { "{range.high}" } else { "{range.high} or more" }
    "{review.name_and_count(draft.survey, cells[at])}: {range.low} to {high}"
  })
}

fn chosen_lines(draft: Draft) -> List<Text> {
  chosen = draft.survey.cells().filter(cell => draft.chosen.has(cell))
  chosen.map(cell => review.name_and_count(draft.survey, cell))
}
