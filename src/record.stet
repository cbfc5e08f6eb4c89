// The private account of one export.
import time
import ./draft { Draft }
import ./loops { Web }
import ./review { Entry, Review }
import ./survey { Line, Table }
import ./wording

part proofs/record

// Whether the text says what this decision did, and has each line of its reason.
pub spec fn accounts_for(text: [u8], entry: Entry) -> Bool {
  text.contains(entry.summary)
    and every line in ("Reason: ".bytes + entry.decision.reason.bytes).line_list() {
      text.contains(line)
    }
}

// `published` is the text of the public file. A later export replaces that file, so the record
// keeps its own copy. `hidden_shares` has the rows whose share it hides.
pub fn describe_export(
  current: Review,
  published: Str,
  now: Moment,
  hidden_shares: [Size],
) -> Text {
  claim every entry in current.history { accounts_for(result, entry) }

  source = current.source
  var text = "==== PRIVATE: this has the hidden counts. Don't publish it. ====\n"
  text.add("Prepared for export at {to_the_second(now)}, from a table of {size_of(source)} ")
  text.add("that adds up to {source.grand_total()}.\n")
  text.add("Too few to publish: {wording.small_counts(current.draft)}.\n")
  lines = decision_lines(current.history)
  decisions = section("Decisions", lines)
  spec start = text.size
  text.add(decisions)
  text.add(section("Small counts, and what a reader can tell", small_count_lines(current.draft)))
  text.add(section("Cells hidden to protect them", chosen_lines(current.draft)))
  text.add(about_shares(current, hidden_shares))
  text.add(section("The table to be published", published.lines().map(line => Text(line))))
  text.add("\n")
  prove appears_at(text, decisions, start)
  prove every entry in current.history { accounts_for(text, entry) } by {
    mentions_are_found(text, decisions, lines, entry)
  }

  text
}

fn size_of(source: Table) -> Text {
  size = "{source.neighborhoods().size} by {source.width()}"
  if not source.has_districts() { return size }
  "{size} in {source.subtotal_rows().size.with_noun("district", "districts")}"
}

fn section(title: Str, lines: [Text]) -> Text {
  claim every line in lines { result.contains(line) }

  var text = "\n{title}\n"
  if lines.is_empty() { text.add("  None.\n") }
  for done, line in lines {
    invariant every earlier in lines[..done] { text.contains(earlier) }

    text.add("  {line}\n")
  }

  text
}

fn to_the_second(moment: Moment) -> Text {
  "{time.date(moment)} {time.time_of_day(Moment.from_seconds(moment.seconds()))} UTC"
}

pub fn decision_lines(history: [Entry]) -> List<Text> {
  claim every entry in history { mentions(result, entry) }

  var lines = List<Text>()
  for index, entry in history { lines.append(entry_lines(index + 1, entry)) }

  lines
}

fn entry_lines(number: Int, entry: Entry) -> List<Text> {
  claim mentions(result, entry)

  title = "{number}. {entry.summary}."
  reason = "Reason: {entry.decision.reason}"
  indented = reason.lines().map(line => "   {line}")
  lines = [title] + indented + ["   Decided at {to_the_second(entry.decision.at)}."]
  prove appears_at(lines[0], entry.summary, lines[0].size - 1 - entry.summary.size)
  prove every at, line in reason.bytes.line_list() { has_line_with(lines, line) } by {
    prove appears_at(lines[at + 1], line, 3)
  }

  lines
}

// Once a reader can't even be sure that a count is small, it doesn't matter how large it could be.
fn small_count_lines(draft: Draft) -> List<Text> {
  cells = draft.sensitive_cells()
  ranges = Web.of(draft).ranges(cells, draft.threshold)
  List.filled_by(cells.size, at => {
    range = ranges[at]
    high = if range.high < draft.threshold { "{range.high}" } else { "{range.high} or more" }
    "{review.name_and_count(draft.survey, cells[at])}: {range.low} to {high}"
  })
}

fn chosen_lines(draft: Draft) -> List<Text> {
  chosen = draft.survey.cells().filter(cell => draft.chosen.has(cell))
  chosen.map(cell => review.name_and_count(draft.survey, cell))
}

fn about_shares(current: Review, hidden: [Size]) -> Text {
  survey = current.draft.survey
  shares = current.split()?.percentages(survey) else return ""
  lines = hidden.map(row => {
    line = Line { axis: :row, index: row }
    name: Text = if row == survey.totals_row() {
      "Total"
    } else {
      survey.line_name(line) + survey.name_suffix(line)
    }

    "{name} ({shares[row].text()}%)"
  })

  section("Shares hidden to protect them", lines)
    + "\nThe ranges above leave out the shares, which may narrow one, but never to a single number.\n"
}
