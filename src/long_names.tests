// What each part of the screen makes of names that don't fit.
import io
import random
import system { FakeDisk }
import extra/term_ui as ui
import extra/tui
import ./model { draft_of, random_drafts, random_names, readings }
import ./rig { Rig, one_exposed }
import ./screens { escape, expect_all, headline_of, offers_on, right }
import ./survey { Line, Table }
import ./view { columns_for_queue }

with Fs, Disk, FileInfo, FileControl = FakeDisk.new()

const tracts: List<Text> = ["4012.01", "4012.02", "4013", "4014.01", "4014.02"]

// The part of each row's name that differs comes last, or else in the middle.
const tract_patterns: List<Text> = [
  "Block Group 1 of Census Tract #",
  "Census Tract #, Alameda County, California",
]

fn census_table(pattern: Str) -> Table {
  Table {
    heading: "Area",
    row_names: tracts.map(tract => pattern.replace("#", tract)),
    column_names: [
      "Drove alone",
      "Carpooled",
      "Public transportation (excluding taxicab)",
      "Worked from home",
    ],
    counts: [
      [164, 41, 3, 17],
      [301, 27, 19, 12],
      [275, 63, 48, 11],
      [188, 14, 9, 21],
      [143, 52, 26, 29],
    ],
  }
}

fn random_survey(seed: u64) -> Table {
  var rng = random.new(seed)
  plain = random_drafts(seed, 1)[0].survey
  Table {
    ..plain,
    row_names: random_names(edit rng, plain.height()),
    column_names: random_names(edit rng, plain.width()),
    counts: plain.counts.map(row => row.map(count => if count < 2 { count } else { 7 * count })),
  }
}

// Whether "A / b" can only be read as these lines.
fn names_only(label: Str, survey: Table, lines: [Line]) -> Bool {
  parts = label.split_text(" / ").list()
  parts.size == lines.size and List.filled_by(lines.size, at => at).all(at => {
    readings(parts[at], survey.names(lines[at].axis)) == [survey.line_name(lines[at])]
  })
}

test "each row of a census table shows its tract" {
  var rig = Rig.on_table(census_table(each(tract_patterns)))
  lines = rig.press("").lines()
  for row, tract in tracts {
    expect lines[2 + row].contains(tract) and lines[2 + row].contains("…")
  }
}

test "the headline and the queue of a census table have the tract, and the count isn't cut off" {
  survey = census_table(each(tract_patterns))
  var rig = Rig.on_table(survey)
  headline = headline_of(rig.press(""))
  expect headline.contains("4012.01") and headline.ends_with("is 3, and the totals give it away")

  rig.session = ui.Session.new((120, 30))
  expect rig.press("").lines()[2].cut_text("│!").1?.contains("4012.01") == true
}

test "whatever the names, the headline ends with its verdict, and it and the queue say where" (
  seed: u64,
  size: u8,
) {
  (survey, columns) = (random_survey(seed), 20 + Int(size) % 120)
  var rig = Rig.on_table(survey, (columns, 40))
  for position, concern in copy rig.state.queue {
    screen = rig.press(if position == 0 { "" } else { right })
    (lines, suffix, ending): (List<Line>, Text, Text) = match concern {
      :small_total(line) => ([line], " / Total", "is only {survey.total(line)}")
      :exposed(cell) =>
        ([cell.line(:row), cell.line(:column)], "", "is 1, and the totals give it away")
      :protected(cell) => ([cell.line(:row), cell.line(:column)], "", "is 1, and is protected")
    }

    headline = headline_of(screen)
    expect headline.ends_with(ending.last_bytes(columns - 5))
    if columns >= 80 {
      label = headline.trim_prefix("{position + 1} of {rig.state.queue.size}: ")
      expect names_only(label.trim_suffix("{suffix} {ending}"), survey, lines)
    }

    if columns >= columns_for_queue {
      cells = screen.lines()[2 + position].split_text("│").list()
      label = cells[cells.size - 2].trim().cut(' ').1 else ""
      expect names_only(label.trim_suffix(suffix), survey, lines)
    }
  }
}

test "no tab, line break or wide letter in a name pushes the verdict off the headline" (
  name: Text,
  size: u8,
) {
  plain = draft_of(one_exposed).survey
  var rig =
    Rig.on_table(Table { ..plain, row_names: ["A\t{name}\tend", "B"] }, (40 + Int(size) % 60, 24))
  expect headline_of(rig.press("")).ends_with("is 2, and the totals give it away")
}

test "the offers for a census table can be told apart, and only the screen has short names" {
  survey = census_table(each(tract_patterns))
  var rig = Rig.on_table(survey)
  offered = offers_on(rig.press(""))
  expect offered[0].figures.starts_with("50 ") and offered[0].cells.contains("4014.01")
  expect offered[1].figures.starts_with("51 ") and offered[1].cells.contains("4012.02")
  expect Set.of(offered.map(offer => offer.cells)).size == 5
  expect offered.all(offer => offer.cells.count(" / ") == 3)

  expect rig.press("\r").contains("Hide {survey.row_names[0]} / Worked from")
  expect rig.press("why\rey").contains("Exported")
  (published, record) = (io.read_text("public.csv"), io.read_text(rig.places.record()))
  expect_all(published, (survey.row_names + survey.column_names).map(name => name[..]))
  expect record.contains(
    "Hide {survey.row_names[0]} / Worked from home (17), {survey.row_names[3]}"
  )
  expect not published.contains("…") and not record.contains("…")
}

test "whatever the names, an offer says which each of its cells is, or counts those left out" (
  seed: u64,
  size: u8,
) {
  // These names have no comma, so that the cells can be split at one.
  drawn = random_survey(seed)
  survey = Table {
    ..drawn,
    row_names: drawn.row_names.map(name => name.replace(",", ";")),
    column_names: drawn.column_names.map(name => name.replace(",", ";")),
  }

  columns = 50 + Int(size) % 150
  var rig = Rig.on_table(survey, (columns, 40))
  for position in 0..rig.state.queue.size {
    offered = offers_on(rig.press(if position == 0 { "" } else { right }))
    :given_away(_, choices) = rig.state.finding else continue
    expect offered.size == choices.size
    for at, choice in choices {
      (cells, text) = (choice.offer.cells, offered[at].cells)
      shown = text.count(" / ")
      more = "{if shown == 0 { "" } else { " and " }}{cells.size - shown} more"
      expect text.ends_with(more) == (shown < cells.size)
      for index, label in text.trim_suffix(more).split_text(", ").list().first_items(shown) {
        expect names_only(label, survey, [cells[index].line(:row), cells[index].line(:column)])
      }

      // The other columns and the border take under 30, and none of these names needs over 13.
      room = columns - 30
      whole = cells.map(cell => survey.cell_name(cell)).join(", ")
      if tui.display_width(whole) <= room { expect text == whole }
      if cells.size * (13 + " / ".size + 13 + ", ".size) <= room { expect shown == cells.size }
    }
  }
}

test "the arithmetic, the merge dialog and the reader's view have the tract too" {
  pattern = "Households in the regional travel survey, Block Group 1 of Census Tract #"
  var rig = Rig.on_table(census_table(pattern))
  expect rig.press("").lines().any(line => line.contains("│ Row ") and line.contains("4012.01"))

  dialog = rig.press("m").lines().map(line => Text(line.cut_text("│").1 else ""))
  expect dialog.any(line => line.contains("The row") and line.contains("4012.01"))
  expect dialog.any(line => line.contains("4012.02") and line.contains(" 584 "))

  rig.press(escape)
  expect rig.press("v").lines().any(line => line.contains("arrows") and line.contains("4012.01"))
}
