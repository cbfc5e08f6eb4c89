import csv
import random
import ./model { random_drafts }
import ./namesakes { Repeat }
import ./survey { Count, Districts }

pub const plain = Options {}
pub const with_districts = Options { districts: true }

// In `rows`, " / " separates the lines.
pub fn by_district(rows: Str) -> Text { "District,Area,Car,Bus\n" + rows.replace(" / ", "\n") }

pub const four_areas = "North,Hill,10,7 / South,Mill,8,6 / North,Port,20,30 / South,Ford,9,19"

pub fn sum_of(lines: [List<Count>], width: Size) -> List<Count> {
  List.filled_by(width, at => lines.sum(line => line[at]))
}

test "each category needs a name of its own" {
  expect parse(",Car, \nHill,7,1\n", plain) fails Problem.blank_name(1)
  expect parse(",Car\n,7\n", plain) fails Problem.blank_name(2)
  expect parse(",Car,car\nHill,7,1\n", plain) fails Repeat.in_survey("car")
  expect parse(",Car\nHill,7\nHill,8\n", plain) fails Repeat.in_survey("Hill")
}

test "damaged text is read or refused, without a panic" (position: u8, new_char: Char) {
  var text = "Area,Car,Bus\n\"Hill\",7,0\nPort,12,3\n"
  text.insert(Int(position) % text.size, "{new_char}")
  _ = parse(text, plain) catch _ { return }
}

test "totals are checked and dropped, wherever they are" {
  text = each(
    ",Car,Bus,Total\nHill,7,1,8\nPort,12,3,15\nGrand total,19,4,23\n",
    ",TOTAL,Car,Bus\nTotals,23,19,4\nHill,8,7,1\nPort,15,12,3\n",
  )
  expect parse(text, plain) == parse(",Car,Bus\nHill,7,1\nPort,12,3\n", plain)
  expect parse(",Totals\nHill,7\nPort,12\n", plain).counts == [[7], [12]]
  expect parse(",Grand total,Total\nHill,7,7\n", plain) fails Repeat.as_totals(:column, "Total")
}

test "totals that don't add up are refused" {
  expect parse(",Car,Bus,Total\nHill,7,1,8\nPort,12,3,16\n", plain) fails Problem.wrong_total(
    :column
  )
  expect parse(",Car,Bus\nHill,7,1\nPort,12,3\nTotal,19,5\n", plain) fails Problem.wrong_total(:row)
}

const awkward_names: List<Text> = [
  "Hill, East",
  `The "Flats"`,
  "Two\nlines",
  "a;b;c",
  "in|out",
  "2019",
  "x",
  "Århus",
  "Subtotal",
  "=A1",
]

// The proofs start from what `parse` returns, so this is all that ties it to the file.
test "any table is read back with each count under its own names" (seed: u64) {
  var rng = random.new(seed), names = awkward_names
  for draft in random_drafts(seed, 10, side: 5) {
    counts = draft.survey.counts
    rng.shuffle(edit names)
    expected = Table {
      heading: "Area",
      row_names: copy names[..counts.size],
      column_names: copy names[5..5 + counts[0].size],
      counts,
    }

    // Either kind of totals may be left out, or stand anywhere among the categories.
    var row_names = copy expected.row_names, column_names = copy expected.column_names
    var rows = copy counts
    if rng.below(2) == 0 {
      at = rng.below(column_names.size + 1)
      column_names.insert(at, "Total")
      for edit row in rows { row.insert(at, row.sum()) }
    }

    if rng.below(2) == 0 {
      at = rng.below(row_names.size + 1)
      row_names.insert(at, "Total")
      rows.insert(at, List.filled_by(column_names.size, column => rows.sum(row => row[column])))
    }

    marks: [csv.Separator] = [',', ';', '\t', '|']
    var writer = csv.Writer.for_programs(marks[rng.below(4)])
    writer.write_row(["Area"] + column_names)
    for at, row in rows {
      writer.write_row([row_names[at]] + row.map(count => "{count}"))
    }

    text = writer.take_text()
    expect parse(text, Options { not_totals: true }) == expected
  }
}

test "names are judged as the file has them, however long a number is" {
  expect parse("Zone,1,2,Total\nHill,10,20,30\nPort,30,45,75\n", plain).column_names == ["1", "2"]
  expect parse("Hill,3,20\nPort,30,45\nTotal,33,65\n", plain) fails Problem.counts_as_names(:column)
  expect parse(
    ",Car\n{"9".repeat(30)},7\n{"0".repeat(30)}3,9\n",
    plain,
  ) fails Problem.counts_as_names(:row)
}

test "each district's rows are gathered, and followed by its subtotals" {
  survey = parse(by_district(four_areas), with_districts)
  expect survey == Table {
    heading: "Area",
    row_names: ["Hill", "Port", "North", "Mill", "Ford", "South"],
    column_names: ["Car", "Bus"],
    counts: [[10, 7], [20, 30], [30, 37], [8, 6], [9, 19], [17, 25]],
    districts: Districts { heading: "District", sum_rows: [2, 2, 6, 5, 5, 6] },
  }

  expect (survey.column_total(0), survey.column_total(1), survey.grand_total()) == (47, 62, 109)
  expect survey.cell_name(survey.cells()[5]) == "North total / Bus"
}

test "a district is known however it's spelled, and may share a neighborhood's name" {
  text = by_district("Bay,Total,9,6 / North,North,10,7 / BAY ,Isle,9,6 / north,Port,20,30")
  expect parse(text, with_districts).row_names == ["Isle", "Bay", "North", "Port", "North"]
}

test "subtotals and totals are optional, and checked" {
  right = each("North,Total,30,37", "Total,Total,47,62", "Grand total,,47,62", "East,TOTALS,0,0")
  expect parse(by_district("{four_areas} / {right}"), with_districts)
    == parse(by_district(four_areas), with_districts)

  for (wrong, problem) in [
    ("North,Total,30,36", Problem.wrong_subtotal("North")),
    ("South,Total,17,25 / South,Total,47,62", Problem.wrong_subtotal("South")),
    ("East,Total,5,6", Problem.wrong_subtotal("East")),
    ("Total,Total,47,61", Problem.wrong_total(:row)),
    ("Total,Hill,10,7", Problem.wrong_total(:row)),
  ] {
    expect parse(by_district("{four_areas} / {right} / {wrong}"), with_districts) fails Problem(
      found
    ) and found == problem
  }

  expect parse("D,A,Car,Bus,Total\nNorth,Hill,10,7,18\n", with_districts) fails Problem.wrong_total(
    :column
  )
}

test "each row needs a district, and a name that no other has" {
  expect parse(
    by_district("North,Hill,10,7 / ,Port,20,30"),
    with_districts,
  ) fails Problem.blank_district(3)
  expect parse(by_district("North,,10,7"), with_districts) fails Problem.blank_name(2)
  expect parse(
    by_district("North,Hill,10,7 / South,hill,8,6"),
    with_districts,
  ) fails Repeat.in_survey("hill")
  expect parse(by_district("North,Hill,10"), with_districts) fails Problem.wrong_width(2)
  expect parse(
    each("D,A\nNorth,Hill\n", by_district("Total,Total,0,0")),
    with_districts,
  ) fails Problem.no_counts
}

test "names that look like counts are refused in either column, with or without totals" {
  (rows, problem) = each(
    ("1,Hill,10,7 / 2,Mill,8,6", Problem.counts_as_names(:row)),
    ("North,3,10,7 / South,40,8,6", Problem.counts_as_neighborhoods),
  )
  text = by_district(rows + each("", " / Total,Total,18,13"))
  expect parse(text, with_districts) fails Problem(found) and found == problem
  expect parse(text, Options { districts: true, numbered_names: true }).height() == 4
  expect parse("North,Hill,3,20\nNorth,Port,30,45\n", with_districts) fails Problem.counts_as_names(
    :column
  )
}

test "damaged text with districts is read or refused, without a panic" (
  position: u8,
  new_char: Char,
) {
  var text = by_district("North,Hill,10,7 / North,Total,10,7 / Bay,Isle,2,1 / Total,,12,8")
  text.insert(Int(position) % text.size, "{new_char}")
  _ = parse(text, with_districts) catch _ { return }
}

test "any table is read with each row under its own district, wherever the rows stand" (seed: u64) {
  var rng = random.new(seed), names = awkward_names
  for draft in random_drafts(seed, 10, side: 5) {
    rng.shuffle(edit names)
    counts = draft.survey.counts
    homes = counts.map(_ => names[5 + rng.below(3)])
    var lines = List.filled_by(counts.size, row => (homes[row], names[row], counts[row]))
    for district in Set.of(homes) {
      own = lines.filter(line => line.0 == district).map(line => line.2)
      if rng.below(2) == 0 { lines.push((district, "Total", sum_of(own, counts[0].size))) }
    }

    if rng.below(2) == 0 {
      lines.push(("Total", "Total", sum_of(counts, counts[0].size)))
    }

    rng.shuffle(edit lines)
    var writer = csv.Writer.for_programs(',')
    writer.write_row(["District", "Area"] + draft.survey.column_names + ["Total"])
    for (district, name, row) in lines {
      writer.write_row([district, name] + row.map(count => "{count}") + ["{row.sum()}"])
    }

    var expected = List<(Text, Text, List<Count>)>()
    for district in Set.of(lines.map(line => line.0)) {
      own = lines.filter(line => line.0 == district and line.1 != "Total")
      if own.is_empty() { continue }
      expected.append(own + [("", district, sum_of(own.map(line => line.2), counts[0].size))])
    }

    survey = parse(writer.take_text(), Options { districts: true, not_totals: true })
    expect expected == List.filled_by(survey.height(), row => {
      (
        Text(survey.row_names.get(survey.sum_row(row)) else ""),
        survey.row_names[row],
        survey.counts[row],
      )
    })
  }
}
