import random
import ./model { random_drafts }
import ./reading { Options, by_district, four_areas, parse, plain, sum_of, with_districts }

test "totals under another name aren't taken for a category, unless the planner says so" {
  text = ",Car,Bus,All modes\nHill,7,1,8\nPort,12,3,15\n"
  expect parse(text, plain) fails Problem.unnamed_total(:column, "All modes")
  expect parse(text, Options { not_totals: true }).width() == 3
  expect parse(",Car,Bus\nCity,19,4\nHill,7,1\nPort,12,3\n", plain) fails Problem.unnamed_total(
    :row,
    "City",
  )
}

test "the likeliest subtotal is the one that's named, and the planner can overrule it" {
  // By chance, C is the sum of A and B.
  text = ",Trips\nA,6\nB,7\nC,13\nD,20\nNorth,46\nE,9\n"
  expect parse(text, plain) fails Problem.unnamed_subtotal(:row, "North")
  named = text + "Airport,3\nAirport subtotal,3\n"
  expect parse(named, plain) fails Problem.named_subtotal(:row, "Airport subtotal")
  expect parse(named, Options { not_totals: true }).height() == 8
  expect parse(",Total trips\nHill,7\nPort,12\n", plain).counts == [[7], [12]]
}

test "a subtotal under another name isn't taken for a neighborhood" {
  (rows, problem) = each(
    ("{four_areas} / North,All,30,37", Problem.unnamed_subtotal(:row, "All")),
    ("{four_areas} / Both,Last two,29,49", Problem.unnamed_subtotal(:row, "Last two")),
    ("{four_areas} / City,All,47,62", Problem.unnamed_total(:row, "All")),
    ("{four_areas} / North,Subtotal,30,37", Problem.named_subtotal(:row, "Subtotal")),
    ("{four_areas} / North total,All,30,37", Problem.district_named_as_subtotal("North total")),
  )
  expect parse(by_district(rows), with_districts) fails Problem(found) and found == problem
  expect parse(by_district(rows), Options { districts: true, not_totals: true }).row_names.size >= 7
}

// The text of a table whose rows, or else whose columns, are these lines.
fn text_of(axis: Axis, names: [Text], lines: [List<Count>]) -> Text {
  header: List<Text> = [""] + List.filled_by(lines[0].size, at => "Other {at}")
  var cells: List<List<Text>> = [header]
  for at, line in lines { cells.push([names[at]] + line.map(count => "{count}")) }
  if axis is :column {
    cells = List.filled_by(cells[0].size, at => cells.map(row => row[at]))
  }

  cells.map(row => row.join(",") + "\n").join("")
}

test "a subtotal before or after its group is never taken for a category" (seed: u64) {
  var rng = random.new(seed)
  for draft in random_drafts(seed, 10, side: 7) {
    var lines = copy draft.survey.counts, names = copy draft.survey.row_names
    start = rng.below(lines.size)
    end = start + 1 + rng.below(lines.size - start)
    subtotal = sum_of(lines[start..end], draft.survey.width())

    // The subtotal of an empty group, or of one category among others, can only be told by name.
    is_plain = subtotal.sum() > 0 and (end - start >= 2 or lines.size == 1)
    at = if rng.below(2) == 0 { start } else { end }
    lines.insert(at, subtotal)
    names.insert(at, if is_plain { "North" } else { "North Total" })
    expect parse(text_of(Axis.all[rng.below(2)], names, lines), plain) fails _
  }
}

test "a category is only refused if some of the others do add up to it" (seed: u64) {
  for draft in random_drafts(seed, 10, side: 6) {
    (names, lines) = (draft.survey.row_names, draft.survey.counts)
    read_in = parse(text_of(:row, names, lines), plain) catch _ {
      turned = List.filled_by(lines[0].size, at => lines.map(line => line[at]))
      expect has_sum_of_others(lines) or has_sum_of_others(turned)
      continue
    }

    expect read_in.counts == lines
  }
}

fn has_sum_of_others(lines: [List<Count>]) -> Bool {
  for at, line in lines {
    var groups: List<List<List<Count>>> = [[]]
    for other_at, other in lines {
      if other_at != at { groups.append(groups.map(group => group + [other])) }
    }

    if line.sum() > 0 and groups.any(group => sum_of(group, line.size) == line) { return true }
  }

  false
}

// The lines that NOTES.md takes for the subtotal of a group beside them, found by trying every
// group. Where one of the group is just like it, it's the later of the two.
fn subtotals_in(lines: [List<Count>]) -> List<Size> {
  var found = List<Size>()
  for start in 0..lines.size {
    for end in start + 2..=lines.size {
      for at in [start - 1, end] {
        line = lines.get(at) else continue
        if line.sum() == 0 or line != sum_of(lines[start..end], line.size) { continue }
        alike = lines[start..end].find(line).map(offset => start + offset) else at
        found.push(max(at, alike))
      }
    }
  }

  found
}

type Layout = rows | columns | neighborhoods

test "a line is taken for a subtotal just when it's the sum of two or more beside it" (seed: u64) {
  var rng = random.new(seed)
  for _ in 0..20 {
    // Zeros and repeats are common. The first two keep any sum of all the others out of it.
    likely: List<List<Count>> = [[0, 0], [0, 0], [5, 0], [0, 7], [5, 7], [10, 7]]
    var lines: List<List<Count>> = [[100, 300], [200, 500]]
    for _ in 0..rng.below(7) {
      lines.insert(rng.below(lines.size + 1), likely[rng.below(6)])
    }

    names = List.filled_by(lines.size, at => "Line {at}")
    expected = subtotals_in(lines).map(at => names[at])
    _ = match Layout.all[rng.below(3)] {
      :rows => parse(text_of(:row, names, lines), plain)
      :columns => parse(text_of(:column, names, lines), plain)
      :neighborhoods => parse(
        text_of(:row, names, lines).lines().map(line => "North,{line}\n").join(""),
        with_districts,
      )
    } catch problem {
      expect problem is :unnamed_subtotal(_, name) and expected.has(name)
      continue
    }

    expect expected.is_empty()
  }
}
