import random
import ./model { random_districts, random_drafts }
import ./reading { Options, plain, with_districts }

test "a table is read with its names trimmed, and blank rows skipped" {
  expect reading.parse(
    "\u{feff}Area, Car ,Bus\r\n\"Hill, East\", 7,0\r\n,,\r\nPort,12,3\r\n",
    plain,
  )
    == Table {
      heading: "Area",
      row_names: ["Hill, East", "Port"],
      column_names: ["Car", "Bus"],
      counts: [[7, 0], [12, 3]],
    }
}

test "semicolons and tabs separate cells too" {
  separator = each(";", "\t")
  expect reading.parse(",Car,Bus\nHill,7,0\n".replace(",", separator), plain).counts == [[7, 0]]
}

test "where the guess makes no table, the first separator that does is taken" {
  // A tab before a count is trimmed, so commas and tabs both make a table of this.
  expect reading.parse("N;a;b;c,\tCar\nHill;a;b;c,\t7\n", plain).row_names == ["Hill;a;b;c"]
}

test "a table's other faults are found with its own separator, if one gives it counts" {
  heading = "N,Car; a; b,Bus; a; b\n"
  expect reading.parse(
    "{heading}Hill; a; b,7,8\nPort; a; b,5,6\n,9,9\n",
    plain,
  ) fails Problem.blank_name(4)
  expect reading.parse(
    "{heading}Hill; a; b,7,8\nPort; a; b,5,x\n",
    plain,
  ) fails Problem.wrong_width(2)
}

test "the earliest fault is reported, be it a blank name or not" {
  (text, problem) = each(
    (",Car, \nHill,7,x\n", Problem.blank_name(1)),
    (",Car\n,7\nPort,x\n", Problem.blank_name(2)),
    (",Car\n,x\n", Problem.blank_name(2)),
    (",Car\nHill,x\n,7\n", Problem.not_a_count(2, "Car")),
    (",Car\n,7,8\n", Problem.wrong_width(2)),
  )
  expect reading.parse(text, plain) fails Problem(found) and found == problem
  expect reading.parse("D,N,Car\n,,x\n", with_districts) fails Problem.blank_district(2)
}

test "a cell that isn't a count is refused" {
  cell = each("", "-1", "+1", "1.5", "x", "<5", "\"1,200\"", "99999999999999999999")
  expect reading.parse(",Car,Bus\nHill,7,0\nPort,1,{cell}\n", plain) fails Problem.not_a_count(
    3,
    "Bus",
  )
}

test "a table of the wrong shape is refused" {
  expect reading.parse(each("", "Area\nHill\n", "Area,Car\n"), plain) fails Problem.no_counts
  expect reading.parse(",Car,Bus\nHill,7\n", plain) fails Problem.wrong_width(2)
  expect reading.parse(",Car,Bus\nHill,7,1\nPort,7,1,2\n", plain) fails Problem.wrong_width(3)
  expect reading.parse(",Car\n\"Hill,7\n", plain) fails Problem.not_csv(_)
}

test "counts whose sum would overflow are refused" {
  expect reading.parse(",Car,Bus\nHill,{max_grand_total},0\n", plain).grand_total()
    == max_grand_total
  expect reading.parse(",Car,Bus\nHill,{max_grand_total},1\n", plain) fails Problem.too_large
  expect reading.parse(
    ",Car,Bus\nHill,{Int.max_value()},{Int.max_value()}\n",
    plain,
  ) fails Problem.too_large
}

test "a table is read whatever other separators are in all of its names" (seed: u64) {
  var rng = random.new(seed)
  for draft in random_drafts(seed, 5) + random_districts(seed, 5) {
    var marks: List<Text> = [",", ";", "\t", "|"], expected = copy draft.survey
    separator = marks.remove(rng.below(4))
    (across, down) = (random_ending(edit rng, marks), random_ending(edit rng, marks))
    expected.column_names = expected.column_names.map(name => name + across)
    expected.row_names = expected.row_names.map(name => name + down)

    corner: List<Text> = if expected.has_districts() { ["", ""] } else { [""] }
    var lines: List<List<Text>> = [corner + expected.column_names]
    for row, counts in expected.counts {
      if expected.is_subtotal(row) { continue }
      names = [expected.sum_row(row), row].filter_map(
        at => expected.row_names.get(at).map(name => Text(name))
      )
      lines.push(names + counts.map(count => "{count}"))
    }

    text = lines.map(line => line.join(separator)).join("\n")
    expect reading.parse(text, Options { districts: expected.has_districts(), not_totals: true })
      == expected
  }
}

// Such as "; CA; CA".
fn random_ending(edit rng: random.Rng, marks: [Text]) -> Text {
  List.filled_by(rng.below(4), _ => "{marks[rng.below(marks.size)]} CA").join("")
}
