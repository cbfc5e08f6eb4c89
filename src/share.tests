import ./reading

fn modes() -> Table {
  reading.parse("N,Car,Vélo,Walk,Total\nHill,55,10,20,85\nPort,28,8,12,48", reading.Options {})
}

test "the heading has the survey's spelling and order, and each name once" {
  expect Share.of(modes(), ["walk", "VÉLO", " Walk "])
    == Share { heading: "Vélo + Walk %", columns: [1, 2] }
  expect Share.of(modes(), []) is none
}

test "only a column of counts can be named" {
  name: Text = each("Tram", "Total", "N", "Hill", "Velo", "Car & Walk", "")
  expect Share.of(modes(), ["Car", name]) fails UnknownColumn { name }
}

test "Totals is refused even where it's the only column" {
  survey = reading.parse("N,Totals\nHill,9", reading.Options {})
  expect Share.of(survey, ["totals"]) fails UnknownColumn { name: "totals" }
}

test "a percentage has one decimal place, and an exact half goes up" {
  (part, total, text) = each(
    (5, 80, "6.3"),
    (20, 60, "33.3"),
    (20, 30, "66.7"),
    (0, 12, "0.0"),
    (9, 9, "100.0"),
    (1, 2000, "0.1"),
    (1, 2001, "0.0"),
    (1999, 2000, "100.0"),
    (0, 0, ""),
    (49_999_999_999_999_999, 800_000_000_000_000_000, "6.2"),
    (50_000_000_000_000_000, 800_000_000_000_000_000, "6.3"),
    (1_000_000_000_000_000_000, 1_000_000_000_000_000_000, "100.0"),
  )
  expect Percentage.of(part, total).text() == text
}
