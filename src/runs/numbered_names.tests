// Counts that could pass for names, and --numbered-names.
import random
import server/scenarios { read_file }
import ../main { expect_export, press, published, quit, refusal, start, with_machine, write_table }

test "a table with no heading row is refused" with scenarios {
  with_machine(() => {
    write_table("Harbor,164,41,3 / Millbrook,301,27,19 / Northgate,275,63,48")
    message = refusal(each("", "--not-totals"))
    expect message.contains("first row") and message.contains("--numbered-names")
    expect published() is none and read_file("private/record.txt") is none
  })
}

test "a table with no column of names is refused" with scenarios {
  with_machine(() => {
    write_table("Car,Bus,Rail / 3,41,17 / 301,27,19 / 275,63,48")
    message = refusal()
    expect message.contains("first column") and message.contains("--numbered-names")
  })
}

test "a small count never passes for a name, and no other table is stopped for that" (seed: u64)
    with scenarios {
  with_machine(() => {
    // A block of bare counts, in which repeats are common. Any name that it has is added below.
    var rng = random.new(seed)
    (height, width, threshold) = (2 + rng.below(3), 2 + rng.below(3), 2 + rng.below(9))
    counts = List.filled_by(height, _ => List.filled_by(width, _ => rng.below(16)))
    spellings =
      counts.map(row => row.map(count => ["{count}", " {count} ", "0{count}"][rng.below(3)]))
    var cells = copy spellings
    (has_column_name, has_row_name) = (rng.below(3) == 0, rng.below(3) == 0)
    if has_column_name {
      cells[0][1 + rng.below(width - 1)] = ["Car", "3+", "-1"][rng.below(3)]
    }

    if has_row_name {
      cells[1 + rng.below(height - 1)][0] = ["Hill", "1.5", "+2"][rng.below(3)]
    }

    leaks_row = not has_column_name and counts[0][1..].any(count => 1 <= count < threshold)
    leaks_column = not has_row_name and counts[1..].any(row => 1 <= row[0] < threshold)
    write_table(cells.map(row => row.join(",")).join(" / "))
    message = refusal("--threshold {threshold} {["", "--not-totals"][rng.below(2)]}")
    expect message.contains("--numbered-names") == (leaks_row or leaks_column)
    expect message.contains("first row") == leaks_row
    expect message.contains("first column") == (leaks_column and not leaks_row)
  })
}

const zones = "Zone,1,2 / 1,10,20 / 2,30,45"

test "--numbered-names accepts numbered zones, and turns off no other check" with scenarios {
  with_machine(() => {
    write_table("{zones} / 3,40,65")
    expect refusal("--numbered-names").contains("the row 3 is the sum of")
    write_table("{zones} / 2,7,9")
    expect refusal("--numbered-names").contains("two categories are called 2")
    write_table(zones)
    expect refusal().contains("--numbered-names")
    expect_export(start("--numbered-names"), [
      "Zone,1,2,Total",
      "1,10,20,30",
      "2,30,45,75",
      "Total,40,65,105",
    ])
  })
}

test "a saved review of numbered zones needs --numbered-names again, and loses nothing"
    with scenarios {
  with_machine(() => {
    write_table("Zone,1,2 / 1,3,20 / 2,30,45")
    first = start("--numbered-names")
    press(first, "\rCheapest\r", "Ready to export")
    quit(first)

    expect refusal().contains("--numbered-names")
    press(start("--numbered-names"), "u", "Reason: Cheapest")
  })
}

test "numbers are names if none is small, or if there's a word among them" with scenarios {
  with_machine(() => {
    years = "Area,2019,2023 / 7,10,20 / 12,30,45"
    write_table(years)
    expect refusal("--threshold 10").contains("first column")
    write_table(each(years, "Area,1,2,3+ / Hill,10,20,7 / Port,30,45,9"))
    press(start(), "", "Ready to export")
  })
}
