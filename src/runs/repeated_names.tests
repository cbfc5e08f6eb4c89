// Names that the published table would have twice.
import csv
import io
import server/scenarios { main_host }
import ../main { expect_export, press, published, quit, refusal, start, with_machine, write_table }
import ../screens { down, escape, right }

const own_percentages = "N,Bus %,Bus / Hill,10,30 / Port,20,45"

test "a category with the name of one that the export adds has to be renamed" with scenarios {
  with_machine(() => {
    (survey, options, named) = each(
      ("N,Total / Hill,10 / Port,20", "", "the column Total"),
      ("N,Car,Bus / Total,10,20", "", "the row Total"),
      ("D,N,TOTAL / North,Hill,10 / North,Port,20", "--districts", "the column TOTAL"),
      (own_percentages, "--share Bus", "the column Bus %"),
    )
    write_table(survey)
    message = refusal("{options} {each("", "--not-totals")}".trim())
    expect message.contains(named) and message.contains("rename")
  })
}

test "the corner may be Total, and a row may have the share's heading" with scenarios {
  with_machine(() => {
    write_table("Total,Car,Bus / Bus %,10,20 / Port,30,45")
    expect_export(start("--share Bus"), [
      "Total,Car,Bus,Total,Bus %",
      "Bus %,10,20,30,66.7",
      "Port,30,45,75,60.0",
      "Total,40,65,105,61.9",
    ])
  })
}

test "a column that's named like a share only stops a run with --share, even of a saved review"
    with scenarios {
  with_machine(() => {
    write_table(own_percentages)
    program = start()
    expect_export(program, [
      "N,Bus %,Bus,Total", "Hill,10,30,40", "Port,20,45,65", "Total,30,75,105",
    ])
    quit(program)
    expect refusal("--share Bus").contains("the column Bus %")
  })
}

test "a column with the share's heading is refused before any folder is made, and once merged away"
    with scenarios {
  with_machine(() => {
    write_table("N,Bus %,Bus,Car / Hill,2,30,50 / Port,7,45,70")
    expect refusal("--share Tram").contains("--share Tram:")
    expect refusal("--share Bus").contains("the column Bus %")
    expect not main_host().run_function(() => io.exists("private"))

    program = start()
    press(program, "m{right}{down}\rwhy\r", "Saved: Merge the columns Bus % and Car.")
    quit(program)
    expect refusal("--share Bus")
      == "too-few: the column Bus % has the name of the one that --share adds, so rename it\n"
    expect_export(start(), [
      "N,Bus % & Car,Bus,Total",
      "Hill,52,30,82",
      "Port,77,45,122",
      "Total,129,75,204",
    ])
  })
}

// Each of these is a table's rows or its columns. They're like the names that an export adds.
const risky_names: List<List<Text>> = [
  ["Total"],
  ["TOTAL"],
  ["Totals"],
  ["Grand total"],
  ["Bus %"],
  ["Bus", "bus %"],
  ["Bus", "Car", "Bus + Car %"],
  ["Bus", "Car", "Car + Bus %"],
]

fn has_repeat(names: [Text]) -> Bool {
  Set.of(names.map(name => name.lower_ascii())).size < names.size
}

test "a table is asked for a new name just when its export would repeat one" (
  choices: (u8, u8),
  is_shared: (Bool, Bool),
) with scenarios {
  with_machine(() => {
    rows = risky_names[Int(choices.0) % risky_names.size]
    columns = risky_names[Int(choices.1) % risky_names.size]
    named = columns.filter(name => name == "Bus" and is_shared.0 or name == "Car" and is_shared.1)
    options = "--not-totals" + named.map(name => " --share {name}").join("")
    body = rows.map(name => name + ",10".repeat(columns.size))
    write_table("N,{columns.join(",")} / {body.join(" / ")}")

    share: List<Text> = if named.is_empty() { [] } else { ["{named.join(" + ")} %"] }
    (first_column, first_row) = (rows + ["Total"], columns + ["Total"] + share)
    if has_repeat(first_column) or has_repeat(first_row) {
      expect refusal(options).contains("rename")
      return
    }

    press(start(options), "ey", "Exported")
    lines = csv.rows(published() else "", ',')
    expect lines[0][1..] == first_row and lines[1..].map(line => line[0]) == first_column
  })
}

test "no merge gives a column the share's heading, even one that was saved without --share"
    with scenarios {
  with_machine(() => {
    // The first two columns would merge into the heading of the third's share.
    write_table("N,A,B %,A & B,C / Hill,2,1,30,50 / Port,7,9,45,70")
    share = `--share "A & B"`
    first = start(share)
    press(first, "m{right}", "There's already a column called A & B %")
    press(first, escape, "q quit")
    quit(first)

    // An undo would bring that column back, even once it has been merged again.
    second = start()
    press(second, "m{right}\rwhy\r", "Saved: Merge the columns A and B %.")
    if each(true, false) {
      press(second, "m{right}\rwhy\r", "Merge the columns A & B % and")
    }

    quit(second)
    expect refusal(share).contains("A & B %")
  })
}
