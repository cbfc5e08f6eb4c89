// These tests run the real main on a simulated machine.
import csv
import random
import extra/tui
import server/scenarios {
  HostProcess, becomes_true, main_host, read_file, remove_file, run_command, start_command,
  write_file,
}
import ./screens { ShownOffer, down, escape, left, offers_on, right, unwrapped, up }

const trips_example: Str = embed "../examples/trips.csv"
const districts_example: Str = embed "../examples/districts.csv"
const shares_example: Str = embed "../examples/shares.csv"
const usual_files = "trips.csv --out public.csv --private private"
const bike_and_walk = "--share Bike --share Walk"
const folder_moved = "the private folder was moved or replaced"

// The survey is examples/trips.csv, until a test writes another.
fn with_machine(scene: fn()) {
  scenarios.run(main, autostart: false, files: [("trips.csv", trips_example.bytes)], scene)
}

// Replaces the survey's file. In `survey`, " / " separates the lines.
fn write_table(survey: Str) { write_file("trips.csv", survey.replace(" / ", "\n")) }

fn start(options: Str = "") -> HostProcess {
  program = start_command("{usual_files} {options}".trim(), has_terminal: true)
  press(program, "", "Too Few to Publish")
  program
}

// Returns what the program prints when it refuses to start.
fn refusal(options: Str = "", files: Str = usual_files) -> Text {
  outcome = run_command("{files} {options}".trim())
  expect outcome.exit_code == 1
  outcome.stderr
}

fn screen(program: HostProcess) -> Text {
  var pane = tui.Pane.new(80, 24, 0)
  _ = pane.push(program.terminal_output().bytes)
  pane.frame(0).text()
}

// Types the keys, and waits for the screen to show the text.
fn press(program: HostProcess, keys: Str, expected: Str) {
  program.type_text(keys)
  expect becomes_true(5s, () => screen(program).contains(expected))
}

fn quit(program: HostProcess) {
  program.type_text("q")
  expect program.wait_for_exit(5s) == 0
}

fn kill(program: HostProcess) {
  program.signal(:kill)
  _ = program.wait_for_exit(5s)
}

fn published() -> Text? { read_file("public.csv")?.replace("\r", "") }

// Exports, and expects these lines in the published file and in the record's copy of it.
fn expect_export(program: HostProcess, lines: [Text]) {
  press(program, "ey", "Exported")
  expect published() == "{lines.join("\n")}\n"
  expect read_file("private/record.txt")?.ends_with("  {lines.join("\n  ")}\n\n") == true
}

// The reasons of the decisions that are saved in this folder.
fn saved_reasons(folder: Str) -> List<Text> {
  lines = (read_file("{folder}/decisions.json") else "").lines()
  lines.filter_map(line => line.cut_text(`"reason": "`).1.map(rest => Text(rest.cut('"').0)))
}

fn rename(from: Path, to: Path) { main_host().run_function(() => io.rename(from, to)) }

test "q quits, and Ctrl-C isn't a success" with scenarios {
  with_machine(() => {
    (key, code) = each(("q", 0), ("\x03", 130))
    program = start()
    program.type_text(key)
    expect program.wait_for_exit(5s) == code
  })
}

test "it says why it can't start" with scenarios {
  with_machine(() => {
    expect refusal().contains("can't use the terminal")
    expect refusal(files: usual_files.replace("trips", "none")).contains("no such file")
    write_table(",Car / Hill,few")
    expect refusal() == "too-few: trips.csv: line 2 needs a count under Car, in digits alone\n"
  })
}

test "a decision outlives a kill" with scenarios {
  with_machine(() => {
    first = start()
    press(first, "{right}\rCheapest\r", "5 given away")
    kill(first)

    expect refusal("--threshold 10").contains("needs --threshold 5")
    press(start(), "u", "Reason: Cheapest")
  })
}

test "two reviews can't share a private folder" with scenarios {
  with_machine(() => {
    first = start()
    expect refusal() == "too-few: another review is using the private folder\n"
    press(first, "{right}\rCheapest\r", "5 given away")
  })
}

test "it won't write over the survey, or mix the public file with the private ones" with scenarios {
  with_machine(() => {
    expect refusal(files: "trips.csv --out ./trips.csv --private private")
      .contains("survey's own file")
    expect refusal(files: "trips.csv --out public.csv --private .")
      .contains("can't be in the private")
    expect refusal(files: "trips.csv --out p/record.txt --private p")
      .contains("can't be in the private")
    write_file("p/record.txt", trips_example)
    expect refusal(files: "p/record.txt --out public.csv --private p").contains("survey's own file")
  })
}

test "the example is reviewed and exported" with scenarios {
  with_machine(() => {
    program = start()
    press(program, "e", "Export refused: 7 small counts")
    press(program, "m{up}{up}\rBoth are on the ridge\r", "4 given away")
    press(program, "{down}{down}{down}\rOne loop covers all four\r", "Ready to export")
    expect_export(program, [
      "Neighborhood,Car,Bus,Rail,Bike,Walk,Ferry,Total",
      "Old Town,212,96,71,38,143,12,572",
      "Harbor,164,x,x,17,58,46,329",
      "Millbrook,301,27,x,x,22,0,371",
      "Northgate,275,63,48,11,35,6,438",
      "Orchard Hill & Quarry Road,191,x,0,x,15,0,211",
      "Riverside,143,52,26,29,61,21,332",
      "University,67,118,84,132,190,9,600",
      "Total,1353,401,251,230,524,94,2853",
    ])
    expect read_file("private/record.txt")?.contains("Reason: Both are on the ridge") == true
    expect read_file("trips.csv") == trips_example
  })
}

test "--threshold decides what's hidden in the exported file" with scenarios {
  with_machine(() => {
    // Each pair of columns is a loop, and each threshold hides one more pair.
    counts = "1,1,2,4,5,9,10,30"
    write_table(",a,b,c,d,e,f,g,h / A,{counts} / B,{counts} / C,20,20,20,20,20,20,20,20")
    (options, small, shown) = each(
      ("--threshold 2", "counts of 1.", "x,x,2,4,5,9,10,30"),
      ("", "counts of 1 to 4.", "x,x,x,x,5,9,10,30"),
      ("--threshold 10", "counts of 1 to 9.", "x,x,x,x,x,x,10,30"),
    )
    expect_export(start(options), [
      ",a,b,c,d,e,f,g,h,Total",
      "A,{shown},62",
      "B,{shown},62",
      "C,20,20,20,20,20,20,20,20,160",
      "Total,22,22,24,28,30,38,40,80,284",
    ])
    expect read_file("private/record.txt")?.contains("Too few to publish: {small}") == true
  })
}

test "--threshold holds through a merge, an undo and a restart" with scenarios {
  with_machine(() => {
    write_table(",a,b,c / A,3,20,41 / B,6,30,50 / C,60,70,80")
    first = start("--threshold 10")
    press(first, "m\rNeighbors\r", "A & B / a is 9")
    press(first, "\rA slip\r", "Ready to export")
    press(first, "uy", "Taken back")
    press(first, "e", "Export refused: 1 small count")
    kill(first)

    // At the default threshold, the 9 would be published.
    expect refusal().contains("needs --threshold 10")
    second = start("--threshold 10")
    press(second, "e", "Export refused: 1 small count")
    expect published() is none
    press(second, "\rCheapest\r", "Ready to export")
    expect_export(second, [
      ",a,b,c,Total",
      "A & B,x,x,91,150",
      "C,x,x,80,210",
      "Total,69,120,171,360",
    ])
    record = read_file("private/record.txt") else ""
    expect record.contains("Neighbors")
      and record.contains("Cheapest")
      and not record.contains("slip")
  })
}

test "a threshold that would hide nothing is refused" with scenarios {
  with_machine(() => {
    outcome = run_command("{usual_files} --threshold {each("1", "0", "-5", "few")}")
    expect outcome.exit_code == 2 and outcome.stderr.contains("--threshold")
  })
}

test "--not-totals keeps a category that's the sum of the others, and still checks a Total"
    with scenarios {
  with_machine(() => {
    write_table(",Bus,Rail,Car,Total / Hill,7,10,17,34 / Port,12,30,42,85")
    expect refusal("--not-totals").contains("column of totals isn't the sum")

    write_table(",Bus,Rail,Car,Total / Hill,7,10,17,34 / Port,12,30,42,84")
    expect refusal().contains("the column Car is the sum of the others")
    expect_export(start("--not-totals"), [
      ",Bus,Rail,Car,Total",
      "Hill,7,10,17,34",
      "Port,12,30,42,84",
      "Total,19,40,59,118",
    ])
  })
}

test "a table whose own subtotals would give a count away is refused" with scenarios {
  with_machine(() => {
    (survey, message) = each(
      // Hill's 3 is North's 15 less Port's 12.
      (
        ",Car,Bus,Bike / Hill,20,3,4 / Port,30,12,15 / North,50,15,19 / "
          + "Mill,40,2,3 / Park,5,9,11 / South,45,11,14",
        "the row North is the sum of",
      ),
      // Hill's 3 is half of its published total.
      (",Trips,All modes / Hill,3,3 / Port,4,4 / Mill,50,50", "the column All modes is the sum of"),
    )
    write_table(survey)
    expect refusal().contains(message)
  })
}

test "an export that needed no decision still keeps its threshold" with scenarios {
  with_machine(() => {
    write_table(",a,b / A,6,7 / B,8,9")
    first = start("--threshold 10")
    press(first, "ey", "Exported")
    quit(first)

    // At the default threshold, all four would be published.
    expect refusal().contains("needs --threshold 10")
  })
}

test "a table with no heading row is refused" with scenarios {
  with_machine(() => {
    write_table("Harbor,164,41,3 / Millbrook,301,27,19 / Northgate,275,63,48")
    message = refusal(each("", "--not-totals"))
    expect message.contains("first row") and message.contains("--numbered-names")
    expect published() is none and read_file("private/record.txt") is none
  })
}

test "a table with no column of names is refused" with scenarios {
  with_machine(() => {
    write_table("Car,Bus,Rail / 3,41,17 / 301,27,19 / 275,63,48")
    message = refusal()
    expect message.contains("first column") and message.contains("--numbered-names")
  })
}

test "a small count never passes for a name, and no other table is stopped for that" (seed: u64)
    with scenarios {
  with_machine(() => {
    // A block of bare counts, in which repeats are common. Any name that it has is added below.
    var rng = random.new(seed)
    (height, width, threshold) = (2 + rng.below(3), 2 + rng.below(3), 2 + rng.below(9))
    counts = List.filled_by(height, _ => List.filled_by(width, _ => rng.below(16)))
    spellings =
      counts.map(row => row.map(count => ["{count}", " {count} ", "0{count}"][rng.below(3)]))
    var cells = copy spellings
    (has_column_name, has_row_name) = (rng.below(3) == 0, rng.below(3) == 0)
    if has_column_name {
      cells[0][1 + rng.below(width - 1)] = ["Car", "3+", "-1"][rng.below(3)]
    }

    if has_row_name {
      cells[1 + rng.below(height - 1)][0] = ["Hill", "1.5", "+2"][rng.below(3)]
    }

    leaks_row = not has_column_name and counts[0][1..].any(count => 1 <= count < threshold)
    leaks_column = not has_row_name and counts[1..].any(row => 1 <= row[0] < threshold)
    write_table(cells.map(row => row.join(",")).join(" / "))
    message = refusal("--threshold {threshold} {["", "--not-totals"][rng.below(2)]}")
    expect message.contains("--numbered-names") == (leaks_row or leaks_column)
    expect message.contains("first row") == leaks_row
    expect message.contains("first column") == (leaks_column and not leaks_row)
  })
}

const zones = "Zone,1,2 / 1,10,20 / 2,30,45"

test "--numbered-names accepts numbered zones, and turns off no other check" with scenarios {
  with_machine(() => {
    write_table("{zones} / 3,40,65")
    expect refusal("--numbered-names").contains("the row 3 is the sum of")
    write_table("{zones} / 2,7,9")
    expect refusal("--numbered-names").contains("two categories are called 2")
    write_table(zones)
    expect refusal().contains("--numbered-names")
    expect_export(start("--numbered-names"), [
      "Zone,1,2,Total",
      "1,10,20,30",
      "2,30,45,75",
      "Total,40,65,105",
    ])
  })
}

test "a saved review of numbered zones needs --numbered-names again, and loses nothing"
    with scenarios {
  with_machine(() => {
    write_table("Zone,1,2 / 1,3,20 / 2,30,45")
    first = start("--numbered-names")
    press(first, "\rCheapest\r", "Ready to export")
    quit(first)

    expect refusal().contains("--numbered-names")
    press(start("--numbered-names"), "u", "Reason: Cheapest")
  })
}

test "numbers are names if none is small, or if there's a word among them" with scenarios {
  with_machine(() => {
    years = "Area,2019,2023 / 7,10,20 / 12,30,45"
    write_table(years)
    expect refusal("--threshold 10").contains("first column")
    write_table(each(years, "Area,1,2,3+ / Hill,10,20,7 / Port,30,45,9"))
    press(start(), "", "Ready to export")
  })
}

test "a mistyped --out is refused at the start, and isn't taken for an export later"
    with scenarios {
  with_machine(() => {
    write_table("N,Car,Bus / A,10,20 / B,30,45")
    write_file("site/index.html", "")
    (out, why) =
      each(("sight/public.csv", "is in a folder that doesn't exist"), ("site", "is a folder"))
    expect refusal(files: "trips.csv --out {out} --private private")
      == "too-few: --out {why}: {out}\n"
    expect read_file("private/record.txt") is none

    program = start()
    press(program, "e", "Export the table?")
    expect not screen(program).contains("compare the two")
  })
}

// As the program wrote it before it knew of districts.
const saved_without_districts = """
  \{
    "table_sha256": "a0f626e74ad91bcf961dbf2bc77f368978128395b3311b85bf664748e3379a33",
    "threshold": 5,
    "decisions": [\{
      "action": \{"hide": \{
        "protects": \{"row": 0, "column": 1},
        "cells": [\{"row": 0, "column": 0}, \{"row": 2, "column": 0}, \{"row": 2, "column": 1}]
      }},
      "reason": "Cheapest",
      "at": "2027-01-07T22:23:26.190453Z"
    }]
  }
  """

test "a review that was saved before there were districts resumes" with scenarios {
  with_machine(() => {
    write_table("N,Car,Bus / Hill,10,3 / Port,20,30 / Mill,8,6 / Ford,9,19")
    write_file("private/decisions.json", saved_without_districts)
    program = start()
    press(program, "", "Ready to export")
    expect_export(program, [
      "N,Car,Bus,Total",
      "Hill,x,x,13",
      "Port,20,30,50",
      "Mill,x,x,14",
      "Ford,9,19,28",
      "Total,47,58,105",
    ])
  })
}

const all_large =
  "District,Area,Car,Bus / North,Hill,10,7 / South,Mill,8,6 / North,Port,20,30 / South,Ford,9,19"

const one_small =
  "District,Area,Car,Bus / North,Hill,10,3 / North,Port,20,30 / South,Mill,8,6 / South,Ford,9,19"

test "districts are gathered and get subtotals, and the published file reads back" with scenarios {
  with_machine(() => {
    write_table(all_large)
    first = start("--districts")
    press(first, "", "Ready to export")
    expect_export(first, [
      "District,Area,Car,Bus,Total",
      "North,Hill,10,7,17",
      "North,Port,20,30,50",
      "North,Total,30,37,67",
      "South,Mill,8,6,14",
      "South,Ford,9,19,28",
      "South,Total,17,25,42",
      "Total,Total,47,62,109",
    ])
    quit(first)

    again =
      start_command("public.csv --districts --out again.csv --private other", has_terminal: true)
    press(again, "", "Ready to export")
    press(again, "ey", "Exported")
    expect read_file("again.csv") == read_file("public.csv")
  })
}

test "an offer that a subtotal would undo isn't made" with scenarios {
  with_machine(() => {
    write_table(one_small)
    program = start("--districts")
    press(program, "", "1 given away")
    expect offers_on(screen(program))[0]
      == ShownOffer { figures: "63 1 0 to 13", cells: "Hill / Car, Port / Car, Port / Bus" }
    expect not offers_on(screen(program)).any(offer => offer.figures.starts_with("27 "))
    press(program, "\rCheapest\r", "Ready to export")
    expect_export(program, [
      "District,Area,Car,Bus,Total",
      "North,Hill,x,x,13",
      "North,Port,x,x,50",
      "North,Total,30,33,63",
      "South,Mill,8,6,14",
      "South,Ford,9,19,28",
      "South,Total,17,25,42",
      "Total,Total,47,58,105",
    ])
  })
}

test "subtotals give away small counts that would protect each other" with scenarios {
  with_machine(() => {
    write_table(
      "District,Area,Car,Bus / North,Hill,2,3 / North,Port,20,30 / South,Mill,4,1 / South,Ford,9,19"
    )
    program = start("--districts")
    press(program, "e", "Export refused: 4 small counts")
    expect screen(program).contains("North total / Car: subtotal 22 − visible 20 = 2 hidden.")
    expect screen(program).contains("so it's 2.")
    expect offers_on(screen(program))[0]
      == ShownOffer { figures: "52 2 0 to 5", cells: "Port / Car, Port / Bus" }
    press(program, "\rCheapest\r", "2 given away")
    expect offers_on(screen(program))[0]
      == ShownOffer { figures: "30 2 0 to 5", cells: "Ford / Car, Ford / Bus" }
    press(program, "\rCheapest\r", "Ready to export")
  })
}

test "a small subtotal is hidden, and protected across districts" with scenarios {
  with_machine(() => {
    write_table(
      "District,Area,Car,Bus / North,Hill,10,2 / North,Port,20,0 / South,Mill,8,6 / South,Ford,9,19"
    )
    program = start("--districts")
    press(program, "", "1 of 2: Hill / Bus is 2, and the totals give it away")
    press(program, right, "2 of 2: North total / Bus is 2, and the totals give it away")
    expect offers_on(screen(program))[0].figures == "102 2 0 to 8"
    press(program, "\rCheapest\r", "Ready to export")
    expect_export(program, [
      "District,Area,Car,Bus,Total",
      "North,Hill,x,x,12",
      "North,Port,20,0,20",
      "North,Total,x,x,32",
      "South,Mill,x,x,14",
      "South,Ford,9,19,28",
      "South,Total,x,x,42",
      "Total,Total,47,27,74",
    ])
    record = read_file("private/record.txt") else ""
    expect record.contains(
      "Hill / Bus (2): 0 to 5 or more\n  North total / Bus (2): 0 to 5 or more"
    )
  })
}

test "a merge of districts outlives a kill, and can be taken back" with scenarios {
  with_machine(() => {
    write_table(one_small)
    first = start("--districts")
    press(first, "m", "The row Hill")
    expect ["Port", "Mill", "Ford", "North", "South"].filter(
      name => screen(first).contains("│ {name} ")
    ) == ["Port"]
    press(first, "{right}{right}", "1 now, and 1 after this merge")
    press(first, "\rOne board\r", "Saved: Merge the districts North and South.")
    expect screen(first).contains("1 given away")
      and offers_on(screen(first))[0].figures == "27 1 0 to 9"
    kill(first)

    second = start("--districts")
    press(second, "", "1 given away")
    expect offers_on(screen(second))[0].figures == "27 1 0 to 9"
    press(second, "uy", "Taken back")
    expect offers_on(screen(second))[0].figures.starts_with("63 ")
  })
}

test "a district whose total is small has to be merged" with scenarios {
  with_machine(() => {
    write_table("District,Area,Car,Bus / North,Hill,10,7 / North,Port,20,30 / Bay,Isle,2,1")
    program = start("--districts")
    press(program, "e", "Export refused")
    expect screen(program).contains("1 of 6: Isle / Total is only 3")
    press(program, right, "2 of 6: Bay total / Total is only 3")
    press(program, "{left}m", "The district Bay")
    expect not screen(program).contains("The row")
    press(program, "\rOne board\r", "Saved: Merge the districts North and Bay.")
    press(program, "m{up}\rA ferry joins them\r", "Saved: Merge the rows Hill and Isle.")
    expect_export(program, [
      "District,Area,Car,Bus,Total",
      "North & Bay,Hill & Isle,12,8,20",
      "North & Bay,Port,20,30,50",
      "North & Bay,Total,32,38,70",
      "Total,Total,32,38,70",
    ])
    record = read_file("private/record.txt") else ""
    expect record.contains("Reason: One board") and record.contains("Reason: A ferry joins them")
  })
}

test "a table of districts is refused for a wrong subtotal or name, or without --districts"
    with scenarios {
  with_machine(() => {
    (survey, options, message) = each(
      ("{all_large} / North,Total,30,36", "--districts", "the subtotal of North"),
      (all_large.replace("North,Port", ",Port"), "--districts", "line 4 has no district"),
      (all_large.replace("Mill", "Hill"), "--districts", "two categories are called Hill"),
      (Text(all_large), "", "needs a count under Area"),
    )
    write_table(survey)
    expect refusal(options).contains(message)
  })
}

test "numbered districts need --numbered-names" with scenarios {
  with_machine(() => {
    write_table(all_large.replace("North", "1").replace("South", "2"))
    expect refusal("--districts").contains("--numbered-names")
    press(start("--districts --numbered-names"), "", "Ready to export")
  })
}

test "a review isn't resumed once a neighborhood has moved to another district" with scenarios {
  with_machine(() => {
    write_table(one_small)
    program = start("--districts")
    press(program, "\rCheapest\r", "Ready to export")
    quit(program)
    write_table(one_small.replace("North,Port", "South,Port"))
    expect refusal("--districts").contains("the review of a different table")
  })
}

test "the example of districts is reviewed and exported" with scenarios {
  with_machine(() => {
    write_table(districts_example)
    program = start("--districts")
    press(program, "{right}\rCheapest\r", "1 given away")
    press(program, "\rCheapest\r", "Ready to export")
    expect_export(program, [
      "District,Neighborhood,Car,Bus,Bike,Total",
      "North,Hill,x,x,14,26",
      "North,Port,20,0,31,51",
      "North,Total,x,x,45,77",
      "South,Mill,x,x,25,39",
      "South,Ford,9,19,12,40",
      "South,Total,x,x,37,79",
      "East,Quay,44,x,x,74",
      "East,Moor,35,x,x,60",
      "East,Total,79,43,12,134",
      "Total,Total,126,70,94,290",
    ])
  })
}

const three_areas = "N,Car,Bus,Bike,Walk / Hill,55,15,10,20 / Port,28,12,8,12 / Mill,61,14,0,5"
const few_by_bus = "N,Car,Bus,Bike,Walk / Hill,10,3,40,50 / Port,20,6,60,70"
const few_by_bike = "N,Car,Bus,Bike,Walk / Hill,35,15,2,18 / Port,44,6,9,21"

test "--share adds a column to the file, the record and the reader's view" with scenarios {
  with_machine(() => {
    write_table(three_areas)
    program = start(each(bike_and_walk, "--share walk --share Bike --share Walk"))
    expect_export(program, [
      "N,Car,Bus,Bike,Walk,Total,Bike + Walk %",
      "Hill,55,15,10,20,100,30.0",
      "Port,28,12,8,12,60,33.3",
      "Mill,61,14,0,5,80,6.3",
      "Total,144,41,18,37,240,22.9",
    ])
    press(program, "v", "Total   Bike + Walk %")
    expect screen(program)
        .lines()[2..6]
        .filter_map(line => line.words().last().map(last => Text(last)))
      == ["30.0", "33.3", "6.3", "22.9"]
  })
}

test "a row whose total is 0 has no share" with scenarios {
  with_machine(() => {
    write_table("N,Car,Bus / Hill,0,9 / Port,0,0 / Mill,12,0 / Ford,10,20")
    program = start("--share Bus")
    expect_export(program, [
      "N,Car,Bus,Total,Bus %",
      "Hill,0,9,9,100.0",
      "Port,0,0,0,",
      "Mill,12,0,12,0.0",
      "Ford,10,20,30,66.7",
      "Total,22,29,51,56.9",
    ])
  })
}

test "each district's subtotals have a share" with scenarios {
  with_machine(() => {
    write_table(all_large)
    expect_export(start("--districts --share Bus"), [
      "District,Area,Car,Bus,Total,Bus %",
      "North,Hill,10,7,17,41.2",
      "North,Port,20,30,50,60.0",
      "North,Total,30,37,67,55.2",
      "South,Mill,8,6,14,42.9",
      "South,Ford,9,19,28,67.9",
      "South,Total,17,25,42,59.5",
      "Total,Total,47,62,109,56.9",
    ])
  })
}

test "--share can be added, changed or dropped when a review is resumed" with scenarios {
  with_machine(() => {
    write_table(few_by_bus)
    first = start()
    press(first, "", "1 given away")
    expect offers_on(screen(first))[0].figures.starts_with("39 ")
    press(first, "\rCheapest\r", "Ready to export")
    quit(first)
    saved = read_file("private/decisions.json")

    for (options, added) in [
      (bike_and_walk, [",Bike + Walk %", ",87.4", ",83.3", ",84.9"]),
      ("--share Bus", [",Bus %", ",x", ",x", ",3.5"]),  // 2.9% of 103 would be Hill's 3.
      ("", ["", "", "", ""]),
    ] {
      program = start(options)
      press(program, "", "Ready to export")
      expect_export(program, [
        "N,Car,Bus,Bike,Walk,Total{added[0]}",
        "Hill,x,x,40,50,103{added[1]}",
        "Port,x,x,60,70,156{added[2]}",
        "Total,30,9,100,120,259{added[3]}",
      ])
      quit(program)
      expect read_file("private/decisions.json") == saved
    }
  })
}

test "a merged row has the share of its sums" with scenarios {
  with_machine(() => {
    write_table(few_by_bus)
    program = start(bike_and_walk)
    press(program, "m\rNeighbors\r", "Ready to export")
    expect_export(program, [
      "N,Car,Bus,Bike,Walk,Total,Bike + Walk %",
      "Hill & Port,30,9,100,120,259,84.9",
      "Total,30,9,100,120,259,84.9",
    ])
  })
}

test "--share names the survey's own columns after a merge and a kill, and doesn't undo the merge"
    with scenarios {
  with_machine(() => {
    write_table(few_by_bike)
    first = start(bike_and_walk)
    press(first, "m{right}{down}\rBoth are active\r", "Merge the columns Bike and Walk.")
    press(first, "", "Ready to export")
    kill(first)

    (options, added) = each(
      (bike_and_walk, ["Bike + Walk %", "28.6", "37.5", "33.3"]),
      ("--share Bike", ["Bike %", "x", "x", "7.3"]),
      ("--share Walk", ["Walk %", "x", "x", "26.0"]),
    )
    expect_export(start(options), [
      "N,Car,Bus,Bike & Walk,Total,{added[0]}",
      "Hill,35,15,20,70,{added[1]}",
      "Port,44,6,30,80,{added[2]}",
      "Total,79,21,50,150,{added[3]}",
    ])
  })
}

test "a share of huge counts that's just under a half is rounded down" with scenarios {
  with_machine(() => {
    counts = "750000000000000001,49999999999999999"
    write_table("N,Car,Bus / Hill,{counts}")
    expect_export(start("--share Bus"), [
      "N,Car,Bus,Total,Bus %",
      "Hill,{counts},800000000000000000,6.2",
      "Total,{counts},800000000000000000,6.2",
    ])
  })
}

test "--share stops the program at the start unless it names a column of counts" with scenarios {
  with_machine(() => {
    write_table(three_areas)
    for name in ["Tram", "Total", "N"] {
      expect refusal("--share Bike --share {name}")
        == "too-few: --share {name}: the table has no such column of counts\n"
    }

    write_table(all_large)
    expect refusal("--districts --share Area").contains("--share Area:")
  })
}

test "the example of shares is reviewed and exported" with scenarios {
  with_machine(() => {
    write_table(shares_example)
    program = start(bike_and_walk)
    press(program, "\rCheapest\r", "1 given away")
    press(program, "\rCheapest\r", "Ready to export")
    expect_export(program, [
      "Neighborhood,Car,Bus,Bike,Walk,Total,Bike + Walk %",
      "Hill,35,45,x,x,100,20.0",
      "Port,20,40,x,x,80,25.0",
      "Mill,61,x,30,x,110,x",
      "Ford,70,x,15,x,100,x",
      "Total,186,94,55,55,390,28.2",
    ])
  })
}

const one_empty_member = "N,Car,Bus,Ferry,Transit / Hill,10,2,0,2 / Mill,8,6,0,6 / Ford,9,19,0,19"

test "a subtotal is refused even if only one of its group has any trips" with scenarios {
  with_machine(() => {
    write_table(one_empty_member)
    expect refusal().contains("the column Transit is the sum of")
    write_table(
      "N,Car,Bus,Bike / Hill,10,2,30 / Park,0,0,0 / North,10,2,30 / Mill,8,6,9 / Ford,9,19,7"
    )
    expect refusal().contains("the row North is the sum of")
    write_table(
      "D,N,Car,Bus / North,Hill,10,2 / North,Park,0,0 / North,All,10,2 / South,Ford,9,19 / "
        + "South,Mill,8,6"
    )
    expect refusal("--districts").contains("the row All is the sum of")
    write_table(one_empty_member)
    press(start("--not-totals"), "", "given away")
  })
}

test "rows of zeros aren't subtotals, and nor is a row that's just like the next" with scenarios {
  with_machine(() => {
    (rows, totals) = each(
      ("Park,0,0 / Pond,0,0 / Moor,0,0", "Total,48,71,119\n"),
      ("Dale,10,20", "Total,58,91,149\n"),
    )
    write_table("N,Car,Bus / Hill,10,20 / {rows} / Port,30,45 / Mill,8,6")
    press(start(), "ey", "Exported")
    expect published()?.ends_with(totals) == true
  })
}

test "a run whose private folder was moved aside leaves the next review's decisions alone"
    with scenarios {
  with_machine(() => {
    write_table(shares_example)
    first = start()
    press(first, "\rfirst\r", "1 given away")
    rename("private", "old")
    second = start()
    press(second, "\rone\r", "1 given away")
    press(second, "\rtwo\r", "Ready to export")

    for keys in ["\rlate\r", "uy"] {
      press(first, keys, folder_moved)
      press(first, escape, "q quit")
      expect screen(first).contains("1 given away")
    }

    press(first, "r", "Reason: first")
    press(first, escape, "q quit")
    quit(first)
    quit(second)
    expect saved_reasons("private") == ["one", "two"] and saved_reasons("old") == ["first"]
    press(start(), "r", "Reason: two")
  })
}

test "a run whose private folder was moved aside exports nothing" with scenarios {
  with_machine(() => {
    write_table(shares_example)
    first = start()
    press(first, "\rfirst\r\rsecond\r", "Ready to export")
    rename("private", "old")
    if each(true, false) { _ = start() }
    press(first, "ey", folder_moved)
    expect published() is none
    expect read_file("private/record.txt") is none and read_file("old/record.txt") is none
  })
}

// A run is picked by its number. `swap` changes the private folder for the one that's set aside.
type FolderStep = start | swap | remove | decide_or_undo(u8) | export(u8)

// An open review, and the number of the folder that it started in.
data Run { program: HostProcess, folder: Int, has_decided: Bool = false }

fn every_saved_file() -> List<Text?> {
  ["private", "old"].flat_map(folder => [
    read_file("{folder}/decisions.json"),
    read_file("{folder}/record.txt"),
  ]) + [published()]
}

test "however folders are moved, a run saves just when --private leads to its own" (
  steps: List<FolderStep>,
) with scenarios {
  set_time_limit(120s)
  with_machine(() => {
    // Its small counts protect each other, so it can be exported with a merge or without.
    write_table(",a,b / A,3,3 / B,3,4 / C,20,30")
    var runs: List<Run> = [Run { program: start(), folder: 0 }]
    var in_place: Int? = 0, aside: Int? = none
    for step in steps.first_items(8) {
      match step {
        :start => if in_place is none {
          in_place = runs.size
          runs.push(Run { program: start(), folder: runs.size })
        }
        :swap => {
          if in_place is not none { rename("private", "spare") }
          if aside is not none { rename("old", "private") }
          if in_place is not none { rename("spare", "old") }
          swap(edit in_place, edit aside)
        }
        :remove => {
          main_host().run_function(() => io.remove_tree("private"))
          in_place = none
        }
        :decide_or_undo(number) | :export(number) => {
          edit run = runs[Int(number) % runs.size]
          (opening, question, keys, notice) = match (step, run.has_decided) {
            (:export(_), _) => ("e", "Export the table?", "y", "Exported")
            (_, true) => ("u", "Take back the last", "y", "Taken back")
            (_, false) => ("m\r", "Why this choice?", "why\r", "Saved")
          }

          press(run.program, opening, question)
          main_host().run_function(() => io.remove("public.csv"))
          before = every_saved_file()
          if in_place == run.folder {
            press(run.program, keys, notice)
            if step is :decide_or_undo(_) { run.has_decided = not run.has_decided }
            expect saved_reasons("private").is_empty() != run.has_decided
          } else {
            press(run.program, keys, folder_moved)
            press(run.program, escape, "q quit")
            expect every_saved_file() == before
          }
        }
      }
    }
  })
}

test "an export is refused while the survey's file holds another table, or is gone" with scenarios {
  with_machine(() => {
    write_table("N,Car,Bus / Hill,10,20 / Port,30,45")
    program = start()
    write_table("N,Car,Bus / Hill,10,2 / Port,30,45")
    press(program, "ey", "the survey has changed")
    remove_file("trips.csv")
    press(program, "y", "the survey can't be read")
    expect published() is none and read_file("private/record.txt") is none

    press(program, escape, "q quit")
    write_table("N;Car;Bus / Hill;10;20 / Port;30;45")
    expect_export(program, ["N,Car,Bus,Total", "Hill,10,20,30", "Port,30,45,75", "Total,40,65,105"])
  })
}

test "a table opens though its names hold another separator" with scenarios {
  with_machine(() => {
    (one, two) = ("Tract 1; Alameda; CA", "Tract 2; Alameda; CA")
    write_table("From,\"{one}\",\"{two}\" / \"{one}\",10,20 / \"{two}\",30,45")
    quoted = start()
    press(quoted, "ey", "Exported")
    quit(quoted)
    expected = published() else ""
    expect expected.ends_with("\nTotal,40,65,105\n")

    remove_file("public.csv")
    write_table("From,{one},{two} / {one},10,20 / {two},30,45")
    press(start(), "ey", "Exported")
    expect published() == expected
  })
}

test "names may hold commas, whichever other separator the table has" with scenarios {
  with_machine(() => {
    survey = "Tract;Car, truck, or van;Bus, tram, or rail / Hill, North;10;20 / Port, South;30;45"
    write_table(survey.replace(";", each(";", "\t", "|")))
    expect_export(start(), [
      `Tract,"Car, truck, or van","Bus, tram, or rail",Total`,
      `"Hill, North",10,20,30`,
      `"Port, South",30,45,75`,
      "Total,40,65,105",
    ])
  })
}

test "a short line is still named if no separator makes a table" with scenarios {
  with_machine(() => {
    write_table("N,Car,Bus / Hill,10,20 / Port,30")
    expect refusal().contains("line 3 doesn't have as many")
  })
}

const own_percentages = "N,Bus %,Bus / Hill,10,30 / Port,20,45"

test "a category with the name of one that the export adds has to be renamed" with scenarios {
  with_machine(() => {
    (survey, options, named) = each(
      ("N,Total / Hill,10 / Port,20", "", "the column Total"),
      ("N,Car,Bus / Total,10,20", "", "the row Total"),
      ("D,N,TOTAL / North,Hill,10 / North,Port,20", "--districts", "the column TOTAL"),
      (own_percentages, "--share Bus", "the column Bus %"),
    )
    write_table(survey)
    message = refusal("{options} {each("", "--not-totals")}".trim())
    expect message.contains(named) and message.contains("rename")
  })
}

test "a column that's named like a share only stops a run with --share, even of a saved review"
    with scenarios {
  with_machine(() => {
    write_table(own_percentages)
    program = start()
    expect_export(program, [
      "N,Bus %,Bus,Total", "Hill,10,30,40", "Port,20,45,65", "Total,30,75,105",
    ])
    quit(program)
    expect refusal("--share Bus").contains("the column Bus %")
  })
}

// Each of these is a table's rows or its columns. They're like the names that an export adds.
const risky_names: List<List<Text>> = [
  ["Total"],
  ["TOTAL"],
  ["Totals"],
  ["Grand total"],
  ["Bus %"],
  ["Bus", "bus %"],
  ["Bus", "Car", "Bus + Car %"],
  ["Bus", "Car", "Car + Bus %"],
]

fn has_repeat(names: [Text]) -> Bool {
  Set.of(names.map(name => name.lower_ascii())).size < names.size
}

test "a table is asked for a new name just when its export would repeat one" (
  choices: (u8, u8),
  is_shared: (Bool, Bool),
) with scenarios {
  with_machine(() => {
    rows = risky_names[Int(choices.0) % risky_names.size]
    columns = risky_names[Int(choices.1) % risky_names.size]
    named = columns.filter(name => name == "Bus" and is_shared.0 or name == "Car" and is_shared.1)
    options = "--not-totals" + named.map(name => " --share {name}").join("")
    body = rows.map(name => name + ",10".repeat(columns.size))
    write_table("N,{columns.join(",")} / {body.join(" / ")}")

    share: List<Text> = if named.is_empty() { [] } else { ["{named.join(" + ")} %"] }
    (first_column, first_row) = (rows + ["Total"], columns + ["Total"] + share)
    if has_repeat(first_column) or has_repeat(first_row) {
      expect refusal(options).contains("rename")
      return
    }

    press(start(options), "ey", "Exported")
    lines = csv.rows(published() else "", ',')
    expect lines[0][1..] == first_row and lines[1..].map(line => line[0]) == first_column
  })
}

test "no merge gives a column the share's heading, even one that was saved without --share"
    with scenarios {
  with_machine(() => {
    // The first two columns would merge into the heading of the third's share.
    write_table("N,A,B %,A & B,C / Hill,2,1,30,50 / Port,7,9,45,70")
    share = `--share "A & B"`
    first = start(share)
    press(first, "m{right}", "There's already a column called A & B %")
    press(first, escape, "q quit")
    quit(first)

    // An undo would bring that column back, even once it has been merged again.
    second = start()
    press(second, "m{right}\rwhy\r", "Saved: Merge the columns A and B %.")
    if each(true, false) {
      press(second, "m{right}\rwhy\r", "Merge the columns A & B % and")
    }

    quit(second)
    expect refusal(share).contains("A & B %")
  })
}

test "a survey that's saved again with totals is the same table only if they're right"
    with scenarios {
  with_machine(() => {
    write_table("N,Car,Bus / Hill,10,20 / Port,30,45")
    program = start()
    write_table("N,Car,Bus,Total / Hill,10,20,30 / Port,30,45,76")
    press(program, "ey", "the survey has changed")
    press(program, escape, "q quit")
    write_table("N,Total,Car,Bus / Total,105,40,65 / Hill,30,10,20 / Port,75,30,45")
    expect_export(program, ["N,Car,Bus,Total", "Hill,10,20,30", "Port,30,45,75", "Total,40,65,105"])
  })
}

test "a survey's rows may be saved in another order only if they're published in the same one"
    with scenarios {
  with_machine(() => {
    header = "D,N,Car,Bus,Bus total"
    (eleven, twelve, other) = ("1,11,10,7,6", "1,12,20,30,5", "2,21,8,6,9")
    write_table("{header} / {eleven} / {other} / {twelve}")
    program = start("--districts --numbered-names --not-totals")
    write_table("{header} / {other} / {eleven} / {twelve}")
    press(program, "ey", "the survey has changed")
    press(program, escape, "q quit")
    write_table("{header} / {eleven} / {twelve} / {other}")
    expect_export(program, [
      "D,N,Car,Bus,Bus total,Total",
      "1,11,10,7,6,23",
      "1,12,20,30,5,55",
      "1,Total,30,37,11,78",
      "2,21,8,6,9,23",
      "2,Total,8,6,9,23",
      "Total,Total,38,43,20,101",
    ])
  })
}

const one_to_protect = "N,Car,Bus / Hill,10,3 / Port,30,45"

test "decisions and undos are saved while the survey's file is gone" with scenarios {
  with_machine(() => {
    write_table(one_to_protect)
    program = start()
    remove_file("trips.csv")
    press(program, "\rfirst\r", "Ready to export")
    expect saved_reasons("private") == ["first"]
    press(program, "uy", "Taken back")
    expect saved_reasons("private").is_empty()
    press(program, "\rsecond\r", "Ready to export")
    expect saved_reasons("private") == ["second"]
    press(program, "ey", "the survey can't be read")
  })
}

test "a replaced folder is reported before a changed survey, and both can be put back"
    with scenarios {
  with_machine(() => {
    write_table(one_to_protect)
    program = start()
    press(program, "\rCheapest\r", "Ready to export")
    rename("private", "old")
    write_file("private/decisions.json", read_file("old/decisions.json") else panic("it was saved"))
    write_table(one_to_protect.replace("45", "46"))
    press(program, "ey", folder_moved)
    expect read_file("private/record.txt") is none and read_file("old/record.txt") is none

    main_host().run_function(() => io.remove_tree("private"))
    rename("old", "private")
    press(program, "y", "the survey has changed")
    press(program, escape, "q quit")
    write_table(one_to_protect)
    expect_export(program, ["N,Car,Bus,Total", "Hill,x,x,13", "Port,x,x,75", "Total,40,48,88"])
  })
}

test "a column with the share's heading is refused before any folder is made, and once merged away"
    with scenarios {
  with_machine(() => {
    write_table("N,Bus %,Bus,Car / Hill,2,30,50 / Port,7,45,70")
    expect refusal("--share Tram").contains("--share Tram:")
    expect refusal("--share Bus").contains("the column Bus %")
    expect not main_host().run_function(() => io.exists("private"))

    program = start()
    press(program, "m{right}{down}\rwhy\r", "Saved: Merge the columns Bus % and Car.")
    quit(program)
    expect refusal("--share Bus")
      == "too-few: the column Bus % has the name of the one that --share adds, so rename it\n"
    expect_export(start(), [
      "N,Bus % & Car,Bus,Total",
      "Hill,52,30,82",
      "Port,77,45,122",
      "Total,129,75,204",
    ])
  })
}

test "the corner may be Total, and a row may have the share's heading" with scenarios {
  with_machine(() => {
    write_table("Total,Car,Bus / Bus %,10,20 / Port,30,45")
    expect_export(start("--share Bus"), [
      "Total,Car,Bus,Total,Bus %",
      "Bus %,10,20,30,66.7",
      "Port,30,45,75,60.0",
      "Total,40,65,105,61.9",
    ])
  })
}

test "the record names the hidden shares of a neighborhood, a district and the totals"
    with scenarios {
  with_machine(() => {
    write_table("D,N,Car,Bike / North,Hill,98,2 / North,Port,100,0")
    program = start("--districts --share Bike")
    press(program, "m\rwhy\r", "Saved: Merge the columns Car and Bike.")
    expect_export(program, [
      "D,N,Car & Bike,Total,Bike %",
      "North,Hill,100,100,x",
      "North,Port,100,100,0.0",
      "North,Total,200,200,x",
      "Total,Total,200,200,x",
    ])
    expect screen(program).contains("3 shares are hidden")
    record = read_file("private/record.txt") else ""
    expect record.contains("them\n  Hill (2.0%)\n  North total (1.0%)\n  Total (1.0%)\n\n")
  })
}

test "the reader's view hides no share for a count that's given away anyhow" with scenarios {
  with_machine(() => {
    write_table(shares_example)
    program = start(bike_and_walk)
    press(program, "v", "What a reader would see")
    expect screen(program).lines()[2..7].map(line => unwrapped(line)) == [
      "Hill 35 45 x 18 100 20.0",
      "Port 20 40 8 12 80 25.0",
      "Mill 61 x 30 16 110 41.8",
      "Ford 70 6 15 9 100 24.0",
      "Total 186 94 55 55 390 28.2",
    ]
    press(program, "ve", "Export refused: 2 small counts")
  })
}
