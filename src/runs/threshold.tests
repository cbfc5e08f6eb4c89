// Which counts are small, from the command line to the exported file.
import server/scenarios { read_file, run_command }
import ../main {
  expect_export, kill, press, published, quit, refusal, start, usual_files, with_machine,
  write_table,
}

test "--threshold decides what's hidden in the exported file" with scenarios {
  with_machine(() => {
    // Each pair of columns is a loop, and each threshold hides one more pair.
    counts = "1,1,2,4,5,9,10,30"
    write_table(",a,b,c,d,e,f,g,h / A,{counts} / B,{counts} / C,20,20,20,20,20,20,20,20")
    (options, small, shown) = each(
      ("--threshold 2", "counts of 1.", "x,x,2,4,5,9,10,30"),
      ("", "counts of 1 to 4.", "x,x,x,x,5,9,10,30"),
      ("--threshold 10", "counts of 1 to 9.", "x,x,x,x,x,x,10,30"),
    )
    expect_export(start(options), [
      ",a,b,c,d,e,f,g,h,Total",
      "A,{shown},62",
      "B,{shown},62",
      "C,20,20,20,20,20,20,20,20,160",
      "Total,22,22,24,28,30,38,40,80,284",
    ])
    expect read_file("private/record.txt")?.contains("Too few to publish: {small}") == true
  })
}

test "--threshold holds through a merge, an undo and a restart" with scenarios {
  with_machine(() => {
    write_table(",a,b,c / A,3,20,41 / B,6,30,50 / C,60,70,80")
    first = start("--threshold 10")
    press(first, "m\rNeighbors\r", "A & B / a is 9")
    press(first, "\rA slip\r", "Ready to export")
    press(first, "uy", "Taken back")
    press(first, "e", "Export refused: 1 small count")
    kill(first)

    // At the default threshold, the 9 would be published.
    expect refusal().contains("needs --threshold 10")
    second = start("--threshold 10")
    press(second, "e", "Export refused: 1 small count")
    expect published() is none
    press(second, "\rCheapest\r", "Ready to export")
    expect_export(second, [
      ",a,b,c,Total",
      "A & B,x,x,91,150",
      "C,x,x,80,210",
      "Total,69,120,171,360",
    ])
    record = read_file("private/record.txt") else ""
    expect record.contains("Neighbors")
      and record.contains("Cheapest")
      and not record.contains("slip")
  })
}

test "a threshold that would hide nothing is refused" with scenarios {
  with_machine(() => {
    outcome = run_command("{usual_files} --threshold {each("1", "0", "-5", "few")}")
    expect outcome.exit_code == 2 and outcome.stderr.contains("--threshold")
  })
}

test "an export that needed no decision still keeps its threshold" with scenarios {
  with_machine(() => {
    write_table(",a,b / A,6,7 / B,8,9")
    first = start("--threshold 10")
    press(first, "ey", "Exported")
    quit(first)

    // At the default threshold, all four would be published.
    expect refusal().contains("needs --threshold 10")
  })
}
