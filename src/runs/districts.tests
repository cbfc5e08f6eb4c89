// Reviews with --districts.
import server/scenarios { read_file, start_command }
import ../main {
  expect_export, kill, press, quit, refusal, screen, start, with_machine, write_table,
}
import ../screens { ShownOffer, left, offers_on, right, up }

pub const all_large =
  "District,Area,Car,Bus / North,Hill,10,7 / South,Mill,8,6 / North,Port,20,30 / South,Ford,9,19"

const one_small =
  "District,Area,Car,Bus / North,Hill,10,3 / North,Port,20,30 / South,Mill,8,6 / South,Ford,9,19"

test "districts are gathered and get subtotals, and the published file reads back" with scenarios {
  with_machine(() => {
    write_table(all_large)
    first = start("--districts")
    press(first, "", "Ready to export")
    expect_export(first, [
      "District,Area,Car,Bus,Total",
      "North,Hill,10,7,17",
      "North,Port,20,30,50",
      "North,Total,30,37,67",
      "South,Mill,8,6,14",
      "South,Ford,9,19,28",
      "South,Total,17,25,42",
      "Total,Total,47,62,109",
    ])
    quit(first)

    again =
      start_command("public.csv --districts --out again.csv --private other", has_terminal: true)
    press(again, "", "Ready to export")
    press(again, "ey", "Exported")
    expect read_file("again.csv") == read_file("public.csv")
  })
}

test "an offer that a subtotal would undo isn't made" with scenarios {
  with_machine(() => {
    write_table(one_small)
    program = start("--districts")
    press(program, "", "1 given away")
    expect offers_on(screen(program))[0]
      == ShownOffer { figures: "63 1 0 to 13", cells: "Hill / Car, Port / Car, Port / Bus" }
    expect not offers_on(screen(program)).any(offer => offer.figures.starts_with("27 "))
    press(program, "\rCheapest\r", "Ready to export")
    expect_export(program, [
      "District,Area,Car,Bus,Total",
      "North,Hill,x,x,13",
      "North,Port,x,x,50",
      "North,Total,30,33,63",
      "South,Mill,8,6,14",
      "South,Ford,9,19,28",
      "South,Total,17,25,42",
      "Total,Total,47,58,105",
    ])
  })
}

test "subtotals give away small counts that would protect each other" with scenarios {
  with_machine(() => {
    write_table(
      "District,Area,Car,Bus / North,Hill,2,3 / North,Port,20,30 / South,Mill,4,1 / South,Ford,9,19"
    )
    program = start("--districts")
    press(program, "e", "Export refused: 4 small counts")
    expect screen(program).contains("North total / Car: subtotal 22 − visible 20 = 2 hidden.")
    expect screen(program).contains("so it's 2.")
    expect offers_on(screen(program))[0]
      == ShownOffer { figures: "52 2 0 to 5", cells: "Port / Car, Port / Bus" }
    press(program, "\rCheapest\r", "2 given away")
    expect offers_on(screen(program))[0]
      == ShownOffer { figures: "30 2 0 to 5", cells: "Ford / Car, Ford / Bus" }
    press(program, "\rCheapest\r", "Ready to export")
  })
}

test "a small subtotal is hidden, and protected across districts" with scenarios {
  with_machine(() => {
    write_table(
      "District,Area,Car,Bus / North,Hill,10,2 / North,Port,20,0 / South,Mill,8,6 / South,Ford,9,19"
    )
    program = start("--districts")
    press(program, "", "1 of 2: Hill / Bus is 2, and the totals give it away")
    press(program, right, "2 of 2: North total / Bus is 2, and the totals give it away")
    expect offers_on(screen(program))[0].figures == "102 2 0 to 8"
    press(program, "\rCheapest\r", "Ready to export")
    expect_export(program, [
      "District,Area,Car,Bus,Total",
      "North,Hill,x,x,12",
      "North,Port,20,0,20",
      "North,Total,x,x,32",
      "South,Mill,x,x,14",
      "South,Ford,9,19,28",
      "South,Total,x,x,42",
      "Total,Total,47,27,74",
    ])
    record = read_file("private/record.txt") else ""
    expect record.contains(
      "Hill / Bus (2): 0 to 5 or more\n  North total / Bus (2): 0 to 5 or more"
    )
  })
}

test "a merge of districts outlives a kill, and can be taken back" with scenarios {
  with_machine(() => {
    write_table(one_small)
    first = start("--districts")
    press(first, "m", "The row Hill")
    expect ["Port", "Mill", "Ford", "North", "South"].filter(
      name => screen(first).contains("│ {name} ")
    ) == ["Port"]
    press(first, "{right}{right}", "1 now, and 1 after this merge")
    press(first, "\rOne board\r", "Saved: Merge the districts North and South.")
    expect screen(first).contains("1 given away")
      and offers_on(screen(first))[0].figures == "27 1 0 to 9"
    kill(first)

    second = start("--districts")
    press(second, "", "1 given away")
    expect offers_on(screen(second))[0].figures == "27 1 0 to 9"
    press(second, "uy", "Taken back")
    expect offers_on(screen(second))[0].figures.starts_with("63 ")
  })
}

test "a district whose total is small has to be merged" with scenarios {
  with_machine(() => {
    write_table("District,Area,Car,Bus / North,Hill,10,7 / North,Port,20,30 / Bay,Isle,2,1")
    program = start("--districts")
    press(program, "e", "Export refused")
    expect screen(program).contains("1 of 6: Isle / Total is only 3")
    press(program, right, "2 of 6: Bay total / Total is only 3")
    press(program, "{left}m", "The district Bay")
    expect not screen(program).contains("The row")
    press(program, "\rOne board\r", "Saved: Merge the districts North and Bay.")
    press(program, "m{up}\rA ferry joins them\r", "Saved: Merge the rows Hill and Isle.")
    expect_export(program, [
      "District,Area,Car,Bus,Total",
      "North & Bay,Hill & Isle,12,8,20",
      "North & Bay,Port,20,30,50",
      "North & Bay,Total,32,38,70",
      "Total,Total,32,38,70",
    ])
    record = read_file("private/record.txt") else ""
    expect record.contains("Reason: One board") and record.contains("Reason: A ferry joins them")
  })
}

test "a table of districts is refused for a wrong subtotal or name, or without --districts"
    with scenarios {
  with_machine(() => {
    (survey, options, message) = each(
      ("{all_large} / North,Total,30,36", "--districts", "the subtotal of North"),
      (all_large.replace("North,Port", ",Port"), "--districts", "line 4 has no district"),
      (all_large.replace("Mill", "Hill"), "--districts", "two categories are called Hill"),
      (Text(all_large), "", "needs a count under Area"),
    )
    write_table(survey)
    expect refusal(options).contains(message)
  })
}

test "numbered districts need --numbered-names" with scenarios {
  with_machine(() => {
    write_table(all_large.replace("North", "1").replace("South", "2"))
    expect refusal("--districts").contains("--numbered-names")
    press(start("--districts --numbered-names"), "", "Ready to export")
  })
}

test "a review isn't resumed once a neighborhood has moved to another district" with scenarios {
  with_machine(() => {
    write_table(one_small)
    program = start("--districts")
    press(program, "\rCheapest\r", "Ready to export")
    quit(program)
    write_table(one_small.replace("North,Port", "South,Port"))
    expect refusal("--districts").contains("the review of a different table")
  })
}
