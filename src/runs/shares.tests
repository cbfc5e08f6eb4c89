// Reviews with --share.
import server/scenarios { read_file }
import ../main {
  bike_and_walk, expect_export, kill, press, quit, refusal, screen, shares_example, start,
  with_machine, write_table,
}
import ../screens { down, offers_on, right, unwrapped }
import ./districts { all_large }

const three_areas = "N,Car,Bus,Bike,Walk / Hill,55,15,10,20 / Port,28,12,8,12 / Mill,61,14,0,5"
const few_by_bus = "N,Car,Bus,Bike,Walk / Hill,10,3,40,50 / Port,20,6,60,70"
const few_by_bike = "N,Car,Bus,Bike,Walk / Hill,35,15,2,18 / Port,44,6,9,21"

test "--share adds a column to the file, the record and the reader's view" with scenarios {
  with_machine(() => {
    write_table(three_areas)
    program = start(each(bike_and_walk, "--share walk --share Bike --share Walk"))
    expect_export(program, [
      "N,Car,Bus,Bike,Walk,Total,Bike + Walk %",
      "Hill,55,15,10,20,100,30.0",
      "Port,28,12,8,12,60,33.3",
      "Mill,61,14,0,5,80,6.3",
      "Total,144,41,18,37,240,22.9",
    ])
    press(program, "v", "Total   Bike + Walk %")
    expect screen(program)
        .lines()[2..6]
        .filter_map(line => line.words().last().map(last => Text(last)))
      == ["30.0", "33.3", "6.3", "22.9"]
  })
}

test "a row whose total is 0 has no share" with scenarios {
  with_machine(() => {
    write_table("N,Car,Bus / Hill,0,9 / Port,0,0 / Mill,12,0 / Ford,10,20")
    program = start("--share Bus")
    expect_export(program, [
      "N,Car,Bus,Total,Bus %",
      "Hill,0,9,9,100.0",
      "Port,0,0,0,",
      "Mill,12,0,12,0.0",
      "Ford,10,20,30,66.7",
      "Total,22,29,51,56.9",
    ])
  })
}

test "each district's subtotals have a share" with scenarios {
  with_machine(() => {
    write_table(all_large)
    expect_export(start("--districts --share Bus"), [
      "District,Area,Car,Bus,Total,Bus %",
      "North,Hill,10,7,17,41.2",
      "North,Port,20,30,50,60.0",
      "North,Total,30,37,67,55.2",
      "South,Mill,8,6,14,42.9",
      "South,Ford,9,19,28,67.9",
      "South,Total,17,25,42,59.5",
      "Total,Total,47,62,109,56.9",
    ])
  })
}

test "a merged row has the share of its sums" with scenarios {
  with_machine(() => {
    write_table(few_by_bus)
    program = start(bike_and_walk)
    press(program, "m\rNeighbors\r", "Ready to export")
    expect_export(program, [
      "N,Car,Bus,Bike,Walk,Total,Bike + Walk %",
      "Hill & Port,30,9,100,120,259,84.9",
      "Total,30,9,100,120,259,84.9",
    ])
  })
}

test "a share of huge counts that's just under a half is rounded down" with scenarios {
  with_machine(() => {
    counts = "750000000000000001,49999999999999999"
    write_table("N,Car,Bus / Hill,{counts}")
    expect_export(start("--share Bus"), [
      "N,Car,Bus,Total,Bus %",
      "Hill,{counts},800000000000000000,6.2",
      "Total,{counts},800000000000000000,6.2",
    ])
  })
}

test "--share stops the program at the start unless it names a column of counts" with scenarios {
  with_machine(() => {
    write_table(three_areas)
    for name in ["Tram", "Total", "N"] {
      expect refusal("--share Bike --share {name}")
        == "too-few: --share {name}: the table has no such column of counts\n"
    }

    write_table(all_large)
    expect refusal("--districts --share Area").contains("--share Area:")
  })
}

test "--share can be added, changed or dropped when a review is resumed" with scenarios {
  with_machine(() => {
    write_table(few_by_bus)
    first = start()
    press(first, "", "1 given away")
    expect offers_on(screen(first))[0].figures.starts_with("39 ")
    press(first, "\rCheapest\r", "Ready to export")
    quit(first)
    saved = read_file("private/decisions.json")

    for (options, added) in [
      (bike_and_walk, [",Bike + Walk %", ",87.4", ",83.3", ",84.9"]),
      ("--share Bus", [",Bus %", ",x", ",x", ",3.5"]),  // 2.9% of 103 would be Hill's 3.
      ("", ["", "", "", ""]),
    ] {
      program = start(options)
      press(program, "", "Ready to export")
      expect_export(program, [
        "N,Car,Bus,Bike,Walk,Total{added[0]}",
        "Hill,x,x,40,50,103{added[1]}",
        "Port,x,x,60,70,156{added[2]}",
        "Total,30,9,100,120,259{added[3]}",
      ])
      quit(program)
      expect read_file("private/decisions.json") == saved
    }
  })
}

test "--share names the survey's own columns after a merge and a kill, and doesn't undo the merge"
    with scenarios {
  with_machine(() => {
    write_table(few_by_bike)
    first = start(bike_and_walk)
    press(first, "m{right}{down}\rBoth are active\r", "Merge the columns Bike and Walk.")
    press(first, "", "Ready to export")
    kill(first)

    (options, added) = each(
      (bike_and_walk, ["Bike + Walk %", "28.6", "37.5", "33.3"]),
      ("--share Bike", ["Bike %", "x", "x", "7.3"]),
      ("--share Walk", ["Walk %", "x", "x", "26.0"]),
    )
    expect_export(start(options), [
      "N,Car,Bus,Bike & Walk,Total,{added[0]}",
      "Hill,35,15,20,70,{added[1]}",
      "Port,44,6,30,80,{added[2]}",
      "Total,79,21,50,150,{added[3]}",
    ])
  })
}

test "the record names the hidden shares of a neighborhood, a district and the totals"
    with scenarios {
  with_machine(() => {
    write_table("D,N,Car,Bike / North,Hill,98,2 / North,Port,100,0")
    program = start("--districts --share Bike")
    press(program, "m\rwhy\r", "Saved: Merge the columns Car and Bike.")
    expect_export(program, [
      "D,N,Car & Bike,Total,Bike %",
      "North,Hill,100,100,x",
      "North,Port,100,100,0.0",
      "North,Total,200,200,x",
      "Total,Total,200,200,x",
    ])
    expect screen(program).contains("3 shares are hidden")
    record = read_file("private/record.txt") else ""
    expect record.contains("them\n  Hill (2.0%)\n  North total (1.0%)\n  Total (1.0%)\n\n")
  })
}

test "the reader's view hides no share for a count that's given away anyhow" with scenarios {
  with_machine(() => {
    write_table(shares_example)
    program = start(bike_and_walk)
    press(program, "v", "What a reader would see")
    expect screen(program).lines()[2..7].map(line => unwrapped(line)) == [
      "Hill 35 45 x 18 100 20.0",
      "Port 20 40 8 12 80 25.0",
      "Mill 61 x 30 16 110 41.8",
      "Ford 70 6 15 9 100 24.0",
      "Total 186 94 55 55 390 28.2",
    ]
    press(program, "ve", "Export refused: 2 small counts")
  })
}
