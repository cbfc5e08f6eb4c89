// The tables in examples/, as README.md reviews them.
import server/scenarios { read_file }
import ../main {
  bike_and_walk, expect_export, press, shares_example, start, trips_example, with_machine,
  write_table,
}
import ../screens { down, right, up }

const districts_example: Str = embed "../../examples/districts.csv"

test "the example of trips is exported after a merge and a loop" with scenarios {
  with_machine(() => {
    program = start()
    press(program, "e", "Export refused: 7 small counts")
    press(program, "m{up}{up}\rBoth are on the ridge\r", "4 given away")
    press(program, "{down}{down}{down}\rOne loop covers all four\r", "Ready to export")
    expect_export(program, [
      "Neighborhood,Car,Bus,Rail,Bike,Walk,Ferry,Total",
      "Old Town,212,96,71,38,143,12,572",
      "Harbor,164,x,x,17,58,46,329",
      "Millbrook,301,27,x,x,22,0,371",
      "Northgate,275,63,48,11,35,6,438",
      "Orchard Hill & Quarry Road,191,x,0,x,15,0,211",
      "Riverside,143,52,26,29,61,21,332",
      "University,67,118,84,132,190,9,600",
      "Total,1353,401,251,230,524,94,2853",
    ])
    expect read_file("private/record.txt")?.contains("Reason: Both are on the ridge") == true
    expect read_file("trips.csv") == trips_example
  })
}

test "the example of districts is reviewed and exported" with scenarios {
  with_machine(() => {
    write_table(districts_example)
    program = start("--districts")

    // README.md takes the first offers. Starting with North's subtotal saves a decision.
    var port = "North,Port,x,x,31,51"
    if each(true, false) {
      press(program, "\rCheapest\r", "2 given away")
    } else {
      press(program, right, "North total / Bus is 2")
      port = "North,Port,20,0,31,51"
    }

    press(program, "\rCheapest\r", "1 given away")
    press(program, "\rCheapest\r", "Ready to export")
    expect_export(program, [
      "District,Neighborhood,Car,Bus,Bike,Total",
      "North,Hill,x,x,14,26",
      port,
      "North,Total,x,x,45,77",
      "South,Mill,x,x,25,39",
      "South,Ford,9,19,12,40",
      "South,Total,x,x,37,79",
      "East,Quay,44,x,x,74",
      "East,Moor,35,x,x,60",
      "East,Total,79,43,12,134",
      "Total,Total,126,70,94,290",
    ])
  })
}

test "the example of shares is reviewed and exported" with scenarios {
  with_machine(() => {
    write_table(shares_example)
    program = start(bike_and_walk)
    press(program, "\rCheapest\r", "1 given away")
    press(program, "\rCheapest\r", "Ready to export")
    expect_export(program, [
      "Neighborhood,Car,Bus,Bike,Walk,Total,Bike + Walk %",
      "Hill,35,45,x,x,100,20.0",
      "Port,20,40,x,x,80,25.0",
      "Mill,61,x,30,x,110,x",
      "Ford,70,x,15,x,100,x",
      "Total,186,94,55,55,390,28.2",
    ])
  })
}

test "the example of shares that leak by where they're hidden is published as README.md says"
    with scenarios {
  with_machine(() => {
    write_table("N,Car,Bus,Bike / Hill,35,15,1 / Mill,40,20,1 / Ford,50,12,1 / Port,44,6,9")
    program = start("--share Bike")
    press(program, "m{right}\rwhy\r", "Saved: Merge the columns Bus and Bike.")
    expect_export(program, [
      "N,Car,Bus & Bike,Total,Bike %",
      "Hill,35,16,51,x",
      "Mill,40,21,61,x",
      "Ford,50,13,63,x",
      "Port,44,15,59,15.3",
      "Total,169,65,234,5.1",
    ])
  })
}
