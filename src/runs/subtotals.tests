// Totals and subtotals among the survey's categories, and --not-totals.
import server/scenarios
import ../main { expect_export, press, published, refusal, start, with_machine, write_table }

test "--not-totals keeps a category that's the sum of the others, and still checks a Total"
    with scenarios {
  with_machine(() => {
    write_table(",Bus,Rail,Car,Total / Hill,7,10,17,34 / Port,12,30,42,85")
    expect refusal("--not-totals").contains("column of totals isn't the sum")

    write_table(",Bus,Rail,Car,Total / Hill,7,10,17,34 / Port,12,30,42,84")
    expect refusal().contains("the column Car is the sum of the others")
    expect_export(start("--not-totals"), [
      ",Bus,Rail,Car,Total",
      "Hill,7,10,17,34",
      "Port,12,30,42,84",
      "Total,19,40,59,118",
    ])
  })
}

test "a table whose own subtotals would give a count away is refused" with scenarios {
  with_machine(() => {
    (survey, message) = each(
      // Hill's 3 is North's 15 less Port's 12.
      (
        ",Car,Bus,Bike / Hill,20,3,4 / Port,30,12,15 / North,50,15,19 / "
          + "Mill,40,2,3 / Park,5,9,11 / South,45,11,14",
        "the row North is the sum of",
      ),
      // Hill's 3 is half of its published total.
      (",Trips,All modes / Hill,3,3 / Port,4,4 / Mill,50,50", "the column All modes is the sum of"),
    )
    write_table(survey)
    expect refusal().contains(message)
  })
}

const one_empty_member = "N,Car,Bus,Ferry,Transit / Hill,10,2,0,2 / Mill,8,6,0,6 / Ford,9,19,0,19"

test "a subtotal is refused even if only one of its group has any trips" with scenarios {
  with_machine(() => {
    write_table(one_empty_member)
    expect refusal().contains("the column Transit is the sum of")
    write_table(
      "N,Car,Bus,Bike / Hill,10,2,30 / Park,0,0,0 / North,10,2,30 / Mill,8,6,9 / Ford,9,19,7"
    )
    expect refusal().contains("the row North is the sum of")
    write_table(
      "D,N,Car,Bus / North,Hill,10,2 / North,Park,0,0 / North,All,10,2 / South,Ford,9,19 / "
        + "South,Mill,8,6"
    )
    expect refusal("--districts").contains("the row All is the sum of")
    write_table(one_empty_member)
    press(start("--not-totals"), "", "given away")
  })
}

test "rows of zeros aren't subtotals, and nor is a row that's just like the next" with scenarios {
  with_machine(() => {
    (rows, totals) = each(
      ("Park,0,0 / Pond,0,0 / Moor,0,0", "Total,48,71,119\n"),
      ("Dale,10,20", "Total,58,91,149\n"),
    )
    write_table("N,Car,Bus / Hill,10,20 / {rows} / Port,30,45 / Mill,8,6")
    press(start(), "ey", "Exported")
    expect published()?.ends_with(totals) == true
  })
}
