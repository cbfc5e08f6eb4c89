// A survey whose file is changed or removed during its review.
import io
import server/scenarios { main_host, read_file, remove_file, write_file }
import ../main {
  expect_export, folder_moved, press, published, rename, saved_reasons, start, with_machine,
  write_table,
}
import ../screens { escape }

test "an export is refused while the survey's file holds another table, or is gone" with scenarios {
  with_machine(() => {
    write_table("N,Car,Bus / Hill,10,20 / Port,30,45")
    program = start()
    write_table("N,Car,Bus / Hill,10,2 / Port,30,45")
    press(program, "ey", "the survey has changed")
    remove_file("trips.csv")
    press(program, "y", "the survey can't be read")
    expect published() is none and read_file("private/record.txt") is none

    press(program, escape, "q quit")
    write_table("N;Car;Bus / Hill;10;20 / Port;30;45")
    expect_export(program, ["N,Car,Bus,Total", "Hill,10,20,30", "Port,30,45,75", "Total,40,65,105"])
  })
}

test "a survey that's saved again with totals is the same table only if they're right"
    with scenarios {
  with_machine(() => {
    write_table("N,Car,Bus / Hill,10,20 / Port,30,45")
    program = start()
    write_table("N,Car,Bus,Total / Hill,10,20,30 / Port,30,45,76")
    press(program, "ey", "the survey has changed")
    press(program, escape, "q quit")
    write_table("N,Total,Car,Bus / Total,105,40,65 / Hill,30,10,20 / Port,75,30,45")
    expect_export(program, ["N,Car,Bus,Total", "Hill,10,20,30", "Port,30,45,75", "Total,40,65,105"])
  })
}

test "a survey's rows may be saved in another order only if they're published in the same one"
    with scenarios {
  with_machine(() => {
    header = "D,N,Car,Bus,Bus total"
    (eleven, twelve, other) = ("1,11,10,7,6", "1,12,20,30,5", "2,21,8,6,9")
    write_table("{header} / {eleven} / {other} / {twelve}")
    program = start("--districts --numbered-names --not-totals")
    write_table("{header} / {other} / {eleven} / {twelve}")
    press(program, "ey", "the survey has changed")
    press(program, escape, "q quit")
    write_table("{header} / {eleven} / {twelve} / {other}")
    expect_export(program, [
      "D,N,Car,Bus,Bus total,Total",
      "1,11,10,7,6,23",
      "1,12,20,30,5,55",
      "1,Total,30,37,11,78",
      "2,21,8,6,9,23",
      "2,Total,8,6,9,23",
      "Total,Total,38,43,20,101",
    ])
  })
}

const one_to_protect = "N,Car,Bus / Hill,10,3 / Port,30,45"

test "decisions and undos are saved while the survey's file is gone" with scenarios {
  with_machine(() => {
    write_table(one_to_protect)
    program = start()
    remove_file("trips.csv")
    press(program, "\rfirst\r", "Ready to export")
    expect saved_reasons("private") == ["first"]
    press(program, "uy", "Taken back")
    expect saved_reasons("private").is_empty()
    press(program, "\rsecond\r", "Ready to export")
    expect saved_reasons("private") == ["second"]
    press(program, "ey", "the survey can't be read")
  })
}

test "a replaced folder is reported before a changed survey, and both can be put back"
    with scenarios {
  with_machine(() => {
    write_table(one_to_protect)
    program = start()
    press(program, "\rCheapest\r", "Ready to export")
    rename("private", "old")
    write_file("private/decisions.json", read_file("old/decisions.json") else panic("it was saved"))
    write_table(one_to_protect.replace("45", "46"))
    press(program, "ey", folder_moved)
    expect read_file("private/record.txt") is none and read_file("old/record.txt") is none

    main_host().run_function(() => io.remove_tree("private"))
    rename("old", "private")
    press(program, "y", "the survey has changed")
    press(program, escape, "q quit")
    write_table(one_to_protect)
    expect_export(program, ["N,Car,Bus,Total", "Hill,x,x,13", "Port,x,x,75", "Total,40,48,88"])
  })
}
