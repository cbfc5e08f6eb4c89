// Starting and quitting, and the files that the command line may name.
import server/scenarios { read_file, write_file }
import ../main {
  press, refusal, screen, start, trips_example, usual_files, with_machine, write_table,
}

test "q quits, and Ctrl-C isn't a success" with scenarios {
  with_machine(() => {
    (key, code) = each(("q", 0), ("\x03", 130))
    program = start()
    program.type_text(key)
    expect program.wait_for_exit(5s) == code
  })
}

test "a run that can't start says why" with scenarios {
  with_machine(() => {
    expect refusal().contains("can't use the terminal")
    expect refusal(files: usual_files.replace("trips", "none")).contains("no such file")
    write_table(",Car / Hill,few")
    expect refusal() == "too-few: trips.csv: line 2 needs a count under Car, in digits alone\n"
  })
}

test "no run writes over the survey, or mixes the public file with the private ones"
    with scenarios {
  with_machine(() => {
    expect refusal(files: "trips.csv --out ./trips.csv --private private")
      .contains("survey's own file")
    expect refusal(files: "trips.csv --out public.csv --private .")
      .contains("can't be in the private")
    expect refusal(files: "trips.csv --out p/record.txt --private p")
      .contains("can't be in the private")
    write_file("p/record.txt", trips_example)
    expect refusal(files: "p/record.txt --out public.csv --private p").contains("survey's own file")
  })
}

test "a mistyped --out is refused at the start, and isn't taken for an export later"
    with scenarios {
  with_machine(() => {
    write_table("N,Car,Bus / A,10,20 / B,30,45")
    write_file("site/index.html", "")
    (out, why) =
      each(("sight/public.csv", "is in a folder that doesn't exist"), ("site", "is a folder"))
    expect refusal(files: "trips.csv --out {out} --private private")
      == "too-few: --out {why}: {out}\n"
    expect read_file("private/record.txt") is none

    program = start()
    press(program, "e", "Export the table?")
    expect not screen(program).contains("compare the two")
  })
}
