// Tables whose names hold a separator.
import server/scenarios { remove_file }
import ../main { expect_export, press, published, quit, refusal, start, with_machine, write_table }

test "a table opens though its names hold another separator" with scenarios {
  with_machine(() => {
    (one, two) = ("Tract 1; Alameda; CA", "Tract 2; Alameda; CA")
    write_table("From,\"{one}\",\"{two}\" / \"{one}\",10,20 / \"{two}\",30,45")
    quoted = start()
    press(quoted, "ey", "Exported")
    quit(quoted)
    expected = published() else ""
    expect expected.ends_with("\nTotal,40,65,105\n")

    remove_file("public.csv")
    write_table("From,{one},{two} / {one},10,20 / {two},30,45")
    press(start(), "ey", "Exported")
    expect published() == expected
  })
}

test "names may hold commas, whichever other separator the table has" with scenarios {
  with_machine(() => {
    survey = "Tract;Car, truck, or van;Bus, tram, or rail / Hill, North;10;20 / Port, South;30;45"
    write_table(survey.replace(";", each(";", "\t", "|")))
    expect_export(start(), [
      `Tract,"Car, truck, or van","Bus, tram, or rail",Total`,
      `"Hill, North",10,20,30`,
      `"Port, South",30,45,75`,
      "Total,40,65,105",
    ])
  })
}

test "a short line is still named if no separator makes a table" with scenarios {
  with_machine(() => {
    write_table("N,Car,Bus / Hill,10,20 / Port,30")
    expect refusal().contains("line 3 doesn't have as many")
  })
}
