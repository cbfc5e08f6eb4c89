import system { FakeDisk }
import ./exporting { export }
import ./places { Places, prepared_places }
import ./review { Review }
import ./store { export_time, take_step }

with Fs, Disk, FileInfo, FileControl = FakeDisk.new()

// What's done to the survey's file during a review. The first few leave its table as it was.
table Resave   | is_same: Bool | from: Str | to: Str {
  untouched    | true          | "Car"     | "Car"
  semicolons   | true          | ","       | ";"
  line_ends    | true          | "\n"      | "\r\n\r\n"
  spelling     | true          | "Hill,10" | "\"Hill\", 010"
  count        | false         | "20"      | "2"
  same_size    | false         | "10,20"   | "20,10"
  row_name     | false         | "Hill"    | "hill"
  column_order | false         | "Car,Bus" | "Bus,Car"
  heading      | false         | "Area"    | "Zone"
  cut_short    | false         | ",45\n"   | ""
  not_a_count  | false         | "45"      | "x"
}

test "whatever is saved in the survey's file, an export goes ahead just if it's the same table" (
  has_districts: Bool,
  changes: List<Resave?>,
) {
  places = Places { ..prepared_places(), is_survey_piped: false }
  text: Text = if has_districts {
    "District,Area,Car,Bus\nNorth,Hill,10,20\nNorth,Port,30,45\n"
  } else {
    "Area,Car,Bus\nHill,10,20\nPort,30,45\n"
  }

  // It's the survey that's compared, and not the table that a merge has made of it.
  survey = reading.parse(text, reading.Options { districts: has_districts })
  var current = Review.new(survey, 5, none)
  take_step(edit current, :merge(:column, 0, 1), places)
  var exports = 0
  for change in changes.first_items(10) {
    io.save(places.public_table, "earlier")
    io.remove(places.survey_file)
    if change is some(resave) {
      io.save(places.survey_file, text.replace(resave.from, resave.to))
    }

    if change?.is_same == true {
      export(places, current, export_time)
      exports += 1
    } else {
      expect export(places, current, export_time) fails _
      expect io.read_text(places.public_table) == "earlier"
    }

    entries = io.read_text(places.record()) catch io.Error { reason: :missing, .. } { "" }
    expect entries.count("==== PRIVATE") == exports
  }
}
