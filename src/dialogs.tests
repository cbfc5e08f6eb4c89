import system { FakeDisk }
import unicode
import ./model { districts_of, draft_of }
import ./rig { Rig, one_exposed }
import ./screens { down, escape, expect_all, right, unwrapped, up }
import ./survey { Axis, Count }

with Fs, Disk, FileInfo, FileControl = FakeDisk.new()

test "the selected offer is hidden once there's a reason" {
  var rig = Rig.on_counts(one_exposed)
  expect rig.press("{down}\r").contains("Hide A / b (50), B / a (20), B / b (30) to protect")
  expect rig.press("  \r").contains("The record needs a reason.")
  expect_all(rig.press("quite unimportant\r"), ["Ready to export", "[50]", "[20]", "[30]"])
  expect rig.state.review.history.map(entry => entry.decision.reason) == ["quite unimportant"]
  expect rig.is_saved()
}

test "Escape leaves a decision unmade, and undo asks first" {
  var rig = Rig.on_counts(one_exposed)
  expect rig.press("\rhalf a reas{escape}").contains("1 given away")
  expect rig.press("\rwhy\ru").contains("Reason: why")
  expect rig.press(escape).contains("Ready to export")
  expect_all(rig.press("uy"), ["1 given away", "Taken back"])
  expect rig.is_saved()
}

test "a decision that can't be saved isn't made, and its reason is kept" {
  var rig = Rig.on_counts(one_exposed)
  Fs.free_bytes = 0
  expect_all(rig.press("\rmy reason\r"), ["couldn't be saved", "my reason", "1 given away"])
  Fs.free_bytes = 1 << 20
  expect rig.press("\r").contains("Ready to export") and rig.is_saved()
}

test "the reasons and the help can be read" {
  var rig = Rig.on_counts(one_exposed)
  expect rig.press("r").contains("None yet.")
  rig.press(escape)
  expect rig.press("\rmy reason\rr").contains("Reason: my reason")
  rig.press(escape)
  expect rig.press("?").contains("Take back the last decision")
}

test "a merge is tried out, and then made with a reason" {
  var rig = Rig.on_counts([[20, 30], [2, 50], [1, 60]])
  expect_all(rig.press("m"), ["The row B", "The column a", "2 now, and 1 after this merge"])
  expect rig.press("{down}\r").contains("Merge the rows B and C.")
  expect_all(rig.press("One district\r"), ["B & C / a is 3", "1 given away"])

  expect rig.press("m{right}").contains("1 now, and 0 after this merge")
  expect_all(rig.press("\rOne mode\r"), ["a & b", "Ready to export"])
  expect rig.state.review.draft.survey.counts == [[50], [113]] and rig.is_saved()
}

test "a lone category can't be merged" {
  var rig = Rig.on_counts([[2]])
  expect rig.press("m").contains("no other category")
}

test "a merge can't take the name of another category" {
  survey = draft_of([[3, 20, 9], [14, 40, 8]]).survey
  var rig = Rig.on_table(Table { ..survey, column_names: ["Park", "Ride", "Park & Ride"] })
  expect rig.press("m{right}\r").contains("There's already a column called Park & Ride.")
  expect rig.press("{down}\rwhy\r").contains("Saved: Merge the columns Park and Park & Ride.")
}

test "any two categories can be merged, unless that would leave two of one name" {
  names: List<Text> = ["A", "B", "C", "a & b", "C & A", "B & C", "A & B & C"]
  (axis, second) = (each(Axis.all), each(1..names.size))
  first = each(0..second)
  (survey, to_picker) = if axis is :row {
    counts = List.filled(names.size, List<Count>.filled(2, 3))
    (Table { ..draft_of(counts).survey, row_names: names }, right.repeat(2 * second) + "m")
  } else {
    counts = List.filled(2, List<Count>.filled(names.size, 3))
    (Table { ..draft_of(counts).survey, column_names: names }, right.repeat(second) + "m{right}")
  }

  var rig = Rig.on_table(survey)
  rig.press(to_picker + up.repeat(second - 1 - first) + "\rwhy\r")
  keys = Set.of(rig.state.review.draft.survey.names(axis).map(name => name.lower_ascii()))
  expect keys.size == rig.state.review.draft.survey.names(axis).size
  expect keys.has("{names[first]} & {names[second]}".lower_ascii())
}

// The tabs of the merge dialog, and the names that it lists.
fn merges_on(screen: Str) -> (Text, List<Text>) {
  lines = screen.lines().map(line => {
    Text(unicode.graphemes(line.pad_end(80)).list()[5..75].join("").trim())
  })

  header = lines.find_where(line => line.contains("Joined total")) else panic("there's no dialog")
  listed = lines[header + 1..].split_where(line => line.is_empty())[0]
  (unwrapped(lines[header - 2]), listed.map(line => Text(line.cut_text("  ").0)))
}

test "a neighborhood is offered its own district's rows, and its district the others" {
  survey = districts_of([[[8, 6]], [[10, 3], [20, 30]], [[9, 19], [7, 7]]]).survey
  var rig = Rig.on_table(survey)
  expect merges_on(rig.press("m")) == ("The row B The column b The district South", ["C"])
  expect merges_on(rig.press(right + right)).1 == ["North", "East"]
  expect rig.press(down).contains("1 now, and 1 after this merge")
  expect rig.press("\r").contains("Merge the districts South and East.")
  rig.press("One board\r")
  expect rig.state.review.draft.survey.row_names
    == ["A", "North", "B", "C", "D", "E", "South & East"]
  expect rig.is_saved()
}

test "a subtotal or a total in a district offers that district too" {
  var rig = Rig.on_table(districts_of([[[10, 20]], [[2, 1], [0, 0]]]).survey)
  (position, tabs) = each(
    (0, "The row B The district South"),
    (1, "The district South"),
    (4, "The district South The column a"),
  )
  expect merges_on(rig.press(right.repeat(position) + "m")).0 == tabs
}

test "a merge of districts can't take the name of another district" {
  survey = districts_of([[[10, 3]], [[8, 6]], [[9, 19]]]).survey
  var rig = Rig.on_table(Table { ..survey, row_names: ["A", "N", "B", "S", "C", "N & S"] })
  expect rig.press("m{right}\r").contains("There's already a district called N & S.")
}

test "long names leave room for all three tabs" {
  plain = districts_of([[[10, 3], [20, 30]], [[8, 6]]]).survey
  survey = Table {
    ..plain,
    row_names: plain.row_names.map(name => "The streets and the squares of {name}"),
    column_names: plain.column_names.map(name => "Public transportation of kind {name}"),
  }

  var rig = Rig.on_table(survey)
  expect merges_on(rig.press("m")).0
    == "The row The str…A The column Public …b The district The…North"
}

test "export is refused until every count is protected" {
  var rig = Rig.on_counts(one_exposed)
  expect rig.press("ey").contains("Export refused: 1 small count is given away")
  expect not io.exists("public.csv")
  expect not rig.press("\rwhy\re").contains("replaces a file") and not io.exists("public.csv")
  expect rig.press("y").contains("Exported to public.csv.")
  expect io.read_text("public.csv").contains("A,x,50,x,62")
  expect rig.press("e").contains("replaces a file")
}

test "an export that fails says so, and can be tried again" {
  var rig = Rig.on_counts([[5, 9]])
  Fs.free_bytes = 0
  expect rig.press("ey").contains("wasn't exported") and not io.exists("public.csv")
  Fs.free_bytes = 1 << 20
  expect rig.press("y").contains("Exported")
}

test "an export to a folder that has gone adds nothing to the record, and can be tried again" {
  var rig = Rig.on_counts([[10, 20], [30, 45]])
  rig.places.public_table = "site/public.csv"
  screen = rig.press("ey")
  expect not io.exists(rig.places.record()) and not io.exists("site")
  expect screen.contains("is in a folder that doesn't exist")

  io.make_folders("site")
  expect rig.press("y").contains("Exported to site/public.csv.")
  expect io.read_text(rig.places.record()).count("==== PRIVATE") == 1
}

test "a second export warns of the first, even once that file has been taken away" {
  var rig = Rig.on_counts(one_exposed)
  rig.press("\rwhy\rey")
  io.rename("public.csv", "uploaded.csv")

  // The first shows A / b and the second shows A / c, so together they give away A / a.
  expect rig.press("uy{down}\rwhy\re").contains("compare the two")
}

type Between = nothing | remove_table | undo | merge | restart

test "whatever happens between exports, each one after the first has the warning" (
  steps: List<Between>,
) {
  var rig = Rig.on_counts([[3, 3, 20], [3, 3, 30], [10, 15, 40]])
  expect not rig.press("e").contains("compare the two")
  for step in steps.first_items(8) {
    expect rig.press("y").contains("Exported")
    match step {
      :nothing => {}
      :remove_table => io.remove("public.csv")
      :undo => rig.press("uy")
      :merge => rig.press("m\rwhy\r")
      :restart => rig.state = App.new(store.resume(rig.places, rig.state.review.source, 5, none))
    }

    expect rig.press("e").contains("compare the two")
  }
}
