import system { FakeDisk }
import ./model { districts_of, draft_of, review_of }
import ./rig { Rig, one_bare_row }
import ./screens { down, escape, expect_all, right }
import ./survey { Count }

with Fs, Disk, FileInfo, FileControl = FakeDisk.new()

test "the reader's view has no hidden count, and reaches all of a large table" {
  var counts = List.filled(25, List<Count>.filled(20, 50))
  (counts[0][0], counts[24][19]) = (2, 777)
  var rig = Rig.on_counts(counts)
  screen = rig.press("v")
  expect screen.lines()[2].words().list()[..3] == ["A", "x", "50"] and not screen.contains("777")
  expect_all(rig.press(down.repeat(30) + right.repeat(30)), ["777", "Y / t"])
  expect rig.press(escape).contains("1 of 1: A / a is 2")
}

test "the reader's view has the shares, and hides those that the file does" {
  var rig = Rig.new(review_of(draft_of(one_bare_row), ["a"]))
  expect not rig.press("").contains("a %")
  expect rig.press("\rwhy\rv{down}").lines()[1..7].map(line => line.trim_end()) == [
    "          a      b   Total     a %",
    " A        x      x      20       x",
    " B        x      x      50       x",
    " C        0      0       0",
    " D       80    220     300    26.7",
    " Total  102    268     370    27.6",
  ]
}

test "the shares stay in view beside a table that doesn't fit, on a screen of any size" {
  draft = draft_of(List.filled(25, List<Count>.filled(20, 50)))
  names = draft.survey.column_names[..10]
  var rig = Rig.new(review_of(draft, names))
  var tiny = Rig.new(review_of(draft, names), (each(1, 2, 9), 5))
  lines = rig.press("v").lines().map(line => line.trim_end())
  expect lines[1].ends_with("Total   a + b + c + d + e + f + g … %")
  expect lines[2..22].all(line => line.ends_with(" 50.0"))
  tiny.press("v")
}

test "long names don't push the shares off the screen" {
  var draft = districts_of([[[5000, 5000, 10_000]]])
  draft.survey.row_names = draft.survey.row_names.map(name => name.repeat(40))
  draft.survey.column_names = draft.survey.column_names.map(name => name.repeat(40))
  var rig = Rig.new(review_of(draft, draft.survey.column_names[..1]), (each(60, 80, 120), 24))
  lines = rig.press("v").lines().map(line => line.trim_end())
  expect lines[1].ends_with("a… %") and lines[2..5].all(line => line.ends_with(" 25.0"))
}
