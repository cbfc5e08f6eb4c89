import ./model { draft_of, readings }
import ./survey { Count }

fn shortened(names: List<Text>, room: Int) -> List<Text> {
  plain = draft_of(List.filled(names.size, List<Count>.filled(1, 0))).survey
  survey = Table { ..plain, row_names: names }
  List.filled_by(names.size, index => shorten(survey, Line { axis: :row, index }, room))
}

test "a name that starts with what tells it apart is cut at the end" {
  expect shortened(["Public transportation (excluding taxicab)", "Public school bus", "Car"], 16)
    == ["Public transpor…", "Public school b…", "Car"]
  expect shortened(["The only category that there is"], 10) == ["The only …"]
}

test "a number is kept whole, wherever it is" {
  names = ["4012.01", "4012.02", "4013"].map(tract => "Census Tract {tract}, Alameda County")
  expect shortened(names, 9) == ["…4012.01…", "…4012.02…", "Cen…4013…"]
  expect shortened(names, 16) == ["Census …4012.01…", "Census …4012.02…", "Census Tra…4013…"]
}

test "a name that differs in two places keeps both" {
  names = [(1, 4012), (2, 4012), (1, 4013), (2, 4013), (3, 4013)].map(((group, tract)) => {
    "Block Group {group} of Census Tract {tract}"
  })

  expect shortened(names, 7) == ["…1…4012", "…2…4012", "…1…4013", "…2…4013", "… 3 of…"]
  expect shortened(names, 8)[4] == "… 3…4013"
}

test "a digit that other names have elsewhere isn't shown alone" {
  names = [(3, 4012), (1, 4113)].map(((group, tract)) => "Group {group} of Tract {tract}, Alameda")
  expect shortened(names, 4) == ["… 3…", "… 1…"]
}

test "a merged name keeps the numbers of both" {
  tract = "Block Group 1 of Census Tract"
  expect shortened(["{tract} 4012 & {tract} 4013", "{tract} 4014"], 20)
    == ["…4012 & Block G…4013", "Block Group 1 o…4014"]
}

test "a name that starts another is told from it" {
  area = "Neighborhood statistical area"
  expect shortened(["{area} Park", "{area} Park East", "{area} Parkway"], 12)
    == ["Neighbo…Park", "Ne…Park East", "Neig…Parkway"]
}

test "any name fits its room, and has a mark just where something is left out" (
  drawn: List<Text>,
  size: u8,
) {
  names = drawn.filter(name => not name.is_empty()).first_items(6).map(name => name)
  room = Int(size) % 30
  if names.is_empty() { return }
  for at, label in shortened(names, room) {
    expect tui.display_width(label) <= room
    whole = names[at].replace("\t", " ")
    if tui.display_width(whole) <= room {
      expect label == whole
    } else if room > 0 {
      expect readings(label, [whole]).size == 1
    }
  }
}
