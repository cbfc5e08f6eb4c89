// Resuming from the private folder, and folders that are moved or replaced meanwhile.
import io
import server/scenarios { HostProcess, main_host, read_file, write_file }
import ../main {
  expect_export, folder_moved, kill, press, published, quit, refusal, rename, saved_reasons, screen,
  shares_example, start, with_machine, write_table,
}
import ../screens { escape, right }

test "a decision outlives a kill" with scenarios {
  with_machine(() => {
    first = start()
    press(first, "{right}\rCheapest\r", "5 given away")
    kill(first)

    expect refusal("--threshold 10").contains("needs --threshold 5")
    press(start(), "u", "Reason: Cheapest")
  })
}

// As the program wrote it before it knew of districts.
const saved_without_districts = """
  \{
    "table_sha256": "a0f626e74ad91bcf961dbf2bc77f368978128395b3311b85bf664748e3379a33",
    "threshold": 5,
    "decisions": [\{
      "action": \{"hide": \{
        "protects": \{"row": 0, "column": 1},
        "cells": [\{"row": 0, "column": 0}, \{"row": 2, "column": 0}, \{"row": 2, "column": 1}]
      }},
      "reason": "Cheapest",
      "at": "2027-01-07T22:23:26.190453Z"
    }]
  }
  """

test "a review that was saved before there were districts resumes" with scenarios {
  with_machine(() => {
    write_table("N,Car,Bus / Hill,10,3 / Port,20,30 / Mill,8,6 / Ford,9,19")
    write_file("private/decisions.json", saved_without_districts)
    program = start()
    press(program, "", "Ready to export")
    expect_export(program, [
      "N,Car,Bus,Total",
      "Hill,x,x,13",
      "Port,20,30,50",
      "Mill,x,x,14",
      "Ford,9,19,28",
      "Total,47,58,105",
    ])
  })
}

test "two reviews can't share a private folder" with scenarios {
  with_machine(() => {
    first = start()
    expect refusal() == "too-few: another review is using the private folder\n"
    press(first, "{right}\rCheapest\r", "5 given away")
  })
}

test "a run whose private folder was moved aside leaves the next review's decisions alone"
    with scenarios {
  with_machine(() => {
    write_table(shares_example)
    first = start()
    press(first, "\rfirst\r", "1 given away")
    rename("private", "old")
    second = start()
    press(second, "\rone\r", "1 given away")
    press(second, "\rtwo\r", "Ready to export")

    for keys in ["\rlate\r", "uy"] {
      press(first, keys, folder_moved)
      press(first, escape, "q quit")
      expect screen(first).contains("1 given away")
    }

    press(first, "r", "Reason: first")
    press(first, escape, "q quit")
    quit(first)
    quit(second)
    expect saved_reasons("private") == ["one", "two"] and saved_reasons("old") == ["first"]
    press(start(), "r", "Reason: two")
  })
}

test "a run whose private folder was moved aside exports nothing" with scenarios {
  with_machine(() => {
    write_table(shares_example)
    first = start()
    press(first, "\rfirst\r\rsecond\r", "Ready to export")
    rename("private", "old")
    if each(true, false) { _ = start() }
    press(first, "ey", folder_moved)
    expect published() is none
    expect read_file("private/record.txt") is none and read_file("old/record.txt") is none
  })
}

// A run is picked by its number. `swap` changes the private folder for the one that's set aside.
type FolderStep = start | swap | remove | decide_or_undo(u8) | export(u8)

// An open review, and the number of the folder that it started in.
data Run { program: HostProcess, folder: Int, has_decided: Bool = false }

fn every_saved_file() -> List<Text?> {
  ["private", "old"].flat_map(folder => [
    read_file("{folder}/decisions.json"),
    read_file("{folder}/record.txt"),
  ]) + [published()]
}

test "however folders are moved, a run saves just when --private leads to its own" (
  steps: List<FolderStep>,
) with scenarios {
  set_time_limit(120s)
  with_machine(() => {
    // Its small counts protect each other, so it can be exported with a merge or without.
    write_table(",a,b / A,3,3 / B,3,4 / C,20,30")
    var runs: List<Run> = [Run { program: start(), folder: 0 }]
    var in_place: Int? = 0, aside: Int? = none
    for step in steps.first_items(8) {
      match step {
        :start => if in_place is none {
          in_place = runs.size
          runs.push(Run { program: start(), folder: runs.size })
        }
        :swap => {
          if in_place is not none { rename("private", "spare") }
          if aside is not none { rename("old", "private") }
          if in_place is not none { rename("spare", "old") }
          swap(edit in_place, edit aside)
        }
        :remove => {
          main_host().run_function(() => io.remove_tree("private"))
          in_place = none
        }
        :decide_or_undo(number) | :export(number) => {
          edit run = runs[Int(number) % runs.size]
          (opening, question, keys, notice) = match (step, run.has_decided) {
            (:export(_), _) => ("e", "Export the table?", "y", "Exported")
            (_, true) => ("u", "Take back the last", "y", "Taken back")
            (_, false) => ("m\r", "Why this choice?", "why\r", "Saved")
          }

          press(run.program, opening, question)
          main_host().run_function(() => io.remove("public.csv"))
          before = every_saved_file()
          if in_place == run.folder {
            press(run.program, keys, notice)
            if step is :decide_or_undo(_) { run.has_decided = not run.has_decided }
            expect saved_reasons("private").is_empty() != run.has_decided
          } else {
            press(run.program, keys, folder_moved)
            press(run.program, escape, "q quit")
            expect every_saved_file() == before
          }
        }
      }
    }
  })
}
