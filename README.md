# Too Few to Publish

A full-screen terminal program for reviewing a table of survey counts before it's published. It hides the small counts, shows how the row and column totals would give each one away, and offers sets of other cells to hide, cheapest first. You pick a set or merge two categories, and give a reason. It refuses to export while any small count can be worked out exactly.

    stet build
    tmp/main examples/trips.csv --out public.csv --private private

```text
 Too Few to Publish: counts of 1 to 4                              7 given away
 Neighborhood   Car    Bus   Rail   Bike   Walk   Ferry   Total
 Old Town       212     96     71     38    143      12     572
 Harbor         164     41    ![3]−───17─+   58      46     329
 Millbrook      301     27     19 │  ![2]│   22       0     371
 Northgate      275     63     48 │   11 │   35       6     438
 Orchard Hill   188    ![4]     0 +──![1]−   14       0     207
 ...
╭ 2 of 7: Harbor / Rail is 3, and the totals give it away ─────────────────────╮
│ Row Harbor: total 329 − visible 326 = 3 hidden.                              │
│ It's the only hidden cell there, so it's 3.                                  │
│ Hide one of these sets, or merge. A cell costs its count, plus 1.            │
│ Cost Protects Could be Also hide                                             │
│   19        2 2 to 3   Harbor / Bike, Orchard Hill / Rail                    │
```

Each set closes a loop. Add 1 at each + and take 1 from each −, and no published number changes, so a reader can't tell which table is the true one. *Protects* is how many counts would no longer be given away, and *Could be* is all that a reader could tell about this one.

| Key | What it does |
|-|-|
| Left, Right | Go through the queue of small counts |
| Up, Down, Enter | Choose a set of cells, and hide it |
| `m` | Merge this count's row or column with another. Left and Right switch between them |
| `u`, `r` | Take back the last decision, or read your reasons |
| `v` | View the whole table as a reader would |
| `e` | Export |
| `?`, `q` | Help, and quit |

## Files
- **The table** is a CSV file with names in its first row and first column, and whole numbers elsewhere. A row or a column called Total is checked and worked out afresh. Take out any subtotals first, since they'd be taken for categories. Counts of 1 to 4 are small, and `--threshold 10` makes that 1 to 9.
- **`--out`** gets the table to publish, with its totals, and an `x` in each hidden cell.
- **`--private`** is a folder whose files only you can read. Each export adds your reasons and the hidden counts to record.txt. Each decision is saved in decisions.json as you make it, so the same command carries on where you stopped.

The review covers one table by itself. Someone who also has another table of the same survey, or an earlier export of this one, may be able to work out more.

## What's proved
- **No small count can be worked out from a table that's accepted for export.** For each one there's another table, with no negative count, that has the same visible cells and totals but a different number in that cell. A loop for each small count is checked on every export, and the proof is that passing this check means that such a table exists.
- **That table's visible cells and totals are the true ones,** and none of its totals is small.
- **A merge adds two rows or two columns exactly,** and changes no other count.
- **Only the CSV text of an accepted table is saved outside the private files,** and only after the private record has been saved.

## What's only tested
- That a safe table isn't refused, that the arithmetic and the ranges on the screen are right, and that each offer protects its count. These are compared with a reader who tries every way to fill in a small table. That the first offer is the cheapest is tested against every set of cells.
- Reading the CSV, turning an accepted table into CSV text, and what the record says.
- The screen and its keys, undo, and resuming after a kill.
- Size. A table of 500 by 500 is reviewed and exported in the built program, where each step takes under a second.
