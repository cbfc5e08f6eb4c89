# Too Few to Publish

A full-screen terminal program for reviewing a table of survey counts before it's published. It hides the small counts, shows how the row and column totals would give each one away, and offers sets of other cells to hide, cheapest first. You pick a set or merge two categories, and give a reason. It refuses to export while any small count can be worked out exactly.

    stet build
    tmp/main examples/trips.csv --out public.csv --private private

```text
 Too Few to Publish: counts of 1 to 4                              7 given away
 Neighborhood   Car    Bus   Rail   Bike   Walk   Ferry   Total
 Old Town       212     96     71     38    143      12     572
 Harbor         164     41    ![3]−───17─+   58      46     329
 Millbrook      301     27     19 │  ![2]│   22       0     371
 Northgate      275     63     48 │   11 │   35       6     438
 Orchard Hill   188    ![4]     0 +──![1]−   14       0     207
 ...
╭ 2 of 7: Harbor / Rail is 3, and the totals give it away ─────────────────────╮
│ Row Harbor: total 329 − visible 326 = 3 hidden.                              │
│ It's the only hidden cell there, so it's 3.                                  │
│ Hide one of these sets, or merge. A cell costs its count, plus 1.            │
│ Cost Protects Could be Also hide                                             │
│   19        2 2 to 3   Harbor / Bike, Orchard Hill / Rail                    │
```

Each set closes a loop. Add 1 at each + and take 1 from each −, and no published number changes, so a reader can't tell which table is the true one. *Protects* is how many counts would no longer be given away, and *Could be* is all that a reader could tell about this one.

A name that has no room keeps the part that tells it from the other rows or columns, with "…" for what's left out, as in `Block Group 1 of C…4012.01`. An offer whose cells still don't fit says how many more it has. The reason dialog, the record and the published table have whole names.

| Key | What it does |
|-|-|
| Left, Right | Go through the queue of small counts |
| Up, Down, Enter | Choose a set of cells, and hide it |
| `m` | Merge this count's row, column or district with another. Left and Right switch between them |
| `a` | With districts, read all of the arithmetic. Page Up and Page Down scroll it |
| `u`, `r` | Take back the last decision, or read your reasons |
| `v` | View the whole table as a reader would |
| `e` | Export |
| `?`, `q` | Help, and quit |

## Districts
With `--districts`, the first column names each row's district and the second its neighborhood. The published table has a row of subtotals after each district, and the review covers them. There's only one level of districts, and only for rows.

    tmp/main examples/districts.csv --districts --out public.csv --private private-districts

```text
The table                             Published, after two decisions
District,Neighborhood,Car,Bus,Bike    District,Neighborhood,Car,Bus,Bike,Total
North,Hill,10,2,14                    North,Hill,x,x,14,26
South,Mill,8,6,25                     North,Port,20,0,31,51
North,Port,20,0,31                    North,Total,x,x,45,77
South,Ford,9,19,12                    South,Mill,x,x,25,39
East,Quay,44,27,3                     South,Ford,9,19,12,40
East,Moor,35,16,9                     South,Total,x,x,37,79
                                      East,Quay,44,x,x,74
                                      East,Moor,35,x,x,60
                                      East,Total,79,43,12,134
                                      Total,Total,126,70,94,290
```

- **A district's rows needn't be together.** A blank district is refused, and so is a neighborhood's name that's repeated, even in another district. A row whose neighborhood is Total is its district's subtotal, and one whose district is Total has the table's totals. Both are optional, and are checked and worked out afresh.
- **A subtotal is a cell like any other,** called "North total / Bus". It's hidden if it's small, as that 2 is, and can be hidden to protect another count. The Total column and the last row are always published, so a district whose own total is small has to be merged.
- **A reader is taken to use every sum in the file.** A loop either stays in its district, as Quay's does, or moves subtotals along with their neighborhoods. The arithmetic names each subtotal that it uses. Where the panel has no room for that, it says so, and `a` shows it all.
- **A neighborhood merges only within its district.** Two districts can merge too, and their neighborhoods stay separate.

## Shares
`--share NAME`, which can be given more than once, adds a last column to the published table, the reader's view and the record's copy. It has the survey's counts under those names as a percentage of each row's total, to one decimal place, with an exact half rounded up. A row whose total is 0 has an empty cell.

    tmp/main examples/shares.csv --share Bike --share Walk --out public.csv --private private-shares

```text
The table                        Published, after two decisions
Neighborhood,Car,Bus,Bike,Walk   Neighborhood,Car,Bus,Bike,Walk,Total,Bike + Walk %
Hill,35,45,2,18                  Hill,35,45,x,x,100,20.0
Port,20,40,8,12                  Port,20,40,x,x,80,25.0
Mill,61,3,30,16                  Mill,61,x,30,x,110,x
Ford,70,6,15,9                   Ford,70,x,15,x,100,x
                                 Total,186,94,55,55,390,28.2
```

- **A name is one of the survey's columns of counts,** in any case, as it was before any merge. Any other name stops the program at the start.
- **No column may have the share's heading,** in any case. A column called `Bus %` has to be renamed before you use `--share Bus`, and a merge that would make such a name isn't offered.
- **The option isn't saved,** and changes neither the queue nor the offers. Add, change or drop it when you resume.
- **A share is `x` if it would give a small count away.** Mill's is 41.8, which would say that 46 of its 110 walk or cycle, and so that 3 take the bus. Ford's would say the same by way of the Bus column's total. Hill's is safe, since it only gives the sum of two hidden cells. The export says how many were hidden, unless a long `--out` pushes that off the screen, and the record lists them. To keep a share, choose a loop that stays among the named columns, or among the others.
- **A share can't undo a merge.** If you merge Bike with Bus to cover a small count, the share would tell the two apart again, so it's hidden in that row. It's hidden in another row too, or it could be subtracted from the last.
- **The ranges on the screen and in the record leave the shares out.** A share may narrow one, but never to a single number.

## Files
- **The table** is a CSV file with names in its first row and first column, and whole numbers elsewhere. Counts of 1 to 4 are small, and `--threshold 10` makes that 1 to 9. An export is refused if the file no longer holds the table under review, or can't be read, until you put it back. A table from a pipe isn't read again.
- **A row or a column called Total** is checked and worked out afresh. If it's the only one, you're asked to rename it, since the export adds its own. Keep just one line of totals each way: with both a Total and a Grand total, right ones are refused, and a Total that counts the other in is accepted, though the export's totals are true. Only rows with `--districts` may have both.
- **Take out any subtotals first,** since a reader could subtract from them, or use `--districts` if they're those of districts. The program refuses one that has "total" in its name, or that comes just before or just after a group of two or more, even if only one of them has any trips. It won't ask you to confirm the categories, and each of these can give a small count away:
  - **A subtotal in the middle of its group isn't spotted,** as in Bus, Public transport, Rail. Nor is one that stands apart from its group.
  - **The subtotal of a group of one isn't spotted,** as when a district has one neighborhood and then a row called All.
  - **`--not-totals` lets even "Transit total" through.** It says that every row and column is a real category, and turns off all of these checks. A thin survey will often need it, since some row is the sum of its neighbors by chance, so look for real subtotals yourself before you pass it.
- **Commas, semicolons, tabs or bars** may separate the cells, and names may hold the other three. The separator is guessed from the first 20 rows. If that guess doesn't give rows of equal length with counts in them, the first of comma, semicolon, tab and bar that does is taken. If none does, the message goes by the guess, so it may name the wrong line.
- **A table with no heading row, or no column of names,** would have counts published as its names. So a table is refused if all of its column names, or all of its row names, are whole numbers in digits alone, and one of them is small. The corner cell is left out, and a Total counts as a name. With `--districts` the rule covers each column of names, and leaves out the rows of totals and subtotals. `--numbered-names` accepts them as names, and numbered zones need it on every run. The rule has a limit: if none of those counts is small, or there's a word among them, they're taken for names and published, and the review doesn't cover them.
- **`--out`** gets the table to publish, with its totals, and an `x` in each hidden cell. It's refused if it's a folder, or is in a folder that doesn't exist, even by way of a link. That's checked at the start and again at each export, where you can put it right and try again. It may be a link. Nobody else should write to its folder during an export, since a link that's made just then could send the table over another file, even the survey.
- **`--private`** is a folder whose files only you can read. Each export adds your reasons and the hidden counts to record.txt. Each decision is saved in decisions.json as you make it, so the same command carries on where you stopped. While the folder is moved or replaced, a review that's open refuses every decision, undo and export. Only decisions.json holds a folder to its table and threshold. If you delete it, the folder accepts others, and an export gives just its usual warning.

The review covers one table by itself. Someone who also has another table of the same survey, or an earlier export of this one, even one that differs only in `--share`, may be able to work out more. You're warned of an earlier export, but not refused.

## What's proved
These hold for the table that's saved to `--out`, after any decisions, undos and restarts. A ' that keeps a name from running as a formula doesn't count as part of the name.
- **No small count can be worked out exactly from the published numbers.** That goes for a small subtotal too. For each one, the hidden cells can be filled in another way, with no negative count, so that everything still adds up and that count is different. No total is small, a district's included.
- **Nor can one be worked out from the published shares.** The other way to fill in the table fits every share too. If you merge a column that `--share` names with one that it doesn't, a small count in either part stays in doubt as well. This rule and the one above are checked on every export, and it's proved that the check is enough.
- **Every number is true to the survey.** Each of the survey's categories is in just one published category, which has its name. Each visible cell is the exact sum of the survey's counts under those names, and the totals are true.
- **Every subtotal is the sum of its district.** Each neighborhood is published under the district that the survey gave it, or the one that this was merged into. That each subtotal is the sum of those rows is checked on every export.
- **Every percentage is the true one.** It's the row's counts in the chosen columns over the row's total, correctly rounded. A cell is empty only if the row's total is 0. That `--share` chooses the columns that you named is only tested.
- **The file has nothing but names, numbers and `x`,** and the shares' heading and empty cells. A small count has the same `x` as a cell that's hidden to protect one.
- **Names that look like counts need `--numbered-names`.** Without it, no review starts on a table whose row names, column names or districts are all digits, with a small number among them. One word among them lets the table through, even Total, except for a Total row with `--districts`.
- **"Small" means what `--threshold` said.** No decision or undo changes it, and a restart takes it from its own command line.

And of the files:
- **The table goes to `--out`, and it's the review that's on the screen.** Nothing else is saved except the record and the decisions, which are saved as private files.
- **The record comes first.** Before the table is saved, the record has gained an entry with each of this review's decisions and its whole reason, after all that it held already.
- **The screen shows a decision or an undo only once it has been saved,** and a restart takes up every decision that it reads from decisions.json.
- **The table that's exported is the one in the survey's file,** unless that came from a pipe. Every export reads the file again and compares them before it saves anything. Telling a pipe from a file is only tested.
- **The decisions and the record are saved only while `--private` leads to the run's own folder.** That's checked just before every save. That this is the folder that the run locked is only tested.
- **No file is saved over the survey, and the table isn't saved in the private folder.** That's checked on every save.
- **The record gets no entry if `--out` is a folder, or is in a missing one.** That's checked on every export. For this rule and the one above, it's proved that the check is made and obeyed. That it gives the right answer is only tested.

### Where the proofs stop
- **They keep each count in doubt, but not a sum of counts.** A reader may learn that a count is 1 or 2, or that two hidden cells add up to 1. A Bike + Walk share of 2.0 in a row of 100 is published if it doesn't say how the 2 are split.
- **Their reader only does arithmetic.** One who also knows how the program chooses what to hide can sometimes get an exact count from where the `x`s are. REVIEWS.md has an example with shares.
- **They start from the survey as it was read.** Reading the file, dropping its totals, gathering its districts and reading the options are only tested.
- **They take each row and column for a separate category,** apart from the districts' own subtotals, and take the names to be names. So a subtotal that isn't spotted, or a line of counts that passes for names, can still give a count away.
- **They don't cover what another program does to the files.** A link that's made, a folder that's moved or removed, or a survey that's changed between a check and its save isn't noticed.
- **They cover the start of a run, and each key.** That the terminal library carries the review from one key to the next is only tested.
- **They say what an export may hold,** and not that one is ever allowed.

## What's only tested
- That a safe table isn't refused, that the arithmetic and the ranges on the screen are right, and that each offer protects its count. These are compared with a reader who tries every way to fill in a small table, with districts and without. That the first offer is the cheapest is tested against every set of cells.
- Reading the survey's CSV, with generated tables, awkward names, each separator, other separators in the names and totals in any place. That no other table is asked for `--numbered-names`. Spotting a subtotal that's just before or after its group, against a model that tries every group, or that has "total" in its name. That no heading is published twice.
- Reading districts and checking their subtotals, the order of a district's rows before and after a merge, and that the arithmetic names each subtotal that it uses.
- Which columns `--share` chooses, and their heading. That shares never stop an export, and which of them are hidden: the proofs would allow an `x` for every one. A reader who tries every way to fill in the survey's own columns checks that none is hidden where all are safe, with the exception in NOTES.md, and that no small count inside a merged column comes out. The shares in the reader's view and the record.
- That the decision and the reason are the ones that you chose and typed, which cells stay hidden after a merge or an undo, that no merge repeats a name, and the wording of the record, with its hidden counts and ranges.
- That saved decisions read back the same, that a folder with a decision or an export is refused for another table, other districts or another threshold, and that they and the record outlive a kill or a power cut.
- That the private files are inside `--private` and only you can read them, and that symbolic and hard links are seen through. That `--out` is refused when it's a folder or in a missing one. That the same table saved again can be exported, and that a run carries on once its folder is put back. Links and folders are tried on a fake disk and on a real one.
- The screen and its keys, the warning about an earlier export, and `--threshold`, `--districts`, `--not-totals` and `--numbered-names` from the command line to the exported file.
- That a shortened name can only be read as its own row or column, with generated names like those of a census, and that the headline ends with its verdict. That the reason dialog and the record have whole names. A name can still be unclear where even the part that differs has no room, and two offers can read alike if they differ only in cells that are left out. The table draws the selected one's loop, and Enter lists it whole.
- Size. A table of 500 by 500, and one of 3,000 neighborhoods in 100 districts with 8 columns, are reviewed and exported in the built program. Timed by hand, each step takes under a second. With `--share`, an export or the reader's view can take up to three. On 500 by 500 in districts of 1 to 500 rows, with thousands of counts given away, opening, a decision, an undo and the list of merges are timed too, and take about a second at most.

Two kinds of table are much slower, and the screen stands still meanwhile. With 150,000 small counts in districts of three rows, an export takes over three minutes, and the reader's view with `--share` over one. With `--share`, the export of 35,000 rows takes a minute and a half.
