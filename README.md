# Too Few to Publish

Small counts in a survey table can identify households, and hiding them isn't enough, since a reader can subtract from the totals. This terminal program shows how each one would be given away, and helps you to hide other cells or merge categories. It refuses to export while any small count can be worked out exactly.

## A first review

    stet build
    tmp/main examples/trips.csv --out public.csv --private private

The screen begins like this, with a `!` on each count that's given away.

```text
 Too Few to Publish: counts of 1 to 4                              7 given away
 Neighborhood   Car    Bus   Rail   Bike   Walk   Ferry   Total
 Old Town       212     96     71     38    143      12     572
 Harbor         164     41    ![3]    17     58      46     329
 Millbrook      301     27     19    ![2]    22       0     371
 Northgate      275     63     48     11     35       6     438
 Orchard Hill   188    ![4]     0    ![1]    14       0     207
 Riverside      143     52     26     29     61      21     332
 University      67    118     84    132    190       9     600
 Quarry Road    ![3]     0      0      0    ![1]      0      !4
 Total         1353    401    251    230    524      94    2853
╭ 1 of 7: Quarry Road / Total is only 4 ───────────────────────────────────────╮
```

1. Totals are always published, so Quarry Road has to be merged. Press `m`, Up twice to choose Orchard Hill, and Enter. Type a reason, and press Enter.
2. Harbor / Rail is next, with five offers of other cells to hide. Press Down three times to choose this one:

   ```text
   Cost Protects Could be Also hide
     62        4 1 to 4   Harbor / Bus, Millbrook / Rail
   ```

   The table draws its loop. Add 1 at each + and take 1 from each −, and no published number changes. *Protects* is how many counts it saves, and *Could be* is all that a reader could then tell about this one. Press Enter, type a reason, and press Enter.
3. The screen says "Ready to export". Press `e`, then `y`, and then `q` to quit.

Your reasons and the hidden counts are now in private/record.txt, and public.csv is ready to publish:

```text
Neighborhood,Car,Bus,Rail,Bike,Walk,Ferry,Total
Old Town,212,96,71,38,143,12,572
Harbor,164,x,x,17,58,46,329
Millbrook,301,27,x,x,22,0,371
Northgate,275,63,48,11,35,6,438
Orchard Hill & Quarry Road,191,x,0,x,15,0,211
Riverside,143,52,26,29,61,21,332
University,67,118,84,132,190,9,600
Total,1353,401,251,230,524,94,2853
```

Each decision is saved as you make it, so the same command carries on where you stopped. Left and Right go through the small counts, and choose between a row and a column in a merge. `u` takes back a decision, `r` shows your reasons, `v` shows what a reader would see, and `?` gives help.

## Your table and the options
The table is a CSV file with names in its first row and first column, and whole numbers elsewhere. Commas, semicolons, tabs or bars may separate the cells. A row or a column called Total is checked and worked out afresh. Take out any subtotals, unless they're those of `--districts`.

| Option | What it does |
|-|-|
| `--out FILE` | It names the file to publish, which has to be in a folder that exists. |
| `--private FOLDER` | It names the folder for record.txt and decisions.json, which only you can read. |
| `--threshold N` | It hides the counts from 1 up to, but not including, N. The default is 5. |
| `--districts` | It says that the first column names each row's district, and the second its neighborhood. |
| `--share NAME` | It adds the percentage of each row that's in this column. Repeat it for several. |
| `--not-totals` | It accepts rows and columns that only look like subtotals. |
| `--numbered-names` | It accepts names that look like counts. Numbered zones need it on every run. |

### Districts

    tmp/main examples/districts.csv --districts --out by-district.csv --private private-districts

Take the first offer three times, and export. Each district's rows are gathered and followed by its subtotals, which are hidden and protected like any other cell. The file begins:

```text
District,Neighborhood,Car,Bus,Bike,Total
North,Hill,x,x,14,26
North,Port,x,x,31,51
North,Total,x,x,45,77
```

A neighborhood merges only within its district, and two districts can merge too. `a` shows all of the arithmetic that gives a count away. There's only one level of districts, and only for rows.

### Shares

    tmp/main examples/shares.csv --share Bike --share Walk --out with-shares.csv --private private-shares

Take the first offer twice, and export.

```text
Neighborhood,Car,Bus,Bike,Walk,Total,Bike + Walk %
Hill,35,45,x,x,100,20.0
Port,20,40,x,x,80,25.0
Mill,61,x,30,x,110,x
Ford,70,x,15,x,100,x
Total,186,94,55,55,390,28.2
```

A share is `x` if it would give a small count away, or undo the merge that hid one. Mill's 41.8 would say that 46 walk or cycle, and so that 3 take the bus. To keep a share, choose a loop that stays among the named columns, or among the others.

## How a count can still get out
- **A count is only kept in doubt.** A reader may learn that it's 1 or 2, or that two hidden cells add up to 1. A Bike + Walk share of 2.0 in a row of 100 is published if it doesn't say how the 2 are split. The ranges on the screen and in the record leave out the shares, which may narrow one, though never to a single number.
- **The review covers one table by itself.** Another table of the survey may reveal more, and so may an earlier export, even one that differs only in `--share`. You're warned of an earlier export, but not refused. If you delete decisions.json, the folder accepts another table or threshold, with only that warning.
- **A reader may know how the program chooses what to hide.** Say that three rows have 1 cyclist each and a fourth has 9, and you merge Bike with Bus under `--share Bike`. The first three shares are `x`, and the others show that those rows have 3 cyclists in all. A row with none wouldn't have been the third `x`, so each has exactly 1.
- **A subtotal may pass for a category,** and you aren't asked to confirm the categories. One is refused if it has "total" in its name, or comes just before or after a group of two or more. It isn't spotted in the middle of its group, as in Bus, Public transport, Rail, or apart from its group, or for a group of one.
- **`--not-totals` lets even "Transit total" through.** A thin survey often needs it, since some row is the sum of its neighbors by chance, so look for real subtotals yourself first.
- **Counts may pass for names** if the table has no heading row, or no column of names. It's refused if those names are all digits, and one is small. If none is small, or there's a word among them, they're published with no review.
- **Another program may change the files during a save.** A link that's made, a folder that's moved or removed, or a survey that's changed between a check and its save isn't noticed. Such a link could send the table over another file, even the survey, so let nobody else write to `--out`'s folder during an export.

## Other limits
- An export is refused while the survey's file is changed or unreadable, though a pipe isn't read again. Decisions, undos and exports are refused while the private folder is moved or replaced.
- Keep just one line of totals each way, except for rows with `--districts`. With both a Total and a Grand total, right ones are refused, and a Total that counts the other in is accepted, though the export's totals are true.
- You have to rename a lone row or column called Total, and a column with the share's heading, such as `Bus %`.
- If no separator makes a table, the message may name the wrong line.
- A long name is shortened on the screen, and can be unclear if even the part that differs has no room. Two offers can read alike if they differ only in cells that are left out, but Enter lists an offer whole.
- A long `--out` can push the number of hidden shares off the screen. The record lists them.
- Two kinds of table are slow, and the screen stands still meanwhile. With 150,000 small counts in districts of three rows, an export takes over three minutes, and the reader's view with `--share` over one. With `--share`, the export of 35,000 rows takes a minute and a half.

## What's proved
These hold for the table that's saved to `--out`, after any decisions, undos and restarts.
- **No small count or subtotal can be worked out exactly,** even with the shares. Another table with no negative count fits all that's published, and differs in that count. The same goes for a small part of a merged column that `--share` only partly names. No total is small. All of this is checked on every export, and it's proved that the check is enough.
- **Every number is true.** Each of the survey's categories is in just one published category, which has its name and its district. Each visible cell and total is the exact sum of the survey's counts, and each percentage is correctly rounded, or is empty for a total of 0. That each subtotal is its district's sum is checked on every export.
- **The file has nothing but names, numbers, `x` and the shares.** Every hidden cell has the same `x`. A name may gain a ', so that it can't run as a formula.
- **"Small" means what this run's `--threshold` said.**
- **Names that are all digits, with a small number among them, need `--numbered-names`.** One word among them lets the table through, even Total, except for a Total row with `--districts`.

These hold for the files.
- **The table goes to `--out`, and it's the review that's on the screen.** Nothing else is saved but the record and the decisions, as private files.
- **The record comes first.** It gains each decision and its whole reason, after all that it held, before the table is saved.
- **A decision or an undo is shown only once it's saved,** and a restart takes up every decision that it reads.
- **The survey's file still holds the table that's exported,** unless it was a pipe. That's checked before an export saves anything.
- **The places are checked before each save, and the answer is obeyed.** No file is saved over the survey, the table isn't saved in the private folder, and private files are saved only while `--private` leads to the run's own folder. The record gets no entry if `--out` is a folder, or is in a missing one.

The proofs start from the survey as it was read, and take each row and column for a separate category, apart from the districts' subtotals. Their reader only does arithmetic. They say what an export may hold, and not that one is ever allowed.

## What's only tested
- **The review** is compared with a reader who tries every way to fill in a small table. That checks that a safe table isn't refused, that the arithmetic and the ranges are right, and that each offer protects its count. The first offer is checked to be the cheapest of all sets.
- **Reading the options and the survey** is tested, with its separators, totals, districts, likely subtotals and repeated names.
- **Which columns `--share` chooses, and which shares are hidden,** are tested, as is that shares never stop an export. The proofs would allow an `x` for every one.
- **The checks on the files** are tested for the right answer, on a fake disk and a real one. That covers links, pipes, `--out`, which folder the run locked, and that the private files are inside it and only you can read them.
- **Saved decisions** are tested to read back the same, to be refused for another table or threshold, and, like the record, to outlive a kill or a power cut.
- **The screen** is tested, with its keys, its shortened names, its shares and its warning about an earlier export. So is that it carries the review from one key to the next, and saves the decision and the reason that you chose.
- **Merges, undos and the record** are tested for which cells stay hidden, the order of the rows, repeated names and the record's wording.
- **Tables of 500 by 500, and of 3,000 neighborhoods in 100 districts,** are reviewed in the built program. Apart from the slow cases above, each step was timed at about a second at most, or up to three with `--share`.

`stet prove` checks the proofs, and `stet test --scripts` runs the tests. NOTES.md has the finer rules.
