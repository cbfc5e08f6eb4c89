# Reviews

## 2027-01-08, at 0bc6fe2
A slash between code spans separates the lines of a file. Each run is of the built program, at 80 by 24 and the default threshold.

### What I tried
- 2,000 random reviews, with offers, merges, undos and districts, each resumed with `--share` and exported. Every number and percentage was right. An independent solver found every small count still in doubt in 1,987, and gave up on the other 13.
- 78 tables of 500 by 500, 3,000 by 8 and 3,000 by 48. No step took 3 seconds.
- Odd names, separators and totals, a table twice over, a published table as input, pasted and long reasons, and screens from 1 by 1 up. Nothing panicked.
- Two runs at once, decisions.json cut short, and the private folder or the survey changed during a review.

### Bugs, worst first
1. **A subtotal beside its group is accepted if only one of the group has any trips, and the export gives a small count away.**
   - Input: `N,Car,Bus,Ferry,Transit` / `Hill,10,2,0,2` / `Mill,8,6,0,6` / `Ford,9,19,0,19`. Take the first offer, and export.
   - Right: exit 1 at the start. Transit is Bus + Ferry, and NOTES.md says that a row or column is refused if it's the sum "of two or more that come just before or just after it".
   - Seen: it opens with no warning, and publishes `Hill,10,x,0,x,14`. Ferry is 0, so the two hidden cells are equal, and Bus is 2. The totals count the bus trips twice.
   - Rows do the same: `N,Car,Bus,Bike` / `Hill,10,2,30` / `Park,0,0,0` / `North,10,2,30` / `Mill,8,6,9` / `Ford,9,19,7`, and so does such a group with `--districts`. With `Park,5,0,0` and `North,15,2,30`, it's refused.
2. **Saved decisions are lost without warning if the private folder is replaced while a review is open.**
   - Input: open examples/shares.csv with `--private private`. In another terminal, start over by `mv private old` and the same command. Make two decisions in the second run, and then one in the first. Quit both, and start again.
   - Right: the second run's decisions are kept. NOTES.md says that "no decision that the screen accepted is lost", and that a folder is "for one run at a time".
   - Seen: both runs accept their decisions. The restart has only the first run's one, and the other two, with their reasons, are in neither folder.
3. **With a long `--out`, the export doesn't say that it hid shares.**
   - Input: README.md's example of shares, with `--out reports/2026-travel-survey/published/mode-share-by-neighborhood.csv`. Take the first offer twice, and export.
   - Right: the screen says that 2 shares are hidden. README.md has "The export says how many were hidden".
   - Seen: only `Exported to reports/2026-travel-survey/published/mode-share-by-neighborhood.csv…`. The file and the record are right.
4. **With both a Total and a Grand total, right totals are refused and a wrong one is accepted.**
   - Input: `N,Car,Bus` / `Hill,10,20` / `Port,30,45` / `Total,40,65` / `Grand total,40,65`, and then the same with `Total,80,130`.
   - Right: the first opens, as two such rows do with `--districts`. The second exits with 1, since NOTES.md says that a wrong total is refused.
   - Seen: the first exits with 1 and "the row of totals isn't the sum of the other rows". The second opens, and exports the true totals. Two right columns of those names are refused too, with `--districts` or without.

### For the owner to decide
The claims or the notes allow each of these, but it could hurt.
1. **Should it matter that the choice of hidden shares can give a count away?** In `N,Car,Bus,Bike` / `Hill,35,15,1` / `Mill,40,20,1` / `Ford,50,12,1` / `Port,44,6,9`, with `--share Bike`, merge Bus and Bike. The shares are `x`, `x`, `x`, `15.3` and `5.1`, so the first three rows have 3 cyclists between them. A row with none wouldn't have been hidden as a third, so each has exactly 1. I ran all ten ways to place the 3, and only the true one gives this file. It takes a reader who knows how the program chooses, which the spec's reader doesn't. Without `--share`, the merge keeps all three secret.
2. **May a share itself stand for a small count?** `N,Car,Bus,Rail,Bike,Walk` / `Hill,90,4,4,1,1` / `Port,40,3,3,4,4`, with `--share Bike --share Walk`, publishes `Hill,90,x,x,x,x,100,2.0`. That says that just 2 of Hill's trips are walked or cycled, where a merged Bike & Walk would hide the 2. NOTES.md allows a small sum of hidden cells, but that was settled before there were shares.
3. **Should an export warn that the survey's file has changed?** Correct a count in the file while the review is open, and the export publishes the old one and says nothing.

The limits that you've already settled behave as described, and each can still give a count away:
- A subtotal apart from its group. `N,Bike,Walk,Bus,Active` / `Hill,2,48,7,50` / `Port,9,61,8,70` publishes `Hill,x,48,x,50,107`, and 50 − 48 is 2.
- A first row of counts with a word among them. `Hill,3,10,n/a` is published as names.
- Several exports, which get only a warning. Question 2's table, with Bike + Walk, Bus + Bike and Rail + Bike in turn, gives Hill `2.0`, `5.0` and `5.0`, which fix all four of its small counts.

## 2027-01-08, a second review, at 3d97878
The code is the same, so the four bugs above still stand. I looked where that review didn't.

### What I tried
- 600 random reviews of up to 20 rows and 8 columns, half with districts, at thresholds from 2 to 11, with what the screen says checked by an independent solver. All 13,011 offers had the right cost, range and Protects, with no cell to spare. The arithmetic's results, each merge's forecast, "No loop can close" and the record's ranges were right too.
- Many small districts, and tables of up to 35,000 by 8 and 1,500 by 1,500.
- Names that hold another separator, line breaks or escapes, other line endings and encodings, options in other orders, and a survey from a pipe.
- Signals and a closed terminal, a save that fails for the file's size, and links inside the private folder. No saved decision was lost to a signal or a failed save, and nothing panicked.

### Bugs, worst first
5. **A subtotal in the middle of its group is accepted, and the export gives a small count away.** Sorting by name often puts it there.
   - Input: `N,Bus,Public transport,Rail,Walk` / `Hill,2,50,48,7` / `Port,9,70,61,8`. Take the first offer, and export.
   - Right: exit 1, as when Public transport comes after Rail. It's next to both of its parts, and README.md excuses only a subtotal that "stands apart from its group". NOTES.md's "just before or just after it" doesn't say whether a group may be on both sides.
   - Seen: no warning, and `Hill,x,50,48,x,107`. So Bus is 50 − 48 = 2, and Hill's 57 trips are published as 107.
   - Rows do the same. With `--districts`, `D,N,Car,Bus` / `North,Hill,10,2` / `North,North,30,32` / `North,Port,20,30` / `South,Ford,9,19` / `South,Mill,8,6` publishes `North,Total,60,64,124`, twice the truth. With `North,North` after Port, it's refused.
6. **With small districts, each decision on a table of 500 by 500 takes most of a minute.**
   - Input: the `counts` of test/large.py, before its first row is replaced, with row i in district `D{i // 3}`, and `--districts`.
   - Right: a second or so. Without districts, the same counts open in 0.1 s.
   - Seen: 51 s before the first screen, and 47 s to take an offer, with no sign that it's working. Beside two other runs, `m` took 41 s, and one Down in its list 43 s. With five rows to a district each of those took about 20 s, and 1,000 by 1,000 in 100 districts took 126 s to open.
7. **A sound table is refused if its names have another separator in them,** as a census's often do.
   - Input: `From,Tract 1; Alameda; CA,Tract 2; Alameda; CA` / `Tract 1; Alameda; CA,10,20` / `Tract 2; Alameda; CA,30,45`. Or `Tract;Car, truck, or van;Bus, tram, or rail` / `Hill, North;10;20` / `Port, South;30;45`, with semicolons, tabs or bars.
   - Right: each opens. NOTES.md allows all four separators, and only one of them gives lines of equal length with counts in them.
   - Seen: exit 1, with "line 2 doesn't have as many cells as the first row", though both have three. No option names the separator. The first opens with its names in quotes, and the second with `Port` for `Port, South`.
8. **With `--share`, the export of a very long table takes minutes.** This is well past the sizes that README.md has timed, though a country has that many small areas.
   - Input: `N,Car,Bus,Bike,Walk`, and `Z{i},{100 + i % 97},{20 + i % 13},{1 + i % 4},{1 + i % 3}` for each i below 35,000, with `--share Walk`. It's ready at once. Export.
   - Right: seconds. Without `--share`, it takes 1.4 s.
   - Seen: the screen stands still for 96 s, or 139 s beside two other runs.

### For the owner to decide
4. **Should `--not-totals` still turn off all three checks?** NOTES.md expects a match by chance with one or two columns, but 17 of 20 random tables of 500 by 4, with about seven trips to a row, were refused for a subtotal that wasn't one. So a thin survey will usually need the flag, and then even `N,Bus,Rail,Transit total,Walk` / `Hill,2,48,50,7` / `Port,9,61,70,8` publishes `Hill,x,48,50,x,107` with no warning.
5. **Should the subtotal of a district with one neighborhood be spotted?** With `--districts`, `D,N,Car,Bus` / `North,Hill,10,2` / `North,All,10,2` / `South,Ford,9,19` / `South,Mill,8,6` opens, since the rule asks for a group of two or more. North's 12 trips are published as 24.
6. **Should record.txt alone hold a folder to its table?** Delete decisions.json after an export, as one might on hearing that it's damaged, and the folder accepts another table and a lower threshold. The export gives only its usual warning.
