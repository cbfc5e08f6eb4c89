# Reviews

## 2027-01-08, at 0bc6fe2
A slash between code spans separates the lines of a file. Each run is of the built program, at 80 by 24 and the default threshold.

### What I tried
- 2,000 random reviews, with offers, merges, undos and districts, each resumed with `--share` and exported. Every number and percentage was right. An independent solver found every small count still in doubt in 1,987, and gave up on the other 13.
- 78 tables of 500 by 500, 3,000 by 8 and 3,000 by 48. No step took 3 seconds.
- Odd names, separators and totals, a table twice over, a published table as input, pasted and long reasons, and screens from 1 by 1 up. Nothing panicked.
- Two runs at once, decisions.json cut short, and the private folder or the survey changed during a review.

### Bugs, worst first
1. **A subtotal beside its group is accepted if only one of the group has any trips, and the export gives a small count away.**
   - Input: `N,Car,Bus,Ferry,Transit` / `Hill,10,2,0,2` / `Mill,8,6,0,6` / `Ford,9,19,0,19`. Take the first offer, and export.
   - Right: exit 1 at the start. Transit is Bus + Ferry, and NOTES.md says that a row or column is refused if it's the sum "of two or more that come just before or just after it".
   - Seen: it opens with no warning, and publishes `Hill,10,x,0,x,14`. Ferry is 0, so the two hidden cells are equal, and Bus is 2. The totals count the bus trips twice.
   - Rows do the same: `N,Car,Bus,Bike` / `Hill,10,2,30` / `Park,0,0,0` / `North,10,2,30` / `Mill,8,6,9` / `Ford,9,19,7`, and so does such a group with `--districts`. With `Park,5,0,0` and `North,15,2,30`, it's refused.
2. **Saved decisions are lost without warning if the private folder is replaced while a review is open.**
   - Input: open examples/shares.csv with `--private private`. In another terminal, start over by `mv private old` and the same command. Make two decisions in the second run, and then one in the first. Quit both, and start again.
   - Right: the second run's decisions are kept. NOTES.md says that "no decision that the screen accepted is lost", and that a folder is "for one run at a time".
   - Seen: both runs accept their decisions. The restart has only the first run's one, and the other two, with their reasons, are in neither folder.
3. **With a long `--out`, the export doesn't say that it hid shares.**
   - Input: README.md's example of shares, with `--out reports/2026-travel-survey/published/mode-share-by-neighborhood.csv`. Take the first offer twice, and export.
   - Right: the screen says that 2 shares are hidden. README.md has "The export says how many were hidden".
   - Seen: only `Exported to reports/2026-travel-survey/published/mode-share-by-neighborhood.csv…`. The file and the record are right.
4. **With both a Total and a Grand total, right totals are refused and a wrong one is accepted.**
   - Input: `N,Car,Bus` / `Hill,10,20` / `Port,30,45` / `Total,40,65` / `Grand total,40,65`, and then the same with `Total,80,130`.
   - Right: the first opens, as two such rows do with `--districts`. The second exits with 1, since NOTES.md says that a wrong total is refused.
   - Seen: the first exits with 1 and "the row of totals isn't the sum of the other rows". The second opens, and exports the true totals. Two right columns of those names are refused too, with `--districts` or without.

### For the owner to decide
The claims or the notes allow each of these, but it could hurt.
1. **Should it matter that the choice of hidden shares can give a count away?** In `N,Car,Bus,Bike` / `Hill,35,15,1` / `Mill,40,20,1` / `Ford,50,12,1` / `Port,44,6,9`, with `--share Bike`, merge Bus and Bike. The shares are `x`, `x`, `x`, `15.3` and `5.1`, so the first three rows have 3 cyclists between them. A row with none wouldn't have been hidden as a third, so each has exactly 1. I ran all ten ways to place the 3, and only the true one gives this file. It takes a reader who knows how the program chooses, which the spec's reader doesn't. Without `--share`, the merge keeps all three secret.
2. **May a share itself stand for a small count?** `N,Car,Bus,Rail,Bike,Walk` / `Hill,90,4,4,1,1` / `Port,40,3,3,4,4`, with `--share Bike --share Walk`, publishes `Hill,90,x,x,x,x,100,2.0`. That says that just 2 of Hill's trips are walked or cycled, where a merged Bike & Walk would hide the 2. NOTES.md allows a small sum of hidden cells, but that was settled before there were shares.
3. **Should an export warn that the survey's file has changed?** Correct a count in the file while the review is open, and the export publishes the old one and says nothing.

The limits that you've already settled behave as described, and each can still give a count away:
- A subtotal apart from its group. `N,Bike,Walk,Bus,Active` / `Hill,2,48,7,50` / `Port,9,61,8,70` publishes `Hill,x,48,x,50,107`, and 50 − 48 is 2.
- A first row of counts with a word among them. `Hill,3,10,n/a` is published as names.
- Several exports, which get only a warning. Question 2's table, with Bike + Walk, Bus + Bike and Rail + Bike in turn, gives Hill `2.0`, `5.0` and `5.0`, which fix all four of its small counts.
