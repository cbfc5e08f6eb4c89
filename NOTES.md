# Notes

## Rules that must always hold
1. No table is exported if a small count, a neighborhood's or a subtotal, can be worked out exactly from its visible cells, subtotals, totals and shares in any combination, given that counts can't be negative. Nor do the shares give away a small count or total that was merged into another column.
2. Every published number is the true one for the survey's counts, after any merges, undos and restarts. A merged cell or a subtotal is an exact sum, and a percentage is correctly rounded.
3. Apart from trouble with its files, an export is refused only for a count that really is given away, and the arithmetic on the screen shows how, naming each subtotal that it uses.
4. Each set of cells that's offered protects the count that it's offered for, and the cheapest comes first.
5. The published file holds no hidden count and no reason, and marks a small count just as it does a cell that's hidden to protect one.
6. Every published table has its reasons in the private record, and no decision that the screen accepted is lost. An export that's refused for where `--out` leads adds no entry.
7. The survey's own file is never changed. A file that the review writes can't be a symbolic or hard link to it, which is checked at the start and before each save.
8. Without `--numbered-names`, no table is exported if all of its row names, or all of its column names, are whole numbers in digits alone and one of them is small. With `--districts`, that goes for each column of names.
9. Shortening a name changes only the screen. The reason dialog, the record and the published table have whole names.
10. A review that an older version saved still resumes, even one from before there were districts.
11. `--share` isn't saved with the review.
12. No run writes over the decisions or the record of another review. While `--private` doesn't lead to the folder that a run opened, that run refuses each decision, undo and export as it's confirmed, and writes nothing. A copy is another folder. The run carries on once its own is put back, or a link leads to it.
13. An export is of the table that the survey's file holds when it's confirmed, unless the survey came from a pipe.
14. No row is published under the name of another row, or a column under that of another column, counting those that the export adds. Names are compared in any case.
    - A neighborhood is compared with those of every district, and a district only with other districts. The corner cell may be Total, and a row may have the share's heading.
    - A survey is refused for a repeated name, for a lone row or column called Total, and for a column with the share's heading, even one that a saved review has merged away. A lone Totals or Grand total is kept as a category.
    - A merge that would repeat a name isn't offered. A saved review in which a merge made the share's heading resumes only without that share. A merge that an older version let repeat another name is still made when its review resumes.

## Other rules

### Reading the survey
- A blank count, name or district, a wrong total and counts that add up to more than 10^18 are refused.
- The separator is guessed from the first 20 rows, and names may hold the other three. If the guess doesn't give rows of equal length with counts in them, leaving out empty rows, the first of comma, semicolon, tab and bar that does is taken. If none does, the message goes by the guess. The names are judged once it's chosen.
- Unless `--not-totals` is given, a row or a column is taken for a subtotal, and the table is refused, if it has "total" inside its name, or is the sum of all the others, or of two or more that come just before or just after it. A line of zeros counts among those two or more, but is never taken for their sum. Of two lines that are alike, the message names the later. With `--districts`, a district can't have "total" inside its name either, and a row's group is looked for both in the file's order and in the published one.
- Spaces around a name and zeros before it don't stop it from looking like a count. The corner cell is left out of that rule, and with `--districts` so are the rows of totals and subtotals. If both the first row and the first column look like counts, the message names the row.
- Districts are told apart as other names are, so "north" is "North", and the first spelling is published. A district takes its place from its first row, even if that's its subtotal.
- With `--districts`, a row whose neighborhood is Total has its district's subtotals, and one whose district is Total has the table's totals, whatever its neighborhood, even none. Totals and Grand total mean the same. Such rows are optional, and each is checked, even a repeated one. A subtotal for a district with no neighborhoods is wrong unless it's all zeros, and then it's dropped.

### Reviewing
- A zero isn't small, though a loop may hide one.
- A table whose grand total is small can't be exported, since no merge can cure that.
- The queue has small totals first, then the counts that are given away, and then the protected ones, each in the published table's order. It goes back to its head after each decision.
- Up to five sets are offered, and none has a cell to spare. Those after the first are in order of cost, but needn't be the next four cheapest. Taking the first each time needn't be the cheapest way to protect the whole table.
- A merged category is called "A & B", and takes the place of the earlier one. Its cells are hidden only if they're small, so a count that relied on one of them goes back in the queue. Cells hidden elsewhere stay hidden until their decision is taken back.
- A merged district has the earlier one's neighborhoods and then the later one's. They keep their hidden cells, and its subtotals are hidden only if they're small.
- Every decision needs a reason that isn't blank. One that's taken back leaves no trace, except in the record of an earlier export.
- Where the arithmetic uses a column's total with districts, it names that column's visible subtotals. A district's subtotal row stands in for its neighborhoods' sums where it says the same. If the panel has no room for all of the names, it says so.

### Shares
- `--share` names one of the survey's columns of counts as it was before any merge, in any case and whatever spaces are around it. Any other name is refused before the private folder is made, and so is Totals or Grand total, even where that's the survey's only column.
- A share has one decimal place, and an exact half is rounded up. The shares are in the reader's view and the record's copy too. They never change the queue or the offers of cells, and can be added, changed or dropped when a review resumes.
- A share is hidden only to keep a small count in doubt, so a reader may use one to work out a hidden count that isn't small and that no small one needs. While a count is given away anyhow, the reader's view hides no share for it.
- Where a merged column has both columns that `--share` names and others, each of its two parts is protected as a count is, in every row, even if the part is several of the survey's columns. So another row's share may be hidden too, or the first could be subtracted from the last row's.
- Shares are hidden for one small count at a time, its own row's first, and the last row's only if nothing else was found to do. That needn't hide the fewest for the whole table. None is hidden if all are safe together, except now and then where the doubt rests on the rounding in rows of more than 1,000, in a table with districts or such a merged column.
- With `--share`, the screen and the record say that their ranges leave the shares out.

### Saving and exporting
- A private folder holds the review of one table at one threshold, from its first decision or export, and for one run at a time. It's free again if every decision is taken back before any export.
- An export asks first, and warns if it would replace a file. If `--out` passes its checks and the table still can't be saved, the record has its entry.
- The survey's file holds the same table if it has the same headings, names, districts and counts, in the same published order. Its separator, quotes and totals may differ, if the totals are right. Decisions and undos don't look at the file. Anything that isn't a plain file when the run starts is taken for a pipe.
- `--out` may be a link, and is judged by where it leads, at the start and at each export. One that ends in a slash and isn't there, or that has a file where its folder should be, is reported as being in a folder that doesn't exist. That folder isn't made even if `--private` is inside it.
- The record gives a count's range only as far as the threshold, as in "0 to 5 or more". With districts, its size of the table counts neighborhoods, and then says how many districts there are.
- The program exits with 0 after q, 1 if it can't start, 2 for a wrong option and 130 after Ctrl-C.

### Names that don't fit
- A name that doesn't fit has "…" for what's left out. It's cut at its end if its start tells it apart. Otherwise it keeps the words where it parts from the names most like it, then any number that not all of them have, and then as much of its start as fits. A tab in a name is shown as a space.
- A shortened district is told only from other districts, and a neighborhood from other neighborhoods. The " total" after a district's name is never cut.
- The names in an offer shrink as far as the word that tells each apart: a whole number, or about three letters. Then its last cells are left out, as in "and 2 more".
- On a screen that's too narrow for the headline even with no names, its start is cut off and not its end.
