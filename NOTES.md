# Notes

## Open questions
- **Is a small total sensitive?** The spec doesn't say. Here it is: a neighborhood with 3 trips in all is as easy to identify as a cell with 3. Totals are always published, so the only cure is a merge. A table whose grand total is small can't be exported.
- **How small is "very small"?** Here it's 1 to 4, and `--threshold` changes that. A zero describes no household, so it isn't sensitive, though a loop may hide one.
- **Is a narrow range a disclosure?** The spec refuses only a count that can be worked out *exactly*, so one that's known to be 1 or 2 may be exported. So may a group of hidden cells whose sum is small. The screen and the record give each count's range, for the planner to judge.

## Rules that must always hold
1. No table is exported if a small count can be worked out exactly from its visible cells and totals, given that counts can't be negative.
2. A published number is the true number, and a merged cell is the exact sum of the cells that went into it.
3. An export is refused only for a count that really is given away, and the arithmetic on the screen shows how.
4. Each set of cells that's offered protects the count that it's offered for, and the cheapest comes first.
5. The published file holds no hidden count and no reason, and doesn't tell a small count from a cell that's hidden to protect one.
6. Every published table has its reasons in the private record, and no decision that the screen accepted is lost.
7. The survey's own file is never changed.
