// How a merged table comes from the survey as it was read. This is only for claims.
import ./merging { Merge, are_names_merged, is_merge_of }
import ./survey { Table }

part proofs/lineage

// For each category on one axis, the positions of the survey's categories that went into it.
pub spec data Groups { members: List<List<Int>> }

pub spec fn Groups.unmerged(size: Int) -> Groups {
  Groups { members: range_list(0, size).map(index => [index]) }
}

pub spec fn Groups.merged(self, merge: Merge) -> Groups {
  if merge.second >= @members.size { return self }
  joined = @members[merge.first] + @members[merge.second]
  Groups { members: @members.with_item_at(merge.first, joined).without(merge.second) }
}

// Whether each of the survey's categories is in just one group, so that nobody is left out or
// counted twice.
pub spec fn Groups.is_partition(self, size: Int) -> Bool {
  every group in @members {
    group.size > 0 and every index in group { 0 <= index < size }
  } and every index in 0..size { @members.sum(group => group.count_of(index)) == 1 }
}

// The members' names, with " & " between them.
pub spec fn name_of(group: [Int], names: [Text]) -> [u8] {
  last = group.last() else return []
  name: [u8] = if names.get(last) is some(found) { found.bytes } else { [] }
  if group.size == 1 { name } else { name_of(group[..group.size - 1], names) + " & " + name }
}

pub spec fn Groups.have_names(self, merged: [Text], source: [Text]) -> Bool {
  @is_partition(source.size)
    and merged.size == @members.size
    and every at, group in @members { merged[at].bytes == name_of(group, source) }
}

pub spec fn sum_in_row(source: Table, row: Int, columns: [Int]) -> Int {
  columns.sum(column => source.counts.get(row)?.get(column) else 0)
}

// The sum of the survey's counts where these rows and columns cross.
pub spec fn sum_of(source: Table, rows: [Int], columns: [Int]) -> Int {
  rows.sum(row => sum_in_row(source, row, columns))
}

// Whether each category has its group's names, and each cell the exact sum of its groups' counts.
pub spec fn is_grouping(merged: Table, source: Table, rows: Groups, columns: Groups) -> Bool {
  merged.heading == source.heading
    and rows.have_names(merged.row_names, source.row_names)
    and columns.have_names(merged.column_names, source.column_names)
    and every row, counts in merged.counts {
      every column, count in counts {
        count == sum_of(source, rows.members[row], columns.members[column])
      }
    }
}
