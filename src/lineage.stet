// How a merged table comes from the survey as it was read. This is only for claims.
import ./merging { Merge, are_names_merged, is_merge_of }
import ./survey { Axis, Districts, Table }

part proofs/lineage

// For each category on one axis, the positions of the survey's categories that went into it. The
// rows' `districts` say which of them move when two districts are joined.
pub spec data Groups { members: List<List<Int>>, districts: Districts? }

pub spec fn Groups.unmerged(source: Table, axis: Axis) -> Groups {
  Groups {
    members: range_list(0, source.names(axis).size).map(index => [index]),
    districts: if axis is :row { source.districts } else { none },
  }
}

pub spec fn Groups.merged(self, merge: Merge) -> Groups {
  (first, second) = (merge.first, merge.second)
  if second >= @members.size { return self }
  start = second - merge.carried(@districts)
  Groups {
    members: @members[..first]
      + @members[start..second]
      + [@members[first] + @members[second]]
      + @members[first + 1..start]
      + @members[second + 1..],
    districts: merge.districts_after(@districts),
  }
}

// Whether each of the survey's categories is in just one group, so that nobody is left out or
// counted twice.
pub spec fn Groups.is_partition(self, size: Int) -> Bool {
  every group in @members {
    group.size > 0 and every index in group { 0 <= index < size }
  } and every index in 0..size { @members.sum(group => group.count_of(index)) == 1 }
}

// The members' names, with " & " between them.
pub spec fn name_of(group: [Int], names: [Text]) -> [u8] {
  last = group.last() else return []
  name: [u8] = if names.get(last) is some(found) { found.bytes } else { [] }
  if group.size == 1 { name } else { name_of(group[..group.size - 1], names) + " & " + name }
}

pub spec fn Groups.have_names(self, merged: [Text], source: [Text]) -> Bool {
  @is_partition(source.size)
    and merged.size == @members.size
    and every at, group in @members { merged[at].bytes == name_of(group, source) }
}

// Whether each of the survey's neighborhoods is in a row of the district that its own went into,
// and each of its districts is in a district.
pub spec fn Groups.stay_in_districts(self, merged: Table, source: Table) -> Bool {
  @members.size == merged.height() and every row, group in @members {
    every member in group {
      0 <= member < source.height()
        and if source.sum_row(member) == source.totals_row() {
          merged.sum_row(row) == merged.totals_row()
        } else {
          merged.sum_row(row) < merged.totals_row()
            and @members[merged.sum_row(row)].has(source.sum_row(member))
        }
    }
  }
}

pub spec fn sum_in_row(source: Table, row: Int, columns: [Int]) -> Int {
  columns.sum(column => source.counts.get(row)?.get(column) else 0)
}

// The sum of the survey's counts where these rows and columns cross.
pub spec fn sum_of(source: Table, rows: [Int], columns: [Int]) -> Int {
  rows.sum(row => sum_in_row(source, row, columns))
}

// Whether each category has its group's names, and each cell the exact sum of its groups' counts.
pub spec fn is_grouping(merged: Table, source: Table, rows: Groups, columns: Groups) -> Bool {
  merged.heading == source.heading
    and merged.districts?.heading == source.districts?.heading
    and rows.districts == merged.districts
    and columns.districts is none
    and rows.stay_in_districts(merged, source)
    and rows.have_names(merged.row_names, source.row_names)
    and columns.have_names(merged.column_names, source.column_names)
    and every row, counts in merged.counts {
      every column, count in counts {
        count == sum_of(source, rows.members[row], columns.members[column])
      }
    }
}
