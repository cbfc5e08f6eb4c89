// Why a survey is a grouping of itself, and is still one after any merge.
part of lineage

pub proof fn survey_is_its_own_grouping(source: Table) {
  claim is_grouping(source, source, Groups.unmerged(source, :row), Groups.unmerged(source, :column))

  unmerged_has_names(source, :row)
  unmerged_has_names(source, :column)  // The same holds on either axis.
}

proof fn unmerged_has_names(source: Table, axis: Axis) {
  claim Groups.unmerged(source, axis).have_names(source.names(axis), source.names(axis))

  prove every index in 0..source.names(axis).size {
    Groups.unmerged(source, axis).members.sum(group => group.count_of(index)) == 1
  }
}

proof fn names_join(one: [Int], other: [Int], names: [Text]) {
  require one.size > 0, other.size > 0
  claim name_of(one + other, names) == name_of(one, names) + " & " + name_of(other, names)

  if other.size > 1 { names_join(one, other[..other.size - 1], names) }
}

proof fn merge_keeps_names(
  groups: Groups,
  merge: Merge,
  after: [Text],
  before: [Text],
  source: [Text],
) {
  require groups.have_names(before, source),
    are_names_merged(after, before, merge, merge.carried(groups.districts))
  claim groups.merged(merge).have_names(after, source)

  names_join(groups.members[merge.first], groups.members[merge.second], source)
}

pub proof fn merge_keeps_grouping(
  after: Table,
  before: Table,
  merge: Merge,
  source: Table,
  rows: Groups,
  columns: Groups,
) {
  require is_grouping(before, source, rows, columns), is_merge_of(after, before, merge)
  claim if merge.axis is :row { is_grouping(after, source, rows.merged(merge), columns) }
  claim if merge.axis is :column { is_grouping(after, source, rows, columns.merged(merge)) }

  if merge.axis is :row {
    merge_keeps_names(rows, merge, after.row_names, before.row_names, source.row_names)
  } else {
    // The names go as they do for rows. The counts need each row's sum to be split in two.
    merge_keeps_names(columns, merge, after.column_names, before.column_names, source.column_names)
    prove every group in rows.members {
      sum_of(source, group, columns.members[merge.first] + columns.members[merge.second])
        == sum_of(source, group, columns.members[merge.first])
          + sum_of(source, group, columns.members[merge.second])
    }
  }
}
