// How much of each count in a merged table is under the names that --share gave.
import ./share { Percentage, Share }
import ./survey { Count, Table }

// Which of the survey's columns went into a column of the merged table.
pub type Makeup = all_named | none_named | mixed

// `named` is laid out as the merged table is, and has the named part of each of its counts.
pub data Split { heading: Text, makeups: List<Makeup>, named: Table }

// `rows` and `columns` list the survey's categories that went into each of the merged table's.
pub fn Split.of(
  share: Share,
  source: Table,
  merged: Table,
  rows: [List<Size>],
  columns: [List<Size>],
) -> Split {
  named = columns.map(members => members.filter(column => share.columns.has(column)))
  counts = rows.map(members => named.map(wanted => add_up(source, members, wanted)))
  Split {
    heading: share.heading,
    makeups: columns.map(members => makeup_of(members, share)),
    named: Table { ..merged, counts },
  }
}

fn add_up(source: Table, rows: [Size], columns: [Size]) -> Count {
  rows.sum(row => columns.sum(column => source.counts[row][column]))
}

fn makeup_of(members: [Size], share: Share) -> Makeup {
  if members.all(column => share.columns.has(column)) { return :all_named }
  if members.any(column => share.columns.has(column)) { :mixed } else { :none_named }
}

// The true share of each row of the merged table, and then of its totals.
pub fn Split.percentages(self, merged: Table) -> List<Percentage> {
  (parts, totals) = (@named.total_column(), merged.total_column())
  List.filled_by(totals.size, row => Percentage.of(parts[row], totals[row]))
}
