// The rule against a repeated name. No two rows of the published table may have one name, and no
// two columns, counting the totals and the share that the export adds. A name comes from the
// survey, from --share or from a merge, and each of those is checked here.
import unicode
import ./merging { Merge }
import ./share { Share }
import ./survey { Axis, Table }

pub type Repeat =
  | in_survey(Text)
  | as_totals(Axis, name: Text)
  | as_share(Text)
  | merged_as_share(Text)

pub Repeat is Shown {
  fn text(self) -> Text {
    match self {
      :in_survey(name) => "two categories are called {name}"
      :as_totals(axis, name) =>
        "the {axis.name} {name} has the name of the totals that the export adds, so rename it"
      :as_share(name) => "the column {name} has the name of the one that --share adds, so rename it"
      :merged_as_share(name) =>
        "the merged column {name} has the name of the one that --share adds. "
          + "To rename it, resume without --share and take that merge back"
    }
  }
}

fn is_same(one: Str, other: Str) -> Bool { unicode.name_key(one) == unicode.name_key(other) }

pub fn check_survey(survey: Table) {
  for axis in Axis.all {
    var seen = Set<Text>()
    for name in survey.names(axis) {
      if not seen.add(unicode.name_key(name)) { fail Repeat.in_survey(name) }
    }
  }
}

// Once the survey's own totals have been dropped, only a lone row or column can have their name.
pub fn check_totals(survey: Table, axis: Axis) {
  if survey.names(axis) is [name] and is_same(name, "Total") { fail Repeat.as_totals(axis, name) }
}

pub fn check_share(share: Share, survey: Table) {
  for name in survey.column_names {
    if is_same(name, share.heading) { fail Repeat.as_share(name) }
  }
}

// Returns the name that this merge would repeat, if any. A district is only compared with
// districts, and a neighborhood with those of every district.
pub fn of_merge(merge: Merge, survey: Table, share: Share?) -> Text? {
  joined = merge.joined_name(survey)
  if takes_heading(merge, survey, share) { return joined }
  key = unicode.name_key(joined)
  for index, name in survey.names(merge.axis) {
    if survey.is_like(merge.line(), index) and unicode.name_key(name) == key { return name }
  }

  none
}

// A saved merge may have been made without this --share. It isn't held to the rest of `of_merge`,
// since an older version didn't ask that, and its reviews still have to resume.
pub fn check_decided(merge: Merge, survey: Table, share: Share?) {
  if takes_heading(merge, survey, share) { fail Repeat.merged_as_share(merge.joined_name(survey)) }
}

fn takes_heading(merge: Merge, survey: Table, share: Share?) -> Bool {
  merge.axis is :column
    and share is some(added)
    and is_same(merge.joined_name(survey), added.heading)
}
