// Saves the table that can be published, once the private record has its entry.
import io
import ./places { Places, check_out, check_places, was_just_found, was_told_apart }
import ./record
import ./review { Review }
import ./sheet
import ./split { Split }
import ./store { save_decisions }
import ./survey_file { was_found_in }

// Returns how many shares it had to hide.
pub fn export(places: Places, current: Review, now: Moment) -> ignorable Size {
  // What's saved is this review's draft with its shares, and it goes to the planner's file.
  claim before io.save(path, bytes) {
    path == places.public_table and any split: Split? {
      current.has_split(split) and sheet.is_publication_of(bytes, current.draft, split)
    }
  }

  claim if succeeds { io.save returned _ }

  // Nothing is saved unless the survey's file still holds the table under review.
  claim before io.save(_, _) {
    places.is_survey_piped or was_found_in(places.survey_file, current.source)
  }

  claim before io.save_private(_, _) {
    places.is_survey_piped or was_found_in(places.survey_file, current.source)
  }

  // It's saved only once this review's account of it is in the record.
  claim before io.save(_, bytes) {
    any record.describe_export(described, text, _, _) returned entry {
      identical(described, current)
        and text.bytes == bytes
        and any add_to_record(used, added) returned _ { used == places and added == entry }
    }
  }

  // Neither file is the survey's, and the table isn't in the private folder.
  claim before io.save(path, _) { was_told_apart(path, places.survey_file) }
  claim before io.save_private(path, _) { was_told_apart(path, places.survey_file) }
  claim before io.save(path, _) {
    any io.is_within(inner, folder) returned false {
      inner == path and folder == places.private_folder
    }
  }

  // Nothing is saved in a folder that has taken the place of this run's.
  claim before io.save_private(_, _) { was_just_found(places) }

  // The record is only added to, and a table that's refused leaves no trace in it.
  claim never uses io.save_private except [add_to_record, save_decisions]
  claim before add_to_record(_, _) { sheet.publish returned _ }

  // Nor does one that's refused for where --out leads.
  claim before add_to_record(_, _) {
    any check_out(out) returned _ { out == places.public_table }
  }

  claim if check_places failed _ { add_to_record never called }

  // The review is saved even if it has no decisions, so that a later run is held to its threshold.
  claim before add_to_record(_, _) {
    any save_decisions(used, saved) returned _ { used == places and identical(saved, current) }
  }

  claim before save_decisions(used, saved) { used == places and identical(saved, current) }

  // The folder comes first, since putting the survey back would be no use without it.
  places.check_folder()
  if not places.is_survey_piped {
    survey_file.check_unchanged(places.survey_file, current.source)
  }

  safe = sheet.publish(current.draft, current.split())
  (published, hidden_shares) = (safe.to_csv(), safe.hidden_shares())
  save_decisions(places, current)
  check_places(places)
  add_to_record(places, record.describe_export(current, published, now, hidden_shares))
  io.save(places.public_table, published)
  hidden_shares.size
}

// The record is only added to, since an earlier table may have been published already.
fn add_to_record(places: Places, entry: Str) {
  claim if succeeds { io.save_private returned _ }
  claim before io.save_private(path, _) { path == places.record() }

  // The entry goes after all that was there. Only a missing record counts as empty.
  claim before io.read(path, _) { path == places.record() }
  claim before io.save_private(_, bytes) {
    (any io.read(_, _) returned earlier { bytes == earlier + entry.bytes })
      or (io.read failed io.Error { reason: :missing, .. } and bytes == entry.bytes)
  }

  earlier = io.read(places.record()) catch io.Error { reason: :missing, .. } { [] }
  places.check_folder()
  io.save_private(places.record(), earlier + entry.bytes)
}
