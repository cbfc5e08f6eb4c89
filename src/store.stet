// Saves a review's decisions in its private folder, and resumes from them.
import codec
import io
import json { Json }
import sha256
import ./draft { Threshold }
import ./places { Places, was_just_found, was_told_apart }
import ./review { Decision, OutOfRange, Review }
import ./share { Share }
import ./survey { Table }

// Decisions name cells by position, so they only make sense for the table that they were made on.
data Saved { table_sha256: Text, threshold: Threshold, decisions: List<Decision> }

Saved is Json { is_saved = true }

pub type CantResume = damaged | other_table | other_threshold(Threshold)

pub CantResume is Shown {
  fn text(self) -> Text {
    match self {
      :damaged => "decisions.json in the private folder is damaged, or from a later version"
      :other_table => "the private folder has the review of a different table, so choose another"
      :other_threshold(saved) => "the review in the private folder needs --threshold {saved}"
    }
  }
}

// This is of the table and not of its file, so saving that again in another way doesn't change it.
fn fingerprint(survey: Table) -> Text { codec.hex(sha256.sha256(json.encode(survey))) }

// Carries on from the saved decisions, if there are any.
pub fn resume(places: Places, survey: Table, threshold: Threshold, share: Share?) -> Review {
  claim if succeeds {
    result.source == survey and result.share == share and result.draft.threshold == threshold
  }

  // It has every decision that the file holds, in order. Only a missing file counts as empty.
  claim before io.read(path, _) { path == places.decisions() }
  claim if succeeds {
    (any io.read(_, _) returned bytes {
      json.decode_saved<Saved>(bytes) returns saved and saved.decisions == result.decisions()
    }) or (io.read failed io.Error { reason: :missing, .. } and result.history.is_empty())
  }

  var resumed = Review.new(survey, threshold, share)
  bytes = io.read(places.decisions()) catch io.Error { reason: :missing, .. } { return resumed }
  saved = json.decode_saved<Saved>(bytes) catch _ { fail CantResume.damaged }
  if saved.decisions.is_empty() and not places.has_export() { return resumed }
  if saved.table_sha256 != fingerprint(survey) { fail CantResume.other_table }
  if saved.threshold != threshold { fail CantResume.other_threshold(saved.threshold) }
  for done, decision in saved.decisions {
    invariant resumed.decisions() == saved.decisions[..done]

    resumed.decide(decision) catch OutOfRange(_) { fail CantResume.damaged }
  }

  resumed
}

pub fn save_decisions(places: Places, current: Review) {
  claim if succeeds { io.save_private returned _ }
  claim before io.save_private(path, _) { was_told_apart(path, places.survey_file) }
  claim before io.save_private(_, _) { was_just_found(places) }
  claim before io.save_private(path, bytes) {
    path == places.decisions() and any json.encode<Saved>(saved) returned text {
      bytes == json.pretty(text).bytes
        and saved.threshold == current.draft.threshold
        and saved.decisions == current.decisions()
    }
  }

  saved = Saved {
    table_sha256: fingerprint(current.source),
    threshold: current.draft.threshold,
    decisions: current.decisions(),
  }

  text = json.pretty(json.encode(saved))
  places.spare_survey(places.decisions())
  places.check_folder()
  io.save_private(places.decisions(), text)
}
