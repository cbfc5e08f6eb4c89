// Why a reason that's on one of the record's lines is in its text.
part of record

spec fn has_line_with(lines: [Text], part: [u8]) -> Bool {
  any line in lines { line.contains(part) }
}

// As `accounts_for`, of lines that haven't been joined yet.
spec fn mentions(lines: [Text], entry: Entry) -> Bool {
  has_line_with(lines, entry.summary)
    and every line in ("Reason: ".bytes + entry.decision.reason.bytes).line_list() {
      has_line_with(lines, line)
    }
}

proof fn mentions_are_found(text: [u8], section: [u8], lines: [Text], entry: Entry) {
  require text.contains(section), every line in lines { section.contains(line) }
  require mentions(lines, entry)
  claim accounts_for(text, entry)
}
