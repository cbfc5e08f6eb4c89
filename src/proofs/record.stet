// Why a reason that's on one of the record's lines is in its text.
part of record

spec fn has_line_with(lines: [Text], part: [u8]) -> Bool {
  any line in lines { line.contains(part) }
}

// As `accounts_for`, of lines that haven't been joined yet.
spec fn mentions(lines: [Text], entry: Entry) -> Bool {
  has_line_with(lines, entry.summary)
    and every line in ("Reason: ".bytes + entry.decision.reason.bytes).line_list() {
      has_line_with(lines, line)
    }
}

proof fn contains_part(outer: [u8], middle: [u8], inner: [u8]) {
  require outer.contains(middle), middle.contains(inner)
  claim outer.contains(inner)

  prove every i in 0..outer.size + 1 {
    every j in 0..middle.size + 1 {
      if appears_at(outer, middle, i) and appears_at(middle, inner, j) {
        appears_at(outer, inner, i + j)
      }
    }
  }
}

proof fn line_is_found(text: [u8], section: [u8], lines: [Text], part: [u8]) {
  require text.contains(section), every line in lines { section.contains(line) }
  require has_line_with(lines, part)
  claim text.contains(part)

  if lines.first_where(line => line.contains(part)) is some(line) {
    contains_part(section, line, part)
    contains_part(text, section, part)
  }
}

proof fn mentions_are_found(text: [u8], section: [u8], lines: [Text], entry: Entry) {
  require text.contains(section), every line in lines { section.contains(line) }
  require mentions(lines, entry)
  claim accounts_for(text, entry)

  line_is_found(text, section, lines, entry.summary)
  prove every line in ("Reason: ".bytes + entry.decision.reason.bytes).line_list() {
    text.contains(line)
  } by {
    line_is_found(text, section, lines, line)
  }
}
