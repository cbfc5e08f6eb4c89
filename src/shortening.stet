// Shortens a category's name for the screen, and keeps the part that tells it from the others.
import unicode
import extra/tui
import ./survey { Line, Table }

const mark = "…"

// Enough of a word to know it by.
const min_letters = 3

// How many columns of a long word or number belong with the letter in it that differs.
const max_reach = 7

// Some of a name's letters. A letter here is all that a person sees as one character.
data Span { start: Size, end: Size }

// Where a name parts from another. `at` is the first letter that differs, `word` is the least
// that's worth showing around it, and from `until` on the two are alike again.
data Fork { at: Size, word: Span, until: Size }

// Another row's or column's name, and how many bytes the two start with in common.
data Rival { name: Str, shared: Size }

// `numbers` are those that not every name has. They're worth keeping even if the forks are enough,
// as the tract of the only Block Group 4 is.
type Name { letters: List<Text>, forks: List<Fork> = [], numbers: List<Span> = [] }

// Returns the name in at most `room` columns.
pub fn shorten(survey: Table, line: Line, room: Int) -> Text {
  shorten_all(survey, [line], room)[0]
}

// Returns the names in at most `room` columns between them. Each gets enough to be told apart
// before any gets more, and then the shortest grow first.
pub fn shorten_all(survey: Table, lines: [Line], room: Int) -> List<Text> {
  wholes = lines.map(line => without_tabs(survey.line_name(line)))
  whole_widths = wholes.map(whole => tui.display_width(whole))
  if whole_widths.sum() <= room { return wholes }

  names = lines.map(line => Name.of(survey, line))
  var widths = List<Size>.filled(lines.size, 0)
  if widen(edit widths, names.map(name => name.least_width()), room) {
    _ = widen(edit widths, whole_widths, room)
  }

  List.filled_by(lines.size, at => {
    if widths[at] >= whole_widths[at] { wholes[at] } else { names[at].within(widths[at]) }
  })
}

// How many columns the name needs in order to be told apart.
pub fn least_width(survey: Table, line: Line) -> Size { Name.of(survey, line).least_width() }

// Raises the widths evenly toward their limits. Returns false if the room runs out first.
fn widen(edit widths: List<Size>, limits: [Size], room: Int) -> Bool {
  for level in 1..=(limits.max() else 0) {
    wider = List<Size>.filled_by(widths.size, at => max(widths[at], min(level, limits[at])))
    if wider.sum() > room { return false }
    widths = wider
  }

  true
}

// A tab's width would depend on where it's drawn.
fn without_tabs(name: Str) -> Text { name.replace("\t", " ") }

// A district is only told from other districts, and a neighborhood from other neighborhoods.
fn names_beside(survey: Table, line: Line) -> List<Str> {
  var names = List<Str>()
  for index, name in survey.names(line.axis) {
    if survey.is_like(line, index) and index != line.index { names.push(name) }
  }

  names
}

fn Name.of(survey: Table, line: Line) -> Name {
  (whole, others) = (survey.line_name(line), names_beside(survey, line))
  var name = Name { letters: unicode.graphemes(without_tabs(whole)).map(letter => Text(letter)) }

  // The name that's most like this one comes first, since its fork often rules out all the rest.
  var rivals = others.map(other => Rival { name: other, shared: whole.common_prefix(other).size })
  while rivals.max_by(rival => rival.shared) is some(nearest) {
    name.forks.push(name.fork(whole, nearest.name))
    name.rule_out(edit rivals, nearest.shared)
  }

  if name.forks.is_empty() { name.forks.push(name.fork(whole, "")) }
  if name.forks[0].word.start > 0 {
    name.numbers = name.words().filter(word => {
      text = name.text(word)
      has_digit(text) and not others.all(other => other.contains(text))
    })
  }

  name
}

// Drops the rivals that the forks so far tell this name from, and the rest of those that part from
// it at the latest. A short word can turn up elsewhere in one of those, as the 3 of a Group 3 does
// in Tract 4013, so the word first grows to take in what's on either side of it.
fn Name.rule_out(edit self, edit rivals: List<Rival>, shared: Size) {
  for turn in 0..max_reach {
    briefest = @briefest()
    pieces = briefest.split_text(mark).list()
    rivals.retain(rival => has_pieces(rival.name, pieces))
    if not rivals.any(rival => rival.shared == shared) { return }
    edit word = @forks[@forks.size - 1].word
    if turn % 2 == 0 {
      word.start = max(word.start - 1, 0)
    } else {
      word.end = min(word.end + 1, @letters.size)
    }
  }

  rivals.retain(rival => rival.shared < shared)
}

// Whether the name starts with the first piece, ends with the last, and has the rest in between.
fn has_pieces(name: Str, pieces: [Str]) -> Bool {
  [first, .., last] = pieces else return name == pieces[0]
  var rest = name.strip_prefix(first)?.strip_suffix(last) else return false
  for piece in pieces[1..pieces.size - 1] { rest = rest.cut_text(piece).1 else return false }
  true
}

fn Name.fork(self, whole: Str, other: Str) -> Fork {
  shared = whole.common_prefix(other).size
  letters_before = unicode.grapheme_count(whole[..unicode.grapheme_start(whole, shared)])
  at = min(letters_before, @letters.size - 1)
  var start = at, end = at + 1
  while start > 0 and @is_in_word(start - 1) and @reaches(start - 1, at) { start -= 1 }

  // A space or a sign says little, unless it ends a word that goes on in the other name.
  if not @is_in_word(at) and (start == at or shared == other.size) {
    while end < @letters.size and not @is_in_word(end - 1) { end += 1 }
  }

  // Part of a number would be taken for another number.
  is_number = has_digit(@text(Span { start, end }))
  while end < @letters.size and @is_in_word(end - 1) and @is_in_word(end) and @reaches(at, end) {
    if not is_number and end - start >= min_letters { break }
    end += 1
  }

  var until = max(@letters.size - unicode.grapheme_count(whole.common_suffix(other)), end)
  while until < @letters.size and @is_in_word(until - 1) and @is_in_word(until) { until += 1 }
  Fork { at, word: Span { start, end }, until }
}

fn Name.reaches(self, start: Size, end: Size) -> Bool {
  tui.display_width(@text(Span { start, end })) <= max_reach
}

fn Name.text(self, span: Span) -> Text { @letters[span.start..span.end].join("") }
fn has_digit(text: Str) -> Bool { text.chars.any(char => unicode.is_digit(char)) }

// The point in 4012.01 is part of the word, but a comma after it isn't.
fn Name.is_in_word(self, at: Size) -> Bool {
  letter = @letters[at]
  if has_digit(letter) or letter.chars.any(char => unicode.is_letter(char)) { return true }
  0 < at < @letters.size - 1
    and not letter.is_blank()
    and has_digit(@letters[at - 1])
    and has_digit(@letters[at + 1])
}

fn Name.words(self) -> List<Span> {
  var words = List<Span>()
  for at in 0..@letters.size {
    if not @is_in_word(at) { continue }
    if edit words.last() is some(last) and last.end == at {
      last.end += 1
    } else {
      words.push(Span { start: at, end: at + 1 })
    }
  }

  words
}

fn Name.briefest(self) -> Text { @showing(@forks.map(fork => fork.word)) }
fn Name.least_width(self) -> Size { tui.display_width(@briefest()) }

fn Name.within(self, room: Int) -> Text {
  var kept = List<Span>()
  for span in @wishes(room) {
    kept.push(span)
    if tui.display_width(@showing(kept)) > room { _ = kept.pop() }
  }

  if room < 1 { "" } else { @showing(kept) }
}

// What to keep, most needed first. Some grow by a letter at a time, to use all the room there is.
fn Name.wishes(self, room: Int) -> List<Span> {
  // A name is easiest to read if it's only cut at the end.
  needed = @forks.map(fork => fork.word) + @numbers
  var wishes: List<Span> = [Span { start: 0, end: needed.map(span => span.end).max() else 0 }]
  for fork in @forks { wishes.push(Span { start: fork.at, end: fork.at + 1 }) }
  for fork in @forks {
    for start in reverse fork.word.start..fork.at { wishes.push(Span { start, end: fork.at + 1 }) }
    wishes.append(growing(fork.at, fork.word.end, room))
  }

  wishes.extend(@numbers)
  for fork in @forks { wishes.append(growing(fork.at, fork.until, room)) }
  wishes + growing(0, @letters.size, room)
}

fn growing(start: Size, end: Size, room: Int) -> List<Span> {
  List.filled_by(max(min(end - start, room), 0), more => Span { start, end: start + more + 1 })
}

// These parts of the name, with a mark for each part that's left out.
fn Name.showing(self, kept: [Span]) -> Text {
  var text = "", done: Size = 0
  for span in kept.sorted_by(span => span.start) {
    if span.end <= done { continue }
    if span.start > done { text.add(@mark_for(done, span.start)) }
    text.add(@text(Span { start: max(span.start, done), end: span.end }))
    done = span.end
  }

  if done < @letters.size { text.add(@mark_for(done, @letters.size)) }
  text
}

// Leaving out one narrow letter would save nothing.
fn Name.mark_for(self, start: Size, end: Size) -> Str {
  if end == start + 1 and tui.display_width(@letters[start]) <= 1 { @letters[start] } else { mark }
}
