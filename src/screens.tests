// The keys that tests type, and ways to read the text of a screen.
import unicode

pub const up = "\x1b[A"
pub const down = "\x1b[B"
pub const right = "\x1b[C"
pub const left = "\x1b[D"
pub const escape = "\x1b"

// The words alone, with no borders and one space between them.
pub fn unwrapped(screen: Str) -> Text { screen.replace("│", " ").words().list().join(" ") }

// `figures` has its cost, how many it protects and its range, and `cells` is under "Also hide".
pub data ShownOffer { figures: Text, cells: Text }

pub fn offers_on(screen: Str) -> List<ShownOffer> {
  lines = screen.lines()
  header = lines.find_where(line => line.contains("Could be")) else return []
  start = lines[header].find_bytes("Also hide") else return []
  lines[header + 1..].filter(line => line.starts_with("│") and line.contains(" to ")).map(line => {
    ShownOffer { figures: unwrapped(line[..start]), cells: line[start..].trim_suffix("│").trim() }
  })
}

pub fn expect_all(screen: Str, texts: [Str]) {
  for text in texts { expect screen.contains(text) }
}

// The title of the lower panel.
pub fn headline_of(screen: Str) -> Text {
  line = screen.lines().last_where(line => line.starts_with("╭")) else panic("there's no panel")
  unicode.trim_where(line, char => char is '╭' | '─' | '╮' | ' ')
}
