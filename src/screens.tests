// The keys that tests type, and ways to read the text of a screen.

pub const up = "\x1b[A"
pub const down = "\x1b[B"
pub const right = "\x1b[C"
pub const left = "\x1b[D"
pub const escape = "\x1b"

// The words alone, with no borders and one space between them.
pub fn unwrapped(screen: Str) -> Text { screen.replace("│", " ").words().list().join(" ") }

// `figures` has its cost, how many it protects and its range, and `cells` is under "Also hide".
pub data ShownOffer { figures: Text, cells: Text }

pub fn offers_on(screen: Str) -> List<ShownOffer> {
  lines = screen.lines()
  header = lines.find_where(line => line.contains("Could be")) else return []
  start = lines[header].find_bytes("Also hide") else return []
  lines[header + 1..].filter(line => line.starts_with("│") and line.contains(" to ")).map(line => {
    ShownOffer { figures: unwrapped(line[..start]), cells: line[start..].trim_suffix("│").trim() }
  })
}
