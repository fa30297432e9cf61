// Colors and labels that the parts of the picture share.
import ./routine { Kite }

pub const page = "#0e1726"
pub const panel = "#1a2740"
pub const ink = "#eef3fa"
pub const faint = "#93a4bf"
pub const good = "#6fe0a0"
pub const twisted = "#ffb454"
pub const danger = "#ff5252"
pub const figure_fill = "#41598a"  // a figure or a wait, on the timeline
pub const move_fill = "#2f7d5b"    // an unwinding move, on the timeline and in the list of moves

// These stand out against both the sky and the panels. A larger team repeats them.
const kite_colors: List<Text> = [
  "#ff6b5e", "#ffd53d", "#5cf0b0", "#f59cff", "#ff9f38", "#7ff0ff", "#c6f55a", "#f4f4f4",
]

pub fn kite_color(kite: Kite) -> Text { kite_colors[kite % kite_colors.size] }

// Cuts a label to fit. The report always has it in full.
pub fn shortened(label: Str, most: Size) -> Text {
  chars = label.char_list()
  if chars.size <= most { return label }
  var kept = ""
  for c in chars[..most - 1] { kept.push_char(c) }
  kept + "…"
}

expect shortened("Zoë", 3) == "Zoë" and shortened("Zoë B", 4) == "Zoë…"
