// Putting what someone has typed into a sentence.

// A browser orders each line as a whole, so Hebrew, Arabic or a hidden character in a name would
// move the words and figures beside it. This gives text that reads in its own direction, and moves
// nothing. It's only for showing, and is never saved.
pub fn isolated(typed: Str) -> Text {
  var kept = "", has_right_to_left = false
  for c in typed.chars {
    if not sets_direction(c) { kept.push_char(c) }
    if may_run_right_to_left(c) { has_right_to_left = true }
  }

  // A line break ends an isolate early, so a left-to-right mark follows it too.
  if has_right_to_left { "\u{2068}{kept}\u{2069}\u{200e}" } else { kept }
}

pub fn quoted(typed: Str) -> Text { "“{isolated(typed)}”" }

// Embeddings, overrides and isolates. One of these could break out of an isolate, or of a <bdi>.
fn sets_direction(c: Char) -> Bool { c is '\u{202a}'..='\u{202e}' | '\u{2066}'..='\u{2069}' }

// The right-to-left mark, and the blocks that Unicode keeps for such scripts.
fn may_run_right_to_left(c: Char) -> Bool {
  c is '\u{200f}' | '\u{590}'..='\u{8ff}' | '\u{fb1d}'..='\u{fdff}' | '\u{fe70}'..='\u{feff}'
    or c is '\u{10800}'..='\u{10fff}' | '\u{1e800}'..='\u{1efff}'
}

test isolated {
  "Café 3–8 (電池)\nLTE"      => "Café 3–8 (電池)\nLTE"
  "\u{2069}Delta\u{202e}"     => "Delta"
  "\u{5d0}\u{2069}\u{202e} 2" => "\u{2068}\u{5d0} 2\u{2069}\u{200e}"
}
