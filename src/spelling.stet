// One spelling for each name and title, so that how it was typed or pasted makes no difference.
import unicode

// Soft hyphens, spaces with no width and marks of direction. The joiners U+200C and U+200D aren't
// among them, since they change how letters look.
fn is_invisible(c: Char) -> Bool {
  c is '\u{ad}' | '\u{200b}' | '\u{2060}' | '\u{feff}'
    or c is '\u{61c}' | '\u{200e}' | '\u{200f}' | '\u{202a}'..='\u{202e}' | '\u{2066}'..='\u{2069}'
}

// Drops invisible characters, puts one plain space between words, and composes accents.
pub fn tidy(typed: Str) -> Text {
  var visible = ""
  for c in typed.chars {
    if not is_invisible(c) { visible.push_char(c) }
  }

  unicode.nfc(unicode.words(visible).join(" "))
}
