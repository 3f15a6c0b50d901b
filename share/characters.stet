// Which characters are hidden. The server refuses them, and the page cleans them out of a paste.
import unicode

// Such a character can reorder the digits of an amount, or carry words that nobody sees.
pub fn is_hidden(character: Char) -> Bool {
  match unicode.category(character) {
    :control => character is not '\t' | '\n' | '\r'
    :nonspacing_mark => false  // The invisible ones choose a letter's or an emoji's form.
    else => unicode.is_default_ignorable(character) and not joins_or_breaks(character)
  }
}

// Many scripts need these, and word processors add them.
fn joins_or_breaks(character: Char) -> Bool {
  character is '\u{ad}' | '\u{180e}' | '\u{200b}'..='\u{200d}' | '\u{2060}' | '\u{feff}'
}
