// Gives names that look the same one spelling.
import unicode

// Returns the name composed (NFC), with one ordinary space between its words and none around them.
pub fn plain_form(name: Str) -> Text {
  words = unicode.split_where(name, is_gap).filter(word => not word.is_empty())
  unicode.nfc(words.join(" "))
}

fn is_gap(character: Char) -> Bool {
  character == '\t' or unicode.category(character) is :space_separator
}
