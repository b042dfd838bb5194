// Gives names that look the same one spelling.
import unicode

// Returns the name composed (NFC), with one ordinary space between its words and none around them.
pub fn plain_form(take name: Text) -> Text {
  // This is only for speed, since every listing has three names.
  if is_surely_plain(name) { return name }

  words = unicode.split_where(name, is_gap).filter(word => not word.is_empty())
  unicode.nfc(words.join(" "))
}

// ASCII characters and whole Hangul syllables never compose with each other.
fn is_surely_plain(name: Str) -> Bool {
  var previous: Char = ' '
  for character in name.chars {
    if character is not ' '..='~' | '가'..='힣' { return false }
    if character == ' ' and previous == ' ' { return false }
    previous = character
  }

  previous != ' '
}

fn is_gap(character: Char) -> Bool {
  character == '\t' or unicode.category(character) is :space_separator
}
