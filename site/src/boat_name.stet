// What a boat's name may be, whether it comes from a link or from the Name field.

// A name has at most this many characters. A character is a Unicode code point, so 🚤 is one, and a
// flag is two. The plan has room for this many Ws at full size, and letters wider signs smaller.
const longest_name = 24

// This leaves out the characters that can't be saved, and cuts the rest to the longest name.
pub fn from_link(linked: Str) -> Text {
  claim result.char_count() <= 24

  var name = ""
  for letter in linked.chars {
    if name.char_count() == longest_name { break }
    if can_be_saved(letter) { name.push_char(letter) }
  }

  name
}

// XML forbids control characters and two others, and one would make a downloaded SVG unreadable.
fn can_be_saved(letter: Char) -> Bool { letter >= ' ' and letter is not '\u{fffe}' | '\u{ffff}' }

pub fn is_too_long(name: Str) -> Bool { name.char_count() > longest_name }

// A browser limits a field by UTF-16 units, of which 🚤 has two. No name has more than this many.
pub const most_utf16_units = 2 * longest_name

// The limit in those units that lets in just as much of `added` as fits beside `kept`.
pub fn utf16_limit(kept: Str, added: Str) -> Int {
  fitting = "{kept}{added}".first_chars(longest_name)
  longest_name + fitting.utf16_size() - fitting.char_count()
}

// What she's called on the plan, on the sheets, and in the names of the page and its files.
pub fn title_of(name: Str) -> Text {
  if name.is_blank() { "Unnamed" } else { name.trim() }
}
