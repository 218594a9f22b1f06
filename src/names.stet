// The names of samples and sites, and which spellings are one name.

import unicode
import ./bad_file { BadFile }

// The name in a cell on this line of a file. It's empty if there's nothing to see.
pub fn from_cell(cell: Str, line: Int) -> Text {
  name = unicode.trim(cell)
  if name.chars.any(c => c.is_unsafe_to_print()) {
    fail BadFile { line, problem: :unprintable_name(name) }
  }

  if as_seen(name).is_empty() { "" } else { name }
}

// A name's words, with one plain space between them. Pasting can bring in a no-break space, a
// zero-width one or a soft hyphen, which nobody would see in the file.
pub fn as_seen(name: Str) -> Text {
  var visible = ""
  for c in name.chars {
    if not unicode.is_default_ignorable(c) { visible.push_char(c) }
  }

  unicode.words(visible).join(" ")
}

// In lower case, İ is an i with this mark, which may come after its other accents.
const dot_above = '\u{307}'

// Two spellings of one name have the same key. The capital of i is İ in Turkish, and I is that of
// ı. A name doesn't say its language, so all four are one letter.
pub fn name_key(name: Str) -> Text {
  var key = "", letter = ' '
  for c in unicode.nfd(unicode.name_key(as_seen(name))).chars {
    plain = if c == 'ı' { 'i' } else { c }
    if unicode.category(plain) is not :nonspacing_mark { letter = plain }
    if not (letter == 'i' and c == dot_above) { key.push_char(plain) }
  }

  unicode.nfc(key)
}

// How each name was first spelled in a file.
pub type Spellings { by_key: Map<Text, Text> }

pub fn Spellings.new() -> Spellings { Spellings { by_key: Map() } }

// Returns the name's first spelling, which is this one if the name is new.
pub fn Spellings.first_of(edit self, name: Str) -> edit Text {
  @by_key.get_or_insert(name_key(name), name)
}

// Taking "a1" and "A1" for two names could split one sample or site, and taking them for one could
// mix two growers' loads. So neither is guessed.
pub fn Spellings.refuse_respelling(edit self, name: Str, line: Int) {
  earlier = @first_of(name)
  if earlier != name { fail BadFile { line, problem: :respelled(name, earlier) } }
}
