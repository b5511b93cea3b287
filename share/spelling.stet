// Comparing names that people type or paste.
import unicode

// Names get the same key if they differ only in their capitals, in spaces that aren't between two
// letters or digits, or in the invisible characters that were pasted in with them.
pub fn key(name: Str) -> Text {
  visible = unicode.split_where(name, unicode.is_default_ignorable).join("")

  // `base` is the last character that wasn't an accent or a space.
  var kept = "", base = ' ', is_spaced = false
  for c in unicode.nfd(unicode.name_key(visible)).chars {
    if c.is_space() {
      is_spaced = true
    } else if unicode.mark_category(c) is not none and not is_spaced {
      if not is_lost_in_capitals(c, base) { kept.push_char(c) }
    } else {
      if is_spaced and unicode.is_word_char(base) and unicode.is_word_char(c) { kept.push(' ') }
      (base, is_spaced) = (if c == 'ı' { 'i' } else { c }, false)
      kept.push_char(base)
    }
  }

  unicode.nfc(kept)
}

const dot_above: Char = '\u{307}'

// Greek drops its accents in capitals. Turkish pairs i with İ and ı with I, and other languages
// pair i with I, so the four have to be one letter.
fn is_lost_in_capitals(accent: Char, base: Char) -> Bool {
  unicode.script(base) is :greek or (base == 'i' and accent == dot_above)
}

// Works out each name's key only once, since a long record has the same few over and over.
pub type Keys { known: Map<Text, Text> = Map() }
  claim every name, known in @known { known == key(name) }

pub fn Keys.new() -> Keys { Keys {} }

pub fn Keys.of(edit self, name: Str) -> Text {
  claim result == key(name)

  if @known.get(name) is some(known) { return known }
  found = key(name)
  @known[name] = found
  found
}
