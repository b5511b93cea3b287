// Comparing names that people type or paste.
import unicode

// Names that read the same get the same key, whatever their case, their spacing and the invisible
// characters that were pasted in with them.
pub fn key(name: Str) -> Text {
  visible = unicode.split_where(name, unicode.is_default_ignorable).join("")
  unicode.name_key(unicode.words(visible).join(" "))
}

// Works out each name's key only once, since a long record has the same few over and over.
pub type Keys { known: Map<Text, Text> = Map() }
  claim every name, known in @known { known == key(name) }

pub fn Keys.new() -> Keys { Keys {} }

pub fn Keys.of(edit self, name: Str) -> Text {
  claim result == key(name)

  if @known.get(name) is some(known) { return known }
  found = key(name)
  @known[name] = found
  found
}
