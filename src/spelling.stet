// Comparing names that people type or paste.
import unicode

// Names that read the same get the same key, whatever their case, their spacing and the invisible
// characters that were pasted in with them.
pub fn key(name: Str) -> Text {
  visible = unicode.split_where(name, unicode.is_default_ignorable).join("")
  unicode.name_key(unicode.words(visible).join(" "))
}
