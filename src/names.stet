// When two names are the same, whether they're alerts' or people's.
import unicode

// A browser draws any run of spaces as one, and some characters not at all.
pub fn as_read(name: Str) -> Text {
  visible = unicode.split_where(unicode.name_key(name), unicode.is_default_ignorable).join("")
  unicode.words(visible).join(" ")
}
