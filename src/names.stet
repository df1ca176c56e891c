// Stops' names, as a person reads them.
import unicode

pub type Name = Text where not as_seen(it).is_empty(), "can't be blank"

// Names that a reader would take for the same have the same key.
pub fn key_of(name: Str) -> Text { unicode.name_key(as_seen(name)) }

// The name's words, one space apart, without the characters that can't be seen.
fn as_seen(name: Str) -> Text {
  var seen = ""
  for c in name.chars {
    is_unseen = unicode.is_default_ignorable(c) or c.is_unsafe_to_print()
    if c.is_space() or not is_unseen { seen.push_char(c) }
  }

  unicode.words(seen).join(" ")
}
