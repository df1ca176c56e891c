// Stops' names, as a person reads them: which are the same, and how they're printed.
import unicode

pub type Name = Text where not as_seen(it).is_empty(), "can't be blank"

// Names that a reader would take for the same have the same key.
pub fn key_of(name: Str) -> Text { unicode.name_key(as_seen(name)) }

// The name's words, one space apart, without the characters that can't be seen.
fn as_seen(name: Str) -> Text {
  var seen = ""
  for c in name.chars {
    is_unseen = unicode.is_default_ignorable(c) or c.is_unsafe_to_print()
    if c.is_space() or not is_unseen { seen.push_char(c) }
  }

  unicode.words(seen).join(" ")
}

// The name as the table of stops prints it: without direction marks that can't be seen, and with a
// replacement for what could break a line. `format_table` does that cleaning for the table, so a
// table of one cell is what keeps the advice and the links' lines the same as it.
pub fn as_in_table(name: Str) -> Text { unicode.format_table([[name]], []).trim_suffix("\n") }
