// People, places and owners are told apart by their names, so two mustn't read the same.
import unicode

// Two names have the same key if they differ only in capitals, in spacing, or in characters that
// don't show. It's empty if nothing shows.
pub fn key(name: Str) -> Text {
  var shown = ""
  for c in name.chars {
    is_hidden = unicode.is_default_ignorable(c) or unicode.category(c) is :control
    if c.is_space() or not is_hidden { shown.push_char(c) }
  }

  unicode.name_key(unicode.words(shown).join(" "))
}
