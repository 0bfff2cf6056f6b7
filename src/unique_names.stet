// People, places and owners are told apart by their names, so two mustn't read the same.
import calls
import unicode
import ../share/spacing
import ./rows { Name }
import ./state { State }

// Two names have the same key if they differ only in capitals, in spacing, in characters that
// don't show, or in how an apostrophe curls, which phones do by themselves. It's empty if nothing
// shows.
pub fn key(name: Str) -> Text {
  var shown = ""
  for c in name.chars {
    is_hidden = unicode.is_default_ignorable(c) or unicode.category(c) is :control
    if c.is_space() or not is_hidden {
      shown.push_char(if c is '’' | '‘' { '\'' } else { c })
    }
  }

  unicode.name_key(spacing.tidy(shown))
}

// A name only has to differ from the others of its kind.
pub type Kind = person | place | owner

// The ids and names of those whose name reads the same as this.
pub fn holders(db: State, kind: Kind, name: Str) -> List<(Text, Name)> {
  wanted = key(name)
  match kind {
    :person => db.names.all().to_list().filter(((_, other)) => key(other) == wanted)
    :place => db.places.all_with_key(it => it.name, wanted).map(it => (it.key(), it.value().name))
    :owner => db.owners.all_with_key(it => it.name, wanted).map(it => (it.key(), it.value().name))
  }
}

// Refuses `name` for the row `id`, unless it shows and no other row has its key.
pub fn check(db: State, kind: Kind, id: Str, name: Str) {
  alike = holders(db, kind, name)

  // An earlier release may have let this name in, and that mustn't stop its row being corrected.
  if alike.any(((other_id, other)) => other_id == id and other == name) { return }
  if key(name).is_empty() {
    fail calls.invalid("Enter a name of up to 80 characters.", field: "name")
  }

  if alike.first_where(((other_id, _)) => other_id != id) is some((_, other)) {
    fail calls.invalid(say_taken(kind, other), field: "name")
  }
}

fn say_taken(kind: Kind, name: Str) -> Text {
  match kind {
    :person => "Someone else has that name, so the log couldn't tell the two apart."
    :place | :owner => "“{name}” is already in the book."
  }
}
