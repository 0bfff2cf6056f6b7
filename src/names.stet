// People, places and owners are told apart by their names, so two mustn't read the same.
import calls
import unicode
import ../share/spacing
import ./rows { Name }
import ./state { State }

// Two names have the same key if they differ only in capitals, in spacing, in characters that
// don't show, or in how an apostrophe curls, which phones do by themselves. It's empty if nothing
// shows.
pub fn key(name: Str) -> Text {
  var shown = ""
  for c in name.chars {
    is_hidden = unicode.is_default_ignorable(c) or unicode.category(c) is :control
    if c.is_space() or not is_hidden {
      shown.push_char(if c is '’' | '‘' { '\'' } else { c })
    }
  }

  unicode.name_key(spacing.tidy(shown))
}

// Each of these refuses `name` for the row `id`, unless it shows and no other row has its key.

pub fn check_for_place(db: State, id: Str, name: Str) {
  alike =
    db.places.all_with_key(it => it.name, key(name)).to_list().map(((at, it)) => (at, it.name))
  check(id, name, alike, other => "“{other}” is already in the book.")
}

pub fn check_for_owner(db: State, id: Str, name: Str) {
  alike =
    db.owners.all_with_key(it => it.name, key(name)).to_list().map(((at, it)) => (at, it.name))
  check(id, name, alike, other => "“{other}” is already in the book.")
}

pub fn check_for_person(db: State, id: Str, name: Str) {
  alike = people_named(db, name)
  check(id, name, alike, _ => "Someone else has that name, so the log couldn't tell the two apart.")
}

// The ids and names of the people whose name reads the same as this.
pub fn people_named(db: State, name: Str) -> List<(Text, Name)> {
  db.names.all().to_list().filter(((_, other)) => key(other) == key(name))
}

fn check(id: Str, name: Str, alike: [(Text, Name)], say_taken: fn(Str) -> Text) {
  // An earlier release may have let this name in, and that mustn't stop its row being corrected.
  if alike.any(((other_id, other)) => other_id == id and other == name) { return }
  if key(name).is_empty() {
    fail calls.invalid("Enter a name of up to 80 characters.", field: "name")
  }

  if alike.first_where(((other_id, _)) => other_id != id) is some((_, other)) {
    fail calls.invalid(say_taken(other), field: "name")
  }
}
