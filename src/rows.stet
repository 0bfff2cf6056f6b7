// The kinds of row that the server saves. A form shows the message that follows each `where`.
import unicode
import server/store

pub type Name = Text
  where not unicode.trim(it).is_empty() and it.char_count() <= 80,
    "Enter a name of up to 80 characters."

pub type Line = Text where it.char_count() <= 200, "Keep this to 200 characters."
pub type Notes = Text where it.char_count() <= 2_000, "Keep this to 2,000 characters."

// ## Places

// Headquarters is always saved under this id, so there can't be two.
pub const headquarters_id = "headquarters"

pub type Kind = headquarters | shelter

pub data Place { name: Name, address: Line, notes: Notes, kind: Kind }

pub data PlaceIndexes { name: store.Index<Text> }

pub PlaceIndexes is store.Indexes<Text, Place> {
  fn add_keys(edit self, _id: Text, place: Place) { @name.add_unique(unicode.name_key(place.name)) }
}
