// The kinds of row that the server saves. A form shows the message that follows each `where`.
import time
import unicode
import server/store
import ../share/stages { Stage }
import ./unique_names

pub type Name = Text
  where not unicode.trim(it).is_empty() and it.char_count() <= 80,
    "Enter a name of up to 80 characters."

pub type Line = Text where it.char_count() <= 200, "Keep this to 200 characters."
pub type Notes = Text where it.char_count() <= 2_000, "Keep this to 2,000 characters."

// ## Owners

pub data Owner { name: Name, volunteer_id: Text? }

// A rule keeps new names apart. A unique index would refuse a book that has two alike already.
pub data OwnerIndexes { name: store.Index<Text>, volunteer: store.Index<Text> }

pub OwnerIndexes is store.Indexes<Text, Owner> {
  fn add_keys(edit self, _id: Text, owner: Owner) {
    @name.add(unique_names.key(owner.name))
    if owner.volunteer_id is some(volunteer_id) { @volunteer.add(volunteer_id) }
  }
}

pub data Contact { person: Line = "", phone: Line = "", email: Line = "" }

// ## Places

// Headquarters is always saved under this id, so there can't be two.
pub const headquarters_id = "headquarters"

pub type Kind = headquarters | shelter | site(owner_id: Text, stage: Stage)

pub data Place { name: Name, address: Line, notes: Notes, kind: Kind }

pub fn Place.owner_id(self) -> Text? {
  if @kind is :site(owner_id, _) { owner_id } else { none }
}

pub fn Place.stage(self) -> Stage? {
  if @kind is :site(_, stage) { stage } else { none }
}

pub data PlaceIndexes { name: store.Index<Text>, owner: store.Index<Text> }

pub PlaceIndexes is store.Indexes<Text, Place> {
  fn add_keys(edit self, _id: Text, place: Place) {
    @name.add(unique_names.key(place.name))
    if place.kind is :site(owner_id, _) { @owner.add(owner_id) }
  }
}

// ## Links

// The ids of two places, with the lesser first.
pub type Pair = (Text, Text)

// A test between two places. `id` tells it from the pair's other tests, however alike they are.
// It's empty for one that was saved before tests had ids, which is always the first of its pair.
pub data LinkTest {
  id: Text = "",
  worked: Bool,
  tested_on: time.Date,
  note: Line,
  recorder_id: Text,
}

pub data LinkIndexes { end: store.Index<Text> }

pub LinkIndexes is store.Indexes<Pair, LinkTest> {
  fn add_keys(edit self, pair: Pair, _test: LinkTest) {
    @end.add(pair.0)
    @end.add(pair.1)
  }
}

// ## The log of answers

pub type Event = considering | yes | no | withdrawal | confirmation

// An entry keeps its sites' names, so that it still makes sense if one is renamed or removed.
// `shelter_change` is how many shelters it connected at the time, or if negative, cut off.
pub data Entry {
  at: Moment,
  author_id: Text,
  event: Event,
  site_names: List<Text>,
  shelter_change: Int,
}

// Ids sort in the order that they were made.
pub data EntryIndexes { id: store.Index<Text> }

pub EntryIndexes is store.Indexes<(Text, Text), Entry> {
  fn add_keys(edit self, key: (Text, Text), _entry: Entry) { @id.add(key.1) }
}

// What a volunteer wrote about the conversation behind an entry.
pub data Note { text: Notes }
