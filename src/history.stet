// The log of answers and confirmations, as it's shown.
import server/backend { User }
import ./access
import ./account
import ./named { Named }
import ./rows { Entry, Event }
import ./state { State }

// `note` is none if there isn't one, or if the reader may not see it.
pub data LogItem {
  key id: Text,
  at: Moment,
  owner: Named,
  event: Event,
  site_names: List<Text>,
  shelter_change: Int,
  author: Text,
  note: Text? = none,
}

fn LogItem.new(db: State, owner_id: Str, id: Str, entry: Entry) -> LogItem {
  LogItem {
    id,
    at: entry.at,
    owner: named.owner(db, owner_id),
    event: entry.event,
    site_names: entry.site_names,
    shelter_change: entry.shelter_change,
    author: account.name_of(db, entry.author_id),
  }
}

// One owner's log, newest first.
pub fn of_owner(db: State, user: User, owner_id: Str) -> List<LogItem> {
  db.log.all().under(owner_id).reversed().to_list().map(((key, entry)) => {
    LogItem { ..LogItem(db, owner_id, key.1, entry), note: note_for(db, user, key) }
  })
}

// The newest entries about anyone, without their notes.
pub fn latest(db: State, count: Int) -> List<LogItem> {
  newest = db.log.all_by(it => it.id).reversed().limit(count).to_list()
  newest.map(((key, entry)) => LogItem(db, key.0, key.1, entry))
}

pub fn note_for(db: State, user: User, key: (Text, Text)) -> Text? {
  access.confidential(db, user, try db.notes.get(key))?.text
}
