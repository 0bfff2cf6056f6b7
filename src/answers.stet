// What owners have said about their sites, and the coordinator's confirmations.
import calls { Seen }
import extra/text_order
import server/backend { Staff, Tx, User }
import server/private_rows { Private }
import ../share/stages { Answer, Stage }
import ./access
import ./network { Network }
import ./ranking
import ./rows { Entry, Event, Note, Notes, Place }
import ./state { Places, State }

pub data Site { key id: Text, name: Text, address: Text, stage: Stage }

// An owner's sites as someone saw them when they chose to answer or confirm. `revision` counts the
// log's entries, so that a yes, a withdrawal and a second yes don't look like no change.
pub data Standing { key owner_id: Text, revision: Int, sites: List<Site> }

pub fn Standing.new(db: State, owner_id: Str) -> Standing {
  var sites = List<Site>()
  for row in db.places.all_with_key(it => it.owner, owner_id) {
    place = row.value()
    stage = place.stage() else panic("only sites have an owner")
    sites.push(Site { id: row.key(), name: place.name, address: place.address, stage })
  }

  text_order.sort_by(edit sites, site => site.name)
  Standing { owner_id, revision: db.log.count_under(owner_id), sites }
}

// An owner's answer for the sites in `site_ids`. Their other sites stay as they were.
pub data Reply { answer: Answer, site_ids: List<Text>, note: Notes = "" }

export mutation record(
  user: User,
  edit db: State,
  edit tx: Tx,
  seen: Seen<Standing>,
  reply: Reply,
) {
  Reply { answer, site_ids, note } = reply
  owner_id = seen.value.owner_id
  _ = access.owner_to_change(db, user, owner_id)
  sites = unchanged_sites(db, seen).filter(site => site_ids.has(site.id))
  if sites.is_empty() or sites.size != site_ids.size {
    fail calls.invalid("Choose which of this owner's sites the answer is for.", field: "site_ids")
  }

  entry_id = move_and_log(edit db, edit tx, owner_id, sites, :answer(answer))
  if not note.is_blank() {
    db.notes.insert((owner_id, entry_id), Private(owner_id, Note { text: note }))
  }
}

// Makes a host of each site that the owner has said yes for.
export mutation confirm(_: Staff, edit db: State, edit tx: Tx, seen: Seen<Standing>) {
  sites = unchanged_sites(db, seen).filter(site => site.stage is :agreed)
  if sites.is_empty() {
    fail calls.invalid("This owner has no yes that's waiting to be confirmed.")
  }

  _ = move_and_log(edit db, edit tx, seen.value.owner_id, sites, :confirmation)
}

fn unchanged_sites(db: State, seen: Seen<Standing>) -> List<Site> {
  standing = Standing(db, seen.value.owner_id)
  seen.check_unchanged(standing)
  standing.sites
}

type Cause = answer(Answer) | confirmation

// Returns the id of the log's new entry.
fn move_and_log(edit db: State, edit tx: Tx, owner_id: Str, sites: [Site], cause: Cause) -> Text {
  connected_before = count_connected(db)
  move_sites(edit db.places, owner_id, sites.map(site => site.id), cause)
  entry = Entry {
    at: tx.now,
    author_id: tx.user_id,
    event: event_for(cause, sites),
    site_names: sites.map(site => site.name),
    shelter_change: count_connected(db) - connected_before,
  }

  id = tx.new_id()
  db.log.insert((owner_id, id), entry)
  id
}

fn count_connected(db: State) -> Int { ranking.connected_shelters(Network(db), :today).size }

fn event_for(cause: Cause, sites: [Site]) -> Event {
  match cause {
    :confirmation => :confirmation
    :answer(:considering) => :considering
    :answer(:yes) => :yes
    :answer(:no) => if sites.any(site => site.stage.is_promised()) { :withdrawal } else { :no }
  }
}

// Changes the places in `site_ids`, and no others. One that isn't this owner's site is left alone.
fn move_sites(edit places: Places, owner_id: Str, site_ids: [Text], cause: Cause) {
  claim every id: Text {
    is_moved((old places).row(id), places.row(id), site_ids.has(id), owner_id, cause)
  }

  // After a no, none of the sites that it was for is a host, or can be confirmed as one.
  claim if cause is :answer(:no) {
    every id in site_ids {
      places.row(id)?.kind != :site(owner_id, :confirmed)
        and places.row(id)?.kind != :site(owner_id, :agreed)
    }
  }

  spec before = places
  for done, site_id in site_ids {
    invariant every id: Text {
      is_moved(before.row(id), places.row(id), site_ids[..done].has(id), owner_id, cause)
    }

    place = places.get(site_id) else continue
    places.put(site_id, moved(place, owner_id, cause))
  }
}

spec fn is_moved(
  before: Place?,
  after: Place?,
  is_chosen: Bool,
  owner_id: Str,
  cause: Cause,
) -> Bool {
  if before is some(place) and is_chosen {
    after == moved(place, owner_id, cause)
  } else {
    after == before
  }
}

fn moved(place: Place, owner_id: Str, cause: Cause) -> Place {
  :site(owner, stage) = place.kind else return place
  if owner != owner_id { return place }
  next: Stage = match cause {
    :answer(answer) => stage.after(answer)
    :confirmation => if stage is :agreed { :confirmed } else { stage }
  }

  Place { ..place, kind: :site(owner, next) }
}
