// What owners have said about their sites, and the coordinator's confirmations.
import calls { Seen }
import extra/text_order
import server/backend { Staff, Tx, User }
import server/private_rows { Private }
import ../share/stages { Answer, Stage }
import ./access
import ./rows { Entry, Event, Note, Notes, Place }
import ./state { Places, State }

pub data Site { key id: Text, name: Text, address: Text, stage: Stage }

// An owner's sites as someone saw them when they chose to answer or confirm. `revision` counts the
// log's entries, so that a yes, a withdrawal and a second yes don't look like no change.
pub data Standing { key owner_id: Text, revision: Int, sites: List<Site> }

pub fn Standing.new(db: State, owner_id: Str) -> Standing {
  var sites = List<Site>()
  for row in db.places.all_with_key(it => it.owner, owner_id) {
    place = row.value()
    stage = place.stage() else panic("only sites have an owner")
    sites.push(Site { id: row.key(), name: place.name, address: place.address, stage })
  }

  text_order.sort_by(edit sites, site => site.name)
  Standing { owner_id, revision: db.log.count_under(owner_id), sites }
}

// Saves an owner's answer for the sites in `site_ids`, and leaves their others as they were.
export mutation record(
  user: User,
  edit db: State,
  edit tx: Tx,
  seen: Seen<Standing>,
  answer: Answer,
  site_ids: List<Text>,
  note: Notes = "",
) {
  owner_id = seen.value.owner_id
  _ = access.owner_to_change(db, user, owner_id)
  standing = Standing(db, owner_id)
  seen.check_unchanged(standing)
  sites = standing.sites.filter(site => site_ids.has(site.id))
  if sites.is_empty() or sites.size != site_ids.size {
    fail calls.invalid("Choose which of this owner's sites the answer is for.", field: "site_ids")
  }

  move_sites(edit db.places, owner_id, site_ids, :answer(answer))
  entry_id = add_entry(edit db, edit tx, owner_id, event_for(answer, sites), sites)
  if not note.is_blank() {
    db.notes.insert((owner_id, entry_id), Private(owner_id, Note { text: note }))
  }
}

// Makes a host of each site that the owner has said yes for.
export mutation confirm(_: Staff, edit db: State, edit tx: Tx, seen: Seen<Standing>) {
  owner_id = seen.value.owner_id
  _ = access.owner(db, owner_id)
  standing = Standing(db, owner_id)
  seen.check_unchanged(standing)
  sites = standing.sites.filter(site => site.stage is :agreed)
  if sites.is_empty() {
    fail calls.invalid("This owner has no yes that's waiting to be confirmed.")
  }

  move_sites(edit db.places, owner_id, sites.map(site => site.id), :confirmation)
  _ = add_entry(edit db, edit tx, owner_id, :confirmation, sites)
}

type Cause = answer(Answer) | confirmation

// Changes the places in `site_ids`, and no others. One that isn't this owner's site is left alone.
fn move_sites(edit places: Places, owner_id: Str, site_ids: [Text], cause: Cause) {
  claim every id: Text {
    is_moved((old places).row(id), places.row(id), site_ids.has(id), owner_id, cause)
  }

  spec before = places
  for done, site_id in site_ids {
    invariant every id: Text {
      is_moved(before.row(id), places.row(id), site_ids[..done].has(id), owner_id, cause)
    }

    place = places.get(site_id) else continue
    places.put(site_id, moved(place, owner_id, cause))
  }
}

spec fn is_moved(
  before: Place?,
  after: Place?,
  is_chosen: Bool,
  owner_id: Str,
  cause: Cause,
) -> Bool {
  if before is some(place) and is_chosen {
    after == moved(place, owner_id, cause)
  } else {
    after == before
  }
}

fn moved(place: Place, owner_id: Str, cause: Cause) -> Place {
  :site(owner, stage) = place.kind else return place
  if owner != owner_id { return place }
  next: Stage = match cause {
    :answer(answer) => stage.after(answer)
    :confirmation => if stage is :agreed { :confirmed } else { stage }
  }

  Place { ..place, kind: :site(owner, next) }
}

fn event_for(answer: Answer, sites: [Site]) -> Event {
  match answer {
    :considering => :considering
    :yes => :yes
    :no if sites.any(site => site.stage.is_promised()) => :withdrawal
    :no => :no
  }
}

fn add_entry(edit db: State, edit tx: Tx, owner_id: Str, event: Event, sites: [Site]) -> Text {
  id = tx.new_id()
  site_names = sites.map(site => site.name)
  db.log.insert((owner_id, id), Entry { at: tx.now, author_id: tx.user_id, event, site_names })
  id
}
