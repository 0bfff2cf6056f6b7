// What owners have said about their sites, and the coordinator's confirmations.
import calls { Seen }
import server/backend { Staff, Tx, User }
import server/private_rows { Private }
import ../share/spacing
import ../share/stages { Answer, Stage }
import ./access
import ./network { Network }
import ./ranking
import ./roles
import ./rows { Entry, Event, Note, Notes, Place }
import ./rules
import ./state { Places, State }

pub data Site { key id: Text, name: Text, address: Text, stage: Stage }

// An owner's sites as someone saw them when they chose to answer or confirm. `revision` counts the
// log's entries, so that a yes, a withdrawal and a second yes don't look like no change.
// `owner_name` is none once they've been removed.
pub data Standing { key owner_id: Text, owner_name: Text?, revision: Int, sites: List<Site> }

pub fn Standing.new(db: State, owner_id: Str) -> Standing {
  claim result.owner_id == owner_id and result.sites.all_distinct(site => site.id)
  claim every site in result.sites { is_saved(db, owner_id, site) }
  claim every id: Text {
    if db.places.row(id)?.owner_id() == owner_id { result.sites.any(site => site.id == id) }
  }

  var sites = db.places.all_with_key(it => it.owner, owner_id).keys().map(id => {
    place = db.places.get(id) else panic("the index only has saved places")
    stage = place.stage() else panic("only sites have an owner")
    Site { id, name: place.name, address: place.address, stage }
  })

  spacing.sort_by_name(edit sites, site => site.name)
  owner_name = db.owners.get(owner_id).map(owner => Text(owner.name))
  Standing { owner_id, owner_name, revision: db.log.count_under(owner_id), sites }
}

pub spec fn is_saved(db: State, owner_id: Str, site: Site) -> Bool {
  db.places.row(site.id) is some(place)
    and place.kind == :site(owner_id, site.stage)
    and place.name == site.name
    and place.address == site.address
}

// An owner's answer for the sites in `site_ids`. Their other sites stay as they were.
pub data Reply { answer: Answer, site_ids: List<Text>, note: Notes = "" }

export mutation record(
  user: User,
  edit db: State,
  edit tx: Tx,
  seen: Seen<Standing>,
  reply: Reply,
) {
  // It's accepted exactly when it comes from the right person, with a screen that's up to date, for
  // some of the sites there.
  claim succeeds
    == ((old db).owners.row(seen.value.owner_id) is not none
      and (roles.is_coordinator(user.role) or (old db).is_assigned(user.id, seen.value.owner_id))
      and seen.value == Standing(old db, seen.value.owner_id)
      and is_choice_of(seen.value.sites, reply.site_ids))

  // The answer that was sent is applied to each site that was sent, and to nothing else.
  claim if succeeds {
    every id: Text {
      if reply.site_ids.has(id) {
        (old db).places.row(id) is some(was)
          and was.kind is :site(owner, stage)
          and owner == seen.value.owner_id
          and db.places.row(id) == Place { ..was, kind: :site(owner, stage.after(reply.answer)) }
      } else {
        db.places.row(id) == (old db).places.row(id)
      }
    }
  }

  // Unless the answer is yes, no message goes through those sites any more.
  claim if succeeds and reply.answer is not :yes {
    every route: List<Text> {
      if Network(db).is_route(:today, route) {
        every i in 1..route.size - 1 { not reply.site_ids.has(route[i]) }
      }
    }
  }

  // It's logged even if it changes nothing, as when a yes is repeated.
  spec chosen = seen.value.sites.filter(site => reply.site_ids.has(site.id))
  claim if succeeds {
    if reply.answer is :no and is_mixed(chosen) {
      is_logged_in_two(old db, db, seen.value.owner_id, chosen)
    } else {
      is_logged(old db, db, seen.value.owner_id, chosen)
    }
  }

  claim if succeeds { is_each_change_told(old db, db, seen.value.owner_id) }

  Reply { answer, site_ids, note } = reply
  owner_id = seen.value.owner_id
  _ = access.owner_to_change(db, user, owner_id)
  sites = chosen_sites(unchanged_sites(db, seen), site_ids)
  entry_id = move_and_log(edit db, edit tx, owner_id, sites, :answer(answer))
  if not note.is_blank() {
    db.notes.insert((owner_id, entry_id), Private(owner_id, Note { text: note }))
  }
}

spec fn is_choice_of(sites: [Site], ids: [Text]) -> Bool {
  ids.size > 0 and ids.all_distinct(id => id) and ids.all(id => sites.any(site => site.id == id))
}

fn chosen_sites(sites: [Site], ids: [Text]) -> List<Site> {
  proved require sites.all_distinct(site => site.id)
  claim succeeds == is_choice_of(sites, ids)
  claim if succeeds { result == sites.filter(site => ids.has(site.id)) }

  chosen = sites.filter(site => ids.has(site.id))

  // The two lists are the same size just if each id is a different one of the sites.
  proof pigeonhole(chosen, site => site.id, ids)
  prove if is_choice_of(sites, ids) { ids.size <= chosen.size } by {
    pigeonhole(ids, id => id, chosen.map(site => site.id))
  }

  if chosen.is_empty() or chosen.size != ids.size {
    fail calls.invalid("Choose which of this owner's sites the answer is for.", field: "site_ids")
  }

  chosen
}

// Makes a host of each site that the owner has said yes for.
export mutation confirm(_: Staff, edit db: State, edit tx: Tx, seen: Seen<Standing>) {
  claim succeeds
    == (seen.value == Standing(old db, seen.value.owner_id)
      and seen.value.sites.any(site => site.stage is :agreed))

  // It confirms just the sites that the coordinator saw waiting.
  claim if succeeds {
    every id: Text {
      if seen.value.sites.any(site => site.id == id and site.stage is :agreed) {
        (old db).places.row(id) is some(was)
          and db.places.row(id) == Place { ..was, kind: :site(seen.value.owner_id, :confirmed) }
      } else {
        db.places.row(id) == (old db).places.row(id)
      }
    }
  }

  spec waiting = seen.value.sites.filter(site => site.stage is :agreed)
  claim if succeeds { is_logged(old db, db, seen.value.owner_id, waiting) }

  sites = unchanged_sites(db, seen).filter(site => site.stage is :agreed)
  if sites.is_empty() {
    fail calls.invalid("This owner has no yes that's waiting to be confirmed.")
  }

  _ = move_and_log(edit db, edit tx, seen.value.owner_id, sites, :confirmation)
}

// The log has gained one entry, which is true and names just these sites.
spec fn is_logged(before: State, after: State, owner_id: Str, sites: [Site]) -> Bool {
  any id: Text {
    after.log.differs_only_at(before.log, (owner_id, id))
      and is_new_entry(before, after, (owner_id, id), sites)
  }
}

// Some of these sites have a yes, and some don't.
spec fn is_mixed(sites: [Site]) -> Bool {
  sites.any(site => site.stage is :agreed | :confirmed)
    and sites.any(site => site.stage is not (:agreed | :confirmed))
}

// The log has gained just two entries: a withdrawal of the sites that had a yes, and a no for the
// others.
spec fn is_logged_in_two(before: State, after: State, owner_id: Str, sites: [Site]) -> Bool {
  withdrawn = sites.filter(site => site.stage is :agreed | :confirmed)
  others = sites.filter(site => site.stage is not (:agreed | :confirmed))
  any withdrawal_id: Text, no_id: Text {
    is_new_entry(before, after, (owner_id, withdrawal_id), withdrawn)
      and after.log.row((owner_id, withdrawal_id))?.event is some(:withdrawal)
      and is_new_entry(before, after, (owner_id, no_id), others)
      and after.log.row((owner_id, no_id))?.event is some(:no)
      and every owner: Text, id: Text {
        (owner == owner_id and (id == withdrawal_id or id == no_id))
          or after.log.row((owner, id)) == before.log.row((owner, id))
      }
  }
}

spec fn is_new_entry(before: State, after: State, key: (Text, Text), sites: [Site]) -> Bool {
  before.log.row(key) is none
    and after.log.row(key) is some(entry)
    and entry.site_names == sites.map(site => site.name)
    and rules.is_true(entry, key.0, before.places, after.places)
}

// Each site that has changed is in a new entry, which is true of that site and not just a namesake.
spec fn is_each_change_told(before: State, after: State, owner_id: Str) -> Bool {
  every site_id: Text {
    if before.places.row(site_id) is some(was) and after.places.row(site_id) != was {
      any id: Text {
        before.log.row((owner_id, id)) is none
          and after.log.row((owner_id, id)) is some(entry)
          and entry.site_names.has(was.name)
          and rules.is_told(was, after.places.row(site_id), owner_id, was.name, entry.event)
      }
    }
  }
}

fn unchanged_sites(db: State, seen: Seen<Standing>) -> List<Site> {
  standing = Standing(db, seen.value.owner_id)
  seen.check_unchanged(standing)
  standing.sites
}

type Cause = answer(Answer) | confirmation

// Returns the id of the log's newest entry, which is the one that a note goes with.
fn move_and_log(edit db: State, edit tx: Tx, owner_id: Str, sites: [Site], cause: Cause) -> Text {
  proved require sites.size > 0 and every site in sites { is_saved(db, owner_id, site) }
  proved require if cause is :confirmation {
    every site in sites { site.stage is :agreed }
  }

  spec site_ids = sites.map(site => site.id)
  claim every id: Text {
    is_moved((old db).places.row(id), db.places.row(id), site_ids.has(id), owner_id, cause)
  }

  // The proof that every answer is logged needs both of these.
  claim is_each_change_told(old db, db, owner_id)
  claim db.log.has_same_origin((old db).log)

  claim if cause is :answer(:no) and is_mixed(sites) {
    is_logged_in_two(old db, db, owner_id, sites)
  } else {
    is_logged(old db, db, owner_id, sites)
  }

  move = move_and_count(edit db, owner_id, sites, cause)
  match cause {
    :confirmation => move.log(edit db, edit tx, :confirmation, sites)
    :answer(:considering) => move.log(edit db, edit tx, :considering, sites)
    :answer(:yes) => move.log(edit db, edit tx, :yes, sites)
    :answer(:no) => move.log_no(edit db, edit tx, sites)
  }
}

// What has just happened to an owner's sites. `before` is the places as they were.
data Move { owner_id: Text, shelter_change: Int, before: ProofOnly<Places> }

// ## Logging it

// A no is only a withdrawal of the sites that had a yes. Any others get an entry of their own,
// which goes in first, so that the withdrawal is the newest and has the note.
fn Move.log_no(self, edit db: State, edit tx: Tx, sites: [Site]) -> Text {
  proved require sites.size > 0 and every site in sites {
    @is_told(db, site, if site.stage.is_promised() { :withdrawal } else { :no })
  }

  with_a_yes = sites.filter(site => site.stage.is_promised())
  without_a_yes = sites.filter(site => not site.stage.is_promised())
  if with_a_yes.is_empty() { return @log(edit db, edit tx, :no, sites) }
  if not without_a_yes.is_empty() {
    _ = Move { ..self, shelter_change: 0 }.log(edit db, edit tx, :no, without_a_yes)
  }

  @log(edit db, edit tx, :withdrawal, with_a_yes)
}

// Adds one entry, and returns its id.
fn Move.log(self, edit db: State, edit tx: Tx, event: Event, sites: [Site]) -> Text {
  proved require sites.size > 0 and every site in sites { @is_told(db, site, event) }

  entry = Entry {
    at: tx.now,
    author_id: tx.user_id,
    event,
    site_names: sites.map(site => site.name),
    shelter_change: @shelter_change,
  }

  prove rules.is_true(entry, @owner_id, @before, db.places)
  id = tx.new_id()
  db.log.insert((@owner_id, id), entry)
  id
}

// Whether `event` is what became of this site.
spec fn Move.is_told(self, db: State, site: Site, event: Event) -> Bool {
  rules.is_told(@before.row(site.id), db.places.row(site.id), @owner_id, site.name, event)
}

// ## Moving the sites

fn move_and_count(edit db: State, owner_id: Str, sites: [Site], cause: Cause) -> Move {
  spec before = db.places
  connected_before = ranking.count_connected(Network(db))
  move_sites(edit db.places, owner_id, sites.map(site => site.id), cause)
  shelter_change = ranking.count_connected(Network(db)) - connected_before
  Move { owner_id, shelter_change, before: proof_only(before) }
}

// Changes the places in `site_ids`, and no others. One that isn't this owner's site is left alone.
fn move_sites(edit places: Places, owner_id: Str, site_ids: [Text], cause: Cause) {
  claim every id: Text {
    is_moved((old places).row(id), places.row(id), site_ids.has(id), owner_id, cause)
  }

  // After a no, none of the sites that it was for is a host, or can be confirmed as one.
  claim if cause is :answer(:no) {
    every id in site_ids {
      places.row(id)?.kind != :site(owner_id, :confirmed)
        and places.row(id)?.kind != :site(owner_id, :agreed)
    }
  }

  spec before = places
  for done, site_id in site_ids {
    invariant every id: Text {
      is_moved(before.row(id), places.row(id), site_ids[..done].has(id), owner_id, cause)
    }

    place = places.get(site_id) else continue
    places.put(site_id, moved(place, owner_id, cause))
  }
}

spec fn is_moved(
  before: Place?,
  after: Place?,
  is_chosen: Bool,
  owner_id: Str,
  cause: Cause,
) -> Bool {
  if before is some(place) and is_chosen {
    after == moved(place, owner_id, cause)
  } else {
    after == before
  }
}

fn moved(place: Place, owner_id: Str, cause: Cause) -> Place {
  :site(owner, stage) = place.kind else return place
  if owner != owner_id { return place }
  next: Stage = match cause {
    :answer(answer) => stage.after(answer)
    :confirmation => if stage is :agreed { :confirmed } else { stage }
  }

  Place { ..place, kind: :site(owner, next) }
}
