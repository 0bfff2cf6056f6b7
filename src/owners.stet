// Building owners, how to reach them, and which volunteer looks after each.
import calls { Edit, Seen }
import server/backend { Staff, Tx, User }
import server/private_rows { Private }
import ../share/stages { Stage }
import ./access
import ./account
import ./answers { Standing }
import ./groups { Roster }
import ./history { LogItem }
import ./named { Named }
import ./network { Network }
import ./owner_order
import ./ranking
import ./rows { Contact, Line, Name, Owner }
import ./shortlist { Shortlist }
import ./state { State }
import ./unique_names

pub data Details { name: Name, person: Line = "", phone: Line = "", email: Line = "" }

// What every volunteer may know of an owner.
pub data Profile { key id: Text, name: Text, volunteer: Named? }

pub fn Profile.new(db: State, id: Str) -> Profile {
  claim if succeeds { result.id == id and db.owners.row(id)?.name == result.name }

  owner = access.owner(db, id)
  volunteer = owner.volunteer_id.map(it => Named { id: it, name: account.name_of(db, it) })
  Profile { id, name: owner.name, volunteer }
}

pub spec fn is_everyone(list: [Profile], db: State) -> Bool {
  list.all_distinct(profile => profile.id)
    and (every profile in list { db.owners.row(profile.id)?.name == profile.name })
    and every id: Text {
      list.any(profile => profile.id == id) == (db.owners.row(id) is not none)
    }
}

// Every owner, by name.
pub fn profiles(db: State) -> List<Profile> {
  claim if succeeds { is_everyone(result, db) }

  ids = owner_order.all(db)
  found = ids.map(id => Profile(db, id))
  prove found.all_distinct(profile => profile.id)
  prove every id: Text { ids.has(id) == (db.owners.row(id) is not none) }
  prove every id: Text { ids.has(id) == found.any(profile => profile.id == id) }
  found
}

export query names(_user: User, db: State) -> List<Named> {
  profiles(db).map(it => Named { id: it.id, name: it.name })
}

// `stages` has one for each site. `gain` is how many more shelters their yes would connect, and is
// none unless they're undecided.
pub data ListedOwner { profile: Profile, stages: List<Stage>, gain: Int? }

export query list(_user: User, db: State) -> List<ListedOwner> {
  spec book = Network(db)
  claim if succeeds {
    every it in result {
      if ranking.is_undecided(book, it.profile.id) {
        it.gain is some(gain)
          and gain == ranking.count_difference(book, :yes_from([it.profile.id]), :today)
      } else {
        it.gain is none
      }
    }
  }

  prospects = ranking.rank(Network(db), db.owners.all().keys())
  gains = Map.of(prospects, it => (it.owner_id, Int(it.shelter_ids.size)))
  profiles(db).map(profile => ListedOwner {
    profile,
    stages: Standing(db, profile.id).sites.map(site => site.stage),
    gain: gains.get(profile.id),
  })
}

// `details` is none for a volunteer who isn't assigned to this owner, and `dossier` for any
// volunteer. `yes_connects` is none unless the owner is undecided.
pub data OwnerPage {
  profile: Profile,
  standing: Standing,
  details: Details?,
  log: List<LogItem>,
  yes_connects: List<Named>?,
  confirming_connects: List<Named>,
  groups: Shortlist,
  has_yes: Bool,
  is_name_locked: Bool,
  may_answer: Bool,
  may_manage: Bool,
  dossier: Dossier?,
}

const group_count = 5

export query page(user: User, db: State, id: Text) -> OwnerPage {
  spec book = Network(db)
  claim if succeeds {
    (result.yes_connects is not none) == ranking.is_undecided(book, id)
      and (if result.yes_connects is some(shelters) {
        named.is_difference(shelters, book, :yes_from([id]), :today)
      })
      and named.is_difference(result.confirming_connects, book, :confirmed(id), :today)
  }

  claim if succeeds { result.groups.is_top(5, Roster.of(db, book), id) }

  network = Network(db)
  OwnerPage {
    profile: Profile(db, id),
    standing: Standing(db, id),
    details: details_for(db, user, id),
    log: history.of_owner(db, user, id),
    yes_connects: ranking.rank(network, [id])
      .first()
      .map(it => named.places(network, it.shelter_ids)),
    confirming_connects: named.places(network, ranking.difference(network, :confirmed(id), :today)),
    groups: shortlist.of_owner(db, network, id, group_count),
    has_yes: db.has_yes_from(id),
    is_name_locked: access.is_owner_name_locked(db, user, id),
    may_answer: access.speaks_for(db, user, id),
    may_manage: access.is_coordinator(user),
    dossier: if access.is_coordinator(user) { Dossier(db, user, id) } else { none },
  }
}

fn details_for(db: State, user: User, id: Str) -> Details? {
  Contact { person, phone, email } = try access.confidential(db, user, try db.contacts.get(id))
  Details { name: access.owner(db, id).name, person, phone, email }
}

// A volunteer who adds an owner is assigned to them. A coordinator chooses someone afterward.
export mutation add(user: User, edit db: State, edit tx: Tx, details: Details) -> Text {
  id = tx.new_id()
  volunteer_id: Text? = if access.is_coordinator(user) { none } else { user.id }
  unique_names.check(db, :owner, id, details.name)
  db.owners.insert(id, Owner { name: details.name, volunteer_id })
  save_contact(edit db, id, details)
  id
}

export mutation update(user: User, edit db: State, id: Text, change: Edit<Details>) -> Details {
  owner = access.owner_to_change(db, user, id)
  details = change.over(details_for(db, user, id) else panic("every owner has a contact row"))
  if details.name != owner.name and access.is_owner_name_locked(db, user, id) {
    fail calls.forbidden(
      "This owner has said yes, so only a coordinator can change their name from “{owner.name}”."
    )
  }

  unique_names.check(db, :owner, id, details.name)
  db.owners.put(id, Owner { ..owner, name: details.name })
  save_contact(edit db, id, details)
  details
}

fn save_contact(edit db: State, id: Str, details: Details) {
  Details { person, phone, email, .. } = details
  db.contacts.put(id, Private(id, Contact { person, phone, email }))
}

// With no `volunteer_id`, this leaves the owner to the coordinators.
export mutation assign(
  _: Staff,
  edit db: State,
  edit tx: Tx,
  seen: Seen<Profile>,
  volunteer_id: Text?,
) {
  id = seen.value.id
  seen.check_unchanged(Profile(db, id))
  if volunteer_id is some(chosen) and tx.members.get(chosen)?.disabled != false {
    fail calls.invalid("That person no longer has an account.")
  }

  db.owners.put(id, Owner { ..access.owner(db, id), volunteer_id })
}

// For a volunteer who has left, so that their owners don't seem to be looked after.
pub fn unassign_all(edit db: State, volunteer_id: Str) {
  claim every id: Text {
    db.owners.row(id) == unassigned((old db).owners.row(id), volunteer_id)
  }

  spec before = db.owners
  ids = db.owners.all_with_key(it => it.volunteer, volunteer_id).keys()
  for done, id in ids {
    invariant every other: Text {
      db.owners.row(other)
        == if ids[..done].has(other) {
          unassigned(before.row(other), volunteer_id)
        } else {
          before.row(other)
        }
    }

    _ = db.owners.update(id, owner => { owner.volunteer_id = none })
  }
}

spec fn unassigned(saved: Owner?, volunteer_id: Str) -> Owner? {
  owner = saved else return none
  if owner.volunteer_id is some(id) and id == volunteer_id {
    Owner { ..owner, volunteer_id: none }
  } else {
    owner
  }
}

// An owner as the coordinator saw them when they chose to remove them, with all that would go too.
pub data Dossier { key id: Text, profile: Profile, details: Details?, entry_count: Int }

fn Dossier.new(db: State, user: User, id: Str) -> Dossier {
  Dossier {
    id,
    profile: Profile(db, id),
    details: details_for(db, user, id),
    entry_count: db.log.count_under(id),
  }
}

export mutation remove(staff: Staff, edit db: State, seen: Seen<Dossier>) {
  id = seen.value.id
  seen.check_unchanged(Dossier(db, User.of_staff(staff), id))
  if db.places.count_by(it => it.owner, id) > 0 {
    fail calls.invalid("Remove this owner's sites first.")
  }

  db.owners.remove(id)
  db.contacts.remove(id)
  _ = db.log.remove_range(:under(id))
  _ = db.notes.remove_range(:under(id))
}
