// What the screens about places read.
import server/backend { User }
import ../share/spacing
import ../share/stages { Stage }
import ./access { Locks }
import ./groups
import ./named { Named }
import ./network { Network }
import ./outlook { Outlook, Shelter }
import ./places { Profile }
import ./ranking
import ./rows { headquarters_id }
import ./state { State }

// Every place, by name, for choosing one.
export query names(_user: User, db: State) -> List<Named> {
  var found = db.places.all().map(row => Named { id: row.key(), name: row.value().name })
  spacing.sort_by_name(edit found, place => place.name)
  found
}

export query shelters(_user: User, db: State) -> List<Shelter> {
  claim if succeeds { outlook.are_all(result, db, Network(db)) }

  network = Network(db)
  outlook.shelters(db, network, groups.search(db, network))
}

// `dependents` are the shelters that would be cut off if this site were withdrawn.
pub data Site {
  key id: Text,
  name: Text,
  address: Text,
  owner: Named,
  stage: Stage,
  link_count: Int,
  dependents: List<Named>,
}

export query sites(_user: User, db: State) -> List<Site> {
  spec book = Network(db)
  claim if succeeds {
    every it in result {
      named.is_difference(it.dependents, book, :today, :withdrawn(it.id))
    }
  }

  network = Network(db)
  var found = network.places.keys().filter_map(id => site(db, network, id))
  prove every it in found {
    named.is_difference(it.dependents, network, :today, :withdrawn(it.id))
  }

  spacing.sort_by_name(edit found, it => it.name)
  found
}

// Returns none if the place isn't a site.
fn site(db: State, network: Network, id: Str) -> Site? {
  claim if succeeds and result is some(found) {
    found.id == id and named.is_difference(found.dependents, network, :today, :withdrawn(id))
  }

  place = network.places[id]
  :site(owner_id, stage) = place.kind else return none
  Site {
    id,
    name: place.name,
    address: place.address,
    owner: named.owner(db, owner_id),
    stage,
    link_count: db.links.all_with_key(it => it.end, id).values().count(latest => latest.worked),
    dependents: named.places(network, ranking.difference(network, :today, :withdrawn(id))),
  }
}

pub type Part = headquarters | shelter(Outlook) | site(Site)

pub data PlacePage {
  profile: Profile,
  part: Part,
  has_test_or_yes: Bool,
  may_edit: Bool,
  locks: Locks,
  may_remove: Bool,
}

export query page(user: User, db: State, id: Text) -> PlacePage {
  claim if succeeds and result.part is :shelter(advice) {
    outlook.holds(advice, db, Network(db), id)
  }

  place = access.place(db, id)
  PlacePage {
    profile: Profile(db, id),
    part: part_of(db, Network(db), id),
    has_test_or_yes: db.has_test_or_yes(id),
    may_edit: access.edit_refusal(db, user, place) is none,
    locks: access.place_locks(db, user, id, place),
    may_remove: access.is_coordinator(user) and id != headquarters_id,
  }
}

fn part_of(db: State, network: Network, id: Str) -> Part {
  if site(db, network, id) is some(found) { return :site(found) }
  if network.places[id].kind is :headquarters { return :headquarters }
  all = outlook.shelters(db, network, groups.search(db, network))
  shelter = all.first_where(it => it.id == id) else panic("any other place is a shelter")
  :shelter(shelter.outlook)
}
