// For each shelter, how it's connected, or else what it would take.
import ../share/spacing
import ./graph { Team }
import ./groups { Groups, Roster }
import ./named { Named }
import ./network { Network, Routes, Supposing }
import ./ranking
import ./state { State }

pub type Outlook =
  | connected(hosts: List<Named>)          // in order from headquarters
  | needs_confirming(owners: List<Named>)  // any one of them
  | needs_one_yes(owners: List<Named>)     // from any one of them
  | needs_group(owners: List<Named>)       // all of them, by name
  | needs_over_three(owners: List<Named>)  // all of them, on the shortest route that's still open
  | needs_several(owners: List<Named>)     // the same, when there are too many groups to work out
  | no_route

pub data Shelter { key id: Text, name: Text, address: Text, outlook: Outlook }

// ## What each outlook promises

pub spec fn is_true(shelter: Shelter, db: State, network: Network) -> Bool {
  network.places.get(shelter.id) is some(place)
    and place.kind is :shelter
    and place.name == shelter.name
    and holds(shelter.outlook, db, network, shelter.id)
}

// Every shelter, once each.
pub spec fn are_all(shelters: [Shelter], db: State, network: Network) -> Bool {
  shelters.all_distinct(it => it.id)
    and (every shelter in shelters { is_true(shelter, db, network) })
    and every id, place in network.places {
      if place.kind is :shelter { shelters.any(it => it.id == id) }
    }
}

// Each case is only given if none above it would do.
pub spec fn holds(outlook: Outlook, db: State, network: Network, id: Str) -> Bool {
  roster = Roster.of(db, network)
  is_cut_off = not network.is_connected(:today, id)
  match outlook {
    :connected(hosts) => any route: List<Text> {
      network.is_shortest_route(:today, route, id) and are_stops(hosts, route)
    }
    :needs_confirming(owners) =>
      is_cut_off and owners.size > 0 and are_all_who(:confirm, owners, db, network, id)
    :needs_one_yes(owners) => is_cut_off
      and are_all_who(:confirm, [], db, network, id)
      and owners.size > 0
      and are_all_who(:agree, owners, db, network, id)
    :needs_group(owners) => takes_several(db, network, id) and any team: Team {
      roster.is_best_for(team, id) and roster.members(team) == owners.map(it => it.id)
    }
    :needs_over_three(owners) => takes_several(db, network, id)
      and are_on_a_shortest_route(owners, network, id)
      and every team: Team { not (roster.is_group(team) and roster.gains(team, id)) }
    :needs_several(owners) =>
      takes_several(db, network, id) and are_on_a_shortest_route(owners, network, id)
    :no_route => is_cut_off and not network.is_connected(:everyone_agrees, id)
  }
}

// It's cut off, and no one owner could change that.
spec fn takes_several(db: State, network: Network, id: Str) -> Bool {
  not network.is_connected(:today, id)
    and are_all_who(:confirm, [], db, network, id)
    and are_all_who(:agree, [], db, network, id)
}

spec fn are_on_a_shortest_route(owners: [Named], network: Network, id: Str) -> Bool {
  any route: List<Text> {
    network.is_shortest_route(:everyone_agrees, route, id) and are_needed(owners, network, route)
  }
}

type Step = confirm | agree

// Whether these are just the owners for whom this step alone would connect the shelter.
spec fn are_all_who(step: Step, owners: [Named], db: State, network: Network, id: Str) -> Bool {
  every owner_id: Text {
    named.has(owners, owner_id)
      == (db.owners.row(owner_id) is not none and would_do(step, owner_id, network, id))
  }
}

spec fn would_do(step: Step, owner_id: Text, network: Network, id: Str) -> Bool {
  match step {
    :confirm => ranking.is_shelter_connected(network, :confirmed(owner_id), id)
    :agree => ranking.is_shelter_connected(network, :yes_from([owner_id]), id)
  }
}

spec fn are_stops(hosts: [Named], route: [Text]) -> Bool {
  hosts.size == route.size - 2 and every i in 0..hosts.size { hosts[i].id == route[i + 1] }
}

// Whether these are just the owners of the sites on this route that aren't hosts yet.
spec fn are_needed(owners: [Named], network: Network, route: [Text]) -> Bool {
  every owner_id: Text {
    named.has(owners, owner_id) == any stop in route[1..route.size - 1] {
      network.places.get(stop)?.kind is some(:site(owner, stage))
        and owner == owner_id
        and stage != :confirmed
    }
  }
}

// Nobody is sent to ask for a yes from an owner who has already answered for all of their sites.
pub proof fn only_the_undecided_are_asked(
  owners: List<Named>,
  db: State,
  network: Network,
  id: Text,
) {
  require holds(:needs_one_yes(owners), db, network, id)
  claim every owner in owners { ranking.is_undecided(network, owner.id) } by {
    prove would_do(:agree, owner.id, network, id) and not would_do(:confirm, owner.id, network, id)
  }
}

// Nobody is told that a shelter needs more than three owners if any three or fewer would do.
pub proof fn three_would_not_do(
  owners: List<Named>,
  db: State,
  network: Network,
  id: Text,
  team: Team,
) {
  require holds(:needs_over_three(owners), db, network, id)
  require Roster.of(db, network).is_team(team) and team.size <= 3
  decreases team.size
  claim not Roster.of(db, network).gains(team, id)

  roster = Roster.of(db, network)
  members = roster.members(team)
  if team.size == 0 {
    network.more_hosts_connect_more(:yes_from(members), :today)
  } else if team.size == 1 {
    prove members == [members[0]] and not would_do(:agree, members[0], network, id)
  } else {
    prove every owner in team { not roster.gains(team.filter(it => it != owner), id) } by {
      three_would_not_do(owners, db, network, id, team.filter(it => it != owner))
    }

    prove every owner in team {
      if roster.gains(team, id) { ranking.is_open(network, roster.owner_ids[owner]) }
    } by {
      if not ranking.is_open(network, roster.owner_ids[owner]) {
        roster.closed_owner_adds_nothing(team, owner)
      }
    }

    prove if roster.gains(team, id) { roster.needs_all(team, id) and roster.is_group(team) }
  }
}

// ## Working them out

// Every shelter, by name. `together` is none if there are too many groups to work out.
pub fn shelters(db: State, network: Network, take together: Groups?) -> List<Shelter> {
  proved require if together is some(all) { all.are_of(Roster.of(db, network)) }
  claim if succeeds { are_all(result, db, network) }

  findings = Findings(db, network, together)
  ids = network.places.keys().filter(id => network.places.get(id)?.kind == :shelter)
  var found = ids.map(id => findings.shelter(db, network, id))
  prove found.size == ids.size and every i in 0..ids.size { found[i].id == ids[i] }
  prove found.all_distinct(it => it.id)
  prove every id: Text { ids.has(id) == found.any(it => it.id == id) }

  // Sorting loses none, and repeats none.
  spec unsorted = found
  spacing.sort_by_name(edit found, shelter => shelter.name)
  proof permutation_distinct(found, unsorted, it => it.id)
  proof permutation_has_same_items(found, unsorted)
  prove every shelter in found { is_true(shelter, db, network) }
  prove every id: Text { ids.has(id) == found.any(it => it.id == id) }
  found
}

// The searches that all of the shelters share. Both maps give the owners who could each connect a
// shelter that's cut off, by its id.
type Findings {
  today: Routes,
  at_best: Routes,
  by_confirming: Map<Text, List<Named>>,
  by_one_yes: Map<Text, List<Named>>,
  together: Groups?,
}

fn Findings.new(db: State, network: Network, take together: Groups?) -> Findings {
  proved require if together is some(all) { all.are_of(Roster.of(db, network)) }
  claim if succeeds { result.are_of(db, network) }

  // Anyone's yes leaves a connected shelter connected, so its lists would have every owner.
  claim if succeeds {
    every id, _ in result.today {
      not result.by_confirming.has(id) and not result.by_one_yes.has(id)
    }
  }

  today = network.routes(:today)
  by_confirming = all_who(:confirm, db, network, today)
  by_one_yes = all_who(:agree, db, network, today)
  Findings { today, at_best: network.routes(:everyone_agrees), by_confirming, by_one_yes, together }
}

spec fn Findings.are_of(self, db: State, network: Network) -> Bool {
  are_best(@today, network, :today)
    and are_best(@at_best, network, :everyone_agrees)
    and is_each_by(:confirm, @by_confirming, db, network, @today)
    and is_each_by(:agree, @by_one_yes, db, network, @today)
    and if @together is some(all) { all.are_of(Roster.of(db, network)) }
}

spec fn are_best(routes: Routes, network: Network, supposing: Supposing) -> Bool {
  (every id: Text { routes.has(id) == network.is_connected(supposing, id) })
    and every id, route in routes { network.is_shortest_route(supposing, route, id) }
}

spec fn is_each_by(
  step: Step,
  found: Map<Text, List<Named>>,
  db: State,
  network: Network,
  today: Routes,
) -> Bool {
  (every _, owners in found { owners.size > 0 }) and every id: Text {
    if today.has(id) {
      not found.has(id)
    } else {
      are_all_who(step, found.get(id) else [], db, network, id)
    }
  }
}

fn all_who(step: Step, db: State, network: Network, today: Routes) -> Map<Text, List<Named>> {
  claim if succeeds { is_each_by(step, result, db, network, today) }

  // This is the order of the index of names, which isn't owner_order's. It goes character by
  // character, so a shelter's advice has Farm 10 before Farm 2.
  owner_ids = db.owners.all_by(it => it.name).keys()
  var found = Map<Text, List<Named>>()
  for done, owner_id in owner_ids {
    invariant every id, owners in found { owners.size > 0 and not today.has(id) }
    invariant every id: Text, other: Text {
      named.has(found.get(id) else [], other)
        == (not today.has(id)
          and owner_ids[..done].has(other)
          and would_do(step, other, network, id))
    }

    supposing: Supposing = if step is :confirm {
      :confirmed(owner_id)
    } else {
      :yes_from([owner_id])
    }

    gained = ranking.connected_shelters(network, supposing).keys().filter(id => not today.has(id))
    add_to_each(edit found, Set.of(gained), named.owner(db, owner_id))
  }

  found
}

fn add_to_each(edit found: Map<Text, List<Named>>, ids: Set<Text>, owner: Named) {
  claim every id: Text {
    found.get(id)
      == if ids.has(id) {
        some(((old found).get(id) else []) + [owner])
      } else {
        (old found).get(id)
      }
  }

  for id in ids { found.get_or_insert(id, []).push(owner) }
}

fn Findings.shelter(self, db: State, network: Network, id: Str) -> Shelter {
  claim if succeeds { result.id == id }
  claim if succeeds and @are_of(db, network) and network.places.get(id)?.kind == :shelter {
    is_true(result, db, network)
  }

  place = network.places[id]
  Shelter { id, name: place.name, address: place.address, outlook: @outlook(db, network, id) }
}

fn Findings.outlook(self, db: State, network: Network, id: Str) -> Outlook {
  claim if succeeds and @are_of(db, network) { holds(result, db, network, id) }

  if @today.get(id) is some(route) {
    return :connected(stops(route).map(it => named.place(network, it)))
  }

  if @by_confirming.get(id) is some(owners) { return :needs_confirming(owners) }
  if @by_one_yes.get(id) is some(owners) { return :needs_one_yes(owners) }
  route = @at_best.get(id) else return :no_route
  all = @together else return :needs_several(needed_on(route, db, network))
  owner_ids = all.best_for(id) else return :needs_over_three(needed_on(route, db, network))
  :needs_group(owner_ids.map(it => named.owner(db, it)))
}

fn needed_on(route: [Text], db: State, network: Network) -> List<Named> {
  claim if succeeds { are_needed(result, network, route) }

  unconfirmed = stops(route).filter(it => network.places[it].stage() != :confirmed)
  owner_ids = Set.of(unconfirmed.filter_map(it => network.places[it].owner_id()))
  owner_ids.keys().map(it => named.owner(db, it))
}

// The sites between a route's two ends.
fn stops(route: [Text]) -> [Text] { route[1..route.size - 1] }
