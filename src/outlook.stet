// For each shelter, how it's connected, or else what it would take.
import extra/text_order
import ./named { Named }
import ./network { Network, Routes }
import ./ranking
import ./state { State }

pub type Outlook =
  | connected(hosts: List<Named>)          // in order from headquarters
  | needs_confirming(owners: List<Named>)  // any one of them
  | needs_one_yes(owners: List<Named>)     // from any one of them
  | needs_several(owners: List<Named>)     // all of them, on the shortest route that's still open
  | no_route

pub data Shelter { key id: Text, name: Text, address: Text, outlook: Outlook }

// Every shelter, by name.
pub fn shelters(db: State, network: Network) -> List<Shelter> {
  findings = Findings(db, network)
  var found = List<Shelter>()
  for id, place in network.places {
    if place.kind is not :shelter { continue }
    outlook = findings.outlook(db, network, id)
    found.push(Shelter { id, name: place.name, address: place.address, outlook })
  }

  text_order.sort_by(edit found, shelter => shelter.name)
  found
}

// The searches that all of the shelters share. Both maps give the owners who could each connect a
// shelter, by its id.
type Findings {
  today: Routes,
  at_best: Routes,
  by_confirming: Map<Text, List<Named>> = Map(),
  by_one_yes: Map<Text, List<Named>> = Map(),
}

fn Findings.new(db: State, network: Network) -> Findings {
  var findings = Findings {
    today: network.routes(:today),
    at_best: network.routes(:everyone_agrees),
  }

  for row in db.owners.all_by(it => it.name) {
    owner = named.owner(db, row.key())
    for id in ranking.connected_shelters(network, :confirmed(owner.id)) {
      findings.by_confirming.get_or_insert(id, []).push(owner)
    }

    for id in ranking.connected_shelters(network, :yes_from(owner.id)) {
      findings.by_one_yes.get_or_insert(id, []).push(owner)
    }
  }

  findings
}

fn Findings.outlook(self, db: State, network: Network, id: Str) -> Outlook {
  if @today.get(id) is some(route) {
    return :connected(stops(route).map(it => named.place(network, it)))
  }

  if @by_confirming.get(id) is some(owners) { return :needs_confirming(owners) }
  if @by_one_yes.get(id) is some(owners) { return :needs_one_yes(owners) }
  route = @at_best.get(id) else return :no_route
  unconfirmed = stops(route).filter(it => network.places[it].stage() != :confirmed)
  owner_ids = Set.of(unconfirmed.filter_map(it => network.places[it].owner_id()))
  :needs_several(owner_ids.keys().map(it => named.owner(db, it)))
}

// The sites between a route's two ends.
fn stops(route: [Text]) -> [Text] { route[1..route.size - 1] }
