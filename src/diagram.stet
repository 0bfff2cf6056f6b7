// What the diagram draws: each place and working link, today or in a preview.
import server/backend { User }
import ../share/spacing
import ./named { Named }
import ./network { Network, Supposing }
import ./owner_order
import ./positions
import ./rows { Kind, headquarters_id }
import ./state { State }

// Whether a place or a link carries messages. The last two are for those that a preview changes.
pub type Signal = on | off | gained | lost

pub data Node { key id: Text, name: Text, kind: Kind, signal: Signal }

// `from` and `to` are positions in `nodes`.
pub data Edge { from: Int, to: Int, signal: Signal }

// Headquarters is the first node. `subjects` are the owners or the site that a preview is about, by
// name, without any that have been removed.
pub data Diagram {
  supposing: Supposing,
  subjects: List<Named>,
  nodes: List<Node>,
  edges: List<Edge>,
}

export query get(_user: User, db: State, supposing: Supposing) -> Diagram {
  spec book = Network(db)
  claim succeeds and result.supposing == supposing
  claim if succeeds { draws_places(result.nodes, book, supposing) }
  claim if succeeds { draws_links(result.edges, result.nodes, book, supposing) }
  claim if succeeds and supposing is :yes_from(ids) { names_plan(result.subjects, db, ids) }

  // No plan lights a site that its owner has refused or withdrawn.
  claim if succeeds {
    every node in result.nodes {
      if node.id != headquarters_id and node.kind is :site(_, :declined | :withdrawn) {
        node.signal is :off
      }
    }
  }

  network = Network(db)
  (today, then) = (on_air(network, :today), on_air(network, supposing))
  nodes = nodes_of(network, today, then)
  edges = edges_of(db, network, nodes, today, then)
  Diagram { supposing, subjects: subjects_of(db, supposing), nodes, edges }
}

// ## What the diagram promises

// Every place is drawn once, and lit just when it's on the air.
spec fn draws_places(nodes: [Node], network: Network, supposing: Supposing) -> Bool {
  has_each_place(nodes, network) and every node in nodes {
    node.signal.means(is_on_air(network, :today, node.id), is_on_air(network, supposing, node.id))
  }
}

spec fn has_each_place(nodes: [Node], network: Network) -> Bool {
  nodes.all_distinct(node => node.id)
    and (every id, _ in network.places { nodes.any(node => node.id == id) })
    and every node in nodes {
      network.places.get(node.id) is some(place)
        and place.name == node.name
        and place.kind == node.kind
    }
}

// Every working link is drawn, and no other, and it's lit just when it carries messages.
spec fn draws_links(edges: [Edge], nodes: [Node], network: Network, supposing: Supposing) -> Bool {
  has_each_link(edges, nodes, network) and every edge in edges {
    (a, b) = (nodes[edge.from].id, nodes[edge.to].id)
    edge.signal.means(is_in_use(network, :today, a, b), is_in_use(network, supposing, a, b))
  }
}

spec fn has_each_link(edges: [Edge], nodes: [Node], network: Network) -> Bool {
  (every edge in edges {
    0 <= edge.from < nodes.size
      and 0 <= edge.to < nodes.size
      and network.are_linked(nodes[edge.from].id, nodes[edge.to].id)
  })
    and every a: Text, b: Text {
      if network.are_linked(a, b) { is_drawn(edges, nodes, a, b) or is_drawn(edges, nodes, b, a) }
    }
}

spec fn is_drawn(edges: [Edge], nodes: [Node], a: Str, b: Str) -> Bool {
  any edge in edges { nodes[edge.from].id == a and nodes[edge.to].id == b }
}

spec fn Signal.means(self, today: Bool, then: Bool) -> Bool {
  (self is :on | :lost) == today and (self is :on | :gained) == then
}

spec fn is_on_air(network: Network, supposing: Supposing, id: Str) -> Bool {
  network.is_connected(supposing, id)
    and (id == headquarters_id
      or network.is_host(supposing, id)
      or network.places.get(id)?.kind == :shelter)
}

spec fn is_in_use(network: Network, supposing: Supposing, a: Str, b: Str) -> Bool {
  is_on_air(network, supposing, a)
    and is_on_air(network, supposing, b)
    and (network.places.get(a)?.kind != :shelter or network.places.get(b)?.kind != :shelter)
}

// Each of a plan's owners who is still in the book is named once, and nobody else is.
spec fn names_plan(subjects: [Named], db: State, ids: [Text]) -> Bool {
  subjects.all_distinct(it => it.id)
    and (every it in subjects { db.owners.row(it.id)?.name == it.name })
    and every id: Text {
      named.has(subjects, id) == (ids.has(id) and db.owners.row(id) is not none)
    }
}

// ## Drawing it

fn nodes_of(network: Network, today: Set<Text>, then: Set<Text>) -> List<Node> {
  claim has_each_place(result, network)
  claim every node in result { node.signal.means(today.has(node.id), then.has(node.id)) }

  var nodes = network.places.keys().map(id => {
    place = network.places[id]
    Node { id, name: place.name, kind: place.kind, signal: signal(today.has(id), then.has(id)) }
  })

  prove has_each_place(nodes, network)
  spacing.sort_by_name(edit nodes, node => node.name)
  prove has_each_place(nodes, network)
  nodes.sort_by(node => node.id != headquarters_id)
  nodes
}

fn edges_of(
  db: State,
  network: Network,
  nodes: [Node],
  today: Set<Text>,
  then: Set<Text>,
) -> List<Edge> {
  proved require every a: Text, b: Text {
    if network.are_linked(a, b) {
      db.links.row((a, b)) is not none or db.links.row((b, a)) is not none
    }
  }

  proved require every a: Text, b: Text { network.are_linked(a, b) == network.are_linked(b, a) }
  claim has_each_link(result, nodes, network)
  claim every edge in result {
    (a, b) = (nodes[edge.from].id, nodes[edge.to].id)
    edge.signal.means(carries(network, today, a, b), carries(network, then, a, b))
  }

  position_of = positions.of(nodes.map(node => node.id))
  pairs = db.links.all().keys().filter(((a, b)) => network.are_linked(a, b))
  edges = pairs.map(((a, b)) => Edge {
    from: position_of[a],
    to: position_of[b],
    signal: signal(carries(network, today, a, b), carries(network, then, a, b)),
  })

  prove every pair in pairs { is_drawn(edges, nodes, pair.0, pair.1) }
  prove every a: Text, b: Text {
    if network.are_linked(a, b) { pairs.has((a, b)) or pairs.has((b, a)) }
  }

  edges
}

// Headquarters, and the hosts and shelters that it reaches.
fn on_air(network: Network, supposing: Supposing) -> Set<Text> {
  claim every id: Text { result.has(id) == is_on_air(network, supposing, id) }

  reached = network.routes(supposing).keys()
  Set.of(reached.filter(id => is_shelter(network, id) or network.passes_on(supposing, id)))
}

// A link between two shelters is never used, since neither passes messages on.
fn carries(network: Network, places_on_air: Set<Text>, a: Str, b: Str) -> Bool {
  places_on_air.has(a)
    and places_on_air.has(b)
    and not (is_shelter(network, a) and is_shelter(network, b))
}

fn is_shelter(network: Network, id: Str) -> Bool { network.places.get(id)?.kind == :shelter }

table signal(today: Bool, then: Bool) -> Signal {
  true  | true  => :on
  false | false => :off
  false | true  => :gained
  true  | false => :lost
}

fn subjects_of(db: State, supposing: Supposing) -> List<Named> {
  match supposing {
    :yes_from(ids) => named_owners(db, ids)
    :confirmed(id) => named_owners(db, [id])
    :withdrawn(id) => [Named { id, name: db.places.get(id)?.name else return [] }]
    :today | :everyone_agrees => []
  }
}

fn named_owners(db: State, ids: [Text]) -> List<Named> {
  claim succeeds and names_plan(result, db, ids)

  owner_order.among(db, ids).map(id => named.owner(db, id))
}
