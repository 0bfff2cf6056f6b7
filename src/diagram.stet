// What the diagram draws: each place and working link, today or in a preview of one change.
import extra/text_order
import server/backend { User }
import ./named { Named }
import ./network { Network, Supposing }
import ./rows { Kind, headquarters_id }
import ./state { State }

// Whether a place or a link carries messages. The last two are for those that a preview changes.
pub type Signal = on | off | gained | lost

pub data Node { key id: Text, name: Text, kind: Kind, signal: Signal }

// `from` and `to` are positions in `nodes`.
pub data Edge { from: Int, to: Int, signal: Signal }

// Headquarters is the first node. `subject` is the owner or the site that a preview is about.
pub data Diagram { supposing: Supposing, subject: Named?, nodes: List<Node>, edges: List<Edge> }

export query get(_user: User, db: State, supposing: Supposing) -> Diagram {
  network = Network(db)
  (today, then) = (on_air(network, :today), on_air(network, supposing))
  var nodes = network.places.map((id, place) => {
    Node { id, name: place.name, kind: place.kind, signal: signal(today.has(id), then.has(id)) }
  })

  text_order.sort_by(edit nodes, node => node.name)
  nodes.sort_by(node => node.id != headquarters_id)
  positions = Map.of(List.filled_by(nodes.size, i => i), i => (nodes[i].id, i))
  edges = db.links.all().keys().filter(((a, b)) => network.are_linked(a, b)).map(((a, b)) => Edge {
    from: positions[a],
    to: positions[b],
    signal: signal(carries(network, today, a, b), carries(network, then, a, b)),
  })

  Diagram { supposing, subject: subject_of(db, supposing), nodes, edges }
}

// Headquarters, and the hosts and shelters that it reaches.
fn on_air(network: Network, supposing: Supposing) -> Set<Text> {
  reached = network.routes(supposing).keys()
  Set.of(reached.filter(id => is_shelter(network, id) or network.passes_on(supposing, id)))
}

// A link between two shelters is never used, since neither passes messages on.
fn carries(network: Network, places_on_air: Set<Text>, a: Str, b: Str) -> Bool {
  places_on_air.has(a)
    and places_on_air.has(b)
    and not (is_shelter(network, a) and is_shelter(network, b))
}

fn is_shelter(network: Network, id: Str) -> Bool { network.places.get(id)?.kind == :shelter }

table signal(today: Bool, then: Bool) -> Signal {
  true  | true  => :on
  false | false => :off
  false | true  => :gained
  true  | false => :lost
}

fn subject_of(db: State, supposing: Supposing) -> Named? {
  match supposing {
    :yes_from(id) | :confirmed(id) => Named { id, name: try db.owners.get(id)?.name }
    :withdrawn(id) => Named { id, name: try db.places.get(id)?.name }
    :today | :everyone_agrees => none
  }
}
