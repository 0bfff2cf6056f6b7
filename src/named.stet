// How a place, an owner or a person is sent when the page only has to name it and link to it.
import extra/text_order
import ./access
import ./network { Network }
import ./state { State }

pub data Named { key id: Text, name: Text }

pub fn owner(db: State, id: Str) -> Named { Named { id, name: access.owner(db, id).name } }

pub fn place(network: Network, id: Str) -> Named { Named { id, name: network.places[id].name } }

// These places, by name.
pub fn places(network: Network, ids: Set<Text>) -> List<Named> {
  var found = ids.keys().map(id => place(network, id))
  text_order.sort_by(edit found, it => it.name)
  found
}
