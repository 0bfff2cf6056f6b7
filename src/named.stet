// How a place, an owner or a person is sent when the page only has to name it and link to it.
import ../share/spacing
import ./access
import ./network { Network, Supposing }
import ./ranking
import ./state { State }

pub data Named { key id: Text, name: Text }

pub fn owner(db: State, id: Str) -> Named {
  claim succeeds == (db.owners.row(id) is not none)
  claim if succeeds { result.id == id and db.owners.row(id)?.name == result.name }

  Named { id, name: access.owner(db, id).name }
}

pub fn place(network: Network, id: Str) -> Named { Named { id, name: network.places[id].name } }

// These places, by name.
pub fn places(network: Network, ids: Set<Text>) -> List<Named> {
  claim result.size == ids.size and result.all_distinct(it => it.id)
  claim every id: Text { has(result, id) == ids.has(id) }
  claim every it in result { network.places.get(it.id)?.name == it.name }

  var found = ids.keys().map(id => place(network, id))
  spacing.sort_by_name(edit found, it => it.name)
  found
}

pub spec fn has(list: [Named], id: Str) -> Bool {
  any it in list { it.id == id }
}

// `list` has each shelter that's connected in one case and not in the other, once and by its name.
pub spec fn is_difference(
  list: [Named],
  network: Network,
  given: Supposing,
  but_not: Supposing,
) -> Bool {
  list.all_distinct(it => it.id)
    and (every it in list { network.places.get(it.id)?.name == it.name })
    and every id: Text {
      has(list, id) == ranking.differs(network, given, but_not, id)
    }
}
