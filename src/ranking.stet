// Whose permission would connect the most shelters that are still cut off.
import ./network { Network, Supposing }

pub spec fn is_shelter_connected(network: Network, supposing: Supposing, id: Str) -> Bool {
  network.places.get(id)?.kind == :shelter and network.is_connected(supposing, id)
}

pub fn connected_shelters(network: Network, supposing: Supposing) -> Set<Text> {
  claim every id: Text {
    result.has(id) == is_shelter_connected(network, supposing, id)
  }

  Set.of(network.routes(supposing).keys().filter(id => network.places.get(id)?.kind == :shelter))
}

pub fn count_connected(network: Network) -> Int {
  claim result == network.places.keys().count(id => is_shelter_connected(network, :today, id))

  found = connected_shelters(network, :today)
  proof has_same_size(
    found,
    network.places.keys().filter(id => is_shelter_connected(network, :today, id)),
  )
  found.size
}

proof fn has_same_size(set: Set<Text>, list: [Text]) {
  require list.all_distinct(id => id)
    and (every id in list { set.has(id) })
    and every id in set { list.has(id) }
  claim set.size == list.size

  pigeonhole(set.keys(), id => id, list)
  pigeonhole(list, id => id, set.keys())
}

// Whether a shelter is connected in one case and not in the other.
pub spec fn differs(network: Network, given: Supposing, but_not: Supposing, id: Str) -> Bool {
  is_shelter_connected(network, given, id) and not is_shelter_connected(network, but_not, id)
}

pub spec fn count_difference(network: Network, given: Supposing, but_not: Supposing) -> Int {
  network.places.keys().count(id => differs(network, given, but_not, id))
}

pub fn difference(network: Network, given: Supposing, but_not: Supposing) -> Set<Text> {
  claim every id: Text { result.has(id) == differs(network, given, but_not, id) }
  claim result.size == count_difference(network, given, but_not)

  left_out = connected_shelters(network, but_not)
  found = Set.of(connected_shelters(network, given).keys().filter(id => not left_out.has(id)))
  prove every id: Text { found.has(id) == differs(network, given, but_not, id) }
  prove every id in found {
    network.places.has(id)
      and network.places.keys().has(id)
      and differs(network, given, but_not, id)
  }

  proof has_same_size(
    found,
    network.places.keys().filter(id => differs(network, given, but_not, id)),
  )
  found
}

pub fn is_undecided(network: Network, owner_id: Str) -> Bool {
  claim result == any _, place in network.places {
    place.kind == :site(owner_id, :not_asked) or place.kind == :site(owner_id, :considering)
  }

  network.places.any((_, place) => {
    place.kind is :site(owner, stage) and owner == owner_id and stage.is_undecided()
  })
}

// Whether any of their sites could still become a host.
pub fn is_open(network: Network, owner_id: Str) -> Bool {
  claim result
    == (is_undecided(network, owner_id)
      or any _, place in network.places { place.kind == :site(owner_id, :agreed) })

  network.places.any((_, place) => {
    place.kind is :site(owner, :not_asked | :considering | :agreed) and owner == owner_id
  })
}

// An undecided owner, and the shelters that their yes alone would connect.
pub data Prospect { owner_id: Text, shelter_ids: Set<Text> }

// Ranks those of `owner_ids` who are undecided. Owners who tie keep their order.
pub fn rank(network: Network, owner_ids: [Text]) -> List<Prospect> {
  claim is_permutation(
    result.map(it => it.owner_id),
    owner_ids.filter(id => is_undecided(network, id)),
  )
  claim if owner_ids.all_distinct(id => id) { result.all_distinct(it => it.owner_id) }
  claim every id: Text {
    result.any(it => it.owner_id == id) == (owner_ids.has(id) and is_undecided(network, id))
  }

  claim every prospect in result {
    every id: Text {
      prospect.shelter_ids.has(id)
        == (is_shelter_connected(network, :yes_from([prospect.owner_id]), id)
          and not is_shelter_connected(network, :today, id))
    }
  }

  claim every prospect in result {
    prospect.shelter_ids.size == count_difference(network, :yes_from([prospect.owner_id]), :today)
  }

  claim every i in 1..result.size { result[i - 1].shelter_ids.size >= result[i].shelter_ids.size }

  undecided = owner_ids.filter(id => is_undecided(network, id))
  var prospects = undecided.map(owner_id => {
    Prospect { owner_id, shelter_ids: difference(network, :yes_from([owner_id]), :today) }
  })

  prospects.sort_by(prospect => -prospect.shelter_ids.size)
  prospects
}
