// The network with numbers in place of ids, for trying thousands of sets of owners in one request.
import ./network { Network, Supposing }
import ./positions
import ./rows { Kind, headquarters_id }

part proofs/graph

// Some owners, by their positions in `Graph.owner_ids`, lowest first.
pub type Team = List<Int>

// What a place is to the search. A site is open if it's neither confirmed nor refused.
pub type Station = host | open(owner: Int) | shelter | other

pub fn Station.open_owner(self) -> Int? {
  if self is :open(owner) { owner } else { none }
}

// A place is given by its position in `place_ids`.
pub type Graph {
  pub readonly owner_ids: List<Text>,
  pub readonly place_ids: List<Text>,
  pub readonly stations: List<Station>,
  neighbors: List<List<Int>>,
  today: List<Bool>,    // whether each place is connected
  frontier: List<Int>,  // the open sites that are
  pub readonly network: ProofOnly<Network>,
}
  claim @owner_ids.all_distinct(id => id) and @place_ids.all_distinct(id => id)
  claim every id: Text { @place_ids.has(id) == @network.places.has(id) }
  claim @stations.size == @place_ids.size
    and @neighbors.size == @place_ids.size
    and @today.size == @place_ids.size
  claim every at, station in @stations {
    station.fits(@network.places.get(@place_ids[at])?.kind, @owner_ids)
  }
  claim every at, others in @neighbors {
    are_neighbors(others, @network, @place_ids, @place_ids[at])
  }
  claim every at, id in @place_ids { @today[at] == @network.is_connected(:today, id) }
  claim every at: Int {
    @frontier.has(at) == (0 <= at < @stations.size and @today[at] and @stations[at] is :open(_))
  }

// ## What the numbers stand for

pub spec fn Station.fits(self, kind: Kind?, owner_ids: [Text]) -> Bool {
  match kind {
    some(:shelter) => self is :shelter
    some(:site(_, :confirmed)) => self is :host
    some(:site(id, :not_asked | :considering | :agreed)) =>
      self is :open(owner) and 0 <= owner < owner_ids.size and owner_ids[owner] == id
    else => self is :other
  }
}

spec fn are_neighbors(others: [Int], network: Network, place_ids: [Text], id: Str) -> Bool {
  every at: Int {
    others.has(at) == (0 <= at < place_ids.size and network.are_linked(id, place_ids[at]))
  }
}

pub spec fn Graph.is_team(self, team: Team) -> Bool {
  (every owner in team { 0 <= owner < @owner_ids.size }) and team.strictly_sorted((a, b) => a < b)
}

pub spec fn Graph.members(self, team: Team) -> List<Text> {
  team.map(owner => @owner_ids.get(owner) else "")
}

pub spec fn Graph.reaches(self, team: Team, at: Int) -> Bool {
  @is_team(team)
    and 0 <= at < @place_ids.size
    and @network.is_connected(:yes_from(@members(team)), @place_ids[at])
}

pub spec fn Graph.gains(self, team: Team, at: Int) -> Bool {
  @reaches(team, at)
    and @stations[at] is :shelter
    and not @network.is_connected(:today, @place_ids[at])
}

pub spec fn Graph.needs_all(self, team: Team, at: Int) -> Bool {
  @reaches(team, at) and every owner in team { not @reaches(without(team, owner), at) }
}

// ## Working it out

pub fn Graph.new(network: Network, owner_ids: [Text]) -> Graph {
  proved require owner_ids.all_distinct(id => id)
  claim result.owner_ids == owner_ids and identical(result.network, network)

  place_ids = network.places.keys()
  (places, owners) = (positions.of(place_ids), positions.of(owner_ids))
  routes = network.routes(:today)
  stations = place_ids.map(id => station_of(network.places[id].kind, owners))
  neighbors = place_ids.map(id => neighbors_of(network, places, id))
  today = place_ids.map(id => routes.has(id))
  frontier = positions_where(place_ids.size, at => today[at] and stations[at] is :open(_))
  Graph { owner_ids, place_ids, stations, neighbors, today, frontier, network: proof_only(network) }
}

fn neighbors_of(network: Network, places: Map<Text, Int>, id: Str) -> List<Int> {
  spec ids = network.places.keys()
  claim if positions.are_of(places, ids) { are_neighbors(result, network, ids, id) }

  network.neighbors_of(id).filter_map(it => places.get(it))
}

fn station_of(kind: Kind, owners: Map<Text, Int>) -> Station {
  match kind {
    :shelter => :shelter
    :site(_, :confirmed) => :host
    :site(owner_id, stage) if not stage.is_refused() => :open(owners[owner_id])
    else => :other
  }
}

// How many places and working links there are, which bounds the work of trying one team.
pub fn Graph.size(self) -> Int { @place_ids.size + @neighbors.sum(it => Int(it.size)) / 2 }

pub fn Graph.ids_of(self, team: Team) -> List<Text> {
  claim result == @members(team)

  team.map(owner => @owner_ids[owner])
}

// Whether each place would be connected if this team said yes. It goes on from where today ends.
fn Graph.reach(self, team: Team) -> List<Bool> {
  proved require @is_team(team)
  claim result.size == @place_ids.size
  claim every at in 0..result.size { result[at] == @reaches(team, at) }

  proof @starts_from_today(team)
  proof @today_is_followed()
  var found = copy @today, waiting = @frontier.filter(at => @is_host(team, at))
  while waiting.pop() is some(at) {
    invariant @is_partway(team, found, waiting)
    invariant every other in 0..found.size {
      waiting.has(other) or @is_followed(team, found, other)
    }

    proof @reaches_neighbors(team, at)
    for done, next in @neighbors[at] {
      invariant @is_partway(team, found, waiting)
      invariant every other in 0..found.size {
        other == at or waiting.has(other) or @is_followed(team, found, other)
      }

      invariant every other in @neighbors[at][..done] { found[other] }

      if found[next] { continue }
      found[next] = true
      if @is_host(team, next) { waiting.push(next) }
    }
  }

  proof @misses_nothing(team, found)
  found
}

fn Graph.is_host(self, team: Team, at: Int) -> Bool {
  @stations[at] is :host or (@stations[at] is :open(owner) and team.has(owner))
}

// The shelters, cut off today, that this team would connect.
pub fn Graph.gain(self, team: Team) -> List<Int> {
  proved require @is_team(team)
  claim every at: Int { result.has(at) == @gains(team, at) }
  claim result.all_distinct(at => at)

  found = @reach(team)
  positions_where(found.size, at => found[at] and not @today[at] and @stations[at] is :shelter)
}

// The places that this team would reach, but not if any one of them were left out.
pub fn Graph.needing_all(self, team: Team) -> List<Int> {
  proved require @is_team(team)
  claim every at: Int { result.has(at) == @needs_all(team, at) }

  found = @reach(team)
  var places = positions_where(found.size, at => found[at])
  for done, owner in team {
    invariant every at: Int {
      places.has(at)
        == (@reaches(team, at)
          and every other in team[..done] { not @reaches(without(team, other), at) })
    }

    by_the_rest = @reach(without(team, owner))
    places.retain(at => not by_the_rest[at])
  }

  places
}

pub fn without(team: Team, owner: Int) -> Team { team.filter(it => it != owner) }

fn positions_where(count: Int, is_wanted: fn(Int) -> Bool) -> List<Int> {
  claim every at: Int { result.has(at) == (0 <= at < count and is_wanted(at)) }
  claim result.all_distinct(at => at)

  var found = List<Int>()
  for at in 0..count {
    if is_wanted(at) { found.push(at) }
  }

  found
}
