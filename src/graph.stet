// The network with numbers in place of ids, for trying thousands of sets of owners in one request.
import ./network { Network }
import ./rows { Kind }

// Some owners, by their positions in `Graph.owner_ids`, lowest first.
pub type Team = List<Int>

// A site is open if it's neither confirmed nor refused.
pub type Part = host | open(owner: Int) | shelter | other

// A place is given by its position in `place_ids`.
pub type Graph {
  pub readonly owner_ids: List<Text>,
  pub readonly place_ids: List<Text>,
  pub readonly parts: List<Part>,
  neighbors: List<List<Int>>,
  today: List<Bool>,    // whether each place is connected
  frontier: List<Int>,  // the open sites that are
}

pub fn Graph.new(network: Network, owner_ids: [Text]) -> Graph {
  place_ids = network.places.keys()
  (places, owners) = (positions_of(place_ids), positions_of(owner_ids))
  routes = network.routes(:today)
  parts = place_ids.map(id => part_of(network.places[id].kind, owners))
  neighbors = place_ids.map(id => network.neighbors_of(id).filter_map(it => places.get(it)))
  today = place_ids.map(id => routes.has(id))
  frontier = positions_where(place_ids.size, at => today[at] and parts[at] is :open(_))
  Graph { owner_ids, place_ids, parts, neighbors, today, frontier }
}

fn part_of(kind: Kind, owners: Map<Text, Int>) -> Part {
  match kind {
    :shelter => :shelter
    :site(_, :confirmed) => :host
    :site(owner_id, stage) if not stage.is_refused() => :open(owners[owner_id])
    else => :other
  }
}

// How many places and working links there are, which bounds the work of trying one team.
pub fn Graph.size(self) -> Int { @place_ids.size + @neighbors.sum(it => Int(it.size)) / 2 }

pub fn Graph.ids_of(self, team: Team) -> List<Text> { team.map(owner => @owner_ids[owner]) }

// Whether each place would be connected if this team said yes. It goes on from where today ends.
fn Graph.reach(self, team: Team) -> List<Bool> {
  var found = copy @today, waiting = @frontier.filter(at => @is_host(team, at))
  while waiting.pop() is some(at) {
    for next in @neighbors[at] {
      if found[next] { continue }
      found[next] = true
      if @is_host(team, next) { waiting.push(next) }
    }
  }

  found
}

fn Graph.is_host(self, team: Team, at: Int) -> Bool {
  @parts[at] is :host or (@parts[at] is :open(owner) and team.has(owner))
}

// The shelters, cut off today, that this team would connect.
pub fn Graph.gain(self, team: Team) -> List<Int> {
  found = @reach(team)
  positions_where(found.size, at => found[at] and not @today[at] and @parts[at] is :shelter)
}

// The places that this team would reach, but not if any one of them were left out.
pub fn Graph.needing_all(self, team: Team) -> List<Int> {
  found = @reach(team)
  var places = positions_where(found.size, at => found[at])
  for owner in team {
    by_the_rest = @reach(without(team, owner))
    places.retain(at => not by_the_rest[at])
  }

  places
}

fn without(team: Team, owner: Int) -> Team { team.filter(it => it != owner) }

fn positions_of(ids: [Text]) -> Map<Text, Int> {
  var positions = Map<Text, Int>()
  for at, id in ids { positions[id] = at }
  positions
}

fn positions_where(count: Int, is_wanted: fn(Int) -> Bool) -> List<Int> {
  var positions = List<Int>()
  for at in 0..count {
    if is_wanted(at) { positions.push(at) }
  }

  positions
}
