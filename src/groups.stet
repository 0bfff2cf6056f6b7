// Which two or three owners would connect a shelter that needs all of them.
import ./graph { Graph, Team }
import ./network { Network }

// The search gives up if its teams of any one size, times the graph's size, would pass this.
// README.md gives this limit.
const most_work = 100_000_000

// `figure` is how many more shelters they would connect.
pub data Group { team: Team, figure: Int }

pub data Groups {
  graph: Graph,
  ranked: List<Group>,  // every group that there is, highest first
  best: List<Int?>,     // for each place, where in `ranked` the group to advise is
}

// `owner_ids` has every owner, by name. Returns none if there are too many teams to try.
pub fn find(network: Network, owner_ids: [Text], work_limit: Int = most_work) -> Groups? {
  graph = Graph(network, owner_ids)
  most_teams = work_limit / max(graph.size(), 1)
  singles = try widen(graph, [[]], most_teams)
  pairs = try widen(graph, singles, most_teams)
  triples = try widen(graph, pairs, most_teams)
  var ranked = (pairs + triples).filter_map(team => as_group(graph, team))
  ranked.sort_by(group => (-group.sixths_each(), group.team.size, group.team[..]))
  best = best_for_each(graph, ranked)
  Groups { graph, ranked, best }
}

// The teams with one more member that are worth trying. A team only reaches somewhere new if one of
// them has a site that it takes all of the others to reach.
fn widen(graph: Graph, teams: [Team], most_teams: Int) -> List<Team>? {
  var wider = Set<Team>()
  for team in teams {
    for at in graph.needing_all(team) {
      if graph.parts[at] is :open(owner) and not team.has(owner) {
        wider.add(joined_by(team, owner))
      }
    }

    if wider.size > most_teams { return none }
  }

  wider.into_list()
}

fn joined_by(team: [Int], owner: Int) -> Team { (team + [owner]).sorted() }

fn as_group(graph: Graph, team: Team) -> Group? {
  if not graph.needing_all(team).any(at => graph.parts[at] is :shelter) { return none }
  Group { team, figure: graph.gain(team).size }
}

// The figure per owner, counted in sixths so that nothing is rounded.
fn Group.sixths_each(self) -> Int {
  if @team.size == 2 { @figure * 3 } else { @figure * 2 }
}

// The members of the smallest group that would connect a shelter, and of those the highest ranked.
pub fn Groups.best_for(self, id: Str) -> List<Text>? {
  at = try @graph.place_ids.find(id)
  @graph.ids_of(@ranked[try @best[at]].team)
}

fn best_for_each(graph: Graph, ranked: [Group]) -> List<Int?> {
  var best: List<Int?> = List.filled(graph.place_ids.size, none)
  for rank, group in ranked {
    for at in graph.gain(group.team) {
      if best[at] is some(earlier) and ranked[earlier].team.size <= group.team.size { continue }
      best[at] = rank
    }
  }

  best
}
