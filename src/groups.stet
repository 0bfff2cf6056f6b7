// Which two or three owners would connect a shelter that needs all of them.
import ./graph { Graph, Team, without }
import ./network { Network, Supposing }
import ./owner_order
import ./ranking
import ./state { State }

part proofs/groups

// The search gives up if its teams of any one size, times the graph's size, would pass this.
// README.md gives this limit.
const most_work = 100_000_000

// `figure` is how many more shelters they would connect.
pub data Group { team: Team, figure: Size }

pub data Groups {
  graph: Graph,
  ranked: List<Group>,  // every group that there is, highest first
  best: List<Int?>,     // for each place, where in `ranked` the group to advise is
}

// ## What a group is, and how groups rank

// A network and its owners, by name. A team has positions in that list.
pub data Roster { network: Network, owner_ids: List<Text> }

pub spec fn Roster.of(db: State, network: Network) -> Roster {
  Roster { network, owner_ids: owner_order.all(db) }
}

pub spec fn Roster.is_team(self, team: Team) -> Bool {
  (every owner in team { 0 <= owner < @owner_ids.size }) and team.strictly_sorted((a, b) => a < b)
}

pub spec fn Roster.members(self, team: Team) -> List<Text> {
  team.map(owner => @owner_ids.get(owner) else "")
}

pub spec fn Roster.gains(self, team: Team, id: Str) -> Bool {
  ranking.differs(@network, :yes_from(@members(team)), :today, id)
}

pub spec fn Roster.figure(self, team: Team) -> Int {
  ranking.count_difference(@network, :yes_from(@members(team)), :today)
}

pub spec fn Roster.needs_all(self, team: Team, id: Str) -> Bool {
  @gains(team, id) and every owner in team { not @gains(team.filter(it => it != owner), id) }
}

pub spec fn Roster.is_group(self, team: Team) -> Bool {
  @is_team(team)
    and 2 <= team.size <= 3
    and (every owner_id in @members(team) { ranking.is_open(@network, owner_id) })
    and any id: Text { @needs_all(team, id) }
}

pub spec fn Roster.ranks_above(self, one: Team, other: Team) -> Bool {
  lead = @figure(one) * other.size - @figure(other) * one.size
  if lead != 0 { return lead > 0 }
  if one.size != other.size { return one.size < other.size }
  one < other
}

// Of the groups that would connect a shelter, none is smaller, or as small and ranked above it.
pub spec fn Roster.is_best_for(self, team: Team, id: Str) -> Bool {
  @is_group(team) and @gains(team, id) and every other: Team {
    if @is_group(other) and @gains(other, id) and other.size <= team.size and other != team {
      other.size == team.size and @ranks_above(team, other)
    }
  }
}

// Every group, and nothing else, in order.
pub spec fn Roster.is_ranking(self, ranked: [Group]) -> Bool {
  (every group in ranked { @is_group(group.team) })
    and (every team: Team {
      if @is_group(team) {
        any group in ranked { group.team == team }
      }
    })
    and @is_in_order(ranked)
}

pub spec fn Roster.is_in_order(self, ranked: [Group]) -> Bool {
  every j in 0..ranked.size {
    every i in 0..j { @ranks_above(ranked[i].team, ranked[j].team) }
  }
}

pub spec fn roster_of(graph: Graph) -> Roster {
  Roster { network: graph.network, owner_ids: graph.owner_ids }
}

pub spec fn Groups.are_of(self, roster: Roster) -> Bool {
  identical(roster_of(@graph), roster)
    and roster.is_ranking(@ranked)
    and are_best(@best, @graph, @ranked)
}

// ## The search

// Returns none if there are too many to work out.
pub fn search(db: State, network: Network) -> Groups? {
  claim if result is some(found) { found.are_of(Roster.of(db, network)) }

  find(network, owner_order.all(db))
}

// `owner_ids` has every owner, by name. Returns none if there are too many teams to try.
fn find(network: Network, owner_ids: [Text], work_limit: Int = most_work) -> Groups? {
  proved require owner_ids.all_distinct(id => id)
  claim if result is some(found) { found.are_of(Roster { network, owner_ids }) }

  graph = Graph(network, owner_ids)
  most_teams = work_limit / max(graph.size(), 1)
  singles = try widen(graph, [[]], 0, most_teams)
  pairs = try widen(graph, singles, 1, most_teams)
  triples = try widen(graph, pairs, 2, most_teams)
  ranked = rank(graph, pairs + triples)
  best = best_for_each(graph, ranked)
  Groups { graph, ranked, best }
}

// The teams with one more member that are worth trying. A team only reaches somewhere new if one of
// them has a site that it takes all of the others to reach.
fn widen(graph: Graph, teams: [Team], size: Size, most_teams: Int) -> List<Team>? {
  proved require size < 3 and are_enough(teams, graph, size)
  claim if result is some(found) { are_enough(found, graph, size + 1) }

  var wider = Set<Team>()
  for done, team in teams {
    invariant every found in wider { graph.is_team(found) and found.size == size + 1 }
    invariant every i in 0..done {
      every other: Team {
        if grows_from(graph, other, teams[i]) { wider.has(other) }
      }
    }

    wider.extend(grown_from(graph, team))
    if wider.size > most_teams { return none }
  }

  prove every team: Team, at: Int {
    if team.size == size + 1 and graph.needs_all(team, at) { wider.has(team) }
  } by {
    has_a_parent(graph, teams, team, at)
  }

  wider.into_list()
}

fn grown_from(graph: Graph, team: Team) -> List<Team> {
  proved require graph.is_team(team)
  claim every it in result { graph.is_team(it) and it.size == team.size + 1 }
  claim every wider: Team {
    if grows_from(graph, wider, team) { result.has(wider) }
  }

  owners = graph.needing_all(team).filter_map(at => graph.stations[at].open_owner())
  newcomers = owners.filter(owner => not team.has(owner))
  prove every owner in newcomers { 0 <= owner < graph.owner_ids.size and not team.has(owner) }
  prove every at in 0..graph.stations.size {
    if graph.needs_all(team, at) and graph.stations[at] is :open(owner) and not team.has(owner) {
      newcomers.has(owner)
    }
  }

  newcomers.map(owner => joined_by(team, owner))
}

fn joined_by(team: [Int], owner: Int) -> Team {
  spec is_new = team.strictly_sorted((a, b) => a < b) and not team.has(owner)
  claim if is_new {
    is_joined(result, team, owner) and result.size == team.size + 1
  }

  claim every other: Team {
    if is_new and is_joined(other, team, owner) { other == result }
  } by {
    same_members_sorted(other, result, (a, b) => a < b)
  }

  (team + [owner]).sorted()
}

// Those of these teams that are groups, highest first.
fn rank(graph: Graph, teams: [Team]) -> List<Group> {
  spec roster = roster_of(graph)
  proved require teams.all_distinct(team => team)
  proved require every team in teams { graph.is_team(team) and 2 <= team.size <= 3 }
  proved require every team: Team, at: Int {
    if 2 <= team.size <= 3 and graph.needs_all(team, at) { teams.has(team) }
  }

  claim roster.is_ranking(result)

  var ranked = List<Group>()
  for done, team in teams {
    invariant every it in ranked {
      teams[..done].has(it.team)
        and roster.is_group(it.team)
        and it.figure == roster.figure(it.team)
    }

    invariant every tried in teams[..done] {
      if roster.is_group(tried) {
        any it in ranked { it.team == tried }
      }
    }

    if has_shelter_needing_all(graph, team) {
      ranked.push(Group { team, figure: figure_of(graph, team) })
    }
  }

  prove every team: Team {
    if roster.is_group(team) { teams.has(team) }
  } by {
    groups_match(graph, team)
  }

  sort(edit ranked, proof_only(roster))
  ranked
}

fn sort(edit ranked: List<Group>, roster: ProofOnly<Roster>) {
  proved require ranked.all_distinct(group => group.team)
  proved require every it in ranked {
    2 <= it.team.size <= 3 and it.figure == roster.figure(it.team)
  }

  claim is_permutation(ranked, old ranked) and roster.is_in_order(ranked)

  ranked.sort_by(group => (-group.sixths_each(), group.team.size, group.team[..]))
}

fn has_shelter_needing_all(graph: Graph, team: Team) -> Bool {
  proved require graph.is_team(team) and 2 <= team.size <= 3
  claim result == roster_of(graph).is_group(team) by { groups_match(graph, team) }

  graph.needing_all(team).any(at => graph.stations[at] is :shelter)
}

fn figure_of(graph: Graph, team: Team) -> Size {
  proved require graph.is_team(team) and team.size <= 3
  claim result == roster_of(graph).figure(team)

  gain = graph.gain(team)
  proof figures_match(graph, team, gain)
  gain.size
}

// The figure per owner, counted in sixths so that nothing is rounded.
fn Group.sixths_each(self) -> Int {
  if @team.size == 2 { @figure * 3 } else { @figure * 2 }
}

// ## The group to advise for each shelter

// The members of the smallest group that would connect a shelter, and of those the highest ranked.
pub fn Groups.best_for(self, id: Str) -> List<Text>? {
  spec roster = roster_of(@graph)
  claim if @are_of(roster) and result is some(owner_ids) {
    any team: Team {
      roster.is_best_for(team, id) and roster.members(team) == owner_ids
    }
  }

  claim if @are_of(roster) and result is none {
    every team: Team { not (roster.is_group(team) and roster.gains(team, id)) }
  }

  at = try @graph.place_ids.find(id)
  @graph.ids_of(@ranked[try @best[at]].team)
}

spec fn are_best(best: [Int?], graph: Graph, ranked: [Group]) -> Bool {
  best.size == graph.place_ids.size
    and every at in 0..best.size { is_best_of(ranked.size, best[at], graph, ranked, at) }
}

// Whether, of the first `count` groups, this is the first of the smallest that would gain a place.
spec fn is_best_of(count: Int, choice: Int?, graph: Graph, ranked: [Group], at: Int) -> Bool {
  require 0 <= count <= ranked.size

  (if choice is some(best) { 0 <= best < count and graph.gains(ranked[best].team, at) })
    and every i in 0..count {
      if graph.gains(ranked[i].team, at) {
        choice is some(best) and (ranked[best].team.size, best) <= (ranked[i].team.size, i)
      }
    }
}

fn best_for_each(graph: Graph, ranked: [Group]) -> List<Int?> {
  proved require every group in ranked { graph.is_team(group.team) }
  claim are_best(result, graph, ranked)

  var best: List<Int?> = List.filled(graph.place_ids.size, none)
  for position, group in ranked {
    invariant every at in 0..best.size { is_best_of(position, best[at], graph, ranked, at) }

    gain = graph.gain(group.team)
    for done, at in gain {
      invariant every other in 0..best.size {
        is_best_of(
          if gain[..done].has(other) { position + 1 } else { position },
          best[other],
          graph,
          ranked,
          other,
        )
      }

      if best[at] is some(earlier) and ranked[earlier].team.size <= group.team.size { continue }
      best[at] = position
    }
  }

  best
}
