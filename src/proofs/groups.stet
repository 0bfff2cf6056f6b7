part of groups

// ## Why the search tries every group

// They're distinct teams of this size, and include each one that some place needs all of.
spec fn are_enough(teams: [Team], graph: Graph, size: Int) -> Bool {
  teams.all_distinct(team => team)
    and (every team in teams { graph.is_team(team) and team.size == size })
    and every team: Team, at: Int {
      if team.size == size and graph.needs_all(team, at) { teams.has(team) }
    }
}

spec fn is_joined(wider: Team, team: [Int], owner: Int) -> Bool {
  wider.strictly_sorted((a, b) => a < b)
    and every it: Int { wider.has(it) == (team.has(it) or it == owner) }
}

spec fn grows_from(graph: Graph, wider: Team, team: Team) -> Bool {
  any at in 0..graph.stations.size {
    graph.needs_all(team, at)
      and graph.stations[at] is :open(owner)
      and not team.has(owner)
      and is_joined(wider, team, owner)
  }
}

proof fn has_a_parent(graph: Graph, teams: [Team], team: Team, goal: Int) {
  require 1 <= team.size <= 3 and are_enough(teams, graph, team.size - 1)
  require graph.needs_all(team, goal)
  claim any smaller in teams { grows_from(graph, team, smaller) }

  graph.grows_from_smaller(team, goal)
  prove every at in 0..graph.stations.size {
    if graph.is_last_step(team, at) {
      any smaller in teams { grows_from(graph, team, smaller) }
    }
  } by {
    if graph.stations[at] is :open(owner) {
      rest = without(team, owner)
      prove rest.size == team.size - 1
      prove teams.has(rest)
      prove is_joined(team, rest, owner)
      prove grows_from(graph, team, rest)
    }
  }
}

// ## Why the graph's groups and figures are the roster's

proof fn groups_match(graph: Graph, team: Team) {
  require graph.is_team(team) and 2 <= team.size <= 3
  claim roster_of(graph).is_group(team) == any at in 0..graph.stations.size {
    graph.stations[at] is :shelter and graph.needs_all(team, at)
  }

  roster = roster_of(graph)
  graph.network.more_hosts_connect_more(:today, :yes_from(graph.members(without(team, team[0]))))
  prove every at, id in graph.place_ids {
    roster.needs_all(team, id) == (graph.stations[at] is :shelter and graph.needs_all(team, at))
  }

  prove every owner in team {
    if not ranking.is_open(graph.network, graph.owner_ids[owner]) {
      every at: Int { not graph.needs_all(team, at) }
    }
  } by {
    roster.closed_owner_adds_nothing(team, owner)
  }
}

// An owner who isn't open adds no host.
pub proof fn Roster.closed_owner_adds_nothing(self, team: Team, owner: Int) {
  require @is_team(team) and team.size <= 3 and team.has(owner)
  require not ranking.is_open(@network, @owner_ids[owner])
  claim every id: Text {
    if @network.is_connected(:yes_from(@members(team)), id) {
      @network.is_connected(:yes_from(@members(team.filter(it => it != owner))), id)
    }
  }

  (all, rest) = (@members(team), @members(team.filter(it => it != owner)))
  prove every id in all { id == @owner_ids[owner] or rest.has(id) }

  // So the rest have every host that the whole team has.
  @network.more_hosts_connect_more(:yes_from(all), :yes_from(rest))
}

proof fn figures_match(graph: Graph, team: Team, gain: [Int]) {
  require graph.is_team(team) and team.size <= 3 and gain.all_distinct(at => at)
  require every at: Int { gain.has(at) == graph.gains(team, at) }
  claim gain.size == roster_of(graph).figure(team)

  yes = Supposing.yes_from(graph.members(team))
  found = gain.map(at => graph.place_ids.get(at) else "")
  wanted = graph.network.places.keys().filter(id => ranking.differs(graph.network, yes, :today, id))
  prove every at, id in graph.place_ids { graph.gains(team, at) == wanted.has(id) }
  pigeonhole(found, id => id, wanted)
  pigeonhole(wanted, id => id, found)
}
