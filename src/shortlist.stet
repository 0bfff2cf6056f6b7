// The top of the ranking of groups, as a screen shows it.
import ./graph { Graph, Team }
import ./groups { Group, Groups, Roster }
import ./named { Named }
import ./network { Network }
import ./owners { Profile }
import ./ranking
import ./state { State }

pub data Member { profile: Profile, has_said_yes: Bool }

// Both lists are by name, and `shelters` is the group's whole gain.
pub data ListedGroup { members: List<Member>, shelters: List<Named> }

pub type Shortlist =
  | first(groups: List<ListedGroup>, has_more: Bool)
  | too_many  // to work out

// ## What a list promises

// These are the first `count` groups, of everyone's or of one owner's, and none is passed over.
pub spec fn Shortlist.is_top(self, count: Int, roster: Roster, owner_id: Text?) -> Bool {
  :first(listed, has_more) = self else return true
  (every it in listed { it.is_true(roster) })
    and are_top(listed.map(it => it.team(roster)), has_more, count, roster, owner_id)
}

spec fn are_top(
  teams: [Team],
  has_more: Bool,
  count: Int,
  roster: Roster,
  owner_id: Text?,
) -> Bool {
  (if has_more { teams.size == count } else { teams.size <= count })
    and (every team in teams { belongs(team, roster, owner_id) })
    and (every j in 0..teams.size {
      every i in 0..j { roster.ranks_above(teams[i], teams[j]) }
    })
    and (if has_more {
      any other: Team { belongs(other, roster, owner_id) and not teams.has(other) }
    })
    and every other: Team {
      if belongs(other, roster, owner_id) and not teams.has(other) {
        has_more and every team in teams { roster.ranks_above(team, other) }
      }
    }
}

spec fn belongs(team: Team, roster: Roster, owner_id: Text?) -> Bool {
  roster.is_group(team) and if owner_id is some(id) { roster.members(team).has(id) }
}

spec fn ListedGroup.team(self, roster: Roster) -> Team {
  @members.map(it => roster.owner_ids.find(it.profile.id) else -1)
}

// It has exactly its members' gain, and marks just those who aren't undecided.
spec fn ListedGroup.is_true(self, roster: Roster) -> Bool {
  named.is_difference(
    @shelters,
    roster.network,
    :yes_from(@members.map(it => it.profile.id)),
    :today,
  )
    and every it in @members {
      it.has_said_yes != ranking.is_undecided(roster.network, it.profile.id)
    }
}

// ## Making one

pub fn of_everyone(db: State, network: Network, found: Groups?, count: Size) -> Shortlist {
  proved require if found is some(all) { all.are_of(Roster.of(db, network)) }
  claim if succeeds { result.is_top(count, Roster.of(db, network), none) }

  all = found else return :too_many
  first_of(db, network, all, none, count)
}

// The first groups that this owner is in.
pub fn of_owner(db: State, network: Network, id: Str, count: Size) -> Shortlist {
  claim if succeeds { result.is_top(count, Roster.of(db, network), id) }

  if not ranking.is_open(network, id) { return :first([], false) }
  all = groups.search(db, network) else return :too_many
  first_of(db, network, all, id, count)
}

fn first_of(db: State, network: Network, all: Groups, owner_id: Text?, count: Size) -> Shortlist {
  spec roster = groups.roster_of(all.graph)
  proved require all.are_of(roster) and identical(roster.network, network)
  claim if succeeds { result.is_top(count, roster, owner_id) }

  (teams, has_more) = first_teams(all, owner_id, count)
  listed = teams.map(team => ListedGroup(db, network, all.graph, team))
  prove listed.map(it => it.team(roster)) == teams
  :first(listed, has_more)
}

// Also returns whether there are more.
fn first_teams(all: Groups, owner_id: Text?, count: Size) -> (List<Team>, Bool) {
  spec roster = groups.roster_of(all.graph)
  proved require roster.is_ranking(all.ranked)
  claim are_top(result.0, result.1, count, roster, owner_id)

  var teams = List<Team>()
  for done, group in all.ranked {
    invariant teams.size <= count and every team in teams { belongs(team, roster, owner_id) }
    invariant every j in 0..teams.size {
      every i in 0..j { roster.ranks_above(teams[i], teams[j]) }
    }

    invariant every i in 0..done {
      if belongs(all.ranked[i].team, roster, owner_id) { teams.has(all.ranked[i].team) }
    }

    invariant every i in done..all.ranked.size {
      every team in teams { roster.ranks_above(team, all.ranked[i].team) }
    }

    if owner_id is some(id) and not all.graph.ids_of(group.team).has(id) { continue }
    if teams.size == count { return (teams, true) }
    teams.push(group.team)
  }

  (teams, false)
}

fn ListedGroup.new(db: State, network: Network, graph: Graph, team: Team) -> ListedGroup {
  spec roster = groups.roster_of(graph)
  claim if succeeds and graph.is_team(team) and identical(roster.network, network) {
    result.team(roster) == team and result.is_true(roster)
  }

  owner_ids = graph.ids_of(team)
  ListedGroup {
    members: owner_ids.map(id => {
      Member { profile: Profile(db, id), has_said_yes: not ranking.is_undecided(network, id) }
    }),
    shelters: named.places(network, ranking.difference(network, :yes_from(owner_ids), :today)),
  }
}
