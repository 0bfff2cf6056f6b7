// The top of the ranking of groups, as a screen shows it.
import ./graph { Graph }
import ./groups { Group, Groups }
import ./named { Named }
import ./network { Network }
import ./owners { Profile }
import ./ranking
import ./state { State }

pub data Member { profile: Profile, has_said_yes: Bool }

// Both lists are by name, and `shelters` is the group's whole gain.
pub data ListedGroup { members: List<Member>, shelters: List<Named> }

pub type Shortlist =
  | first(groups: List<ListedGroup>, has_more: Bool)
  | too_many  // to work out

// Returns none if there are too many.
pub fn search(db: State, network: Network) -> Groups? {
  groups.find(network, owners.profiles(db).map(it => it.id))
}

pub fn of_everyone(db: State, network: Network, found: Groups?, count: Size) -> Shortlist {
  all = found else return :too_many
  first_of(db, network, all.graph, all.ranked, count)
}

// The first groups that this owner is in.
pub fn of_owner(db: State, network: Network, id: Str, count: Size) -> Shortlist {
  if not ranking.is_open(network, id) { return :first([], false) }
  all = search(db, network) else return :too_many
  theirs = all.ranked.filter(group => all.graph.ids_of(group.team).has(id))
  first_of(db, network, all.graph, theirs, count)
}

fn first_of(db: State, network: Network, graph: Graph, ranked: [Group], count: Size) -> Shortlist {
  shown = ranked[..min(count, ranked.size)]
  :first(shown.map(it => ListedGroup(db, network, graph.ids_of(it.team))), ranked.size > count)
}

fn ListedGroup.new(db: State, network: Network, owner_ids: List<Text>) -> ListedGroup {
  ListedGroup {
    members: owner_ids.map(id => {
      Member { profile: Profile(db, id), has_said_yes: not ranking.is_undecided(network, id) }
    }),
    shelters: named.places(network, ranking.difference(network, :yes_from(owner_ids), :today)),
  }
}
