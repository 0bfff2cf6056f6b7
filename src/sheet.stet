// The sheet that's taken on visits to a plan's owners: whom to call, and where to go.
import server/backend { User }
import ./answers { Site, Standing }
import ./groups
import ./named { Named }
import ./network { Network }
import ./owners { Profile }
import ./ranking
import ./state { State }

// `sites` has just the owner's open ones, by name.
pub data Visit { owner: Profile, sites: List<Site> }

// `shelters` are those that the plan would connect. Both lists are by name.
pub data Sheet { shelters: List<Named>, visits: List<Visit> }

// `plan` has owners' ids, and may repeat one, or have one who has been removed.
export query get(_user: User, db: State, plan: List<Text>) -> Sheet {
  network = Network(db)
  wanted = Set.of(plan)
  Sheet {
    shelters: named.places(network, ranking.difference(network, :yes_from(plan), :today)),
    visits: groups.owners_by_name(db).filter(id => wanted.has(id)).map(id => Visit(db, id)),
  }
}

fn Visit.new(db: State, id: Str) -> Visit {
  Visit {
    owner: Profile(db, id),
    sites: Standing(db, id).sites.filter(site => site.stage.is_open()),
  }
}
