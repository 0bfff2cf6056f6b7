// The sheet that's taken on visits to a plan's owners: whom to call, and where to go.
import time
import server/backend { User }
import ./answers { Site, Standing }
import ./groups
import ./history
import ./named { Named }
import ./network { Network }
import ./owners { Details, Profile }
import ./ranking
import ./state { State }

// `date` is in the network's time zone.
pub data DatedNote { text: Text, date: time.Date, author: Text }

pub data Confidential { contact: Details, latest_note: DatedNote? }

// `sites` has just the owner's open ones, by name. `confidential` is none for a volunteer who isn't
// assigned to this owner.
pub data Visit { owner: Profile, sites: List<Site>, confidential: Confidential? }

// `shelters` are those that the plan would connect. Both lists are by name.
pub data Sheet { shelters: List<Named>, visits: List<Visit> }

// `plan` has owners' ids, and may repeat one, or have one who has been removed.
export query get(user: User, db: State, plan: List<Text>) -> Sheet {
  network = Network(db)
  wanted = Set.of(plan)
  Sheet {
    shelters: named.places(network, ranking.difference(network, :yes_from(plan), :today)),
    visits: groups.owners_by_name(db).filter(id => wanted.has(id)).map(id => Visit(db, user, id)),
  }
}

fn Visit.new(db: State, user: User, id: Str) -> Visit {
  Visit {
    owner: Profile(db, id),
    sites: Standing(db, id).sites.filter(site => site.stage.is_open()),
    confidential: confidential_for(db, user, id),
  }
}

fn confidential_for(db: State, user: User, id: Str) -> Confidential? {
  contact = try owners.details_for(db, user, id)
  Confidential { contact, latest_note: latest_note(db, user, id) }
}

fn latest_note(db: State, user: User, id: Str) -> DatedNote? {
  log = history.of_owner(db, user, id)
  item = try log.first_where(it => it.note is not none)
  DatedNote { text: try item.note, date: db.today(item.at), author: item.author }
}
