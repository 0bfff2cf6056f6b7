// The sheet that's taken on visits to a plan's owners: whom to call, and where to go.
import time
import server/backend { User }
import ./access
import ./account
import ./answers { Site, Standing }
import ./diagram
import ./history
import ./named { Named }
import ./network { Network }
import ./owner_order
import ./owners { Profile }
import ./ranking
import ./rows { Contact }
import ./state { State }

// `date` is in the network's time zone.
pub data DatedNote { text: Text, date: time.Date, author: Text }

pub data Confidential { person: Text, phone: Text, email: Text, latest_note: DatedNote? }

// `sites` has just the owner's open ones, by name. `confidential` is none for a volunteer who isn't
// assigned to this owner.
pub data Visit { owner: Profile, sites: List<Site>, confidential: Confidential? }

// `shelters` are those that the plan would connect. Both lists are by name.
pub data Sheet { shelters: List<Named>, visits: List<Visit> }

// `plan` has owners' ids, and may repeat one, or have one who has been removed.
export query get(user: User, db: State, plan: List<Text>) -> Sheet {
  spec book = Network(db)
  claim if succeeds { has_each_owner(result.visits, db, plan) }
  claim if succeeds {
    named.is_difference(result.shelters, book, :yes_from(plan), :today)
  }

  claim if succeeds {
    every visit in result.visits { has_open_sites(visit, db) }
  }

  // Nobody is sent to a roof that's already a host, or that its owner has said no to.
  claim if succeeds {
    every visit in result.visits {
      every site in visit.sites {
        db.places.row(site.id)?.kind is not some(:site(_, :confirmed | :declined | :withdrawn))
      }
    }
  }

  network = Network(db)
  visits = public_visits(db, plan)
  Sheet {
    shelters: named.places(network, ranking.difference(network, :yes_from(plan), :today)),
    visits: visits.map(it => Visit { ..it, confidential: confidential_for(db, user, it.owner.id) }),
  }
}

// ## What the sheet promises

// Each of the plan's owners who is still in the book has one entry, and nobody else has any.
spec fn has_each_owner(visits: [Visit], db: State, plan: [Text]) -> Bool {
  visits.all_distinct(it => it.owner.id)
    and (every it in visits { db.owners.row(it.owner.id)?.name == it.owner.name })
    and every id: Text {
      visits.any(it => it.owner.id == id) == (plan.has(id) and db.owners.row(id) is not none)
    }
}

// Each of the owner's open sites is listed once, as it's saved, and no other site is.
spec fn has_open_sites(visit: Visit, db: State) -> Bool {
  visit.sites.all_distinct(site => site.id)
    and (every site in visit.sites { answers.is_saved(db, visit.owner.id, site) })
    and every id: Text {
      visit.sites.any(site => site.id == id)
        == (db.places.row(id)?.kind is some(:site(owner_id, :not_asked | :considering | :agreed))
          and owner_id == visit.owner.id)
    }
}

// Nothing calls this. It proves that a sheet has just the shelters that the diagram marks as
// gained.
pub fn matches_diagram(user: User, db: State, plan: List<Text>, id: Text) -> Bool {
  claim if succeeds { result }

  is_listed = get(user, db, plan).shelters.any(it => it.id == id)
  nodes = diagram.get(user, db, :yes_from(plan)).nodes
  is_listed == nodes.any(node => node.id == id and node.kind is :shelter and node.signal is :gained)
}

// ## What every volunteer may see

// What's confidential is added afterward, so that privacy.stet needn't look inside this.
fn public_visits(db: State, plan: [Text]) -> List<Visit> {
  owner_order.among(db, plan).map(id => Visit(db, id))
}

fn Visit.new(db: State, id: Str) -> Visit {
  claim if succeeds {
    result.owner.id == id and db.owners.row(id)?.name == result.owner.name
  }

  claim if succeeds { has_open_sites(result, db) }

  Visit {
    owner: Profile(db, id),
    sites: Standing(db, id).sites.filter(site => site.stage.is_open()),
    confidential: none,
  }
}

// ## What only an owner's volunteer and the coordinators may see

pub fn confidential_for(db: State, user: User, id: Str) -> Confidential? {
  Contact { person, phone, email } = try access.confidential(db, user, try db.contacts.get(id))
  Confidential { person, phone, email, latest_note: latest_note(db, user, id) }
}

fn latest_note(db: State, user: User, id: Str) -> DatedNote? {
  log = db.log.all().under(id).to_list()
  notes = log.map(((key, _)) => history.note_for(db, user, key))
  at = try notes.find_last_where(note => note is not none)
  entry = log[at].1
  DatedNote {
    text: try notes[at],
    date: db.today(entry.at),
    author: account.name_of(db, entry.author_id),
  }
}
