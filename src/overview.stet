// The state of the whole network, and what to do next. It's the same for everyone.
import server/backend { User }
import ./answers { Standing }
import ./history { LogItem }
import ./named { Named }
import ./network { Network }
import ./outlook { Shelter }
import ./owners { Profile }
import ./ranking
import ./rows { headquarters_id }
import ./state { State }

// An owner, and the shelters that their yes, or its confirmation, would connect.
pub data Lead { owner: Profile, standing: Standing, shelters: List<Named> }

pub data Overview {
  headquarters: Named?,
  shelter_count: Int,
  connected_count: Int,
  site_count: Int,
  host_count: Int,
  link_count: Int,
  undecided: List<Lead>,  // most shelters first, as are those to confirm
  to_confirm: List<Lead>,
  cut_off: List<Shelter>,
  latest: List<LogItem>,
}

const latest_count = 6

export query get(_user: User, db: State) -> Overview {
  network = Network(db)
  everyone = owners.profiles(db)
  Overview {
    headquarters: if db.places.has(headquarters_id) {
      named.place(network, headquarters_id)
    } else {
      none
    },
    shelter_count: network.places.count((_, place) => place.kind is :shelter),
    connected_count: ranking.connected_shelters(network, :today).size,
    site_count: network.places.count((_, place) => place.kind is :site(_, _)),
    host_count: network.places.count((_, place) => place.kind is :site(_, :confirmed)),
    link_count: db.links.all().values().count(latest => latest.worked),
    undecided: undecided(db, network, everyone),
    to_confirm: to_confirm(db, network, everyone),
    cut_off: outlook.shelters(db, network).filter(it => it.outlook is not :connected(_)),
    latest: history.latest(db, latest_count),
  }
}

fn undecided(db: State, network: Network, everyone: [Profile]) -> List<Lead> {
  ranking.rank(network, everyone.map(owner => owner.id)).map(prospect => Lead {
    owner: Profile(db, prospect.owner_id),
    standing: Standing(db, prospect.owner_id),
    shelters: named.places(network, prospect.shelter_ids),
  })
}

fn to_confirm(db: State, network: Network, everyone: [Profile]) -> List<Lead> {
  var leads = List<Lead>()
  for owner in everyone {
    standing = Standing(db, owner.id)
    if not standing.sites.any(site => site.stage is :agreed) { continue }
    shelters = named.places(network, ranking.difference(network, :confirmed(owner.id), :today))
    leads.push(Lead { owner, standing, shelters })
  }

  leads.sort_by(lead => -lead.shelters.size)
  leads
}
