// The state of the whole network, and what to do next. It's the same for everyone.
import server/backend { User }
import ./answers { Standing }
import ./groups { Groups, Roster }
import ./history { LogItem }
import ./named { Named }
import ./network { Network, Supposing }
import ./outlook { Shelter }
import ./owners { Profile }
import ./ranking { Prospect }
import ./rows { headquarters_id }
import ./shortlist { Shortlist }
import ./state { State }

// An owner, and the shelters that their yes, or its confirmation, would connect.
pub data Lead { owner: Profile, standing: Standing, shelters: List<Named> }

pub data Overview {
  headquarters: Named?,
  shelter_count: Int,
  connected_count: Int,
  site_count: Int,
  host_count: Int,
  link_count: Int,
  undecided: List<Lead>,  // most shelters first, as are those to confirm
  to_confirm: List<Lead>,
  groups: Shortlist,
  cut_off: List<Shelter>,
  latest: List<LogItem>,
}

const latest_count = 6
const group_count = 20

export query get(_user: User, db: State) -> Overview {
  spec book = Network(db)
  claim if succeeds {
    result.connected_count
      == book.places.keys().count(id => ranking.is_shelter_connected(book, :today, id))
  }

  claim if succeeds { is_ranking(result.undecided, db, book) }
  claim if succeeds { is_waiting_list(result.to_confirm, db, book) }
  claim if succeeds { result.groups.is_top(20, Roster.of(db, book), none) }
  claim if succeeds { are_cut_off(result.cut_off, db, book) }

  network = Network(db)
  everyone = owners.profiles(db)
  together = groups.search(db, network)
  Overview {
    headquarters: if db.places.has(headquarters_id) {
      named.place(network, headquarters_id)
    } else {
      none
    },
    shelter_count: network.places.count((_, place) => place.kind is :shelter),
    connected_count: ranking.count_connected(network),
    site_count: network.places.count((_, place) => place.kind is :site(_, _)),
    host_count: network.places.count((_, place) => place.kind is :site(_, :confirmed)),
    link_count: db.links.all().values().count(latest => latest.worked),
    undecided: undecided(db, network, everyone),
    to_confirm: to_confirm(db, network, everyone),
    groups: shortlist.of_everyone(db, network, together, group_count),
    cut_off: cut_off(db, network, together),
    latest: history.latest(db, latest_count),
  }
}

// Every undecided owner, and nobody else, with what their yes alone would connect.
spec fn is_ranking(leads: [Lead], db: State, network: Network) -> Bool {
  is_in_order(leads)
    and (every id: Text {
      has_owner(leads, id) == (db.owners.row(id) is not none and ranking.is_undecided(network, id))
    })
    and every lead in leads { is_true(lead, db, network, :yes_from([lead.owner.id])) }
}

// Every owner with a yes to confirm, and nobody else, with what confirming it would connect.
spec fn is_waiting_list(leads: [Lead], db: State, network: Network) -> Bool {
  is_in_order(leads)
    and (every id: Text {
      has_owner(leads, id) == (db.owners.row(id) is not none and is_waiting(db, id))
    })
    and every lead in leads { is_true(lead, db, network, :confirmed(lead.owner.id)) }
}

// Every shelter that isn't connected, and no other, with what it would take.
spec fn are_cut_off(shelters: [Shelter], db: State, network: Network) -> Bool {
  (every shelter in shelters { outlook.is_true(shelter, db, network) })
    and every id, place in network.places {
      shelters.any(it => it.id == id)
        == (place.kind is :shelter and not network.is_connected(:today, id))
    }
}

// The name, the shelters and the sites that a confirmation would be for are all the same owner's.
spec fn is_true(lead: Lead, db: State, network: Network, supposing: Supposing) -> Bool {
  db.owners.row(lead.owner.id)?.name == lead.owner.name
    and lead.standing.owner_id == lead.owner.id
    and named.is_difference(lead.shelters, network, supposing, :today)
}

spec fn is_waiting(db: State, owner_id: Str) -> Bool {
  any id: Text { db.places.row(id)?.kind == :site(owner_id, :agreed) }
}

spec fn has_owner(leads: [Lead], id: Str) -> Bool {
  any lead in leads { lead.owner.id == id }
}

// Nobody comes twice, or after someone who would connect fewer.
spec fn is_in_order(leads: [Lead]) -> Bool {
  leads.all_distinct(lead => lead.owner.id)
    and every i in 1..leads.size { leads[i - 1].shelters.size >= leads[i].shelters.size }
}

fn undecided(db: State, network: Network, everyone: [Profile]) -> List<Lead> {
  proved require owners.is_everyone(everyone, db)
  claim if succeeds { is_ranking(result, db, network) }

  ids = everyone.map(owner => owner.id)
  prove ids.all_distinct(id => id)
  prove every id: Text { ids.has(id) == (db.owners.row(id) is not none) }
  prospects = ranking.rank(network, ids)
  leads = prospects.map(prospect => lead_for(prospect, db, network))
  prove every i in 0..leads.size { leads[i].owner.id == prospects[i].owner_id }
  prove is_in_order(leads)
  prove every id: Text {
    has_owner(leads, id) == prospects.any(it => it.owner_id == id)
  }

  prove every lead in leads { is_true(lead, db, network, :yes_from([lead.owner.id])) }
  leads
}

fn lead_for(prospect: Prospect, db: State, network: Network) -> Lead {
  spec yes = Supposing.yes_from([prospect.owner_id])
  spec is_exact = every id: Text {
    prospect.shelter_ids.has(id) == ranking.differs(network, yes, :today, id)
  }

  claim if succeeds {
    result.owner.id == prospect.owner_id and result.shelters.size == prospect.shelter_ids.size
  }

  claim if succeeds and is_exact { is_true(result, db, network, yes) }

  Lead {
    owner: Profile(db, prospect.owner_id),
    standing: Standing(db, prospect.owner_id),
    shelters: named.places(network, prospect.shelter_ids),
  }
}

fn to_confirm(db: State, network: Network, everyone: [Profile]) -> List<Lead> {
  proved require owners.is_everyone(everyone, db)
  claim is_waiting_list(result, db, network)

  var leads = List<Lead>()
  for done, owner in everyone {
    invariant leads.all_distinct(lead => lead.owner.id)
    invariant every id: Text {
      has_owner(leads, id) == (everyone[..done].any(it => it.id == id) and is_waiting(db, id))
    }

    invariant every lead in leads { is_true(lead, db, network, :confirmed(lead.owner.id)) }

    standing = Standing(db, owner.id)
    if not standing.sites.any(site => site.stage is :agreed) { continue }
    shelters = named.places(network, ranking.difference(network, :confirmed(owner.id), :today))
    prove not has_owner(leads, owner.id)
    leads.push(Lead { owner, standing, shelters })
  }

  leads.sort_by(lead => -lead.shelters.size)
  leads
}

fn cut_off(db: State, network: Network, take together: Groups?) -> List<Shelter> {
  proved require if together is some(all) { all.are_of(Roster.of(db, network)) }
  claim if succeeds { are_cut_off(result, db, network) }

  outlook.shelters(db, network, together).filter(it => it.outlook is not :connected(_))
}
