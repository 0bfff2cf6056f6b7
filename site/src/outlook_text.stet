// Says whether a shelter is connected, and how, or else what it would take.
import ../../src/named { Named }
import ../../src/outlook { Outlook }

pub view ConnectionBadge(is_connected: Bool) {
  if is_connected {
    <span class="badge success">"Connected"</span>
  } else {
    <span class="badge danger">"Cut off"</span>
  }
}

pub view OutlookText(outlook: Outlook) {
  match outlook {
    :connected(hosts) => if hosts.is_empty() {
      "Reaches headquarters directly"
    } else {
      "Through " <Route hosts={hosts}/>
    }
    :needs_confirming(owners) => {
      "Needs the yes from " <Owners owners={owners} joined_by="or"/> " to be confirmed"
    }
    :needs_one_yes(owners) => {
      "Needs a yes from " <Owners owners={owners} joined_by="or"/>
    }
    :needs_group(owners) | :needs_several(owners) => {
      "Needs several agreements, such as with " <Owners owners={owners} joined_by="and"/>
    }
    :needs_over_three(owners) => {
      "Needs several agreements (more than three), such as with "
      <Owners owners={owners} joined_by="and"/>
    }
    :no_route => "No tested route is open, so it needs a new link or site"
  }
}

view Route(hosts: [Named]) {
  for i, host in hosts {
    if i > 0 { " → " }
    <a href="/places/{host.id}">{host.name}</a>
  }
}

view Owners(owners: [Named], joined_by: Str) {
  for i, owner in owners {
    if i > 0 {
      if i == owners.size - 1 { " {joined_by} " } else { ", " }
    }
    <a href="/owners/{owner.id}">{owner.name}</a>
  }
}
