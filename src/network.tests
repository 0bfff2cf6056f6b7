import time
import ../share/stages { Stage }
import ./rows { Kind, LinkTest }

// Builds a network from its sites, as (id, owner, stage), and its links, as "a-b c-d". "hq" is
// headquarters, any other place is a shelter, and a test that's written "a/b" has failed.
pub fn sketch(sites: [(Text, Text, Stage)], links: Str) -> Network {
  var db = state.empty_state()
  add_place(edit db, headquarters_id, :headquarters)
  for (id, owner_id, stage) in sites { add_place(edit db, id, :site(owner_id, stage)) }
  for link in links.replace("hq", headquarters_id).words() {
    worked = link.has('-')
    (a, some(b)) = link.cut(if worked { '-' } else { '/' }) else panic("a link has two ends")
    for id in [a, b] {
      if not db.places.has(id) { add_place(edit db, id, :shelter) }
    }

    tested_on = time.date(Moment.epoch())
    db.links.put((a, b), LinkTest { worked, tested_on, note: "", recorder_id: "" })
  }

  Network(db)
}

fn add_place(edit db: State, id: Str, kind: Kind) {
  db.places.put(id, Place { name: id, address: "", notes: "", kind })
}

fn route_to(network: Network, id: Str, supposing: Supposing = :today) -> Text? {
  network.routes(supposing).get(id).map(route => route[1..].join(" "))
}

test "only a confirmed site passes messages on" {
  stage = each(Stage.all)
  network = sketch([("mill", "m", stage)], "hq-mill gym-mill")
  expect route_to(network, "gym") == if stage is :confirmed { some("mill gym") } else { none }
}

test "a shelter doesn't pass messages on, and nor does a failed test" {
  network = sketch([], "hq-hall hall-gym hq/church")
  expect route_to(network, "hall") == "hall"
  expect route_to(network, "gym") is none and route_to(network, "church") is none
}

test "the shortest route is given, and the next if a host on it withdraws" {
  hosts = ["a", "b", "c"].map(id => (Text(id), Text(id), Stage.confirmed))
  network = sketch(hosts, "hq-a a-b b-gym b-c hq-c c-gym")
  expect route_to(network, "gym") == "c gym"
  expect route_to(network, "gym", :withdrawn("c")) == "a b gym"
}

expect Network(state.empty_state()).routes(:today).keys() == [headquarters_id]
