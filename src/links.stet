// The radio tests between pairs of places. Only a pair's latest test is kept.
import calls { Seen }
import time
import server/backend { Tx, User }
import ./access
import ./account
import ./named { Named }
import ./rows { Line, LinkTest }
import ./state { State }

pub data Link {
  from: Named,
  to: Named,
  worked: Bool,
  tested_on: time.Date,
  note: Text,
  recorder: Text,
}

fn Link.new(db: State, pair: (Text, Text), saved: LinkTest) -> Link {
  Link {
    from: Named { id: pair.0, name: access.place(db, pair.0).name },
    to: Named { id: pair.1, name: access.place(db, pair.1).name },
    worked: saved.worked,
    tested_on: saved.tested_on,
    note: saved.note,
    recorder: account.name_of(db, saved.recorder_id),
  }
}

pub data ListedLink { link: Link, may_remove: Bool }

// Every test, or just those of one place.
export query list(user: User, db: State, place_id: Text?) -> List<ListedLink> {
  tests = match place_id {
    some(id) => db.links.all_with_key(it => it.end, id).to_list()
    none => db.links.all().to_list()
  }

  tests.map(((pair, saved)) => ListedLink {
    link: Link(db, pair, saved),
    may_remove: access.may_remove_test(user, saved),
  })
}

pub data Report { from: Text, to: Text, worked: Bool, tested_on: time.Date, note: Line = "" }

// The server doesn't know the volunteer's time zone, and none is further ahead of UTC than this.
const furthest_zone = 14h

export mutation record(user: User, edit db: State, edit tx: Tx, report: Report) {
  Report { from, to, worked, tested_on, note } = report
  _ = (access.place(db, from), access.place(db, to))
  if from == to {
    fail calls.invalid("Choose two different places.", field: "to")
  }

  if tested_on > time.date(tx.now + furthest_zone) {
    fail calls.invalid("A test can't be dated in the future.", field: "tested_on")
  }

  pair = pair_of(from, to)
  if db.links.get(pair) is some(latest) and latest.tested_on > tested_on {
    message = "A later test of this pair, on {latest.tested_on}, is already on record."
    fail calls.invalid(message, field: "tested_on")
  }

  db.links.put(pair, LinkTest { worked, tested_on, note, recorder_id: user.id })
}

// For a test that was entered by mistake. A link that has stopped working gets a failed test.
export mutation remove(user: User, edit db: State, seen: Seen<Link>) {
  pair = pair_of(seen.value.from.id, seen.value.to.id)
  saved = access.test_to_remove(db, user, pair)
  seen.check_unchanged(Link(db, pair, saved))
  db.links.remove(pair)
}

pub fn remove_all_at(edit db: State, place_id: Str) {
  for pair in db.links.all_with_key(it => it.end, place_id).keys() { db.links.remove(pair) }
}

// A link works both ways, so its key has the lesser id first.
fn pair_of(a: Str, b: Str) -> (Text, Text) {
  if a < b { (a, b) } else { (b, a) }
}
