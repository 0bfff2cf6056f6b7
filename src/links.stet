// The radio tests between pairs of places. A pair's latest test stands, and the ones before it are
// kept in case it's removed.
import calls { Seen }
import time
import server/backend { Now, Tx, User }
import ./access
import ./account
import ./named { Named }
import ./rows { Line, LinkTest, Pair }
import ./rules { is_each_standing_test_latest }
import ./state { State }

// A pair, and the test that stands for it.
pub data Link {
  from: Named,
  to: Named,
  test_id: Text,
  worked: Bool,
  tested_on: time.Date,
  note: Text,
  recorder: Text,
  earlier: EarlierTest?,
}

// The test that would stand after a removal.
pub data EarlierTest { worked: Bool, tested_on: time.Date, recorder: Text }

fn Link.new(db: State, pair: Pair, saved: LinkTest) -> Link {
  Link {
    from: Named { id: pair.0, name: access.place(db, pair.0).name },
    to: Named { id: pair.1, name: access.place(db, pair.1).name },
    test_id: saved.id,
    worked: saved.worked,
    tested_on: saved.tested_on,
    note: saved.note,
    recorder: account.name_of(db, saved.recorder_id),
    earlier: db.test_before(pair, saved).map(it => EarlierTest {
      worked: it.worked,
      tested_on: it.tested_on,
      recorder: account.name_of(db, it.recorder_id),
    }),
  }
}

pub data ListedLink { link: Link, may_remove: Bool }

// Every tested pair, or just those of one place.
export query list(user: User, db: State, place_id: Text?) -> List<ListedLink> {
  tests = match place_id {
    some(id) => db.links.all_with_key(it => it.end, id).to_list()
    none => db.links.all().to_list()
  }

  tests.map(((pair, saved)) => ListedLink {
    link: Link(db, pair, saved),
    may_remove: access.may_remove_test(user, saved),
  })
}

pub data Report { from: Text, to: Text, worked: Bool, tested_on: time.Date, note: Line = "" }

// The latest date that a test can have. A device's own clock and zone may say otherwise.
export query today(_user: User, db: State, now: Now) -> time.Date { db.today(now) }

export mutation record(user: User, edit db: State, edit tx: Tx, report: Report) {
  claim if succeeds { report.tested_on <= (old db).today(tx.now) }

  // The test that was sent stands, even if the one before it has the same date.
  claim if succeeds {
    every a: Text, b: Text {
      if a < b and ((a, b) == (report.from, report.to) or (b, a) == (report.from, report.to)) {
        db.links.row((a, b)) is some(test)
          and (test.worked, test.tested_on, test.note)
            == (report.worked, report.tested_on, report.note)
      } else {
        db.links.row((a, b)) == (old db).links.row((a, b))
      }
    }
  }

  Report { from, to, worked, tested_on, note } = report
  _ = (access.place(db, from), access.place(db, to))
  if from == to {
    fail calls.invalid("Choose two different places.", field: "to")
  }

  if tested_on > db.today(tx.now) {
    message = "A test can't be dated after today, which is {db.today(tx.now)}."
    fail calls.invalid(message, field: "tested_on")
  }

  (pair, id) = (pair_of(from, to), tx.new_id())
  if db.links.get(pair) is some(latest) {
    if latest.tested_on > tested_on {
      message = "A later test of this pair, on {latest.tested_on}, is already on record."
      fail calls.invalid(message, field: "tested_on")
    }

    db.earlier_tests.insert((pair.0, pair.1, id), latest)
  }

  db.links.put(pair, LinkTest { id, worked, tested_on, note, recorder_id: user.id })
}

// For a test that was entered by mistake. A link that has stopped working gets a failed test.
export mutation remove(user: User, edit db: State, seen: Seen<Link>) {
  claim if succeeds {
    (old db).links.row(pair_of(seen.value.from.id, seen.value.to.id))?.id == seen.value.test_id
  }

  pair = pair_of(seen.value.from.id, seen.value.to.id)
  saved = access.test_to_remove(db, user, pair)
  seen.check_unchanged(Link(db, pair, saved))
  if db.test_before(pair, saved) is some(earlier) {
    db.links.put(pair, earlier)
    db.earlier_tests.remove((pair.0, pair.1, saved.id))
  } else {
    db.links.remove(pair)
  }
}

// Nothing calls this. It's here to prove that whoever records a test can remove it again, and that
// the places and all the tests are then as they were.
pub fn removing_undoes_recording(
  user: User,
  edit db: State,
  edit tx: Tx,
  report: Report,
) -> ProofOnly<Bool> fails nothing {
  claim result

  // `State.invariants` rules out earlier tests with none standing.
  pair = pair_of(report.from, report.to)
  if not db.links.has(pair) and db.earlier_tests.count_under(pair) > 0 { return proof_only(true) }

  before = copy db
  record(user, edit db, edit tx, report) catch _ { return proof_only(true) }
  saved = db.links.get(pair) else return proof_only(false)
  shown = Link(db, pair, saved) catch _ { return proof_only(false) }
  remove(user, edit db, Seen.of(shown)) catch _ { return proof_only(false) }
  proof_only(
    every a: Text, b: Text,
    id: Text {
      db.places.row(id) == before.places.row(id)
        and db.links.row((a, b)) == before.links.row((a, b))
        and db.earlier_tests.row((a, b, id)) == before.earlier_tests.row((a, b, id))
    },
  )
}

pub fn remove_all_at(edit db: State, place_id: Str) {
  claim has_same_tests_elsewhere(old db, db, place_id) and has_no_new_tests(old db, db)
  claim if is_each_standing_test_latest(old db) { is_each_standing_test_latest(db) }

  spec before = db
  for pair in db.links.all_with_key(it => it.end, place_id).keys() {
    invariant has_same_tests_elsewhere(before, db, place_id) and has_no_new_tests(before, db)
    invariant if is_each_standing_test_latest(before) { is_each_standing_test_latest(db) }

    db.links.remove(pair)
    _ = db.earlier_tests.remove_range(:under(pair))
  }
}

spec fn has_same_tests_elsewhere(before: State, after: State, place_id: Str) -> Bool {
  every a: Text, b: Text, id: Text {
    if a != place_id and b != place_id {
      after.links.row((a, b)) == before.links.row((a, b))
        and after.earlier_tests.row((a, b, id)) == before.earlier_tests.row((a, b, id))
    }
  }
}

spec fn has_no_new_tests(before: State, after: State) -> Bool {
  every a: Text, b: Text, id: Text {
    (after.links.row((a, b)) is none or after.links.row((a, b)) == before.links.row((a, b)))
      and (after.earlier_tests.row((a, b, id)) is none
        or after.earlier_tests.row((a, b, id)) == before.earlier_tests.row((a, b, id)))
  }
}

// A link works both ways, so its key has the lesser id first.
fn pair_of(a: Str, b: Str) -> Pair {
  if a < b { (a, b) } else { (b, a) }
}
