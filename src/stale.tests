// Nobody confirms, answers for or removes something that has changed since they saw it. This tries
// every decision after every kind of change. It goes by what the screens show, and not by what a
// Seen holds, since a Seen that leaves something out passes its own check.
import calls { Seen }
import server/scenarios { TestClient }
import ./answers { Reply }
import ./directory { PlacePage }
import ./helpers {
  add_headquarters, add_owner, add_shelter, add_site, answer, assign, coordinator, correct_owner,
  correct_place, id_of, joined, owner_page, place_page, record_test, remove_place, remove_test,
}
import ./links { Link }
import ./main { play }
import ./owners { OwnerPage }
import ./places
import ./rows { headquarters_id }

// The mill has said yes for its roof, which has been tested with headquarters. The zoo has no
// sites, so it can be removed.
data Setting { cora: TestClient, mill: Text, zoo: Text, roof: Text }

fn Setting.new() -> Setting {
  cora = coordinator()
  add_headquarters(cora)
  (mill, zoo) = (add_owner(cora, "Mill"), add_owner(cora, "Zoo"))
  roof = add_site(cora, mill, "Roof")
  answer(cora, mill, :yes)
  for _ in 0..2 { record_test(cora, roof, headquarters_id) }
  Setting { cora, mill, zoo, roof }
}

// ## What can happen meanwhile

type Change =
  | something_else
  | owner_renamed
  | phone_noted
  | reassigned
  | answer_logged
  | site_added
  | site_moved
  | site_noted
  | new_pair_tested
  | retested
  | test_removed

fn Setting.make(self, change: Change) {
  match change {
    :something_else => record_test(@cora, add_shelter(@cora, "Gym"), headquarters_id)
    :owner_renamed => {
      correct_owner(@cora, @mill, name: "New Mill")
      correct_owner(@cora, @zoo, name: "New Zoo")
    }
    :phone_noted => for id in [@mill, @zoo] { correct_owner(@cora, id, phone: "555-0100") }
    :reassigned => {
      ann_id = id_of(joined("ann"))
      for id in [@mill, @zoo] { assign(@cora, id, ann_id) }
    }
    :answer_logged => {
      answer(@cora, @mill, :yes)
      cage = add_site(@cora, @zoo, "Cage")
      answer(@cora, @zoo, :no, note: "Try again in May.")
      remove_place(@cora, cage)
    }
    :site_added => for i, id in [@mill, @zoo] { _ = add_site(@cora, id, "Mast {i}") }
    :site_moved => correct_place(@cora, @roof, address: "1 High St")
    :site_noted => correct_place(@cora, @roof, notes: "Bring a ladder.")
    :new_pair_tested => record_test(@cora, @roof, add_shelter(@cora, "Gym"), worked: false)
    :retested => record_test(@cora, @roof, headquarters_id)
    :test_removed => remove_test(@cora, @roof, headquarters_id)
  }
}

// ## What's decided

data Screens { mill: OwnerPage, zoo: OwnerPage, roof: PlacePage, tests: List<Link> }

fn Setting.look(self) -> Screens {
  Screens {
    mill: owner_page(@cora, @mill),
    zoo: owner_page(@cora, @zoo),
    roof: place_page(@cora, @roof),
    tests: @cora.send(Server.links.list(@roof)).map(it => it.link),
  }
}

type Decision = answer | confirm | assign | remove_owner | remove_place | remove_test

fn Setting.decide(self, decision: Decision, shown: Screens) {
  withdrawal = Reply { answer: :no, site_ids: [@roof] }
  match decision {
    :answer => @cora.send(Server.answers.record(Seen.of(shown.mill.standing), withdrawal))
    :confirm => @cora.send(Server.answers.confirm(Seen.of(shown.mill.standing)))
    :assign => @cora.send(Server.owners.assign(Seen.of(shown.mill.profile), none))
    :remove_owner => @cora.send(Server.owners.remove(Seen.of(shown.zoo.dossier else never)))
    :remove_place => @cora.send(Server.places.remove(Seen.of(shown.roof.profile)))
    :remove_test => @cora.send(Server.links.remove(Seen.of(shown.tests[0])))
  }
}

// Whether the screens show the same of whatever this decision is about, or would destroy.
fn is_unchanged(decision: Decision, then: Screens, now: Screens) -> Bool {
  match decision {
    :answer | :confirm => then.mill.profile.name == now.mill.profile.name
      and then.mill.standing.sites == now.mill.standing.sites
      and then.mill.log == now.mill.log
    :assign => then.mill.profile == now.mill.profile
    :remove_owner => then.zoo == now.zoo
    :remove_place => then.roof.profile == now.roof.profile and then.tests == now.tests
    :remove_test => now.tests.has(then.tests[0])
  }
}

test "a decision goes through just when what it's about is as it was shown" with scenarios {
  set_time_limit(2m)
  play(() => {
    (decision, change, setting) = (each(Decision.all), each(Change.all), Setting())
    shown = setting.look()
    setting.make(change)
    if is_unchanged(decision, shown, setting.look()) {
      expect setting.decide(decision, shown) succeeds
    } else if decision is :remove_owner and change is :site_added {
      expect setting.decide(decision, shown) fails e
        and e.message == "Remove this owner's sites first."
    } else {
      expect setting.decide(decision, shown) fails e and e.code == "changed_elsewhere"
    }
  })
}
