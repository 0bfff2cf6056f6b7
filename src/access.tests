import calls { Seen }
import server/access_test { Customer }
import server/scenarios { TestClient, anonymous }
import server/two_worlds
import ./answers { Reply }
import ./helpers {
  add_owner, add_shelter, add_site, answer, coordinator, id_of, invite, joined, owner_page,
  record_test, standing,
}
import ./main { play }
import ./owners
import ./people

// Volunteers share one book, so this checks who is kept out: strangers, those who have left, and
// volunteers on a coordinator's routes. It finds each export by itself.
test "each route refuses those that it isn't for" with scenarios {
  set_time_limit(5m)
  access_test.run(play, set_up_users, [:shared("/*")])
}

// The test above lets a `:shared` route send anything. This one plays a scene twice, changing only
// a secret, and fails if any route then sends an outsider something different.
test "only a coordinator can tell what a volunteer's email address is" with scenarios {
  set_time_limit(5m)
  two_worlds.run(play, worlds => {
    (cora, bo) = (coordinator(), joined("bo"))
    _ = cora.send(Server.people.list())  // Calls are made up from the ids that replies have shown.
    _ = worlds.secretly_either(
      owner: cora,
      outsiders: [bo, anonymous()],
      () => cora.post_call(Server.people.invite("Ann", "ann@example.com", :volunteer)),
      () => cora.post_call(Server.people.invite("Ann", "amy@example.com", :volunteer)),
    )

    mill = add_owner(bo, "Mill Co")
    expect helpers.confirm(bo, mill) fails e and e.kind is :forbidden
    expect remove_on_a_guess(bo, mill) fails e and e.kind is :forbidden
  })
}

test "another volunteer can't tell what an owner's phone number is" with scenarios {
  set_time_limit(5m)
  two_worlds.run(play, worlds => {
    (ann, bo) = (joined("ann"), joined("bo"))
    _ = worlds.secretly_either(
      owner: ann,
      outsiders: [bo, anonymous()],
      () => ann.post_call(Server.owners.add(mill_with("555-0100"))),
      () => ann.post_call(Server.owners.add(mill_with("555-0199"))),
    )

    mill = copy bo.send(Server.owners.names())[0].id
    expect remove_on_a_guess(bo, mill) fails e and e.kind is :forbidden
  })
}

test "another volunteer can't tell what was noted of a conversation" with scenarios {
  set_time_limit(5m)
  two_worlds.run(play, worlds => {
    (ann, bo) = (joined("ann"), joined("bo"))
    mill = add_owner(ann, "Mill Co")
    reply = Reply { answer: :yes, site_ids: [add_site(ann, mill, "Roof")] }
    seen = Seen.of(standing(ann, mill))
    _ = worlds.secretly_either(
      owner: ann,
      outsiders: [bo, anonymous()],
      () => ann.post_call(Server.answers.record(seen, Reply {
        ..reply,
        note: "The key is under the mat.",
      })),
      () => ann.post_call(Server.answers.record(seen, reply)),
    )

    expect helpers.confirm(bo, mill) fails e and e.kind is :forbidden
    expect remove_on_a_guess(bo, mill) fails e and e.kind is :forbidden
  })
}

fn mill_with(phone: Str) -> owners.Details { owners.Details { name: "Mill Co", phone } }

// A removal compares the contact details, so its refusal mustn't say whether a guess was right.
fn remove_on_a_guess(by: TestClient, id: Text) {
  profile = owner_page(by, id).profile
  guess = owners.Dossier { id, profile, details: mill_with("555-0100"), entry_count: 0 }
  by.send(Server.owners.remove(Seen.of(guess)))
}

// This is called for each of two users, on one server.
fn set_up_users(name: Str) -> Customer {
  (volunteer, signed_out, cora) = (joined(name), joined("old-{name}"), coordinator())
  expect signed_out.post("/_calls/sign_out", "").status() == 204
  leaver = joined("left-{name}", :coordinator)
  cora.send(Server.people.set_disabled(id_of(leaver), true))
  _ = invite(cora, "invited-{name}")
  waiting = cora.send(Server.people.list()).last_where(it => it.is_invited) else never
  cora.send(Server.people.withdraw(waiting.id))
  owner_id = add_owner(volunteer, "{name} Mill")
  record_test(
    volunteer,
    add_site(volunteer, owner_id, "{name} roof"),
    add_shelter(volunteer, "{name} hall"),
  )
  _ = add_site(volunteer, owner_id, "{name} silo")
  answer(volunteer, owner_id, :yes)
  Customer {
    people: [volunteer],
    staff: [cora],
    staff_only: [
      "/_calls/people/*",
      "/_calls/answers/confirm",
      "/_calls/owners/assign",
      "/_calls/owners/remove",
      "/_calls/places/add_headquarters",
      "/_calls/places/remove",
    ],
    refused: [(signed_out, needs_an_account), (leaver, needs_an_account)],
  }
}

const needs_an_account = """
  /_calls/* except /_calls/account/join /_calls/account/sign_in /_calls/reset/*
  /_calls/account/is_set_up /_calls/session /_calls/sign_out
  """
