// What happens when several people act at once, or the server fails in the middle of a change.
import calls { Edit, Seen }
import tasks
import time
import server/scenarios { TestClient, kill, start }
import ./answers { Reply }
import ./helpers {
  add_owner, add_shelter, add_site, answer, connected_count, coordinator, joined, owner_page,
  place_page, record_test, stages_of, standing,
}
import ./links
import ./main { play }
import ./mill { Mill }
import ./places
import ./town
import ./overview
import ./directory

with scenarios

// The races start from almost nothing, so that each can be run in many orders.
test "of a withdrawal and a confirmation that race, one is saved and the other is told why not" {
  set_time_limit(2m)
  play(() => {
    (cora, ann) = (coordinator(), joined("ann"))
    mill = add_owner(ann, "Mill Co")
    reply = Reply { answer: :no, site_ids: [add_site(ann, mill, "Roof")] }
    answer(ann, mill, :yes)
    seen = Seen.of(standing(ann, mill))
    simulate(only: [], () => {
      replies = tasks.map_index(2, i => match i {
        0 => ann.post_call(Server.answers.record(seen, reply))
        else => cora.post_call(Server.answers.confirm(seen))
      })

      is_withdrawn = replies[0].status() == 200
      expect replies[if is_withdrawn { 1 } else { 0 }].contains("changed since you saw it")
      expect stages_of(ann, mill) == [if is_withdrawn { :withdrawn } else { :confirmed }]
      expect owner_page(ann, mill).log.size == 2
    })
  })
}

test "of a place's removal and a test of it that race, just one is saved" {
  set_time_limit(2m)
  play(() => {
    (cora, ann) = (coordinator(), joined("ann"))
    (hall, gym) = (add_shelter(ann, "Hall"), add_shelter(ann, "Gym"))
    removing = Server.places.remove(Seen.of(place_page(cora, hall).profile))
    tested_on = time.Date.parse("2027-02-27") else never
    recording = Server.links.record(links.Report { from: hall, to: gym, worked: true, tested_on })
    simulate(only: [], () => {
      replies = tasks.map_index(2, i => match i {
        0 => ann.post_call(recording)
        else => cora.post_call(removing)
      })

      is_recorded = replies[0].status() == 200
      expect replies[1].contains("changed since you saw it") == is_recorded
      expect ann.send(Server.links.list(none)).is_empty() != is_recorded
      expect ann.send(Server.directory.names()).size == if is_recorded { 2 } else { 1 }
    })
  })
}

test "of a shelter's move and a test of it that race, the move is only saved if it came first" {
  set_time_limit(2m)
  play(() => {
    (ann, bo) = (joined("ann"), joined("bo"))
    was = places.Details { name: "Gym", address: "2 Park Rd" }
    (hall, gym) = (add_shelter(ann, "Hall"), ann.send(Server.places.add_shelter(was)))
    moving = Server.places.update(gym, Edit.of(was, places.Details { ..was, address: "3 Park Rd" }))
    simulate(only: [], () => {
      addresses = tasks.map_index(2, i => {
        if i == 0 { record_test(ann, hall, gym) } else { _ = bo.post_call(moving) }
        place_page(ann, gym).profile.details.address
      })

      // Whatever the address was once the test had been saved, it stays.
      expect place_page(ann, gym).profile.details.address == addresses[0]
    })
  })
}

test "three people add the same shelter at once, and it's listed once" {
  set_time_limit(2m)
  play(() => {
    people = [coordinator(), joined("ann"), joined("bo")]
    adding = Server.places.add_shelter(places.Details { name: "Library" })
    simulate(only: [], () => {
      replies = tasks.map_index(people.size, i => people[i].post_call(adding))
      expect replies.count(reply => reply.contains("is already in the book")) == 2
      expect people[0].send(Server.directory.shelters()).map(it => it.name) == ["Library"]
    })
  })
}

test "two people remove one of two identical tests at once, and the other still stands" {
  set_time_limit(2m)
  play(() => {
    people = [coordinator(), joined("ann")]
    (hall, gym) = (add_shelter(people[1], "Hall"), add_shelter(people[1], "Gym"))
    for _ in 0..2 { record_test(people[1], hall, gym, worked: false) }
    removing = Server.links.remove(Seen.of(people[0].send(Server.links.list(none))[0].link))
    simulate(only: [], () => {
      replies = tasks.map_index(people.size, i => people[i].post_call(removing))
      expect replies.count(reply => reply.status() == 200) == 1
      expect replies.count(reply => reply.contains("changed since you saw it")) == 1
      expect people[0].send(Server.links.list(none)).map(it => it.link.earlier) == [none]
    })
  })
}

test "a test is removed once, even if the server crashes or its disk fails" {
  set_time_limit(3m)
  play(() => {
    ann = joined("ann")
    (hall, gym) = (add_shelter(ann, "Hall"), add_shelter(ann, "Gym"))
    for note in ["First", "Second"] { record_test(ann, hall, gym, note: note) }
    before = ann.send(Server.links.list(none))
    record_test(ann, hall, gym, worked: false)
    removing = Server.links.remove(Seen.of(ann.send(Server.links.list(none))[0].link))
    same_call = ann.with_header("idempotency-key", "removal")
    _ = simulate(() => same_call.post_call(removing))
    same_call.send(removing)
    expect ann.send(Server.links.list(none)) == before
  })
}

test "a withdrawal is saved once, even if the server crashes or its disk fails" {
  set_time_limit(3m)
  play(() => {
    t = town.build()
    district = t.id("Water District")
    reply = Reply { answer: :no, site_ids: [t.id("Water tower")], note: "New paint." }
    withdrawing = Server.answers.record(Seen.of(standing(t.ann, district)), reply)
    same_call = t.ann.with_header("idempotency-key", "withdrawal")
    _ = simulate(() => same_call.post_call(withdrawing))
    same_call.send(withdrawing)
    expect owner_page(t.ann, district).log.map(it => it.note) == [some("New paint."), none, none]
    expect connected_count(t.ann) == 1
  })
}

test "a no's two entries are saved together and once, even if the server crashes or its disk fails" {
  set_time_limit(3m)
  play(() => {
    m = Mill()
    reply = Reply { answer: :no, site_ids: [m.roof, m.shed] }
    refusing = Server.answers.record(Seen.of(standing(m.ann, m.owner)), reply)
    same_call = m.ann.with_header("idempotency-key", "no")
    _ = simulate(() => same_call.post_call(refusing))
    is_saved = stages_of(m.ann, m.owner) == [:withdrawn, :declined]
    expect owner_page(m.ann, m.owner).log.size == if is_saved { 4 } else { 2 }
    same_call.send(refusing)
    expect owner_page(m.ann, m.owner).log.map(it => it.event)
      == [:withdrawal, :no, :confirmation, :yes]
  })
}

test "the book is the same after a restart" {
  play(() => {
    t = town.build()
    answer(t.ann, t.id("Water District"), :no, note: "New paint.")
    before = (t.ann.send(Server.overview.get()), owner_page(t.ann, t.id("Water District")))
    kill()
    start([])
    expect (t.ann.send(Server.overview.get()), owner_page(t.ann, t.id("Water District"))) == before
  })
}
