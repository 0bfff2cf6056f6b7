// Pairs that are tested more than once, and what stands as their tests are removed.
import server/scenarios { TestClient }
import ./helpers {
  add_headquarters, add_owner, add_shelter, add_site, answer, confirm, coordinator, listed_test,
  record_test, remove_test,
}
import ./main { play }
import ./overview
import ./people { invited }
import ./rows { headquarters_id }

with scenarios

// Town Hall ── WATER TOWER ── Elm School. "The pair" is Town Hall and the tower.
data Village { cora: TestClient, ann: TestClient, bo: TestClient, tower: Text, school: Text }

fn Village.new() -> Village {
  (cora, ann, bo) = (coordinator(), invited("Ann").0, invited("Bo").0)
  add_headquarters(cora, "Town Hall")
  district = add_owner(cora, "Water District")
  (tower, school) = (add_site(cora, district, "Water tower"), add_shelter(cora, "Elm School"))
  answer(cora, district, :yes)
  confirm(cora, district)
  record_test(bo, headquarters_id, tower, on: "2027-02-20", note: "2 m, full quieting")
  record_test(bo, tower, school, on: "2027-02-20")
  Village { cora, ann, bo, tower, school }
}

fn Village.record(self, by: TestClient, worked: Bool, on: Str) {
  record_test(by, headquarters_id, @tower, worked: worked, on: on)
}

fn Village.remove(self, by: TestClient) { remove_test(by, headquarters_id, @tower) }

// The pair's test, as the lists give it.
fn Village.standing(self) -> Text? {
  link = (try listed_test(@cora, headquarters_id, @tower)).link
  "{if link.worked { "Worked" } else { "Failed" }} {link.tested_on} {link.recorder}: {link.note}"
}

fn Village.connected_count(self) -> Int { @cora.send(Server.overview.get()).connected_count }

const first_test = "Worked 2027-02-20 Bo: 2 m, full quieting"

test "when a mistaken test is removed, the one before it stands, and is still its recorder's" {
  play(() => {
    v = Village()
    v.record(v.ann, false, "2027-02-28")
    expect v.connected_count() == 0
    v.remove(v.ann)
    expect v.standing() == first_test and v.connected_count() == 1

    expect listed_test(v.ann, headquarters_id, v.tower)?.may_remove == false
    expect v.remove(v.ann) fails e and e.kind is :forbidden
    expect v.standing() == first_test
  })
}
