// A small book for scenes to work in, with one shelter connected:
//
//   HQ ── MILL ROOF ── Elm School
//
// Mill Co is Ann's owner. Its roof is a confirmed host, and its shed has no answer and no test.
import server/scenarios { TestClient }
import ../share/stages { Answer }
import ./helpers {
  add_headquarters, add_owner, add_site, answer, answer_for, confirm, coordinator, joined,
  record_test,
}
import ./places { Details }
import ./rows { headquarters_id }

pub data Mill {
  cora: TestClient,
  ann: TestClient,
  bo: TestClient,
  owner: Text,
  roof: Text,
  shed: Text,
  school: Text,
}

pub fn Mill.new() -> Mill {
  (cora, ann, bo) = (coordinator(), joined("Ann"), joined("Bo"))
  add_headquarters(cora)
  owner = add_owner(ann, "Mill Co")
  roof = add_site(ann, owner, "Mill Roof")
  answer(ann, owner, :yes)
  confirm(cora, owner)
  shed =
    ann.send(Server.places.add_site(owner, Details { name: "Mill Shed", address: "1 Mill St" }))
  school = bo.send(Server.places.add_shelter(Details { name: "Elm School", address: "4 Elm St" }))
  for end in [Text(headquarters_id), school] { record_test(bo, roof, end, on: "2027-01-01") }
  Mill { cora, ann, bo, owner, roof, shed, school }
}

// Ann gives one answer for these sites.
pub fn Mill.answer(self, given: Answer, site_ids: [Text], note: Str = "") {
  answer_for(@ann, @owner, given, site_ids, note: note)
}
